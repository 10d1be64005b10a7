// A job needs a question that's on the form, in cases that it wasn't sent for. Between rounds the
// form may ask for less, but never for more.
import server/scenarios { day, kill, start, wait }
import ./office { asking, Flood, landlord_if_renting, ok, sending_back, with_flood }

with scenarios

const as_first_sent = `1: owns_home, landlord if [{"owns_home":"no"}]`

// Round 1 has asked Ann for a landlord only if she doesn't own her home. Jobs b and c are ready.
fn with_first_form(scene: fn(Flood)) {
  with_flood(flood => {
    ok(flood.park("a", landlord_if_renting))
    ok(flood.park("b", asking("receipt")))
    ok(flood.park("c", asking("receipt")))
    ok(flood.answer(`{"receipt":"r-1"}`))
    expect flood.form() == as_first_sent
    wait(2h)
    scene(flood)
  })
}

test "a sent question that's needed in further cases waits for the next round" {
  with_first_form(flood => {
    ok(flood.park("b", asking("landlord")))
    expect flood.form() == as_first_sent and flood.due_in() == day

    ok(flood.finish("c"))
    expect flood.form() == "2: owns_home, landlord"
    expect flood.managed().text_at("releases.1.reason") == "all_examined"
    expect flood.managed().int_at("releases.1.question_count") == 2
  })
}

test "a customer who fills in the form as it was sent is asked no more until the next round" {
  with_first_form(flood => {
    ok(flood.park("b", asking("landlord")))
    shown = flood.answer(`{"owns_home":"yes"}`)
    expect shown.json_at("jobs") == `{"a":"ready","b":"parked","c":"ready"}`
    expect shown.json_at("form") == "null" and shown.text_at("progress") == "in_review"
    expect shown.int_at("rounds") == 1

    ok(flood.finish("a"))
    ok(flood.finish("c"))
    expect flood.form() == "2: landlord"
  })
}

test "a further need starts no round if its fact is answered first" {
  with_first_form(flood => {
    ok(flood.park("b", asking("landlord")))
    shown = flood.answer(`{"owns_home":"no","landlord":"Lee"}`)
    expect shown.json_at("jobs") == `{"a":"ready","b":"ready","c":"ready"}`
    expect shown.json_at("form") == "null" and flood.due_in() is none

    flood.finish_each(["a", "b", "c"])
    expect flood.form() == "1: none"
  })
}

test "a further need goes out at its waiting limit, even across a restart" {
  with_first_form(flood => {
    ok(flood.park("b", asking("landlord")))
    kill()
    start([])
    wait(day - 1m)
    expect flood.form() == as_first_sent

    wait(61s)
    expect flood.form() == "2: owns_home, landlord"
    expect flood.managed().text_at("releases.1.reason") == "waiting_limit"
  })
}

test "asking again for the same cases starts no round" {
  with_first_form(flood => {
    ok(flood.park("b", landlord_if_renting))
    ok(flood.finish("c"))
    expect flood.form() == as_first_sent and flood.due_in() is none
  })
}

test "correcting an answer doesn't bring a question that the form as sent didn't ask in that case" {
  with_first_form(flood => {
    ok(flood.park("b", asking("landlord")))

    // The form now asks for all that b needs.
    ok(flood.answer(`{"owns_home":"no"}`))
    expect flood.form() == "1: landlord" and flood.due_in() is none

    wait(2h)
    ok(flood.answer(`{"owns_home":"yes"}`))
    expect flood.form() == "1: none" and flood.due_in() == day
  })
}

test "asking again for fewer cases starts no round, and for the first ones again then does" {
  with_flood(flood => {
    ok(flood.answer(`{"receipt":"r-1"}`))
    ok(flood.park("a", asking("owns_home, landlord"), used: `{"receipt":1}`))
    wait(day + 1m)
    ok(flood.park("b", landlord_if_renting))
    ok(flood.finish("c"))
    expect flood.form() == "1: owns_home, landlord" and flood.due_in() is none

    ok(flood.answer(`{"receipt":"r-2"}`))
    expect flood.form() == as_first_sent and flood.due_in() is none

    ok(flood.park("a", asking("landlord")))
    expect flood.form() == "2: owns_home, landlord"
  })
}

test "a further need leaves the question on the form only while its first job waits for it" {
  with_flood(flood => {
    ok(flood.answer(`{"receipt":"r-1"}`))
    ok(flood.park("a", landlord_if_renting, used: `{"receipt":1}`))
    wait(day + 1m)
    ok(flood.park("b", asking("owns_home, landlord")))
    expect flood.form() == as_first_sent

    wait(2h)
    ok(flood.answer(`{"receipt":"r-2"}`))
    expect flood.form() == "1: owns_home" and flood.due_in() == day - 2h
  })
}

test "a further need that's withdrawn starts no round" {
  with_first_form(flood => {
    ok(flood.park("b", asking("landlord"), used: `{"receipt":1}`))
    ok(flood.answer(`{"receipt":"r-2"}`))
    expect flood.due_in() is none

    flood.finish_each(["b", "c"])
    expect flood.form() == as_first_sent
  })
}

test "a question's cases never add up to always" {
  with_flood(flood => {
    ok(flood.park("a", landlord_if_renting))
    ok(flood.park("b", asking("owns_home, landlord if owns_home")))
    wait(day + 1m)
    expect flood.form() == `1: owns_home, landlord if [{"owns_home":"no"},{"owns_home":"yes"}]`

    ok(flood.park("c", asking("landlord")))
    expect flood.form() == "2: owns_home, landlord"
  })
}

test "a form keeps what it asked on the strength of an answer that then expires or is sent back" {
  is_sent_back = each(false, true)
  with_first_form(flood => {
    expiring = `{"prompt":"Own it?","choices":["yes","no"],"valid_for_seconds":600}`
    ok(flood.manager.put("/facts/owns_home", expiring))
    ok(flood.answer(`{"owns_home":"no"}`))
    if is_sent_back {
      ok(flood.park("b", sending_back("owns_home", "Are you sure?") + asking("landlord")))
    } else {
      ok(flood.park("b", asking("landlord")))
      wait(11m)
    }

    expect flood.form() == "1: landlord" and flood.due_in() is not none
  })
}

test "an answer that was sent back before a form went out doesn't say how it was filled in" {
  with_flood(flood => {
    ok(flood.answer(`{"owns_home":"no"}`))
    others = asking("insured, landlord if not owns_home, landlord if not insured")
    ok(flood.park("a", sending_back("owns_home", "Are you sure?") + others))
    wait(day + 1m)
    ok(flood.answer(`{"insured":"no"}`))
    ok(flood.park("b", sending_back("owns_home", "Really?") + asking("landlord")))
    owns_home = `owns_home because {"a":"Are you sure?","b":"Really?"}`
    expect flood.form() == "1: {owns_home}, landlord" and flood.due_in() is none

    ok(flood.answer(`{"insured":"yes"}`))
    expect flood.form() == "1: {owns_home}, " + `landlord if [{"owns_home":"no"}]`
      and flood.due_in() == day
  })
}
