// A specialist sends an answer back, and the customer corrects it or stands by it.
import json
import tasks
import server/scenarios { day, kill, start, wait }
import ./office {
  asking, Flood, is_conflict, landlord_if_renting, ok, Question, sending_back, standing, with_flood,
  wording,
}

with scenarios

const receipt_asked_again = `1: receipt because {"a":"No such number.","c":"Which shop?"}`

// Job b has used Ann's receipt, and a and c have sent it back.
fn with_receipt_sent_back(scene: fn(Flood)) {
  with_flood(flood => {
    ok(flood.answer(`{"receipt":"dunno"}`))
    ok(flood.finish("b", used: `{"receipt":1}`))
    wait(2h)
    parked = flood.park("a", sending_back("receipt", "No such number."))
    shown = flood.shown()
    expect shown.json_at("jobs") == `{"a":"parked","b":"finished","c":"ready"}`
    expect flood.form() == "0: none" and flood.due_in() == day
    expect wording(shown, "receipt") == `1 "dunno" null`
    expect standing(shown, "receipt") == `1 false {"a":"No such number."} false`
    expect parked.json_at("answers") == shown.json_at("answers")
    expect is_conflict(flood.finish("c", used: `{"receipt":1}`), "stale_answer")

    ok(flood.park("c", sending_back("receipt", "Which shop?")))
    expect flood.form() == receipt_asked_again
    scene(flood)
  })
}

test "an answer that's sent back is asked for again with its reasons, until it's corrected" {
  with_receipt_sent_back(flood => {
    kill()
    start([])
    expect flood.form() == receipt_asked_again

    shown = flood.answer(`{"receipt":"no. 1041"}`)
    expect standing(shown, "receipt") == `2 true {} false` and flood.form() == "1: none"
    expect shown.json_at("jobs") == `{"a":"ready","b":"ready","c":"ready"}`
  })
}

test "an answer that she stands by can't be sent back until she corrects it" {
  with_receipt_sent_back(flood => {
    shown = flood.answer(`{"receipt":"dunno"}`)
    expect standing(shown, "receipt") == `1 true {} true` and flood.form() == "1: none"
    expect shown.json_at("jobs") == `{"a":"ready","b":"finished","c":"ready"}`
    expect is_conflict(flood.park("a", sending_back("receipt", "Try again.")), "confirmed")
    expect standing(flood.held("a"), "receipt") == `1 true {} true`

    corrected = flood.answer(`{"receipt":"no. 1041"}`)
    expect standing(corrected, "receipt") == `2 true {} false`
    expect corrected.text_at("jobs.b") == "ready"
    expect is_conflict(flood.park("a", sending_back("receipt", "Try again.")), "stale_answer")
    ok(flood.park("a", sending_back("receipt", "Try again.", version: 2)))
  })
}

test "a confirmed answer expires as usual, and stays confirmed when it's renewed" {
  with_flood(flood => {
    no_meter = `{"damp":"No meter."}`
    for _ in 0..2 {
      expect standing(flood.cannot_answer(no_meter), "damp") == `1 true {} false`
    }

    ok(flood.park("a", sending_back("damp", "We sent you one.")))
    wait(2h)
    ok(flood.cannot_answer(no_meter))
    wait(day - 1m)
    expect standing(flood.shown(), "damp") == `1 true {} true`

    wait(2m)
    expect standing(flood.shown(), "damp") == `1 false {} true`
    expect is_conflict(flood.park("a", sending_back("damp", "Look again.")), "stale_answer")

    expect standing(flood.cannot_answer(no_meter), "damp") == `1 true {} true`
    expect is_conflict(flood.park("a", sending_back("damp", "Look again.")), "confirmed")
  })
}

test "a stale answer is reported before a confirmed one, wherever it is in the park" {
  with_receipt_sent_back(flood => {
    ok(flood.answer(`{"receipt":"dunno","owns_home":"no"}`))
    (receipt, owns_home) =
      (sending_back("receipt", "Try again."), sending_back("owns_home", "Are you sure?"))
    expect is_conflict(flood.park("a", receipt + sending_back("landlord", "Who?")), "stale_answer")
    expect is_conflict(flood.park("a", receipt, used: `{"owns_home":2}`), "stale_answer")

    refused = flood.park("a", owns_home + receipt)
    expect is_conflict(refused, "confirmed")
      and refused.text_at("field") == "questions[1].send_back"
    expect standing(flood.shown(), "owns_home") == `1 true {} false`
  })
}

test "an answer that's put right before a form goes out costs no round" {
  with_flood(flood => {
    ok(flood.answer(`{"receipt":"dunno"}`))
    expect flood.park("a", sending_back("receipt", "No such number.")).text_at("job.status")
      == "parked"
    expect flood.answer(`{"receipt":"no. 1041"}`).text_at("jobs.a") == "ready"
    expect flood.due_in() is none

    flood.finish_each(["a", "b", "c"])
    expect flood.form() == "0: none" and flood.shown().text_at("progress") == "complete"
  })
}

test "an answer that's sent back rules out no follow-up" {
  with_flood(flood => {
    ok(flood.park("a", asking("receipt") + landlord_if_renting))
    ok(flood.park("b", asking("owns_home")))
    ok(flood.finish("c"))
    ok(flood.answer(`{"owns_home":"yes"}`))
    expect flood.form() == "1: receipt"

    ok(flood.park("b", sending_back("owns_home", "The deeds name someone else.")))
    expect flood.managed().int_at("releases.1.question_count") == 3
    expect flood.form()
      == `2: receipt, owns_home because {"b":"The deeds name someone else."}, `
        + `landlord if [{"owns_home":"no"}]`
  })
}

test "a park that sends back wrongly is refused, and changes nothing" {
  with_flood(flood => {
    ok(flood.answer(`{"receipt":"dunno"}`))
    receipt = sending_back("receipt", "No such number.")
    with_condition = Question { ..receipt[0], only_if: Map.of_pairs([("owns_home", "no")]) }
    refusals: List<(List<Question>, Str?, Int, Text)> = [
      (sending_back("receipt", " "), none, 400, "questions[0].send_back.reason"),
      (sending_back("receipt", "r".repeat(501)), none, 400, "questions[0].send_back.reason"),
      (asking("owns_home") + [with_condition], none, 400, "questions[1].send_back"),
      (receipt, `{"receipt":1}`, 400, "questions[0].send_back"),
      (receipt + receipt, none, 400, "questions[1].send_back"),
      (sending_back("receipt", "Which?", 2), none, 409, "questions[0].send_back"),
      (receipt + sending_back("landlord", "Who?"), none, 409, "questions[1].send_back"),
    ]

    for is_held in [false, true] {
      if is_held { ok(flood.take_job("a")) }
      before = flood.managed().body
      for (questions, used, status, field) in refusals {
        refused = flood.post_park("a", questions, used)
        expect refused.status() == status and flood.managed().body == before
        if status == 409 {
          expect is_conflict(refused, if is_held { "stale_answer" } else { "not_held" })
        }

        if status == 400 or is_held { expect refused.text_at("field") == field }
      }
    }

    expect standing(flood.shown(), "receipt") == `1 true {} false`
    longest = sending_back("receipt", "r".repeat(500))
    ok(flood.park("a", asking("receipt") + longest))
  })
}

test "reasons join and replace each other with no round, and outlast their jobs and an expiry" {
  with_flood(flood => {
    ok(flood.answer(`{"damp":"wet","receipt":"r-1"}`))
    ok(flood.park("a", sending_back("damp", "How wet?"), used: `{"receipt":1}`))
    ok(flood.park("b", asking("damp")))
    ok(flood.park("c", asking("damp"), used: `{"receipt":1}`))
    expect flood.form() == `1: damp because {"a":"How wet?"}`

    ok(flood.answer(`{"receipt":"r-2"}`))
    ok(flood.park("c", sending_back("damp", "A number, please.")))
    ok(flood.park("a", sending_back("damp", "In percent."), used: `{"receipt":2}`))
    both = `1: damp because {"a":"In percent.","c":"A number, please."}`
    expect flood.form() == both and flood.due_in() is none

    ok(flood.answer(`{"receipt":"r-3"}`))
    ok(flood.finish("a"))
    wait(day * 2)
    expect flood.form() == both
    expect standing(flood.answer(`{"damp":"wet"}`), "damp") == `1 true {} true`
  })
}

test "an answer stays sent back if the clock is set back" {
  with_flood(flood => {
    ok(flood.answer(`{"receipt":"dunno"}`))
    wait(2h)
    ok(flood.park("a", sending_back("receipt", "No such number.")))
    scenarios.move_clock(0s - 1h)
    expect is_conflict(flood.finish("b", used: `{"receipt":1}`), "stale_answer")
  })
}

test "when two send-backs race with her reply, she's never asked for what she has stood by or changed" {
  value = each("dunno", "no. 1041")
  with_flood(only_facts: ["receipt"], flood => {
    ok(flood.answer(`{"receipt":"dunno"}`))
    ok(flood.park("a", sending_back("receipt", "No such number.")))
    for specialty in ["b", "c"] { ok(flood.take_job(specialty)) }
    again = sending_back("receipt", "Which shop?")
    replies = simulate(only: [], () => tasks.map_index(3, i => match i {
      0 => flood.post_park("b", again)
      1 => flood.post_park("c", again)
      else => flood.answer(json.object().put("receipt", value).finish())
    }))

    (code, expected) = if value == "dunno" {
      ("confirmed", `1 true {} true`)
    } else {
      ("stale_answer", `2 true {} false`)
    }

    expect replies[..2].all(reply => reply.status() == 200 or is_conflict(reply, code))
    expect standing(flood.shown(), "receipt") == expected
    expect flood.shown().json_at("jobs") == `{"a":"ready","b":"ready","c":"ready"}`
    expect flood.form()
      == if replies.all(reply => reply.status() == 200) { "1: none" } else { "0: none" }
  })
}

test "an answer that's changed back is a new version, which can be sent back" {
  with_flood(jobs: ["a", "b"], flood => {
    ok(flood.answer(`{"receipt":"1041"}`))
    ok(flood.park("a", sending_back("receipt", "No such number.")))
    expect standing(flood.answer(`{"receipt":"1041"}`), "receipt") == `1 true {} true`

    ok(flood.answer(`{"receipt":"1047"}`))
    expect standing(flood.answer(`{"receipt":"1041"}`), "receipt") == `3 true {} false`
    expect is_conflict(flood.park("a", sending_back("receipt", "Still wrong.")), "stale_answer")

    ok(flood.park("a", sending_back("receipt", "Still wrong.", version: 3)))
    expect flood.statuses() == "parked ready"
  })
}
