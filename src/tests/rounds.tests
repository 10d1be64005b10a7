// When a form is released, and how its rounds are counted.
import server/scenarios { kill, start, wait }
import ./office { asking, ok, with_flood }

with scenarios

test "three specialists' questions make one form, and its answers wake the right jobs" {
  with_flood(flood => {
    ok(flood.answer(`{"owns_home":"yes"}`))
    ok(flood.park("a", asking("receipt, damp")))
    ok(flood.park("b", asking("receipt")))
    expect flood.form() == "0: none"

    ok(flood.park("c", asking("owns_home, receipt, damp")))
    expect flood.form() == "1: receipt, damp"
    expect flood.shown().text_at("form.questions.0.prompt") == "Where is the receipt?"

    ok(flood.answer(`{"receipt":"r-1"}`))
    expect flood.statuses() == "parked ready parked" and flood.form() == "1: damp"

    // A question that's already been sent doesn't start a round.
    ok(flood.park("b", asking("damp")))
    expect flood.form() == "1: damp"

    ok(flood.answer(`{"damp":"12"}`))
    expect flood.statuses() == "ready ready ready" and flood.form() == "1: none"
  })
}

test "a form goes out when its oldest question has waited its limit" {
  with_flood(waiting_limit: 1h, flood => {
    ok(flood.park("a", asking("receipt")))
    wait(40m)
    ok(flood.park("b", asking("damp, receipt")))
    wait(1_199s)
    expect flood.form() == "0: none"

    wait(2s)
    expect flood.form() == "1: receipt, damp"

    // The late job's question makes a second form, which carries over what wasn't answered.
    ok(flood.answer(`{"damp":"12"}`))
    ok(flood.park("c", asking("owns_home")))
    expect flood.form() == "2: receipt, owns_home"
  })
}

test "a form that fell due while the server was down goes out once it's back" {
  with_flood(waiting_limit: 1h, flood => {
    ok(flood.park("a", asking("receipt")))
    kill()
    wait(2h)
    start([])
    wait(1s)
    expect flood.form() == "1: receipt"
  })
}

test "a question that's answered while it waits is never sent" {
  with_flood(waiting_limit: 1h, flood => {
    ok(flood.park("a", asking("receipt")))
    wait(30m)
    ok(flood.park("b", asking("damp")))
    ok(flood.answer(`{"receipt":"r-1"}`))
    wait(59m)
    expect flood.form() == "0: none"

    wait(61s)
    expect flood.form() == "1: damp"
  })
}

test "managers see how many rounds each claim took, and why each began" {
  with_flood(waiting_limit: 1h, flood => {
    flood.another().finish_each(["a", "b", "c"])
    ok(flood.park("a", asking("receipt, damp")))
    expect flood.managed().text_at("next_form_due_at").starts_with("2027-03-01T10:00")

    wait(2h)
    ok(flood.finish("b"))
    ok(flood.park("c", asking("owns_home")))
    listed = flood.manager.get("/manage/claims")
    expect listed.int_at("items.0.rounds") == 2
      and listed.text_at("items.0.progress") == "with_customer"
    expect listed.int_at("items.1.rounds") == 0 and listed.text_at("items.1.progress") == "complete"

    shown = flood.managed()
    expect shown.text_at("releases.0.reason") == "waiting_limit"
    expect shown.text_at("releases.1.reason") == "all_examined"
      and shown.int_at("releases.1.question_count") == 3
    expect shown.text_at("jobs.b.finding") == "Covered."
    expect not flood.shown().contains("Covered.")
    expect flood.specialist.get("/manage/claims").status() == 403
  })
}
