// Answers that stop being valid as time passes.
import json
import server/scenarios { day, wait }
import ./office { asking, ok, standing, with_flood }

with scenarios

test "a fact on file is asked for only once it has expired" {
  with_flood(flood => {
    ok(flood.answer(`{"damp":"12"}`))
    ok(flood.finish("b"))
    ok(flood.finish("c", used: `{"damp":1}`))
    expect flood.park("a", asking("shoe_size")).text_at("field") == "questions[0].fact"
    expect flood.park("a", asking("damp")).text_at("job.status") == "ready"
    expect flood.form() == "0: none"

    wait(day)
    ok(flood.park("a", asking("damp")))
    expect flood.form() == "1: damp"

    ok(flood.answer(`{"damp":"12"}`))
    expect flood.statuses() == "ready finished finished"
  })
}

test "an answer that expires while its job is parked is asked for again" {
  with_flood(flood => {
    flood.finish_each(["b", "c"])
    ok(flood.park("a", asking("damp, receipt")))
    ok(flood.answer(`{"damp":"12"}`))
    wait(day)
    ok(flood.answer(`{"receipt":"r-1"}`))
    expect flood.form() == "2: damp" and flood.statuses() == "parked finished finished"
  })
}

test "a customer who fills in their whole form wakes the job, though an answer expired meanwhile" {
  with_flood(flood => {
    ok(flood.answer(`{"damp":"12"}`))
    flood.finish_each(["b", "c"])
    ok(flood.park("a", asking("damp, receipt")))
    expect flood.form() == "1: receipt"

    wait(day + 1m)
    expect flood.form() == "2: receipt, damp"

    ok(flood.answer(`{"receipt":"r-1","damp":"12"}`))
    expect flood.statuses() == "ready finished finished"
  })
}

test "answers that expire together make one round, and one that expires later makes another" {
  with_flood(flood => {
    fact = `{"prompt":"How damp is it there?","valid_for_seconds":86400}`
    for room in ["hall", "cellar"] { ok(flood.manager.put("/facts/{room}", fact)) }

    flood.finish_each(["b", "c"])
    ok(flood.park("a", asking("receipt, damp, hall, cellar")))
    ok(flood.answer(`{"damp":"12","hall":"9"}`))
    wait(10m)
    ok(flood.answer(`{"cellar":"30"}`))
    wait(day - 5m)
    expect flood.form() == "2: receipt, damp, hall"

    wait(day * 3)
    expect flood.form() == "3: receipt, damp, hall, cellar"
  })
}

test "a fact's new validity applies to later answers, even one that's only repeated" {
  with_flood(jobs: ["a", "b"], flood => {
    ok(flood.answer(`{"receipt":"1041"}`))
    ok(flood.finish("a", used: `{"receipt":1}`))
    ok(flood.manager.put("/facts/receipt", `{"prompt":"Which?","valid_for_seconds":2}`))
    wait(3s)
    expect standing(flood.shown(), "receipt") == `1 true {} false`
    expect flood.shown().json_at("answers.receipt.expires_at") == "null"

    sent_at = Moment.from_ms(Clock.now().ms())  // The server records whole milliseconds.
    renewed = flood.answer(`{"receipt":"1041"}`)
    expires_at = json.decode<Moment>(renewed.json_at("answers.receipt.expires_at"))
    expect standing(renewed, "receipt") == `1 true {} false`
    expect sent_at + 2s <= expires_at <= Clock.now() + 2s

    wait(2s)
    expect standing(flood.shown(), "receipt") == `1 false {} false`
    expect flood.statuses() == "finished ready" and flood.form() == "0: none"
  })
}
