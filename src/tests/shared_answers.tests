// Facts about the customer, for which one answer serves all of their open claims.
import server/scenarios { wait }
import ./office { asking, Flood, is_conflict, ok, sending_back, sign_up, standing, with_flood }

with scenarios

test "a shared fact is asked once for all of a customer's claims" {
  with_flood(flood => {
    other = flood.another()
    ok(other.park("a", asking("account, receipt")))
    ok(other.park("b", asking("account")))
    ok(other.finish("c"))
    ok(flood.answer(`{"account":"a-1","receipt":"r-1"}`))
    expect other.form() == "1: receipt"
    expect other.statuses() == "parked ready finished"

    later = flood.another()
    expect later.park("a", asking("account")).text_at("job.status") == "ready"
    expect not later.shown().contains("r-1")

    expect flood.by(sign_up("bo")).another().shown().json_at("answers") == `{}`
  })
}

test "correcting a shared fact reopens jobs in open claims, and not in closed ones" {
  with_flood(flood => {
    ok(flood.answer(`{"account":"a-1"}`))
    (complete, closed) = (flood.another(), flood.another())
    for each_flood in [complete, closed] {
      each_flood.finish_each(["a", "b", "c"], used: `{"account":1}`)
    }

    ok(closed.close())

    ok(flood.answer(`{"account":"a-2"}`))
    expect complete.statuses() == "ready ready ready"
    expect closed.statuses() == "finished finished finished"
    expect closed.shown().text_at("answers.account.value") == "a-1"
  })
}

// Ann's shared answer has been sent back on her first claim, and used on the other.
fn with_account_sent_back(scene: fn(Flood, Flood)) {
  with_flood(flood => {
    other = flood.another()
    ok(flood.answer(`{"account":"123"}`))
    ok(flood.park("a", sending_back("account", "Too short.")))
    flood.finish_each(["b", "c"])
    expect flood.form() == `1: account because {"a":"Too short."}`
    for each_flood in [copy other, flood.another()] {
      expect standing(each_flood.shown(), "account") == `1 true {} false`
    }

    ok(other.finish("a", used: `{"account":1}`))
    scene(flood, other)
  })
}

test "a shared answer is sent back on one claim, and can be corrected on another" {
  with_account_sent_back((flood, other) => {
    expect other.answer(`{"account":"456"}`).text_at("jobs.a") == "ready"
    expect standing(flood.shown(), "account") == `2 true {} false` and flood.form() == "1: none"
    expect flood.shown().text_at("jobs.a") == "ready"
  })
}

test "standing by a shared answer confirms it only where it was sent back" {
  with_account_sent_back((flood, other) => {
    shown = other.answer(`{"account":"123"}`)
    expect standing(shown, "account") == `1 true {} false` and shown.text_at("jobs.a") == "finished"
    expect flood.form() == `1: account because {"a":"Too short."}`

    ok(flood.answer(`{"account":"123"}`))
    expect standing(flood.shown(), "account") == `1 true {} true` and flood.form() == "1: none"
    expect is_conflict(flood.park("a", sending_back("account", "Still short.")), "confirmed")
    ok(other.park("b", sending_back("account", "Short.")))
  })
}

test "repeating a shared answer on another claim leaves it sent back" {
  part = each("answers", "cannot_answer")
  with_flood(jobs: ["a", "b"], first => {
    second = first.another()
    same = "\{\"{part}\":\{\"account\":\"GB00\"}}"
    ok(first.reply(same))
    ok(first.park("a", sending_back("account", "No such account.")))

    expect standing(second.reply(same), "account") == `1 true {} false`
    expect standing(first.shown(), "account") == `1 false {"a":"No such account."} false`
    expect first.shown().text_at("jobs.a") == "parked"

    ok(first.finish("b"))
    expect first.form() == `1: account because {"a":"No such account."}`

    ok(second.answer(`{"account":"GB29"}`))
    expect standing(first.shown(), "account") == `2 true {} false` and first.form() == "1: none"
    expect first.shown().text_at("jobs.a") == "ready"
  })
}

test "a shared answer that's sent back on two claims is stood by on each in turn" {
  with_flood(jobs: ["a", "b"], first => {
    second = first.another()
    ok(first.answer(`{"account":"GB00"}`))
    ok(first.park("a", sending_back("account", "No such account.")))
    ok(second.park("a", sending_back("account", "Not your name.")))

    shown = first.answer(`{"account":"GB00"}`)
    expect standing(shown, "account") == `1 true {} true` and shown.text_at("jobs.a") == "ready"
    expect standing(second.shown(), "account") == `1 false {"a":"Not your name."} false`
    expect second.shown().text_at("jobs.a") == "parked"

    expect standing(second.answer(`{"account":"GB00"}`), "account") == `1 true {} true`
    expect standing(first.shown(), "account") == `1 true {} true`
  })
}

test "a repeat on another claim renews an answer that's sent back, even once it has expired" {
  with_flood(jobs: ["a", "b"], first => {
    expiring = `{"prompt":"Which?","is_shared":true,"valid_for_seconds":3600}`
    ok(first.manager.put("/facts/account", expiring))
    second = first.another()
    ok(first.answer(`{"account":"GB00"}`))
    ok(first.park("a", sending_back("account", "No such account.")))
    wait(2h)

    renewed = second.answer(`{"account":"GB00"}`)
    expect standing(renewed, "account") == `1 true {} false`
    expect standing(first.shown(), "account") == `1 false {"a":"No such account."} false`
    expect first.shown().text_at("answers.account.expires_at")
      == renewed.text_at("answers.account.expires_at")
  })
}
