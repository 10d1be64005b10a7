// These run many times, with a crash, a power loss, a full disk or a failed sync at each write.
import tasks
import server/scenarios { Reply }
import ./office { asking, Flood, ids_on, ok, with_flood }

with scenarios

// Each of these four requests has its own idempotency key, so it can be sent again.
fn send_with_key(flood: Flood, i: Int) -> Reply {
  sender = if i == 3 { flood.customer } else { flood.specialist }
  keyed = flood.by(sender.with_header("idempotency-key", "key-{i}"))
  match i {
    0 => keyed.post_park("a", asking("receipt, damp"))
    1 => keyed.post_park("b", asking("receipt"))
    2 => keyed.post_finish("c")
    else => keyed.answer(`{"damp":"12"}`)
  }
}

test "whatever fails, what was acknowledged is kept and retries make one round" {
  set_time_limit(120s)
  with_flood(waiting_limit: 1h, flood => {
    for specialty in ["a", "b", "c"] { ok(flood.take_job(specialty)) }
    replies = simulate(() => tasks.map_index(4, i => send_with_key(flood, i)))

    shown = flood.shown()
    for i, (path, value) in [
      ("jobs.a", "parked"),
      ("jobs.b", "parked"),
      ("jobs.c", "finished"),
      ("answers.damp.value", "12"),
    ] {
      if replies[i].end is :status(200) { expect shown.text_at(path) == value }
    }

    for i in 0..4 { ok(send_with_key(flood, i)) }
    expect flood.form() == "1: receipt"
  })
}

test "whatever fails, racing corrections of a shared fact leave every open claim agreeing" {
  set_time_limit(120s)
  with_flood(waiting_limit: 1h, flood => {
    ok(flood.answer(`{"account":"a-1"}`))
    (ann, other) = (flood.customer, flood.another())
    ok(other.finish("a", used: `{"account":1}`))
    replies = simulate(() => tasks.map_index(3, i => match i {
      0 => flood.answer(`{"account":"a-2"}`)
      1 => other.answer(`{"account":"a-3"}`)
      else => ann.post("/claims", `{"kind":"flood","description":"Again."}`)
    }))

    account = flood.another().shown().text_at("answers.account.value")
    if replies[..2].any(reply => reply.end is :status(200)) { expect account != "a-1" }
    expect other.statuses()
      == if account == "a-1" { "finished ready ready" } else { "ready ready ready" }

    for id in ids_on(ann.get("/claims")) {
      expect ann.get("/claims/{id}").text_at("answers.account.value") == account
    }
  })
}
