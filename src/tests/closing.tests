// A manager closes a claim, which makes it final.
import json
import tasks
import server/scenarios { wait }
import ./office { add_max, Flood, is_conflict, ok, open_claim, sending_back, standing, with_flood }

with scenarios

test "a manager closes a claim once its jobs are finished, which ends corrections" {
  with_flood(flood => {
    ok(flood.answer(`{"receipt":"r-1"}`))
    flood.finish_each(["a", "b", "c"], used: `{"receipt":1}`)
    ok(flood.answer(`{"receipt":"r-2"}`))
    expect flood.close().text_at("error") == "unfinished"

    flood.finish_each(["a", "b", "c"], used: `{"receipt":2}`)
    for _ in 0..2 { expect flood.close().text_at("progress") == "closed" }

    expect flood.answer(`{"receipt":"r-3"}`).text_at("error") == "closed"
  })
}

const anyway = "?despite_sent_back=true"

// Leaves Ann's claim complete, with her receipt still sent back. `used_by_b` is JSON.
fn finish_despite_forgery(flood: Flood, used_by_b: Str) {
  ok(flood.answer(`{"receipt":"1041","rents":"yes"}`))
  ok(flood.finish("b", used: used_by_b))
  ok(flood.park("a", sending_back("receipt", "Forged."), used: `{"rents":1}`))
  for query in ["", anyway] { expect is_conflict(flood.close(query), "unfinished") }

  ok(flood.answer(`{"rents":"no"}`))
  ok(flood.finish("a", used: `{"rents":2}`))
}

test "a claim with an answer that's still sent back is closed only if the manager says so" {
  with_flood(jobs: ["a", "b"], flood => {
    finish_despite_forgery(flood, each(`{"receipt":1}`, `{}`))
    before = flood.managed()
    for query in ["", "?despite_sent_back=false"] {
      expect is_conflict(flood.close(query), "sent_back")
    }

    expect flood.managed().body == before.body and before.text_at("progress") == "complete"

    expect flood.close(anyway).text_at("progress") == "closed"
    expect standing(flood.shown(), "receipt") == `1 false {"a":"Forged."} false`
    ok(flood.close())
  })
}

test "a claim can be closed once she has stood by the answer, or corrected it" {
  with_flood(jobs: ["a", "b"], flood => {
    (receipt, used) = each(("1041", `{"receipt":1}`), ("1047", `{}`))
    finish_despite_forgery(flood, used)
    expect is_conflict(flood.close(), "sent_back")

    ok(flood.answer(json.object().put("receipt", receipt).finish()))
    expect flood.close().text_at("progress") == "closed"
  })
}

test "an answer that's sent back stops a claim from closing even once it has expired" {
  with_flood(jobs: ["a", "b"], flood => {
    ok(flood.manager.put("/facts/receipt", `{"prompt":"Which?","valid_for_seconds":3600}`))
    finish_despite_forgery(flood, `{}`)
    wait(2h)
    expect is_conflict(flood.close(), "sent_back")
  })
}

test "closing despite an answer that's sent back lifts no other refusal" {
  with_flood(jobs: ["a", "b"], flood => {
    finish_despite_forgery(flood, `{}`)
    for member in [flood.specialist, flood.customer] {
      expect flood.by(member).close(anyway).status() == 403
    }

    mia = flood.manager
    hers = Flood { ..flood, manager: add_max(), customer: mia, id: open_claim(mia) }
    finish_despite_forgery(hers, `{}`)
    for query in ["", anyway] { expect hers.by(mia).close(query).status() == 403 }

    expect mia.post("/manage/claims/nothing/close{anyway}", "").status() == 404
    expect flood.close("?despite_sent_back=maybe").status() == 400
    expect flood.shown().text_at("progress") == "complete"
  })
}

test "when closing races with her reply, the claim is closed only if she has stood by the answer" {
  with_flood(jobs: ["a", "b"], only_facts: ["receipt", "rents"], flood => {
    finish_despite_forgery(flood, `{}`)
    replies = simulate(only: [], () => tasks.map_index(2, i => match i {
      0 => flood.close()
      else => flood.answer(`{"receipt":"1041"}`)
    }))

    expect standing(flood.shown(), "receipt") == `1 true {} true`
    expect flood.shown().text_at("progress")
      == if is_conflict(replies[0], "sent_back") { "complete" } else { "closed" }
  })
}
