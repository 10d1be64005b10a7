// The allowance of replies, which limits how many claims a customer can rewrite in a day.
import json
import tasks
import server/scenarios { wait }
import ./office { log_in, ok, sign_up, with_flood }

with scenarios

test "a customer can't keep rewriting 50 claims by repeating a shared answer" {
  with_flood(flood => {
    for _ in 1..50 { _ = flood.another() }
    for _ in 0..100 { ok(flood.answer(`{"account":"a-1"}`)) }

    expect flood.answer(`{"account":"a-2"}`).status() == 429
    expect flood.shown().text_at("answers.account.value") == "a-1"

    bos = flood.by(sign_up("bo")).another()
    ok(bos.answer(`{"account":"b-1"}`))

    wait(15m)
    ok(flood.answer(`{"account":"a-2"}`))
  })
}

test "a shared note counts against the allowance once for each open claim" {
  with_flood(flood => {
    for _ in 1..50 { _ = flood.another() }
    for count in 1..=101 {
      expect flood.cannot_answer(`{"account":"None."}`).status()
        == if count <= 100 { 200 } else { 429 }
    }
  })
}

test "whatever a customer's replies say, they write 5,000 claims at a stretch and no more" {
  set_time_limit(5m)
  facts = [each("", "account"), each("", "receipt")].filter(fact => not fact.is_empty())
  is_correcting = each(false, true)
  with_flood(flood => {
    floods = [flood] + List.filled_by(49, _ => flood.another())
    for _ in 0..98 { ok(flood.answer(`{"account":"same"}`)) }

    // These race for the last 100, from two sessions and on every claim.
    sessions = [copy flood.customer, log_in("ann")]
    statuses = tasks.map_index(110, i => {
      value: Text = if is_correcting { "v-{i}" } else { "same" }
      answers = json.encode(Map.of(facts, fact => ("{fact}", copy value)))
      floods[i % 50].by(sessions[i % 2]).answer(answers).status()
    })

    expect statuses.all(status => status == 200 or status == 429)
    expect statuses.count(status => status == 200) == if facts.has("account") { 2 } else { 100 }
  })
}
