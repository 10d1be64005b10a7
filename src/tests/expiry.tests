// Answers that stop being valid as time passes.
import json
import server/scenarios { wait }
import ./office { ok, standing, with_flood }

with scenarios

test "a fact's new validity applies to later answers, even one that's only repeated" {
  with_flood(jobs: ["a", "b"], flood => {
    ok(flood.answer(`{"receipt":"1041"}`))
    ok(flood.finish("a", used: `{"receipt":1}`))
    ok(flood.manager.put("/facts/receipt", `{"prompt":"Which?","valid_for_seconds":2}`))
    wait(3s)
    expect standing(flood.shown(), "receipt") == `1 true {} false`
    expect flood.shown().json_at("answers.receipt.expires_at") == "null"

    sent_at = Moment.from_ms(Clock.now().ms())  // The server records whole milliseconds.
    renewed = flood.answer(`{"receipt":"1041"}`)
    expires_at = json.decode<Moment>(renewed.json_at("answers.receipt.expires_at"))
    expect standing(renewed, "receipt") == `1 true {} false`
    expect sent_at + 2s <= expires_at <= Clock.now() + 2s

    wait(2s)
    expect standing(flood.shown(), "receipt") == `1 false {} false`
    expect flood.statuses() == "finished ready" and flood.form() == "0: none"
  })
}
