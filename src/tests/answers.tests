// What a customer files: answers, and notes for what they can't answer.
import json
import server/scenarios { day, kill, start, wait }
import ./office { landlord_if_renting, ok, sign_up, with_flood, wording }

with scenarios

test "answers are filed all together or not at all, and expire" {
  with_flood(flood => {
    for (answers, field) in [
      (`{"receipt":"r-1","owns_home":"Yes"}`, "answers.owns_home"),
      (`{"receipt":"r-1","shoe_size":"9"}`, "answers.shoe_size"),
      (`{"receipt":" "}`, "answers.receipt"),
    ] {
      refused = flood.answer(answers)
      expect refused.status() == 400 and refused.text_at("field") == field
    }

    expect flood.answer(`{"receipt":"r-1","receipt":"r-2"}`).status() == 400
    expect flood.answer(json.object().put("receipt", "r".repeat(1_001)).finish()).status() == 400
    expect flood.answer(json.object().put("r".repeat(10_000), "r-1").finish()).status() == 400
    expect flood.by(sign_up("bo")).answer(`{"receipt":"r-1"}`).status() == 404
    expect flood.shown().json_at("answers") == `{}`

    expect flood.answer(`{"receipt":"r-1","damp":"12"}`).json_at("answers.damp.is_valid") == "true"
    wait(day)
    later = flood.shown()
    expect later.json_at("answers.damp.is_valid") == "false"
    expect later.json_at("answers.receipt.is_valid") == "true"
  })
}

test "an answer has at most 1,000 versions" {
  with_flood(flood => {
    for version in 1..=1_001 {
      reply = flood.answer(json.object().put("receipt", "r-{version}").finish())
      expect reply.status() == if version <= 1_000 { 200 } else { 409 }
    }
  })
}

test "a customer who can't answer says so, which settles the question and drops its follow-ups" {
  note = each("It's in probate.", "no")
  with_flood(flood => {
    ok(flood.park("a", landlord_if_renting))
    flood.finish_each(["b", "c"])
    shown = flood.cannot_answer(json.object().put("owns_home", note).finish())
    expect wording(shown, "owns_home") == "1 null \"{note}\""
    expect shown.json_at("answers.owns_home.is_valid") == "true" and shown.json_at("form") == "null"
    expect shown.text_at("jobs.a") == "ready"

    expect wording(flood.finish("a", used: `{"owns_home":1}`), "owns_home")
      == wording(shown, "owns_home")
    expect flood.shown().text_at("progress") == "complete"

    corrected = flood.answer(`{"owns_home":"yes"}`)
    expect wording(corrected, "owns_home") == `2 "yes" null`
    expect corrected.json_at("jobs") == `{"a":"ready","b":"finished","c":"finished"}`
  })
}

test "changing a note is a correction, and so is going between a note and a value" {
  with_flood(flood => {
    for (body, expected) in [
      (`{"cannot_answer":{"receipt":"lost"}}`, `1 null "lost"`),
      (`{"cannot_answer":{"receipt":"lost"}}`, `1 null "lost"`),
      (`{"answers":{"receipt":"lost"}}`, `2 "lost" null`),
      (`{"answers":{"owns_home":"no"},"cannot_answer":{"receipt":"lost"}}`, `3 null "lost"`),
      (`{"cannot_answer":{"receipt":"wet"}}`, `4 null "wet"`),
    ] {
      expect wording(flood.reply(body), "receipt") == expected
    }

    expect wording(flood.shown(), "owns_home") == `1 "no" null`
  })
}

test "a note expires and is shared, like any answer" {
  with_flood(flood => {
    other = flood.another()
    ok(flood.cannot_answer(`{"account":"I have none.","damp":"No meter."}`))
    kill()
    start([])
    for each_flood in [other, flood.another()] {
      expect wording(each_flood.shown(), "account") == `1 null "I have none."`
    }

    wait(day)
    expect flood.shown().json_at("answers.damp.is_valid") == "false"
  })
}

test "a reply with a bad note, a fact in both parts or neither part changes nothing" {
  with_flood(flood => {
    before = flood.answer(`{"receipt":"dunno"}`).body
    too_long = `{"cannot_answer":{"owns_home":"NOTE"}}`.replace("NOTE", "n".repeat(1_001))
    for (body, field) in [
      (`{"answers":{"owns_home":"no"},"cannot_answer":{"receipt":" "}}`, "cannot_answer.receipt"),
      (too_long[..], "cannot_answer.owns_home"),
      (`{"cannot_answer":{"shoe_size":"Who knows?"}}`, "cannot_answer.shoe_size"),
      (
        `{"answers":{"receipt":"r-1"},"cannot_answer":{"receipt":"Lost."}}`,
        "cannot_answer.receipt",
      ),
      (`{}`, "answers"),
      (`{"answers":null,"cannot_answer":null}`, "answers"),
    ] {
      refused = flood.reply(body)
      expect refused.status() == 400 and refused.text_at("field") == field
      expect flood.shown().body == before
    }

    expect flood.cannot_answer(`{}`).body == before
    expect flood.answer(`{}`).body == before
    expect flood.cannot_answer(json.object().put("owns_home", "n".repeat(1_000)).finish()).status()
      == 200
  })
}
