// Questions that apply only after certain answers to others.
import server/scenarios { wait }
import ./office { asking, Flood, landlord_if_renting, ok, Question, with_flood }

with scenarios

test "a form says when a question applies, and drops it once it doesn't" {
  with_flood(flood => {
    flood.finish_each(["a", "b"])
    misspelled = Question { fact: "landlord", only_if: Map.of_pairs([("owns_home", "No")]) }
    for wrong in [asking("owns_home") + [misspelled], asking("damp, landlord if not owns_home")] {
      expect flood.park("c", wrong).text_at("field") == "questions[1].only_if"
    }

    ok(flood.park("c", landlord_if_renting))
    expect flood.form() == `1: owns_home, landlord if [{"owns_home":"no"}]`

    expect flood.answer(`{"owns_home":"no"}`).json_at("form.questions.0.only_if") == "[]"
    expect flood.form() == "1: landlord"

    ok(flood.answer(`{"owns_home":"yes"}`))
    expect flood.form() == "1: none" and flood.statuses() == "finished finished ready"
  })
}

test "a question stays while any job needs it" {
  with_flood(flood => {
    ok(flood.finish("a"))
    ok(flood.park("c", landlord_if_renting))
    ok(flood.park("b", asking("landlord")))
    expect flood.shown().json_at("form.questions.1.only_if") == "[]"

    ok(flood.answer(`{"owns_home":"yes"}`))
    expect flood.form() == "1: landlord" and flood.statuses() == "finished parked ready"
  })
}

test "a dropped question comes back if the answer that dropped it is corrected" {
  with_flood(flood => {
    ok(flood.answer(`{"owns_home":"yes"}`))
    flood.finish_each(["a", "b"])
    ok(flood.park("c", landlord_if_renting + asking("receipt")))
    expect flood.form() == "1: receipt"

    ok(flood.answer(`{"owns_home":"no"}`))
    expect flood.form() == "2: receipt, landlord"
  })
}

// Leaves `landlord`, which was sent, wanted only if Ann rents, which she hasn't been asked yet.
fn strand_the_landlord(flood: Flood) {
  ok(flood.answer(`{"receipt":"r-1"}`))
  ok(flood.park("a", asking("landlord"), used: `{"receipt":1}`))
  wait(61m)
  ok(flood.park("c", landlord_if_renting))
  expect flood.form() == "1: landlord"

  corrected = flood.answer(`{"receipt":"r-2"}`)
  expect corrected.json_at("form") == "null" and corrected.text_at("progress") == "in_review"
}

test "a sent question that comes to hang on an unsent one goes out again with it" {
  with_flood(waiting_limit: 1h, flood => {
    strand_the_landlord(flood)
    wait(61m)
    expect flood.form() == `2: owns_home, landlord if [{"owns_home":"no"}]`
  })
}

test "a question that has left the customer's form comes back only in a round" {
  with_flood(waiting_limit: 1h, flood => {
    strand_the_landlord(flood)
    ok(flood.answer(`{"owns_home":"no"}`))
    ok(flood.park("a", asking("landlord")))
    expect flood.form() == "1: none"

    ok(flood.finish("b"))
    expect flood.form() == "2: landlord"
  })
}

// Round 1 has asked for `reported` and `repaired` if Ann rents. Without job a, which used her
// receipt, each is needed in that case only if the other is "yes". Job d is ready.
fn with_crossed_follow_ups(scene: fn(Flood)) {
  with_flood(jobs: ["a", "b", "c", "d"], flood => {
    ok(flood.answer(`{"receipt":"1041"}`))
    ok(
      flood.park("a", asking("rents, reported if rents, repaired if rents"), used: `{"receipt":1}`)
    )
    for specialty in ["b", "c", "d"] { ok(flood.park(specialty, asking("contact"))) }
    ok(flood.answer(`{"contact":"555"}`))
    ok(flood.park("b", asking("rents, reported, repaired if rents and reported")))
    ok(flood.park("c", asking("rents, repaired, reported if rents and repaired")))
    scene(flood)
  })
}

test "questions that can apply only through each other leave the form, and wait for a round" {
  with_crossed_follow_ups(flood => {
    expect flood.answer(`{"receipt":"1047"}`).text_at("jobs.a") == "ready"
    expect flood.form() == "1: rents"

    shown = flood.answer(`{"rents":"yes"}`)
    expect flood.form() == "1: none" and shown.text_at("progress") == "in_review"

    flood.finish_each(["a", "d"])
    expect flood.form() == "2: reported, repaired"
  })
}

test "questions that name each other stay on the form once an answer has made them apply" {
  with_crossed_follow_ups(flood => {
    ok(flood.answer(`{"rents":"yes"}`))
    ok(flood.answer(`{"receipt":"1047"}`))
    expect flood.form() == "1: reported, repaired"

    flood.finish_each(["a", "d"])
    expect flood.form() == "1: reported, repaired"
  })
}

test "a follow-up hangs on the nearer of two questions about its fact" {
  with_flood(jobs: ["a", "b"], flood => {
    ok(flood.park("a", asking("rents, insured, insured if rents, contact if insured")))
    ok(flood.finish("b"))
    expect flood.form() == `1: rents, insured, contact if [{"rents":"yes","insured":"yes"}]`

    ok(flood.answer(`{"rents":"no"}`))
    expect flood.form() == "1: insured"
  })
}

test "a case that two jobs need is listed once" {
  with_flood(jobs: ["a", "b"], flood => {
    for job in ["a", "b"] { ok(flood.park(job, asking("rents, contact if rents"))) }
    expect flood.form() == `1: rents, contact if [{"rents":"yes"}]`
  })
}
