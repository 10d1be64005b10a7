// The order of a form's questions.
import server/scenarios
import ./office { asking, ok, with_flood }

with scenarios

test "a follow-up comes after every question that decides it" {
  with_flood(jobs: ["a", "b"], flood => {
    ok(flood.park("a", asking("rents, contact if rents, receipt")))
    ok(flood.park("b", asking("shares_wall, contact if shares_wall")))
    expect flood.form()
      == `1: rents, receipt, shares_wall, contact if [{"rents":"yes"},{"shares_wall":"yes"}]`
  })
}

test "a question moves down the form when it becomes a follow-up, with no round" {
  with_flood(jobs: ["a", "b"], flood => {
    ok(flood.answer(`{"receipt":"1041"}`))
    ok(flood.park("a", asking("contact"), used: `{"receipt":1}`))
    ok(flood.park("b", asking("rents, contact if rents")))
    expect flood.form() == "1: contact, rents"

    ok(flood.answer(`{"receipt":"1047"}`))
    expect flood.form() == `1: rents, contact if [{"rents":"yes"}]`
  })
}

test "of questions that name each other, the earliest that can apply comes first" {
  with_flood(jobs: ["a", "b"], flood => {
    ok(flood.park("a", asking("rents, reported if rents, repaired if reported")))
    ok(flood.park("b", asking("shares_wall, repaired if shares_wall, reported if repaired")))
    expect flood.form()
      == `1: rents, shares_wall, `
        + `reported if [{"rents":"yes"},{"shares_wall":"yes","repaired":"yes"}], `
        + `repaired if [{"rents":"yes","reported":"yes"},{"shares_wall":"yes"}]`
  })
}
