// Questions that apply only after certain answers to others.
import server/scenarios
import ./office { asking, ok, with_flood }

with scenarios

test "a follow-up hangs on the nearer of two questions about its fact" {
  with_flood(jobs: ["a", "b"], flood => {
    ok(flood.park("a", asking("rents, insured, insured if rents, contact if insured")))
    ok(flood.finish("b"))
    expect flood.form() == `1: rents, insured, contact if [{"rents":"yes","insured":"yes"}]`

    ok(flood.answer(`{"rents":"no"}`))
    expect flood.form() == "1: insured"
  })
}

test "a case that two jobs need is listed once" {
  with_flood(jobs: ["a", "b"], flood => {
    for job in ["a", "b"] { ok(flood.park(job, asking("rents, contact if rents"))) }
    expect flood.form() == `1: rents, contact if [{"rents":"yes"}]`
  })
}
