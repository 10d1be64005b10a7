// What managers set up: facts, kinds of claim and specialists.
import server/scenarios { day }
import ./office { asking, kind_with, ok, with_flood }

with scenarios

test "a claim keeps the jobs and the waiting limit that it was opened with" {
  with_flood(jobs: ["a", "b"], first => {
    ok(first.manager.put("/kinds/flood", kind_with(["c"], 1h)))
    second = first.another()
    expect first.shown().json_at("jobs") == `{"a":"ready","b":"ready"}`
    expect second.shown().json_at("jobs") == `{"c":"ready"}`

    ok(first.park("a", asking("receipt")))
    expect first.managed().is_time_near("next_form_due_at", day)
  })
}
