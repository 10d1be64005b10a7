// What managers set up: facts, kinds of claim and specialists.
import server/scenarios { day, kill, start }
import ../main { with_server }
import ./office { asking, hire, kind_with, log_in, ok, sign_up, with_flood }

with scenarios

test "a manager defines a fact, and may reword it but not change its choices" {
  with_server(() => {
    (mia, ann) = (log_in("mia"), sign_up("ann"))
    fact = `{"prompt":"Do you own it?","choices":["yes","no"]}`
    expect ann.put("/facts/owns_home", fact).status() == 403
    expect mia.put("/facts/Owns-Home", fact).status() == 404
    expect mia.put("/facts/owns_home", `{"prompt":" "}`).status() == 400
    ok(mia.put("/facts/owns_home", fact))
    ok(mia.put("/facts/owns_home", fact.replace(" it", " the home")))
    expect mia.put("/facts/owns_home", fact.replace("no", "partly")).status() == 409
    expect mia.put("/facts/owns_home", fact.replace("]", `],"is_shared":true`)).status() == 409

    kill()
    start([])
    expect ann.get("/facts").text_at("facts.owns_home.prompt") == "Do you own the home?"
  })
}

test "a kind of claim has one job for each of its specialties" {
  with_server(() => {
    mia = log_in("mia")
    expect mia.put("/kinds/flood", kind_with(["a", "a", "c"])).status() == 400
    expect mia.put("/kinds/flood", `{"waiting_limit_seconds":1,"jobs":[]}`).status() == 400
    ok(mia.put("/kinds/flood", kind_with(["a", "b", "c"])))
    expect sign_up("ann").get("/kinds").int_at("kinds.flood.jobs.size") == 3
  })
}

test "a manager appoints and dismisses a specialist" {
  with_server(() => {
    mia = log_in("mia")
    (_, id) = hire(mia, "sam", ["a"])
    expect mia.get("/specialists").text_at("specialists.{id}.0") == "a"
    expect mia.put("/specialists/nobody", `{"specialties":["a"]}`).status() == 404
    ok(mia.put("/specialists/{id}", `{"specialties":[]}`))
    expect mia.get("/specialists").json_at("specialists") == `{}`
  })
}

test "a claim keeps the jobs and the waiting limit that it was opened with" {
  with_flood(jobs: ["a", "b"], first => {
    ok(first.manager.put("/kinds/flood", kind_with(["c"], 1h)))
    second = first.another()
    expect first.shown().json_at("jobs") == `{"a":"ready","b":"ready"}`
    expect second.shown().json_at("jobs") == `{"c":"ready"}`

    ok(first.park("a", asking("receipt")))
    expect first.managed().is_time_near("next_form_due_at", day)
  })
}
