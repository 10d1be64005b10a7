// Opening claims, and listing them.
import server/scenarios
import ./office { ids_on, Office, ok, open_claim, sign_up, with_flood, with_office }

with scenarios

test "a claim is split into its kind's jobs, and only its customer sees it" {
  with_office(jobs: ["plumbing", "contents", "building"], (Office { ann, .. }) => {
    bo = sign_up("bo")
    expect ann.post("/claims", `{"kind":"fire","description":"Smoke"}`).text_at("field") == "kind"

    (first, second) = (open_claim(ann), open_claim(ann))
    expect ann.get("/claims/{first}").json_at("jobs")
      == `{"plumbing":"ready","contents":"ready","building":"ready"}`
    expect bo.get("/claims/{first}").status() == 404
    expect bo.get("/claims").int_at("items.size") == 0

    page = ann.get("/claims?limit=1")
    expect page.text_at("items.0.id") == first
    expect ann.get("/claims?from={page.text_at("next")}").text_at("items.0.id") == second
  })
}

test "a claim counts towards the 50 open ones until it's closed, and lists come in pages of 50" {
  with_flood(jobs: ["a", "b"], first => {
    (ann, new_claim) = (first.customer, `{"kind":"flood","description":"Wet."}`)
    ids = [copy first.id] + List.filled_by(49, _ => open_claim(ann))
    expect ann.post("/claims", new_claim).status() == 409

    first.finish_each(["a", "b"])
    expect ann.post("/claims", new_claim).status() == 409

    ok(first.close())
    last = open_claim(ann)
    expect ann.post("/claims", new_claim).status() == 409

    page = ann.get("/claims")
    rest = ann.get("/claims?from={page.text_at("next")}")
    expect ids_on(page) == ids and ids_on(rest) == [last] and rest.json_at("next") == "null"
    ok(ann.get("/claims?limit=100"))
    for limit in [0, 101] { expect ann.get("/claims?limit={limit}").status() == 400 }
  })
}
