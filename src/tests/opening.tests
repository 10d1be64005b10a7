// Opening claims, and listing them.
import server/scenarios
import ./office { ids_on, ok, open_claim, with_flood }

with scenarios

const new_claim = `{"kind":"flood","description":"Wet."}`

test "a claim counts towards the 50 open ones until it's closed, and lists come in pages of 50" {
  with_flood(jobs: ["a", "b"], first => {
    ann = first.customer
    ids = [copy first.id] + List.filled_by(49, _ => open_claim(ann))
    expect ann.post("/claims", new_claim).status() == 409

    first.finish_each(["a", "b"])
    expect ann.post("/claims", new_claim).status() == 409

    ok(first.close())
    last = open_claim(ann)
    expect ann.post("/claims", new_claim).status() == 409

    page = ann.get("/claims")
    rest = ann.get("/claims?from={page.text_at("next")}")
    expect ids_on(page) == ids and ids_on(rest) == [last] and rest.json_at("next") == "null"
    ok(ann.get("/claims?limit=100"))
    for limit in [0, 101] { expect ann.get("/claims?limit={limit}").status() == 400 }
  })
}
