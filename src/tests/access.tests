// Who may call which route.
import server/scenarios { start }
import ./office { ids_on, log_in, Office, ok, with_office }

with scenarios

test "a restart that names a customer as the manager doesn't promote her, or forget her retry" {
  with_office(jobs: ["a", "b"], (Office { mia, ann, .. }) => {
    request = ann.with_header("idempotency-key", "k1")
      .new_request("POST", "/claims", `{"kind":"flood","description":"Wet."}`)
    opened = request.send()
    expect opened.status() == 201

    start(["MANAGER_NAME=ann", "MANAGER_PASSWORD=ann password"])
    repeated = request.send()
    expect repeated.status() == 201 and repeated.body == opened.body
    expect ids_on(ann.get("/claims")) == [opened.text_at("id")]
    for session in [copy ann, log_in("ann")] {
      expect session.get("/manage/claims").status() == 403
    }

    ok(mia.get("/manage/claims"))
  })
}
