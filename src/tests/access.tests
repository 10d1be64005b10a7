// Who may call which route.
import json
import server/access_test { Customer }
import server/request_search
import server/scenarios { anonymous, start }
import ../main { with_server }
import ./office {
  add_max, asking, define_catalog, Flood, hire, ids_on, kind_with, log_in, Office, ok, open_claim,
  sending_back, sign_up, usual_brief, with_flood, with_office,
}

with scenarios

fn is_refused_as_manager(flood: Flood) -> Bool {
  [flood.managed(), flood.close()].all(
    reply => reply.status() == 403 and reply.text_at("error") == "forbidden"
  )
}

test "on her own claim a manager is only a customer" {
  with_office(office => {
    Office { mia, ann, .. } = office
    _ = open_claim(ann)
    hers = office.open_flood(mia)
    expect is_refused_as_manager(hers)

    hers.finish_each(["a", "b", "c"])
    expect is_refused_as_manager(hers)
    shown = hers.shown()
    expect shown.text_at("progress") == "complete" and not shown.contains("Covered.")
    expect mia.get("/manage/claims").json_at("items.1") == mia.get("/claims").json_at("items.0")

    for_max = hers.by(add_max())
    expect for_max.managed().text_at("jobs.b.finding") == "Covered."
    closed = for_max.close()
    expect closed.status() == 200 and closed.text_at("progress") == "closed"
    expect is_refused_as_manager(hers)
  })
}

test "only managers see the briefs in the catalog, and a specialist sees their own job's" {
  with_flood(jobs: ["a", "b"], flood => {
    for member in [flood.customer, flood.specialist] {
      expect member.get("/kinds").json_at("kinds.flood")
        == `{"jobs":[{"specialty":"a"},{"specialty":"b"}],"waiting_limit_seconds":86400}`
    }

    expect anonymous().get("/kinds").status() == 401
    expect flood.manager.get("/kinds").json_at("kinds.flood") == kind_with(["a", "b"])
    expect flood.specialist.get("/queue/a").text_at("items.0.brief") == usual_brief
    expect flood.take_job("a").text_at("job.brief") == usual_brief
    expect flood.held("a").text_at("job.brief") == usual_brief
  })
}

test "a restart that names a customer as the manager doesn't promote her, or forget her retry" {
  with_office(jobs: ["a", "b"], (Office { mia, ann, .. }) => {
    request = ann.with_header("idempotency-key", "k1")
      .new_request("POST", "/claims", `{"kind":"flood","description":"Wet."}`)
    opened = request.send()
    expect opened.status() == 201

    start(["MANAGER_NAME=ann", "MANAGER_PASSWORD=ann password"])
    repeated = request.send()
    expect repeated.status() == 201 and repeated.body == opened.body
    expect ids_on(ann.get("/claims")) == [opened.text_at("id")]
    for session in [copy ann, log_in("ann")] {
      expect session.get("/manage/claims").status() == 403
    }

    ok(mia.get("/manage/claims"))
  })
}

// The next two tests find each route by themselves. If one of them can't make a request work, send
// that route one here.
fn set_up_customer(name: Str) -> Customer {
  (mia, owner, spare) = (log_in("mia"), sign_up(name), log_in(name))
  define_catalog(mia, waiting_limit: 1h)
  (sam, _) = hire(mia, "{name}-sam", ["a", "b", "c"])
  office = Office { mia, sam, ann: owner }
  flood = office.open_flood(owner, "{name}'s kitchen flooded")
  answers = json.object()
    .put("receipt", "{name}'s receipt")
    .put("owns_home", "yes")
    .put("account", "{name}'s account")
  ok(flood.answer(answers.finish()))
  ok(mia.put("/facts/photo", `{"prompt":"Where is a photo?"}`))
  notes = json.object().put("landlord", "{name} forgets").put("photo", "{name} has none")
  ok(flood.cannot_answer(notes.finish()))
  ok(flood.park("a", sending_back("photo", "{name} must have one"), used: `{}`))
  ok(flood.answer(json.object().put("photo", "{name}'s photo").finish()))
  ok(flood.take_job("a"))
  used = `{"receipt":1,"owns_home":1}`
  ok(flood.finish("b", used))
  ok(flood.park("c", asking("owns_home, damp if owns_home"), used))

  complete = office.open_flood(owner, "{name}'s kitchen flooded")
  complete.finish_each(["a", "b", "c"])
  ok(complete.close())
  Customer {
    people: [owner],
    staff: [mia, sam],
    staff_only: ["PUT /facts/:name", "PUT /kinds/:name", "/specialists/*", "/queue/*", "/manage/*"],
    leavers: [(spare, spare.new_request("POST", "/logout", ""))],
  }
}

test "each route keeps customers apart" {
  set_time_limit(5m)
  access_test.run(with_server, set_up_customer)
}

// This fails if a generated request breaks a rule in state.stet, causes a panic or gets a 500.
test "no sequence of requests breaks a rule" (seed: request_search.Seed) {
  request_search.run(with_server, seed, set_up_customer)
}
