// Who may take a job, and for how long they hold it.
import tasks
import server/scenarios { wait }
import ./office { appoint, hire, is_conflict, ok, with_flood }

with scenarios

test "a job is its taker's for an hour, and then until someone else takes it" {
  with_flood(flood => {
    (pat, _) = hire(flood.manager, "pat", ["a"])
    expect pat.get("/queue/a").text_at("items.0.id") == flood.id
    expect flood.held("a").text_at("error") == "not_held"
    expect flood.take_job("a").text_at("description") == "My kitchen flooded."

    wait(59m)
    expect flood.by(pat).take_job("a").text_at("error") == "taken"
    expect pat.get("/queue/a").int_at("items.size") == 0

    wait(1m)
    ok(flood.held("a"))
    ok(flood.by(pat).take_job("a"))
    expect flood.held("a").text_at("error") == "not_held"
  })
}

test "when two specialists take a job at once, one gets it" {
  with_flood(only_facts: [], flood => {
    rivals = [copy flood.specialist, hire(flood.manager, "pat", ["a"]).0]
    statuses =
      simulate(only: [], () => tasks.map_index(2, i => flood.by(rivals[i]).take_job("a").status()))
    expect statuses.has(200) and statuses.has(409)
  })
}

test "specialists keep to their specialties and off their own claims" {
  with_flood(flood => {
    (pat, pat_id) = hire(flood.manager, "pat", ["a", "roofing"])
    expect flood.by(flood.customer).take_job("a").status() == 403
    expect flood.by(pat).take_job("b").status() == 403
    expect flood.by(pat).take_job("roofing").status() == 404
    expect flood.by(pat).another().take_job("a").status() == 404
    expect pat.get("/queue/a").int_at("items.size") == 1

    // Once dismissed, they can't see the job that they held, even by repeating a request.
    repeating = pat.with_header("idempotency-key", "k")
    ok(flood.by(repeating).take_job("a"))
    appoint(flood.manager, pat_id, [])
    expect flood.by(pat).held("a").status() == 403
    expect not flood.by(repeating).take_job("a").contains("kitchen")
  })
}

test "a specialist who loses a specialty no longer keeps others from its job" {
  with_flood(flood => {
    (sue, sue_id) = hire(flood.manager, "sue", ["a", "b"])
    for specialty in ["a", "b"] { ok(flood.by(sue).take_job(specialty)) }
    appoint(flood.manager, sue_id, ["b"])
    expect flood.specialist.get("/queue/a").int_at("items.size") == 1
    expect flood.specialist.get("/queue/a").text_at("items.0.id") == flood.id
    ok(flood.take_job("a"))
    expect is_conflict(flood.take_job("b"), "taken")

    appoint(flood.manager, sue_id, ["a", "b"])
    expect is_conflict(flood.by(sue).post_finish("a"), "not_held")
    ok(flood.by(sue).post_finish("b"))
  })
}

test "a hold counts again if its specialty is given back before anyone takes the job" {
  with_flood(flood => {
    (sue, sue_id) = hire(flood.manager, "sue", ["a"])
    ok(flood.by(sue).take_job("a"))
    appoint(flood.manager, sue_id, [])
    expect flood.specialist.get("/queue/a").int_at("items.size") == 1

    appoint(flood.manager, sue_id, ["a"])
    expect flood.take_job("a").text_at("error") == "taken"
    ok(flood.by(sue).held("a"))
  })
}

test "when two specialists take a dismissed one's job at once, one gets it" {
  with_flood(only_facts: [], flood => {
    (sue, sue_id) = hire(flood.manager, "sue", ["a"])
    ok(flood.by(sue).take_job("a"))
    appoint(flood.manager, sue_id, [])
    rivals = [copy flood.specialist, hire(flood.manager, "pat", ["a"]).0]
    statuses =
      simulate(only: [], () => tasks.map_index(2, i => flood.by(rivals[i]).take_job("a").status()))
    expect statuses.has(200) and statuses.has(409)
  })
}
