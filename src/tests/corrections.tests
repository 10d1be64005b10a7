// A corrected answer reopens the jobs that used it.
import tasks
import server/scenarios { day, wait }
import ./office { asking, ok, with_flood }

with scenarios

test "a correction reopens exactly the jobs that used the answer" {
  with_flood(flood => {
    ok(flood.answer(`{"receipt":"r-1","owns_home":"yes","damp":"12"}`))
    ok(flood.finish("a", used: `{"damp":1}`))
    ok(flood.finish("b", used: `{"receipt":1}`))
    ok(flood.finish("c", used: `{"receipt":1,"owns_home":1}`))
    expect flood.take_job("a").text_at("error") == "not_ready"

    // Neither expiry, a repeated answer nor one that nobody used is a correction.
    wait(day * 2)
    ok(flood.answer(`{"receipt":"r-1","landlord":"Lee"}`))
    expect flood.statuses() == "finished finished finished"

    ok(flood.answer(`{"receipt":"r-2"}`))
    expect flood.statuses() == "finished ready ready"
    expect flood.specialist.get("/queue/b").text_at("items.0.id") == flood.id

    reopened = flood.take_job("b")
    expect reopened.text_at("job.finding") == "Covered."
    expect reopened.int_at("job.used.receipt") == 1
      and reopened.int_at("answers.receipt.version") == 2
  })
}

test "a correction reopens a parked job that used the answer, and withdraws its questions" {
  with_flood(flood => {
    ok(flood.answer(`{"owns_home":"no"}`))
    ok(flood.park("a", asking("receipt")))
    ok(flood.park("c", asking("landlord"), used: `{"owns_home":1}`))
    ok(flood.finish("b"))
    expect flood.form() == "1: receipt, landlord"

    ok(flood.answer(`{"owns_home":"yes"}`))
    expect flood.statuses() == "parked finished ready" and flood.form() == "1: receipt"
  })
}

test "a job can't be finished on an answer that's missing, changed or expired" {
  with_flood(flood => {
    ok(flood.answer(`{"receipt":"r-1","damp":"12"}`))
    ok(flood.answer(`{"receipt":"r-2"}`))
    expect flood.post_finish("a").text_at("error") == "not_held"

    wait(day)
    for (used, field) in [
      (`{"landlord":1}`, "used.landlord"),
      (`{"receipt":1}`, "used.receipt"),
      (`{"damp":1}`, "used.damp"),
    ] {
      refused = flood.finish("a", used)
      expect refused.text_at("error") == "stale_answer" and refused.text_at("field") == field
    }

    expect flood.finish("a", used: `{"receipt":2}`).text_at("job.status") == "finished"
  })
}

test "a correction that races with a finish leaves the job ready" {
  with_flood(only_facts: ["receipt"], flood => {
    ok(flood.answer(`{"receipt":"r-1"}`))
    ok(flood.take_job("a"))
    _ = simulate(only: [], () => tasks.map_index(2, i => {
      if i == 0 {
        flood.post_finish("a", used: `{"receipt":1}`)
      } else {
        flood.answer(`{"receipt":"r-2"}`)
      }
    }))

    expect flood.statuses() == "ready ready ready"
  })
}
