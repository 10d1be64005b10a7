// A specialist sends an answer back, and the customer corrects it or stands by it.
import server/scenarios
import ./office { is_conflict, ok, sending_back, standing, with_flood }

with scenarios

test "an answer that's changed back is a new version, which can be sent back" {
  with_flood(jobs: ["a", "b"], flood => {
    ok(flood.answer(`{"receipt":"1041"}`))
    ok(flood.park("a", sending_back("receipt", "No such number.")))
    expect standing(flood.answer(`{"receipt":"1041"}`), "receipt") == `1 true {} true`

    ok(flood.answer(`{"receipt":"1047"}`))
    expect standing(flood.answer(`{"receipt":"1041"}`), "receipt") == `3 true {} false`
    expect is_conflict(flood.park("a", sending_back("receipt", "Still wrong.")), "stale_answer")

    ok(flood.park("a", sending_back("receipt", "Still wrong.", version: 3)))
    expect flood.statuses() == "parked ready"
  })
}
