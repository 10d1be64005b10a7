// Each of these runs in two worlds that differ in one secret, and has to give the outsiders the
// same replies in both.
import server/scenarios { anonymous }
import server/two_worlds
import ../main { with_server }
import ./office {
  add_max, asking, Flood, hire, kind_with, ok, sending_back, set_up_office, sign_up,
}

with scenarios

// The writes that two_worlds can't make up by itself, since their inputs have to agree.
fn try_to_write(as_outsider: Flood, job: Str) {
  _ = as_outsider.post_finish(job, used: `{"receipt":1}`, finding: "Fine.")
  _ = as_outsider.post_park(job, asking("receipt"), used: `{"receipt":1}`)
  _ = as_outsider.post_park(job, sending_back("receipt", "Which shop?"))
  _ = as_outsider.close()
  _ = as_outsider.reply(`{"answers":{"damp":"12"},"cannot_answer":{"landlord":"I forget."}}`)
}

test "other customers, and specialists in other trades, can't tell that Ann has a claim" {
  set_time_limit(5m)
  two_worlds.run(with_server, worlds => {
    office = set_up_office()
    (ann, bo, pat) = (office.ann, sign_up("bo"), hire(office.mia, "pat", ["roofing"]).0)
    bos = office.open_flood(bo)
    ok(bos.answer(`{"receipt":"r-1"}`))
    secret = worlds.secretly(owner: ann, outsiders: [bo, pat, anonymous()], () => {
      opened = ann.post("/claims", `{"kind":"flood","description":"Wet."}`)
      ok(Flood { ..bos, customer: ann, id: opened.text_at("id") }.answer(`{"account":"a-1"}`))
      opened
    })

    anns = Flood { ..bos, id: secret.text_at("id") }
    try_to_write(anns.by(bo), "a")
    try_to_write(anns.by(pat), "roofing")
    worlds.also_get(["/claims?limit=1", "/queue/roofing?limit=1"])
  })
}

test "a specialist who doesn't hold a job can't tell what Ann answered" {
  set_time_limit(5m)
  two_worlds.run(
    with_server,
    worlds => {
      office = set_up_office()
      flood = office.open_flood(office.ann)
      ok(flood.finish("b"))
      _ = worlds.secretly_either(
        owner: office.ann,
        outsiders: [office.sam],
        () => flood.answer(`{"receipt":"r-1"}`),
        () => flood.answer(`{"owns_home":"no"}`),
      )
      try_to_write(flood.by(office.sam), "a")
      worlds.also_get(["/queue/a/{flood.id}", "/queue/b/{flood.id}"])
    },
    except: ["POST /queue/:specialty/:id/take"],
  )
}

test "a customer can't tell what a specialist found, even if they have that specialty" {
  set_time_limit(5m)
  two_worlds.run(with_server, worlds => {
    office = set_up_office()
    (pat, _) = hire(office.mia, "pat", ["a"])
    flood = office.open_flood(pat)
    ok(flood.take_job("a"))
    _ = worlds.secretly_either(
      owner: office.mia,
      outsiders: [pat],
      () => flood.post_finish("a", finding: "Covered."),
      () => flood.post_finish("a", finding: "It looks like fraud."),
    )
    try_to_write(flood.by(pat), "a")
    worlds.also_get(["/queue/a/{flood.id}"])
  })
}

test "a customer can't tell what a specialist found, even if they're a manager" {
  set_time_limit(5m)
  two_worlds.run(with_server, worlds => {
    office = set_up_office()
    flood = office.open_flood(office.mia)
    ok(flood.take_job("a"))
    _ = worlds.secretly_either(
      owner: add_max(),
      outsiders: [office.mia],
      () => flood.post_finish("a", finding: "Covered."),
      () => flood.post_finish("a", finding: "It looks like fraud."),
    )
    try_to_write(flood.by(office.mia), "a")
    worlds.also_get([
      "/queue/a/{flood.id}",
      "/manage/claims/{flood.id}",
      "/manage/claims?search=fraud",
      "/manage/claims?search=covered",
    ])
  })
}

test "a customer, or a specialist in another trade, can't tell what a brief says" {
  set_time_limit(5m)
  two_worlds.run(with_server, worlds => {
    office = set_up_office()
    (mia, ann, pat) = (office.mia, office.ann, hire(office.mia, "pat", ["roofing"]).0)
    _ = worlds.secretly_either(
      owner: mia,
      outsiders: [ann, pat, anonymous()],
      () => mia.put("/kinds/flood", kind_with(["fraud"], brief: "Refer anything over 5,000.")),
      () => mia.put("/kinds/flood", kind_with(["fraud"], brief: "Refer anything over 9,000.")),
    )
    flood = office.open_flood(ann)
    ok(flood.answer(`{"receipt":"r-1"}`))
    for outsider in [ann, pat] { try_to_write(flood.by(outsider), "fraud") }
    id = flood.id
    worlds.also_get(["/claims/{id}", "/queue/fraud", "/queue/fraud/{id}", "/queue/roofing/{id}"])
  })
}
