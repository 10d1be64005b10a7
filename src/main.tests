// These tests run the real server on a simulated network, disk and clock.
import json
import tasks
import server/scenarios { Reply, TestClient, anonymous, as_user, day, kill, start, wait }
import server/two_worlds

pub fn with_server(scene: fn()) {
  scenarios.run(main, settings: ["MANAGER_NAME=mia", "MANAGER_PASSWORD=mia password"], scene)
}

fn join(name: Str) -> Reply {
  anonymous().post("/join", "name={name}&password={name}+password", :form)
}

fn sign_up(name: Str) -> TestClient { as_user(name).with_login(join(name)) }

fn log_in(name: Str) -> TestClient {
  as_user(name)
    .with_login(anonymous().post("/login", "name={name}&password={name}+password", :form))
}

fn appoint(manager: TestClient, id: Str, specialties: List<Text>) {
  body = json.object().put("specialties", specialties).finish()
  expect manager.put("/specialists/{id}", body).status() == 200
}

// Returns the new specialist, and their id.
fn hire(manager: TestClient, name: Str, specialties: List<Text>) -> (TestClient, Text) {
  joined = join(name)
  id = joined.text_at("id")
  appoint(manager, id, specialties)
  (as_user(name).with_login(joined), id)
}

const flood = """
  \{"waiting_limit_seconds": 3600, "jobs": [
    \{"specialty": "plumbing", "brief": "Find the leak."},
    \{"specialty": "contents", "brief": "Value what was lost."},
    \{"specialty": "building", "brief": "Price the repairs."}]}
  """

// Defines the facts and the kind of claim that the scenes use.
fn set_up_catalog(manager: TestClient) {
  for (path, body) in [
    ("/facts/receipt", `{"prompt":"Where is the receipt?"}`),
    ("/facts/owns_home", `{"prompt":"Do you own the home?","choices":["yes","no"]}`),
    ("/facts/landlord", `{"prompt":"Who is your landlord?","is_shared":false}`),
    ("/facts/damp", `{"prompt":"What does the damp meter read?","valid_for_seconds":86400}`),
    ("/facts/account", `{"prompt":"Which account should we pay?","is_shared":true}`),
    ("/kinds/flood", flood[..]),
  ] {
    expect manager.put(path, body).status() == 200
  }
}

fn open_claim(customer: TestClient) -> Text {
  body = json.object()
    .put("kind", "flood")
    .put("description", "{customer.name}'s kitchen flooded")
    .finish()
  customer.post("/claims", body).text_at("id")
}

fn send_answers(customer: TestClient, id: Str, answers: Str) -> Reply {
  customer.post("/claims/{id}/answers", "\{\"answers\":{answers}}")
}

fn send_notes(customer: TestClient, id: Str, notes: Str) -> Reply {
  customer.post("/claims/{id}/answers", "\{\"cannot_answer\":{notes}}")
}

fn take_job(specialist: TestClient, specialty: Str, id: Str) -> Reply {
  specialist.post("/queue/{specialty}/{id}/take", "")
}

// Takes the job and finishes it. `used` is JSON.
fn finish(specialist: TestClient, specialty: Str, id: Str, used: Str) -> Reply {
  expect take_job(specialist, specialty, id).status() == 200
  specialist.post("/queue/{specialty}/{id}/finish", "\{\"finding\":\"Covered.\",\"used\":{used}}")
}

fn finish_all(specialist: TestClient, id: Str, used: Str) {
  for specialty in ["plumbing", "contents", "building"] {
    expect finish(specialist, specialty, id, used).status() == 200
  }
}

// Takes the job and parks it. `body` is JSON.
fn park(specialist: TestClient, specialty: Str, id: Str, body: Str) -> Reply {
  expect take_job(specialist, specialty, id).status() == 200
  specialist.post("/queue/{specialty}/{id}/park", body)
}

// A body for `park`.
fn asking(facts: [Str]) -> Text {
  questions = facts.map(fact => json.object().put("fact", fact).finish()).join(",")
  "\{\"questions\":[{questions}]}"
}

const landlord_if_renting =
  `{"questions":[{"fact":"owns_home"},{"fact":"landlord","only_if":{"owns_home":"no"}}]}`

// The customer's form, as in "round 1: receipt damp", or "none".
fn form_of(customer: TestClient, id: Str) -> Text {
  shown = customer.get("/claims/{id}")
  facts = asked_facts(shown)
  if facts.is_empty() { "none" } else { "round {shown.int_at("form.round")}: {facts.join(" ")}" }
}

fn asked_facts(shown: Reply) -> List<Text> {
  if shown.json_at("form") == "null" { return [] }
  List.filled_by(shown.int_at("form.questions.size"), i => shown.text_at("form.questions.{i}.fact"))
}

// The statuses of a flood's jobs: plumbing, contents and building.
fn statuses_of(customer: TestClient, id: Str) -> Text {
  shown = customer.get("/claims/{id}")
  ["plumbing", "contents", "building"].map(specialty => shown.text_at("jobs.{specialty}")).join(" ")
}

// Sam has every specialty, and Ann has just made the claim whose id is `id`.
data Office { mia: TestClient, sam: TestClient, ann: TestClient, id: Text }

fn with_office(scene: fn(Office)) {
  with_server(() => {
    (mia, ann) = (log_in("mia"), sign_up("ann"))
    set_up_catalog(mia)
    (sam, _) = hire(mia, "sam", ["plumbing", "contents", "building"])
    scene(Office { mia, sam, ann, id: open_claim(ann) })
  })
}

const landlord_if_not_owner =
  `{"questions":[{"fact":"owns"},{"fact":"landlord","only_if":{"owns":"no"}}]}`

// Ann's claim has the jobs a, b and c, which are Sam's specialties, and a waiting limit of a day.
fn with_abc(scene: fn(Office)) {
  with_server(() => {
    (mia, ann) = (log_in("mia"), sign_up("ann"))
    set_up_catalog(mia)
    _ = mia.put("/facts/owns", `{"prompt":"Do you own the home?","choices":["yes","no"]}`)
    kind = flood.replace("plumbing", "a").replace("contents", "b").replace("building", "c")
    _ = mia.put("/kinds/flood", kind.replace("3600", "86400"))
    (sam, _) = hire(mia, "sam", ["a", "b", "c"])
    scene(Office { mia, sam, ann, id: open_claim(ann) })
  })
}

// The number of rounds, and each question on Ann's form with its `only_if`.
fn Office.asked(self) -> Text {
  shown = @ann.get("/claims/{@id}")
  var questions = List<Text>()
  for i, fact in asked_facts(shown) {
    questions.push("{fact} {shown.json_at("form.questions.{i}.only_if")}")
  }

  "{shown.int_at("rounds")}: {if questions.is_empty() { "none" } else { questions.join(", ") }}"
}

fn Office.managed(self) -> Reply { @mia.get("/manage/claims/{@id}") }

// How long it is until the next form is due, to the nearest minute.
fn Office.due_in(self) -> Duration? {
  due_at = try json.decode<Moment?>(@managed().json_at("next_form_due_at"))
  1m * ((due_at - Clock.now() + 30s).seconds() / 60)
}

// Some fields of an answer, as JSON with spaces between them.
fn fields_of(shown: Reply, fact: Str, fields: [Str]) -> Text {
  fields.map(field => shown.json_at("answers.{fact}.{field}")).join(" ")
}

fn wording(shown: Reply, fact: Str) -> Text { fields_of(shown, fact, ["version", "value", "note"]) }

// One question, as JSON.
fn sent_back(fact: Str, reason: Str, version: Int = 1) -> Text {
  json.object()
    .put("fact", fact)
    .object("send_back", json.object().put("version", version).put("reason", reason))
    .finish()
}

// A body for `park`, from questions that are JSON.
fn listing(questions: [Text], used: Str = `{}`) -> Text {
  "\{\"used\":{used},\"questions\":[{questions.join(",")}]}"
}

fn Office.shown(self) -> Reply { @ann.get("/claims/{@id}") }

fn standing(shown: Reply, fact: Str) -> Text {
  fields_of(shown, fact, ["version", "is_valid", "sent_back", "is_confirmed"])
}

// The number of rounds, and each question on Ann's form with its reasons.
fn Office.told(self) -> Text {
  shown = @shown()
  var questions = List<Text>()
  for i, fact in asked_facts(shown) {
    questions.push("{fact} {shown.json_at("form.questions.{i}.sent_back")}")
  }

  expect @managed().json_at("form") == shown.json_at("form")
  expect @managed().json_at("answers") == shown.json_at("answers")
  "{shown.int_at("rounds")}: {if questions.is_empty() { "none" } else { questions.join(", ") }}"
}

fn is_conflict(reply: Reply, code: Str) -> Bool {
  reply.status() == 409 and reply.text_at("error") == code
}

// Adds a second manager, as README.md says to.
fn add_max() -> TestClient {
  kill()
  start(["MANAGER_NAME=max", "MANAGER_PASSWORD=max password"])
  log_in("max")
}

const fraud_brief = "Refer anything over 5,000."

fn kind_with(specialties: [Str], brief: Str = fraud_brief) -> Text {
  jobs = specialties.map(each => json.object().put("specialty", each).put("brief", brief).finish())
  "\{\"jobs\":[{jobs.join(",")}],\"waiting_limit_seconds\":86400}"
}

// A flood has the jobs a and b, and a storm has a to d. Ann has just made a claim of this kind.
fn with_claim_of(kind: Str, scene: fn(Office)) {
  with_server(() => {
    (mia, ann) = (log_in("mia"), sign_up("ann"))
    for fact in ["receipt", "contact"] { _ = mia.put("/facts/{fact}", `{"prompt":"What is it?"}`) }
    _ = mia.put("/facts/bank", `{"prompt":"Which account should we pay?","is_shared":true}`)
    for fact in ["rents", "shares_wall", "reported", "repaired"] {
      _ = mia.put("/facts/{fact}", `{"prompt":"Is that so?","choices":["yes","no"]}`)
    }

    _ = mia.put("/kinds/flood", kind_with(["a", "b"]))
    _ = mia.put("/kinds/storm", kind_with(["a", "b", "c", "d"]))
    (sam, _) = hire(mia, "sam", ["a", "b", "c", "d"])
    body = json.object().put("kind", kind).put("description", "Wet.").finish()
    scene(Office { mia, sam, ann, id: ann.post("/claims", body).text_at("id") })
  })
}

// The writes that two_worlds can't make up by itself, since their inputs have to agree.
fn try_to_report(outsider: TestClient, specialty: Str, id: Str) {
  path = "/queue/{specialty}/{id}"
  _ = outsider.post("{path}/finish", `{"finding":"Fine.","used":{"receipt":1}}`)
  _ = outsider.post("{path}/park", `{"used":{"receipt":1},"questions":[{"fact":"receipt"}]}`)
  _ = outsider.post("{path}/park", listing([sent_back("receipt", "Which shop?")]))
  _ = outsider.post("/manage/claims/{id}/close", "")
  _ = outsider.post(
    "/claims/{id}/answers",
    `{"answers":{"damp":"12"},"cannot_answer":{"landlord":"I forget."}}`,
  )
}

test "other customers, and specialists in other trades, can't tell that Ann has a claim"
    with scenarios {
  set_time_limit(5m)
  two_worlds.run(with_server, worlds => {
    (mia, ann, bo) = (log_in("mia"), sign_up("ann"), sign_up("bo"))
    set_up_catalog(mia)
    (pat, _) = hire(mia, "pat", ["roofing"])
    _ = send_answers(bo, open_claim(bo), `{"receipt":"r-1"}`)
    secret = worlds.secretly(owner: ann, outsiders: [bo, pat, anonymous()], () => {
      opened = ann.post("/claims", `{"kind":"flood","description":"Wet."}`)
      _ = send_answers(ann, opened.text_at("id"), `{"account":"a-1"}`)
      opened
    })

    try_to_report(bo, "plumbing", secret.text_at("id"))
    try_to_report(pat, "roofing", secret.text_at("id"))
    worlds.also_get(["/claims?limit=1", "/queue/roofing?limit=1"])
  })
}

test "a specialist who doesn't hold a job can't tell what Ann answered" with scenarios {
  set_time_limit(5m)
  two_worlds.run(
    with_server,
    worlds => {
      (mia, ann) = (log_in("mia"), sign_up("ann"))
      set_up_catalog(mia)
      (sam, _) = hire(mia, "sam", ["plumbing", "contents", "building"])
      id = open_claim(ann)
      _ = finish(sam, "contents", id, `{}`)
      _ = worlds.secretly_either(
        owner: ann,
        outsiders: [sam],
        () => send_answers(ann, id, `{"receipt":"r-1"}`),
        () => send_answers(ann, id, `{"owns_home":"no"}`),
      )
      try_to_report(sam, "plumbing", id)
      worlds.also_get(["/queue/plumbing/{id}", "/queue/contents/{id}"])
    },
    except: ["POST /queue/:specialty/:id/take"],
  )
}

test "a customer can't tell what a specialist found, even if they have that specialty"
    with scenarios {
  set_time_limit(5m)
  two_worlds.run(with_server, worlds => {
    mia = log_in("mia")
    set_up_catalog(mia)
    (sam, _) = hire(mia, "sam", ["plumbing"])
    (ann, _) = hire(mia, "ann", ["plumbing"])
    id = open_claim(ann)
    _ = take_job(sam, "plumbing", id)
    path = "/queue/plumbing/{id}"
    _ = worlds.secretly_either(
      owner: mia,
      outsiders: [ann],
      () => sam.post("{path}/finish", `{"finding":"Covered.","used":{}}`),
      () => sam.post("{path}/finish", `{"finding":"It looks like fraud.","used":{}}`),
    )
    try_to_report(ann, "plumbing", id)
    worlds.also_get([path])
  })
}

test "a customer can't tell what a specialist found, even if they're a manager" with scenarios {
  set_time_limit(5m)
  two_worlds.run(with_server, worlds => {
    mia = log_in("mia")
    set_up_catalog(mia)
    (sam, _) = hire(mia, "sam", ["plumbing"])
    id = open_claim(mia)
    _ = take_job(sam, "plumbing", id)
    path = "/queue/plumbing/{id}"
    _ = worlds.secretly_either(
      owner: add_max(),
      outsiders: [mia],
      () => sam.post("{path}/finish", `{"finding":"Covered.","used":{}}`),
      () => sam.post("{path}/finish", `{"finding":"It looks like fraud.","used":{}}`),
    )
    try_to_report(mia, "plumbing", id)
    worlds.also_get([
      path,
      "/manage/claims/{id}",
      "/manage/claims?search=fraud",
      "/manage/claims?search=covered",
    ])
  })
}

test "a customer, or a specialist in another trade, can't tell what a brief says" with scenarios {
  set_time_limit(5m)
  two_worlds.run(with_server, worlds => {
    (mia, ann) = (log_in("mia"), sign_up("ann"))
    set_up_catalog(mia)
    (pat, _) = hire(mia, "pat", ["roofing"])
    _ = worlds.secretly_either(
      owner: mia,
      outsiders: [ann, pat, anonymous()],
      () => mia.put("/kinds/flood", kind_with(["fraud"])),
      () => mia.put("/kinds/flood", kind_with(["fraud"], "Refer anything over 9,000.")),
    )
    id = open_claim(ann)
    _ = send_answers(ann, id, `{"receipt":"r-1"}`)
    for outsider in [ann, pat] { try_to_report(outsider, "fraud", id) }
    worlds.also_get(["/claims/{id}", "/queue/fraud", "/queue/fraud/{id}", "/queue/roofing/{id}"])
  })
}
