// The helpers that the tests in this folder share. Most start `with_flood`, which gives them a
// running server and a new claim.
import json { Json }
import server/scenarios { Reply, TestClient, anonymous, as_user, day, kill, start }
import ../main { with_server }

// For a step that has to succeed.
pub fn ok(reply: Reply) { expect reply.status() == 200 }

pub fn is_conflict(reply: Reply, code: Str) -> Bool {
  reply.status() == 409 and reply.text_at("error") == code
}

// People

fn enter(path: Str, name: Str) -> Reply {
  anonymous().post(path, "name={name}&password={name}+password", :form)
}

pub fn sign_up(name: Str) -> TestClient { as_user(name).with_login(enter("/join", name)) }
pub fn log_in(name: Str) -> TestClient { as_user(name).with_login(enter("/login", name)) }

// Adds a second manager, as README.md says to.
pub fn add_max() -> TestClient {
  kill()
  start(["MANAGER_NAME=max", "MANAGER_PASSWORD=max password"])
  log_in("max")
}

pub fn appoint(manager: TestClient, id: Str, specialties: [Str]) {
  ok(manager.put("/specialists/{id}", json.object().put("specialties", specialties).finish()))
}

// Returns the new specialist, and their id.
pub fn hire(manager: TestClient, name: Str, specialties: [Str]) -> (TestClient, Text) {
  joined = enter("/join", name)
  id = joined.text_at("id")
  appoint(manager, id, specialties)
  (as_user(name).with_login(joined), id)
}

// The catalog

pub const usual_brief = "Price the repairs."

// A kind of claim, as JSON.
pub fn kind_with(jobs: [Str], waiting_limit: Duration = day, brief: Str = usual_brief) -> Text {
  planned = jobs.map(job => json.object().put("specialty", job).put("brief", brief).finish())
  "\{\"jobs\":[{planned.join(",")}],\"waiting_limit_seconds\":{waiting_limit.seconds()}}"
}

const yes_or_no = `{"prompt":"Is that so?","choices":["yes","no"]}`

// Only `damp` expires, and only `account` is shared.
const fact_definitions: [(Str, Str)] = [
  ("receipt", `{"prompt":"Where is the receipt?"}`),
  ("contact", `{"prompt":"Who can let us in?"}`),
  ("landlord", `{"prompt":"Who is your landlord?","is_shared":false}`),
  ("damp", `{"prompt":"What does the damp meter read?","valid_for_seconds":86400}`),
  ("account", `{"prompt":"Which account should we pay?","is_shared":true}`),
  ("owns_home", yes_or_no),
  ("rents", yes_or_no),
  ("insured", yes_or_no),
  ("shares_wall", yes_or_no),
  ("reported", yes_or_no),
  ("repaired", yes_or_no),
]

const usual_jobs: [Str] = ["a", "b", "c"]

// Defines those facts, and the kind of claim `flood`. A test of a race names the `only_facts` that
// it needs, since a shorter test is tried in more orders.
pub fn define_catalog(
  manager: TestClient,
  jobs: [Str] = usual_jobs,
  waiting_limit: Duration = day,
  only_facts: [Str]? = none,
) {
  for (fact, body) in fact_definitions {
    if only_facts is some(needed) and not needed.has(fact) { continue }
    ok(manager.put("/facts/{fact}", body))
  }

  ok(manager.put("/kinds/flood", kind_with(jobs, waiting_limit)))
}

// The office

// Mia is the manager, Sam has the specialties a to d, and Ann is a customer.
pub data Office { mia: TestClient, sam: TestClient, ann: TestClient }

// Gives a new server those three people, and the catalog above.
pub fn set_up_office(
  jobs: [Str] = usual_jobs,
  waiting_limit: Duration = day,
  only_facts: [Str]? = none,
) -> Office {
  mia = log_in("mia")
  define_catalog(mia, jobs, waiting_limit, only_facts)
  Office { mia, sam: hire(mia, "sam", ["a", "b", "c", "d"]).0, ann: sign_up("ann") }
}

pub fn with_office(
  jobs: [Str] = usual_jobs,
  waiting_limit: Duration = day,
  only_facts: [Str]? = none,
  scene: fn(Office),
) {
  with_server(() => scene(set_up_office(jobs, waiting_limit, only_facts)))
}

// The same, once Ann has opened a claim.
pub fn with_flood(
  jobs: [Str] = usual_jobs,
  waiting_limit: Duration = day,
  only_facts: [Str]? = none,
  scene: fn(Flood),
) {
  with_office(jobs, waiting_limit, only_facts, office => scene(office.open_flood(office.ann)))
}

const usual_description = "My kitchen flooded."

// Opens a claim, and returns its id.
pub fn open_claim(customer: TestClient, description: Str = usual_description) -> Text {
  body = json.object().put("kind", "flood").put("description", description).finish()
  opened = customer.post("/claims", body)
  expect opened.status() == 201
  opened.text_at("id")
}

pub fn Office.open_flood(
  self,
  customer: TestClient,
  description: Str = usual_description,
) -> Flood {
  Flood { manager: @mia, specialist: @sam, customer, id: open_claim(customer, description) }
}

// One claim

// A claim, and who makes each kind of request about it.
pub data Flood { manager: TestClient, specialist: TestClient, customer: TestClient, id: Text }

// Opens another claim of the same customer's.
pub fn Flood.another(self) -> Flood { Flood { ..self, id: open_claim(@customer) } }

// The same claim, with every request made by this member.
pub fn Flood.by(self, member: TestClient) -> Flood {
  Flood { manager: member, specialist: member, customer: member, id: @id }
}

// Here and below, `body`, `answers`, `notes` and `used` are JSON.
pub fn Flood.reply(self, body: Str) -> Reply { @customer.post("/claims/{@id}/answers", body) }
pub fn Flood.answer(self, answers: Str) -> Reply { @reply("\{\"answers\":{answers}}") }
pub fn Flood.cannot_answer(self, notes: Str) -> Reply { @reply("\{\"cannot_answer\":{notes}}") }

pub fn Flood.take_job(self, job: Str) -> Reply { @specialist.post("/queue/{job}/{@id}/take", "") }

// Finishes a job without taking it first.
pub fn Flood.post_finish(self, job: Str, used: Str = `{}`, finding: Str = "Covered.") -> Reply {
  body = "\{\"finding\":{json.quote(finding)},\"used\":{used}}"
  @specialist.post("/queue/{job}/{@id}/finish", body)
}

// Parks a job without taking it first.
pub fn Flood.post_park(self, job: Str, questions: [Question], used: Str? = none) -> Reply {
  listed = "\"questions\":{json.encode(questions)}"
  body = if used is some(versions) { "\{\"used\":{versions},{listed}}" } else { "\{{listed}}" }
  @specialist.post("/queue/{job}/{@id}/park", body)
}

pub fn Flood.finish(self, job: Str, used: Str = `{}`, finding: Str = "Covered.") -> Reply {
  ok(@take_job(job))
  @post_finish(job, used, finding)
}

pub fn Flood.finish_each(self, jobs: [Str], used: Str = `{}`) {
  for job in jobs { ok(@finish(job, used)) }
}

pub fn Flood.park(self, job: Str, questions: [Question], used: Str? = none) -> Reply {
  ok(@take_job(job))
  @post_park(job, questions, used)
}

pub fn Flood.close(self, query: Str = "") -> Reply {
  @manager.post("/manage/claims/{@id}/close{query}", "")
}

// A job's questions

pub data SendBack { version: Int, reason: Text }
pub data Question { fact: Text, only_if: Map<Text, Text>? = none, send_back: SendBack? = none }
pub Question is Json

// Reads a list such as "receipt, rents, contact if rents and not insured". A condition needs the
// answer "yes", or "no" if it says `not`.
pub fn asking(list: Str) -> List<Question> {
  list.split_text(", ").map(question => {
    (fact, after_if) = question.cut_text(" if ")
    Question { fact, only_if: after_if.map(conditions => read_conditions(conditions)) }
  })
}

fn read_conditions(conditions: Str) -> Map<Text, Text> {
  var only_if = Map<Text, Text>()
  for condition in conditions.split_text(" and ") {
    choice = if condition.starts_with("not ") { "no" } else { "yes" }
    only_if[condition.trim_prefix("not ")] = choice
  }

  only_if
}

pub fn sending_back(fact: Str, reason: Str, version: Int = 1) -> List<Question> {
  [Question { fact, send_back: SendBack { version, reason } }]
}

pub const landlord_if_renting = asking("owns_home, landlord if not owns_home")

// What a claim shows

pub fn Flood.shown(self) -> Reply { @customer.get("/claims/{@id}") }
pub fn Flood.managed(self) -> Reply { @manager.get("/manage/claims/{@id}") }
pub fn Flood.held(self, job: Str) -> Reply { @specialist.get("/queue/{job}/{@id}") }

// Each job's status, as in "parked ready finished".
pub fn Flood.statuses(self) -> Text {
  json.decode<Map<Text, Text>>(@shown().json_at("jobs")).values().join(" ")
}

// The number of rounds and then the form, as in `0: none` or
// `1: rents, contact if [{"rents":"yes"}], receipt because {"a":"Smudged."}`. It checks that the
// manager sees the same form and answers.
pub fn Flood.form(self) -> Text {
  (shown, managed) = (@shown(), @managed())
  for part in ["form", "answers"] { expect managed.json_at(part) == shown.json_at(part) }

  rounds = shown.int_at("rounds")
  if shown.json_at("form") == "null" { return "{rounds}: none" }
  expect shown.int_at("form.round") == rounds
  questions = List.filled_by(shown.int_at("form.questions.size"), at => question_at(shown, at))
  "{rounds}: {questions.join(", ")}"
}

fn question_at(shown: Reply, at: Int) -> Text {
  path = "form.questions.{at}"
  (cases, reasons) = (shown.json_at("{path}.only_if"), shown.json_at("{path}.sent_back"))
  var text = shown.text_at("{path}.fact")
  if cases != "[]" { text.add(" if {cases}") }
  if reasons != `{}` { text.add(" because {reasons}") }
  text
}

// How long it is until the next form is due, to the nearest minute.
pub fn Flood.due_in(self) -> Duration? {
  due_at = try json.decode<Moment?>(@managed().json_at("next_form_due_at"))
  1m * ((due_at - Clock.now() + 30s).seconds() / 60)
}

// An answer's version, value and note, as in `1 "dunno" null`.
pub fn wording(shown: Reply, fact: Str) -> Text {
  fields_of(shown, fact, ["version", "value", "note"])
}

// An answer's version, whether it's valid, why it was sent back and whether it's confirmed, as in
// `1 false {"a":"Smudged."} false`.
pub fn standing(shown: Reply, fact: Str) -> Text {
  fields_of(shown, fact, ["version", "is_valid", "sent_back", "is_confirmed"])
}

fn fields_of(shown: Reply, fact: Str, fields: [Str]) -> Text {
  fields.map(field => shown.json_at("answers.{fact}.{field}")).join(" ")
}

// The ids on a page of claims or jobs.
pub fn ids_on(page: Reply) -> List<Text> {
  List.filled_by(page.int_at("items.size"), at => page.text_at("items.{at}.id"))
}
