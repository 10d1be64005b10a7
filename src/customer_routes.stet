// The routes by which a customer makes a claim, follows it and answers for it.
import error
import json { Json }
import server/http { Created, Reply, Request, Response, SignedIn }
import server/rate
import server/verbs { Verbs }
import ./access
import ./answer { Statement }
import ./case_file { CaseFile }
import ./catalog { Name, Prose }
import ./filing
import ./state { database, State }
import ./views { Page, Paging, Summary }

pub fn add_routes(edit router: http.Router<Text>) {
  router.write("POST /claims", open)
  router.read("GET /claims", list)
  router.read("GET /claims/:id", show)
  router.write("POST /claims/:id/answers", reply)
}

data NewClaim is Json { kind: Name, description: Prose }

fn open(caller: SignedIn<Text>, request: Request, sent: NewClaim) -> Response {
  database.write(request, caller, (state, tx) => {
    kind = error.check_field("kind", state.kinds.get(sent.kind), "isn't a kind of claim")
    id = tx.new_id()
    filing.add_claim(
      edit state,
      tx,
      caller,
      id,
      CaseFile(sent.kind, kind, sent.description, tx.now),
    )
    Created(view(state, caller, id, tx.now)).respond()
  })
}

fn list(caller: SignedIn<Text>, request: Request, paging: Paging) -> Page<Summary> {
  database.read(request, state => {
    rows = state.claims.all_with_key(it => it.customer, caller.id)
    page = rows.page(paging.from, paging.limit, (id, _) => id)
    items = page.items.map(id => views.summary(id, access.as_customer(state, caller, id)))
    Page { items, next: page.next }
  })
}

fn show(caller: SignedIn<Text>, request: Request, id: Str) -> views.ForCustomer {
  now = Clock.now()
  database.read(request, state => view(state, caller, id, now))
}

pub fn view(state: State, caller: SignedIn<Text>, id: Str, now: Moment) -> views.ForCustomer {
  views.for_customer(state, id, access.as_customer(state, caller, id), now)
}

// A reply needs at least one of these. `cannot_answer` has a note for each fact.
data NewAnswers is Json { answers: Map<Text, Text>?, cannot_answer: Map<Text, Text>? }

// A reply of a few bytes rewrites whole claims. This is enough to send 100 answers, one at a time,
// to each of 50 open claims.
const claim_rewrites = rate.Rate { name: "claim rewrites", n: 5_000, per: 24h, burst: 5_000 }

// Any fact in the catalog may be answered, whether or not it has been asked for.
fn reply(caller: SignedIn<Text>, request: Request, id: Str, sent: NewAnswers) -> Response {
  if sent.answers is none and sent.cannot_answer is none {
    fail error.with_field(error.bad_request("is needed, unless there's cannot_answer"), "answers")
  }

  count = database.read(request, state => count_rewrites(state, caller, sent))
  rate.enforce(claim_rewrites, caller.id, count)
  database.write(request, caller, (state, tx) => {
    filing.add_statements(edit state, tx, caller, id, read_statements(state, sent, tx.now))
    http.json_of(200, view(state, caller, id, tx.now))
  })
}

// How many claims a reply goes into.
fn count_rewrites(state: State, caller: SignedIn<Text>, sent: NewAnswers) -> Int {
  if not has_shared(state, sent.answers) and not has_shared(state, sent.cannot_answer) { return 1 }
  state.claims.count_by(it => it.open, caller.id)
}

fn has_shared(state: State, by_fact: Map<Text, Text>?) -> Bool {
  by_fact is some(texts) and texts.any((name, _) => state.facts.get(name)?.is_shared == true)
}

fn read_statements(state: State, sent: NewAnswers, now: Moment) -> Map<Text, Statement> {
  var statements = Map<Text, Statement>()
  for name, value in sent.answers else Map() {
    field = "answers.{name}"
    fact = error.check_field(field, state.facts.get(name), "isn't a fact in the catalog")
    statements[name] = error.check_field(
      field,
      fact.statement(value, now),
      "must be one of the fact's choices, or if it has none, 1 to 1,000 bytes and not blank",
    )
  }

  for name, note in sent.cannot_answer else Map() {
    field = "cannot_answer.{name}"
    fact = error.check_field(field, state.facts.get(name), "isn't a fact in the catalog")
    if statements.has(name) {
      fail error.with_field(error.bad_request("can't be in answers too"), field)
    }

    statements[name] =
      error.check_field(field, fact.note(note, now), "must be 1 to 1,000 bytes, and not blank")
  }

  statements
}
