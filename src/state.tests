// These tests break each rule in `State.rules` on purpose. The routes never do, so nothing else
// would notice if a rule were weakened or removed.
import ./answer { Statement }
import ./catalog
import ./job { Report }

const receipt = Fact { prompt: "Where is the receipt?" }

const flood = Kind {
  jobs: [catalog.PlannedJob { specialty: "plumbing", brief: "Find the leak." }],
  waiting_limit_seconds: 60,
}

fn new_file() -> CaseFile {
  CaseFile("flood", flood, "The kitchen flooded.", Moment.epoch())
}

fn sample_state() -> State {
  var state = State {}
  state.claims.put("c1", Private("ann", new_file()))
  state.facts.put("receipt", receipt)
  state
}

// Returns whether the rules let `user_id` make this edit to the sample. Mia is the manager.
fn is_allowed(user_id: Str, make_edit: fn(edit State)) -> Bool {
  before = sample_state()
  role = if user_id == "mia" { manager_role } else { 0 }
  var after = copy before, tx = saved_state.fake_tx(user_id, Moment.epoch(), role: role)
  make_edit(edit after)
  saved_state.run_rules(before, after, edit tx)
  tx.broken_rule is none
}

test "only managers define facts, and nobody removes one" {
  expect is_allowed("mia", state => state.facts.put("photo", receipt))
  expect not is_allowed("ann", state => state.facts.put("photo", receipt))
  expect not is_allowed("mia", state => state.facts.remove("receipt"))
}

test "a fact may be reworded, but keeps its choices and its sharing" {
  expect is_allowed("mia", state => state.facts.put("receipt", Fact { prompt: "Which receipt?" }))
  changed = each(Fact { ..receipt, choices: ["lost"] }, Fact { ..receipt, is_shared: true })
  expect not is_allowed("mia", state => state.facts.put("receipt", changed))
}

test "there are at most 500 facts" {
  expect is_allowed("mia", state => for i in 1..500 { state.facts.put("f{i}", receipt) })
  expect not is_allowed("mia", state => for i in 1..501 { state.facts.put("f{i}", receipt) })
}

test "only managers define kinds of claim, and at most 500" {
  expect not is_allowed("ann", state => state.kinds.put("flood", flood))
  expect is_allowed("mia", state => for i in 0..500 { state.kinds.put("k{i}", flood) })
  expect not is_allowed("mia", state => for i in 0..501 { state.kinds.put("k{i}", flood) })
}

test "only managers appoint specialists" {
  expect is_allowed("mia", state => state.specialists.put("ann", ["plumbing"]))
  expect not is_allowed("ann", state => state.specialists.put("ann", ["plumbing"]))
}

test "a claim is made by its customer, and stays theirs" {
  expect is_allowed("bo", state => state.claims.put("c2", Private("bo", new_file())))
  expect not is_allowed("bo", state => state.claims.put("c2", Private("ann", new_file())))
  expect not is_allowed("bo", state => state.claims.put("c1", Private("bo", new_file())))
  expect not is_allowed("ann", state => state.claims.remove("c1"))
}

fn answer_for_ann(edit state: State) {
  var file = new_file()
  statements: Map<Text, Statement> =
    Map.of_pairs([("receipt", Statement { value: "r-1", expires_at: none })])
  file.reply(statements, :this_claim, Moment.epoch()) catch _ { panic("a new claim is open") }
  state.save("c1", file)
}

test "only a claim's customer answers for it" {
  expect is_allowed("ann", answer_for_ann)
  expect not is_allowed("mia", answer_for_ann)
}

fn closed_file() -> CaseFile {
  var file = new_file()
  file.take_job("plumbing", "sam", holder_has_specialty: false, now: Moment.epoch())
  file.examine_job(
    "plumbing",
    Report { specialist: "sam", used: Map(), outcome: :finish("Dry.") },
    Moment.epoch(),
  )
  file.close(despite_sent_back: false)
  file
}

test "only managers close claims" {
  closed = closed_file()
  expect is_allowed("mia", state => state.save("c1", closed))
  expect not is_allowed(each("ann", "sam"), state => state.save("c1", closed))
}

test "nobody closes their own claim" {
  closed = closed_file()
  expect not is_allowed("mia", state => state.claims.put("c2", Private("mia", closed)))
}

test "a closed claim never changes" {
  var before = State {}
  before.claims.put("c1", Private("ann", closed_file()))

  var after = copy before, tx = saved_state.fake_tx("ann", Moment.epoch())
  after.save("c1", new_file())
  saved_state.run_rules(before, after, edit tx)
  expect tx.broken_rule?.text() == "a closed claim never changes"
}

fn add_claims(edit state: State, count: Int) {
  for i in 0..count { state.claims.put("b{i}", Private("bo", new_file())) }
}

test "a customer has at most 50 open claims" {
  expect is_allowed("bo", state => add_claims(edit state, 50))
  expect not is_allowed("bo", state => add_claims(edit state, 51))
}

test "only its customer changes a profile" {
  expect is_allowed("ann", state => state.profiles.put("ann", Private("ann", Profile())))
  expect not is_allowed("bo", state => state.profiles.put("ann", Private("ann", Profile())))
  expect not is_allowed("ann", state => state.profiles.put("ann", Private("bo", Profile())))
}
