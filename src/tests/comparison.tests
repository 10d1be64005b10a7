// Takes each step on both the running server and the plain model, and compares what they show.
import json { Json }
import server/scenarios { Reply, TestClient, kill, start, wait }
import ./model { Ask, Condition, Flood, Model, note, Saying, Topic, yes_or_no }
import ./office { appoint, ids_on, is_conflict, open_claim }

pub const specialties: List<Text> = ["plumbing", "contents", "building"]

pub type JobNumber = Int where 0 <= it <= 2

// A question, and the answers that it needs to the question before it and to the job's first one.
pub data Link { topic: Topic, if_previous: Bool? = none, if_first: Bool? = none }
pub data Links { first: Topic, second: Link? = none, third: Link? = none, fourth: Link? = none }

// A step is about the claim in hand. The Topic of a report is used, if it's on file. A job
// that sends back does so with its first question.
pub type Action =
  | answer(Topic, Bool)
  | answer_two(Topic, Bool, Topic, Bool)
  | cannot_answer(Topic)
  | finish(JobNumber, Topic)
  | park(JobNumber, Topic, Links)
  | send_back(JobNumber, Topic, Links)
  | park_all(Topic, Links, Links)
  | pat_takes(JobNumber)
  | pat_loses(JobNumber)
  | pat_regains_all
  | finish_all_and_close(Topic, despite_sent_back: Bool)
  | open(is_bo: Bool)
  | next_claim
  | short_wait
  | long_wait
  | crash

// Sam and Pat start with every specialty, and Ann and Bo are customers.
pub data People {
  mia: TestClient,
  sam: TestClient,
  pat: TestClient,
  pat_id: Text,
  ann: TestClient,
  bo: TestClient,
}

pub type Comparison {
  people: People,
  started_at: Moment,
  model: Model = Model {},
  ids: List<Text> = [],
  in_hand: Int = 0,
}

// The catalog has to have the kind "flood" already.
pub fn Comparison.new(people: People) -> Comparison {
  for topic in Topic.all {
    fact = json.object()
      .put("prompt", "{topic.name}?")
      .put("choices", ["yes", "no"])
      .put("is_shared", topic.is_shared)
      .put("valid_for_seconds", topic.lifetime.map(minutes => minutes * 60))
    expect people.mia.put("/facts/{topic.name}", fact.finish()).status() == 200
  }

  var comparison = Comparison { people, started_at: Clock.now() }
  comparison.open(people.ann)
  comparison
}

pub fn Comparison.step(edit self, action: Action) {
  match action {
    :answer(topic, is_yes) => @answer([(topic, is_yes)])
    :answer_two(topic, is_yes, other, is_other_yes) => {
      both: List<Saying> = [(topic, is_yes), (other, is_other_yes)]
      @answer(both[..if topic == other { 1 } else { 2 }])
    }
    :cannot_answer(topic) => @answer([(topic, none)])
    :finish(job, topic) => @examine(job, topic, [])
    :park(job, topic, links) => @examine(job, topic, asks_of(links))
    :send_back(job, topic, links) => @examine(job, topic, asks_of(links), sends_back: true)
    :park_all(topic, first, second) => {
      @examine(0, topic, asks_of(first))
      @examine(1, none, asks_of(second))
      @examine(2, topic, [])
    }
    :pat_takes(job) => _ = @take_job(copy @people.pat, job)
    :pat_loses(job) => @appoint_pat(@model.lacking + [("pat", job)])
    :pat_regains_all => @appoint_pat([])
    :finish_all_and_close(topic, despite_sent_back) => {
      for job in 0..3 { @examine(job, topic, []) }
      @close(despite_sent_back)
    }
    :open(is_bo) => @open(copy if is_bo { @people.bo } else { @people.ann })
    :next_claim => @in_hand = (@in_hand + 1) % @ids.size
    // No sum of these lands on a deadline, where the milliseconds that requests take would matter.
    :short_wait => @pass(35)
    :long_wait => @pass(735)
    :crash => {
      kill()
      start([])
    }
  }

  for flood in 0..@ids.size { @compare_claim(flood) }
  @compare_queues()
  @compare_searches()
}

fn Comparison.open(edit self, customer: TestClient) {
  @in_hand = @ids.size
  description = "Leak {@ids.size}."
  @ids.push(open_claim(customer, description))
  @model.floods.push(Flood { customer: customer.name, description })
}

fn Comparison.close(edit self, despite_sent_back: Bool) {
  query = if despite_sent_back { "?despite_sent_back=true" } else { "" }
  reply = @people.mia.post("/manage/claims/{@ids[@in_hand]}/close{query}", "")
  if @model.close(@in_hand, despite_sent_back) is some(code) {
    expect is_conflict(reply, code)
  } else {
    expect reply.status() == 200
  }
}

fn Comparison.appoint_pat(edit self, take lacking: List<(Text, Int)>) {
  kept =
    specialties.filter(specialty => not lacking.any(((_, job)) => specialties[job] == specialty))
  appoint(@people.mia, @people.pat_id, kept.map(specialty => specialty[..]))
  @model.lacking = lacking
}

fn Comparison.pass(edit self, minutes: Int) {
  // A timer may not run until the clock's next jump, so there's one at every possible deadline.
  wait(1m * minutes, jumps: minutes / 5)
  @model.pass(minutes)
}

fn Comparison.customer_of(self, flood: Int) -> TestClient {
  if @model.floods[flood].customer == "bo" { @people.bo } else { @people.ann }
}

fn as_choices(conditions: [Condition]) -> Map<Text, Text> {
  Map.of(conditions, ((topic, is_yes)) => ("{topic.name}", yes_or_no(is_yes)))
}

fn Comparison.answer(edit self, answers: [Saying]) {
  var values = Map<Text, Text>(), notes = Map<Text, Text>()
  for (topic, said) in answers {
    if said is some(is_yes) {
      values[topic.name] = yes_or_no(is_yes)
    } else {
      notes[topic.name] = note
    }
  }

  body = json.object().put("answers", values).put("cannot_answer", notes).finish()
  status = @customer_of(@in_hand).post("/claims/{@ids[@in_hand]}/answers", body).status()
  expect status == if @model.answer(@in_hand, answers) { 200 } else { 409 }
}

fn asks_of(links: Links) -> List<Ask> {
  var asks: List<Ask> = [Ask { topic: links.first }]
  for link in [links.second, links.third, links.fourth].filter_map(link => link) {
    previous = asks[asks.size - 1].topic
    var only_if = List<Condition>()
    if link.if_previous is some(is_yes) { only_if.push((previous, is_yes)) }
    if link.if_first is some(is_yes) and links.first != previous {
      only_if.push((links.first, is_yes))
    }

    asks.push(Ask { topic: link.topic, only_if })
  }

  asks
}

fn Comparison.take_job(edit self, specialist: TestClient, job: Int) -> Reply? {
  reply = specialist.post("/queue/{specialties[job]}/{@ids[@in_hand]}/take", "")
  if @model.lacking.has((specialist.name, job)) {
    expect reply.status() == 403
    return none
  }

  is_taken = @model.hold(@in_hand, job, specialist.name)
  expect reply.status() == if is_taken { 200 } else { 409 }
  if is_taken { reply } else { none }
}

data SentBack { version: Int, reason: Text }
data SentQuestion is Json { fact: Text, only_if: Map<Text, Text>, send_back: SentBack? = none }

// Has Sam take the job, and finish it if there's nothing to ask.
fn Comparison.examine(
  edit self,
  job: Int,
  topic: Topic?,
  asks: List<Ask>,
  sends_back: Bool = false,
) {
  taken = @take_job(copy @people.sam, job) else return
  var used = List<Topic>(), versions = Map<Text, Int>()
  if topic is some(read) and @model.is_valid(@in_hand, read) {
    used.push(read)
    versions[read.name] = taken.int_at("answers.{read.name}.version")
  }

  path = "/queue/{specialties[job]}/{@ids[@in_hand]}"
  report = json.object().put("used", versions)
  var questions =
    asks.map(ask => SentQuestion { fact: ask.topic.name, only_if: as_choices(ask.only_if) })
  reason = "Reason {@model.floods[@in_hand].objections.size}."
  if sends_back {
    is_on_file = @model.latest(@in_hand, asks[0].topic) is not none
    version = if is_on_file { taken.int_at("answers.{asks[0].topic.name}.version") } else { 1 }
    questions[0].send_back = SentBack { version, reason }
  }

  finding = "Job {job} used {used.size}."
  reply = if asks.is_empty() {
    @people.sam.post("{path}/finish", report.put("finding", finding).finish())
  } else {
    @people.sam.post("{path}/park", report.put("questions", questions).finish())
  }

  if not model.are_possible(asks) or (sends_back and used.has(asks[0].topic)) {
    expect reply.status() == 400
  } else if sends_back and @model.send_back(@in_hand, job, asks[0].topic, reason) is some(code) {
    expect is_conflict(reply, code)
  } else {
    expect reply.status() == 200
    @model.examine(@in_hand, job, used, asks, finding)
  }
}

data ShownAnswer {
  value: Text?,
  note: Text?,
  is_valid: Bool,
  sent_back: Map<Text, Text>,
  is_confirmed: Bool,
}

data ShownQuestion {
  fact: Text,
  prompt: Text,
  only_if: List<Map<Text, Text>>,
  sent_back: Map<Text, Text>,
}

data ShownForm { round: Int, questions: List<ShownQuestion> }

data ShownClaim is Json {
  progress: Text,
  rounds: Int,
  jobs: Map<Text, Text>,
  answers: Map<Text, ShownAnswer>,
  form: ShownForm?,
}

data Deadline is Json { next_form_due_at: Moment? }

fn Comparison.compare_claim(self, flood: Int) {
  reply = @customer_of(flood).get("/claims/{@ids[flood]}")
  shown = json.decode<ShownClaim>(reply.body)
  expected = @model.floods[flood]
  expect shown.progress == @model.progress(flood) and shown.rounds == expected.rounds
  expect shown.jobs.values() == expected.jobs.map(job => copy job.status)
  for topic in Topic.all {
    expect shown.answers.get(topic.name) == @model.latest(flood, topic).map(given => ShownAnswer {
      value: given.is_yes.map(yes_or_no),
      note: if given.is_yes is none { note } else { none },
      is_valid: @model.is_valid(flood, topic),
      sent_back: @reasons(flood, topic),
      is_confirmed: @model.is_confirmed(flood, topic),
    })
  }

  expect shown.form?.round == if expected.form.is_empty() { none } else { some(expected.rounds) }
  questions = shown.form?.questions else []
  listed = expected.listed()
  expect questions.map(question => copy question.fact) == listed.map(topic => "{topic.name}")
  for at, topic in listed {
    question = questions[at]
    var only_if = in_order(expected.only_if(topic).map(case => as_choices(case)))
    only_if.dedup()
    expect question.prompt == "{topic.name}?" and question.sent_back == @reasons(flood, topic)
    expect in_order(question.only_if) == only_if
  }

  managed = @people.mia.get("/manage/claims/{@ids[flood]}")
  due_at = json.decode<Deadline>(managed.body).next_form_due_at
  expect due_at.map(at => (at - @started_at).seconds() / 60) == @model.due_at(flood)
  expect managed.json_at("form") == reply.json_at("form")
}

fn Comparison.reasons(self, flood: Int, topic: Topic) -> Map<Text, Text> {
  Map.of_pairs(
    @model.reasons(flood, topic).map((job, reason) => (copy specialties[job], copy reason))
  )
}

fn in_order(cases: [Map<Text, Text>]) -> List<Text> {
  cases.map(case => case.map((fact, choice) => "{fact}={choice}").sorted().join(" ")).sorted()
}

fn Comparison.compare_queues(self) {
  for job, specialty in specialties {
    queue = @people.sam.get("/queue/{specialty}")
    var expected = List<Text>()
    for flood, id in @ids {
      if @model.may_take(flood, job, "sam") { expected.push(id) }
    }

    expect ids_on(queue) == expected
  }
}

// "0." ends a description, a finding and a reason, and only the first two are searched.
fn Comparison.compare_searches(self) {
  for phrase in ["YES", "no", "USED 1", "0."] {
    found = @people.mia.get("/manage/claims?search={phrase.percent_encode()}")
    var expected = List<Text>()
    for flood, id in @ids {
      if @model.is_found(flood, phrase) { expected.push(id) }
    }

    expect found.json_at("next") == "null"
    expect ids_on(found) == expected
  }
}
