// A slow, plain version of some flood claims, written from the spec's words. It calls nothing of
// the server's, and comparison.tests compares the two. Time is in minutes, and every answer is yes,
// no, or a note that the customer can't say.

pub table Topic | is_shared: Bool | lifetime: Int? {
  has_receipt   | false           | none
  is_damp       | false           | 1_440
  owns_home     | true            | none
  is_insured    | true            | 1_440
}

pub type Condition = (Topic, Bool)

// The Bool is none if the customer can't answer.
pub type Saying = (Topic, Bool?)

// A question as its specialist wrote it, with conditions on earlier ones in the same list.
pub data Ask { topic: Topic, only_if: List<Condition> = [] }

pub data Work {
  status: Text = "ready",
  holder: Text? = none,
  held_until: Int = 0,
  used: List<Topic> = [],
  asks: List<Ask> = [],
  finding: Text? = none,
}

// One case in which a topic has to be answered.
pub data Need { topic: Topic, case: List<Condition> }

// A job sent an answer back when the history was `after` long.
pub data Objection { topic: Topic, job: Int, reason: Text, after: Int }

pub data Flood {
  customer: Text,
  description: Text,
  jobs: List<Work> = List.filled(3, Work {}),
  waiting: List<(Topic, Int)> = [],
  arrived: List<Topic> = [],  // what's on the form or waiting, in the order that it came
  form: List<Need> = [],
  form_as_sent: List<Need> = [],
  sent_after: Int = 0,  // how long the history was then
  rounds: Int = 0,
  objections: List<Objection> = [],
  closed_after: Int? = none,  // how long the history was then
}

// Answers that were sent together have the same `reply`.
pub data Given {
  flood: Int,
  topic: Topic,
  is_yes: Bool?,
  at: Int,
  reply: Int,
  is_expired: Bool = false,
}

// Answers aren't copied between claims here. Each claim looks them up in the one history.
pub data Model {
  now: Int = 0,
  floods: List<Flood> = [],
  history: List<Given> = [],
  lacking: List<(Text, Int)> = [],  // who doesn't have which job's specialty
}

// A note that reads like a choice mustn't be taken for one.
pub const note = "no"

pub fn yes_or_no(is_yes: Bool) -> Text {
  if is_yes { "yes" } else { "no" }
}

const waiting_limit = 60
const hold_time = 60

fn Model.concerns(self, given: Given, flood: Int) -> Bool {
  given.flood == flood
    or (given.topic.is_shared and @floods[given.flood].customer == @floods[flood].customer)
}

pub fn Model.latest(self, flood: Int, topic: Topic) -> Given? {
  @history[..@floods[flood].closed_after else @history.size].last_where(
    given => given.topic == topic and @concerns(given, flood)
  )
}

fn Model.said_between(self, flood: Int, topic: Topic, from: Int, to: Int?) -> List<Given> {
  @history[from..to else @history.size].filter(
    given => given.topic == topic and @concerns(given, flood)
  )
}

fn Model.replies_to(self, flood: Int, objection: Objection) -> List<Given> {
  @said_between(flood, objection.topic, objection.after, @floods[flood].closed_after)
}

fn Model.is_repeat(self, flood: Int, objection: Objection, given: Given) -> Bool {
  earlier = @said_between(flood, objection.topic, 0, objection.after)
  given.is_yes == earlier[earlier.size - 1].is_yes
}

// The first reply that corrected the answer, or that was made on the objection's own claim.
fn Model.settling_reply(self, flood: Int, objection: Objection) -> Int? {
  @replies_to(flood, objection)
    .first_where(given => given.flood == flood or not @is_repeat(flood, objection, given))?.reply
}

// Each job's latest reason, among those that the customer hasn't settled.
pub fn Model.reasons(self, flood: Int, topic: Topic) -> Map<Int, Text> {
  var reasons = Map<Int, Text>()
  for objection in @floods[flood].objections {
    if objection.topic == topic and @settling_reply(flood, objection) is none {
      reasons[objection.job] = objection.reason
    }
  }

  reasons
}

// Whether the customer has replied to an objection on its own claim, and has only ever repeated
// what it was about.
pub fn Model.is_confirmed(self, flood: Int, topic: Topic) -> Bool {
  @floods[flood].objections.filter(objection => objection.topic == topic).any(objection => {
    replies = @replies_to(flood, objection)
    replies.any(given => given.flood == flood)
      and replies.all(given => @is_repeat(flood, objection, given))
  })
}

pub fn Model.is_valid(self, flood: Int, topic: Topic) -> Bool {
  @latest(flood, topic)?.is_expired == false and @reasons(flood, topic).is_empty()
}

// The choice that a valid answer makes.
fn Model.known(self, flood: Int, topic: Topic) -> Bool? {
  if @is_valid(flood, topic) { (try @latest(flood, topic)).is_yes } else { none }
}

// All that has to be so for the question at `at` to matter: its conditions, and those of the
// questions that they're about.
fn conditions_of(asks: [Ask], at: Int) -> List<Condition> {
  var all = copy asks[at].only_if
  for (topic, _) in asks[at].only_if {
    parent =
      asks[..at].find_last_where(ask => ask.topic == topic) else panic("it was asked earlier")
    for condition in conditions_of(asks, parent) { all.push_unique(condition) }
  }

  all
}

pub fn are_possible(asks: [Ask]) -> Bool {
  List
    .filled_by(asks.size, at => conditions_of(asks, at))
    .all(all => all.all(((topic, is_yes)) => not all.has((topic, not is_yes))))
}

// Each of the job's questions that the customer still has to answer, with the conditions that
// aren't yet known to hold.
fn Model.needs(self, flood: Int, job: Work) -> List<Need> {
  var needs = List<Need>()
  if job.status != "parked" { return needs }
  for at, ask in job.asks {
    all = conditions_of(job.asks, at)
    is_irrelevant =
      all.any(((other, is_yes)) => @is_valid(flood, other) and @known(flood, other) != is_yes)
    if not @is_valid(flood, ask.topic) and not is_irrelevant {
      needs.push(Need {
        topic: ask.topic,
        case: all.filter(((other, _)) => not @is_valid(flood, other)),
      })
    }
  }

  needs
}

// Whether a customer to whom this need applies, and who has given these answers, would be asked.
fn meets_need(form: [Need], need: Need, answers: [Condition]) -> Bool {
  form.any(
    asked => asked.topic == need.topic
      and asked.case.all(condition => need.case.has(condition) or answers.has(condition))
  )
}

// Whether each question that it hangs on can apply first, in a chain of at most `depth` of them.
fn can_apply(need: Need, form: [Need], depth: Int) -> Bool {
  need.case.all(
    ((topic, _)) => depth > 0
      and form.any(other => other.topic == topic and can_apply(other, form, depth - 1))
  )
}

// Whether it only repeated, on another claim, an answer that was sent back on this one.
fn Model.left_sent_back(self, flood: Int, given: Given) -> Bool {
  @floods[flood].objections.any(
    objection => objection.topic == given.topic
      and objection.after <= given.reply
      and given.reply < (@settling_reply(flood, objection) else @history.size)
  )
}

fn Model.answers_since_sent(self, flood: Int) -> List<Condition> {
  since = @history[@floods[flood].sent_after..].filter(
    given => @concerns(given, flood) and not @left_sent_back(flood, given)
  )
  Topic.all.filter_map(
    topic => (try since.last_where(given => given.topic == topic)).is_yes.map(
      is_yes => (topic, is_yes)
    )
  )
}

pub fn Model.due_at(self, flood: Int) -> Int? {
  (try @floods[flood].waiting.map(((_, since)) => since).min()) + waiting_limit
}

fn Model.update(edit self, flood: Int) {
  for at, job in copy @floods[flood].jobs {
    if job.status == "parked" and @needs(flood, job).is_empty() {
      @floods[flood].jobs[at].status = "ready"
    }
  }

  needs = @floods[flood].jobs.flat_map(job => @needs(flood, job))
  known = Topic.all.filter_map(topic => @known(flood, topic).map(is_yes => (topic, is_yes)))
  filled_in = @answers_since_sent(flood)
  edit it = @floods[flood]

  // The form may ask for less than it did, and than it was sent with, but never for more.
  it.form = needs.filter(
    need => meets_need(it.form, need, known) and meets_need(it.form_as_sent, need, filled_in)
  )

  // Questions that can apply only through each other, or through one that isn't sent, leave it.
  it.form = it.form.filter(need => can_apply(need, it.form, Topic.all.size))

  unmet = needs.filter(need => not meets_need(it.form, need, known)).map(need => need.topic)
  it.waiting.retain(((topic, _)) => unmet.has(topic))
  it.arrived.retain(
    topic => it.form.any(need => need.topic == topic)
      or it.waiting.any(((other, _)) => other == topic)
  )
  for need in needs { it.arrived.push_unique(need.topic) }
  for topic in unmet {
    if not it.waiting.any(((other, _)) => other == topic) { it.waiting.push((topic, @now)) }
  }

  (_, oldest) = it.waiting.first() else return
  if it.jobs.all(job => job.status != "ready") or @now >= oldest + waiting_limit {
    it.form = needs
    it.form_as_sent = needs
    it.sent_after = @history.size
    it.waiting = []
    it.rounds += 1
  }
}

// The cases that the form gives for a topic, which are none if it always applies.
pub fn Flood.only_if(self, topic: Topic) -> List<List<Condition>> {
  cases = @form.filter(need => need.topic == topic).map(need => copy need.case)
  if cases.any(case => case.is_empty()) { [] } else { cases }
}

fn names_any(case: [Condition], topics: [Topic]) -> Bool {
  case.any(((topic, _)) => topics.has(topic))
}

// The form's questions, from the top.
pub fn Flood.listed(self) -> List<Topic> {
  var remaining = @arrived.filter(topic => @form.any(need => need.topic == topic))
  var listed = List<Topic>()
  while not remaining.is_empty() {
    free = remaining.filter(topic => not @only_if(topic).any(case => names_any(case, remaining)))
    partly_free =
      remaining.filter(topic => not @only_if(topic).all(case => names_any(case, remaining)))
    next = (free + partly_free + remaining)[0]
    listed.push(next)
    remaining.retain(topic => topic != next)
  }

  listed
}

pub fn Model.progress(self, flood: Int) -> Text {
  it = @floods[flood]
  if it.closed_after is not none { return "closed" }
  if it.jobs.all(job => job.status == "finished") { return "complete" }
  if it.form.is_empty() { "in_review" } else { "with_customer" }
}

// Returns false if the claim is closed.
pub fn Model.answer(edit self, flood: Int, answers: [Saying]) -> Bool {
  if @floods[flood].closed_after is not none { return false }
  said =
    answers.map(((topic, is_yes)) => Given { flood, topic, is_yes, at: @now, reply: @history.size })
  var affected: List<Int> = [flood]
  for other in 0..@floods.size {
    for given in said {
      if @floods[other].closed_after is not none or not @concerns(given, other) { continue }
      affected.push_unique(other)
      if not (@latest(other, given.topic) is some(last) and last.is_yes != given.is_yes) {
        continue
      }

      for edit job in @floods[other].jobs {
        if job.used.has(given.topic) { job.status = "ready" }
      }
    }
  }

  @history.extend(said)
  for other in affected { @update(other) }
  true
}

pub fn Model.may_take(self, flood: Int, job: Int, specialist: Str) -> Bool {
  work = @floods[flood].jobs[job]
  if work.status != "ready" { return false }
  holder = work.holder else return true
  holder == specialist or @now >= work.held_until or @lacking.has((holder, job))
}

// Returns false if it's refused.
pub fn Model.hold(edit self, flood: Int, job: Int, specialist: Str) -> Bool {
  if not @may_take(flood, job, specialist) { return false }
  @floods[flood].jobs[job].holder = specialist
  @floods[flood].jobs[job].held_until = @now + hold_time
  true
}

// Returns the error's code if it's refused. Otherwise the job has to be parked next.
pub fn Model.send_back(edit self, flood: Int, job: Int, topic: Topic, reason: Str) -> Text? {
  if @latest(flood, topic)?.is_expired != false { return "stale_answer" }
  if @is_confirmed(flood, topic) { return "confirmed" }
  @floods[flood].objections.push(Objection { topic, job, reason, after: @history.size })
  none
}

// The job is finished, with this finding, if it has nothing to ask.
pub fn Model.examine(
  edit self,
  flood: Int,
  job: Int,
  used: List<Topic>,
  asks: List<Ask>,
  finding: Text,
) {
  @floods[flood].jobs[job] = if asks.is_empty() {
    Work { status: "finished", used, finding }
  } else {
    Work { status: "parked", used, asks }
  }

  @update(flood)
}

// Returns the error's code if it's refused.
pub fn Model.close(edit self, flood: Int, despite_sent_back: Bool) -> Text? {
  if @progress(flood) == "closed" { return none }
  if @progress(flood) != "complete" { return "unfinished" }
  if not despite_sent_back and Topic.all.any(topic => not @reasons(flood, topic).is_empty()) {
    return "sent_back"
  }

  @floods[flood].closed_after = @history.size
  none
}

// Two replies in the same minute still expire one after the other.
fn Model.expire_answers(edit self) {
  for reply in 0..@history.size {
    var has_expired = false
    for edit given in @history {
      if given.reply == reply and given.topic.lifetime == @now - given.at {
        given.is_expired = true
        has_expired = true
      }
    }

    if has_expired {
      for flood in 0..@floods.size { @update(flood) }
    }
  }
}

pub fn Model.pass(edit self, minutes: Int) {
  for _ in 0..minutes {
    @now += 1
    @expire_answers()
    for flood in 0..@floods.size {
      if @due_at(flood) == @now { @update(flood) }
    }
  }
}

fn is_inside(phrase: Str, text: Str) -> Bool {
  for start in 0..=text.size - phrase.size {
    if text.bytes[start..start + phrase.size].equals_no_case_ascii(phrase) { return true }
  }

  false
}

pub fn Model.is_found(self, flood: Int, phrase: Str) -> Bool {
  is_inside(phrase, @floods[flood].description)
    or Topic.all.any(
      topic => @latest(flood, topic) is some(given)
        and is_inside(phrase, given.is_yes.map(yes_or_no) else note)
    )
    or @floods[flood].jobs.any(job => job.finding is some(finding) and is_inside(phrase, finding))
}
