// One specialist's share of a claim.
import ./answer { Answers, SendBacks }
import ./form { Form }
import ./question { is_self_contained, Question, Questions }

pub type Status = ready | parked | finished

// How long a specialist has a job to themselves after taking it.
const hold_time = 1h

// After `until`, the specialist keeps the job only for as long as nobody else takes it.
pub data Hold { specialist: Text, until: Moment }

// The version of each answer that a specialist relied on, by fact.
pub type Used = Map<Text, Int>

// The fields from `examined_by` on describe the last examination. They're kept when the job becomes
// ready again, for whoever takes it next.
pub data Job {
  brief: Text,
  status: Status = :ready,
  hold: Hold? = none,
  examined_by: Text? = none,
  used: Used = Map(),
  finding: Text? = none,
  questions: List<Question> = [],
}

pub type Outcome = finish(Text) | park(Questions)

// What a specialist hands in after examining a job.
pub data Report { specialist: Text, used: Used, outcome: Outcome }

pub spec fn Report.sent_back(self) -> SendBacks {
  if @outcome is :park(questions) { questions.sent_back } else { Map() }
}

// Whether each answer that it uses is current and valid, and each that it sends back is current and
// hasn't expired.
pub spec fn Report.is_fresh(self, answers: Answers, now: Moment) -> Bool {
  (every fact, version in @used {
    answers.get(fact) is some(on_file) and on_file.version == version and on_file.is_valid(now)
  })
    and every fact, sent in @sent_back() {
      answers.get(fact) is some(on_file)
        and on_file.version == sent.version
        and not (on_file.expires_at is some(end) and end <= now)
    }
}

pub spec fn Report.sends_back_confirmed(self, answers: Answers) -> Bool {
  any fact, _ in @sent_back() { answers.get(fact)?.standing is some(:confirmed) }
}

// An answer that's stale or confirmed is named by where it is in the report.
pub type Refusal =
  | not_ready
  | taken
  | not_held
  | stale_used(fact: Text)
  | stale_send_back(question_at: Int)
  | confirmed(question_at: Int)

pub fn Job.is_held_by(self, specialist: Str) -> Bool {
  claim result == (@status is :ready and @hold?.specialist == specialist)

  @status is :ready and @hold is some(hold) and hold.specialist == specialist
}

// While its holder lacks the job's specialty, a hold is as if its hour were up.
pub fn Job.is_open_to(self, specialist: Str, holder_has_specialty: Bool, now: Moment) -> Bool {
  is_anothers = @hold is some(hold) and hold.specialist != specialist and now < hold.until
  @status is :ready and not (is_anothers and holder_has_specialty)
}

// Taking a job again renews the hold.
pub fn Job.hold_for(edit self, specialist: Str, holder_has_specialty: Bool, now: Moment) {
  if @status is not :ready { fail Refusal.not_ready }
  if not @is_open_to(specialist, holder_has_specialty, now) { fail Refusal.taken }
  @hold = Hold { specialist, until: now + hold_time }
}

// An answer can change or expire while a specialist works, so they name the versions that they
// read.
pub fn Job.examine(edit self, report: Report, answers: Answers, now: Moment) {
  claim succeeds
    == ((old self).is_held_by(report.specialist)
      and report.is_fresh(answers, now)
      and not report.sends_back_confirmed(answers))
  claim if fails { identical(self, old self) }
  claim if succeeds {
    @hold is none
      and @examined_by == report.specialist
      and identical(@used, report.used)
      and is_self_contained(@questions)
      and match report.outcome {
        :finish(finding) => @status is :finished and @finding == finding
        :park(questions) => @status is :parked and identical(@questions, questions.items)
      }
  }

  Report { specialist, used, outcome } = report
  if not @is_held_by(specialist) { fail Refusal.not_held }
  for fact, version in used {
    is_usable =
      answers.get(fact) is some(answer) and answer.version == version and answer.is_valid(now)
    if not is_usable { fail Refusal.stale_used(fact) }
  }

  if outcome is :park(questions) { check_send_backs(questions.sent_back, answers, now) }

  self = match outcome {
    :finish(finding) => Job {
      brief: @brief,
      status: :finished,
      examined_by: specialist,
      used,
      finding,
    }
    :park(questions) => Job {
      brief: @brief,
      status: :parked,
      examined_by: specialist,
      used,
      questions: questions.items,
    }
  }
}

fn check_send_backs(sent_back: SendBacks, answers: Answers, now: Moment) {
  for fact, sent in sent_back {
    is_fresh = answers.get(fact) is some(answer)
      and answer.version == sent.version
      and not answer.has_expired(now)
    if not is_fresh { fail Refusal.stale_send_back(sent.question_at) }
  }

  // A stale answer anywhere in the list is reported first.
  for fact, sent in sent_back {
    if answers[fact].standing is :confirmed { fail Refusal.confirmed(sent.question_at) }
  }
}

// Whether every answer that the last examination used is as it was then.
pub fn Job.is_current(self, answers: Answers) -> Bool {
  claim result == every fact, version in @used {
    answers.get(fact) is some(on_file) and on_file.version == version
  }

  @used.all((fact, version) => answers.get(fact)?.version == version)
}

pub fn Job.has_open_question(self, answers: Answers, now: Moment) -> Bool {
  claim result == any question in @questions { question.is_open(answers, now) }

  @questions.any(question => question.is_open(answers, now))
}

// Whether the job is parked, and needs the customer to give this fact.
pub spec fn Job.waits_for(self, fact: Str, answers: Answers, now: Moment) -> Bool {
  @status is :parked
    and any question in @questions { question.fact == fact and question.is_open(answers, now) }
}

// Whether the job is parked, and the customer sees its question about this fact.
pub spec fn Job.shows(self, fact: Str, form: Form, answers: Answers, now: Moment) -> Bool {
  @status is :parked
    and any question in @questions { question.fact == fact and form.shows(question, answers, now) }
}

// If the job is parked, the first time after `now` that an answer to one of its questions expires.
pub fn Job.next_expiry(self, answers: Answers, now: Moment) -> Moment? {
  claim if result is some(first) { @status is :parked and now < first }
  claim every question in @questions {
    if @status is :parked and answers.get(question.fact)?.expires_at is some(end) and now < end {
      result is some(first) and first <= end
    }
  }

  if @status is not :parked { return none }
  @questions
    .filter_map(question => answers.get(question.fact)?.expires_at)
    .filter(end => now < end)
    .min()
}

// Whether an answer that it used has changed, or it's parked with nothing left to wait for.
pub fn Job.needs_another_look(self, answers: Answers, now: Moment) -> Bool {
  not @is_current(answers) or (@status is :parked and not @has_open_question(answers, now))
}
