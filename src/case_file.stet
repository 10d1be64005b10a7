// The life of one insurance claim: its record, the rules that it keeps, and each way that it can
// change. It's opened, specialists take its jobs and report on them, the customer replies, time
// passes, and a manager closes it. Nothing here uses a port: the caller says what time it is.
//
// After a change, waking.stet says which jobs are ready again, gathering.stet what's on the form,
// and deadlines.stet when the timer has to come back.
part deadlines, gathering, waking, proofs/case_file

import server/store
import ./answer { Answers, RepliedOn, Statement }
import ./catalog { Kind, Seconds }
import ./form {
  are_reachable_in_cases, CasesByFact, fills_in_last, Form, hangs_only_on, has_case,
  is_dead_end_in_cases, is_whole, Round, Stage,
}
import ./job { Job, Report, Used }
import ./question {
  Conditions, covers, includes, is_implied, is_self_contained, names_only, Question,
}

// By specialty.
pub type Jobs = Map<Text, Job>

pub data Closed {}
pub type CannotClose = unfinished | sent_back

pub type CaseFile {
  pub readonly kind: Text,
  pub readonly description: Text,
  pub readonly opened_at: Moment,
  pub readonly waiting_limit_seconds: Seconds,
  pub readonly jobs: Jobs,
  pub readonly answers: Answers = Map(),
  pub readonly form: Form = Form {},
  pub readonly settled_at: Moment,  // when the jobs and the form were last brought up to date
  pub readonly is_closed: Bool = false,
}
  // Nobody is asked for a fact that's on file and still valid.
  claim every fact, _ in @form.questions {
    not (@answers.get(fact) is some(on_file) and on_file.is_valid(@settled_at))
  }

  // Nobody is asked for a fact that no job is waiting for.
  // allow(slow-guard): a claim has at most 20 jobs, of 50 questions each.
  claim every fact, _ in @form.questions {
    any _, job in @jobs {
      job.status is :parked and any question in job.questions {
        question.fact == fact and question.is_open(@answers, @settled_at)
      }
    }
  }

  // No job is forgotten. A parked one has an open question, and the form has all of those.
  claim every _, job in @jobs {
    if job.status is :parked {
      job.has_open_question(@answers, @settled_at) and every question in job.questions {
        if question.is_open(@answers, @settled_at) { @form.questions.has(question.fact) }
      }
    }
  }

  // A job that makes a question hang on a fact asks for that fact first.
  // allow(slow-guard): a claim has at most 20 jobs, of 50 questions each.
  claim every _, job in @jobs { is_self_contained(job.questions) }

  // A question is held back only while there's a job left to examine, and never past its limit.
  // allow(slow-guard): a claim has at most 20 jobs.
  claim every _, stage in @form.questions {
    if stage.waiting_since() is some(since) {
      has_ready_job(@jobs) and @settled_at - since < Duration.from_seconds(@waiting_limit_seconds)
    }
  }

  // No finding rests on an answer that has since changed.
  claim every _, job in @jobs { job.status is :ready or job.is_current(@answers) }

  claim if @is_closed { are_all_finished(@jobs) }

  // An examined job is left alone, unless an answer that it used has changed, or it was parked and
  // has no open question left. It then goes back to the queue with its last report.
  claim every method {
    every specialty, job in old @jobs {
      @jobs.get(specialty) is some(after)
        and (job.status is :ready
          or if job.is_current(@answers)
              and (job.status is :finished or job.has_open_question(@answers, @settled_at)) {
                identical(after, job)
              } else {
                identical(after, Job { ..job, status: :ready })
              })
    }
  }

  // A ready job keeps its hold and stays ready. The two exceptions claim that of every job but the
  // one that they're for.
  claim every method except [take_job, examine_job] { keeps_ready_jobs(old @jobs, @jobs, none) }

  // No job is added, and the claim keeps what it was opened with.
  claim every method {
    (every specialty, _ in @jobs { (old @jobs).has(specialty) })
      and @kind == old @kind
      and @description == old @description
      and @opened_at == old @opened_at
      and @waiting_limit_seconds == old @waiting_limit_seconds
  }

  // Only the customer's reply changes what an answer says.
  claim every method except [reply] { answer.are_only_sent_back(old @answers, @answers) }
  claim every method except [reply, examine_job] { identical(@answers, old @answers) }

  // Once the customer has stood by an answer, it stays confirmed until they say something else.
  claim every method {
    every fact, earlier in old @answers {
      if earlier.standing is :confirmed {
        @answers.get(fact) is some(later)
          and (later.standing is :confirmed
            or later.value != earlier.value
            or later.note != earlier.note)
      }
    }
  }

  claim every method except [close] { @is_closed == old @is_closed }
  claim every method {
    if old @is_closed { identical(self, old self) }
  }

  // A round starts only once every available job is examined, or a question has waited its limit.
  claim every method {
    @form.rounds.size == old @form.rounds.size
      or (@form.rounds.size == old @form.rounds.size + 1
        and (not has_ready_job(@jobs)
          or has_overdue_question(old @form, @waiting_limit_seconds, @settled_at)))
  }

  // A round is counted only if it asks for something new. Its record is true, and never changes.
  claim every method {
    @form.rounds == old @form.rounds
      or (@form.rounds == old @form.rounds + [round_of(@jobs, @form, @settled_at)]
        and not (old @form).may_ask_all(
          needed_cases(@jobs, @answers, @settled_at),
          (old self).shown_cases(),
          @answers,
          @settled_at,
        ))
  }

  // A question reaches the customer only in a round that's counted, and its wait never restarts.
  claim every method {
    every fact, stage in @form.questions {
      if @form.rounds.size > old @form.rounds.size {
        stage is :sent
      } else {
        stage.goes_on_from(old @form, fact, @settled_at)
          and (stage is :waiting(_) or (old @form).is_sent(fact))
      }
    }
  }

  // Nothing is taken off the form, or waits for a round, unless it would ask for more.
  claim every method {
    identical(@form, old @form)
      or @form.holds_back_only_more(
        old @form,
        needed_cases(@jobs, @answers, @settled_at),
        (old self).shown_cases(),
        @answers,
        @settled_at,
      )
  }

  // Between rounds, no way of filling in the form comes to need an answer that it didn't need.
  claim every method {
    if @form.rounds.size == old @form.rounds.size {
      every fact: Text {
        every filled: Map<Text, Text> {
          if agrees(filled, @answers, @settled_at) and @asks(fact, filled) {
            (old self).asks(fact, filled)
          }
        }
      }
    }
  }

  // Nor does it come to need one that it didn't when the form was released.
  claim every method {
    if (old self).keeps_to_release() { @keeps_to_release() }
  }

  // What the form was released with is remembered until the next round.
  claim every method {
    if @form.rounds.size == old @form.rounds.size {
      every fact: Text {
        every filled: Map<Text, Text> {
          if @form.is_sent(fact) {
            @asked_at_release(fact, filled) == (old self).asked_at_release(fact, filled)
          }
        }
      }
    } else {
      @form.as_released.is_empty()
    }
  }

  // The customer sees every question that counts as sent. This isn't claimed of every value, since
  // a row that an earlier release saved may break it until it's next brought up to date.
  claim every method {
    if (old self).shows_all_sent() or @settled_at != old @settled_at { @shows_all_sent() }
  }

  // Every question on the form is reachable, so none can apply only through others that hang on it.
  // A row that an earlier release saved may break this too.
  claim every method {
    if (old self).are_reachable_in_form() or @settled_at != old @settled_at {
      @are_reachable_in_form()
    }
  }

pub CaseFile is store.Row, Equal

// Opens a claim, and splits it into the jobs that its kind calls for.
pub fn CaseFile.new(kind_name: Str, kind: Kind, description: Str, now: Moment) -> CaseFile {
  claim result.waiting_limit_seconds == kind.waiting_limit_seconds and not result.is_closed
  claim result.answers.is_empty() and result.form.rounds.is_empty() and result.shows_all_sent()
  claim result.are_reachable_in_form()
  claim every planned in kind.jobs { result.jobs.has(planned.specialty) }
  claim every specialty, job in result.jobs {
    job.status is :ready
      and job.hold is none
      and any planned in kind.jobs { planned.specialty == specialty }
  }

  var jobs = Jobs()
  for planned in kind.jobs { jobs[planned.specialty] = Job { brief: planned.brief } }

  CaseFile {
    kind: kind_name,
    description,
    opened_at: now,
    waiting_limit_seconds: kind.waiting_limit_seconds,
    jobs,
    settled_at: now,
  }
}

pub fn CaseFile.take_job(
  edit self,
  specialty: Str,
  specialist: Str,
  holder_has_specialty: Bool,
  now: Moment,
) {
  require @jobs.has(specialty)

  // Nobody with the specialty loses a job within their hold, and any other ready job can be taken.
  claim succeeds
    == ((old @jobs)[specialty].status is :ready
      and not ((old @jobs)[specialty].hold is some(hold)
        and hold.specialist != specialist
        and now < hold.until
        and holder_has_specialty))
  claim if succeeds {
    @jobs[specialty].is_held_by(specialist)
      and @jobs[specialty].hold?.until == now + 1h
      and identical(@jobs[specialty], Job { ..(old @jobs)[specialty], hold: @jobs[specialty].hold })
  }

  claim keeps_ready_jobs(old @jobs, @jobs, if succeeds { specialty } else { none })

  @jobs[specialty].hold_for(specialist, holder_has_specialty, now)
}

spec fn records(job: Job, report: Report) -> Bool {
  job.hold is none
    and job.examined_by == report.specialist
    and identical(job.used, report.used)
    and match report.outcome {
      :finish(finding) => job.status is :finished and job.finding == finding
      :park(questions) => job.status is not :finished and identical(job.questions, questions.items)
    }
}

// Finishes or parks a job.
pub fn CaseFile.examine_job(edit self, specialty: Str, report: Report, now: Moment) {
  require @jobs.has(specialty)

  // A report is accepted from the job's holder, unless it's stale or sends back what's confirmed.
  claim succeeds
    == ((old @jobs)[specialty].is_held_by(report.specialist)
      and report.is_fresh(old @answers, now)
      and not report.sends_back_confirmed(old @answers))
  claim if succeeds { @settled_at == now and records(@jobs[specialty], report) }
  claim if succeeds and report.outcome is :park(questions) {
    (@jobs[specialty].status is :parked)
      == any question in questions.items { question.is_open(@answers, now) }
  }

  // What's sent back is asked for, and reopens no finished job.
  claim if succeeds {
    answer.are_sent_back(
      old @answers,
      @answers,
      report.sent_back(),
      specialty,
      old @form.rounds.size,
    ) and every fact, _ in report.sent_back() { @form.questions.has(fact) }
  }

  claim every other, job in old @jobs {
    if job.status is :finished { identical(@jobs.get(other), some(job)) }
  }

  claim if fails { identical(self, old self) }
  claim keeps_ready_jobs(old @jobs, @jobs, specialty)
  claim answer.are_only_sent_back(old @answers, @answers) and @is_closed == old @is_closed
  claim if report.sent_back().is_empty() { identical(@answers, old @answers) }

  round_count = @form.rounds.size
  spec jobs_before = @jobs
  change_and_settle(edit self, now, (jobs, answers) => {
    jobs[specialty].examine(report, answers, now)
    file_reasons(edit answers, report, specialty, round_count)
    prove jobs[specialty].is_current(answers)
    prove every other, job in jobs_before {
      if job.status is :finished {
        identical(jobs.get(other), some(job)) and job.is_current(answers)
      }
    }
  })
}

// Sends back the answers that a report says to, once it has been accepted.
fn file_reasons(edit answers: Answers, report: Report, specialty: Str, round_count: Int) {
  proved require every fact, _ in report.sent_back() { answers.has(fact) }
  proved require not report.sends_back_confirmed(answers)
  claim answer.are_sent_back(old answers, answers, report.sent_back(), specialty, round_count)
  claim answer.are_only_sent_back(old answers, answers)
  claim if report.sent_back().is_empty() { identical(answers, old answers) }
  claim every fact: Text {
    answers.get(fact)?.version == (old answers).get(fact)?.version
  }

  claim every fact, _ in report.sent_back() {
    answers.get(fact)?.standing is some(:sent_back(_, _))
  }

  if report.outcome is :park(questions) {
    answer.send_back(edit answers, questions.sent_back, specialty, round_count)
  }
}

// Whether the statements give a new value or note to any of the answers that were used.
spec fn is_corrected(used: Used, answers: Answers, statements: Map<Text, Statement>) -> Bool {
  any fact, _ in used {
    statements.get(fact) is some(new) and not (answers.get(fact) is some(last) and last.says(new))
  }
}

// Whether the claim is what `before` should become when the customer makes these statements.
pub spec fn CaseFile.has_received(
  self,
  statements: Map<Text, Statement>,
  replied_on: RepliedOn,
  before: CaseFile,
) -> Bool {
  @is_closed == before.is_closed
    and has_filed(@answers, before.answers, statements, replied_on)
    and keeps_ready_jobs(before.jobs, @jobs, none)
    // A correction reopens every job that used the answer, and no other finished job.
    and every specialty, job in before.jobs {
      job.status is :ready
        or (@jobs.get(specialty) is some(after)
          and if is_corrected(job.used, before.answers, statements) {
            after.status is :ready
          } else {
            job.is_current(@answers) and (job.status is :parked or identical(after, job))
          })
    }
}

spec fn has_filed(
  after: Answers,
  before: Answers,
  statements: Map<Text, Statement>,
  replied_on: RepliedOn,
) -> Bool {
  every fact: Text {
    match statements.get(fact) {
      some(statement) => after.get(fact) is some(filed)
        and answer.follows(before.get(fact), statement, replied_on, filed)
      none => after.get(fact) == before.get(fact)
    }
  }
}

// Files the customer's answers, whether they're new or corrections.
pub fn CaseFile.reply(
  edit self,
  statements: Map<Text, Statement>,
  replied_on: RepliedOn,
  now: Moment,
) {
  claim fails == old @is_closed
  claim if fails { identical(self, old self) }
  claim if succeeds {
    @settled_at == now and @has_received(statements, replied_on, old self)
  }

  if @is_closed { fail Closed {} }
  change_and_settle(
    edit self,
    now,
    (_, answers) => answer.record(edit answers, statements, replied_on),
  )
}

// Does what the passing of time calls for.
pub fn CaseFile.catch_up(edit self, now: Moment) {
  claim if old @is_closed { identical(self, old self) } else { @settled_at == now }

  if @is_closed { return }
  change_and_settle(edit self, now, (_, _) => {})
}

// Changes the jobs or the answers, and brings the rest of the claim up to date with that and with
// the time. A report, a reply and the timer all come through here.
inline fn change_and_settle<E>(
  edit file: CaseFile,
  now: Moment,
  change: fn(edit Jobs, edit Answers) fails E,
) {
  // Without a new round, the form may ask only for what the customer has been shown. That isn't
  // stored, but worked out from the jobs, the answers and `settled_at`. So it has to be read before
  // any of those change, or a new need could pass for one that was already on the form.
  shown = file.shown_cases()
  change(edit file.jobs, edit file.answers)

  // Jobs wake first, since a form waits for those too.
  wake_jobs(edit file.jobs, file.answers, now)
  update_form(edit file.form, file.jobs, shown, file.answers, file.waiting_limit_seconds, now)
  file.settled_at = now
}

// Makes the claim's answers and findings final.
pub fn CaseFile.close(edit self, despite_sent_back: Bool) {
  claim (fails CannotClose.unfinished) == any _, job in old @jobs { job.status is not :finished }
  claim if fails CannotClose.sent_back {
    not despite_sent_back and any _, given in @answers { given.standing is :sent_back(_, _) }
  }

  claim @is_closed == succeeds
  claim identical(self, CaseFile { ..old self, is_closed: @is_closed })

  // No claim is closed over an objection unless the manager says so. No other method closes one.
  claim if @is_closed and not old @is_closed and not despite_sent_back {
    every fact, _ in @answers { answer.reasons(@answers, fact).is_empty() }
  }

  if @is_closed { return }
  if not are_all_finished(@jobs) { fail CannotClose.unfinished }
  if not despite_sent_back and @answers.any((_, given) => given.standing is :sent_back(_, _)) {
    fail CannotClose.sent_back
  }

  @is_closed = true
}

pub type Progress = in_review | with_customer | complete | closed

pub fn CaseFile.progress(self) -> Progress {
  claim (result is :with_customer) == any fact, _ in @form.questions { @shows(fact) }
  claim (result is :closed) == @is_closed
  claim (result is :complete | :closed) == every _, job in @jobs { job.status is :finished }

  if @is_closed { return :closed }
  if are_all_finished(@jobs) { return :complete }
  if @has_form() { :with_customer } else { :in_review }
}
