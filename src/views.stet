// What each kind of caller is sent. Replies have types of their own, so that a field that's added
// to a stored row isn't sent by accident.
part proofs/views

import format
import json { Json }
import server/http
import ./answer { Answer }
import ./case_file { CaseFile, Progress }
import ./catalog { Choices, Kind, Seconds }
import ./form { Round }
import ./form_order {
  are_distinct, are_in_order, are_reachable_in_list, can_each_apply, in_order, is_dead_end_in_list,
  may_follow,
}
import ./job { Hold, Job, Status, Used }
import ./question { Cases, Conditions, includes, names_only, Question }
import ./state { State }

pub type PageSize = Int where 1 <= it <= 100

// `from` is the `next` of the page before.
pub data Paging { from: Text = "", limit: PageSize = 50 }
pub Paging is http.Query

pub data Page<T> { items: List<T>, next: Text? }
pub Page<T: Json> is Json { writes_null = true }

// A `brief` that's none is left out of the reply.
pub data PlannedJobView { specialty: Text, brief: Text? }
pub data KindView { jobs: List<PlannedJobView>, waiting_limit_seconds: Seconds }
pub KindView is Json

pub fn kind_view(kind: Kind, shows_briefs: Bool) -> KindView {
  KindView {
    jobs: kind.jobs.map(job => PlannedJobView {
      specialty: job.specialty,
      brief: if shows_briefs { job.brief } else { none },
    }),
    waiting_limit_seconds: kind.waiting_limit_seconds,
  }
}

pub data Summary { id: Text, kind: Text, opened_at: Moment, progress: Progress, rounds: Int }
pub Summary is Json

spec fn is_summary_of(view: Summary, file: CaseFile) -> Bool {
  view.progress == file.progress() and view.rounds == file.form.rounds.size
}

pub fn summary(id: Str, file: CaseFile) -> Summary {
  claim is_summary_of(result, file)

  Summary {
    id,
    kind: file.kind,
    opened_at: file.opened_at,
    progress: file.progress(),
    rounds: file.form.rounds.size,
  }
}

pub data AnswerView {
  value: Text?,
  note: Text?,
  version: Int,
  expires_at: Moment?,
  is_valid: Bool,
  sent_back: Map<Text, Text>,
  is_confirmed: Bool,
}

pub AnswerView is Json { writes_null = true }

fn answer_views(file: CaseFile, now: Moment) -> Map<Text, AnswerView> {
  var views = Map<Text, AnswerView>()
  for fact, given in file.answers {
    Answer { value, note, version, expires_at, standing } = given
    views[fact] = AnswerView {
      value,
      note,
      version,
      expires_at,
      is_valid: given.is_valid(now),
      sent_back: answer.reasons(file.answers, fact),
      is_confirmed: standing is :confirmed,
    }
  }

  views
}

// If `only_if` has any entries, the question applies only when the answers match one of them.
pub data FormQuestion {
  fact: Text,
  prompt: Text,
  choices: Choices,
  only_if: List<Conditions>,
  sent_back: Map<Text, Text>,
}

pub data FormView { round: Int, questions: List<FormQuestion> }
pub FormView is Json

// Whether this is the form that the customer is to see.
spec fn is_form_of(view: FormView?, file: CaseFile) -> Bool {
  (view is not none) == (file.progress() is :with_customer)
    and if view is some(form) {
      form.round == file.form.rounds.size
        and are_questions_of(form.questions, file)
        and are_in_order(form.questions)
        and (if file.are_reachable_in_form() { can_each_apply(form.questions) })
    } else {
      are_questions_of([], file)
    }
}

spec fn are_questions_of(questions: [FormQuestion], file: CaseFile) -> Bool {
  (every question in questions { is_asked_rightly(question, file) })
    // Nothing is asked twice.
    and (every j in 0..questions.size {
      every i in 0..j { questions[i].fact != questions[j].fact }
    })
    // Nothing that counts as sent is missing.
    and if file.shows_all_sent() {
      every fact, stage in file.form.questions {
        stage is :waiting(_) or any question in questions { question.fact == fact }
      }
    }
}

spec fn is_asked_rightly(question: FormQuestion, file: CaseFile) -> Bool {
  file.form.is_sent(question.fact)
    and not (file.answers.get(question.fact) is some(given) and given.is_valid(file.settled_at))
    // If their answer hasn't expired, they're told why it's asked for again.
    and (if file.answers.get(question.fact) is some(last)
        and not (last.expires_at is some(end) and end <= file.settled_at) {
          not question.sent_back.is_empty()
        })
    and (every specialty: Text {
      question.sent_back.get(specialty) == file.answers.get(question.fact)?.reason_of(specialty)
    })
    // The customer can tell whether it applies from the other questions that they've been sent.
    and (every case in question.only_if {
      not case.is_empty() and every parent, _ in case { file.form.is_sent(parent) }
    })
    // However they answer those, it applies just if a job needs it in a case that was sent.
    and every filled: Map<Text, Text> {
      file.asks(question.fact, filled)
        == (question.only_if.is_empty() or any case in question.only_if { includes(filled, case) })
    }
}

fn form_question(state: State, file: CaseFile, name: Str, take cases: Cases) -> FormQuestion {
  proved require file.shows(name) and file.asks_in(name, cases)
  claim result.fact == name and is_asked_rightly(result, file)

  fact = state.fact(name)
  FormQuestion {
    fact: name,
    prompt: fact.prompt,
    choices: fact.choices,
    only_if: as_listed(cases),
    sent_back: answer.reasons(file.answers, name),
  }
}

// A question that always applies lists no case, and any other lists each of its cases once.
fn as_listed(take cases: Cases) -> Cases {
  claim every case in result {
    not case.is_empty() and any given in old cases { identical(case, given) }
  }

  claim if not (old cases).is_empty() {
    every filled: Map<Text, Text> {
      (result.is_empty() or any case in result { includes(filled, case) })
        == any case in old cases { includes(filled, case) }
    }
  }

  var listed = Cases()
  if cases.any(case => case.is_empty()) { return listed }
  for at, case in take cases {
    invariant at == 0 or not listed.is_empty()
    invariant every filled: Map<Text, Text> {
      (any kept in listed { includes(filled, kept) })
        == any seen in (old cases)[..at] { includes(filled, seen) }
    }

    listed.push_unique(case)
  }

  listed
}

// Returns the questions that have been sent and are still open, or none if there aren't any.
fn form_view(state: State, file: CaseFile) -> FormView? {
  claim is_form_of(result, file)

  var shown = file.shown_cases(), questions = List<FormQuestion>()
  for name, _ in file.form.questions {
    invariant every question in questions {
      is_asked_rightly(question, file)
        and file.shows(question.fact)
        and not _rest.has(question.fact)
    }

    invariant every fact, cases in shown { file.asks_in(fact, cases) and file.shows(fact) }
    invariant every fact, _ in file.form.questions {
      if _rest.has(fact) and file.shows(fact) { shown.has(fact) }
    }

    invariant every fact, _ in file.form.questions {
      _rest.has(fact) or not file.shows(fact) or any question in questions { question.fact == fact }
    }

    if shown.swap_remove(name) is some(cases) {
      questions.push(form_question(state, file, name, cases))
    }
  }

  prove questions.is_empty() or file.shows(questions[0].fact)
  if questions.is_empty() { return none }
  proof shown_are_reachable(questions, file)
  listed = in_order(questions)
  prove if file.are_reachable_in_form() { may_follow(listed[0], listed[..0]) }
  prove every case in listed[0].only_if { case.has(case.key_at(0)) }
  FormView { round: file.form.rounds.size, questions: listed }
}

// A customer sees how far each job has come, but not what its specialist wrote.
pub data ForCustomer {
  summary: format.Flat<Summary>,
  description: Text,
  jobs: Map<Text, Status>,
  answers: Map<Text, AnswerView>,
  form: FormView?,
}

pub ForCustomer is Json { writes_null = true }

pub fn for_customer(state: State, id: Str, file: CaseFile, now: Moment) -> ForCustomer {
  claim is_form_of(result.form, file) and is_summary_of(result.summary.value, file)

  ForCustomer {
    summary: format.Flat(summary(id, file)),
    description: file.description,
    jobs: Map.of_pairs(file.jobs.map((specialty, job) => (specialty, job.status))),
    answers: answer_views(file, now),
    form: form_view(state, file),
  }
}

// The queue shows nothing that the customer wrote. That takes a hold on the job.
pub data Queued { id: Text, kind: Text, opened_at: Moment, brief: Text }
pub Queued is Json

pub fn queued(id: Str, file: CaseFile, specialty: Str) -> Queued {
  Queued { id, kind: file.kind, opened_at: file.opened_at, brief: file.jobs[specialty].brief }
}

pub data JobView {
  brief: Text,
  status: Status,
  hold: Hold?,
  examined_by: Text?,
  used: Used,
  finding: Text?,
  questions: List<Question>,
}

pub JobView is Json { writes_null = true }

fn job_view(job: Job) -> JobView {
  Job { brief, status, hold, examined_by, used, finding, questions } = job
  JobView { brief, status, hold, examined_by, used, finding, questions }
}

pub data ForSpecialist { id: Text, description: Text, job: JobView, answers: Map<Text, AnswerView> }
pub ForSpecialist is Json

pub fn for_specialist(id: Str, file: CaseFile, specialty: Str, now: Moment) -> ForSpecialist {
  ForSpecialist {
    id,
    description: file.description,
    job: job_view(file.jobs[specialty]),
    answers: answer_views(file, now),
  }
}

pub data ForManager {
  summary: format.Flat<Summary>,
  customer: Text,
  description: Text,
  jobs: Map<Text, JobView>,
  answers: Map<Text, AnswerView>,
  form: FormView?,
  next_form_due_at: Moment?,
  releases: List<Round>,
}

pub ForManager is Json { writes_null = true }

pub fn for_manager(
  state: State,
  id: Str,
  customer: Str,
  file: CaseFile,
  now: Moment,
) -> ForManager {
  claim is_form_of(result.form, file) and is_summary_of(result.summary.value, file)

  ForManager {
    summary: format.Flat(summary(id, file)),
    customer,
    description: file.description,
    jobs: Map.of_pairs(file.jobs.map((specialty, job) => (specialty, job_view(job)))),
    answers: answer_views(file, now),
    form: form_view(state, file),
    next_form_due_at: file.form_due_at(),
    releases: file.form.rounds,
  }
}
