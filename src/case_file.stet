// Everything about one insurance claim, and each way that it can change. Nothing here uses a port:
// the caller says what time it is.
import server/store
import ./answer { Answers, Statement }
import ./catalog { Kind, Seconds }
import ./job { Job }

pub type CaseFile {
  pub readonly kind: Text,
  pub readonly description: Text,
  pub readonly opened_at: Moment,
  pub readonly waiting_limit_seconds: Seconds,
  pub readonly jobs: Map<Text, Job>,  // by specialty
  pub readonly answers: Answers = Map(),
}

pub CaseFile is store.Row, Equal

// Opens a claim, and splits it into the jobs that its kind calls for.
pub fn CaseFile.new(kind_name: Str, kind: Kind, description: Str, now: Moment) -> CaseFile {
  var jobs = Map<Text, Job>()
  for planned in kind.jobs { jobs[planned.specialty] = Job { brief: planned.brief } }

  CaseFile {
    kind: kind_name,
    description,
    opened_at: now,
    waiting_limit_seconds: kind.waiting_limit_seconds,
    jobs,
  }
}

// Files the customer's answers, whether they're new or corrections.
pub fn CaseFile.reply(edit self, statements: Map<Text, Statement>) {
  answer.record(edit @answers, statements)
}

pub fn CaseFile.take_job(edit self, specialty: Str, specialist: Str, now: Moment) {
  require @jobs.has(specialty)

  @jobs[specialty].hold_for(specialist, now)
}
