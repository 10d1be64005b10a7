// Everything about one insurance claim, and each way that it can change. Nothing here uses a port:
// the caller says what time it is.
import server/store
import ./answer { Answers, Statement }
import ./catalog { Kind, Seconds }
import ./job { Job, Used }

pub type CaseFile {
  pub readonly kind: Text,
  pub readonly description: Text,
  pub readonly opened_at: Moment,
  pub readonly waiting_limit_seconds: Seconds,
  pub readonly jobs: Map<Text, Job>,  // by specialty
  pub readonly answers: Answers = Map(),
}
  // No finding rests on an answer that has since changed.
  claim every _, job in @jobs { job.status is :ready or job.is_current(@answers) }

pub CaseFile is store.Row, Equal

// Opens a claim, and splits it into the jobs that its kind calls for.
pub fn CaseFile.new(kind_name: Str, kind: Kind, description: Str, now: Moment) -> CaseFile {
  var jobs = Map<Text, Job>()
  for planned in kind.jobs { jobs[planned.specialty] = Job { brief: planned.brief } }

  CaseFile {
    kind: kind_name,
    description,
    opened_at: now,
    waiting_limit_seconds: kind.waiting_limit_seconds,
    jobs,
  }
}

// Whether the statements give a new value to any of the answers that were used.
spec fn is_corrected(used: Used, answers: Answers, statements: Map<Text, Statement>) -> Bool {
  any fact, _ in used {
    statements.get(fact) is some(new) and answers.get(fact)?.value != new.value
  }
}

// Files the customer's answers, whether they're new or corrections.
pub fn CaseFile.reply(edit self, statements: Map<Text, Statement>) {
  // A correction reopens every finished job that used the answer, and leaves the others alone.
  claim every specialty, job in old @jobs {
    if job.status is :finished {
      @jobs.get(specialty) is some(after)
        and if is_corrected(job.used, old @answers, statements) {
          after.status is :ready
        } else {
          identical(after, job)
        }
    }
  }

  answer.record(edit @answers, statements)
  reconsider_jobs(edit @jobs, @answers)
}

fn reconsider_jobs(edit jobs: Map<Text, Job>, answers: Answers) {
  claim every specialty: Text { jobs.has(specialty) == (old jobs).has(specialty) }
  claim every specialty, job in old jobs {
    jobs.get(specialty) is some(after)
      and identical(
        after,
        if job.is_current(answers) { job } else { Job { ..job, status: :ready } },
      )
  }

  for _, edit job in jobs { job.reconsider(answers) }
}

pub fn CaseFile.take_job(edit self, specialty: Str, specialist: Str, now: Moment) {
  require @jobs.has(specialty)

  @jobs[specialty].hold_for(specialist, now)
}

pub fn CaseFile.finish_job(
  edit self,
  specialty: Str,
  specialist: Str,
  used: Used,
  finding: Str,
  now: Moment,
) {
  require @jobs.has(specialty)

  @jobs[specialty].finish(specialist, used, finding, @answers, now)
}
