// Puts a claim's parked and finished jobs back in the queue, once they need another look.
part of case_file

fn wake_jobs(edit jobs: Jobs, answers: Answers, now: Moment) {
  claim every specialty: Text { jobs.has(specialty) == (old jobs).has(specialty) }
  claim every specialty, job in old jobs {
    jobs.get(specialty) is some(after)
      and identical(
        after,
        if job.needs_another_look(answers, now) { Job { ..job, status: :ready } } else { job },
      )
  }

  // No job is left with a stale finding, or parked with nothing to wait for.
  claim every _, job in jobs {
    (job.status is :ready or job.is_current(answers))
      and (job.status is not :parked or job.has_open_question(answers, now))
  }

  for _, edit job in jobs {
    if job.needs_another_look(answers, now) { job.status = :ready }
  }
}

spec fn keeps_ready_jobs(before: Jobs, after: Jobs, but_for: Str?) -> Bool {
  every specialty, job in before {
    if job.status is :ready and but_for != specialty {
      after.get(specialty) is some(kept) and identical(kept, job)
    }
  }
}

fn has_ready_job(jobs: Jobs) -> Bool {
  claim result == any _, job in jobs { job.status is :ready }

  jobs.any((_, job) => job.status is :ready)
}

fn are_all_finished(jobs: Jobs) -> Bool { jobs.all((_, job) => job.status is :finished) }
