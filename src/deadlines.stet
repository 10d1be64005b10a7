// When the timer has to bring a claim up to date, because a question has waited its limit or an
// answer has expired.
part of case_file

// Sums of times are clamped just after this, in the year 20,237.
const end_of_time = Moment.from_seconds(576_460_752_303)

// When the claim next has to be brought up to date, if nothing else happens to it.
pub fn CaseFile.catch_up_at(self) -> Moment? {
  // The timer is never late, and never finds a claim due again once it has brought it up to date.
  claim every now: Moment {
    if @is_behind(now) { result is some(due) and due <= now }
  }

  claim if result is some(due) and @settled_at < end_of_time { @settled_at < due }

  var times = @jobs.filter_map((_, job) => job.next_expiry(@answers, @settled_at))
  if @form_due_at() is some(due) { times.push(due) }
  times.min()
}

// When the form has to be released, even if some jobs haven't been examined.
pub fn CaseFile.form_due_at(self) -> Moment? {
  claim (result is none) == every _, stage in @form.questions { stage is :sent }

  // It's the earliest time at which a question will have waited its limit.
  claim if result is some(due) {
    limit = Duration.from_seconds(@waiting_limit_seconds)
    (any _, stage in @form.questions {
      stage.waiting_since() is some(since) and due == since + limit
    })
      and every _, stage in @form.questions {
        if stage.waiting_since() is some(since) { due <= since + limit }
      }
  }

  claim every now: Moment {
    if has_overdue_question(@form, @waiting_limit_seconds, now) {
      result is some(due) and due <= now
    }
  }

  claim if result is some(due) and @settled_at < end_of_time { @settled_at < due }

  (try @form.waiting_since()) + Duration.from_seconds(@waiting_limit_seconds)
}

// Whether the passing of time alone has left a question overdue, or a parked job in need of an
// answer that it didn't need when the form was last brought up to date.
pub spec fn CaseFile.is_behind(self, now: Moment) -> Bool {
  has_overdue_question(@form, @waiting_limit_seconds, now) or any _, job in @jobs {
    job.status is :parked and any question in job.questions {
      question.is_open(@answers, now) and not question.is_open(@answers, @settled_at)
    }
  }
}

spec fn has_overdue_question(form: Form, limit_seconds: Seconds, now: Moment) -> Bool {
  any _, stage in form.questions {
    stage.waiting_since() is some(since) and now - since >= Duration.from_seconds(limit_seconds)
  }
}
