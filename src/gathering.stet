// Gathers the parked jobs' questions into a claim's form, and releases it when it's due.
part of case_file

// `shown` is what the customer saw before the change that led here.
fn update_form(
  edit form: Form,
  jobs: Jobs,
  shown: CasesByFact,
  answers: Answers,
  limit_seconds: Seconds,
  now: Moment,
) {
  proved require every _, job in jobs { is_self_contained(job.questions) }
  proved require every fact, _ in shown { form.is_sent(fact) }
  claim are_sent_shown(jobs, form, answers, now) and are_sent_reachable(jobs, form, answers, now)
  claim has_all_awaited(form, jobs, answers, now)
  claim every _, stage in form.questions {
    if stage.waiting_since() is some(since) {
      has_ready_job(jobs) and now - since < Duration.from_seconds(limit_seconds)
    }
  }

  claim form.holds_back_only_more(old form, needed_cases(jobs, answers, now), shown, answers, now)
  claim is_within_release(jobs, form, answers, now)
  claim if form.rounds == old form.rounds {
    asks_no_more(form, old form, jobs, shown, answers, now)
  } else {
    form.rounds == old form.rounds + [round_of(jobs, form, now)]
      and (not has_ready_job(jobs) or has_overdue_question(old form, limit_seconds, now))
      and not (old form).may_ask_all(needed_cases(jobs, answers, now), shown, answers, now)
      and form.as_released.is_empty()
      and every _, stage in form.questions { stage is :sent }
  }

  gather_needs(edit form, jobs, shown, answers, now)
  limit = Duration.from_seconds(limit_seconds)
  if form.reason_to_release(has_ready_job(jobs), limit, now) is some(reason) {
    form.release(reason, now)
    proof released_are_shown(jobs, form, answers, now)
    proof released_are_reachable(jobs, form, needed_cases(jobs, answers, now), answers, now)
  }
}

fn gather_needs(edit form: Form, jobs: Jobs, shown: CasesByFact, answers: Answers, now: Moment) {
  proved require every _, job in jobs { is_self_contained(job.questions) }
  proved require every fact, _ in shown { form.is_sent(fact) }
  claim form.rounds == old form.rounds
  claim are_sent_shown(jobs, form, answers, now) and are_sent_reachable(jobs, form, answers, now)
  claim has_all_awaited(form, jobs, answers, now)
  claim every fact: Text {
    form.questions.has(fact) == needed_cases(jobs, answers, now).has(fact)
  }

  claim form.holds_back_only_more(old form, needed_cases(jobs, answers, now), shown, answers, now)
  claim is_within_release(jobs, form, answers, now)
  claim asks_no_more(form, old form, jobs, shown, answers, now)
  claim if (old form).may_ask_all(needed_cases(jobs, answers, now), shown, answers, now) {
    every _, stage in form.questions { stage is :sent }
  }

  spec earlier = form
  needs = needed_cases(jobs, answers, now)
  kept = form.kept_cases(needs, shown, answers, now)
  proof kept_are_needed(earlier, needs, shown, kept, answers, now)
  form.note_changes(shown, kept)
  form.gather(needs, kept, answers, now)
  proof needs_are_whole(jobs, needs, answers, now)
  proof needs_are_reachable(jobs, needs, answers, now)
  proof needs_are_awaited(jobs, needs, answers, now)
  proof kept_are_shown(jobs, form, needs, kept, answers, now)
  proof kept_are_asked(jobs, form, needs, kept, answers, now)
  proof kept_are_reachable(jobs, form, needs, kept, answers, now)
  proof only_more_is_held_back(form, earlier, needs, shown, kept, answers, now)
  proof equal_cases_apply_alike(kept, shown)
  proof kept_were_asked(earlier, needs, shown, kept, answers, now)
}

spec fn has_all_awaited(form: Form, jobs: Jobs, answers: Answers, now: Moment) -> Bool {
  every fact: Text {
    form.questions.has(fact) == any _, job in jobs { job.waits_for(fact, answers, now) }
  }
}

// What holds between rounds: no wait restarts, the form asks for no more than was shown, and it
// still knows what it was released with.
spec fn asks_no_more(
  form: Form,
  earlier: Form,
  jobs: Jobs,
  shown: CasesByFact,
  answers: Answers,
  now: Moment,
) -> Bool {
  (every fact, stage in form.questions {
    stage.goes_on_from(earlier, fact, now) and (stage is :waiting(_) or earlier.is_sent(fact))
  })
    and (every fact: Text {
      every filled: Map<Text, Text> {
        if agrees(filled, answers, now) and is_asked(fact, filled, jobs, form, answers, now) {
          applies(shown, fact, filled)
        }
      }
    })
    and every fact: Text {
      every filled: Map<Text, Text> {
        if form.is_sent(fact) {
          (if form.as_released.has(fact) {
            applies(form.as_released, fact, filled)
          } else {
            is_asked(fact, filled, jobs, form, answers, now)
          })
            == if earlier.as_released.has(fact) {
              applies(earlier.as_released, fact, filled)
            } else {
              applies(shown, fact, filled)
            }
        }
      }
    }
}

// The customer's form, as the cases in which it asks for each fact.
fn CaseFile.shown_cases(self) -> CasesByFact {
  claim every fact, _ in result { @form.is_sent(fact) }
  claim every fact: Text {
    every filled: Map<Text, Text> { applies(result, fact, filled) == @asks(fact, filled) }
  }

  shown =
    cases_of(@jobs, @answers, @settled_at, question => @form.shows(question, @answers, @settled_at))
  proof shown_are_asked(shown, @jobs, @form, @answers, @settled_at)
  shown
}

// The cases in which the parked jobs need each fact.
fn needed_cases(jobs: Jobs, answers: Answers, now: Moment) -> CasesByFact {
  claim are_needs(result, jobs, answers, now)

  cases_of(jobs, answers, now, question => question.is_open(answers, now))
}

// Whether `needs` has a case for each parked job's open question, and nothing else.
spec fn are_needs(needs: CasesByFact, jobs: Jobs, answers: Answers, now: Moment) -> Bool {
  opaque
  (every fact, cases in needs {
    not cases.is_empty() and every case in cases {
      any _, job in jobs {
        job.status is :parked and any question in job.questions {
          question.fact == fact
            and question.is_open(answers, now)
            and question.leaves(case, answers, now)
        }
      }
    }
  })
    and every _, job in jobs {
      every question in job.questions {
        if job.status is :parked and question.is_open(answers, now) {
          has_case_of(needs, question, answers, now)
        }
      }
    }
}

spec fn has_case_of(all: CasesByFact, question: Question, answers: Answers, now: Moment) -> Bool {
  all.get(question.fact) is some(cases)
    and any case in cases { question.leaves(case, answers, now) }
}

// What the answers leave undecided of each parked job's questions that `is_included` picks.
fn cases_of(
  jobs: Jobs,
  answers: Answers,
  now: Moment,
  is_included: fn(Question) -> Bool,
) -> CasesByFact {
  claim every fact, cases in result {
    not cases.is_empty() and every case in cases {
      any _, job in jobs {
        job.status is :parked and any question in job.questions {
          question.fact == fact and is_included(question) and question.leaves(case, answers, now)
        }
      }
    }
  }

  claim every _, job in jobs {
    every question in job.questions {
      if job.status is :parked and is_included(question) {
        has_case_of(result, question, answers, now)
      }
    }
  }

  var all = CasesByFact()
  for _, job in jobs {
    if job.status is not :parked { continue }
    spec earlier = all
    for at, question in job.questions {
      invariant every other: Question {
        if has_case_of(earlier, other, answers, now) { has_case_of(all, other, answers, now) }
      }

      invariant every done in job.questions[..at] {
        if is_included(done) { has_case_of(all, done, answers, now) }
      }

      if is_included(question) { add_case(edit all, question, answers, now) }
    }
  }

  all
}

fn add_case(edit all: CasesByFact, question: Question, answers: Answers, now: Moment) {
  claim has_case_of(all, question, answers, now)
  claim every other: Question {
    if has_case_of(old all, other, answers, now) { has_case_of(all, other, answers, now) }
  }

  claim every fact, cases in all {
    (not cases.is_empty() or (old all).get(fact)?.size == 0) and every case in cases {
      has_case(old all, fact, case)
        or (fact == question.fact and question.leaves(case, answers, now))
    }
  }

  all.get_or_insert(question.fact, []).push(question.undecided(answers, now))
}
