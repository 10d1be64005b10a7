// A claim's form: what the customer is shown, how the parked jobs' questions are gathered into it
// and released, and then the terms in which claims speak of it.
part of case_file

// The customer's form, as the cases in which it asks for each fact. It isn't stored, since `form`
// only records what's been sent. A case is here once for each question that needs it. Repeats
// change nothing and are slow to find, so they're left for the view that lists them to drop.
pub fn CaseFile.shown_cases(self) -> CasesByFact {
  claim every fact, _ in result { @form.is_sent(fact) }
  claim every fact: Text { result.has(fact) == @shows(fact) }
  claim every fact, cases in result { @asks_in(fact, cases) }
  claim every fact: Text {
    every filled: Map<Text, Text> { applies(result, fact, filled) == @asks(fact, filled) }
  }

  shown = cases_of(@jobs, @answers, @settled_at, question => @is_on_form(question))
  proof shown_are_asked(shown, @jobs, @form, @answers, @settled_at)
  shown
}

// Whether there are any of those cases. It stops at the first, since a list of claims asks this of
// each one.
fn CaseFile.has_form(self) -> Bool {
  claim result == not @shown_cases().is_empty()
  claim result == any fact, _ in @form.questions { @shows(fact) }

  @jobs.any((_, job) => job.status is :parked and job.questions.any(each => @is_on_form(each)))
}

fn CaseFile.is_on_form(self, question: Question) -> Bool {
  @form.shows(question, @answers, @settled_at)
}

// `shown` is what the customer saw before the change that led here.
fn update_form(
  edit form: Form,
  jobs: Jobs,
  shown: CasesByFact,
  answers: Answers,
  limit_seconds: Seconds,
  now: Moment,
) {
  proved require every _, job in jobs { is_self_contained(job.questions) }
  proved require every fact, _ in shown { form.is_sent(fact) }
  claim are_sent_shown(jobs, form, answers, now) and are_reachable_in_form(jobs, form, answers, now)
  claim has_all_awaited(form, jobs, answers, now)
  claim every _, stage in form.questions {
    if stage.waiting_since() is some(since) {
      has_ready_job(jobs) and now - since < Duration.from_seconds(limit_seconds)
    }
  }

  claim form.holds_back_only_more(old form, needed_cases(jobs, answers, now), shown, answers, now)
  claim is_within_release(jobs, form, answers, now)
  claim if form.rounds == old form.rounds {
    asks_no_more(form, old form, jobs, shown, answers, now)
  } else {
    form.rounds == old form.rounds + [round_of(jobs, form, now)]
      and (not has_ready_job(jobs) or has_overdue_question(old form, limit_seconds, now))
      and not (old form).may_ask_all(needed_cases(jobs, answers, now), shown, answers, now)
      and form.as_released.is_empty()
      and every _, stage in form.questions { stage is :sent }
  }

  gather_needs(edit form, jobs, shown, answers, now)
  limit = Duration.from_seconds(limit_seconds)
  if form.reason_to_release(has_ready_job(jobs), limit, now) is some(reason) {
    form.release(reason, now)
    proof released_are_shown(jobs, form, answers, now)
    proof released_are_reachable(jobs, form, needed_cases(jobs, answers, now), answers, now)
  }
}

fn gather_needs(edit form: Form, jobs: Jobs, shown: CasesByFact, answers: Answers, now: Moment) {
  proved require every _, job in jobs { is_self_contained(job.questions) }
  proved require every fact, _ in shown { form.is_sent(fact) }
  claim form.rounds == old form.rounds
  claim are_sent_shown(jobs, form, answers, now) and are_reachable_in_form(jobs, form, answers, now)
  claim has_all_awaited(form, jobs, answers, now)
  claim every fact: Text {
    form.questions.has(fact) == needed_cases(jobs, answers, now).has(fact)
  }

  claim form.holds_back_only_more(old form, needed_cases(jobs, answers, now), shown, answers, now)
  claim is_within_release(jobs, form, answers, now)
  claim asks_no_more(form, old form, jobs, shown, answers, now)
  claim if (old form).may_ask_all(needed_cases(jobs, answers, now), shown, answers, now) {
    every _, stage in form.questions { stage is :sent }
  }

  spec earlier = form
  needs = needed_cases(jobs, answers, now)
  kept = form.kept_cases(needs, shown, answers, now)
  proof kept_are_needed(earlier, needs, shown, kept, answers, now)
  form.note_changes(shown, kept)
  form.gather(needs, kept, answers, now)
  proof needs_are_whole(jobs, needs, answers, now)
  proof needs_are_reachable(jobs, needs, answers, now)
  proof needs_are_awaited(jobs, needs, answers, now)
  proof kept_are_shown(jobs, form, needs, kept, answers, now)
  proof kept_are_asked(jobs, form, needs, kept, answers, now)
  proof kept_are_reachable(jobs, form, needs, kept, answers, now)
  proof only_more_is_held_back(form, earlier, needs, shown, kept, answers, now)
  proof equal_cases_apply_alike(kept, shown)
  proof kept_were_asked(earlier, needs, shown, kept, answers, now)
}

spec fn has_all_awaited(form: Form, jobs: Jobs, answers: Answers, now: Moment) -> Bool {
  every fact: Text {
    form.questions.has(fact) == any _, job in jobs { job.waits_for(fact, answers, now) }
  }
}

// What holds between rounds: no wait restarts, the form asks for no more than was shown, and it
// still knows what it was released with.
spec fn asks_no_more(
  form: Form,
  earlier: Form,
  jobs: Jobs,
  shown: CasesByFact,
  answers: Answers,
  now: Moment,
) -> Bool {
  (every fact, stage in form.questions {
    stage.goes_on_from(earlier, fact, now) and (stage is :waiting(_) or earlier.is_sent(fact))
  })
    and (every fact: Text {
      every filled: Map<Text, Text> {
        if agrees(filled, answers, now) and is_asked(fact, filled, jobs, form, answers, now) {
          applies(shown, fact, filled)
        }
      }
    })
    and every fact: Text {
      every filled: Map<Text, Text> {
        if form.is_sent(fact) {
          (if form.as_released.has(fact) {
            applies(form.as_released, fact, filled)
          } else {
            is_asked(fact, filled, jobs, form, answers, now)
          })
            == if earlier.as_released.has(fact) {
              applies(earlier.as_released, fact, filled)
            } else {
              applies(shown, fact, filled)
            }
        }
      }
    }
}

// The cases in which the parked jobs need each fact.
fn needed_cases(jobs: Jobs, answers: Answers, now: Moment) -> CasesByFact {
  claim are_needs(result, jobs, answers, now)

  cases_of(jobs, answers, now, question => question.is_open(answers, now))
}

// Whether `needs` has a case for each parked job's open question, and nothing else.
spec fn are_needs(needs: CasesByFact, jobs: Jobs, answers: Answers, now: Moment) -> Bool {
  opaque
  (every fact, cases in needs {
    not cases.is_empty() and every case in cases {
      any _, job in jobs {
        job.status is :parked and any question in job.questions {
          question.fact == fact
            and question.is_open(answers, now)
            and question.leaves(case, answers, now)
        }
      }
    }
  })
    and every _, job in jobs {
      every question in job.questions {
        if job.status is :parked and question.is_open(answers, now) {
          has_case_of(needs, question, answers, now)
        }
      }
    }
}

spec fn has_case_of(all: CasesByFact, question: Question, answers: Answers, now: Moment) -> Bool {
  all.get(question.fact) is some(cases)
    and any case in cases { question.leaves(case, answers, now) }
}

// What the answers leave undecided of each parked job's questions that `is_included` picks.
fn cases_of(
  jobs: Jobs,
  answers: Answers,
  now: Moment,
  is_included: fn(Question) -> Bool,
) -> CasesByFact {
  claim every fact, cases in result {
    not cases.is_empty() and every case in cases {
      any _, job in jobs {
        job.status is :parked and any question in job.questions {
          question.fact == fact and is_included(question) and question.leaves(case, answers, now)
        }
      }
    }
  }

  claim every _, job in jobs {
    every question in job.questions {
      if job.status is :parked and is_included(question) {
        has_case_of(result, question, answers, now)
      }
    }
  }

  var all = CasesByFact()
  for _, job in jobs {
    if job.status is not :parked { continue }
    spec earlier = all
    for at, question in job.questions {
      invariant every other: Question {
        if has_case_of(earlier, other, answers, now) { has_case_of(all, other, answers, now) }
      }

      invariant every done in job.questions[..at] {
        if is_included(done) { has_case_of(all, done, answers, now) }
      }

      if is_included(question) { add_case(edit all, question, answers, now) }
    }
  }

  all
}

fn add_case(edit all: CasesByFact, question: Question, answers: Answers, now: Moment) {
  claim has_case_of(all, question, answers, now)
  claim every other: Question {
    if has_case_of(old all, other, answers, now) { has_case_of(all, other, answers, now) }
  }

  claim every fact, cases in all {
    (not cases.is_empty() or (old all).get(fact)?.size == 0) and every case in cases {
      has_case(old all, fact, case)
        or (fact == question.fact and question.leaves(case, answers, now))
    }
  }

  all.get_or_insert(question.fact, []).push(question.undecided(answers, now))
}

spec fn round_of(jobs: Jobs, form: Form, now: Moment) -> Round {
  Round {
    released_at: now,
    reason: if has_ready_job(jobs) { :waiting_limit } else { :all_examined },
    question_count: form.questions.size,
  }
}

// From here on, `filled` is one way of filling in the form, as the choice that's made for each
// fact.

// Whether a parked job would still need this fact, in a case that has been sent, if the customer
// filled in their form like this.
pub spec fn CaseFile.asks(self, fact: Str, filled: Map<Text, Text>) -> Bool {
  is_asked(fact, filled, @jobs, @form, @answers, @settled_at)
}

// Whether the form asks for the fact in just these cases, which name only what's on the form.
pub spec fn CaseFile.asks_in(self, fact: Str, cases: [Conditions]) -> Bool {
  @form.is_sent(fact)
    and not cases.is_empty()
    and (every case in cases {
      every parent, _ in case { @form.is_sent(parent) }
    })
    and every filled: Map<Text, Text> {
      (any case in cases { includes(filled, case) }) == @asks(fact, filled)
    }
}

spec fn is_asked(
  fact: Str,
  filled: Map<Text, Text>,
  jobs: Jobs,
  form: Form,
  answers: Answers,
  now: Moment,
) -> Bool {
  opaque
  any _, job in jobs {
    job.status is :parked and any question in job.questions {
      question.fact == fact
        and question.is_open(answers, now)
        and form.has_sent(fact, question.only_if, answers, now)
        and meets(question.only_if, filled, form, answers, now)
    }
  }
}

// Whether each condition is met by a valid answer, or else by how the form is filled in.
spec fn meets(
  conditions: Conditions,
  filled: Map<Text, Text>,
  form: Form,
  answers: Answers,
  now: Moment,
) -> Bool {
  every fact, choice in conditions {
    if answers.get(fact) is some(given) and given.is_valid(now) {
      given.value == choice
    } else {
      form.is_sent(fact) and filled.get(fact) == choice
    }
  }
}

// Whether `filled` has each answer that's on file and valid.
spec fn agrees(filled: Map<Text, Text>, answers: Answers, now: Moment) -> Bool {
  opaque
  every fact, given in answers {
    if given.is_valid(now) { filled.get(fact) == given.value }
  }
}

// Whether one of the fact's cases is met when the form is filled in like this.
spec fn applies(all: CasesByFact, fact: Str, filled: Map<Text, Text>) -> Bool {
  opaque
  all.get(fact) is some(cases) and any case in cases { includes(filled, case) }
}

// Whether the customer sees a question about this fact.
pub spec fn CaseFile.shows(self, fact: Str) -> Bool {
  is_shown(fact, @jobs, @form, @answers, @settled_at)
}

spec fn is_shown(fact: Str, jobs: Jobs, form: Form, answers: Answers, now: Moment) -> Bool {
  any _, job in jobs { job.shows(fact, form, answers, now) }
}

pub spec fn CaseFile.shows_all_sent(self) -> Bool {
  are_sent_shown(@jobs, @form, @answers, @settled_at)
}

spec fn are_sent_shown(jobs: Jobs, form: Form, answers: Answers, now: Moment) -> Bool {
  every fact, stage in form.questions {
    stage is :waiting(_) or is_shown(fact, jobs, form, answers, now)
  }
}

spec fn CaseFile.asked_at_release(self, fact: Str, filled: Map<Text, Text>) -> Bool {
  if @form.as_released.has(fact) {
    applies(@form.as_released, fact, filled)
  } else {
    @asks(fact, filled)
  }
}

spec fn CaseFile.keeps_to_release(self) -> Bool {
  is_within_release(@jobs, @form, @answers, @settled_at)
}

// Whether the form asks for no more than it was released with, going by the answers given since.
spec fn is_within_release(jobs: Jobs, form: Form, answers: Answers, now: Moment) -> Bool {
  opaque
  every fact, _ in form.as_released {
    every filled: Map<Text, Text> {
      if agrees_since_release(filled, answers, form.rounds)
          and agrees(filled, answers, now)
          and is_asked(fact, filled, jobs, form, answers, now) {
        applies(form.as_released, fact, filled)
      }
    }
  }
}

// Whether `filled` has each answer that says how the last round's form was filled in.
spec fn agrees_since_release(filled: Map<Text, Text>, answers: Answers, rounds: [Round]) -> Bool {
  opaque
  every fact, given in answers {
    if fills_in_last(rounds, given) { filled.get(fact) == given.value }
  }
}

// reachability.stet explains these terms.
spec fn is_dead_end_in_form(
  facts: Set<Text>,
  jobs: Jobs,
  form: Form,
  answers: Answers,
  now: Moment,
) -> Bool {
  every fact: Text {
    every filled: Map<Text, Text> {
      if names_only(filled, facts) and is_asked(fact, filled, jobs, form, answers, now) {
        facts.has(fact)
      }
    }
  }
}

spec fn are_reachable_in_form(jobs: Jobs, form: Form, answers: Answers, now: Moment) -> Bool {
  opaque
  every facts: Set<Text> {
    if is_dead_end_in_form(facts, jobs, form, answers, now) {
      every fact: Text { facts.has(fact) or not form.is_sent(fact) }
    }
  }
}

pub spec fn CaseFile.is_dead_end_in_form(self, facts: Set<Text>) -> Bool {
  is_dead_end_in_form(facts, @jobs, @form, @answers, @settled_at)
}

pub spec fn CaseFile.are_reachable_in_form(self) -> Bool {
  are_reachable_in_form(@jobs, @form, @answers, @settled_at)
}
