// Why the customer sees every question that counts as sent, and between rounds is asked for no
// more. None of this is compiled.
part of case_file

// If a question is open, so is the one about each fact that it still hangs on.
proof fn parents_are_open(job: Job, question: Question, answers: Answers, now: Moment) {
  require question.is_open(answers, now)
  require every fact, _ in question.only_if {
    any parent in job.questions {
      parent.fact == fact and includes(question.only_if, parent.only_if)
    }
  }

  claim every fact, _ in question.only_if {
    (answers.get(fact) is some(given) and given.is_valid(now)) or any parent in job.questions {
      parent.fact == fact
        and parent.is_open(answers, now)
        and includes(question.only_if, parent.only_if)
    }
  }
}

proof fn released_are_shown(jobs: Jobs, form: Form, answers: Answers, now: Moment) {
  require every _, job in jobs { is_self_contained(job.questions) }
  require has_all_awaited(form, jobs, answers, now)
  require every _, stage in form.questions { stage is :sent }

  claim are_sent_shown(jobs, form, answers, now)

  prove every _, job in jobs {
    every question in job.questions {
      if job.status is :parked and question.is_open(answers, now) {
        form.shows(question, answers, now)
      }
    }
  } by {
    parents_are_open(job, question, answers, now)
  }
}

// Whether the form's stages are those that `Form.gather` gives it, for some of the jobs' needs.
spec fn is_gathered(
  form: Form,
  needs: CasesByFact,
  kept: CasesByFact,
  answers: Answers,
  now: Moment,
) -> Bool {
  is_whole(kept)
    and (every fact, cases in kept {
      every case in cases { has_case(needs, fact, case) }
    })
    and (every fact: Text { form.questions.has(fact) == needs.has(fact) })
    and every fact, stage in form.questions {
      needs.get(fact) is some(needed) and stage.is_for(fact, needed, kept, answers, now)
    }
}

proof fn kept_case_is_shown(
  form: Form,
  needs: CasesByFact,
  kept: CasesByFact,
  question: Question,
  case: Conditions,
  answers: Answers,
  now: Moment,
) {
  require is_gathered(form, needs, kept, answers, now), has_case(kept, question.fact, case)
  require question.is_open(answers, now), question.leaves(case, answers, now)
  claim form.shows(question, answers, now)

  prove every fact: Text { form.is_sent(fact) == kept.has(fact) }
  prove is_implied(case, question.only_if, answers, now)
  prove covers(kept[question.fact], question.only_if, answers, now)
}

// Each kept case comes from a parked job's question, which the customer is then shown.
proof fn kept_are_shown(
  jobs: Jobs,
  form: Form,
  needs: CasesByFact,
  kept: CasesByFact,
  answers: Answers,
  now: Moment,
) {
  require are_needs(needs, jobs, answers, now), is_gathered(form, needs, kept, answers, now)
  claim are_sent_shown(jobs, form, answers, now)

  prove every fact, cases in kept { is_shown(fact, jobs, form, answers, now) } by {
    spec case = cases[0]
    prove every question: Question {
      if question.fact == fact
          and question.is_open(answers, now)
          and question.leaves(case, answers, now) {
        form.shows(question, answers, now)
      }
    } by {
      kept_case_is_shown(form, needs, kept, question, case, answers, now)
    }
  }
}

spec fn is_case(
  case: Conditions,
  fact: Str,
  jobs: Jobs,
  form: Form,
  answers: Answers,
  now: Moment,
) -> Bool {
  any _, job in jobs {
    job.status is :parked and any question in job.questions {
      question.fact == fact
        and form.shows(question, answers, now)
        and question.leaves(case, answers, now)
    }
  }
}

proof fn shown_are_asked(
  shown: CasesByFact,
  jobs: Jobs,
  form: Form,
  answers: Answers,
  now: Moment,
) {
  require every fact, cases in shown {
    every case in cases { is_case(case, fact, jobs, form, answers, now) }
  }

  require every _, job in jobs {
    every question in job.questions {
      if job.status is :parked and form.shows(question, answers, now) {
        has_case_of(shown, question, answers, now)
      }
    }
  }

  claim every fact: Text {
    every filled: Map<Text, Text> {
      applies(shown, fact, filled) == is_asked(fact, filled, jobs, form, answers, now)
    }
  } by {
    prove every case: Conditions {
      every question: Question {
        if form.shows(question, answers, now) and question.leaves(case, answers, now) {
          includes(filled, case) == meets(question.only_if, filled, form, answers, now)
        }
      }
    }
  }
}

pub proof fn asked_is_shown(file: CaseFile, fact: Str, filled: Map<Text, Text>) {
  claim if file.asks(fact, filled) { file.shows(fact) and file.form.questions.has(fact) }
}

proof fn needs_are_awaited(jobs: Jobs, needs: CasesByFact, answers: Answers, now: Moment) {
  require are_needs(needs, jobs, answers, now)
  claim every fact: Text {
    needs.has(fact) == any _, job in jobs { job.waits_for(fact, answers, now) }
  }
}

proof fn needs_are_whole(jobs: Jobs, needs: CasesByFact, answers: Answers, now: Moment) {
  require every _, job in jobs { is_self_contained(job.questions) }
  require are_needs(needs, jobs, answers, now)
  claim is_whole(needs)

  prove every _, job in jobs {
    every question in job.questions {
      every case: Conditions {
        if job.status is :parked
            and question.is_open(answers, now)
            and question.leaves(case, answers, now) {
          hangs_only_on(needs, case)
        }
      }
    }
  } by {
    parents_are_open(job, question, answers, now)
  }
}

// Working down a job's list reaches each of its open questions, since they hang on earlier ones.
proof fn first_are_reached(
  questions: [Question],
  count: Int,
  needs: CasesByFact,
  facts: Set<Text>,
  answers: Answers,
  now: Moment,
) {
  require is_self_contained(questions),
    0 <= count <= questions.size,
    is_dead_end_in_cases(facts, needs)
  require every question in questions {
    if question.is_open(answers, now) { has_case_of(needs, question, answers, now) }
  }

  claim every at in 0..count {
    if questions[at].is_open(answers, now) { facts.has(questions[at].fact) }
  }

  if count > 0 {
    first_are_reached(questions, count - 1, needs, facts, answers, now)
    spec last = questions[count - 1]
    prove every case: Conditions {
      if last.is_open(answers, now) and last.leaves(case, answers, now) { names_only(case, facts) }
    } by {
      prove every parent in questions[..count - 1] {
        if includes(last.only_if, parent.only_if) and case.has(parent.fact) {
          parent.is_open(answers, now)
        }
      }
    }
  }
}

proof fn needs_are_reachable(jobs: Jobs, needs: CasesByFact, answers: Answers, now: Moment) {
  require every _, job in jobs { is_self_contained(job.questions) }
  require are_needs(needs, jobs, answers, now)
  claim are_reachable_in_cases(needs)

  prove every facts: Set<Text> {
    every _, job in jobs {
      if is_dead_end_in_cases(facts, needs) and job.status is :parked {
        every question in job.questions {
          if question.is_open(answers, now) { facts.has(question.fact) }
        }
      }
    }
  } by {
    first_are_reached(job.questions, job.questions.size, needs, facts, answers, now)
  }
}

proof fn kept_are_reachable(
  jobs: Jobs,
  form: Form,
  needs: CasesByFact,
  kept: CasesByFact,
  answers: Answers,
  now: Moment,
) {
  require are_needs(needs, jobs, answers, now), is_gathered(form, needs, kept, answers, now)
  require are_reachable_in_cases(kept)
  claim are_reachable_in_form(jobs, form, answers, now)

  kept_are_asked(jobs, form, needs, kept, answers, now)
  prove every fact, cases in kept {
    every case in cases {
      applies(kept, fact, case) and is_asked(fact, case, jobs, form, answers, now)
    }
  }
}

// A form that has just been released keeps every need.
proof fn released_are_reachable(
  jobs: Jobs,
  form: Form,
  needs: CasesByFact,
  answers: Answers,
  now: Moment,
) {
  require every _, job in jobs { is_self_contained(job.questions) }
  require are_needs(needs, jobs, answers, now), has_all_awaited(form, jobs, answers, now)
  require every _, stage in form.questions { stage is :sent }
  claim are_reachable_in_form(jobs, form, answers, now)

  needs_are_whole(jobs, needs, answers, now)
  needs_are_reachable(jobs, needs, answers, now)

  kept_are_reachable(jobs, form, needs, needs, answers, now)
}

proof fn kept_are_needed(
  earlier: Form,
  needs: CasesByFact,
  shown: CasesByFact,
  kept: CasesByFact,
  answers: Answers,
  now: Moment,
) {
  require earlier.keeps(kept, needs, shown, answers, now)
  claim is_whole(kept)
  claim every fact, _ in kept { needs.has(fact) and shown.has(fact) }
}

proof fn only_more_is_held_back(
  form: Form,
  earlier: Form,
  needs: CasesByFact,
  shown: CasesByFact,
  kept: CasesByFact,
  answers: Answers,
  now: Moment,
) {
  require earlier.keeps(kept, needs, shown, answers, now),
    is_gathered(form, needs, kept, answers, now),
    is_whole(needs)
  claim every fact: Text { form.is_sent(fact) == kept.has(fact) }
  claim form.holds_back_only_more(earlier, needs, shown, answers, now)
  claim if earlier.may_ask_all(needs, shown, answers, now)
      and every fact, _ in needs { kept.has(fact) } {
    every _, stage in form.questions { stage is :sent }
  }

  prove every fact: Text { form.is_sent(fact) == kept.has(fact) }

  prove every fact, cases in needs {
    form.questions.get(fact) is some(:sent)
      or any case in cases { not form.has_sent(fact, case, answers, now) }
  } by {
    prove kept.has(fact) or not form.has_sent(fact, cases[0], answers, now)
  }
}

// A case is kept only if the form asked for it before the change, and when it was released.
proof fn kept_were_asked(
  earlier: Form,
  needs: CasesByFact,
  shown: CasesByFact,
  kept: CasesByFact,
  answers: Answers,
  now: Moment,
) {
  require earlier.keeps(kept, needs, shown, answers, now)
  claim every fact: Text {
    every filled: Map<Text, Text> {
      if applies(kept, fact, filled) { was_asked(fact, filled, earlier, shown, answers, now) }
    }
  }

  prove every fact, cases in kept {
    every case in cases {
      every filled: Map<Text, Text> {
        if includes(filled, case) { was_asked(fact, filled, earlier, shown, answers, now) }
      }
    }
  } by {
    prove earlier.may_ask(shown, fact, case, answers, now)
  }
}

spec fn was_asked(
  fact: Str,
  filled: Map<Text, Text>,
  earlier: Form,
  shown: CasesByFact,
  answers: Answers,
  now: Moment,
) -> Bool {
  (if agrees(filled, answers, now) { applies(shown, fact, filled) })
    and if earlier.as_released.has(fact) and agrees_since_release(filled, answers, earlier.rounds) {
      applies(earlier.as_released, fact, filled)
    }
}

// The form asks for a fact just when one of the cases that were kept applies.
proof fn kept_are_asked(
  jobs: Jobs,
  form: Form,
  needs: CasesByFact,
  kept: CasesByFact,
  answers: Answers,
  now: Moment,
) {
  require are_needs(needs, jobs, answers, now), is_gathered(form, needs, kept, answers, now)
  claim every fact: Text {
    every filled: Map<Text, Text> {
      applies(kept, fact, filled) == is_asked(fact, filled, jobs, form, answers, now)
    }
  }

  prove every fact, cases in kept {
    every case in cases {
      every filled: Map<Text, Text> {
        if includes(filled, case) { is_asked(fact, filled, jobs, form, answers, now) }
      }
    }
  } by {
    prove has_case(kept, fact, case) and has_case(needs, fact, case)
    prove every question: Question {
      if question.fact == fact
          and question.is_open(answers, now)
          and question.leaves(case, answers, now) {
        form.has_sent(fact, question.only_if, answers, now)
          and meets(question.only_if, filled, form, answers, now)
      }
    } by {
      kept_case_is_shown(form, needs, kept, question, case, answers, now)
    }
  }

  prove every _, job in jobs {
    every question in job.questions {
      every filled: Map<Text, Text> {
        if job.status is :parked
            and question.is_open(answers, now)
            and form.has_sent(question.fact, question.only_if, answers, now)
            and meets(question.only_if, filled, form, answers, now) {
          applies(kept, question.fact, filled)
        }
      }
    }
  } by {
    sent_is_covered(form, needs, kept, question, answers, now)
    prove every case in kept[question.fact] {
      if is_implied(case, question.only_if, answers, now) { includes(filled, case) }
    } by {
      prove has_case(needs, question.fact, case)
    }
  }
}

proof fn sent_is_covered(
  form: Form,
  needs: CasesByFact,
  kept: CasesByFact,
  question: Question,
  answers: Answers,
  now: Moment,
) {
  require is_gathered(form, needs, kept, answers, now), has_case_of(needs, question, answers, now)
  require form.has_sent(question.fact, question.only_if, answers, now)
  claim kept.get(question.fact) is some(cases) and covers(cases, question.only_if, answers, now)
}

proof fn equal_cases_apply_alike(one: CasesByFact, other: CasesByFact) {
  claim every fact, cases in one {
    every filled: Map<Text, Text> {
      if other.get(fact) is some(same) and cases == same {
        applies(one, fact, filled) == applies(other, fact, filled)
      }
    }
  } by {
    prove every at in 0..cases.size {
      includes(filled, cases[at]) == includes(filled, other[fact][at])
    }
  }
}
