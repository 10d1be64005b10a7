// Why the customer sees every question that counts as sent. None of this is compiled.
part of case_file

// If a question is open, so is the one about each fact that it still hangs on.
proof fn parents_are_open(job: Job, question: Question, answers: Answers, now: Moment) {
  require question.is_open(answers, now)
  require every fact, _ in question.only_if {
    any parent in job.questions {
      parent.fact == fact and includes(question.only_if, parent.only_if)
    }
  }

  claim every fact, _ in question.only_if {
    (answers.get(fact) is some(given) and given.is_valid(now)) or any parent in job.questions {
      parent.fact == fact
        and parent.is_open(answers, now)
        and includes(question.only_if, parent.only_if)
    }
  }
}

proof fn released_are_shown(jobs: Jobs, form: Form, answers: Answers, now: Moment) {
  require every _, job in jobs { is_self_contained(job.questions) }
  require every fact: Text {
    form.questions.get(fact)
      == if (any _, job in jobs { job.waits_for(fact, answers, now) }) {
        some(Stage.sent)
      } else {
        none
      }
  }

  claim are_sent_shown(jobs, form, answers, now)

  prove every _, job in jobs {
    every question in job.questions {
      if job.status is :parked and question.is_open(answers, now) {
        form.shows(question, answers, now)
      }
    }
  } by {
    parents_are_open(job, question, answers, now)
  }
}

// Withdrawing the questions that aren't shown hides no others, since a shown one's parents are
// shown.
proof fn kept_are_shown(jobs: Jobs, before: Form, after: Form, answers: Answers, now: Moment) {
  require every _, job in jobs { is_self_contained(job.questions) }
  require every fact: Text {
    after.is_sent(fact) == is_shown(fact, jobs, before, answers, now)
  }

  claim are_sent_shown(jobs, after, answers, now)

  prove every _, job in jobs {
    every question in job.questions {
      if job.status is :parked and before.shows(question, answers, now) {
        after.shows(question, answers, now)
      }
    }
  } by {
    parents_are_open(job, question, answers, now)
    prove job.shows(question.fact, before, answers, now)
    prove every fact, _ in question.only_if {
      (answers.get(fact) is some(given) and given.is_valid(now))
        or job.shows(fact, before, answers, now)
    }
  }
}

// Whether `case` is what the answers on file leave undecided of a question's conditions.
spec fn CaseFile.is_left_of(self, case: Conditions, question: Question) -> Bool {
  every fact: Text {
    case.get(fact)
      == if @answers.get(fact) is some(given) and given.is_valid(@settled_at) {
        none
      } else {
        question.only_if.get(fact)
      }
  }
}

spec fn CaseFile.is_case(self, case: Conditions, fact: Str) -> Bool {
  any _, job in @jobs {
    job.status is :parked and any question in job.questions {
      question.fact == fact
        and @form.shows(question, @answers, @settled_at)
        and @is_left_of(case, question)
    }
  }
}

spec fn CaseFile.has_cases(self, cases: [Conditions], fact: Str, questions: [Question]) -> Bool {
  every question in questions {
    if question.fact == fact and @form.shows(question, @answers, @settled_at) {
      any case in cases { @is_left_of(case, question) }
    }
  }
}

proof fn cases_match_needs(file: CaseFile, fact: Str, cases: [Conditions]) {
  require file.form.is_sent(fact)
  require every case in cases { file.is_case(case, fact) }
  require every _, job in file.jobs {
    job.status is not :parked or file.has_cases(cases, fact, job.questions)
  }

  claim cases.is_empty() == not file.shows(fact)
  claim every case in cases {
    every parent, _ in case { file.form.is_sent(parent) }
  }

  claim every filled: Map<Text, Text> {
    (any case in cases { includes(filled, case) }) == file.needs(fact, filled)
  }

  prove cases.is_empty() or file.is_case(cases[0], fact)
  prove every filled: Map<Text, Text> {
    (any case in cases { includes(filled, case) }) == file.needs(fact, filled)
  } by {
    prove every question: Question {
      if file.form.is_sent(question.fact)
          and question.is_open(file.answers, file.settled_at)
          and file.meets(question.only_if, filled) {
        file.form.shows(question, file.answers, file.settled_at)
      }
    }

    prove every case in cases {
      every question: Question {
        if file.form.shows(question, file.answers, file.settled_at)
            and file.is_left_of(case, question) {
          includes(filled, case) == file.meets(question.only_if, filled)
        }
      }
    } by {
      case_is_met(file, case, question, filled)
    }
  }
}

proof fn case_is_met(
  file: CaseFile,
  case: Conditions,
  question: Question,
  filled: Map<Text, Text>,
) {
  require file.form.shows(question, file.answers, file.settled_at), file.is_left_of(case, question)
  claim includes(filled, case) == file.meets(question.only_if, filled)
}
