// Why the customer sees every question that counts as sent. None of this is compiled.
part of case_file

// If a question is open, so is the one about each fact that it still hangs on.
proof fn parents_are_open(job: Job, question: Question, answers: Answers, now: Moment) {
  require question.is_open(answers, now)
  require every fact, _ in question.only_if {
    any parent in job.questions {
      parent.fact == fact and includes(question.only_if, parent.only_if)
    }
  }

  claim every fact, _ in question.only_if {
    (answers.get(fact) is some(given) and given.is_valid(now)) or any parent in job.questions {
      parent.fact == fact
        and parent.is_open(answers, now)
        and includes(question.only_if, parent.only_if)
    }
  }
}

proof fn released_are_shown(jobs: Jobs, form: Form, answers: Answers, now: Moment) {
  require every _, job in jobs { is_self_contained(job.questions) }
  require every fact: Text {
    form.questions.get(fact)
      == if (any _, job in jobs { job.waits_for(fact, answers, now) }) {
        some(Stage.sent)
      } else {
        none
      }
  }

  claim are_sent_shown(jobs, form, answers, now)

  prove every _, job in jobs {
    every question in job.questions {
      if job.status is :parked and question.is_open(answers, now) {
        form.shows(question, answers, now)
      }
    }
  } by {
    parents_are_open(job, question, answers, now)
    prove job.waits_for(question.fact, answers, now)
    prove every fact, _ in question.only_if {
      (answers.get(fact) is some(given) and given.is_valid(now))
        or job.waits_for(fact, answers, now)
    }
  }
}

// Withdrawing the questions that aren't shown hides no others, since a shown one's parents are
// shown.
proof fn kept_are_shown(jobs: Jobs, before: Form, after: Form, answers: Answers, now: Moment) {
  require every _, job in jobs { is_self_contained(job.questions) }
  require every fact: Text {
    after.is_sent(fact) == is_shown(fact, jobs, before, answers, now)
  }

  claim are_sent_shown(jobs, after, answers, now)

  prove every _, job in jobs {
    every question in job.questions {
      if job.status is :parked and before.shows(question, answers, now) {
        after.shows(question, answers, now)
      }
    }
  } by {
    parents_are_open(job, question, answers, now)
    prove job.shows(question.fact, before, answers, now)
    prove every fact, _ in question.only_if {
      (answers.get(fact) is some(given) and given.is_valid(now))
        or job.shows(fact, before, answers, now)
    }
  }
}
