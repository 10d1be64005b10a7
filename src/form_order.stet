// The order in which a form lists its questions, so that the customer can work down it.
import ./question { Conditions, names_only }
import ./views { FormQuestion }

// Puts each follow-up after the questions that decide it, and otherwise keeps their order.
pub fn in_order(questions: [FormQuestion]) -> List<FormQuestion> {
  claim is_permutation(result, questions) and are_in_order(result)
  claim if are_distinct(questions) and are_reachable_in_list(questions) {
    every at in 0..result.size { may_follow(result[at], result[..at]) }
  }

  var remaining = copy questions, placed = List<FormQuestion>(), facts = Set<Text>()
  while not remaining.is_empty() {
    invariant is_permutation(placed + remaining, questions)
    invariant every fact: Text {
      facts.has(fact) == any question in placed { question.fact == fact }
    }

    invariant are_in_order(placed)
    invariant if are_distinct(questions) and are_reachable_in_list(questions) {
      every at in 0..placed.size { may_follow(placed[at], placed[..at]) }
    }

    invariant every at in 0..placed.size {
      every later in remaining { may_precede(placed[at], later, placed[..at]) }
    }

    pick = next_to_place(remaining, facts)
    prove every case: Conditions { names_only(case, facts) == is_about(case, placed) }

    // These keep the proof quick, by taking the two ways to get a place one at a time.
    prove every later in remaining {
      if is_decided_by(later, placed) { is_decided_by(remaining[pick], placed) }
    }

    prove every later in remaining {
      if may_follow(later, placed) { may_follow(remaining[pick], placed) }
    }

    next = remaining.remove(pick)
    facts.add(next.fact)
    placed.push(next)
  }

  placed
}

// Where questions name each other, one has to come before a question that it names. Only a form
// that an earlier release saved can be left with none that may come next.
fn next_to_place(remaining: [FormQuestion], placed: Set<Text>) -> Int {
  remaining.find_where(question => question.only_if.all(case => names_only(case, placed)))
    else remaining.find_where(question => question.only_if.any(case => names_only(case, placed)))
    else 0
}

// Whether the customer can work down the form. Each place goes to a question that those above it
// decide, if any such is left, and failing that, to one that those above it can make apply.
pub spec fn are_in_order(questions: [FormQuestion]) -> Bool {
  every at in 0..questions.size {
    every later in questions[at..] { may_precede(questions[at], later, questions[..at]) }
  }
}

spec fn may_precede(question: FormQuestion, later: FormQuestion, above: [FormQuestion]) -> Bool {
  (if is_decided_by(later, above) { is_decided_by(question, above) })
    and if may_follow(later, above) { may_follow(question, above) }
}

// Whether the answers above it say if it applies.
spec fn is_decided_by(question: FormQuestion, above: [FormQuestion]) -> Bool {
  every case in question.only_if { is_about(case, above) }
}

// Whether the answers above it can be enough to make it apply.
pub spec fn may_follow(question: FormQuestion, above: [FormQuestion]) -> Bool {
  question.only_if.is_empty() or any case in question.only_if { is_about(case, above) }
}

spec fn is_about(case: Conditions, questions: [FormQuestion]) -> Bool {
  every parent, _ in case {
    any question in questions { question.fact == parent }
  }
}

// Whether the first question always applies, and each other has a case that names only those above.
// That's how reachable questions look once they're in order.
pub spec fn can_each_apply(questions: [FormQuestion]) -> Bool {
  questions.size > 0
    and questions[0].only_if.is_empty()
    and every at in 0..questions.size { may_follow(questions[at], questions[..at]) }
}

pub spec fn are_distinct(questions: [FormQuestion]) -> Bool {
  opaque
  every j in 0..questions.size {
    every i in 0..j { questions[i].fact != questions[j].fact }
  }
}

// reachability.stet explains these terms.
pub spec fn is_dead_end_in_list(facts: Set<Text>, questions: [FormQuestion]) -> Bool {
  every question in questions {
    if question.only_if.is_empty() or any case in question.only_if { names_only(case, facts) } {
      facts.has(question.fact)
    }
  }
}

pub spec fn are_reachable_in_list(questions: [FormQuestion]) -> Bool {
  opaque
  every facts: Set<Text> {
    if is_dead_end_in_list(facts, questions) {
      every question in questions { facts.has(question.fact) }
    }
  }
}
