// Every question on a form has to be reachable. It either always applies, or has a case that names
// only questions that are reachable themselves. Two that hang only on each other aren't.
//
// Claims say that by way of dead ends. A set of facts is a dead end if answering just those can't
// make any other question apply. All the questions are reachable if every dead end has them all.
//
// A form takes three shapes on its way to the customer, and each has that same pair of terms:
// - `is_dead_end_in_cases` and `are_reachable_in_cases`, here, for the cases that it's built from.
// - `is_dead_end_in_form` and `are_reachable_in_form`, in gathering.stet, for a claim that's saved.
// - `is_dead_end_in_list` and `are_reachable_in_list`, in form_order.stet, for the list that's
//   shown.
part of form

pub spec fn is_dead_end_in_cases(facts: Set<Text>, all: CasesByFact) -> Bool {
  every fact, cases in all {
    every case in cases {
      if names_only(case, facts) { facts.has(fact) }
    }
  }
}

pub spec fn are_reachable_in_cases(all: CasesByFact) -> Bool {
  opaque
  every facts: Set<Text> {
    if is_dead_end_in_cases(facts, all) {
      every fact, _ in all { facts.has(fact) }
    }
  }
}

// Leaves out each question that can't come to apply, along with the cases that hang on it.
fn reachable_cases(take all: CasesByFact) -> CasesByFact {
  proved require every _, cases in all { not cases.is_empty() }
  claim is_whole(result) and has_all_cases(old all, result) and are_reachable_in_cases(result)
  claim every fact, cases in old all {
    every case in cases {
      if hangs_only_on(result, case) { has_case(result, fact, case) }
    }
  }

  claim if are_reachable_in_cases(old all) {
    every fact, _ in old all { result.has(fact) }
  }

  reached = reachable_facts(all)

  // Usually nothing leaves, and this saves copying every case.
  if all.all((_, cases) => cases.all(case => names_only(case, reached))) { return all }

  kept = cases_where(all, (_, case) => names_only(case, reached))
  proof reached_are_reachable(kept, all, reached)
  kept
}

// The facts that always apply, and those that answering them can lead to.
fn reachable_facts(all: CasesByFact) -> Set<Text> {
  claim is_dead_end_in_cases(result, all) and is_reached(result, all)

  var reached = Set<Text>(), has_grown = true
  while has_grown {
    invariant is_reached(reached, all)
    invariant has_grown or is_dead_end_in_cases(reached, all)

    has_grown = false
    for fact, cases in all {
      invariant is_reached(reached, all)
      invariant has_grown or every key, seen in all {
        _rest.has(key) or reached.has(key) or every case in seen { not names_only(case, reached) }
      }

      if not reached.has(fact) and cases.any(case => names_only(case, reached)) {
        reached.add(fact)
        has_grown = true
      }
    }
  }

  reached
}

// Whether the cases that name only these facts are enough to reach them all.
spec fn is_reached(reached: Set<Text>, all: CasesByFact) -> Bool {
  (every fact in reached {
    all.get(fact) is some(cases) and any case in cases { names_only(case, reached) }
  })
    and every facts: Set<Text> {
      (every fact in reached { facts.has(fact) }) or any fact, cases in all {
        not facts.has(fact)
          and any case in cases { names_only(case, facts) and names_only(case, reached) }
      }
    }
}

pub spec fn has_all_cases(all: CasesByFact, part: CasesByFact) -> Bool {
  every fact, cases in part {
    every case in cases { has_case(all, fact, case) }
  }
}
