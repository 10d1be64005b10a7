// Why the cases that a form keeps can all be reached. None of this is compiled.
part of form

proof fn more_cases_reach_more(all: CasesByFact, part: CasesByFact) {
  require is_reachable(part), has_all_cases(all, part), every fact, _ in all { part.has(fact) }
  claim is_reachable(all)

  prove every facts: Set<Text> {
    if is_dead_end(facts, all) { is_dead_end(facts, part) }
  }
}

proof fn reached_are_reachable(kept: CasesByFact, all: CasesByFact, reached: Set<Text>) {
  require is_dead_end(reached, all), is_reached(reached, all)
  require every fact, cases in kept {
    not cases.is_empty()
      and every case in cases { has_case(all, fact, case) and names_only(case, reached) }
  }

  require every fact, cases in all {
    every case in cases {
      if names_only(case, reached) { has_case(kept, fact, case) }
    }
  }

  claim every fact: Text { kept.has(fact) == reached.has(fact) }
  claim is_reachable(kept)

  prove every fact, cases in kept { has_case(all, fact, cases[0]) and reached.has(fact) }
}
