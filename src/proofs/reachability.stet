// Why the cases that a form keeps can all be reached. None of this is compiled.
part of form

proof fn reached_are_reachable(kept: CasesByFact, all: CasesByFact, reached: Set<Text>) {
  require is_dead_end_in_cases(reached, all), is_reached(reached, all)
  require every fact, cases in kept {
    not cases.is_empty()
      and every case in cases { has_case(all, fact, case) and names_only(case, reached) }
  }

  require every fact, cases in all {
    every case in cases {
      if names_only(case, reached) { has_case(kept, fact, case) }
    }
  }

  claim every fact: Text { kept.has(fact) == reached.has(fact) }
  claim are_reachable_in_cases(kept)
}
