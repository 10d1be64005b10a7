// Why each question on a form can apply, given those above it. None of this is compiled.
part of views

proof fn shown_are_reachable(questions: [FormQuestion], file: CaseFile) {
  require are_questions_of(questions, file)
  require every fact, _ in file.form.questions {
    not file.shows(fact) or any question in questions { question.fact == fact }
  }

  claim are_distinct(questions)
  claim if file.are_reachable_in_form() { are_reachable_in_list(questions) }

  prove every facts: Set<Text> {
    if is_dead_end_in_list(facts, questions) { file.is_dead_end_in_form(facts) }
  } by {
    prove every fact: Text {
      every filled: Map<Text, Text> {
        if file.asks(fact, filled) and names_only(filled, facts) { facts.has(fact) }
      }
    } by {
      case_file.asked_is_shown(file, fact, filled)
      prove every case: Conditions {
        if includes(filled, case) { names_only(case, facts) }
      }
    }
  }
}
