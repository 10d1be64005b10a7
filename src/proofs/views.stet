// Why each question on a form can apply, given those above it. None of this is compiled.
part of views

proof fn shown_are_reachable(questions: [FormQuestion], file: CaseFile) {
  require are_questions_of(questions, file)
  require every fact, _ in file.form.questions {
    not file.shows(fact) or any question in questions { question.fact == fact }
  }

  claim if file.can_be_filled_in() { are_reachable(questions) }

  prove every facts: Set<Text> {
    if not leads_on(facts, questions) { file.ends_with(facts) }
  } by {
    prove every fact: Text {
      every filled: Map<Text, Text> {
        if file.asks(fact, filled) and names_only(filled, facts) { facts.has(fact) }
      }
    } by {
      case_file.asked_is_shown(file, fact, filled)
      prove every case: Conditions {
        if includes(filled, case) { names_only(case, facts) }
      }
    }
  }
}
