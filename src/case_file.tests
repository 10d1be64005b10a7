import ./catalog { Fact }
import ./job { Report }
import ./question { Question, Questions }
import ./state { State }
import ./views

// What an earlier release could save, when it didn't record the cases that `landlord` was sent for.
fn saved_with(owns_home: Stage) -> CaseFile {
  questions: List<Question> = [
    Question { fact: "owns_home" },
    Question { fact: "landlord", only_if: Map.of_pairs([("owns_home", "no")]) },
  ]
  CaseFile {
    kind: "flood",
    description: "The kitchen flooded.",
    opened_at: Moment.epoch(),
    waiting_limit_seconds: 60,
    jobs: Map.of_pairs([
      ("plumbing", Job { brief: "Find the leak." }),
      ("contents", Job { brief: "Value what was lost." }),
      ("building", Job { brief: "Price the repairs.", status: :parked, questions }),
    ]),
    form: Form {
      questions: Map.of_pairs([("landlord", Stage.sent), ("owns_home", owns_home)]),
      rounds: [Round { released_at: Moment.epoch(), reason: :waiting_limit, question_count: 2 }],
    },
    settled_at: Moment.epoch(),
  }
}

test "a hidden question that an earlier release saved as sent goes back to waiting" {
  var file = saved_with(:waiting(Moment.epoch()))
  expect file.progress() is :in_review and file.shown_cases().is_empty()

  file.catch_up(Moment.epoch() + 1s)
  expect file.form.questions["landlord"] == :waiting(Moment.epoch() + 1s)
}

test "a form that an earlier release saved is shown as it was, and asks for no more" {
  if_renting: List<Conditions> = [Map.of_pairs([("owns_home", "no")])]
  var file = saved_with(:sent)
  expect file.shown_cases()["landlord"] == if_renting

  var questions = Questions()
  questions.add("landlord", Map())
  now = Moment.epoch() + 1s
  file.take_job("plumbing", "sam", holder_has_specialty: false, now: now)
  file.examine_job(
    "plumbing",
    Report { specialist: "sam", used: Map(), outcome: :park(questions) },
    now,
  )
  expect file.shown_cases()["landlord"] == if_renting and file.form_due_at() == now + 60s
}

fn if_yes(fact: Str) -> Conditions { Map.of_pairs([(fact, "yes")]) }

fn parked_on(first: Str, follow_up: Str) -> Job {
  questions: List<Question> = [
    Question { fact: first },
    Question { fact: follow_up, only_if: if_yes(first) },
  ]
  Job { brief: "Look.", status: :parked, questions }
}

test "a form that an earlier release saved with nothing to answer is shown until it next changes" {
  var state = State {}
  for fact in ["reported", "repaired"] { state.facts.put(fact, Fact { prompt: "Is that so?" }) }

  saved_at = Moment.epoch()
  var file = CaseFile {
    ..saved_with(:sent),
    jobs: Map.of_pairs([
      ("b", parked_on("reported", "repaired")),
      ("c", parked_on("repaired", "reported")),
      ("d", Job { brief: "Look." }),
    ]),
    form: Form {
      questions: Map.of_pairs([
        ("reported", Stage.partly_sent(saved_at, [if_yes("repaired")])),
        ("repaired", Stage.partly_sent(saved_at, [if_yes("reported")])),
      ]),
      rounds: [Round { released_at: saved_at, reason: :waiting_limit, question_count: 2 }],
    },
  }

  shown = views.for_customer(state, "id", file, saved_at).form?.questions else []
  expect shown.map(question => copy question.fact) == ["reported", "repaired"]

  file.reply(Map(), :this_claim, saved_at + 1s)
  expect file.progress() is :in_review and file.form_due_at() == saved_at + 60s
}
