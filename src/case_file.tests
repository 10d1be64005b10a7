import ./question { Question }

// An earlier release could save this: `landlord` counts as sent, but hangs on a waiting question.
fn saved_with_a_hidden_question() -> CaseFile {
  questions: List<Question> = [
    Question { fact: "owns_home" },
    Question { fact: "landlord", only_if: Map.of_pairs([("owns_home", "no")]) },
  ]
  CaseFile {
    kind: "flood",
    description: "The kitchen flooded.",
    opened_at: Moment.epoch(),
    waiting_limit_seconds: 60,
    jobs: Map.of_pairs([
      ("plumbing", Job { brief: "Find the leak." }),
      ("building", Job { brief: "Price the repairs.", status: :parked, questions }),
    ]),
    form: Form {
      questions: Map.of_pairs([
        ("landlord", Stage.sent),
        ("owns_home", Stage.waiting(Moment.epoch())),
      ]),
    },
    settled_at: Moment.epoch(),
  }
}

test "a hidden question that an earlier release saved as sent goes back to waiting" {
  var file = saved_with_a_hidden_question()
  expect file.progress() is :in_review and file.asked_when("landlord").is_empty()

  file.catch_up(Moment.epoch() + 1s)
  expect file.form.questions["landlord"] == :waiting(Moment.epoch() + 1s)
}
