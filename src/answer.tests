fn saying(value: Str, expires_at: Moment? = none) -> Map<Text, Statement> {
  Map.of_pairs([("damp", Statement { value, expires_at })])
}

test "an answer's version goes up only when its value changes" {
  var answers = Answers()
  for (value, version) in [("12", 1), ("12", 1), ("15", 2), ("12", 3)] {
    record(edit answers, saying(value), :this_claim)
    expect answers["damp"].value == value and answers["damp"].version == version
  }
}

test "an answer is valid until the moment that it expires, and can be renewed" {
  var answers = Answers()
  end = Moment.epoch() + 1h
  record(edit answers, saying("12", end), :this_claim)
  expect answers["damp"].is_valid(end - 1ms) and not answers["damp"].is_valid(end)

  record(edit answers, saying("12", end + 1h), :this_claim)
  expect answers["damp"].is_valid(end) and answers["damp"].version == 1
}

fn on_file(answer: Answer) -> Answers { Map.of_pairs([("damp", answer)]) }

test "anything more than sending an answer back counts as changing it" {
  given = Answer { value: "12", version: 1, expires_at: none }
  sent = Answer { ..given, standing: :sent_back(Map.of_pairs([("a", "Too low.")]), 0) }
  expect are_only_sent_back(on_file(given), on_file(sent))
  for (before, after) in [
    (on_file(sent), on_file(given)),
    (on_file(sent), on_file(Answer { ..given, standing: :confirmed })),
    (on_file(Answer { ..given, standing: :confirmed }), on_file(sent)),
    (on_file(given), on_file(Answer { ..sent, value: "15" })),
    (on_file(given), on_file(Answer { ..sent, value: none, note: "12" })),
    (on_file(given), on_file(Answer { ..sent, version: 2 })),
    (on_file(given), on_file(Answer { ..sent, expires_at: Moment.epoch() })),
    (on_file(given), Answers()),
    (Answers(), on_file(sent)),
  ] {
    expect not are_only_sent_back(before, after)
  }
}
