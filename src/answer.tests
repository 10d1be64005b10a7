fn saying(value: Str, expires_at: Moment? = none) -> Map<Text, Statement> {
  Map.of_pairs([("damp", Statement { value, expires_at })])
}

test "an answer's version goes up only when its value changes" {
  var answers = Answers()
  for (value, version) in [("12", 1), ("12", 1), ("15", 2), ("12", 3)] {
    record(edit answers, saying(value))
    expect answers["damp"].value == value and answers["damp"].version == version
  }
}

test "an answer is valid until the moment that it expires, and can be renewed" {
  var answers = Answers()
  end = Moment.epoch() + 1h
  record(edit answers, saying("12", end))
  expect answers["damp"].is_valid(end - 1ms) and not answers["damp"].is_valid(end)

  record(edit answers, saying("12", end + 1h))
  expect answers["damp"].is_valid(end) and answers["damp"].version == 1
}
