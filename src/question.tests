import ./answer { Answer }

const now = Moment.epoch() + 1h

fn on_file(fact: Str, value: Str, expires_at: Moment? = none) -> Answers {
  Map.of_pairs([(fact, Answer { value, version: 1, expires_at })])
}

// Do you own the home? If not, is the landlord insured? If so, with whom?
fn chain() -> Questions {
  var questions = Questions()
  questions.add("owns_home", Map())
  questions.add("is_insured", Map.of_pairs([("owns_home", "no")]))
  questions.add("insurer", Map.of_pairs([("is_insured", "yes")]))
  questions
}

fn still_open(answers: Answers) -> Text {
  chain().items
    .filter(question => question.is_open(answers, now))
    .map(question => copy question.fact)
    .join(" ")
}

test "an answer drops the questions that it makes irrelevant, and their follow-ups" {
  expect still_open(Map()) == "owns_home is_insured insurer"
  expect still_open(on_file("owns_home", "no")) == "is_insured insurer"
  expect still_open(on_file("owns_home", "yes")) == ""
  expect still_open(on_file("is_insured", "no")) == "owns_home"
}

test "an expired answer drops nothing" {
  expect still_open(on_file("owns_home", "yes", now)) == "owns_home is_insured insurer"
}

test "a condition is about an earlier question, and has to be possible" {
  var questions = chain()
  expect questions.add("receipt", Map.of_pairs([("damp", "yes")])) fails :not_asked_earlier
  expect questions.add("receipt", Map.of_pairs([
    ("is_insured", "yes"),
    ("owns_home", "yes"),
  ])) fails :contradictory
}
