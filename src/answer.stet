// The answers that are on file for a claim.

// What the customer says about one fact, and when that stops being valid.
pub data Statement { value: Text, expires_at: Moment? }

// `version` starts at 1, and goes up each time that the value changes.
pub data Answer { value: Text, version: Int, expires_at: Moment? }

// By fact. An expired answer is kept, to tell whether the next one differs from it.
pub type Answers = Map<Text, Answer>

pub fn Answer.is_valid(self, now: Moment) -> Bool {
  claim result == not (@expires_at is some(end) and end <= now)

  if @expires_at is some(end) { now < end } else { true }
}

pub fn valid_value(answers: Answers, fact: Str, now: Moment) -> Str? {
  answer = try answers.get(fact)
  if answer.is_valid(now) { answer.value } else { none }
}

// Saying the same thing again renews an answer without changing its version.
fn revised(current: Answer?, statement: Statement) -> Answer {
  version = match current {
    none => 1
    some(answer) => if answer.value == statement.value {
      answer.version
    } else {
      answer.version + 1
    }
  }

  Answer { value: statement.value, version, expires_at: statement.expires_at }
}

spec fn follows(earlier: Answer?, statement: Statement, after: Answer) -> Bool {
  after.value == statement.value and after.expires_at == statement.expires_at and match earlier {
    none => after.version == 1
    some(answer) => if answer.value == statement.value {
      after.version == answer.version
    } else {
      after.version > answer.version
    }
  }
}

pub fn record(edit answers: Answers, statements: Map<Text, Statement>) {
  claim every fact, statement in statements {
    answers.get(fact) is some(after) and follows((old answers).get(fact), statement, after)
  }

  claim every fact: Text {
    statements.has(fact) or answers.get(fact) == (old answers).get(fact)
  }

  for fact, statement in statements { answers[fact] = revised(answers.get(fact), statement) }
}
