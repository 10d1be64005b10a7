// The answers that are on file for a claim.

// What the customer says about one fact, and when that stops being valid. If they can't answer, it
// has a note in place of a value, and so matches no choice.
pub data Statement { value: Text?, expires_at: Moment?, note: Text? = none }
  where (value is none) != (note is none)

// `version` starts at 1, and goes up each time that the value or the note changes.
pub data Answer { value: Text?, version: Int, expires_at: Moment?, note: Text? = none }
  where (value is none) != (note is none)

// By fact. An expired answer is kept, to tell whether the next one differs from it.
pub type Answers = Map<Text, Answer>

pub fn Answer.is_valid(self, now: Moment) -> Bool {
  claim result == not (@expires_at is some(end) and end <= now)

  if @expires_at is some(end) { now < end } else { true }
}

pub fn valid_answer(answers: Answers, fact: Str, now: Moment) -> read Answer? {
  answer = try answers.get(fact)
  if answer.is_valid(now) { answer } else { none }
}

pub spec fn Answer.says(self, statement: Statement) -> Bool {
  @value == statement.value and @note == statement.note
}

// Saying the same thing again renews an answer without changing its version.
fn revised(current: Answer?, statement: Statement) -> Answer {
  Statement { value, note, expires_at } = statement
  answer = current else return Answer { value, note, version: 1, expires_at }
  if answer.value == value and answer.note == note {
    Answer { ..answer, expires_at }
  } else {
    Answer { value, note, version: answer.version + 1, expires_at }
  }
}

spec fn follows(earlier: Answer?, statement: Statement, after: Answer) -> Bool {
  after.says(statement) and after.expires_at == statement.expires_at and match earlier {
    none => after.version == 1
    some(answer) => if answer.says(statement) {
      after.version == answer.version
    } else {
      after.version > answer.version
    }
  }
}

pub fn record(edit answers: Answers, statements: Map<Text, Statement>) {
  claim every fact, statement in statements {
    answers.get(fact) is some(after) and follows((old answers).get(fact), statement, after)
  }

  claim every fact: Text {
    statements.has(fact) or answers.get(fact) == (old answers).get(fact)
  }

  for fact, statement in statements { answers[fact] = revised(answers.get(fact), statement) }
}
