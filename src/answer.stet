// The answers that are on file for a claim.

// What the customer says about one fact, and when that stops being valid. If they can't answer, it
// has a note in place of a value, and so matches no choice.
pub data Statement { value: Text?, expires_at: Moment?, note: Text? = none }
  where (value is none) != (note is none)

// Why an answer was sent back, by specialty.
pub type SendBackReasons = Map<Text, Text> where not it.is_empty()

// What has become of an answer on one claim. `after_round` is how many rounds the claim had taken
// when the first of the reasons was given. It's `confirmed` once the customer has stood by it.
pub type Standing = unquestioned | sent_back(SendBackReasons, after_round: Int) | confirmed

// `version` starts at 1, and goes up each time that the value or the note changes.
pub data Answer {
  value: Text?,
  version: Int,
  expires_at: Moment?,
  note: Text? = none,
  standing: Standing = :unquestioned,
} where (value is none) != (note is none)

// By fact. An expired answer is kept, to tell whether the next one differs from it.
pub type Answers = Map<Text, Answer>

pub fn Answer.has_expired(self, now: Moment) -> Bool { @expires_at is some(end) and end <= now }

pub fn Answer.is_valid(self, now: Moment) -> Bool {
  claim result == not ((@expires_at is some(end) and end <= now) or @standing is :sent_back(_, _))

  not @has_expired(now) and @standing is not :sent_back(_, _)
}

pub spec fn Answer.reason_of(self, specialty: Str) -> Text? {
  if @standing is :sent_back(given, _) { given.get(specialty) } else { none }
}

// Why the answer about this fact has been sent back, which is empty if it hasn't.
pub fn reasons(answers: Answers, fact: Str) -> Map<Text, Text> {
  claim every specialty: Text {
    result.get(specialty) == answers.get(fact)?.reason_of(specialty)
  }

  claim result.is_empty() == not (answers.get(fact)?.standing is some(:sent_back(_, _)))

  if answers.get(fact) is some(answer) and answer.standing is :sent_back(given, _) {
    given
  } else {
    Map()
  }
}

pub fn valid_answer(answers: Answers, fact: Str, now: Moment) -> read Answer? {
  answer = try answers.get(fact)
  if answer.is_valid(now) { answer } else { none }
}

pub spec fn Answer.says(self, statement: Statement) -> Bool {
  @value == statement.value and @note == statement.note
}

// Which claim the customer replied on. A shared answer reaches their other claims too.
pub type RepliedOn = this_claim | another_claim

// Saying the same thing again renews an answer without changing its version. It stands by one that
// was sent back only if it's said on this claim, since no other shows the reasons.
fn revised(current: Answer?, statement: Statement, replied_on: RepliedOn) -> Answer {
  Statement { value, note, expires_at } = statement
  answer = current else return Answer { value, note, version: 1, expires_at }
  if answer.value == value and answer.note == note {
    stands_by = replied_on is :this_claim and answer.standing is :sent_back(_, _)
    Answer { ..answer, expires_at, standing: if stands_by { :confirmed } else { answer.standing } }
  } else {
    Answer { value, note, version: answer.version + 1, expires_at, standing: :unquestioned }
  }
}

pub spec fn follows(
  earlier: Answer?,
  statement: Statement,
  replied_on: RepliedOn,
  after: Answer,
) -> Bool {
  after.says(statement) and after.expires_at == statement.expires_at and match earlier {
    none => after.version == 1 and after.standing is :unquestioned
    some(answer) => if answer.says(statement) {
      after.version == answer.version and match (answer.standing, replied_on) {
        (:unquestioned, _) => after.standing is :unquestioned
        (:sent_back(_, _), :another_claim) => after.standing == answer.standing
        (:sent_back(_, _), :this_claim) | (:confirmed, _) => after.standing is :confirmed
      }
    } else {
      after.version > answer.version and after.standing is :unquestioned
    }
  }
}

pub fn record(edit answers: Answers, statements: Map<Text, Statement>, replied_on: RepliedOn) {
  claim every fact, statement in statements {
    answers.get(fact) is some(after)
      and follows((old answers).get(fact), statement, replied_on, after)
  }

  claim every fact: Text {
    statements.has(fact) or answers.get(fact) == (old answers).get(fact)
  }

  for fact, statement in statements {
    answers[fact] = revised(answers.get(fact), statement, replied_on)
  }
}

// A specialist's reason for sending back one version of an answer. `question_at` is where it was in
// their list of questions.
pub data SendBack { version: Int, reason: Text, question_at: Int }

// By fact.
pub type SendBacks = Map<Text, SendBack>

// Whether it's the earlier answer, sent back with a reason that joins any others or replaces that
// specialty's own.
spec fn Answer.is_sent_back_from(
  self,
  earlier: Answer,
  specialty: Str,
  reason: Str,
  round_count: Int,
) -> Bool {
  identical(self, Answer { ..earlier, standing: @standing })
    and @standing is :sent_back(_, after_round)
    and after_round == (if earlier.standing is :sent_back(_, first) { first } else { round_count })
    and @reason_of(specialty) == reason
    and every other: Text {
      other == specialty or @reason_of(other) == earlier.reason_of(other)
    }
}

fn Answer.send_back(edit self, specialty: Str, reason: Str, round_count: Int) {
  claim @is_sent_back_from(old self, specialty, reason, round_count)

  @standing = if @standing is :sent_back(earlier, after_round) {
    var all: Map<Text, Text> = earlier
    all[specialty] = reason
    :sent_back(all, after_round)
  } else {
    :sent_back(Map.of_pairs([(specialty, reason)]), round_count)
  }
}

// Whether just these answers have been sent back.
pub spec fn are_sent_back(
  before: Answers,
  after: Answers,
  sent: SendBacks,
  specialty: Str,
  round_count: Int,
) -> Bool {
  opaque
  every fact: Text {
    match sent.get(fact) {
      none => identical(after.get(fact), before.get(fact))
      some(new) => before.get(fact) is some(earlier)
        and after.get(fact) is some(later)
        and later.is_sent_back_from(earlier, specialty, new.reason, round_count)
    }
  }
}

pub fn send_back(edit answers: Answers, sent: SendBacks, specialty: Str, round_count: Int) {
  require every fact, _ in sent { answers.has(fact) }
  claim are_sent_back(old answers, answers, sent, specialty, round_count)
  claim if sent.is_empty() { identical(answers, old answers) }

  for fact, new in sent { answers[fact].send_back(specialty, new.reason, round_count) }
}

// Whether the answers are as they were, except that some that weren't confirmed may have been sent
// back.
pub fn are_only_sent_back(before: Answers, after: Answers) -> Bool {
  after.all((fact, _) => before.has(fact)) and before.all((fact, earlier) => {
    later = after.get(fact) else return false
    later.value == earlier.value
      and later.note == earlier.note
      and later.version == earlier.version
      and later.expires_at == earlier.expires_at
      and (later.standing == earlier.standing
        or (later.standing is :sent_back(_, _) and earlier.standing is not :confirmed))
  })
}
