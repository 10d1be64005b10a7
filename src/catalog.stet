// What managers set up before any claim is made. Specialists can only ask for facts that are listed
// here, which is how two of their questions are known to be the same.
import json { Json }
import ./answer { Statement }

const name_characters = ascii_set("abcdefghijklmnopqrstuvwxyz0123456789_")

// There's one way to spell each name, so "Receipt" can't become a second "receipt".
pub type Name = Text
  where 1 <= it.size <= 64 and it.bytes.all(c => name_characters.has(c)),
    "must be 1 to 64 lower-case letters, digits or underscores"

pub type Prose = Text
  where it.size <= 2_000 and not it.is_blank(), "must be 1 to 2,000 bytes, and not blank"

// Up to a hundred years.
pub type Seconds = Int where 1 <= it <= 3_155_760_000

pub type Choices = List<Name> where it.size <= 50

pub data Fact {
  prompt: Prose,
  choices: Choices = [],               // If there are none, the answer is free text.
  valid_for_seconds: Seconds? = none,  // If it's none, an answer never expires.
  is_shared: Bool = false,             // Whether one answer serves all of a customer's claims.
}

pub Fact is Json

// Answers and questions that are already saved depend on these two fields, so they can't change.
pub fn Fact.may_become(self, new: Fact) -> Bool {
  new.choices == @choices and new.is_shared == @is_shared
}

pub fn Fact.has_choice(self, value: Str) -> Bool { @choices.any(choice => choice == value) }

// Returns none if the value is blank, is over 1,000 bytes or isn't one of the fact's choices.
pub fn Fact.statement(self, value: Str, now: Moment) -> Statement? {
  claim (result is not none)
    == (not value.is_blank()
      and value.size <= 1_000
      and (@choices.is_empty() or any choice in @choices { choice == value }))

  claim if result is some(statement) {
    statement.value == value and statement.note is none and @sets_expiry_of(statement, now)
  }

  if not is_answer_text(value) { return none }
  if not @choices.is_empty() and not @has_choice(value) { return none }
  Statement { value, expires_at: @expiry(now) }
}

// For a customer who can't answer. Returns none if the note is blank or is over 1,000 bytes.
pub fn Fact.note(self, note: Str, now: Moment) -> Statement? {
  claim (result is not none) == (not note.is_blank() and note.size <= 1_000)
  claim if result is some(statement) {
    statement.value is none and statement.note == note and @sets_expiry_of(statement, now)
  }

  if not is_answer_text(note) { return none }
  Statement { value: none, note, expires_at: @expiry(now) }
}

fn is_answer_text(text: Str) -> Bool { not text.is_blank() and text.size <= 1_000 }

fn Fact.expiry(self, now: Moment) -> Moment? {
  @valid_for_seconds.map(seconds => now + Duration.from_seconds(seconds))
}

spec fn Fact.sets_expiry_of(self, statement: Statement, now: Moment) -> Bool {
  match @valid_for_seconds {
    none => statement.expires_at is none
    some(seconds) => statement.expires_at == now + 1s * seconds
  }
}

// One of the jobs that a claim is split into. `brief` tells the specialist what to find out.
pub data PlannedJob { specialty: Name, brief: Prose }

pub type Plan = List<PlannedJob>
  where 1 <= it.size <= 20 and has_distinct_specialties(it),
    "must be 1 to 20 jobs, each of a different specialty"

fn has_distinct_specialties(jobs: [PlannedJob]) -> Bool {
  jobs.all(job => jobs.count(other => other.specialty == job.specialty) == 1)
}

// A kind of claim, such as a kitchen flood. A claim keeps the plan and the limit it was opened
// with.
pub data Kind { jobs: Plan, waiting_limit_seconds: Seconds }
pub Kind is Json

pub type Specialties = List<Name> where it.size <= 100
