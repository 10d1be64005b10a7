// What a specialist wants to know from the customer.
import ./answer { Answers }

// The choice that each of these facts has to have.
pub type Conditions = Map<Text, Text>

pub data Question { fact: Text, only_if: Conditions = Map() }

// Whether the customer still has to answer it. An answer that has expired rules nothing out.
pub fn Question.is_open(self, answers: Answers, now: Moment) -> Bool {
  // A question is dropped for a valid answer to it, or for one that makes it irrelevant, and for
  // nothing else.
  claim result
    == not ((answers.get(@fact) is some(given) and given.is_valid(now))
      or any fact, choice in @only_if {
        answers.get(fact) is some(other) and other.is_valid(now) and other.value != choice
      })

  is_ruled_out = @only_if.any(
    (fact, choice) => answer.valid_value(answers, fact, now) is some(value) and value != choice
  )
  answer.valid_value(answers, @fact, now) is none and not is_ruled_out
}

// The conditions that the answers on file don't decide.
pub fn Question.undecided(self, answers: Answers, now: Moment) -> Conditions {
  @only_if.filter((fact, _) => answer.valid_value(answers, fact, now) is none)
}

pub type BadCondition = not_asked_earlier | contradictory

// Makes a question that comes after `earlier` in a job's list. Each condition has to be about one
// of those, so that the customer is asked whatever decides it. It inherits that question's
// conditions, so dropping a question drops its follow-ups too.
pub fn follow_up(earlier: [Question], fact: Str, conditions: Conditions) -> Question {
  var only_if = Conditions()
  for parent_fact, _ in conditions {
    parent = earlier.last_where(question => question.fact == parent_fact)
      else fail BadCondition.not_asked_earlier
    add_conditions(edit only_if, parent.only_if)
  }

  add_conditions(edit only_if, conditions)
  Question { fact, only_if }
}

fn add_conditions(edit all: Conditions, more: Conditions) {
  for fact, choice in more {
    if all.get_or_insert(fact, choice) != choice { fail BadCondition.contradictory }
  }
}
