// What a specialist wants to know from the customer.
import ./answer { Answers }

pub data Question { fact: Text }

// Whether the customer still has to answer it.
pub fn Question.is_open(self, answers: Answers, now: Moment) -> Bool {
  answer.valid_value(answers, @fact, now) is none
}
