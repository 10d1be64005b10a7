// What a specialist wants to know from the customer.
import ./answer { Answer, Answers, SendBack, SendBacks }

// The choice that each of these facts has to have.
pub type Conditions = Map<Text, Text>

// A fact is needed if all the conditions of any one of these are met.
pub type Cases = List<Conditions>

pub data Question { fact: Text, only_if: Conditions = Map() }

// Whether the customer still has to answer it. An answer that isn't valid rules nothing out.
pub fn Question.is_open(self, answers: Answers, now: Moment) -> Bool {
  // A question is dropped for a valid answer to it, or for one that makes it irrelevant, and for
  // nothing else.
  claim result
    == not ((answers.get(@fact) is some(given) and given.is_valid(now))
      or any fact, choice in @only_if {
        answers.get(fact) is some(other) and other.is_valid(now) and other.value != choice
      })

  is_ruled_out = @only_if.any(
    (fact, choice) => answer.valid_answer(answers, fact, now) is some(given)
      and given.value != choice
  )
  answer.valid_answer(answers, @fact, now) is none and not is_ruled_out
}

// Whether `case` is just the conditions that the answers on file don't decide.
pub spec fn Question.leaves(self, case: Conditions, answers: Answers, now: Moment) -> Bool {
  every fact: Text {
    case.get(fact)
      == if answers.get(fact) is some(given) and given.is_valid(now) {
        none
      } else {
        @only_if.get(fact)
      }
  }
}

pub fn Question.undecided(self, answers: Answers, now: Moment) -> Conditions {
  claim @leaves(result, answers, now)

  // Usually none is decided, and copying them is quicker than filtering.
  if @only_if.all((fact, _) => answer.valid_answer(answers, fact, now) is none) { return @only_if }
  @only_if.filter((fact, _) => answer.valid_answer(answers, fact, now) is none)
}

// Whether one of the cases applies whenever `only_if` does, given the answers on file.
pub fn covers(cases: [Conditions], only_if: Conditions, answers: Answers, now: Moment) -> Bool {
  claim result == any case in cases { is_implied(case, only_if, answers, now) }

  covers_given(cases, only_if, answers, given => given.is_valid(now))
}

// The same, given just the answers that `counts` picks.
pub fn covers_given(
  cases: [Conditions],
  only_if: Conditions,
  answers: Answers,
  counts: fn(Answer) -> Bool,
) -> Bool {
  claim result == any case in cases {
    every fact, choice in case {
      only_if.get(fact) == choice
        or (answers.get(fact) is some(given) and counts(given) and given.value == choice)
    }
  }

  cases.any(case => follows_from(case, only_if, answers, counts))
}

pub spec fn is_implied(
  case: Conditions,
  only_if: Conditions,
  answers: Answers,
  now: Moment,
) -> Bool {
  every fact, choice in case {
    only_if.get(fact) == choice
      or (answers.get(fact) is some(given) and given.is_valid(now) and given.value == choice)
  }
}

fn follows_from(
  case: Conditions,
  only_if: Conditions,
  answers: Answers,
  counts: fn(Answer) -> Bool,
) -> Bool {
  claim result == every fact, choice in case {
    only_if.get(fact) == choice
      or (answers.get(fact) is some(given) and counts(given) and given.value == choice)
  }

  // Inherited conditions come first, so a difference is found soonest from the end.
  for at in reverse 0..case.size {
    fact = case.key_at(at)
    choice = case.value_at(at)
    if only_if.get(fact) != choice
        and not (answers.get(fact) is some(given) and counts(given) and given.value == choice) {
      return false
    }
  }

  true
}

pub fn names_only(case: Conditions, facts: Set<Text>) -> Bool {
  claim result == every parent, _ in case { facts.has(parent) }

  case.all((parent, _) => facts.has(parent))
}

pub type BadCondition = not_asked_earlier | contradictory

// Whether `all` has each of the conditions in `part`.
pub spec fn includes(all: Conditions, part: Conditions) -> Bool {
  every fact, choice in part { all.get(fact) == choice }
}

// Whether the list asks for each fact that a question hangs on, whenever that question may apply.
pub spec fn asks_for_parents(questions: [Question], only_if: Conditions) -> Bool {
  every fact, _ in only_if {
    any parent in questions { parent.fact == fact and includes(only_if, parent.only_if) }
  }
}

// Whether each question hangs only on earlier ones.
pub spec fn is_self_contained(questions: [Question]) -> Bool {
  every at in 0..questions.size { asks_for_parents(questions[..at], questions[at].only_if) }
}

// The questions that a job is parked with, and the answers that they send back.
pub type Questions {
  pub readonly items: List<Question> = [],
  pub readonly sent_back: SendBacks = Map(),
}
  claim is_self_contained(@items)
  claim every fact, _ in @sent_back {
    any question in @items { question.fact == fact and question.only_if.is_empty() }
  }

pub fn Questions.new() -> Questions { Questions {} }

// Each condition has to be about an earlier question, so that the customer is asked whatever
// decides it. The new one inherits that question's conditions, so dropping a question drops its
// follow-ups.
pub fn Questions.add(edit self, fact: Str, conditions: Conditions) {
  claim if conditions.is_empty() { succeeds }
  claim identical(@sent_back, old @sent_back)
  claim if succeeds {
    @items.size == old @items.size + 1
      and identical(@items[..@items.size - 1], (old @items)[..])
      and @items[@items.size - 1].fact == fact
      and is_inherited(@items[@items.size - 1].only_if, old @items, conditions)
  }

  only_if = with_inherited(@items, conditions)
  proof inherited_has_parents(only_if, @items, conditions)
  @items.push(Question { fact, only_if })
}

// Adds a question with no condition, which sends back the answer that's on file.
pub fn Questions.send_back(edit self, fact: Str, version: Int, reason: Str) {
  claim identical(@items, old @items + [Question { fact }])
  claim @sent_back.get(fact) is some(sent) and sent.version == version and sent.reason == reason
  claim every other: Text {
    other == fact or @sent_back.get(other) == (old @sent_back).get(other)
  }

  @sent_back[fact] = SendBack { version, reason, question_at: @items.size }
  @items.push(Question { fact })
}

// Whether `all` is just these conditions, and those of the nearest question that each is about.
spec fn is_inherited(all: Conditions, earlier: [Question], conditions: Conditions) -> Bool {
  includes(all, conditions)
    and (every about, _ in conditions {
      nearest(earlier, about) is some(parent) and includes(all, parent.only_if)
    })
    and every fact, _ in all {
      conditions.has(fact) or any about, _ in conditions {
        nearest(earlier, about) is some(parent) and parent.only_if.has(fact)
      }
    }
}

fn nearest(earlier: [Question], fact: Str) -> read Question? {
  earlier.last_where(question => question.fact == fact)
}

fn with_inherited(earlier: [Question], conditions: Conditions) -> Conditions {
  claim if conditions.is_empty() { succeeds }
  claim if succeeds { is_inherited(result, earlier, conditions) }

  var only_if = Conditions()
  for parent_fact, _ in conditions {
    invariant every about, _ in conditions {
      _rest.has(about)
        or (nearest(earlier, about) is some(parent) and includes(only_if, parent.only_if))
    }

    invariant every fact, _ in only_if {
      any about, _ in conditions {
        nearest(earlier, about) is some(parent) and parent.only_if.has(fact)
      }
    }

    parent = nearest(earlier, parent_fact) else fail BadCondition.not_asked_earlier
    add_conditions(edit only_if, parent.only_if)
  }

  add_conditions(edit only_if, conditions)
  only_if
}

fn add_conditions(edit all: Conditions, more: Conditions) {
  claim succeeds == every fact, choice in more { ((old all).get(fact) else choice) == choice }
  claim if succeeds {
    every fact: Text { all.get(fact) == ((old all).get(fact) else more.get(fact)) }
  }

  for fact, choice in more {
    if all.get_or_insert(fact, choice) != choice { fail BadCondition.contradictory }
  }
}

proof fn inherited_has_parents(all: Conditions, earlier: [Question], conditions: Conditions) {
  require is_self_contained(earlier), is_inherited(all, earlier, conditions)
  claim asks_for_parents(earlier, all)

  prove every about, _ in conditions {
    nearest(earlier, about) is some(parent)
      and parent.fact == about
      and asks_for_parents(earlier, parent.only_if)
  }
}
