// The one form of a claim, in which every parked job's questions are gathered.
part reachability, proofs/reachability

import ./answer { Answer, Answers }
import ./question { Cases, Conditions, covers, covers_given, is_implied, names_only, Question }

// A question waits, from the given time, until a form is released with it. One that's `partly_sent`
// is on the form for the given cases, and waits for the others in which it's needed.
pub type Stage = waiting(Moment) | sent | partly_sent(Moment, Cases)

pub fn Stage.waiting_since(self) -> Moment? {
  claim (result is none) == (self is :sent)

  match self {
    :waiting(since) | :partly_sent(since, _) => since
    :sent => none
  }
}

pub type CasesByFact = Map<Text, Cases>

pub type ReleaseReason = all_examined | waiting_limit

// One release of the form.
pub data Round { released_at: Moment, reason: ReleaseReason, question_count: Int }

pub data Form {
  questions: Map<Text, Stage> = Map(),  // by fact, which is what merges duplicates
  rounds: List<Round> = [],

  // The cases that each question on the form was last released for, if they've changed since.
  as_released: CasesByFact = Map(),
}

// Whether the fact is on the customer's form, for any case.
pub fn Form.is_sent(self, fact: Str) -> Bool {
  claim result == (@questions.get(fact) is some(stage) and stage is not :waiting(_))

  @questions.get(fact) is some(:sent | :partly_sent(_, _))
}

// Whether the fact has been sent for this case.
pub fn Form.has_sent(self, fact: Str, case: Conditions, answers: Answers, now: Moment) -> Bool {
  stage = @questions.get(fact) else return false
  match stage {
    :waiting(_) => false
    :sent => true
    :partly_sent(_, cases) => covers(cases, case, answers, now)
  }
}

// Whether a parked job's question is put to the customer. It isn't while it hangs on one that they
// haven't been sent, since they couldn't tell if it applies.
pub fn Form.shows(self, question: Question, answers: Answers, now: Moment) -> Bool {
  claim result
    == (@has_sent(question.fact, question.only_if, answers, now)
      and question.is_open(answers, now)
      and every parent, _ in question.only_if {
        @is_sent(parent) or (answers.get(parent) is some(given) and given.is_valid(now))
      })

  @has_sent(question.fact, question.only_if, answers, now)
    and question.is_open(answers, now)
    and question.only_if.all(
      (parent, _) => @is_sent(parent) or answer.valid_answer(answers, parent, now) is not none
    )
}

// Whether the answer says how the last round's form was filled in. One that's been given since the
// release does, even once it has expired or been sent back.
pub fn fills_in_last(rounds: [Round], given: Answer) -> Bool {
  rounds.last() is some(round)
    and not given.has_expired(round.released_at)
    and not (given.standing is :sent_back(_, after_round) and after_round < rounds.size)
}

// Whether the form may ask for a fact in this case with no new round. It has to ask that much
// already, and to have done so when it was released.
pub fn Form.may_ask(
  self,
  shown: CasesByFact,
  fact: Str,
  case: Conditions,
  answers: Answers,
  now: Moment,
) -> Bool {
  claim result
    == (shown.has(fact)
      and (any other in shown[fact] { is_implied(other, case, answers, now) })
      and if @as_released.get(fact) is some(first_cases) {
        any other in first_cases {
          every parent, choice in other {
            case.get(parent) == choice
              or (answers.get(parent) is some(given)
                and fills_in_last(@rounds, given)
                and given.value == choice)
          }
        }
      })

  if not (shown.get(fact) is some(cases) and covers(cases, case, answers, now)) { return false }
  released = @as_released.get(fact) else return true
  covers_given(released, case, answers, given => fills_in_last(@rounds, given))
}

// Whether `kept` has just the needs that the form may ask for, and that hang only on kept facts.
pub spec fn Form.keeps(
  self,
  kept: CasesByFact,
  needs: CasesByFact,
  shown: CasesByFact,
  answers: Answers,
  now: Moment,
) -> Bool {
  (every fact, cases in kept {
    not cases.is_empty() and every case in cases {
      has_case(needs, fact, case)
        and @may_ask(shown, fact, case, answers, now)
        and hangs_only_on(kept, case)
    }
  })
    and every fact, cases in needs {
      every case in cases {
        if @may_ask(shown, fact, case, answers, now) and hangs_only_on(kept, case) {
          has_case(kept, fact, case)
        }
      }
    }
}

pub spec fn has_case(all: CasesByFact, fact: Str, case: Conditions) -> Bool {
  all.get(fact) is some(cases) and any other in cases { identical(other, case) }
}

// Whether each fact has a case, and every fact that a case hangs on is there too.
pub spec fn is_whole(all: CasesByFact) -> Bool {
  every _, cases in all {
    not cases.is_empty() and every case in cases { hangs_only_on(all, case) }
  }
}

// Whether the jobs need nothing new.
pub spec fn Form.may_ask_all(
  self,
  needs: CasesByFact,
  shown: CasesByFact,
  answers: Answers,
  now: Moment,
) -> Bool {
  opaque
  every fact, cases in needs {
    every case in cases { @may_ask(shown, fact, case, answers, now) }
  }
}

// The needs that the customer goes on being shown, where `shown` is what they've seen until now.
pub fn Form.kept_cases(
  self,
  needs: CasesByFact,
  shown: CasesByFact,
  answers: Answers,
  now: Moment,
) -> CasesByFact {
  claim @keeps(result, needs, shown, answers, now)
  claim are_reachable_in_cases(result)
  claim if is_whole(needs)
      and are_reachable_in_cases(needs)
      and @may_ask_all(needs, shown, answers, now) {
    every fact, _ in needs { result.has(fact) }
  }

  allowed = cases_where(needs, (fact, case) => @may_ask(shown, fact, case, answers, now))
  prove if is_whole(needs)
      and are_reachable_in_cases(needs)
      and @may_ask_all(needs, shown, answers, now) {
    are_reachable_in_cases(allowed) and every fact, _ in needs { allowed.has(fact) }
  }

  reachable_cases(allowed)
}

pub spec fn hangs_only_on(all: CasesByFact, case: Conditions) -> Bool {
  every parent, _ in case { all.has(parent) }
}

// A fact is left out if none of its cases passes.
fn cases_where(all: CasesByFact, passes: fn(Str, Conditions) -> Bool) -> CasesByFact {
  claim every fact, cases in result {
    all.has(fact)
      and not cases.is_empty()
      and every case in cases { has_case(all, fact, case) and passes(fact, case) }
  }

  claim every fact, cases in all {
    every case in cases {
      if passes(fact, case) { has_case(result, fact, case) }
    }
  }

  var chosen = CasesByFact()
  for fact, cases in all {
    invariant every key, seen in all {
      _rest.has(key) or every case in seen {
        if passes(key, case) { has_case(chosen, key, case) }
      }
    }

    passing = cases.filter(case => passes(fact, case))
    if not passing.is_empty() { chosen[fact] = passing }
  }

  chosen
}

// Remembers what each question was released for, the first time that its cases change.
pub fn Form.note_changes(edit self, shown: CasesByFact, kept: CasesByFact) {
  proved require every fact, _ in kept { shown.has(fact) }
  claim identical(self, Form { ..old self, as_released: @as_released })
  claim every fact, cases in kept {
    identical(
      @as_released.get(fact),
      if (old @as_released).has(fact) or cases == shown[fact] {
        (old @as_released).get(fact)
      } else {
        shown.get(fact)
      },
    )
  }

  @as_released.retain((fact, _) => kept.has(fact))
  for fact, cases in kept {
    if not @as_released.has(fact) and cases != shown[fact] { @as_released[fact] = shown[fact] }
  }
}

// Whether the stage shows a fact for the cases that are kept, and waits just if others are needed.
pub spec fn Stage.is_for(
  self,
  fact: Str,
  needed: [Conditions],
  kept: CasesByFact,
  answers: Answers,
  now: Moment,
) -> Bool {
  if kept.get(fact) is some(asked) {
    if every case in needed { covers(asked, case, answers, now) } {
      self is :sent
    } else {
      self is :partly_sent(_, cases) and identical(cases, asked)
    }
  } else {
    self is :waiting(_)
  }
}

// Makes the form's questions exactly those that are needed. Whatever isn't among the `kept` cases
// has to wait for a round, and asking again for a question that's waiting doesn't restart its wait.
pub fn Form.gather(
  edit self,
  needs: CasesByFact,
  kept: CasesByFact,
  answers: Answers,
  now: Moment,
) {
  proved require every fact, _ in kept { needs.has(fact) }
  claim identical(self, Form { ..old self, questions: @questions })
  claim every fact: Text { @questions.has(fact) == needs.has(fact) }
  claim every fact, stage in @questions {
    stage.is_for(fact, needs[fact], kept, answers, now) and stage.goes_on_from(old self, fact, now)
  }

  // A question that leaves the form goes to the end of the next one, like a new one.
  @questions.retain((fact, stage) => kept.has(fact) or (needs.has(fact) and stage is not :sent))
  spec staying = @questions
  for fact, cases in needs {
    invariant every key: Text {
      if needs.has(key) and not _rest.has(key) {
        @questions.get(key) is some(stage)
          and stage.is_for(key, needs[key], kept, answers, now)
          and stage.goes_on_from(old self, key, now)
      } else {
        identical(@questions.get(key), staying.get(key))
      }
    }

    since = @questions.get(fact)?.waiting_since() else now
    @questions[fact] = if kept.get(fact) is some(asked) {
      is_enough = cases.all(case => covers(asked, case, answers, now))
      if is_enough { :sent } else { :partly_sent(since, asked) }
    } else {
      :waiting(since)
    }
  }
}

// Whether the form holds back only what the earlier one may not ask, or what hangs on that, and a
// question waits only for a case that's held back.
pub spec fn Form.holds_back_only_more(
  self,
  earlier: Form,
  needs: CasesByFact,
  shown: CasesByFact,
  answers: Answers,
  now: Moment,
) -> Bool {
  opaque
  every fact, cases in needs {
    (every case in cases {
      if earlier.may_ask(shown, fact, case, answers, now)
          and every parent, _ in case { @is_sent(parent) } {
        @has_sent(fact, case, answers, now)
      }
    })
      and (@questions.get(fact) is some(:sent)
        or any case in cases { not @has_sent(fact, case, answers, now) })
  }
}

// Whether any wait is the one that the fact had on the earlier form, or else begins now.
pub spec fn Stage.goes_on_from(self, earlier: Form, fact: Str, now: Moment) -> Bool {
  if @waiting_since() is some(since) {
    since == (earlier.questions.get(fact)?.waiting_since() else now)
  }
}

pub fn Form.has_waiting(self) -> Bool { @questions.any((_, stage) => stage is not :sent) }

// When the oldest question that hasn't been sent in full began to wait.
pub fn Form.waiting_since(self) -> Moment? {
  claim (result is not none) == @has_waiting()
  claim if result is some(oldest) {
    (any _, stage in @questions { stage.waiting_since() == oldest })
      and every _, stage in @questions {
        if stage.waiting_since() is some(since) { oldest <= since }
      }
  }

  @questions.filter_map((_, stage) => stage.waiting_since()).min()
}

// Why the form should be released now, or none if it shouldn't be.
pub fn Form.reason_to_release(
  self,
  has_ready_job: Bool,
  waiting_limit: Duration,
  now: Moment,
) -> ReleaseReason? {
  since = try @waiting_since()
  if not has_ready_job {
    :all_examined
  } else if now - since >= waiting_limit {
    :waiting_limit
  } else {
    none
  }
}

// Sends every question, including any that the last round left unanswered.
pub fn Form.release(edit self, reason: ReleaseReason, now: Moment) {
  claim every fact: Text { @questions.has(fact) == (old @questions).has(fact) }
  claim every _, stage in @questions { stage is :sent }

  claim @rounds
    == old @rounds + [Round { released_at: now, reason, question_count: @questions.size }]
  claim @as_released.is_empty()

  for _, edit stage in @questions { stage = :sent }
  @as_released.clear()
  @rounds.push(Round { released_at: now, reason, question_count: @questions.size })
}
