// The one form of a claim, in which every parked job's questions are gathered.
import ./answer { Answers }
import ./question { Question }

// A question waits, from the given time, until a form is released with it.
pub type Stage = waiting(Moment) | sent

pub type Reason = all_examined | waiting_limit

// One release of the form.
pub data Round { released_at: Moment, reason: Reason, question_count: Int }

pub data Form {
  questions: Map<Text, Stage> = Map(),  // by fact, which is what merges duplicates
  rounds: List<Round> = [],
}

pub fn Form.is_sent(self, fact: Str) -> Bool { @questions.get(fact) is some(:sent) }

// Whether a parked job's question is put to the customer. It isn't while it hangs on one that they
// haven't been sent, since they couldn't tell if it applies.
pub fn Form.shows(self, question: Question, answers: Answers, now: Moment) -> Bool {
  claim result
    == (@questions.get(question.fact) == Stage.sent
      and question.is_open(answers, now)
      and every parent, _ in question.only_if {
        @questions.get(parent) == Stage.sent
          or (answers.get(parent) is some(given) and given.is_valid(now))
      })

  @is_sent(question.fact)
    and question.is_open(answers, now)
    and question.only_if.all(
      (parent, _) => @is_sent(parent) or answer.valid_value(answers, parent, now) is not none
    )
}

// Forgets that a question was sent once the customer no longer sees it. If it's still wanted, it
// then has to wait for a round like a new one.
pub fn Form.withdraw_all_but(edit self, shown: Set<Text>) {
  claim every fact: Text {
    @questions.get(fact)
      == if (old self).is_sent(fact) and not shown.has(fact) {
        none
      } else {
        (old @questions).get(fact)
      }
  }

  claim @rounds == old @rounds

  @questions.retain((fact, stage) => stage is :waiting(_) or shown.has(fact))
}

// Makes the form's questions exactly those that are wanted. One that's there already keeps its
// stage, so asking it again neither restarts its wait nor starts a round.
pub fn Form.gather(edit self, wanted: Set<Text>, now: Moment) {
  claim every fact: Text {
    @questions.get(fact)
      == if wanted.has(fact) { some((old @questions).get(fact) else :waiting(now)) } else { none }
  }

  claim @rounds == old @rounds

  @questions.retain((fact, _) => wanted.has(fact))
  for fact in wanted {
    if not @questions.has(fact) { @questions[fact] = :waiting(now) }
  }
}

pub fn Form.has_waiting(self) -> Bool { @questions.any((_, stage) => stage is :waiting(_)) }

// When the oldest question that hasn't been sent began to wait.
pub fn Form.waiting_since(self) -> Moment? {
  claim (result is not none) == @has_waiting()
  claim if result is some(oldest) {
    (any _, stage in @questions { stage == :waiting(oldest) }) and every _, stage in @questions {
      if stage is :waiting(since) { oldest <= since }
    }
  }

  @questions
    .filter_map((_, stage) => if stage is :waiting(since) { some(since) } else { none })
    .min()
}

// Why the form should be released now, or none if it shouldn't be.
pub fn Form.reason_to_release(
  self,
  has_ready_job: Bool,
  waiting_limit: Duration,
  now: Moment,
) -> Reason? {
  since = try @waiting_since()
  if not has_ready_job {
    :all_examined
  } else if now - since >= waiting_limit {
    :waiting_limit
  } else {
    none
  }
}

// Sends every question, including any that the last round left unanswered.
pub fn Form.release(edit self, reason: Reason, now: Moment) {
  claim every fact: Text {
    @questions.get(fact) == if (old @questions).has(fact) { some(Stage.sent) } else { none }
  }

  claim @rounds
    == old @rounds + [Round { released_at: now, reason, question_count: @questions.size }]

  for _, edit stage in @questions { stage = :sent }
  @rounds.push(Round { released_at: now, reason, question_count: @questions.size })
}
