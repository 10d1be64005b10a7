// The one form of a claim, in which every parked job's questions are gathered.

// A question waits, from the given time, until a form is released with it.
pub type Stage = waiting(Moment) | sent

pub type Reason = all_examined | waiting_limit

// One release of the form.
pub data Round { released_at: Moment, reason: Reason, question_count: Int }

pub data Form {
  questions: Map<Text, Stage> = Map(),  // by fact, which is what merges duplicates
  rounds: List<Round> = [],
}

// Makes the form's questions exactly those that are wanted. One that's there already keeps its
// stage, so asking it again neither restarts its wait nor starts a round.
pub fn Form.gather(edit self, wanted: Set<Text>, now: Moment) {
  claim every fact: Text {
    @questions.get(fact)
      == if wanted.has(fact) { some((old @questions).get(fact) else :waiting(now)) } else { none }
  }

  claim @rounds == old @rounds

  @questions.retain((fact, _) => wanted.has(fact))
  for fact in wanted {
    if not @questions.has(fact) { @questions[fact] = :waiting(now) }
  }
}

pub fn Form.has_waiting(self) -> Bool { @questions.any((_, stage) => stage is :waiting(_)) }

// When the oldest question that hasn't been sent began to wait.
pub fn Form.waiting_since(self) -> Moment? {
  claim (result is not none) == @has_waiting()
  claim if result is some(oldest) {
    (any _, stage in @questions { stage == :waiting(oldest) }) and every _, stage in @questions {
      if stage is :waiting(since) { oldest <= since }
    }
  }

  @questions
    .filter_map((_, stage) => if stage is :waiting(since) { some(since) } else { none })
    .min()
}

// Why the form should be released now, or none if it shouldn't be.
pub fn Form.reason_to_release(
  self,
  has_ready_job: Bool,
  waiting_limit: Duration,
  now: Moment,
) -> Reason? {
  since = try @waiting_since()
  if not has_ready_job {
    :all_examined
  } else if now - since >= waiting_limit {
    :waiting_limit
  } else {
    none
  }
}

// Sends every question, including any that the last round left unanswered.
pub fn Form.release(edit self, reason: Reason, now: Moment) {
  claim every fact: Text {
    @questions.get(fact) == if (old @questions).has(fact) { some(Stage.sent) } else { none }
  }

  claim @rounds.size == old @rounds.size + 1

  for _, edit stage in @questions { stage = :sent }
  @rounds.push(Round { released_at: now, reason, question_count: @questions.size })
}
