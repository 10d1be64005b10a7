// Generated histories, in which the server has to agree with the plain model at every step.
import server/scenarios
import ../main { with_server }
import ./comparison { Action, Comparison, JobNumber, Link, Links, People, specialties }
import ./model { Topic }
import ./office { hire, kind_with, log_in, ok, sign_up }

with scenarios

fn compare_with_model(actions: [Action]) {
  with_server(() => {
    mia = log_in("mia")
    ok(mia.put("/kinds/flood", kind_with(specialties, waiting_limit: 1h)))
    (pat, pat_id) = hire(mia, "pat", specialties)
    var both = Comparison(People {
      mia,
      sam: hire(mia, "sam", specialties).0,
      pat,
      pat_id,
      ann: sign_up("ann"),
      bo: sign_up("bo"),
    })

    for action in actions { both.step(action) }
  })
}

type Actions = List<Action> where 8 <= it.size <= 40

test "the server agrees with a plain model" (actions: Actions) {
  set_time_limit(5m)
  compare_with_model(actions)
}

type FewActions = List<Action> where it.size <= 6

// Generated histories seldom get this far by themselves.
test "the model agrees when a form's job is reopened while a later job's questions wait" (
  sent: Links,
  waiting: Links,
  actions: FewActions,
) {
  set_time_limit(5m)
  opening: List<Action> = [
    :answer(:has_receipt, true),
    :park(0, :has_receipt, sent),
    :long_wait,
    :park(1, :is_damp, waiting),
    :answer(:has_receipt, false),
  ]
  compare_with_model(opening + actions)
}

test "the model agrees when a later job needs a follow-up that was sent" (
  follow_up: Topic,
  next: Link?,
  later: Link?,
  actions: FewActions,
) {
  set_time_limit(5m)
  sent = Links {
    first: :is_damp,
    second: Link { topic: follow_up, if_previous: true },
    third: next,
  }

  opening: List<Action> = [
    :answer(:has_receipt, true),
    :park(0, :has_receipt, sent),
    :long_wait,
    :park(1, :is_damp, Links { first: follow_up, second: later }),
  ]
  compare_with_model(opening + actions)
}

test "the model agrees when a specialist who holds jobs loses a specialty" (
  lost: JobNumber,
  actions: FewActions,
) {
  set_time_limit(5m)
  opening: List<Action> = [:pat_takes(0), :pat_takes(1), :pat_loses(lost)]
  compare_with_model(opening + actions)
}

test "the model agrees when answers expire while jobs are parked" (
  first: Links,
  second: Links,
  before: FewActions,
  after: FewActions,
) {
  set_time_limit(5m)
  opening: List<Action> = [
    :answer(:is_damp, true),
    :answer(:is_insured, false),
    :park(0, :has_receipt, first),
    :park(1, :is_damp, second),
  ]
  compare_with_model(opening + before + [:long_wait, :long_wait] + after)
}

fn saying(topic: Topic, said: Bool?) -> Action {
  if said is some(is_yes) { :answer(topic, is_yes) } else { :cannot_answer(topic) }
}

test "the model agrees when an answer is sent back after a form has gone out" (
  sent: Links,
  said: Bool?,
  follow_up: Link?,
  replied: Bool?,
  between: FewActions,
  after: FewActions,
) {
  set_time_limit(5m)
  again = Links { first: sent.first, second: follow_up }
  compare_with_model(
    [:open(is_bo: false), :park(0, :has_receipt, sent), :long_wait, saying(sent.first, said)]
      + [:send_back(1, :has_receipt, again)]
      + between
      + [saying(sent.first, replied), :send_back(2, :is_damp, again)]
      + after
  )
}

test "the model agrees when a shared answer that's sent back is given again on another claim" (
  is_expiring: Bool,
  said: Bool?,
  follow_up: Link?,
  between: FewActions,
  after: FewActions,
) {
  set_time_limit(5m)
  topic: Topic = if is_expiring { :is_insured } else { :owns_home }
  again = Links { first: topic, second: follow_up }
  compare_with_model(
    [saying(topic, said), :send_back(0, :has_receipt, again), :long_wait, :open(is_bo: false)]
      + between
      + [saying(topic, said), :next_claim]
      + after
  )
}

test "the model agrees when a claim is closed after the job that sent an answer back has moved on" (
  topic: Topic,
  despite_sent_back: Bool,
  between: FewActions,
  after: FewActions,
) {
  set_time_limit(5m)
  other: Topic = if topic is :has_receipt { :is_damp } else { :has_receipt }
  compare_with_model(
    [:answer_two(topic, true, other, true), :send_back(0, other, Links { first: topic })]
      + [:answer(other, false)]
      + between
      + [:finish_all_and_close(other, despite_sent_back)]
      + after
  )
}

test "the model agrees when two jobs have the same follow-ups, in either order" (
  first: Topic,
  second: Topic,
  one: Link,
  other: Link,
  actions: FewActions,
) {
  set_time_limit(5m)
  opening: List<Action> = [
    :park_all(
      :has_receipt,
      Links { first, second: one, third: other },
      Links { first: second, second: other, third: one },
    ),
  ]
  compare_with_model(opening + actions)
}

test "the model agrees when an answer expires after a restart, and its question then waits" {
  second = Links { first: :has_receipt, second: Link { topic: :is_damp } }
  compare_with_model([
    :park_all(:is_damp, Links { first: :owns_home }, second),
    :short_wait,
    :answer_two(:owns_home, false, :is_damp, false),
    :long_wait,
    :crash,
    :short_wait,
    :long_wait,
  ])
}
