// Puts what a customer says on file. An answer about a shared fact goes into each of their open
// claims, and into their profile, from which a later claim starts.
import error
import server/http { SignedIn }
import server/private_rows { Private }
import server/saved_state { Tx }
import ./access
import ./answer { RepliedOn, Statement }
import ./case_file { CaseFile }
import ./state { file_in, State }

// A generous quota, since each correction can add to what's stored.
const max_version = 1_000

pub fn add_claim(edit state: State, tx: Tx, caller: SignedIn<Text>, id: Str, take file: CaseFile) {
  require caller.id == tx.user_id
  proved require file.answers.is_empty() and not file.is_closed

  claim identical(state, State { ..old state, claims: state.claims })
    and state.claims.differs_only_at((old state).claims, id)
  claim (old state).claims.row(id) is none
    and state.claims.row(id) is some(row)
    and row.owner == caller.id
    and not file_in(row).is_closed
    and state.is_in_step(caller.id, file_in(row))

  // Nobody is replying now, but the profile holds what the customer replied on their other claims.
  // So it comes in the way that any answer from another claim does.
  file.reply(access.profile(state, caller), :another_claim, file.opened_at) catch _ {
    panic("a new claim is open")
  }

  state.claims.insert(id, Private(caller.id, file))
}

pub fn add_statements(
  edit state: State,
  tx: Tx,
  caller: SignedIn<Text>,
  id: Str,
  statements: Map<Text, Statement>,
) {
  require caller.id == tx.user_id

  claim identical(state, State { ..old state, claims: state.claims, profiles: state.profiles })

  // The claim gets every statement, and its customer's other open claims get the shared ones. No
  // other claim changes.
  claim if succeeds {
    has_received(state, old state, id, statements, :this_claim)
      and is_open_claim_of(old state, id, caller.id)
      and every other: Text {
        other == id
          or if is_open_claim_of(old state, other, caller.id) {
            has_received(
              state,
              old state,
              other,
              shared_among(old state, statements),
              :another_claim,
            )
          } else {
            identical(state.claims.row(other), (old state).claims.row(other))
          }
      }
  }

  // The customer stands by an answer only on the claim that they reply on, which shows them why it
  // was sent back.
  claim if succeeds {
    every other: Text { other == id or keeps_objections(state, old state, other) }
  }

  claim if succeeds {
    is_remembered(state, old state, caller.id, shared_among(old state, statements))
  }

  claim if succeeds and (old state).shares_answers() { state.shares_answers() }

  shared_ones = shared_among(state, statements)
  add_to_claim(edit state, caller, id, statements, :this_claim, tx.now)
  if shared_ones.is_empty() { return }
  add_to_others(edit state, caller, id, shared_ones, tx.now)
  remember(edit state, caller, shared_ones)
}

spec fn is_open_claim_of(state: State, id: Str, customer: Str) -> Bool {
  state.claims.row(id) is some(row) and row.owner == customer and not file_in(row).is_closed
}

spec fn has_received(
  after: State,
  before: State,
  id: Str,
  statements: Map<Text, Statement>,
  replied_on: RepliedOn,
) -> Bool {
  before.claims.row(id) is some(earlier)
    and after.claims.row(id) is some(later)
    and later.owner == earlier.owner
    and file_in(later).has_received(statements, replied_on, file_in(earlier))
}

// Whether the claim has no newly confirmed answer, and has lost no reason except to a correction.
spec fn keeps_objections(after: State, before: State, id: Str) -> Bool {
  if before.claims.row(id) is some(earlier) and after.claims.row(id) is some(later) {
    every fact, given in file_in(later).answers {
      if file_in(earlier).answers.get(fact) is some(last)
          and last.value == given.value
          and last.note == given.note {
        given.standing == last.standing
      } else {
        given.standing is :unquestioned
      }
    }
  }
}

spec fn is_remembered(
  after: State,
  before: State,
  customer: Str,
  statements: Map<Text, Statement>,
) -> Bool {
  after.profiles.differs_only_at(before.profiles, customer)
    and (identical(after.profiles, before.profiles)
      or after.profiles.row(customer)?.owner == customer)
    and every name: Text {
      after.latest(customer, name) == (statements.get(name) else before.latest(customer, name))
    }
}

fn shared_among(state: State, statements: Map<Text, Statement>) -> Map<Text, Statement> {
  claim every name, _ in statements { state.facts.row(name) is not none }
  claim every name: Text {
    result.get(name) == if state.is_shared(name) { statements.get(name) } else { none }
  }

  statements.filter((name, _) => state.fact(name).is_shared)
}

fn add_to_others(
  edit state: State,
  caller: SignedIn<Text>,
  id: Str,
  statements: Map<Text, Statement>,
  now: Moment,
) {
  claim identical(state, State { ..old state, claims: state.claims })
  claim if succeeds {
    every other: Text {
      if other != id and is_open_claim_of(old state, other, caller.id) {
        has_received(state, old state, other, statements, :another_claim)
      } else {
        identical(state.claims.row(other), (old state).claims.row(other))
      }
    }
  }

  ids = state.claims.all_with_key(it => it.open, caller.id).keys()
  prove every other: Text { ids.has(other) == is_open_claim_of(state, other, caller.id) }
  for at, other in ids {
    invariant every key: Text {
      if key != id and ids[..at].has(key) {
        has_received(state, old state, key, statements, :another_claim)
      } else {
        identical(state.claims.row(key), (old state).claims.row(key))
      }
    }

    if other != id {
      add_to_claim(edit state, caller, other, statements, :another_claim, now)
    }
  }
}

fn remember(edit state: State, caller: SignedIn<Text>, statements: Map<Text, Statement>) {
  claim identical(state, State { ..old state, profiles: state.profiles })
  claim is_remembered(state, old state, caller.id, statements)

  var profile = access.profile(state, caller)
  for name, statement in statements {
    invariant every key: Text {
      profile.get(key)
        == if statements.has(key) and not _rest.has(key) {
          statements.get(key)
        } else {
          state.latest(caller.id, key)
        }
    }

    profile[name] = statement
  }

  state.profiles.put(caller.id, Private(caller.id, profile))
}

fn add_to_claim(
  edit state: State,
  caller: SignedIn<Text>,
  id: Str,
  statements: Map<Text, Statement>,
  replied_on: RepliedOn,
  now: Moment,
) {
  claim identical(state, State { ..old state, claims: state.claims })
    and state.claims.differs_only_at((old state).claims, id)
  claim if succeeds {
    is_open_claim_of(old state, id, caller.id)
      and has_received(state, old state, id, statements, replied_on)
  }

  var file = access.as_customer(state, caller, id)
  file.reply(statements, replied_on, now) catch _ {
    fail error.conflict("the claim is closed", code: "closed")
  }

  if file.answers.any((_, answer) => answer.version > max_version) {
    fail error.conflict("an answer has been changed too often", code: "too_many_corrections")
  }

  state.save(id, file)
}
