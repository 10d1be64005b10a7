// Puts what a customer says on file. An answer about a shared fact goes into each of their open
// claims, and into their profile, from which a later claim starts.
import error
import server/http { SignedIn }
import server/private_rows { Private }
import server/saved_state { Tx }
import ./access
import ./answer { Statement }
import ./case_file { CaseFile }
import ./state { State }

// A generous quota, since each correction can add to what's stored.
const max_version = 1_000

pub fn add_claim(edit state: State, tx: Tx, caller: SignedIn<Text>, id: Str, take file: CaseFile) {
  require caller.id == tx.user_id

  file.reply(access.profile(state, caller), file.opened_at) catch _ { panic("a new claim is open") }
  state.claims.insert(id, Private(caller.id, file))
}

pub fn add_statements(
  edit state: State,
  tx: Tx,
  caller: SignedIn<Text>,
  id: Str,
  statements: Map<Text, Statement>,
) {
  require caller.id == tx.user_id

  add_to_claim(edit state, caller, id, statements, tx.now)

  shared_ones = statements.filter((name, _) => state.fact(name).is_shared)
  if shared_ones.is_empty() { return }
  for other in state.claims.all_with_key(it => it.open, caller.id).keys() {
    if other != id { add_to_claim(edit state, caller, other, shared_ones, tx.now) }
  }

  var profile = access.profile(state, caller)
  for name, statement in shared_ones { profile[name] = statement }
  state.profiles.put(caller.id, Private(caller.id, profile))
}

fn add_to_claim(
  edit state: State,
  caller: SignedIn<Text>,
  id: Str,
  statements: Map<Text, Statement>,
  now: Moment,
) {
  var file = access.as_customer(state, caller, id)
  file.reply(statements, now) catch _ { fail error.conflict("the claim is closed", code: "closed") }
  if file.answers.any((_, answer) => answer.version > max_version) {
    fail error.conflict("an answer has been changed too often", code: "too_many_corrections")
  }

  state.save(id, file)
}
