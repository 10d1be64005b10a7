// Proves that asking for a claim or a job reveals nothing about a claim that the caller may not
// see, even by a refusal. Nothing calls this code. The lists and the writes are left to
// tests/secrets.tests.
import error
import server/http { SignedIn }
import server/private_rows { Private }
import ./case_file { CaseFile }
import ./customer_routes
import ./specialist_routes
import ./state { file_in, State }

type Outcome<T> = replied(T) | refused(error.Error)

fn outcome<T>(reply: fn() -> T fails error.Error) -> Outcome<T> {
  :replied(reply() catch refusal { return :refused(refusal) })
}

fn set_claim(edit state: State, id: Str, row: Private<CaseFile>?) {
  if row is some(stored) { state.claims.put(id, stored) } else { state.claims.remove(id) }
}

// Adding, changing or removing someone else's claim makes no difference to GET /claims/:id.
pub fn other_claim_is_hidden(
  edit state: State,
  caller: SignedIn<Text>,
  asked_id: Str,
  now: Moment,
  id: Str,
  other: Private<CaseFile>?,
) -> ProofOnly<Bool> fails nothing {
  claim result

  if state.claims.get(id)?.owner == caller.id or other?.owner == caller.id {
    return proof_only(true)
  }

  before = outcome(() => customer_routes.view(state, caller, asked_id, now))
  set_claim(edit state, id, other)
  after = outcome(() => customer_routes.view(state, caller, asked_id, now))
  proof_only(identical(before, after))
}

// GET /queue/:specialty/:id says only whether a claim has that job, unless the caller holds it.
pub fn unheld_claim_is_hidden(
  edit state: State,
  caller: SignedIn<Text>,
  specialty: Str,
  asked_id: Str,
  now: Moment,
  id: Str,
  other: Private<CaseFile>,
) -> ProofOnly<Bool> fails nothing {
  claim result

  stored = copy state.claims.get(id) else return proof_only(true)
  before = outcome(() => specialist_routes.view(state, caller, specialty, asked_id, now))
  set_claim(edit state, id, other)
  after = outcome(() => specialist_routes.view(state, caller, specialty, asked_id, now))
  proof_only(
    holds(caller.id, specialty, stored)
      or holds(caller.id, specialty, other)
      or is_work_for(caller.id, specialty, stored) != is_work_for(caller.id, specialty, other)
      or identical(before, after)
  )
}

spec fn holds(member: Str, specialty: Str, row: Private<CaseFile>) -> Bool {
  file_in(row).jobs.get(specialty)?.hold?.specialist == member
}

spec fn is_work_for(member: Str, specialty: Str, row: Private<CaseFile>) -> Bool {
  row.owner != member and file_in(row).jobs.has(specialty)
}
