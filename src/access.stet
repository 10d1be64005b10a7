// Who may see a claim. Handlers get a CaseFile only from these functions.
import error
import server/http { SignedIn }
import server/private_rows
import ./case_file { CaseFile }
import ./state { State }

// Someone else's claim gets 404, as if it didn't exist.
pub fn as_customer(state: State, caller: SignedIn<Text>, id: Str) -> CaseFile {
  claim if succeeds { state.claims.row(id) is some(row) and row.owner == caller.id }

  stored = error.found(state.claims.get(id))
  error.found(stored.read(private_rows.read_as(caller.id)))
}
