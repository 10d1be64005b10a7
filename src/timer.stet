// Brings a claim up to date when a question reaches its waiting limit, or an answer expires that a
// parked job asked for. That needn't release a form, since a question that comes back may have to
// wait like any other.
import server/http
import server/jobs
import server/private_rows
import server/saved_state { Tx }
import ./case_file { CaseFile }
import ./state { database, file_in, State }

pub fn add_to(edit router: http.Router<Text>) {
  router.background(
    () => jobs.when_due(
      database,
      state => state.claims.times(it => it.catch_up_due),
      catch_up_claim,
    )
  )
}

// This reads any customer's claim, but gives nothing of it to its caller.
pub fn catch_up_claim(edit state: State, edit tx: Tx, id: Str) {
  claim identical(state, State { ..old state, claims: state.claims })
    and state.claims.differs_only_at((old state).claims, id)
  claim (old state).claims.row(id) is some(earlier)
    and state.claims.row(id) is some(later)
    and later.owner == earlier.owner
    and identical(file_in(later).answers, file_in(earlier).answers)
    and if file_in(earlier).is_closed {
      identical(later, earlier)
    } else {
      file_in(later).settled_at == old tx.now and not file_in(later).is_closed
    }

  stored = state.claims.get(id) else panic("a claim that's due is there")
  reader = private_rows.read_as(stored.owner)
  var file: CaseFile = stored.read(reader) else panic("its owner can read it")
  file.catch_up(tx.now)
  state.save(id, file)
}
