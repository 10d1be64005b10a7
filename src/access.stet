// Who may see a claim or a brief. Handlers get a CaseFile only from these functions.
import error
import server/http { MaybeStaff, SignedIn, Staff }
import server/private_rows { Private }
import ./case_file { CaseFile }
import ./catalog { Kind }
import ./search
import ./state { file_in, Profile, State }
import ./views { KindView, Summary }

// Anyone may join, and a brief can say how to get past a fraud check.
pub fn kind_for(caller: MaybeStaff<Text>, kind: Kind) -> KindView {
  claim every job in result.jobs { (job.brief is none) == (caller.staff is none) }

  views.kind_view(kind, shows_briefs: caller.staff is not none)
}

// Someone else's claim gets 404, as if it didn't exist.
pub fn as_customer(state: State, caller: SignedIn<Text>, id: Str) -> CaseFile {
  claim succeeds == (state.claims.row(id)?.owner == caller.id)
  claim if succeeds {
    state.claims.row(id) is some(row) and identical(result, file_in(row))
  }

  stored = error.found(state.claims.get(id))
  error.found(stored.read(private_rows.read_as(caller.id)))
}

pub fn profile(state: State, caller: SignedIn<Text>) -> Profile {
  claim every name: Text { result.get(name) == state.latest(caller.id, name) }

  stored = state.profiles.get(caller.id) else return Map()
  stored.read(private_rows.read_as(caller.id)) else panic("a profile is kept under its owner")
}

fn has_specialty(state: State, member: Str, specialty: Str) -> Bool {
  state.specialists.get(member) is some(specialties) and specialties.any(each => each == specialty)
}

// Whether someone holds the claim's job of this specialty, and still has the specialty.
pub fn holder_has_specialty(state: State, file: CaseFile, specialty: Str) -> Bool {
  file.jobs[specialty].hold is some(hold) and has_specialty(state, hold.specialist, specialty)
}

pub fn check_specialty(state: State, caller: SignedIn<Text>, specialty: Str) {
  if not has_specialty(state, caller.id, specialty) {
    fail error.forbidden("that isn't one of your specialties")
  }
}

// Returns none unless the claim has a job of this specialty that the caller may work on.
pub fn as_specialist(
  state: State,
  caller: SignedIn<Text>,
  specialty: Str,
  stored: Private<CaseFile>,
) -> read CaseFile? {
  claim if result is some(file) {
    identical(file, file_in(stored))
      and file.jobs.has(specialty)
      and state.specialists.row(caller.id) is some(theirs)
      and any each in theirs { each == specialty }
  }

  // Nobody assesses their own claim.
  claim if stored.owner == caller.id { result is none }

  if not has_specialty(state, caller.id, specialty) or stored.owner == caller.id { return none }
  file = try stored.read(private_rows.read_as(stored.owner))
  if file.jobs.has(specialty) { file } else { none }
}

pub fn find_as_specialist(
  state: State,
  caller: SignedIn<Text>,
  specialty: Str,
  id: Str,
) -> CaseFile {
  claim succeeds
    == (state.claims.row(id) is some(row)
      and row.owner != caller.id
      and file_in(row).jobs.has(specialty)
      and state.specialists.row(caller.id) is some(theirs)
      and any each in theirs { each == specialty })
  claim if succeeds {
    state.claims.row(id) is some(row) and identical(result, file_in(row))
  }

  check_specialty(state, caller, specialty)
  stored = error.found(state.claims.get(id))
  error.found(as_specialist(state, caller, specialty, stored))
}

// On their own claim, a manager is only a customer.
pub fn as_manager(caller: Staff<Text>, stored: Private<CaseFile>) -> read CaseFile {
  // Nobody reads the findings of their own claim.
  claim succeeds == (stored.owner != caller.id)
  claim if succeeds { identical(result, file_in(stored)) }

  if stored.owner == caller.id {
    fail error.forbidden("another manager has to handle your claim")
  }

  stored.read(private_rows.read_as(stored.owner)) else panic("its owner can read it")
}

// Managers list every claim, even their own, since a summary has only what its customer sees.
pub fn summary_for_manager(_: Staff<Text>, id: Str, stored: Private<CaseFile>) -> Summary {
  file = stored.read(private_rows.read_as(stored.owner)) else panic("its owner can read it")
  views.summary(id, file)
}

pub spec fn is_found_by(manager: Str, stored: Private<CaseFile>, phrase: Str) -> Bool {
  search.customer_said(file_in(stored), phrase)
    or (stored.owner != manager and search.specialist_said(file_in(stored), phrase))
}

// A manager's search leaves out the findings of their own claim, or they could read those a guess
// at a time.
pub fn texts_for_search(caller: Staff<Text>, stored: Private<CaseFile>) -> List<Str> {
  // Nothing comes from the jobs of their own claim.
  claim if stored.owner == caller.id { result == search.customer_texts(file_in(stored)) }
  claim every phrase: Text {
    (any text in result { search.is_in(phrase, text) }) == is_found_by(caller.id, stored, phrase)
  }

  file = stored.read(private_rows.read_as(stored.owner)) else panic("its owner can read it")
  var texts = search.customer_texts(file)
  if stored.owner != caller.id { texts.append(search.findings(file)) }
  texts
}
