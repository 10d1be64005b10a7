// The routes by which managers keep the catalog and appoint specialists.
import error
import json { Json }
import server/http { MaybeStaff, Request, Response, SignedIn, Staff }
import server/verbs { Verbs }
import ./access
import ./catalog { Fact, Kind, Name, Specialties }
import ./state { database }
import ./views { KindView }

pub fn add_routes(edit router: http.Router<Text>) {
  router.read("GET /facts", list_facts)

  // allow(mass-assignment): a manager sets every field of a fact.
  router.write("PUT /facts/:name", put_fact)
  router.read("GET /kinds", list_kinds)

  // allow(mass-assignment): a manager sets every field of a kind.
  router.write("PUT /kinds/:name", put_kind)
  router.read("GET /specialists", list_specialists)
  router.write("PUT /specialists/:id", put_specialist)
}

data FactList is Json { facts: Map<Text, Fact> }

fn list_facts(_: SignedIn<Text>, request: Request) -> FactList {
  database.read(request, state => FactList { facts: state.facts.all().to_map() })
}

fn put_fact(caller: Staff<Text>, request: Request, name: Name, fact: Fact) -> Response {
  database.write(request, caller, (state, _) => {
    if state.facts.get(name) is some(current) and not current.may_become(fact) {
      fail error.conflict("a fact's choices and is_shared can't change", code: "fact_is_fixed")
    }

    state.facts.put(name, fact)
    http.json_of(200, fact)
  })
}

data KindList is Json { kinds: Map<Text, KindView> }

fn list_kinds(caller: MaybeStaff<Text>, request: Request) -> KindList {
  database.read(request, state => {
    var kinds = Map<Text, KindView>()
    for row in state.kinds.all() {
      kinds[row.key()] = row.read(kind => access.kind_for(caller, kind))
    }

    KindList { kinds }
  })
}

fn put_kind(caller: Staff<Text>, request: Request, name: Name, kind: Kind) -> Response {
  database.write(request, caller, (state, _) => {
    state.kinds.put(name, kind)
    http.json_of(200, kind)
  })
}

data SpecialistList is Json { specialists: Map<Text, Specialties> }

fn list_specialists(_: Staff<Text>, request: Request) -> SpecialistList {
  database.read(request, state => SpecialistList { specialists: state.specialists.all().to_map() })
}

data Appointment is Json { specialties: Specialties }

// An empty list dismisses them.
fn put_specialist(caller: Staff<Text>, request: Request, id: Str, sent: Appointment) -> Response {
  database.write(request, caller, (state, tx) => {
    _ = error.found(tx.members.get(id))
    if sent.specialties.is_empty() {
      state.specialists.remove(id)
    } else {
      state.specialists.put(id, sent.specialties)
    }

    // Otherwise they could read a claim that's no longer theirs by repeating an old request.
    tx.withhold_stored_responses(id)
    http.json_of(200, sent)
  })
}
