// The routes by which managers keep the catalog, and everyone else reads it.
import error
import json { Json }
import server/http { Request, Response, SignedIn, Staff }
import server/verbs { Verbs }
import ./catalog { Fact, Name }
import ./state { database }

pub fn add_routes(edit router: http.Router<Text>) {
  router.read("GET /facts", list_facts)

  // allow(mass-assignment): a manager sets every field of a fact.
  router.write("PUT /facts/:name", put_fact)
}

data FactList is Json { facts: Map<Text, Fact> }

fn list_facts(_: SignedIn<Text>, request: Request) -> FactList {
  database.read(request, state => FactList { facts: state.facts.all().to_map() })
}

fn put_fact(caller: Staff<Text>, request: Request, name: Name, fact: Fact) -> Response {
  database.write(request, caller, (state, _) => {
    if state.facts.get(name) is some(current) and not current.may_become(fact) {
      fail error.conflict("a fact's choices can't change", code: "fact_is_fixed")
    }

    state.facts.put(name, fact)
    http.json_of(200, fact)
  })
}
