// The routes by which a customer makes a claim and follows it.
import error
import json { Json }
import server/http { Created, Reply, Request, Response, SignedIn }
import server/private_rows { Private }
import server/verbs { Verbs }
import ./access
import ./case_file { CaseFile }
import ./catalog { Name, Prose }
import ./state { database }
import ./views { Page, Paging, Summary }

pub fn add_routes(edit router: http.Router<Text>) {
  router.write("POST /claims", open)
  router.read("GET /claims", list)
  router.read("GET /claims/:id", show)
}

data NewClaim is Json { kind: Name, description: Prose }

fn open(caller: SignedIn<Text>, request: Request, sent: NewClaim) -> Response {
  database.write(request, caller, (state, tx) => {
    kind = error.check_field("kind", state.kinds.get(sent.kind), "isn't a kind of claim")
    file = CaseFile(sent.kind, kind, sent.description, tx.now)
    id = tx.new_id()
    state.claims.insert(id, Private(tx.user_id, file))
    Created(views.for_customer(id, file)).respond()
  })
}

fn list(caller: SignedIn<Text>, request: Request, paging: Paging) -> Page<Summary> {
  database.read(request, state => {
    rows = state.claims.all_with_key(it => it.customer, caller.id)
    page = rows.page(paging.from, paging.limit, (id, _) => id)
    items = page.items.map(id => views.summary(id, access.as_customer(state, caller, id)))
    Page { items, next: page.next }
  })
}

fn show(caller: SignedIn<Text>, request: Request, id: Str) -> views.ForCustomer {
  database.read(request, state => views.for_customer(id, access.as_customer(state, caller, id)))
}
