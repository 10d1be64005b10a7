// The routes by which managers follow claims, search them and close them.
import error
import server/http { Request, Response, Staff }
import server/saved_state { Tx }
import server/verbs { Verbs }
import ./access
import ./case_file { CannotClose, CaseFile }
import ./search { Phrase }
import ./state { database, State }
import ./views { Page, Paging, Summary }

pub fn add_routes(edit router: http.Router<Text>) {
  router.read("GET /manage/claims", list)
  router.read("GET /manage/claims/:id", show)
  router.write("POST /manage/claims/:id/close", close)
}

// An empty `search` is refused, and isn't taken for a missing one.
data Filter { search: Phrase? }
Filter is http.Query { null_is_none = false }

fn list(caller: Staff<Text>, request: Request, paging: Paging, filter: Filter) -> Page<Summary> {
  // Searching changes nothing.
  claim never uses saved_state.Store except [saved_state.Database.read]

  database.read(request, state => {
    if filter.search is some(phrase) { return search_page(state, caller, phrase, paging) }
    page = state.claims.all().page(
      paging.from,
      paging.limit,
      (id, stored) => access.summary_for_manager(caller, id, stored),
    )
    Page { items: page.items, next: page.next }
  })
}

// A page of a search ends once it has read this much, however little it has found, so that it takes
// no longer as claims pile up.
const claims_per_search = 1_000
const bytes_per_search = 4_000_000

fn search_page(state: State, caller: Staff<Text>, phrase: Str, paging: Paging) -> Page<Summary> {
  // A search never lists a claim that lacks the text.
  claim every item in result.items {
    state.claims.row(item.id) is some(row) and access.is_found_by(caller.id, row, phrase)
  }

  claim result.items.size <= paging.limit

  var page = Page<Summary> { items: [], next: paging.from }, bytes_read = 0

  // The store only gives a cursor at the end of a page, so this asks for pages of one claim.
  for _ in 0..claims_per_search {
    step = state.claims.all().page(page.next else break, 1, (id, _) => id)
    page.next = step.next
    id = step.items.first() else break
    _ = state.claims.read(id, stored => {
      texts = access.texts_for_search(caller, stored)
      bytes_read += texts.sum(text => text.size)
      if search.is_in_any(phrase, texts) {
        page.items.push(access.summary_for_manager(caller, id, stored))
      }
    })

    if page.items.size == paging.limit or bytes_read >= bytes_per_search { break }
  }

  page
}

fn show(caller: Staff<Text>, request: Request, id: Str) -> views.ForManager {
  now = Clock.now()
  database.read(request, state => {
    stored = error.found(state.claims.get(id))
    views.for_manager(state, id, stored.owner, access.as_manager(caller, stored), now)
  })
}

data Closing is http.Query { despite_sent_back: Bool = false }

fn close(caller: Staff<Text>, request: Request, id: Str, closing: Closing) -> Response {
  database.write(
    request,
    caller,
    (state, tx) => http.json_of(200, close_claim(edit state, tx, caller, id, closing)),
  )
}

fn close_claim(
  edit state: State,
  tx: Tx,
  caller: Staff<Text>,
  id: Str,
  closing: Closing,
) -> Summary {
  require caller.id == tx.user_id

  stored = error.found(state.claims.get(id))
  var file: CaseFile = access.as_manager(caller, stored)
  file.close(closing.despite_sent_back) catch refusal { fail explain(refusal) }
  state.save(id, file)
  views.summary(id, file)
}

fn explain(refusal: CannotClose) -> error.Error {
  match refusal {
    :unfinished => error.conflict("the claim has unfinished jobs", code: "unfinished")
    :sent_back => error.conflict("an answer is still sent back", code: "sent_back")
  }
}
