// Catching a move up with what customers have changed since its upload.
import error
import json { Json }
import server/http { Request, Staff }
import server/verbs { Verbs }
import ../names { Name }
import ../state { database }
import ../stragglers { Behind, Search }
import ./views { Listing, Paging, listing }

pub fn add_routes(edit router: http.Router<Text>) {
  router.read("GET /moves/:id/stragglers", list_stragglers)
}

data BehindView { domain: Name, records: Int, held_by: Text?, ready_at: Moment? }
BehindView is Json { writes_null = true }

fn list_stragglers(
  _: Staff<Text>,
  request: Request,
  id: Str,
  paging: Paging,
) -> Listing<BehindView> {
  now = Clock.now()
  database.read(request, state => {
    if not state.moves.has(id) { fail error.not_found() }
    search = Search(state, id, now) else return Listing<BehindView> { items: [], next: none }
    names = search.domains(state)
    listing(state.domains.all().page<BehindView>(paging.from, paging.limit, (domain, _) => {
      if not names.has(domain) { return none }
      Behind { keys, held_by, ready_at } = search.behind(state, domain)
      BehindView { domain, records: keys.size, held_by, ready_at }
    }))
  })
}
