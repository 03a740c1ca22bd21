// Catching a move up with what customers have changed since its upload.
import error
import format
import json { Json }
import server/http { Request, Response, Staff }
import server/verbs { Verbs }
import ../access
import ../catch_up { catch_up }
import ../move_size { MoveTooLarge }
import ../names { Name }
import ../state { database }
import ../stragglers { Behind, StragglerSearch }
import ./domain_lists { DomainNames, read_domains }
import ./refusals
import ./views { Listing, MoveView, Paging, listing }

pub fn add_routes(edit router: http.Router<Text>) {
  router.read("GET /moves/:id/stragglers", list_stragglers)
  router.with(http.Options { max_body: 500_000, cpu: 10s }, group => {
    group.write("POST /moves/:id/catch-up", take_stragglers)
  })
}

data BehindView { domain: Name, records: Int, held_by: Text?, ready_at: Moment? }
BehindView is Json { writes_null = true }

fn list_stragglers(
  _: Staff<Text>,
  request: Request,
  id: Str,
  paging: Paging,
) -> Listing<BehindView> {
  now = Clock.now()
  database.read(request, state => {
    if not state.moves.has(id) { fail error.not_found() }
    search = StragglerSearch(state, id, now)
      else return Listing<BehindView> { items: [], next: none }
    names = search.domains(state)
    page = state.domains.all().page<Name>(paging.from, paging.limit, (domain, _) => {
      if names.has(domain) { domain } else { none }
    })

    items = page.items.map(domain => {
      Behind { keys, held_by, ready_at } = search.behind(state, domain)
      BehindView { domain, records: keys.size, held_by, ready_at }
    })

    Listing { items, next: page.next }
  })
}

data Wishes is Json { switch_by: Moment? = none, except: DomainNames = [] }

data CaughtUpView { move: format.Flat<MoveView>, taken: Int }
CaughtUpView is Json { writes_null = true }

fn take_stragglers(
  caller: Staff<Text>,
  request: Request,
  id: Str,
  body: http.Body,
  sent: http.Later<Wishes>,
) -> Response {
  wishes = if body.bytes.is_empty() { Wishes {} } else { sent.read() }
  database.write(request, caller, (state, tx) => {
    access.require_may_amend(state, tx, id)
    excepted = read_domains(state, "except", wishes.except)
    taken = catch_up(
      edit state,
      id,
      wishes.switch_by,
      excepted,
      tx.now,
    ) catch MoveTooLarge(too_large) {
      return refusals.move_too_large(too_large)
    }

    http.json_of(200, CaughtUpView { move: format.Flat(MoveView(state, id, tx.now)), taken })
  })
}
