// Uploading a move, and looking at its plan.
import addr { Addr }
import error
import json { Json }
import server/http { Request, Response, Staff }
import server/verbs { Verbs }
import ../forecast { Forecast }
import ../move_size { MoveTooLarge }
import ../names { Name }
import ../planner { CrossedMove, NewAddresses, RecordHeld }
import ../plans { Move, Stage }
import ../records { Ttl }
import ../state { database }
import ./domain_lists { DomainNames, read_domains }
import ./refusals
import ./views { AddressView, AliasView, Listing, MoveView, Paging, StepView, listing }

pub fn add_routes(edit router: http.Router<Text>) {
  router.with(http.Options { max_body: 2_000_000, cpu: 10s }, group => {
    group.write("POST /moves", upload)
  })

  router.read("GET /moves", list_moves)
  router.read("GET /moves/:id", show_move)
  router.read("GET /moves/:id/records", list_steps)
  router.read("GET /moves/:id/aliases", list_aliases)
  router.read("GET /moves/:id/warnings", list_warnings)
  router.read("GET /moves/:id/addresses", list_addresses)
}

data NewChange { from: Addr, to: Addr }
type NewChanges = List<NewChange> where 1 <= it.size <= 10_000
data NewMove is Json { changes: NewChanges, short_ttl: Ttl = 300, leave_out: DomainNames = [] }

fn read_changes(changes: [NewChange]) -> NewAddresses {
  // It has each uploaded change, and no other.
  claim if succeeds {
    every change in changes { result.get(change.from.unmapped()) == change.to.unmapped() }
  }

  claim if succeeds {
    every from, _ in result {
      any change in changes { change.from.unmapped() == from }
    }
  }

  leaving = Set.of(changes.map(change => change.from.unmapped()))
  var new_addresses = Map<Addr, Addr>()
  for index, change in changes {
    (from, to) = (change.from.unmapped(), change.to.unmapped())
    {
      error.check((from is :v4(_)) == (to is :v4(_)), "both must be IPv4, or both IPv6")
      error.check(not new_addresses.has(from), "the old address is listed twice")
      error.check(not leaving.has(to), "the new address is also an old one")
    } catch e {
      fail error.with_field(e, "changes[{index}]")
    }

    new_addresses[from] = to
  }

  new_addresses
}

fn upload(caller: Staff<Text>, request: Request, new: NewMove) -> Response {
  new_addresses = read_changes(new.changes)
  database.write(request, caller, (state, tx) => {
    left_out = read_domains(state, "leave_out", new.leave_out)
    id = tx.new_id()
    move = Move { uploaded_at: tx.now, short_ttl: new.short_ttl }
    planner.plan_move(edit state, id, move, new_addresses, left_out) catch e {
      return match e {
        RecordHeld(held) => refusals.overlap(held)
        MoveTooLarge(too_large) => refusals.move_too_large(too_large)
        CrossedMove(crossed) => refusals.crossed_moves(crossed)
      }
    }

    http.json_of(201, MoveView(state, id, tx.now))
  })
}

data MoveSummary is Json { id: Text, stage: Stage, uploaded_at: Moment }

fn list_moves(_: Staff<Text>, request: Request, paging: Paging) -> Listing<MoveSummary> {
  database.read(request, state => {
    listing(state.moves.all().reversed().page(paging.from, paging.limit, (id, move) => {
      MoveSummary { id, stage: move.stage, uploaded_at: move.uploaded_at }
    }))
  })
}

fn show_move(_: Staff<Text>, request: Request, id: Str) -> MoveView {
  now = Clock.now()
  database.read(request, state => MoveView(state, id, now))
}

fn list_steps(_: Staff<Text>, request: Request, id: Str, paging: Paging) -> Listing<StepView> {
  database.read(request, state => {
    if not state.moves.has(id) { fail error.not_found() }
    rows = state.steps.all().under(id)
    listing(rows.page(paging.from, paging.limit, (key, step) => StepView(state, key, step)))
  })
}

fn list_aliases(_: Staff<Text>, request: Request, id: Str, paging: Paging) -> Listing<AliasView> {
  database.read(request, state => {
    if not state.moves.has(id) { fail error.not_found() }
    rows = state.aliases.all().under(id)
    listing(rows.page(paging.from, paging.limit, (key, alias) => AliasView(key, alias)))
  })
}

data WarningView is Json { domain: Name, name: Name, from: Addr, to: Addr }

fn list_warnings(
  _: Staff<Text>,
  request: Request,
  id: Str,
  paging: Paging,
) -> Listing<WarningView> {
  database.read(request, state => {
    if not state.moves.has(id) { fail error.not_found() }
    listing(state.warnings.all().under(id).page(paging.from, paging.limit, ((_, key), change) => {
      WarningView { domain: key.domain, name: key.name, from: change.from, to: change.to }
    }))
  })
}

data ChangeView is Json { from: AddressView, to: Addr }

fn list_addresses(
  _: Staff<Text>,
  request: Request,
  id: Str,
  paging: Paging,
) -> Listing<ChangeView> {
  now = Clock.now()
  database.read(request, state => {
    if not state.moves.has(id) { fail error.not_found() }
    var forecast = Forecast(now)
    listing(state.address_changes.all().under(id).page(paging.from, paging.limit, (_, change) => {
      ChangeView { from: AddressView(state, change.from, edit forecast), to: change.to }
    }))
  })
}
