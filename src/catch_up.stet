// Brings a move's stragglers into it, before its switch.
import error
import ./names { Name }
import ./planner { DomainShare, MoveTooLarge, NewAddresses, max_move_bytes, max_steps }
import ./plans { Alias }
import ./stages
import ./state { RecordKey, State }
import ./stragglers { Search }
import ./warnings

// Returns how many records it took.
pub fn catch_up(
  edit state: State,
  id: Str,
  switch_by: Moment?,
  excepted: Set<Name>,
  now: Moment,
) -> Size {
  move = error.found(state.moves.get(id))
  search = Search(state, id, now)
    else fail error.conflict("a move that's {move.stage} can't be caught up", code: "wrong_stage")

  keys = choose(state, search, max(search.earliest_switch, switch_by else now), excepted)
  new_addresses = uploaded_changes(state, id)

  // As at an upload, these are the serials from before any record is shortened.
  for domain in Set.of(keys.map(key => key.domain)) {
    state.listed_domains.put((id, domain), state.domain(domain).serial)
  }

  for key in keys {
    state.steps.put((id, key), planner.step_for(state.record(key), new_addresses))
    stages.apply_step(edit state, move, (id, key))
  }

  left_out = Set.of(state.left_out_of(id))
  refresh_aliases(edit state, id, left_out)
  refresh_warnings(edit state, id, new_addresses, left_out)
  keys.size
}

// All the stragglers of each domain that isn't excepted, and would be ready by the deadline.
fn choose(state: State, search: Search, deadline: Moment, excepted: Set<Name>) -> Set<RecordKey> {
  var keys = Set<RecordKey>(), shares = List<DomainShare>()
  for domain in search.domains(state).difference(excepted) {
    behind = search.behind(state, domain)
    if behind.ready_at is some(ready_at) and ready_at <= deadline {
      shares.push(DomainShare { domain, records: behind.keys.size })

      // Past the limit, the refusal needs only the counts.
      if keys.size <= max_steps { keys.extend(behind.keys) }
    }
  }

  if keys.size > max_steps or not has_room(state, search.move_id, keys) {
    fail MoveTooLarge(shares)
  }

  keys
}

// A record that's taken again counts once, with its new size.
fn has_room(state: State, id: Str, keys: Set<RecordKey>) -> Bool {
  var sizes = Map<RecordKey, Size>()
  for row in state.steps.all().under(id) {
    key = row.key().1
    sizes[key] = key.bytes_for(row.value().original)
  }

  for key in keys { sizes[key] = key.bytes_for(state.record(key).set) }
  sizes.size <= max_steps and sizes.values().sum() <= max_move_bytes
}

fn uploaded_changes(state: State, id: Str) -> NewAddresses {
  Map.of(state.address_changes.all().under(id).values(), change => (change.from, change.to))
}

// This lists no domain, so an alias that's found adds no wait, and one that's gone drops none. Like
// `refresh_warnings`, it writes only the rows that differ, since there may be very many.
fn refresh_aliases(edit state: State, id: Str, left_out: Set<Name>) {
  planned = state.steps.keys_in(:under(id)).map(((_, key)) => key)
  targets = planner.aliases_of(state, planned.filter(key => state.has_unskipped(id, key)), left_out)
  for key in state.aliases.keys_in(:under(id)) {
    if not targets.has(key.1) { state.aliases.remove(key) }
  }

  for key, target in targets {
    if state.aliases.get((id, key))?.target != target {
      state.aliases.put((id, key), Alias { target })
    }
  }
}

fn refresh_warnings(edit state: State, id: Str, new_addresses: NewAddresses, left_out: Set<Name>) {
  failing = warnings.failing_policies(state, new_addresses, left_out)
  for key in state.warnings.keys_in(:under(id)) {
    if not failing.has(key.1) { state.warnings.remove(key) }
  }

  for key, change in failing {
    if state.warnings.get((id, key)) != change { state.warnings.put((id, key), change) }
  }
}
