// Brings a move's stragglers into it, before its switch.
import error
import ./planner { NewAddresses }
import ./stages
import ./state { RecordKey, State }
import ./stragglers { Search }

// Returns how many records it took.
pub fn catch_up(edit state: State, id: Str, switch_by: Moment?, now: Moment) -> Size {
  move = error.found(state.moves.get(id))
  search = Search(state, id, now)
    else fail error.conflict("a move that's {move.stage} can't be caught up", code: "wrong_stage")

  keys = choose(state, search, max(search.earliest_switch, switch_by else now))
  new_addresses = uploaded_changes(state, id)

  // As at an upload, these are the serials from before any record is shortened.
  for domain in Set.of(keys.map(key => key.domain)) {
    state.listed_domains.put((id, domain), state.domain(domain).serial)
  }

  for key in keys {
    state.steps.put((id, key), planner.step_for(state.record(key), new_addresses))
    stages.apply_step(edit state, move, (id, key))
  }

  keys.size
}

// All the stragglers of each domain that would be ready by the deadline.
fn choose(state: State, search: Search, deadline: Moment) -> Set<RecordKey> {
  var keys = Set<RecordKey>()
  for domain in search.domains(state) {
    behind = search.behind(state, domain)
    if behind.ready_at is some(ready_at) and ready_at <= deadline { keys.extend(behind.keys) }
  }

  keys
}

fn uploaded_changes(state: State, id: Str) -> NewAddresses {
  Map.of(state.address_changes.all().under(id).values(), change => (change.from, change.to))
}
