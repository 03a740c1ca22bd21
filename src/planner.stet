// Turns a list of address changes into a move, by finding the records that they affect.
import addr { Addr }
import ./aliases
import ./names { Name }
import ./plans { AddressChange, Alias, Move, Step }
import ./state { address_key, PlanKey, RecordKey, State }
import ./warnings

// Each stage is saved as one change, so that it's all or nothing. These keep it small enough.
pub const max_steps = 10_000
pub const max_move_bytes = 2_000_000

// The new address for each old one. It's of the same family, and isn't an old one itself.
pub type NewAddresses = Map<Addr, Addr>
  where it.all((from, to) => {
    (from is :v4(_)) == (to is :v4(_)) and to.unmapped() == to and not it.has(to)
  })

// A second move would take the shortened lifetime for the one to restore.
pub data RecordInOpenMove { key: RecordKey, move_id: Text }

// `largest` has the domains with the most records in the move, and how many each has.
pub data MoveTooLarge { largest: List<DomainShare> }
pub data DomainShare { domain: Name, records: Int }

const max_largest = 10

spec fn is_affected(state: State, key: RecordKey, new_addresses: Map<Addr, Addr>) -> Bool {
  state.records.row(key) is some(record)
    and any from, _ in new_addresses { record.set.points_to(from) }
}

// Whether the step starts from the record as it is, and changes nothing but the old addresses.
spec fn is_faithful(
  state: State,
  key: RecordKey,
  step: Step,
  new_addresses: Map<Addr, Addr>,
) -> Bool {
  state.records.row(key) is some(record)
    and step.original == record.set
    and step.revision == record.revision
    and record.set.moves_to(step.new_values, new_addresses)
}

spec fn only_plans(before: State, after: State, id: Text) -> Bool {
  identical(after.domains, before.domains)
    and identical(after.records, before.records)
    and identical(after.old_versions, before.old_versions)
    and before.moves.row(id) is none
    and after.moves.differs_only_at(before.moves, id)
    and only_adds_steps(before, after, id)
    and only_adds_aliases(before, after, id)
    and only_adds_changes(before, after, id)
}

spec fn only_adds_steps(before: State, after: State, id: Text) -> Bool {
  every key: PlanKey {
    after.steps.row(key) == before.steps.row(key)
      or (key.0 == id and before.steps.row(key) is none and not before.is_in_open_move(key.1))
  }
}

spec fn only_adds_aliases(before: State, after: State, id: Text) -> Bool {
  every key: PlanKey {
    after.aliases.row(key) == before.aliases.row(key)
      or (key.0 == id and before.aliases.row(key) is none)
  }
}

spec fn only_adds_changes(before: State, after: State, id: Text) -> Bool {
  every key: (Text, Int) {
    after.address_changes.row(key) == before.address_changes.row(key)
      or (key.0 == id and before.address_changes.row(key) is none)
  }
}

pub fn plan_move(
  edit state: State,
  id: Str,
  move: Move,
  new_addresses: NewAddresses,
  left_out: Set<Name> = Set(),
) {
  // Every record that points to an old address gets a step, unless its domain is left out.
  claim if succeeds {
    every key: RecordKey {
      if is_affected(old state, key, new_addresses) and not left_out.has(key.domain) {
        state.steps.row((id, key)) is not none
      }
    }
  }

  // Each step differs from its record only by the uploaded changes.
  claim if succeeds {
    every key: RecordKey {
      if (old state).steps.row((id, key)) is none and state.steps.row((id, key)) is some(step) {
        is_faithful(old state, key, step, new_addresses)
      }
    }
  }

  // The move is stored as it was uploaded.
  claim if succeeds {
    state.moves.row(id) == move and every index, entry in new_addresses.entry_list() {
      state.address_changes.row((id, index)) == AddressChange { from: entry.key, to: entry.value }
    }
  }

  // It adds this move's plan and nothing else, and a refusal changes nothing.
  claim if succeeds { only_plans(old state, state, id) } else { identical(state, old state) }

  keys = affected_records(state, new_addresses, left_out)
  require_movable(state, keys)
  for key in keys {
    invariant only_adds_steps(old state, state, id)

    record = state.record(key)
    new_values = record.set.moved(new_addresses).values
    step = Step { original: record.set, new_values, revision: record.revision }
    state.steps.insert((id, key), step)
  }

  // The search goes through left-out domains, since another's alias may lead through one.
  var targets = aliases.leading_to(state, keys.keys().filter(key => key.is_host()))
  targets.retain((key, _) => not left_out.has(key.domain))
  for key, target in targets {
    invariant only_adds_aliases(old state, state, id)

    state.aliases.insert((id, key), Alias { target })
  }

  for name in Set.of((keys.keys() + targets.keys()).map(key => key.domain)) {
    state.listed_domains.insert((id, name), state.domain(name).serial)
  }

  for key, change in warnings.failing_policies(state, new_addresses, left_out) {
    state.warnings.insert((id, key), change)
  }

  for index, entry in new_addresses.entry_list() {
    invariant only_adds_changes(old state, state, id)

    state.address_changes.insert((id, index), AddressChange { from: entry.key, to: entry.value })
  }

  for name in left_out { state.left_out.insert((id, name), ()) }
  state.moves.insert(id, move)
}

fn affected_records(
  state: State,
  new_addresses: Map<Addr, Addr>,
  left_out: Set<Name>,
) -> Set<RecordKey> {
  claim every key: RecordKey {
    if is_affected(state, key, new_addresses) and not left_out.has(key.domain) { result.has(key) }
  }

  claim every key in result { not left_out.has(key.domain) }

  var keys = Set<RecordKey>()
  for from, _ in new_addresses {
    for row in state.records.all_with_key(it => it.address, address_key(from)) {
      key = row.key()
      if not left_out.has(key.domain) { keys.add(key) }
    }
  }

  keys
}

fn require_movable(state: State, keys: Set<RecordKey>) {
  claim if succeeds {
    every key in keys { not state.is_in_open_move(key) }
  }

  if keys.size > max_steps { fail too_large(keys) }
  var bytes = 0
  for key in keys {
    if state.open_move_of(key) is some(move_id) { fail RecordInOpenMove { key, move_id } }
    bytes += key.bytes_for(state.record(key).set)
    if bytes > max_move_bytes { fail too_large(keys) }
  }
}

fn too_large(keys: Set<RecordKey>) -> MoveTooLarge {
  var counts = Map<Name, Int>()
  for key in keys { counts.increment(key.domain) }
  var largest = counts.map((domain, records) => DomainShare { domain, records })
  largest.sort_by(share => (-share.records, share.domain))
  largest.truncate(max_largest)
  MoveTooLarge { largest }
}
