// Turns a list of address changes into a move, by finding the records that they affect.
import addr { Addr }
import server/store
import ./aliases
import ./findings
import ./move_size { DomainShare, MoveTooLarge }
import ./names { Name }
import ./plans { AddressChange, Move, Step }
import ./state { address_key, PlanKey, Record, RecordKey, State }
import ./warnings

// The new address for each old one. It's of the same family, and isn't an old one itself.
pub type NewAddresses = Map<Addr, Addr>
  where it.all((from, to) => {
    (from is :v4(_)) == (to is :v4(_)) and to.unmapped() == to and not it.has(to)
  })

// A second move would take the shortened lifetime for the one to restore.
pub data RecordHeld { key: RecordKey, move_id: Text }

// A catch-up of either move would take the records that the other had already switched.
pub data CrossedMove { move_id: Text }

spec fn is_affected(state: State, key: RecordKey, new_addresses: Map<Addr, Addr>) -> Bool {
  state.records.row(key) is some(record)
    and any from, _ in new_addresses { record.set.points_to(from) }
}

// Whether the step starts from the record as it is, and changes nothing but the old addresses.
spec fn is_faithful(
  state: State,
  key: RecordKey,
  step: Step,
  new_addresses: Map<Addr, Addr>,
) -> Bool {
  state.records.row(key) is some(record)
    and step.original == record.set
    and step.revision == record.revision
    and step.reached == :planned
    and record.set.moves_to(step.new_values, new_addresses)
}

spec fn only_plans(before: State, after: State, id: Text) -> Bool {
  identical(after.domains, before.domains)
    and identical(after.records, before.records)
    and identical(after.old_versions, before.old_versions)
    and before.moves.row(id) is none
    and after.moves.differs_only_at(before.moves, id)
    and only_adds_steps(before, after, id)
    and only_adds(before.aliases, after.aliases, id)
    and only_adds(before.address_changes, after.address_changes, id)
    and only_adds(before.warnings, after.warnings, id)
    and only_adds(before.listed_domains, after.listed_domains, id)
    and only_adds(before.left_out, after.left_out, id)
}

spec fn only_adds_steps(before: State, after: State, id: Text) -> Bool {
  every key: PlanKey {
    after.steps.row(key) == before.steps.row(key)
      or (key.0 == id and before.steps.row(key) is none and not before.has_holder(key.1))
  }
}

// Nothing has happened to the table but that this move has added rows.
spec fn only_adds<K: store.SavedKey, V: Copy + Owned + Equal, By: store.Indexes<(Text, K), V>>(
  before: store.Table<(Text, K), V, store.InMemory, By>,
  after: store.Table<(Text, K), V, store.InMemory, By>,
  id: Text,
) -> Bool {
  every key: (Text, K) {
    after.row(key) == before.row(key) or (key.0 == id and before.row(key) is none)
  }
}

spec fn is_added<K: store.SavedKey, V: Copy + Owned, By: store.Indexes<K, V>>(
  before: store.Table<K, V, store.InMemory, By>,
  after: store.Table<K, V, store.InMemory, By>,
  key: K,
) -> Bool {
  before.row(key) is none and after.row(key) is not none
}

spec fn is_listed(before: State, after: State, key: PlanKey) -> Bool {
  is_added(before.steps, after.steps, key) or is_added(before.aliases, after.aliases, key)
}

pub fn plan_move(
  edit state: State,
  id: Str,
  move: Move,
  new_addresses: NewAddresses,
  left_out: Set<Name> = Set(),
) {
  // Every record that points to an old address gets a step, unless its domain is left out.
  claim if succeeds {
    every key: RecordKey {
      if is_affected(old state, key, new_addresses) and not left_out.has(key.domain) {
        state.steps.row((id, key)) is not none
      }
    }
  }

  // Each step differs from its record only by the uploaded changes.
  claim if succeeds {
    every key: RecordKey {
      if (old state).steps.row((id, key)) is none and state.steps.row((id, key)) is some(step) {
        is_faithful(old state, key, step, new_addresses)
      }
    }
  }

  // The move is stored as it was uploaded.
  claim if succeeds {
    state.moves.row(id) == move and every index, entry in new_addresses.entry_list() {
      state.address_changes.row((id, index)) == AddressChange { from: entry.key, to: entry.value }
    }
  }

  // None of its changes crosses a move that has a switch ahead.
  claim if succeeds {
    every key: (Text, Int), other: Text {
      if (old state).address_changes.row(key) is none
          and state.address_changes.row(key) is some(change) {
        not (old state).is_crossed_by(other, change)
      }
    }
  }

  // It leaves out just the domains that it was asked to, and they get no step, alias or warning.
  claim if succeeds {
    every name: Name {
      is_added((old state).left_out, state.left_out, (id, name)) == left_out.has(name)
    }
  }

  claim if succeeds {
    every key: RecordKey {
      if left_out.has(key.domain) {
        not is_listed(old state, state, (id, key))
          and not is_added((old state).warnings, state.warnings, (id, key))
      }
    }
  }

  // It keeps the present serial of each domain that gets a step or an alias, and of none that's
  // left out.
  claim if succeeds {
    every key: RecordKey {
      if is_listed(old state, state, (id, key)) {
        state.listed_domains.row((id, key.domain)) is not none
      }
    }
  }

  claim if succeeds {
    every name: Name {
      if is_added((old state).listed_domains, state.listed_domains, (id, name)) {
        state.listed_domains.row((id, name)) == state.domains.row(name)?.serial
          and not left_out.has(name)
      }
    }
  }

  // It adds this move's plan and nothing else, and a refusal changes nothing.
  claim if succeeds { only_plans(old state, state, id) } else { identical(state, old state) }

  keys = records_to_plan(state, id, new_addresses, left_out)
  require_uncrossed(state, new_addresses)
  require_new_id(state, id)
  add_steps(edit state, id, keys, new_addresses)

  found = aliases.leading_to(state, keys.keys(), left_out)
  findings.replace_all(edit state.aliases, id, found)
  findings.list_domains(edit state, id, keys, found)
  failing = warnings.failing_policies(state, id, new_addresses, left_out)
  findings.replace_all(edit state.warnings, id, failing)

  add_changes(edit state, id, new_addresses)
  add_left_out(edit state, id, left_out)
  state.moves.insert(id, move)
}

// findings.stet replaces any rows that a move has, but an upload only adds them.
fn require_new_id(state: State, id: Str) {
  claim every key: RecordKey {
    state.aliases.row((id, key)) is none and state.warnings.row((id, key)) is none
  }

  claim every name: Name { state.listed_domains.row((id, name)) is none }

  is_new = state.aliases.keys_in(:under(id)).is_empty()
    and state.warnings.keys_in(:under(id)).is_empty()
    and state.listed_domains.keys_in(:under(id)).is_empty()
  if not is_new { panic("a move's id is never used twice") }
}

fn add_steps(edit state: State, id: Str, keys: Set<RecordKey>, new_addresses: NewAddresses) {
  proved require every key in keys { not state.has_holder(key) }

  for key in keys {
    invariant only_adds_steps(old state, state, id)
    invariant every added: RecordKey {
      if is_added((old state).steps, state.steps, (id, added)) { keys.has(added) }
    }

    state.steps.insert((id, key), step_for(state.record(key), new_addresses))
  }
}

fn add_changes(edit state: State, id: Str, new_addresses: NewAddresses) {
  for index, entry in new_addresses.entry_list() {
    invariant only_adds((old state).address_changes, state.address_changes, id)

    state.address_changes.insert((id, index), AddressChange { from: entry.key, to: entry.value })
  }
}

fn add_left_out(edit state: State, id: Str, left_out: Set<Name>) {
  for name in left_out {
    invariant only_adds((old state).left_out, state.left_out, id)

    state.left_out.insert((id, name), ())
  }
}

pub fn step_for(record: Record, new_addresses: NewAddresses) -> Step {
  claim result.original == record.set and result.revision == record.revision
  claim result.reached == :planned and record.set.moves_to(result.new_values, new_addresses)

  new_values = record.set.moved(new_addresses).values
  Step { original: record.set, new_values, revision: record.revision }
}

fn records_to_plan(
  state: State,
  id: Str,
  new_addresses: Map<Addr, Addr>,
  left_out: Set<Name>,
) -> Set<RecordKey> {
  claim if succeeds {
    every key: RecordKey {
      if is_affected(state, key, new_addresses) and not left_out.has(key.domain) { result.has(key) }
    }
  }

  claim if succeeds {
    every key in result { not left_out.has(key.domain) and not state.has_holder(key) }
  }

  keys = affected_records(state, new_addresses, left_out)
  if move_size.exceeded_after(state, id, keys) is some(measured) {
    // An overlap among the records that were measured is refused before the size.
    require_no_holder(state, Set.of(keys.keys()[..measured]))
    fail too_large(state, new_addresses, left_out)
  }

  require_no_holder(state, keys)
  keys
}

// It stops once it has too many for a move.
fn affected_records(
  state: State,
  new_addresses: Map<Addr, Addr>,
  left_out: Set<Name>,
) -> Set<RecordKey> {
  claim move_size.is_too_many(result.size) or every key: RecordKey {
    if is_affected(state, key, new_addresses) and not left_out.has(key.domain) { result.has(key) }
  }

  claim every key in result { not left_out.has(key.domain) }

  var keys = Set<RecordKey>()
  for from, _ in new_addresses {
    for row in state.records.all_with_key(it => it.address, address_key(from)) {
      key = row.key()
      if not left_out.has(key.domain) { keys.add(key) }
      if move_size.is_too_many(keys.size) { return keys }
    }
  }

  keys
}

fn require_no_holder(state: State, keys: Set<RecordKey>) {
  claim if succeeds {
    every key in keys { not state.has_holder(key) }
  }

  for key in keys {
    if state.holder_of(key) is some(move_id) { fail RecordHeld { key, move_id } }
  }
}

fn require_uncrossed(state: State, new_addresses: Map<Addr, Addr>) {
  claim succeeds == every from, to in new_addresses {
    every id: Text { not state.is_crossed_by(id, AddressChange { from, to }) }
  }

  crossed = new_addresses.filter_map((from, to) => first_crossed(state, AddressChange { from, to }))
  if crossed.min() is some(move_id) { fail CrossedMove { move_id } }
}

fn first_crossed(state: State, change: AddressChange) -> Text? {
  claim (result is none) == every id: Text { not state.is_crossed_by(id, change) }

  arriving = state.address_changes.all_with_key(it => it.to, address_key(change.from)).keys()
  leaving = state.address_changes.all_with_key(it => it.from, address_key(change.to)).keys()
  keys = arriving + leaving
  prove every key: (Text, Int) {
    keys.has(key)
      == (state.address_changes.row(key) is some(own)
        and (own.to == change.from or own.from == change.to))
  }

  keys
    .filter_map(((id, _)) => if state.move(id).stage.awaits_switch { some(id) } else { none })
    .min()
}

// This counts a domain at a time, since there may be too many records to hold all their keys.
fn too_large(state: State, new_addresses: Map<Addr, Addr>, left_out: Set<Name>) -> MoveTooLarge {
  var names = Set<Name>()
  for from, _ in new_addresses {
    for row in state.records.all_with_key(it => it.address, address_key(from)) {
      names.add(row.key().domain)
    }
  }

  shares = names.difference(left_out).map(domain => {
    records = state.records.all_with_key(it => it.domain, domain).values().count(record => {
      record.set.addresses().any(address => new_addresses.has(address))
    })

    DomainShare { domain, records }
  })

  MoveTooLarge(shares)
}
