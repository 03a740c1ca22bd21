// Finds the records that name one of a move's old addresses, and that it has skipped or doesn't
// list.
import addr { Addr }
import ./forecast { all_forgotten, is_forgotten_by, is_outlasted_by, is_ready_by, record_outlasted }
import ./names { Name }
import ./state { address_key, RecordKey, State, VersionKey }

// One domain's stragglers. `held_by` is the earliest other move that holds one of them, and so
// blocks the domain. If there's none, `ready_at` is when the switch could be if this domain alone
// were taken now.
pub data Behind { keys: List<RecordKey>, held_by: Text?, ready_at: Moment? }

// What's the same for each of a move's domains. Use one with a single State.
pub data StragglerSearch {
  move_id: Text,
  now: Moment,
  old_addresses: Set<Addr>,
  earliest_switch: Moment,
}

pub spec fn StragglerSearch.suits(self, state: State) -> Bool {
  every address: Addr {
    @old_addresses.has(address) == state.is_old_address(@move_id, address)
  }
}

// Whether all that taking the record adds to the move's wait would have run out by the deadline.
pub spec fn adds_no_wait_past(
  state: State,
  id: Text,
  key: RecordKey,
  now: Moment,
  deadline: Moment,
) -> Bool {
  state.records.row(key) is some(record)
    and state.moves.row(id) is some(move)
    and state.domains.row(key.domain) is some(domain)
    and is_outlasted_by(state, key, record.set.ttl, move.short_ttl, now, deadline)
    and every version: VersionKey {
      if version.0.domain == key.domain
          and state.is_replaced_address_record(id, version, domain.serial) {
        is_forgotten_by(state, version, now, deadline)
      }
    }
}

// Returns none if the move has no switch ahead of it, and so no stragglers.
pub fn StragglerSearch.new(state: State, move_id: Str, now: Moment) -> StragglerSearch? {
  claim (result is not none) == (state.moves.row(move_id)?.stage is some(:planned | :shortened))
  claim if result is some(search) {
    search.move_id == move_id and search.now == now and search.suits(state)
  }

  claim if result is some(search) {
    every deadline: Moment {
      (search.earliest_switch <= deadline) == is_ready_by(state, move_id, now, deadline)
    }
  }

  if not state.move(move_id).stage.awaits_switch { return none }
  earliest_switch = forecast.switch_time(state, move_id, now)
  StragglerSearch { move_id, now, old_addresses: state.old_addresses(move_id), earliest_switch }
}

// The domains that have stragglers. There may be too many records to hold all their keys.
pub fn StragglerSearch.domains(self, state: State) -> Set<Name> {
  claim every name in result { state.left_out.row((@move_id, name)) is none }

  var names = Set<Name>()
  for address in @old_addresses {
    for row in state.records.all_with_key(it => it.address, address_key(address)) {
      key = row.key()
      if names.has(key.domain) or state.left_out.has((@move_id, key.domain)) { continue }
      if not state.holds(@move_id, key) { names.add(key.domain) }
    }
  }

  names
}

// For one of the domains that `domains` returned.
pub fn StragglerSearch.behind(self, state: State, domain: Name) -> Behind {
  proved require @suits(state) and state.left_out.row((@move_id, domain)) is none
  claim every key: RecordKey {
    result.keys.has(key) == (key.domain == domain and state.is_straggler(@move_id, key))
  }

  claim if result.ready_at is not none {
    every key in result.keys { not state.has_holder(key) }
  }

  claim if result.ready_at is some(ready_at) {
    every key in result.keys { adds_no_wait_past(state, @move_id, key, @now, ready_at) }
  }

  keys = @keys_in(state, domain)
  held_by = keys.filter_map(key => state.holder_of(key)).min()
  ready_at = if held_by is none { some(@ready_at(state, domain, keys)) } else { none }
  Behind { keys, held_by, ready_at }
}

fn StragglerSearch.keys_in(self, state: State, domain: Name) -> List<RecordKey> {
  proved require @suits(state) and state.left_out.row((@move_id, domain)) is none
  claim every key: RecordKey {
    result.has(key) == (key.domain == domain and state.is_straggler(@move_id, key))
  }

  var keys = List<RecordKey>()
  for row in state.records.all_with_key(it => it.domain, domain) {
    invariant every key in keys { key.domain == domain and state.is_straggler(@move_id, key) }
    invariant every key: RecordKey {
      if key.domain == domain and state.is_straggler(@move_id, key) {
        keys.has(key) or _rest.rows_left().has(key)
      }
    }

    names_old_address = row.value().set.addresses().any(address => @old_addresses.has(address))
    prove state.is_straggler(@move_id, row.key())
      == (names_old_address and not state.holds_spec(@move_id, row.key()))
    if names_old_address and not state.holds(@move_id, row.key()) { keys.push(row.key()) }
  }

  keys
}

fn StragglerSearch.ready_at(self, state: State, domain: Name, keys: [RecordKey]) -> Moment {
  proved require @suits(state) and every key in keys { key.domain == domain }
  claim every key in keys { adds_no_wait_past(state, @move_id, key, @now, result) }

  short_ttl = state.move(@move_id).short_ttl
  replaced =
    state.replaced_address_records(@move_id, domain, state.domain(domain).serial, @old_addresses)
  var earliest = max(@earliest_switch, all_forgotten(replaced, @now))
  for key in keys {
    ttl = state.record(key).set.ttl
    earliest = max(earliest, record_outlasted(state, key, ttl, short_ttl, @now))
  }

  earliest
}
