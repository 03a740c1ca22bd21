// The earliest times for a switch and a retirement. They suppose that from now on each stage is
// committed and published as soon as it can be. A catch-up decides by them which domains to take.
// But waits.stet decides whether a switch may be committed, and retirement.stet whether an address
// is free, and neither relies on them.
import addr { Addr }
import ./old_versions { OldVersion }
import ./records { Ttl }
import ./retirement
import ./state { address_key, RecordKey, State, VersionKey }

// The addresses that a record has after its switch, and when nobody will remember any other.
data Release { kept: Set<Addr>, at: Moment }

// Use one with a single State, because it keeps what it has worked out. Thousands of records can
// share a switch, and hundreds of addresses can share a record.
pub type Forecast {
  pub readonly now: Moment,
  switch_times: Map<Text, Moment> = Map(),
  releases: Map<RecordKey, Release> = Map(),
}

pub fn Forecast.new(now: Moment) -> Forecast { Forecast { now } }

// Returns none if the move has no switch ahead of it.
pub fn Forecast.earliest_switch(edit self, state: State, move_id: Str) -> Moment? {
  if not state.move(move_id).stage.awaits_switch { return none }
  if @switch_times.get(move_id) is some(known) { return known }
  earliest = switch_time(state, move_id, @now)
  @switch_times[move_id] = earliest
  earliest
}

// Whether all that the move's switch waits for would have run out by the deadline.
pub spec fn is_ready_by(state: State, id: Text, now: Moment, deadline: Moment) -> Bool {
  now <= deadline
    and (every key: RecordKey {
      if state.holds_spec(id, key) { is_step_ready_by(state, id, key, now, deadline) }
    })
    and every key: VersionKey {
      if state.is_awaited_address_record(id, key) { is_forgotten_by(state, key, now, deadline) }
    }
}

spec fn is_step_ready_by(
  state: State,
  id: Text,
  key: RecordKey,
  now: Moment,
  deadline: Moment,
) -> Bool {
  state.steps.row((id, key)) is some(step)
    and state.moves.row(id) is some(move)
    and is_outlasted_by(
      state,
      key,
      step.set_after(move.stage, move.short_ttl).ttl,
      move.short_ttl,
      now,
      deadline,
    )
}

pub spec fn is_outlasted_by(
  state: State,
  key: RecordKey,
  ttl: Ttl,
  short_ttl: Ttl,
  now: Moment,
  deadline: Moment,
) -> Bool {
  (ttl <= short_ttl or now + Duration.from_seconds(ttl) <= deadline) and every revision: Int {
    if state.old_versions.row((key, revision)) is some(version)
        and version.ttl > min(ttl, short_ttl) {
      version.earliest_forgotten(now) <= deadline
    }
  }
}

pub spec fn is_forgotten_by(state: State, key: VersionKey, now: Moment, deadline: Moment) -> Bool {
  state.old_versions.row(key) is some(version) and version.earliest_forgotten(now) <= deadline
}

// For a move that has a switch ahead of it.
pub fn switch_time(state: State, move_id: Str, now: Moment) -> Moment {
  claim every deadline: Moment {
    (result <= deadline) == is_ready_by(state, move_id, now, deadline)
  }

  move = state.move(move_id)
  var earliest = now
  for row in state.steps.all().under(move_id) {
    invariant now <= earliest
    invariant every deadline: Moment {
      if is_ready_by(state, move_id, now, deadline) { earliest <= deadline }
    }

    invariant every key: RecordKey {
      if state.holds_spec(move_id, key) and not _rest.rows_left().has((move_id, key)) {
        is_step_ready_by(state, move_id, key, now, earliest)
      }
    }

    (key, step) = (row.key().1, row.value())
    if not state.step_holds(key, step) { continue }
    ttl = step.set_after(move.stage, move.short_ttl).ttl
    earliest = max(earliest, record_outlasted(state, key, ttl, move.short_ttl, now))
  }

  old_addresses = state.old_addresses(move_id)
  spec steps_ready = earliest
  domains = state.listed_domains.keys_in(:under(move_id))
  for done, listed in domains {
    invariant steps_ready <= earliest
    invariant every deadline: Moment {
      if is_ready_by(state, move_id, now, deadline) { earliest <= deadline }
    }

    invariant every key: VersionKey {
      if state.is_awaited_address_record(move_id, key)
          and domains[..done].has((move_id, key.0.domain)) {
        is_forgotten_by(state, key, now, earliest)
      }
    }

    earliest =
      max(earliest, all_forgotten(state.address_records_to_outlast(listed, old_addresses), now))
  }

  earliest
}

// When a switch needn't wait any longer for a record whose lifetime is now `ttl`.
pub fn record_outlasted(
  state: State,
  key: RecordKey,
  ttl: Ttl,
  short_ttl: Ttl,
  now: Moment,
) -> Moment {
  claim every deadline: Moment {
    (result <= deadline)
      == (now <= deadline and is_outlasted_by(state, key, ttl, short_ttl, now, deadline))
  }

  earlier = all_forgotten(state.versions_longer_than(key, min(ttl, short_ttl)), now)
  if ttl > short_ttl { max(earlier, now + Duration.from_seconds(ttl)) } else { earlier }
}

pub fn all_forgotten(versions: [OldVersion], now: Moment) -> Moment {
  claim now <= result and every version in versions { version.earliest_forgotten(now) <= result }
  claim result == now or any version in versions { version.earliest_forgotten(now) == result }

  var earliest = now
  for version in versions { earliest = max(earliest, version.earliest_forgotten(now)) }
  earliest
}

// Returns none if the address stays in use even after every unfinished move.
pub fn Forecast.earliest_free(edit self, state: State, address: Addr) -> Moment? {
  if retirement.is_reserved(state, address) { return none }
  var earliest = @now
  for row in state.records.all_with_key(it => it.address, address_key(address)) {
    earliest = max(earliest, try @earliest_release(state, row.key(), address))
  }

  for row in state.old_versions.all_with_key(it => it.address, address_key(address)) {
    earliest = max(earliest, row.value().earliest_forgotten(@now))
  }

  earliest
}

// When nobody will remember that this record pointed to the address.
fn Forecast.earliest_release(edit self, state: State, key: RecordKey, address: Addr) -> Moment? {
  if not @releases.has(key) { @releases[key] = try @find_release(state, key) }
  release = @releases.get(key) else panic("it has just been added")
  if release.kept.has(address) { none } else { release.at }
}

// Returns none if the record has no switch ahead of it.
fn Forecast.find_release(edit self, state: State, key: RecordKey) -> Release? {
  move_id = try state.holder_of(key)
  switched = state.step((move_id, key)).set_after(:switched, state.move(move_id).short_ttl)
  at = (try @earliest_switch(state, move_id)) + Duration.from_seconds(switched.ttl)
  Release { kept: Set.of(switched.addresses()), at }
}

// When the last of the move's old addresses can be free, or none if one of them can't.
pub fn Forecast.earliest_retirement(edit self, state: State, move_id: Str) -> Moment? {
  var earliest = @now
  for row in state.address_changes.all().under(move_id) {
    earliest = max(earliest, try @earliest_free(state, row.value().from))
  }

  earliest
}
