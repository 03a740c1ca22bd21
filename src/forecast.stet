// The earliest times for a switch and a retirement. They suppose that from now on each stage is
// committed and published as soon as it can be. They're for planning: a commit or a standing never
// relies on them.
import addr { Addr }
import ./retirement
import ./state { address_key, RecordKey, State }

// The addresses that a record has after its switch, and when nobody will remember any other.
data Release { kept: Set<Addr>, at: Moment }

// Use one with a single State, because it keeps what it has worked out. Thousands of records can
// share a switch, and hundreds of addresses can share a record.
pub type Forecast {
  pub readonly now: Moment,
  switch_times: Map<Text, Moment> = Map(),
  releases: Map<RecordKey, Release> = Map(),
}

pub fn Forecast.new(now: Moment) -> Forecast { Forecast { now } }

// Returns none if the move has no switch ahead of it.
pub fn Forecast.earliest_switch(edit self, state: State, move_id: Str) -> Moment? {
  move = state.move(move_id)
  if not move.stage.awaits_switch { return none }
  if @switch_times.get(move_id) is some(known) { return known }
  var earliest = @now
  for row in state.steps.all().under(move_id) {
    (key, step) = (row.key(), row.value())
    if not state.is_unedited(key.1, step) { continue }
    if move.stage == :planned and step.original.ttl > move.short_ttl {
      earliest = max(earliest, @now + Duration.from_seconds(step.original.ttl))
    }

    for version in state.versions_to_outlast(key) {
      earliest = max(earliest, version.earliest_forgotten(@now))
    }
  }

  old_addresses = state.old_addresses(move_id)
  for listed in state.listed_domains.keys_in(:under(move_id)) {
    for version in state.hosts_to_outlast(listed, old_addresses) {
      earliest = max(earliest, version.earliest_forgotten(@now))
    }
  }

  @switch_times[move_id] = earliest
  earliest
}

// Returns none if the address stays in use even after every open move.
pub fn Forecast.earliest_free(edit self, state: State, address: Addr) -> Moment? {
  if retirement.is_reserved(state, address) { return none }
  var earliest = @now
  for row in state.records.all_with_key(it => it.address, address_key(address)) {
    earliest = max(earliest, try @earliest_release(state, row.key(), address))
  }

  for row in state.old_versions.all_with_key(it => it.address, address_key(address)) {
    earliest = max(earliest, row.value().earliest_forgotten(@now))
  }

  earliest
}

// When nobody will remember that this record pointed to the address.
fn Forecast.earliest_release(edit self, state: State, key: RecordKey, address: Addr) -> Moment? {
  if not @releases.has(key) { @releases[key] = try @find_release(state, key) }
  release = @releases.get(key) else panic("it has just been added")
  if release.kept.has(address) { none } else { release.at }
}

// Returns none if the record has no switch ahead of it.
fn Forecast.find_release(edit self, state: State, key: RecordKey) -> Release? {
  move_id = try state.open_move_of(key)
  switched = state.step((move_id, key)).set_after(:switched, state.move(move_id).short_ttl)
  at = (try @earliest_switch(state, move_id)) + Duration.from_seconds(switched.ttl)
  Release { kept: Set.of(switched.addresses()), at }
}

// When the last of the move's old addresses can be free, or none if one of them can't.
pub fn Forecast.earliest_retirement(edit self, state: State, move_id: Str) -> Moment? {
  var earliest = @now
  for row in state.address_changes.all().under(move_id) {
    earliest = max(earliest, try @earliest_free(state, row.value().from))
  }

  earliest
}
