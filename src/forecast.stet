// The earliest times for a switch and a retirement. They suppose that from now on each stage is
// committed and published as soon as it can be. They're for planning: a commit or a standing never
// relies on them.
import addr { Addr }
import ./retirement
import ./state { address_key, RecordKey, State }

// Use one with a single State. It keeps each move's switch time, since many records share it.
pub type Forecast { pub readonly now: Moment, switch_times: Map<Text, Moment> = Map() }

pub fn Forecast.new(now: Moment) -> Forecast { Forecast { now } }

// Returns none if the move has no switch ahead of it.
pub fn Forecast.earliest_switch(edit self, state: State, move_id: Str) -> Moment? {
  move = state.move(move_id)
  if not move.stage.awaits_switch { return none }
  if @switch_times.get(move_id) is some(known) { return known }
  var earliest = @now
  for row in state.steps.all().under(move_id) {
    (key, step) = (row.key(), row.value())
    if not state.is_unedited(key.1, step) { continue }
    if move.stage == :planned and step.original.ttl > move.short_ttl {
      earliest = max(earliest, @now + Duration.from_seconds(step.original.ttl))
    }

    for version in state.versions_to_outlast(key) {
      earliest = max(earliest, version.earliest_forgotten(@now))
    }
  }

  @switch_times[move_id] = earliest
  earliest
}

// Returns none if the address stays in use even after every open move.
pub fn Forecast.earliest_free(edit self, state: State, address: Addr) -> Moment? {
  if retirement.is_reserved(state, address) { return none }
  var earliest = @now
  for row in state.records.all_with_key(it => it.address, address_key(address)) {
    earliest = max(earliest, try @earliest_release(state, row.key(), address))
  }

  for row in state.old_versions.all_with_key(it => it.address, address_key(address)) {
    earliest = max(earliest, row.value().earliest_forgotten(@now))
  }

  earliest
}

// When nobody will remember that this record pointed to the address.
fn Forecast.earliest_release(edit self, state: State, key: RecordKey, address: Addr) -> Moment? {
  move_id = try state.open_move_of(key)
  switched = state.step((move_id, key)).set_after(:switched, state.move(move_id).short_ttl)
  if switched.addresses().has(address) { return none }
  (try @earliest_switch(state, move_id)) + Duration.from_seconds(switched.ttl)
}

// When the last of the move's old addresses can be free, or none if one of them can't.
pub fn Forecast.earliest_retirement(edit self, state: State, move_id: Str) -> Moment? {
  var earliest = @now
  for row in state.address_changes.all().under(move_id) {
    earliest = max(earliest, try @earliest_free(state, row.value().from))
  }

  earliest
}
