// How large a move may be, after its upload or a catch-up.
import ./names { Name }
import ./state { RecordKey, State }

// Each stage is saved as one change, so that it's all or nothing. These keep it small enough.
pub const max_steps = 10_000
pub const max_move_bytes = 2_000_000

// `largest` has the domains with the most records in the move, and how many each has.
pub data MoveTooLarge { largest: List<DomainShare> }
pub data DomainShare { domain: Name, records: Int }

const max_largest = 10

pub fn MoveTooLarge.new(shares: [DomainShare]) -> MoveTooLarge {
  var largest = shares.sorted_by(share => (-share.records, share.domain))
  largest.truncate(max_largest)
  MoveTooLarge { largest }
}

// A search for records can stop once it has found this many.
pub fn is_too_many(records: Int) -> Bool { records > max_steps }

// Returns none if the move has room for these records. Otherwise it returns how many of them it had
// measured when it found that out. One that's taken again counts once, with its new size.
pub fn exceeded_after(state: State, id: Str, keys: Set<RecordKey>) -> Size? {
  claim if result is none { not is_too_many(keys.size) }

  var records = keys.size, bytes = 0
  for row in state.steps.all().under(id) {
    key = row.key().1
    if keys.has(key) { continue }
    records += 1
    bytes += key.bytes_for(row.value().original)
  }

  if is_too_many(records) or bytes > max_move_bytes { return 0 }
  var measured = 0
  for key in keys {
    measured += 1
    bytes += key.bytes_for(state.record(key).set)
    if bytes > max_move_bytes { return measured }
  }

  none
}
