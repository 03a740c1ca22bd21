// Finds the SPF policies that pass an old machine's mail by a range, and won't pass the new one's.
import addr { Addr, Net }
import bitset { BitSet }
import ./names { Name }
import ./plans { AddressChange }
import ./spf
import ./state { range_key, RecordKey, State }

// Returns each record that has such a policy, with the first change that it fails. The move's steps
// have to be stored first, since its switch changes only the records that it holds.
pub fn failing_policies(
  state: State,
  move_id: Str,
  new_addresses: Map<Addr, Addr>,
  left_out: Set<Name>,
) -> Map<RecordKey, AddressChange> {
  claim every key, _ in result { not left_out.has(key.domain) }

  var failing = Map<RecordKey, AddressChange>()
  (from, to) = (new_addresses.keys(), new_addresses.values())
  keys = with_range_over(state, from, left_out)
  if keys.is_empty() { return failing }
  (old_machines, new_machines) = (Machines(from), Machines(to))
  for key in keys {
    is_moved = state.holds(move_id, key)
    var failed = BitSet()
    for text in state.record(key).set.texts() {
      switched = if is_moved { spf.moved(text, new_addresses) } else { text }
      var lost = old_machines.covered_by(spf.passing_ranges(text))
      lost.remove_all(new_machines.covered_by(spf.passing_networks(switched)))
      failed.add_all(lost)
    }

    if failed.first_from(0) is some(first) {
      failing[key] = AddressChange { from: from[first], to: to[first] }
    }
  }

  failing
}

// The records in which a passing range covers one of the addresses.
fn with_range_over(state: State, addresses: [Addr], left_out: Set<Name>) -> Set<RecordKey> {
  claim every key in result { not left_out.has(key.domain) }

  var keys = Set<RecordKey>()
  for length in 0..128 {
    if state.records.all_by(it => it.range).under(length).limit(1).count() == 0 { continue }
    for range in Set.of(addresses.filter_map(address => Net.new(address, length))) {
      for row in state.records.all_with_key(it => it.range, range_key(range)) {
        key = row.key()
        if not left_out.has(key.domain) { keys.add(key) }
      }
    }
  }

  keys
}

// An upload's old addresses, or its new ones. Thousands of policies may each cover thousands of
// them, so a network's are taken as one run of `sorted`, and not one by one. `before[n]` has the
// places in the upload of the first n of those.
type Machines { sorted: List<Addr>, before: List<BitSet> }

fn Machines.new(addresses: [Addr]) -> Machines {
  var places = List.filled_by(addresses.size, place => place)
  places.sort_with((a, b) => addresses[a].is_before(addresses[b]))
  var so_far = BitSet(), before: List<BitSet> = [BitSet()]
  for place in places {
    so_far.add(place)
    before.push(so_far)
  }

  Machines { sorted: places.map(place => addresses[place]), before }
}

// The places in the upload of the addresses that any of the networks covers.
fn Machines.covered_by(self, networks: [Net]) -> BitSet {
  var covered = BitSet()
  for network in networks {
    last = network.last()
    var run = copy @before[@sorted.partition_point(address => not last.is_before(address))]
    run.remove_all(@before[@sorted.partition_point(address => address.is_before(network.first))])
    covered.add_all(run)
  }

  covered
}
