// What `RecordSet.moves_to` means for the machines that a record points to.
part of records

// A moved set points to the successor of each address that it had. It points to no old address,
// unless that's also a new one.
pub proof fn moved_set_points_to(
  was: RecordSet,
  now: RecordSet,
  new_addresses: Map<Addr, Addr>,
  address: Addr,
) {
  require was.moves_to(now.values, new_addresses)
  claim if was.points_to(address) { now.points_to(new_addresses.get(address) else address) }
  claim if now.points_to(address) and new_addresses.has(address) {
    any _, to in new_addresses { to == address }
  }

  if was.values.find_where(value => value.points_to(address)) is some(at)
      and now.values.find_where(value => was.values[at].moves_to(value, new_addresses))
        is some(other) {
    moved_value_points_to(was.values[at], now.values[other], new_addresses, address)
  }

  if now.values.find_where(value => value.points_to(address)) is some(at)
      and was.values.find_where(value => value.moves_to(now.values[at], new_addresses))
        is some(other) {
    moved_value_points_to(was.values[other], now.values[at], new_addresses, address)
  }
}

proof fn moved_value_points_to(
  was: Value,
  now: Value,
  new_addresses: Map<Addr, Addr>,
  address: Addr,
) {
  require was.moves_to(now, new_addresses)
  claim if was.points_to(address) { now.points_to(new_addresses.get(address) else address) }
  claim if now.points_to(address) and new_addresses.has(address) {
    any _, to in new_addresses { to == address }
  }
}
