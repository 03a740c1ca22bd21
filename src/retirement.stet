// Whether the machine at an address can be retired.
import addr { Addr }
import ./state { address_key, RecordKey, State, VersionKey }

pub type Standing =
  | in_use       // A record points to it.
  | reserved     // A move is going to switch records to it.
  | unpublished  // No record here points to it, but the name servers may still serve one that did.
  | remembered   // They don't, but outside servers could still remember one.
  | free

pub fn standing(state: State, address: Addr, now: Moment) -> Standing {
  // No known record points to a free address.
  claim if result == :free {
    every key: RecordKey {
      if state.records.row(key) is some(record) { not record.set.points_to(address) }
    }
  }

  // Each one that did was taken off the name servers at least its lifetime ago.
  claim if result == :free {
    every key: VersionKey {
      if state.old_versions.row(key) is some(version) and version.addresses.has(address) {
        version.withdrawn_at is some(withdrawn) and withdrawn + 1s * version.ttl <= now
      }
    }
  }

  if state.records.count_by(it => it.address, address_key(address)) > 0 { return :in_use }

  if is_reserved(state, address) { return :reserved }
  versions = state.old_versions.all_with_key(it => it.address, address_key(address)).values()
  if versions.any(version => version.withdrawn_at is none) { return :unpublished }
  if versions.any(version => not version.is_forgotten(now)) { return :remembered }
  :free
}

pub fn is_reserved(state: State, address: Addr) -> Bool {
  state.address_changes
    .all_with_key(it => it.to, address_key(address))
    .keys()
    .any(((move_id, _)) => state.move(move_id).stage.awaits_switch)
}
