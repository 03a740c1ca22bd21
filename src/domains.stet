// Editing a domain's records, and keeping track of what its name servers have loaded.
import addr { Addr }
import error
import ./names { Name }
import ./old_versions { OldVersion, counted_addresses }
import ./records { Kind, RecordSet }
import ./state {
  Domain, Record, RecordKey, State, VersionKey, keeps_plans, only_confirms, only_writes,
}

// The quota for a domain's records, as `RecordKey.bytes_for` counts them.
const max_domain_bytes = 1_000_000

// A customer's allowance: the most addresses in the old versions that their own edits replaced.
const max_remembered_addresses = 50_000

// A publication clears about this many of a domain's forgotten addresses, and leaves the rest to
// the next. Each lowering of a move's short lifetime adds more, so they may not all fit in one
// change.
const max_cleared_addresses = 100_000

// Whether the one record that may have been written is this one, and not by a move.
spec fn is_edit(before: State, after: State, key: RecordKey, now: Moment) -> Bool {
  only_writes(before, after, none, now)
    and keeps_plans(before, after)
    and after.records.differs_only_at(before.records, key)
}

// A switch waits for earlier versions of the records that it holds, and for replaced address
// records. Each of those was there before, just as it is now.
spec fn adds_no_wait(before: State, after: State) -> Bool {
  every id: Text, key: VersionKey {
    is_same = after.old_versions.row(key) is none
      or after.old_versions.row(key) == before.old_versions.row(key)
    (not after.holds_spec(id, key.0) or (before.holds_spec(id, key.0) and is_same))
      and (not after.is_awaited_address_record(id, key)
        or (before.is_awaited_address_record(id, key) and is_same))
  }
}

// Saves the records that a domain is serving when it's registered.
pub fn put_first_records(
  edit state: State,
  name: Name,
  sets: Map<RecordKey, RecordSet>,
  now: Moment,
) {
  require sets.all((key, _) => key.domain == name)
  claim if succeeds {
    every key, set in sets { state.records.row(key)?.set == set }
  }

  claim if succeeds { only_edits_domain(old state, state, name, now) }
  claim if succeeds and (old state).has_sound_revisions() { state.has_sound_revisions() }

  for key, set in sets {
    invariant only_edits_domain(old state, state, name, now)

    put_record(edit state, key, set, now)
  }
}

spec fn only_edits_domain(before: State, after: State, name: Name, now: Moment) -> Bool {
  only_writes(before, after, none, now) and keeps_plans(before, after) and every key: RecordKey {
    key.domain == name or after.records.row(key) == before.records.row(key)
  }
}

// Saves a customer's record set, in place of any that has its key.
pub fn put_record(edit state: State, key: RecordKey, set: RecordSet, now: Moment) {
  claim if succeeds {
    is_edit(old state, state, key, now) and state.records.row(key)?.set == set
  }

  // No move that was uploaded before this can write the record again.
  claim if succeeds and (old state).has_sound_revisions() {
    state.has_sound_revisions() and every id: Text { not state.holds_spec(id, key) }
  }

  claim if succeeds and (old state).has_sound_revisions() { adds_no_wait(old state, state) }

  if clashes_with_alias(state, key) {
    fail error.conflict("a CNAME can't share its name with other records", code: "alias_clash")
  }

  make_room_for_old_version(edit state, key, now)
  bytes_before = state.records.sum_by(it => it.domain, key.domain)
  write_record(edit state, key, set)
  if state.records.sum_by(it => it.domain, key.domain) > max(max_domain_bytes, bytes_before) {
    fail error.conflict("a domain holds {max_domain_bytes} bytes of records", code: "domain_full")
  }
}

fn clashes_with_alias(state: State, key: RecordKey) -> Bool {
  Kind.all.any(other => {
    (other == :cname) != (key.kind() == :cname)
      and state.records.has(RecordKey(key.domain, key.name, other))
  })
}

pub fn delete_record(edit state: State, key: RecordKey, now: Moment) {
  claim if succeeds {
    is_edit(old state, state, key, now) and state.records.row(key) is none
  }

  // No move that was uploaded before this can write the record again.
  claim if succeeds and (old state).has_sound_revisions() {
    state.has_sound_revisions() and every id: Text { not state.holds_spec(id, key) }
  }

  claim if succeeds and (old state).has_sound_revisions() { adds_no_wait(old state, state) }

  if not state.records.has(key) { fail error.not_found() }
  if key == RecordKey.of_name_servers(key.domain) {
    fail error.conflict("a domain needs its NS record", code: "needs_name_server")
  }

  make_room_for_old_version(edit state, key, now)
  write_record(edit state, key, none)
}

// Other writers wait for an edit, and a refusal would undo this. So it removes only enough
// forgotten versions to make up for the one that the edit adds, and leaves the rest to a
// publication.
fn make_room_for_old_version(edit state: State, key: RecordKey, now: Moment) {
  claim only_forgets(old state, state, now)

  replaced = state.records.get(key) else return
  added = counted_addresses(replaced.set.addresses())

  // An earlier release counted a move's writes too, which may have taken the domain past the limit.
  limit = max(max_remembered_addresses, state.old_versions.sum_by(it => it.domain, key.domain))
  while state.old_versions.sum_by(it => it.domain, key.domain) > limit - added {
    forgotten = first_forgotten(state, key.domain, now) else fail error.conflict(
      "too many earlier edits could still be remembered",
      code: "too_many_edits",
    )
    state.old_versions.remove(forgotten)
  }
}

fn first_forgotten(state: State, name: Name, now: Moment) -> VersionKey? {
  key = try state.old_versions.all_by(it => it.forgotten_at).under(name).limit(1).keys().first()
  if state.old_versions.get(key) is some(version) and version.is_forgotten(now) {
    key
  } else {
    none
  }
}

// Nothing has happened but that forgotten versions were removed.
spec fn only_forgets(before: State, after: State, now: Moment) -> Bool {
  identical(after, State { ..before, old_versions: after.old_versions }) and every key: VersionKey {
    after.old_versions.row(key) == before.old_versions.row(key)
      or (after.old_versions.row(key) is none
        and before.old_versions.row(key) is some(version)
        and version.is_forgotten(now))
  }
}

fn remove_forgotten(edit state: State, name: Name, now: Moment) {
  claim only_forgets(old state, state, now)

  var cleared = 0
  for key in state.old_versions.all_with_key(it => it.domain, name).keys() {
    if cleared >= max_cleared_addresses { break }
    if state.old_versions.get(key) is some(version) and version.is_forgotten(now) {
      cleared += counted_addresses(version.addresses)
      state.old_versions.remove(key)
    }
  }
}

// Every write to a record goes through here. A `set` of none deletes it.
pub fn write_record(edit state: State, key: RecordKey, set: RecordSet?, move_id: Str? = none) {
  // What it replaces goes on counting, with its addresses and lifetime, as still being served.
  claim if (old state).records.row(key) is some(was) {
    state.old_versions.row((key, was.revision)) is some(version)
      and version.ttl == was.set.ttl
      and version.withdrawn_at is none
      and every address: Addr { version.addresses.has(address) == was.set.points_to(address) }
  }

  // The domain's serial goes up by one, and that's the record's revision.
  claim (old state).domains.row(key.domain) is some(was)
    and state.domains.row(key.domain) is some(now)
    and now.serial == was.serial + 1
    and now.owner == was.owner
    and now.published_serial == was.published_serial
  claim state.records.row(key)?.set == set
  claim if state.records.row(key) is some(record) {
    record.revision == state.domains.row(key.domain)?.serial and record.move_id == move_id
  }

  claim if (old state).records.row(key) is some(was) {
    (old state).old_versions.row((key, was.revision)) is none
      and state.old_versions.row((key, was.revision)) is some(version)
      and version.addresses == was.set.addresses()
      and version.is_replaced_by_move == (move_id is not none)
      and version.replaced_in == state.domains.row(key.domain)?.serial
      and state.old_versions.differs_only_at((old state).old_versions, (key, was.revision))
  } else {
    identical(state.old_versions, (old state).old_versions)
  }

  // Nothing else changes.
  claim state.domains.differs_only_at((old state).domains, key.domain)
  claim state.records.differs_only_at((old state).records, key)
  claim identical(state, State {
    ..old state,
    domains: state.domains,
    records: state.records,
    old_versions: state.old_versions,
  })

  var domain = state.domain(key.domain)
  domain.serial += 1
  state.domains.put(key.domain, domain)
  if state.records.get(key) is some(replaced) {
    // A version with no addresses is kept too, since a later switch has to outlast its lifetime.
    addresses = replaced.set.addresses()
    version = OldVersion {
      addresses,
      ttl: replaced.set.ttl,
      replaced_in: domain.serial,
      is_replaced_by_move: move_id is not none,
    }

    state.old_versions.insert((key, replaced.revision), version)
  }

  if set is some(kept) {
    state.records.put(key, Record { set: kept, revision: domain.serial, move_id })
  } else {
    state.records.remove(key)
  }
}

// Records that every name server has loaded the export that had this serial. The lifetimes of what
// it replaced start to run out now.
pub fn confirm_published(edit state: State, name: Name, serial: Int, now: Moment) {
  claim only_confirms(old state, state, now)
  claim if succeeds { state.domains.row(name)?.published_serial == serial }

  var domain = state.domain(name)
  if serial < domain.published_serial or serial > domain.serial {
    fail error.conflict(
      "the serial must be {domain.published_serial} to {domain.serial}",
      code: "bad_serial",
    )
  }

  domain.published_serial = serial
  state.domains.put(name, domain)
  remove_forgotten(edit state, name, now)
  withdraw_replaced(edit state, name, serial, now)
}

fn withdraw_replaced(edit state: State, name: Name, serial: Int, now: Moment) {
  claim identical(state, State { ..old state, old_versions: state.old_versions })
  claim every key: VersionKey {
    state.old_versions.row(key) == (old state).old_versions.row(key)
      or ((old state).old_versions.row(key) is some(version)
        and key.0.domain == name
        and version.withdrawn_at is none
        and version.replaced_in <= serial
        and state.old_versions.row(key) == OldVersion { ..version, withdrawn_at: now })
  }

  for key in state.old_versions.all_with_key(it => it.domain, name).keys() {
    if state.old_versions.get(key) is some(version)
        and version.withdrawn_at is none
        and version.replaced_in <= serial {
      state.old_versions.put(key, OldVersion { ..version, withdrawn_at: now })
    }
  }
}
