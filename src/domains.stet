// Editing a domain's records, and keeping track of what its name servers have loaded.
import error
import ./names { Name }
import ./records { Kind, RecordSet }
import ./state { Record, RecordKey, State }

// The quota for a domain's records, as `RecordKey.bytes_for` counts them.
const max_domain_bytes = 1_000_000

// Saves a customer's record set, in place of any that has its key.
pub fn put_record(edit state: State, key: RecordKey, set: RecordSet) {
  if clashes_with_alias(state, key) {
    fail error.conflict("a CNAME can't share its name with other records", code: "alias_clash")
  }

  bytes_before = state.records.sum_by(it => it.domain, key.domain)
  write_record(edit state, key, set)
  if state.records.sum_by(it => it.domain, key.domain) > max(max_domain_bytes, bytes_before) {
    fail error.conflict("a domain holds {max_domain_bytes} bytes of records", code: "domain_full")
  }
}

fn clashes_with_alias(state: State, key: RecordKey) -> Bool {
  Kind.all.any(other => {
    (other == :cname) != (key.kind() == :cname)
      and state.records.has(RecordKey(key.domain, key.name, other))
  })
}

pub fn delete_record(edit state: State, key: RecordKey) {
  if not state.records.has(key) { fail error.not_found() }
  if key == RecordKey.of_name_servers(key.domain) {
    fail error.conflict("a domain needs its NS record", code: "needs_name_server")
  }

  write_record(edit state, key, none)
}

// Every write to a record goes through here. A `set` of none deletes it.
fn write_record(edit state: State, key: RecordKey, set: RecordSet?) {
  var domain = state.domain(key.domain)
  domain.serial += 1
  state.domains.put(key.domain, domain)
  if set is some(kept) {
    state.records.put(key, Record { set: kept, revision: domain.serial })
  } else {
    state.records.remove(key)
  }
}

// Records that every name server has loaded the export that had this serial.
pub fn confirm_published(edit state: State, name: Name, serial: Int) {
  var domain = state.domain(name)
  if serial < domain.published_serial or serial > domain.serial {
    fail error.conflict(
      "the serial must be {domain.published_serial} to {domain.serial}",
      code: "bad_serial",
    )
  }

  domain.published_serial = serial
  state.domains.put(name, domain)
}
