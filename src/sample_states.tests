// Stored data for the tests that work on a plain `State`.
import ./domains
import ./names { Name }
import ./samples { record_set }
import ./state { Domain, RecordKey, State }

fn add_domain(edit state: State, name: Name) {
  if not state.domains.has(name) { state.domains.put(name, Domain { owner: "ann", serial: 0 }) }
}

// Ann owns each of the domains, and they have no records yet.
pub fn with_domains(names: [Text]) -> State {
  var state = State {}
  for name in names { add_domain(edit state, Name(name)) }
  state
}

// Saves an SPF policy that's padded to count as `bytes` bytes, and adds its domain if that's new.
pub fn save_policy(
  edit state: State,
  domain: Name,
  number: Int,
  bytes: Size,
  ttl: Int = 60,
  terms: Str = "ip4:192.0.2.1",
) {
  add_domain(edit state, domain)
  key = RecordKey(domain, Name("{number.zero_pad(5)}.{domain}"), :txt)
  set = record_set(:txt, ttl, ["v=spf1 {terms}".pad_end(bytes - 32)])
  expect key.bytes_for(set) == bytes
  domains.write_record(edit state, key, set)
}

// Adds 20 domains, each with 3,500 records that point to 192.0.2.1. Their keys alone take 35 MB.
pub fn add_long_named_records(edit state: State) {
  set = record_set(:a, 60, ["192.0.2.1"])
  for number in 10..30 {
    domain = Name("{"a".repeat(63)}.".repeat(3) + "{"a".repeat(51)}{number}.de")
    add_domain(edit state, domain)
    for i in 0..3_500 {
      domains.write_record(edit state, RecordKey(domain, Name("{i}.{domain}"), :a), set)
    }
  }
}
