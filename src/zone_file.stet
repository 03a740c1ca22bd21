// Writes a domain as a zone file (RFC 1035), for a name server to load.
import ./names { Name }
import ./records { Value, is_plain_in_quotes }
import ./state { RecordKey, State }

const soa_ttl = 3600
const soa_timers = "14400 3600 1209600 3600"  // refresh, retry, expiry and negative lifetime
const max_string_bytes = 255

pub fn export_zone(state: State, domain: Name) -> Text {
  var zone = soa_line(state, domain)
  for row in state.records.all_with_key(it => it.domain, domain) {
    (key, set) = (row.key(), row.value().set)
    for value in set.values {
      zone.add("{key.name}. {set.ttl} IN {key.kind().code} {in_zone_file(value)}\n")
    }
  }

  zone
}

fn soa_line(state: State, domain: Name) -> Text {
  servers = state.record(RecordKey.of_name_servers(domain))
  mailbox = if Name.of("hostmaster.{domain}") is some(name) { "{name}." } else { "." }
  serial = u32.wrap(state.domain(domain).serial)  // Serials are meant to wrap (RFC 1982).
  "{domain}. {soa_ttl} IN SOA {servers.set.values[0].written()} {mailbox} {serial} {soa_timers}\n"
}

fn in_zone_file(value: Value) -> Text {
  :text(text) = value else return value.written()
  if text.is_empty() { return quoted("") }
  text.bytes.chunks(max_string_bytes).map(quoted).join(" ")
}

fn quoted(bytes: [u8]) -> Text {
  var text = "\""
  for byte in bytes {
    text.add(if is_plain_in_quotes(byte) { "{Char(byte)}" } else { "\\{byte.zero_pad(3)}" })
  }

  text + "\""
}
