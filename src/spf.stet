// The single addresses that an SPF policy (RFC 7208) names, as in "v=spf1 ip4:192.0.2.1 -all".
import addr { Addr }

// One such term, with the text on each side of its address: "~ip4:" and "/32", for example.
data AddressTerm { before: Text, address: Addr, after: Text }

fn read_term(term: Str) -> AddressTerm? {
  (mechanism, argument) = term.cut(':')
  (host, prefix_length) = (try argument).cut('/')
  address = try addr.parse(host)
  (keyword, full_length) = if address is :v4(_) { ("ip4", "32") } else { ("ip6", "128") }
  if mechanism.trim_chars(qualifiers).lower_ascii() != keyword { return none }
  if prefix_length is some(length) and length != full_length { return none }
  after = if prefix_length is none { "" } else { "/{full_length}" }

  // Everywhere else, an IPv4-mapped address is read as IPv4.
  before = if address.unmapped() == address { "{mechanism}:" } else { "{mechanism}:::ffff:" }
  AddressTerm { before, address: address.unmapped(), after }
}

const qualifiers = ascii_set("+-~?")

fn is_policy(text: Str) -> Bool { text.cut(' ').0.equals_no_case_ascii("v=spf1") }

pub fn addresses(text: Str) -> List<Addr> {
  if not is_policy(text) { return [] }
  text.split(' ').filter_map(term => read_term(term)?.address)
}

// Replaces each address that has a new one, and keeps every other byte.
pub fn moved(text: Str, new_addresses: Map<Addr, Addr>) -> Text {
  if not is_policy(text) { return text }
  text.split(' ').map(term => moved_term(term, new_addresses) else "{term}").join(" ")
}

fn moved_term(text: Str, new_addresses: Map<Addr, Addr>) -> Text? {
  term = try read_term(text)
  "{term.before}{try new_addresses.get(term.address)}{term.after}"
}
