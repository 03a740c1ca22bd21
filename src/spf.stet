// The single addresses that an SPF policy (RFC 7208) names, as in "v=spf1 ip4:192.0.2.1 -all".
part proofs/spf

import addr { Addr }

// Whether the text is a policy that names the address. This and the three functions below follow
// the grammar in the RFC's section 12. They're for claims, so keep them apart from the code.
pub spec fn names(text: [u8], address: Addr) -> Bool {
  terms = text.parts(' ')
  terms[0].equals_no_case_ascii("v=spf1") and any term in terms { named_by(term) == address }
}

spec fn named_by(term: [u8]) -> Addr? {
  mechanism = unqualified(term)
  if mechanism.starts_with_no_case_ascii("ip4:") {
    address = try single_address(mechanism[4..], "32")
    if address is :v4(_) { return address }
  } else if mechanism.starts_with_no_case_ascii("ip6:") {
    address = try single_address(mechanism[4..], "128")
    if address is :v6(_, _) { return address.unmapped() }
  }

  none
}

spec fn unqualified(term: [u8]) -> [u8] {
  if term.first() is some('+' | '-' | '~' | '?') { term[1..] } else { term }
}

spec fn single_address(argument: [u8], full_length: [u8]) -> Addr? {
  addr.parse_spec(argument.strip_suffix("/" + full_length) else argument)
}

// One such term, with the text on each side of its address: "~ip4:" and "/32", for example.
data AddressTerm { before: Text, address: Addr, after: Text }

fn read_term(term: Str) -> AddressTerm? {
  claim result?.address == named_by(term) by {
    keyword_is_cut(term, '4')
    keyword_is_cut(term, '6')
    length_is_cut(term.cut(':').1 else "", "32")
    length_is_cut(term.cut(':').1 else "", "128")
  }

  (mechanism, argument) = term.cut(':')
  (host, prefix_length) = (try argument).cut('/')
  address = try addr.parse(host)
  (keyword, full_length) = if address is :v4(_) { ("ip4", "32") } else { ("ip6", "128") }
  if not without_qualifier(mechanism).equals_no_case_ascii(keyword) { return none }
  if prefix_length is some(length) and length != full_length { return none }
  after = if prefix_length is none { "" } else { "/{full_length}" }

  // Everywhere else, an IPv4-mapped address is read as IPv4.
  before = if address.unmapped() == address { "{mechanism}:" } else { "{mechanism}:::ffff:" }
  AddressTerm { before, address: address.unmapped(), after }
}

const qualifiers = ascii_set("+-~?")

fn without_qualifier(mechanism: [u8]) -> [u8] {
  if mechanism.first() is some(byte) and qualifiers.has(byte) { mechanism[1..] } else { mechanism }
}

fn is_policy(text: Str) -> Bool { text.cut(' ').0.equals_no_case_ascii("v=spf1") }

pub fn addresses(text: Str) -> List<Addr> {
  claim every address: Addr { result.has(address) == names(text, address) }

  if not is_policy(text) { return [] }
  text.split(' ').filter_map(term => read_term(term)?.address)
}

// Replaces each address that has a new one, and keeps every other byte.
pub fn moved(text: Str, new_addresses: Map<Addr, Addr>) -> Text {
  if not is_policy(text) { return text }
  text.split(' ').map(term => moved_term(term, new_addresses) else "{term}").join(" ")
}

fn moved_term(text: Str, new_addresses: Map<Addr, Addr>) -> Text? {
  term = try read_term(text)
  "{term.before}{try new_addresses.get(term.address)}{term.after}"
}
