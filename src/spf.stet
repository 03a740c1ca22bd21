// The addresses and ranges that an SPF policy (RFC 7208) names, as in "v=spf1 ip4:192.0.2.1 -all".
part proofs/spf

import addr { Addr, Net }

// Whether the text is a policy that names the address. This and the three functions below follow
// the grammar in the RFC's section 12. They're for claims, so keep them apart from the code.
pub spec fn names(text: [u8], address: Addr) -> Bool {
  terms = text.parts(' ')
  terms[0].equals_no_case_ascii("v=spf1") and any term in terms { named_by(term) == address }
}

spec fn named_by(term: [u8]) -> Addr? {
  mechanism = unqualified(term)
  if mechanism.starts_with_no_case_ascii("ip4:") {
    address = try single_address(mechanism[4..], "32")
    if address is :v4(_) { return address }
  } else if mechanism.starts_with_no_case_ascii("ip6:") {
    address = try single_address(mechanism[4..], "128")
    if address is :v6(_, _) { return address.unmapped() }
  }

  none
}

spec fn unqualified(term: [u8]) -> [u8] {
  if term.first() is some('+' | '-' | '~' | '?') { term[1..] } else { term }
}

spec fn single_address(argument: [u8], full_length: [u8]) -> Addr? {
  addr.parse_spec(argument.strip_suffix("/" + full_length) else argument)
}

// One such term, with the text on each side of its address: "~ip4:" and "/32", for example.
data AddressTerm { before: Text, address: Addr, after: Text }

fn read_term(term: Str) -> AddressTerm? {
  claim result?.address == named_by(term) by {
    keyword_is_cut(term, '4')
    keyword_is_cut(term, '6')
    length_is_cut(term.cut(':').1 else "", "32")
    length_is_cut(term.cut(':').1 else "", "128")
  }

  (mechanism, argument) = term.cut(':')
  (host, prefix_length) = (try argument).cut('/')
  address = try addr.parse(host)
  (keyword, full_length) = if address is :v4(_) { ("ip4", "32") } else { ("ip6", "128") }
  if not without_qualifier(mechanism).equals_no_case_ascii(keyword) { return none }
  if prefix_length is some(length) and length != full_length { return none }
  after = if prefix_length is none { "" } else { "/{full_length}" }

  // Everywhere else, an IPv4-mapped address is read as IPv4.
  before = if address.unmapped() == address { "{mechanism}:" } else { "{mechanism}:::ffff:" }
  AddressTerm { before, address: address.unmapped(), after }
}

const qualifiers = ascii_set("+-~?")

fn without_qualifier(mechanism: [u8]) -> [u8] {
  if mechanism.first() is some(byte) and qualifiers.has(byte) { mechanism[1..] } else { mechanism }
}

fn is_policy(text: Str) -> Bool { text.cut(' ').0.equals_no_case_ascii("v=spf1") }

pub fn addresses(text: Str) -> List<Addr> {
  claim every address: Addr { result.has(address) == names(text, address) }

  if not is_policy(text) { return [] }
  text.split(' ').filter_map(term => read_term(term)?.address)
}

// What each of a policy's passing `ip4:` and `ip6:` terms covers, even if that's a single address.
pub fn passing_networks(text: Str) -> List<Net> {
  if not is_policy(text) { return [] }
  text.split(' ').filter_map(passing_network)
}

pub fn passing_ranges(text: Str) -> List<Net> {
  passing_networks(text).filter(network => network.first != network.last())
}

fn passing_network(term: Str) -> Net? {
  (mechanism, argument) = term.trim_prefix("+").cut(':')
  network = try addr.parse_net_masked(try argument)
  keyword = if network.first is :v4(_) { "ip4" } else { "ip6" }
  if not mechanism.equals_no_case_ascii(keyword) { return none }

  // An IPv4-mapped range is that IPv4 range, whose prefix is 96 bits shorter.
  first = network.first.unmapped()
  if first == network.first { network } else { Net.new(first, network.prefix_length - 96) }
}

// Each new address is in its old one's family, and isn't IPv4-mapped.
pub spec fn keeps_families(new_addresses: Map<Addr, Addr>) -> Bool {
  every from, to in new_addresses { (from is :v4(_)) == (to is :v4(_)) and to.unmapped() == to }
}

// Whether `now` is the text `was`, with no difference but the new addresses.
pub spec fn is_moved(was: [u8], now: [u8], new_addresses: Map<Addr, Addr>) -> Bool {
  (old_terms, new_terms) = (was.parts(' '), now.parts(' '))
  if not old_terms[0].equals_no_case_ascii("v=spf1") { return now == was }
  new_terms.size == old_terms.size
    and every i in 0..old_terms.size { is_moved_term(old_terms[i], new_terms[i], new_addresses) }
}

// A term that named an old address names the new one, with the same qualifier and keyword. Any
// other term keeps every byte.
spec fn is_moved_term(was: [u8], now: [u8], new_addresses: Map<Addr, Addr>) -> Bool {
  from = named_by(was) else return now == was
  to = new_addresses.get(from) else return now == was
  named_by(now) == to and now.cut(':').0 == was.cut(':').0
}

pub fn moved(text: Str, new_addresses: Map<Addr, Addr>) -> Text {
  claim if keeps_families(new_addresses) { is_moved(text, result, new_addresses) }

  if not is_policy(text) { return text }
  terms = text.split(' ').map(term => moved_term(term, new_addresses))
  prove if keeps_families(new_addresses) {
    every i in 0..terms.size {
      is_moved_term(text.parts(' ')[i], terms[i], new_addresses) and not terms[i].has(' ')
    }
  }

  terms.join(" ")
}

fn moved_term(text: Str, new_addresses: Map<Addr, Addr>) -> Text {
  claim if keeps_families(new_addresses) {
    is_moved_term(text, result, new_addresses) and (text.has(' ') or not result.has(' '))
  }

  term = read_term(text) else return text
  to = new_addresses.get(term.address) else return text
  spec mechanism = text.cut(':').0
  spec host = (if term.before == mechanism + ":" { "" } else { "::ffff:" }) + addr.text_of(to)
  spec written = mechanism + ":" + host + term.after
  prove term.before + addr.text_of(to) + term.after == written
  prove if keeps_families(new_addresses) {
    is_moved_term(text, written, new_addresses) and (text.has(' ') or not written.has(' '))
  } by {
    address_reads_back(to)
    cut_is(text, ':')
    if addr.parse_spec(host) is some(address) {
      term_reads_back(mechanism, host, term.after, address)
    }
  }

  "{term.before}{to}{term.after}"
}
