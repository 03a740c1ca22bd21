// Lemmas that connect the code's cuts and joins with the grammar in `named_by`.
part of spf

proof fn address_has_no_separator(host: [u8]) {
  claim if addr.parse_spec(host) is not none { not host.has('/') and not host.has(' ') }
}

// Cutting a term's argument at its first slash finds the address and the prefix length.
proof fn length_is_cut(argument: [u8], full_length: [u8]) {
  claim single_address(argument, full_length)
    == if argument.cut('/').1 is some(length) and length != full_length {
      none
    } else {
      addr.parse_spec(argument.cut('/').0)
    }
}

// Cutting a term at its first colon finds the keyword and the argument.
proof fn keyword_is_cut(term: [u8], digit: u8) {
  require digit is '4' | '6'

  spec has_keyword = unqualified(term).starts_with_no_case_ascii(['i', 'p', digit, ':'])
  claim has_keyword
    == (term.cut(':').1 is not none
      and unqualified(term.cut(':').0).equals_no_case_ascii(['i', 'p', digit]))
  claim if has_keyword { term.cut(':').1 == some(unqualified(term)[4..]) }
}

proof fn address_reads_back(address: Addr) {
  claim addr.parse_spec(addr.text_of(address)) == address
  claim if address is :v4(_) {
    addr.parse_spec("::ffff:" + addr.text_of(address)) is some(mapped)
      and mapped is :v6(_, _)
      and mapped.unmapped() == address
  }

  addr.text_round_trip(address)
  if address is :v4(bits) { ip_reads_mapped(Int(bits)) }
}

proof fn term_reads_back(mechanism: [u8], host: [u8], after: [u8], address: Addr) {
  require not mechanism.has(':'), addr.parse_spec(host) == address
  require unqualified(mechanism).equals_no_case_ascii(if address is :v4(_) { "ip4" } else { "ip6" })
  require after == "" or after == if address is :v4(_) { "/32" } else { "/128" }

  spec term = mechanism + ":" + host + after
  claim named_by(term) == address.unmapped() and term.cut(':').0 == mechanism
  claim mechanism.has(' ') or not term.has(' ')

  cut_join(mechanism, ':', host + after)
  keyword_is_cut(term, '4')
  keyword_is_cut(term, '6')
  address_has_no_separator(host)
  cut_join(host, '/', "32")
  cut_join(host, '/', "128")
  length_is_cut(host + after, "32")
  length_is_cut(host + after, "128")
}

// After a move, a policy names each of its addresses' successors, and no other address.
pub proof fn moved_policy_names(
  was: [u8],
  now: [u8],
  new_addresses: Map<Addr, Addr>,
  address: Addr,
) {
  require is_moved(was, now, new_addresses)
  claim if names(was, address) { names(now, new_addresses.get(address) else address) }
  claim if names(now, address) {
    any from: Addr {
      names(was, from) and (new_addresses.get(from) else from) == address
    }
  }
}
