// Lemmas that connect the cuts in `read_term` with the grammar in `named_by`.
part of spf

proof fn address_has_no_separator(host: [u8]) {
  claim if addr.parse_spec(host) is not none { not host.has('/') and not host.has(' ') }
}

// Cutting a term's argument at its first slash finds the address and the prefix length.
proof fn length_is_cut(argument: [u8], full_length: [u8]) {
  claim single_address(argument, full_length)
    == if argument.cut('/').1 is some(length) and length != full_length {
      none
    } else {
      addr.parse_spec(argument.cut('/').0)
    }

  cut_is(argument, '/')
  address_has_no_separator(argument)
  if argument.strip_suffix("/" + full_length) is some(host) {
    prove argument == host + ['/'] + full_length
    address_has_no_separator(host)
    cut_join(host, '/', full_length)
  }
}

// Cutting a term at its first colon finds the keyword and the argument.
proof fn keyword_is_cut(term: [u8], digit: u8) {
  require digit is '4' | '6'

  spec has_keyword = unqualified(term).starts_with_no_case_ascii(['i', 'p', digit, ':'])
  claim has_keyword
    == (term.cut(':').1 is not none
      and unqualified(term.cut(':').0).equals_no_case_ascii(['i', 'p', digit]))
  claim if has_keyword { term.cut(':').1 == some(unqualified(term)[4..]) }

  cut_is(term, ':')
  if has_keyword {
    mechanism = unqualified(term)
    colon = term.size - mechanism.size + 3
    prove mechanism[0].lower_ascii() == 'i' and mechanism[1].lower_ascii() == 'p'
    prove mechanism[2].lower_ascii() == digit and mechanism[3].lower_ascii() == ':'
    prove term == term[..colon] + [':'] + term[colon + 1..]
    prove not term[..colon].has(':')
    cut_join(term[..colon], ':', term[colon + 1..])
  }
}
