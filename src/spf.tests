import ./samples { ip, mapping }

const policy = "V=spf1 mx  +IP4:192.0.2.1/32 ip4:192.0.2.10 ip6:2001:DB8:0::1 ip4:192.0.2.1/24 -all"

test "a policy's single addresses are found, however they're spelled" {
  expect addresses(policy) == [ip("192.0.2.1"), ip("192.0.2.10"), ip("2001:db8::1")]
}

test "only the moved addresses are rewritten" {
  changes = mapping([("192.0.2.1", "198.51.100.1"), ("2001:db8::1", "2001:db8::2")])
  expect moved(policy, changes)
    == "V=spf1 mx  +IP4:198.51.100.1/32 ip4:192.0.2.10 ip6:2001:db8::2 ip4:192.0.2.1/24 -all"
}

test "other text names no address, and is left alone" {
  text = each("", "ip4:192.0.2.1", "v=spf10 ip4:192.0.2.1", "v=spf1 a:192.0.2.1 ip6:192.0.2.1")
  expect addresses(text).is_empty()
  expect moved(text, mapping([("192.0.2.1", "198.51.100.1")])) == text
}

test "an IPv4-mapped address is that IPv4 address, and stays mapped when it's moved" {
  text = "v=spf1 ip6:{each("::ffff:192.0.2.1", "::FFFF:c000:201")}/128 -all"
  expect addresses(text) == [ip("192.0.2.1")]
  expect moved(text, mapping([("192.0.2.1", "198.51.100.1")]))
    == "v=spf1 ip6:::ffff:198.51.100.1/128 -all"
}

test "a term has one qualifier at most, at its start" {
  expect addresses("v=spf1 {each("+", "-", "~", "?")}ip4:192.0.2.1") == [ip("192.0.2.1")]
  expect addresses("v=spf1 +-ip4:192.0.2.1 ip4+:192.0.2.1").is_empty()
}
