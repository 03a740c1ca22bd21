import ./samples { ip, mapping, record_set }

fn rewritten(kind: Kind, text: Str) -> Text? { (try Value.read(kind, text)).written() }

test "each type's values are read, and written in one spelling" {
  expect rewritten(:a, "192.0.2.1") == "192.0.2.1"
  expect rewritten(:aaaa, "2001:DB8:0:0::1") == "2001:db8::1"
  expect rewritten(each(:cname, :ns), "Host.example.de") == "host.example.de."
  expect rewritten(:mx, "10  mail.example.de.") == "10 mail.example.de."
  expect rewritten(:mx, "0 .") == "0 ."
  expect rewritten(:srv, "0 1 993 mail.example.de") == "0 1 993 mail.example.de."
  expect rewritten(:txt, "Grüße") == "Grüße"
  expect rewritten(:caa, `0 issue "ca.example; id=1"`) == `0 issue "ca.example; id=1"`
}

test "a value that doesn't suit its type is refused" {
  expect Value.read(:a, each("", "2001:db8::1", "192.0.2.01", "example.de")) is none
  expect Value.read(:aaaa, each("192.0.2.1", "::ffff:192.0.2.1")) is none
  expect Value.read(:cname, each(".", "192.0.2.1", "a.de b.de")) is none
  expect Value.read(:mx, each("mail.de", "65536 mail.de", "-1 mail.de")) is none
  expect Value.read(:caa, each(`0 issue ca`, `256 issue "ca"`, `0 issue "a"b"`, `0 issue "`))
    is none
}

test "only a double quote that begins a TXT value, after any spaces, is refused" {
  expect RecordSet.read(:txt, 60, ["one", each(`"`, `"x`, `   "x" y`)]) fails _
  text: Text = each("", "  ", `x"`, ` x "y"`, `'x'`, `\"x\"`, "\t\"x\"")
  expect RecordSet.read(:txt, 60, [text]).texts() == [text]
}

test "a set's size is limited" {
  expect RecordSet.read(:txt, 60, List.filled_by(100, i => i.zero_pad(80))).values.size == 100
  expect RecordSet.read(:txt, 60, List.filled_by(each(0, 101), i => "{i}")) fails _
  expect RecordSet.read(:txt, 60, ["a".repeat(8_001)]) fails _
  expect RecordSet.read(:cname, 60, ["a.de", "b.de"]) fails _
}

test "a move keeps a set's other addresses, and merges those that become the same" {
  set = record_set(:a, 60, ["192.0.2.1", "192.0.2.2", "192.0.2.3"])
  changes = mapping([("192.0.2.1", "198.51.100.1"), ("192.0.2.3", "198.51.100.1")])
  expect set.moved(changes) == record_set(:a, 60, ["198.51.100.1", "192.0.2.2"])
}

test "an SPF policy points to its addresses" {
  set = record_set(:txt, 60, ["192.0.2.9", "v=spf1 ip4:192.0.2.1 -all"])
  expect set.addresses() == [ip("192.0.2.1")]
}

test "whatever is accepted reads back the same" (kind: Kind, text: Text) {
  if Value.read(kind, text) is some(value) { expect Value.read(kind, value.written()) == value }
}
