test "a name has one spelling" {
  expect Name.read(each("www.example.de", "WWW.Example.DE", "www.example.de.")) == "www.example.de"
}

test "a malformed name is refused" {
  expect Name.read(each("", ".", "a..de", "a.de..", "a b.de", "müller.de", "a.*.de", "*")) is none
}

test "a label has up to 63 bytes, and a name up to 253" {
  expect Name.read("a".repeat(63) + ".de") is not none
  expect Name.read("a".repeat(64) + ".de") is none
  expect Name.read("a.".repeat(125) + "com") is not none
  expect Name.read("a.".repeat(126) + "de") is none
}

test "a host isn't a wildcard, a relative name or an address" {
  expect Name.read_host("xn--mller-kva.de") == "xn--mller-kva.de"
  expect Name.read_host(each("*.example.de", "mail", "192.0.2.1")) is none
}

test "a name is within a domain only at a label's edge" {
  expect Name("example.de").is_within("example.de")
  expect Name("*.example.de").is_within("example.de")
  expect not Name("myexample.de").is_within("example.de")
}

test "a name can be made again from its path" {
  name = Name(each("de", "www.example.de", "*.example.de"))
  expect Name.from_path(name.path()) == name
}
