import ./records { Kind, RecordSet }

test "text is escaped, and split into strings of 255 bytes" {
  expect in_zone_file(:text("")) == `""`
  expect in_zone_file(:text("a\"\\\nü")) == `"a\034\092\010\195\188"`
  expect in_zone_file(:text("a".repeat(256))) == "\"{"a".repeat(255)}\" \"a\""
}

test "a customer's text can't add a line to a zone file" (text: Text) {
  expect in_zone_file(:text(text)).bytes.all(byte => byte is ' '..='~')
}

test "a value that's pasted from a zone file keeps its meaning, or is refused" (text: Text) {
  kind = each(Kind.all)
  written: Text = match kind {
    :a => "192.0.2.1"
    :aaaa => "2001:db8::1"
    :cname | :ns => "host.example.de"
    :mx => "10 mail.example.de"
    :srv => "0 0 0 ."
    :txt => text
    :caa => `0 issue "ca.example"`
  }

  set = RecordSet.read(kind, 60, [written]) catch _ { return }
  pasted = " ".repeat(each(0..3)) + in_zone_file(set.values[0])
  read_back = RecordSet.read(kind, 60, [pasted]) catch _ { return }
  expect read_back == set
}
