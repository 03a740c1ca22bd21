test "text is escaped, and split into strings of 255 bytes" {
  expect in_zone_file(:text("")) == `""`
  expect in_zone_file(:text("a\"\\\nü")) == `"a\034\092\010\195\188"`
  expect in_zone_file(:text("a".repeat(256))) == "\"{"a".repeat(255)}\" \"a\""
}

test "a customer's text can't add a line to a zone file" (text: Text) {
  expect in_zone_file(:text(text)).bytes.all(byte => byte is ' '..='~')
}
