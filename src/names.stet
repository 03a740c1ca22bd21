// Domain names. Each has one spelling: in full, in lower case, and without the final dot.

// These limits are RFC 1035's.
const max_name_bytes = 253
const max_label_bytes = 63

pub type Name = distinct Text where is_name(it)

fn is_name(text: Str) -> Bool {
  text.size <= max_name_bytes and text.trim_prefix("*.").split('.').all(is_label)
}

fn is_label(label: Str) -> Bool {
  1 <= label.size <= max_label_bytes
    and label.bytes.all(byte => byte is 'a'..='z' | '0'..='9' | '-' | '_')
}

// Reads the name of a record, which may be a wildcard.
pub fn Name.read(text: Str) -> Name? { Name.of(text.trim_suffix(".").lower_ascii()) }

// Reads the name of a domain, or of an alias's target. It refuses two common slips: a relative
// name such as "mail", and an address in place of a name.
pub fn Name.read_host(text: Str) -> Name? {
  name = try Name.read(text)
  top_label = try Text(name).cut_last('.').1
  if name.is_wildcard() or top_label.bytes.all(byte => byte.is_digit()) { return none }
  name
}

pub fn Name.is_wildcard(self) -> Bool { Text(self).starts_with("*.") }

// Whether this is `domain` itself, or a name below it.
pub fn Name.is_within(self, domain: Name) -> Bool {
  self == domain or Text(self).ends_with(".{domain}")
}

// Its labels from the top down, as in "de.example.www.", so that the names below it start the same.
pub fn Name.path(self) -> Text { Text(self).split('.').list().reversed().join(".") + "." }

// For a text that `Name.path` returned.
pub fn Name.from_path(path: Str) -> Name {
  Name(path.trim_suffix(".").split('.').list().reversed().join("."))
}
