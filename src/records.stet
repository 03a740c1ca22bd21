// Domain records. The unit is a record set, which is all the values of one type at one name,
// because outside servers remember those together and for one lifetime (RFC 2181).
part proofs/records

import addr { Addr }
import error
import ./names { Name }
import ./spf

const max_values = 100
const max_set_bytes = 8_000

// A lifetime in seconds. A move waits for its longest one, so one customer's choice delays all.
pub type Ttl = Int where 0 <= it <= 30 * 86_400

pub table Kind | code: Str {
  a            | "A"
  aaaa         | "AAAA"
  cname        | "CNAME"
  mx           | "MX"
  ns           | "NS"
  srv          | "SRV"
  txt          | "TXT"
  caa          | "CAA"
}

pub fn Kind.read(code: Str) -> Kind? { Kind.from_name(code.lower_ascii()) }

pub type Value =
  | address(Addr)
  // A CNAME, MX, NS or SRV value. `numbers` are the priority, weight and port that its type has.
  | host(numbers: List<u16>, target: Name)
  // An MX or SRV value whose target is ".", which says that there is no such service.
  | no_service(numbers: List<u16>)
  | text(Text)
  | caa(flags: u8, tag: Text, value: Text)

pub data RecordSet { ttl: Ttl, values: List<Value> }

// Reads an IPv4-mapped IPv6 address as IPv4, so that a machine has only one spelling.
pub fn read_address(text: Str) -> Addr? { (try addr.parse(text)).unmapped() }

fn Value.read(kind: Kind, text: Str) -> Value? {
  match kind {
    :a => if read_address(text) is some(:v4(bits)) { :address(:v4(bits)) } else { none }
    :aaaa => if read_address(text) is some(:v6(high, low)) {
      :address(:v6(high, low))
    } else {
      none
    }
    :cname | :ns => read_host(text, number_count: 0)
    :mx => read_host(text, number_count: 1)
    :srv => read_host(text, number_count: 3)
    :txt => :text(text)
    :caa => read_caa(text)
  }
}

fn read_host(text: Str, number_count: Size) -> Value? {
  words = text.words().list()
  if words.size != number_count + 1 { return none }
  var numbers = List<u16>()
  for word in words[..number_count] { numbers.push(try u16.of(try word.to_u64())) }
  if number_count > 0 and words[number_count] == "." { return :no_service(numbers) }
  :host(numbers, try Name.read_host(words[number_count]))
}

fn read_caa(text: Str) -> Value? {
  (flags, rest) = text.cut(' ')
  (tag, quoted) = (try rest).cut(' ')
  value = try (try (try quoted).strip_prefix("\"")).strip_suffix("\"")
  if tag.is_empty() or not tag.bytes.all(byte => byte.is_letter() or byte.is_digit()) {
    return none
  }

  if tag.size > 255 or not value.bytes.all(is_plain_in_quotes) { return none }
  :caa(try u8.of(try flags.to_u64()), tag, value)
}

// Whether a zone file can have this byte between quotes, with no escape.
pub fn is_plain_in_quotes(byte: u8) -> Bool { byte is ' '..='~' and byte is not '"' | '\\' }

// The value as the API reads and writes it.
pub fn Value.written(self) -> Text {
  match self {
    :address(address) => "{address}"
    :host(numbers, target) => "{spaced(numbers)}{target}."
    :no_service(numbers) => "{spaced(numbers)}."
    :text(text) => text
    :caa(flags, tag, value) => "{flags} {tag} \"{value}\""
  }
}

fn spaced(numbers: [u16]) -> Text { numbers.map(number => "{number} ").join("") }

spec fn Value.points_to(self, address: Addr) -> Bool {
  (self is :address(own) and own == address) or (self is :text(text) and spf.names(text, address))
}

fn Value.addresses(self) -> List<Addr> {
  claim every address: Addr { result.has(address) == @points_to(address) }

  match self {
    :address(address) => [address]
    :text(text) => spf.addresses(text)
    :host(_, _) | :no_service(_) | :caa(_, _, _) => []
  }
}

// Whether `now` is this value, with no difference but the new addresses.
spec fn Value.moves_to(self, now: Value, new_addresses: Map<Addr, Addr>) -> Bool {
  match (self, now) {
    (:address(from), :address(to)) => to == (new_addresses.get(from) else from)
    (:text(old_text), :text(new_text)) => spf.is_moved(old_text, new_text, new_addresses)
    else => now == self and self is not :address(_) | :text(_)
  }
}

fn Value.moved(self, new_addresses: Map<Addr, Addr>) -> Value {
  claim if spf.keeps_families(new_addresses) { @moves_to(result, new_addresses) }

  match self {
    :address(address) => :address(new_addresses.get(address) else address)
    :text(text) => :text(spf.moved(text, new_addresses))
    :host(_, _) | :no_service(_) | :caa(_, _, _) => self
  }
}

pub fn RecordSet.read(kind: Kind, ttl: Ttl, texts: [Text]) -> RecordSet {
  error.check(1 <= texts.size <= max_values, "a record has 1 to {max_values} values")
  error.check(kind != :cname or texts.size == 1, "a CNAME has one value")
  is_small = texts.sum(text => text.size) <= max_set_bytes
  error.check(is_small, "a record's values have at most {max_set_bytes} bytes")
  if kind == :txt and texts.any(begins_with_quote) {
    fail error.with_field(error.bad_request("leave out the quotes around a TXT value"), "values")
  }

  values = texts.map(text => {
    error.check_field("values", Value.read(kind, text), "must suit the record's type")
  })

  RecordSet { ttl, values: without_repeats(values) }
}

// This isn't a rule of Value, since an earlier release stored such texts.
fn begins_with_quote(text: Str) -> Bool { text.get(text.skip(0, " ")) == '"' }

fn without_repeats(values: [Value]) -> List<Value> {
  claim every value: Value { result.has(value) == values.has(value) }

  var unique = List<Value>()
  for value in values { unique.push_unique(value) }
  unique
}

pub spec fn RecordSet.points_to(self, address: Addr) -> Bool {
  any value in @values { value.points_to(address) }
}

pub fn RecordSet.addresses(self) -> List<Addr> {
  claim every address: Addr { result.has(address) == @points_to(address) }

  @values.flat_map(value => value.addresses())
}

// The names that it's an alias for.
pub fn RecordSet.targets(self) -> List<Name> {
  @values.filter_map(value => if value is :host(_, target) { some(target) } else { none })
}

pub fn RecordSet.texts(self) -> List<Text> {
  @values.filter_map(value => if value is :text(text) { some(text) } else { none })
}

// Whether `new_values` are this set's values with the new addresses: none is lost or made up.
pub spec fn RecordSet.moves_to(self, new_values: [Value], new_addresses: Map<Addr, Addr>) -> Bool {
  (every was in @values {
    any now in new_values { was.moves_to(now, new_addresses) }
  })
    and every now in new_values {
      any was in @values { was.moves_to(now, new_addresses) }
    }
}

pub fn RecordSet.moved(self, new_addresses: Map<Addr, Addr>) -> RecordSet {
  claim if spf.keeps_families(new_addresses) { @moves_to(result.values, new_addresses) }

  RecordSet { ttl: @ttl, values: without_repeats(@values.map(value => value.moved(new_addresses))) }
}
