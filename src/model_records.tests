// The records that model.tests plays with. Each is built from parts, so the model knows which
// machines it names without parsing it, and shares no code with records.stet or spf.stet.
import random { Rng }
import ./samples { pick }

pub const zone_names: List<Text> = ["ann.de", "bo.de"]
pub const ipv4_machines: List<Text> = ["192.0.2.1", "192.0.2.2", "192.0.2.3", "192.0.2.11"]
pub const ipv6_machines: List<Text> = ["2001:db8::1", "2001:db8::2", "2001:db8::11"]
pub const longest_ttl = 6

pub data Key { zone: Text, host: Text, type: Text }

// A value is a row of pieces. One that has a `machine` is a spelling of that machine's address.
data Piece { text: Text, machine: Text? = none }

pub type Answer { pub ttl: Int, values: List<List<Piece>> }
pub Answer is Equal

pub fn Answer.texts(self) -> List<Text> {
  Set.of(@values.map(value => value.map(piece => piece.text).join(""))).keys()
}

pub fn Answer.names(self, machine: Str) -> Bool {
  @values.any(value => value.any(piece => piece.machine == machine))
}

pub fn Answer.with_ttl(self, ttl: Int) -> Answer { Answer { ttl, values: @values } }

pub fn Answer.moved(self, changes: Map<Text, Text>) -> Answer {
  values = @values.map(value => value.map(piece => {
    if changes.get(piece.machine else "") is some(to) { address_of(to) } else { piece }
  }))

  Answer { ttl: @ttl, values }
}

// The names that an alias leads to.
pub fn Answer.targets(self, key: Key) -> List<Text> {
  if key.type is not "CNAME" | "MX" { return [] }
  @texts().map(text => "{text.trim_prefix("10 ").trim_suffix(".")}")
}

pub fn Answer.zone_lines(self, key: Key) -> List<Text> {
  quote = if key.type == "TXT" { "\"" } else { "" }
  @texts().map(text => "{key.host}. {@ttl} IN {key.type} {quote}{text}{quote}")
}

fn address_of(machine: Str) -> Piece { Piece { text: machine, machine } }

fn literal(text: Str) -> Piece { Piece { text } }

// A CNAME has a name to itself, so that it never clashes.
const places: List<(Text, Text)> = [
  ("", "A"),
  ("", "A"),
  ("mail.", "A"),
  ("", "AAAA"),
  ("", "TXT"),
  ("", "TXT"),
  ("mail.", "TXT"),
  ("", "MX"),
  ("www.", "CNAME"),
]

pub fn random_key(edit rng: Rng) -> Key {
  zone = pick(edit rng, zone_names)
  (prefix, type) = places[rng.below(places.size)]
  Key { zone, host: prefix + zone, type }
}

pub fn random_answer(edit rng: Rng, key: Key) -> Answer {
  var values = List<List<Piece>>()
  for _ in 0..if key.type == "CNAME" { 1 } else { 1 + rng.below(2) } {
    values.push(match key.type {
      "A" => [address_of(pick(edit rng, ipv4_machines))]
      "AAAA" => [address_of(pick(edit rng, ipv6_machines))]
      "TXT" => random_text(edit rng)
      "MX" => [literal("10 {random_host(edit rng)}.")]
      else => [literal("{random_host(edit rng)}.")]
    })
  }

  Answer { ttl: rng.below(longest_ttl + 1), values }
}

fn random_host(edit rng: Rng) -> Text {
  prefix = pick(edit rng, ["", "mail.", "www."])
  prefix + pick(edit rng, zone_names)
}

fn random_text(edit rng: Rng) -> List<Piece> {
  if rng.below(8) == 0 { return [literal("not a policy ip4:192.0.2.1")] }
  var pieces: List<Piece> = [literal(pick(edit rng, ["v=spf1", "V=SPF1"]))]
  for _ in 0..rng.below(3) {
    pieces.push(literal(pick(edit rng, [" ", " ", "  ", " +", " -", " ~", " ?"])))
    pieces.append(random_term(edit rng))
  }

  pieces + [literal(pick(edit rng, ["", " -all"]))]
}

fn random_term(edit rng: Rng) -> List<Piece> {
  (ipv4, ipv6) = (pick(edit rng, ipv4_machines), pick(edit rng, ipv6_machines))
  long_form = Piece { text: ipv6.replace("db8::", "DB8:0:0:0:0:0:"), machine: ipv6 }
  match rng.below(8) {
    0 => [literal("ip4:"), address_of(ipv4)]
    1 => [literal("IP4:"), address_of(ipv4), literal("/32")]
    2 => [literal("ip6:::ffff:"), address_of(ipv4)]
    3 => [literal("ip6:"), address_of(ipv6)]
    4 => [literal("Ip6:"), long_form, literal("/128")]
    5 => [literal("ip4:{ipv4}/24")]
    6 => [literal("ip6:{ipv6}/32")]
    else => [literal("exists:{ipv4}.example.net")]
  }
}
