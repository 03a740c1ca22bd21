// Compares a move's warnings with a plain model of whose mail a policy lets through. Each term
// is drawn together with the machines that it passes, so the model parses nothing.
import json { Json }
import random { Rng }
import server/scenarios { TestClient }
import ./samples { pick }
import ./scenes { add_customer, administrator, path_of, put, with_server }

// Machines 0 to 15 have IPv4 addresses, and 16 to 31 have IPv6 ones.
const family_size = 16

fn address_of(machine: Int) -> Text {
  if machine < family_size { "192.0.2.{machine}" } else { "2001:db8::{machine.hex(1)}" }
}

// It passes the machines from `first` on, of which there are `count`.
data Term { text: Text, first: Int = 0, count: Int = 0 }

fn Term.passes(self, machine: Int) -> Bool { @first <= machine < @first + @count }

const ignored_terms: List<Text> = [
  "", "mx", "+all", "-all", "a/24", "include:b.de", "ip4:192.0.2.0/33", "ip4:192.0.2.0/024",
  "ip4:192.0.2.0/+24", "ip4:192.0.2.0/", "ip4:192.0.2/24", "ip4:192.0.2.0/24//64",
  "ip4:192.0.2.0/255.255.255.0", "++ip4:192.0.2.0/24", "ip6:192.0.2.0/24", "ip4:2001:db8::/32",
  "ip4:::ffff:192.0.2.0/120", "ip6:2001:db8::/129", "exists:192.0.2.0/24",
]

fn random_term(edit rng: Rng) -> Term {
  if rng.below(4) == 0 { return Term { text: pick(edit rng, ignored_terms) } }
  machine = rng.below(2 * family_size)
  (keyword, full_length, widest) = if machine >= family_size {
    (pick(edit rng, ["ip6:", "IP6:"]), 128, 128)
  } else if rng.below(4) == 0 {
    (pick(edit rng, ["ip6:::ffff:", "ip6:::FFFF:"]), 128, 32)
  } else {
    (pick(edit rng, ["ip4:", "Ip4:"]), 32, 32)
  }

  host_bits = [0, 0, 0, 1, 2, 2, 3, 3, 3, widest][rng.below(10)]
  suffix = if host_bits == 0 and rng.below(2) == 0 { "" } else { "/{full_length - host_bits}" }
  text = "{keyword}{address_of(machine)}{suffix}"
  if rng.below(5) == 0 { return Term { text: pick(edit rng, ["-", "~", "?"]) + text } }
  count = 1 << min(host_bits, 4)
  Term { text: pick(edit rng, ["", "+"]) + text, first: machine / count * count, count }
}

// Whether a range passed the machine's mail, and nothing will after the switch.
fn fails_after(policy: [Term], from: Int, to: Int, changes: Map<Int, Int>) -> Bool {
  policy.any(term => term.count > 1 and term.passes(from)) and not policy.any(term => {
    if term.count == 1 { (changes.get(term.first) else term.first) == to } else { term.passes(to) }
  })
}

fn random_changes(edit rng: Rng) -> Map<Int, Int> {
  var changes = Map<Int, Int>()
  for _ in 0..=rng.below(8) {
    to = rng.below(2 * family_size)
    for _ in 0..=rng.below(3) {
      from = to / family_size * family_size + (to + 1 + rng.below(family_size - 1)) % family_size
      if not changes.has(to) and not changes.values().has(from) { changes[from] = to }
    }
  }

  changes
}

// A TXT record. `is_moved` says whether the switch will write it, if it names an old address.
data Policies { terms: List<List<Term>>, is_moved: Bool = true }

fn random_policies(edit rng: Rng) -> Policies {
  terms = List.filled_by(1 + rng.below(2), _ => {
    List.filled_by(rng.below(7), _ => random_term(edit rng))
  })

  Policies { terms }
}

// The records are by name, in the order that they're listed.
fn random_records(edit rng: Rng, domain: Str, count: Size) -> Map<Text, Policies> {
  Map.of_pairs(List.filled_by(count, number => {
    ("{number.zero_pad(3)}.{domain}", random_policies(edit rng))
  }))
}

fn Policies.line(self, name: Str) -> Text {
  texts = @terms.map(policy => "v=spf1 {policy.map(term => term.text).join(" ")}")
  "{name} 300 TXT {texts.join(",")},not a policy ip4:192.0.2.0/29"
}

fn add_owner(staff: TestClient, records: Map<Text, Policies>) -> TestClient {
  lines = records.map((name, policies) => policies.line(name))
  add_customer(staff, "a", lines)
}

data Warning is Json { name: Text, from: Text, to: Text }

fn wanted_warnings(records: Map<Text, Policies>, changes: Map<Int, Int>) -> List<Warning> {
  records.filter_map((name, policies) => {
    applied = if policies.is_moved { changes } else { Map<Int, Int>() }
    first = try changes.entry_list().first_where(change => {
      policies.terms.any(policy => fails_after(policy, change.key, change.value, applied))
    })

    some(Warning { name, from: address_of(first.key), to: address_of(first.value) })
  })
}

fn listed_warnings(staff: TestClient, move: Str) -> List<Warning> {
  json.decode<List<Warning>>(staff.get("{move}/warnings?limit=1000").json_at("items"))
}

// Returns the move's path.
fn upload(staff: TestClient, changes: Map<Int, Int>, leave_out: List<Text> = []) -> Text {
  pairs = changes.map((from, to) => (address_of(from), address_of(to)))
  path_of(scenes.upload(staff, pairs.map(pair => (pair.0[..], pair.1[..])), leave_out))
}

test "each record whose mail would start to fail gets a warning, and no other does" with scenarios {
  set_time_limit(120s)
  var rng = random.new(each(0..5))
  records = random_records(edit rng, "a.de", 200)
  uploads = List.filled_by(30, _ => random_changes(edit rng))
  with_server(() => {
    ada = administrator()
    _ = add_owner(ada, records)
    var warning_count = 0
    for changes in uploads {
      (move, wanted) = (upload(ada, changes), wanted_warnings(records, changes))
      expect listed_warnings(ada, move) == wanted
      warning_count += wanted.size
      _ = ada.post("{move}/cancel", "")
    }

    expect 1_000 <= warning_count <= 5_000  // of 6,000, so both answers are known to be common
  })
}

// What a catch-up does with a domain's stragglers.
type Fate = taken | too_late | excepted | blocked | left_out

test "the same holds after a catch-up, whether or not it takes what was saved" with scenarios {
  set_time_limit(120s)
  (fate, is_shortened) = (each(Fate.all), each(false, true))
  with_server(() => {
    var rng = random.new(Int(is_shortened)), records = random_records(edit rng, "a.de", 150)
    ada = administrator()
    owner = add_owner(ada, records)
    changes = random_changes(edit rng)
    move = upload(ada, changes, if fate == :left_out { ["a.de"] } else { [] })
    if is_shortened { expect ada.post("{move}/shorten", "").status() == 200 }

    // Some of these replace a record, and some are new.
    for name, policies in random_records(edit rng, "a.de", 300) {
      if rng.below(2) == 0 { continue }
      expect put(owner, policies.line(name)).status() == 200
      records[name] = Policies { ..policies, is_moved: fate == :taken }
    }

    // One straggler can keep its whole domain out.
    old_address = address_of(changes.keys()[0])
    ttl = if fate == :too_late { 86_400 } else { 300 }
    _ = put(owner, "a.de {ttl} TXT v=spf1 ip4:{old_address} ip6:{old_address} ip4:203.0.113.1")
    if fate == :blocked {
      expect scenes.upload(ada, [("203.0.113.1", "203.0.113.2")]).status() == 201
    }

    body = if fate == :excepted { `{"except":["a.de"]}` } else { `{}` }
    expect (ada.post("{move}/catch-up", body).int_at("taken") > 0) == (fate == :taken)
    wanted = wanted_warnings(records, changes)
    expect listed_warnings(ada, move) == if fate == :left_out { [] } else { wanted }

    // The run is known to have a policy for which that makes the difference.
    for _, edit policies in records { policies.is_moved = true }
    expect (wanted_warnings(records, changes) == wanted) == (fate == :taken)
  })
}
