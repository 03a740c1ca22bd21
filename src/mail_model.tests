// Compares an upload's warnings with a plain model of whose mail a policy lets through. Each term
// is drawn together with the machines that it passes, so the model parses nothing.
import json { Json }
import random { Rng }
import server/scenarios
import ./samples { pick }
import ./scenes { add_customer, administrator, path_of, with_server }

// Machines 0 to 15 have IPv4 addresses, and 16 to 31 have IPv6 ones.
const family_size = 16

fn address_of(machine: Int) -> Text {
  if machine < family_size { "192.0.2.{machine}" } else { "2001:db8::{machine.hex(1)}" }
}

// It passes the machines from `first` on, of which there are `count`.
data Term { text: Text, first: Int = 0, count: Int = 0 }

fn Term.passes(self, machine: Int) -> Bool { @first <= machine < @first + @count }

const ignored_terms: List<Text> = [
  "", "mx", "+all", "-all", "a/24", "include:b.de", "ip4:192.0.2.0/33", "ip4:192.0.2.0/024",
  "ip4:192.0.2.0/+24", "ip4:192.0.2.0/", "ip4:192.0.2/24", "ip4:192.0.2.0/24//64",
  "ip4:192.0.2.0/255.255.255.0", "++ip4:192.0.2.0/24", "ip6:192.0.2.0/24", "ip4:2001:db8::/32",
  "ip4:::ffff:192.0.2.0/120", "ip6:2001:db8::/129", "exists:192.0.2.0/24",
]

fn random_term(edit rng: Rng) -> Term {
  if rng.below(4) == 0 { return Term { text: pick(edit rng, ignored_terms) } }
  machine = rng.below(2 * family_size)
  (keyword, full_length, widest) = if machine >= family_size {
    (pick(edit rng, ["ip6:", "IP6:"]), 128, 128)
  } else if rng.below(4) == 0 {
    (pick(edit rng, ["ip6:::ffff:", "ip6:::FFFF:"]), 128, 32)
  } else {
    (pick(edit rng, ["ip4:", "Ip4:"]), 32, 32)
  }

  host_bits = [0, 0, 0, 1, 2, 2, 3, 3, 3, widest][rng.below(10)]
  suffix = if host_bits == 0 and rng.below(2) == 0 { "" } else { "/{full_length - host_bits}" }
  text = "{keyword}{address_of(machine)}{suffix}"
  if rng.below(5) == 0 { return Term { text: pick(edit rng, ["-", "~", "?"]) + text } }
  count = 1 << min(host_bits, 4)
  Term { text: pick(edit rng, ["", "+"]) + text, first: machine / count * count, count }
}

// Whether a range passed the machine's mail, and nothing will after the switch.
fn fails_after(policy: [Term], from: Int, to: Int, changes: Map<Int, Int>) -> Bool {
  policy.any(term => term.count > 1 and term.passes(from)) and not policy.any(term => {
    if term.count == 1 { (changes.get(term.first) else term.first) == to } else { term.passes(to) }
  })
}

fn random_changes(edit rng: Rng) -> Map<Int, Int> {
  var changes = Map<Int, Int>()
  for _ in 0..=rng.below(8) {
    to = rng.below(2 * family_size)
    for _ in 0..=rng.below(3) {
      from = to / family_size * family_size + (to + 1 + rng.below(family_size - 1)) % family_size
      if not changes.has(to) and not changes.values().has(from) { changes[from] = to }
    }
  }

  changes
}

data Warning is Json { name: Text, from: Text, to: Text }

test "each record whose mail would start to fail gets a warning, and no other does" with scenarios {
  set_time_limit(120s)
  var rng = random.new(each(0..5))
  records = List.filled_by(200, number => {
    policies = List.filled_by(1 + rng.below(2), _ => {
      List.filled_by(rng.below(7), _ => random_term(edit rng))
    })

    ("{number.zero_pad(3)}.a.de", policies)
  })

  lines = records.map(((name, policies)) => {
    texts = policies.map(policy => "v=spf1 {policy.map(term => term.text).join(" ")}")
    "{name} 300 TXT {texts.join(",")},not a policy ip4:192.0.2.0/29"
  })

  uploads = List.filled_by(30, _ => random_changes(edit rng))
  with_server(() => {
    ada = administrator()
    _ = add_customer(ada, "a", lines)
    var warning_count = 0
    for changes in uploads {
      wanted = records.filter_map(((name, policies)) => {
        first = try changes.entry_list().first_where(change => {
          policies.any(policy => fails_after(policy, change.key, change.value, changes))
        })

        some(Warning { name, from: address_of(first.key), to: address_of(first.value) })
      })

      pairs = changes.map((from, to) => (address_of(from), address_of(to)))
      move = path_of(scenes.upload(ada, pairs.map(pair => (pair.0[..], pair.1[..]))))
      found = ada.get("{move}/warnings?limit=1000").json_at("items")
      expect json.decode<List<Warning>>(found) == wanted
      warning_count += wanted.size
      _ = ada.post("{move}/cancel", "")
    }

    expect 1_000 <= warning_count <= 5_000  // of 6,000, so both answers are known to be common
  })
}
