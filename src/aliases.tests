import random { Rng }
import tasks
import ./domains
import ./lookups { PlainRecord, leads_to_moved }
import ./records { Kind }
import ./sample_states { with_domains }
import ./samples { pick, record_set }

// The names of the aliases that lead to `target`. Each record is a name, a type and a value.
fn found_among(target: Name, records: [(Name, Kind, Text)]) -> List<Name> {
  var state = with_domains(["a.de"])
  for (name, kind, value) in records {
    set = record_set(kind, 60, [value])
    domains.put_record(edit state, RecordKey("a.de", name, kind), set, Moment.epoch())
  }

  leading_to(state, [RecordKey("a.de", target, :a)]).keys().map(key => key.name).sorted()
}

test "a chain is followed through CNAMEs, but not through an MX" {
  found = found_among("host.a.de", [
    ("one.a.de", :cname, "host.a.de"),
    ("two.a.de", :cname, "one.a.de"),
    ("_imaps._tcp.a.de", :srv, "0 1 993 two.a.de"),
    ("a.de", :mx, "10 host.a.de"),
    ("www.a.de", :cname, "a.de"),
    ("far.a.de", :cname, "host2.a.de"),
  ])
  expect found == ["_imaps._tcp.a.de", "a.de", "one.a.de", "two.a.de"]
}

test "a loop of aliases ends" {
  found = found_among("x.a.de", [("x.a.de", :cname, "y.a.de"), ("y.a.de", :cname, "x.a.de")])
  expect found == ["x.a.de", "y.a.de"]
}

test "a wildcard covers only the branches in which no name exists" {
  found = found_among("*.web.a.de", [
    ("*.web.a.de", :a, "192.0.2.1"),
    ("deep.own.web.a.de", :txt, "here"),
    ("yes1.a.de", :cname, "ow.web.a.de"),
    ("yes2.a.de", :cname, "x.y.web.a.de"),
    ("no1.a.de", :cname, "web.a.de"),
    ("no2.a.de", :cname, "own.web.a.de"),
    ("no3.a.de", :cname, "x.own.web.a.de"),
  ])
  expect found == ["yes1.a.de", "yes2.a.de"]
}

// The third is inside the first, and the second only ends with the same letters.
const some_domains: List<Text> = ["a.de", "aa.de", "x.a.de"]

// There are few names, so that they often meet. "x" and "xx" start and end alike.
fn random_name(edit rng: Rng, domain: Str) -> Text {
  pick(edit rng, ["", "", "x.", "x.", "xx.", "y.x."]) + domain
}

// Returns its key, its values and the names that they lead to.
fn random_record(edit rng: Rng) -> (RecordKey, List<Text>, List<Text>) {
  domain = pick(edit rng, some_domains)
  name = pick(edit rng, ["", "", "*."]) + random_name(edit rng, domain)
  kinds: List<Kind> = [:a, :a, :cname, :cname, :cname, :mx, :ns, :srv, :txt]
  kind = kinds[rng.below(kinds.size)]
  key = RecordKey(Name(domain), Name(name), kind)
  if kind is :a | :txt { return (key, ["192.0.2.1"], []) }

  var targets = List<Text>()
  for _ in 0..if kind == :cname { 1 } else { 2 } {
    target_domain = pick(edit rng, some_domains)
    targets.push(random_name(edit rng, target_domain))
  }

  numbers = if kind == :mx { "10 " } else if kind == :srv { "0 1 993 " } else { "" }
  (key, targets.map(target => numbers + target), targets)
}

// Returns how many aliases there were.
fn compare_with_lookups(seed: Int) -> Size {
  var rng = random.new(seed)
  var state = with_domains(some_domains)
  var plain = Map<RecordKey, PlainRecord>()
  for _ in 0..rng.below(16) {
    (key, values, targets) = random_record(edit rng)
    domains.put_record(
      edit state,
      key,
      record_set(key.kind(), 60, values),
      Moment.epoch(),
    ) catch e {
      expect e.code == "alias_clash"
      continue
    }

    plain[key] = PlainRecord {
      domain: Text(key.domain),
      name: Text(key.name),
      is_cname: key.kind() == :cname,
      is_moved: key.kind() == :a and rng.below(4) > 0,
      targets,
    }
  }

  moved = plain.filter_map((key, record) => if record.is_moved { some(key) } else { none })
  records = plain.values()
  found = leading_to(state, moved)
  for key, record in plain {
    leading = record.targets.filter(target => leads_to_moved(some_domains, records, target))
    expect found.has(key) == not leading.is_empty()
    if found.get(key) is some(alias) { expect leading.has(Text(alias.target)) }
  }

  expect found.all((key, _) => plain.has(key))

  // Leaving domains out takes away their own aliases, and changes no other.
  for first in some_domains {
    for second in some_domains {
      left_out = Set.of([Name(first), Name(second)])
      var others = copy found
      others.retain((key, _) => not left_out.has(key.domain))
      expect leading_to(state, moved, left_out) == others
    }
  }

  found.size
}

test "the aliases found are those whose lookup ends at a moved name" {
  set_time_limit(120s)
  var alias_count = 0
  for seed in 0..1_500 { alias_count += compare_with_lookups(seed) }
  expect alias_count >= 500  // so that the runs are known to have aliases
}

// Fills a domain with wildcards, chains and aliases, in proportions that vary with the seed.
// Returns the keys of its address records.
fn crowd(edit state: State, edit rng: Rng, bytes: Size) -> List<RecordKey> {
  (depth, target_count) = (one_of(edit rng, [1, 10, 100]), one_of(edit rng, [1, 10, 30]))
  (wildcard_percent, branch_count) = (one_of(edit rng, [0, 5, 50]), one_of(edit rng, [1, 1_000]))
  var moved = List<RecordKey>()
  for number in 0..bytes {
    if state.records.sum_by(it => it.domain, "a.de") >= bytes { break }
    suffix = "a.".repeat(rng.below(depth)) + "a.de"
    is_wildcard = rng.below(100) < wildcard_percent
    name = Name(if is_wildcard { "*.{suffix}" } else { "{number}.{suffix}" })
    kinds: List<Kind> = [:a, :cname, if is_wildcard { :a } else { :mx }]
    kind = kinds[rng.below(kinds.size)]
    var values = List<Text>()
    for _ in 0..if kind == :mx { target_count } else { 1 } {
      target = "{rng.below(branch_count)}.{"a.".repeat(depth - 1)}a.de"
      values.push(match kind {
        :a => "192.0.2.1"
        :mx => "{values.size} {target}"
        else => target
      })
    }

    key = RecordKey("a.de", name, kind)
    domains.write_record(edit state, key, record_set(kind, 60, values))
    if kind == :a { moved.push_unique(key) }
  }

  moved
}

fn one_of(edit rng: Rng, choices: [Int]) -> Int { choices[rng.below(choices.size)] }

// A customer chooses their records, so none may make an upload slow. In a test, CPU time is counted
// in calls and loop passes, and doesn't depend on the machine.
test "the search takes at most a second for each megabyte stored, whatever the records are" {
  set_time_limit(120s)
  bytes = 200_000
  limits = tasks.Limits { cpu: :total(1us * bytes) }
  var alias_count = 0
  for seed in 0..60 {
    var rng = random.new(seed), state = with_domains(["a.de"])
    moved = crowd(edit state, edit rng, bytes)
    alias_count += tasks.isolated(limits, () => leading_to(state, moved).size)
  }

  expect alias_count >= 10_000  // so that the runs are known to have aliases
}

// Gives b.de aliases that all lead to a.de's wildcard, some of them through its first `link_count`.
// Their types, names and targets vary with the seed.
fn add_aliases(edit state: State, edit rng: Rng, count: Size, link_count: Size) {
  (prefix, kind) = (pick(edit rng, ["", "*."]), [Kind.cname, :cname, :mx][rng.below(3)])
  suffix = "a.".repeat(one_of(edit rng, [0, 115])) + "b.de"
  (depth, target_count) = (one_of(edit rng, [0, 115]), one_of(edit rng, [1, count]))
  for number in 0..count {
    var target = "{"a.".repeat(depth)}{number % target_count}.a.de"
    if min(number, link_count) > 0 and rng.below(2) == 0 {
      target = "{prefix.replace("*", "x")}{rng.below(min(number, link_count))}.{suffix}"
    }

    key = RecordKey(
      "b.de",
      Name("{prefix}{number}.{suffix}"),
      if number < link_count { :cname } else { kind },
    )
    value = if key.kind() == :mx { "10 {target}" } else { target }
    domains.write_record(edit state, key, record_set(key.kind(), 60, [value]))
  }
}

test "a left-out alias takes little time, and no memory unless another points to it" {
  set_time_limit(120s)
  var rng = random.new(each(0..40)), state = with_domains(["a.de", "b.de"])
  moved = [RecordKey("a.de", "*.a.de", :a), RecordKey("a.de", "*.a.de", :aaaa)]
  (count, link_count) = (2_000, one_of(edit rng, [0, 1, 100]))
  add_aliases(edit state, edit rng, count, link_count)
  limits = tasks.Limits { cpu: :total(20us * count), memory: 50_000 + 1_000 * link_count }
  expect tasks.isolated(limits, () => leading_to(state, moved, Set.of([Name("b.de")])).size) == 0
}
