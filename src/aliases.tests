import ./domains
import ./records { Kind }
import ./samples { record_set }
import ./state { Domain }

// The names of the aliases that lead to `host`, among records that are each a name, type and value.
fn found_among(host: Name, records: [(Name, Kind, Text)]) -> List<Name> {
  var state = State {}
  state.domains.put("a.de", Domain { owner: "ann", serial: 0 })
  for (name, kind, value) in records {
    set = record_set(kind, 60, [value])
    domains.put_record(edit state, RecordKey("a.de", name, kind), set, Moment.epoch())
  }

  leading_to(state, [host]).keys().map(key => key.name).sorted()
}

test "a chain is followed through CNAMEs, but not through an MX" {
  found = found_among("host.a.de", [
    ("one.a.de", :cname, "host.a.de"),
    ("two.a.de", :cname, "one.a.de"),
    ("_imaps._tcp.a.de", :srv, "0 1 993 two.a.de"),
    ("a.de", :mx, "10 host.a.de"),
    ("www.a.de", :cname, "a.de"),
    ("far.a.de", :cname, "host2.a.de"),
  ])
  expect found == ["_imaps._tcp.a.de", "a.de", "one.a.de", "two.a.de"]
}

test "a loop of aliases ends" {
  found = found_among("x.a.de", [("x.a.de", :cname, "y.a.de"), ("y.a.de", :cname, "x.a.de")])
  expect found == ["x.a.de", "y.a.de"]
}

test "a wildcard covers only the branches in which no name exists" {
  found = found_among("*.web.a.de", [
    ("*.web.a.de", :a, "192.0.2.1"),
    ("deep.own.web.a.de", :txt, "here"),
    ("yes1.a.de", :cname, "ow.web.a.de"),
    ("yes2.a.de", :cname, "x.y.web.a.de"),
    ("no1.a.de", :cname, "web.a.de"),
    ("no2.a.de", :cname, "own.web.a.de"),
    ("no3.a.de", :cname, "x.own.web.a.de"),
  ])
  expect found == ["yes1.a.de", "yes2.a.de"]
}
