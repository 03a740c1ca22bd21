import tasks
import ./samples { ip, record_set }
import ./state { Domain }

const start = Moment.epoch()
const www = RecordKey("ann.de", "www.ann.de", :a)

fn with_domain() -> State {
  var state = State {}
  state.domains.put("ann.de", Domain { owner: "ann", serial: 0 })
  state
}

test "a domain holds a megabyte of records" {
  var state = with_domain()
  set = record_set(:txt, 60, ["a".repeat(7_970)])  // With its name, this counts as 8,000 bytes.
  for i in 100..225 {
    put_record(edit state, RecordKey("ann.de", Name("{i}.ann.de"), :txt), set, start)
  }

  one_more = record_set(:a, 60, ["192.0.2.1"])
  expect put_record(edit state, www, one_more, start) fails e and e.code == "domain_full"
}

test "a publication withdraws only the versions that its export had replaced" {
  var state = with_domain()
  for i in 1..=3 {
    put_record(edit state, www, record_set(:a, 60, ["192.0.2.{i}"]), start)
  }

  confirm_published(edit state, "ann.de", 2, start + 1h)
  confirm_published(edit state, "ann.de", 2, start + 1h + 59s)  // A repeat restarts no wait.
  expect state.old_versions.all().values() == [
    OldVersion { addresses: [ip("192.0.2.1")], ttl: 60, replaced_in: 2, withdrawn_at: start + 1h },
    OldVersion { addresses: [ip("192.0.2.2")], ttl: 60, replaced_in: 3 },
  ]

  confirm_published(edit state, "ann.de", 2, start + 1h + 60s)
  expect state.old_versions.all().keys() == [(www, 2)]
}

test "edits are refused while too many addresses could be remembered" {
  set_time_limit(120s)
  var state = with_domain()
  set = record_set(:a, 60, List.filled_by(100, i => "192.0.2.{i}"))
  for _ in 0..=500 { put_record(edit state, www, set, start) }
  confirm_published(edit state, "ann.de", 501, start)
  expect put_record(edit state, www, set, start + 59s) fails e and e.code == "too_many_edits"
  put_record(edit state, www, set, start + 60s)
  expect state.old_versions.size() == 1
}

test "a replaced record that had no address counts toward that limit too" {
  var state = with_domain()
  key = RecordKey("ann.de", "ann.de", :txt)
  for _ in 0..=3 {
    put_record(edit state, key, record_set(:txt, 60, ["hello"]), start)
  }

  expect state.old_versions.sum_by(it => it.domain, "ann.de") == 3
}

// Every other writer waits for an edit. In a test, CPU time is counted in calls and loop passes.
const brief = tasks.Limits { cpu: :total(50ms) }

test "an edit is brief when the domain is full of forgotten versions" {
  set_time_limit(120s)
  var state = with_domain()
  set = record_set(:a, 60, ["192.0.2.1"])
  for _ in 0..=50_000 { write_record(edit state, www, set) }
  confirm_published(edit state, "ann.de", 50_001, start)
  expect tasks.isolated(brief, () => {
    var edited = copy state
    put_record(edit edited, www, set, start + 60s)
    edited.record(www).revision
  }) == 50_002
}
