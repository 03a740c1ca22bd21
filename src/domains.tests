import tasks
import ./sample_states { with_domains }
import ./samples { ip, record_set }

const start = Moment.epoch()
const www = RecordKey("ann.de", "www.ann.de", :a)

test "a domain holds a megabyte of records" {
  var state = with_domains(["ann.de"])
  set = record_set(:txt, 60, ["a".repeat(7_970)])  // With its name, this counts as 8,000 bytes.
  for i in 100..225 {
    put_record(edit state, RecordKey("ann.de", Name("{i}.ann.de"), :txt), set, start)
  }

  one_more = record_set(:a, 60, ["192.0.2.1"])
  expect put_record(edit state, www, one_more, start) fails e and e.code == "domain_full"
}

test "a publication withdraws only the versions that its export had replaced" {
  var state = with_domains(["ann.de"])
  for i in 1..=3 {
    put_record(edit state, www, record_set(:a, 60, ["192.0.2.{i}"]), start)
  }

  confirm_published(edit state, "ann.de", 2, start + 1h)
  confirm_published(edit state, "ann.de", 2, start + 1h + 59s)  // A repeat restarts no wait.
  expect state.old_versions.all().values() == [
    OldVersion { addresses: [ip("192.0.2.1")], ttl: 60, replaced_in: 2, withdrawn_at: start + 1h },
    OldVersion { addresses: [ip("192.0.2.2")], ttl: 60, replaced_in: 3 },
  ]

  confirm_published(edit state, "ann.de", 2, start + 1h + 60s)
  expect state.old_versions.all().keys() == [(www, 2)]
}

test "a publication clears 100,000 of a domain's forgotten addresses, and the next one goes on" {
  set_time_limit(120s)
  var state = with_domains(["ann.de"])
  set = record_set(:a, 60, List.filled_by(100, i => "192.0.2.{i}"))
  for _ in 0..=1_002 { write_record(edit state, www, set) }
  confirm_published(edit state, "ann.de", 1_002, start)
  confirm_published(edit state, "ann.de", 1_003, start + 60s)
  expect state.old_versions.all().values().map(version => version.withdrawn_at)
    == [start, start + 60s]
  confirm_published(edit state, "ann.de", 1_003, start + 60s)
  expect state.old_versions.all().keys() == [(www, 1_002)]
}

test "edits are refused while too many addresses could be remembered" {
  set_time_limit(120s)
  var state = with_domains(["ann.de"])
  set = record_set(:a, 60, List.filled_by(100, i => "192.0.2.{i}"))
  for _ in 0..=500 { put_record(edit state, www, set, start) }
  confirm_published(edit state, "ann.de", 501, start)
  expect put_record(edit state, www, set, start + 59s) fails e and e.code == "too_many_edits"
  put_record(edit state, www, set, start + 60s)
  expect state.old_versions.size() == 500  // One forgotten version has made way for the new one.
  confirm_published(edit state, "ann.de", 502, start + 60s)
  expect state.old_versions.size() == 1
}

test "at the limit, an edit is accepted only if forgotten versions make up for all that it adds" {
  set_time_limit(120s)
  var state = with_domains(["ann.de"])
  mail = RecordKey("ann.de", "mail.ann.de", :a)
  large = record_set(:a, 120, List.filled_by(100, i => "192.0.2.{i}"))
  small = record_set(:a, 60, ["192.0.2.1"])
  for _ in 0..=499 { put_record(edit state, www, large, start) }
  for _ in 0..=99 { put_record(edit state, mail, small, start) }
  expect put_record(edit state, www, large, start) fails e and e.code == "too_many_edits"
  put_record(edit state, mail, small, start)
  expect delete_record(edit state, mail, start) fails e and e.code == "too_many_edits"

  // A new record replaces nothing.
  put_record(edit state, RecordKey("ann.de", "new.ann.de", :a), large, start)
  confirm_published(edit state, "ann.de", state.domain("ann.de").serial, start)
  put_record(edit state, www, large, start + 60s)
  expect state.old_versions.sum_by(it => it.domain, "ann.de") == 50_000
  expect delete_record(edit state, mail, start + 60s) fails e and e.code == "too_many_edits"
}

test "a replaced record that had no address counts toward that limit too" {
  var state = with_domains(["ann.de"])
  key = RecordKey("ann.de", "ann.de", :txt)
  for _ in 0..=3 {
    put_record(edit state, key, record_set(:txt, 60, ["hello"]), start)
  }

  expect state.old_versions.sum_by(it => it.domain, "ann.de") == 3
}

// Every other writer waits for an edit. In a test, CPU time is counted in calls and loop passes.
const brief = tasks.Limits { cpu: :total(50ms) }

test "an edit is brief when the domain is full of forgotten versions" {
  set_time_limit(120s)
  var state = with_domains(["ann.de"])
  set = record_set(:a, 60, ["192.0.2.1"])
  for _ in 0..=50_000 { write_record(edit state, www, set) }
  confirm_published(edit state, "ann.de", 50_001, start)
  expect tasks.isolated(brief, () => {
    var edited = copy state
    put_record(edit edited, www, set, start + 60s)
    edited.record(www).revision
  }) == 50_002
}

// A domain that's nearly out of bytes, and whose old versions have `total` addresses, `each_size`
// at a time. They're published at `start`, and the first tenth have a shorter lifetime.
fn with_history(total: Size, each_size: Size) -> State {
  var state = with_domains(["ann.de"])
  filler = record_set(:txt, 60, ["a".repeat(7_970)])
  for i in 100..224 {
    write_record(edit state, RecordKey("ann.de", Name("{i}.ann.de"), :txt), filler)
  }

  values = List.filled_by(each_size, i => "192.0.2.{i}")
  (early, late) = (record_set(:a, 60, values), record_set(:a, 120, values))
  count = total / each_size
  for i in 0..=count {
    write_record(edit state, www, if i < count / 10 { early } else { late })
  }

  confirm_published(edit state, "ann.de", state.domain("ann.de").serial, start)
  state
}

type Edit = save | delete | overfill

// Returns the code of any refusal.
fn try_edit(edit state: State, kind: Edit, now: Moment) -> Text? {
  {
    match kind {
      :save => put_record(edit state, www, record_set(:a, 60, ["192.0.2.1"]), now)
      :delete => delete_record(edit state, www, now)
      :overfill => {
        set = record_set(:txt, 60, ["a".repeat(8_000)])
        put_record(edit state, RecordKey("ann.de", "ann.de", :txt), set, now)
      }
    }
  } catch e {
    return "{e.code}"
  }

  none
}

test "an edit is brief whatever came before it, and whether or not it's refused" {
  set_time_limit(120s)

  // Only data from an earlier release, which counted a move's writes, can be past the limit.
  (total, each_size) = (each(49_000, 50_000, 80_000), each(1, 100))
  state = with_history(total, each_size)
  for (elapsed, remembered) in [(59s, total), (60s, total / 10 * 9), (120s, 0)] {
    for kind in Edit.all {
      refusal = tasks.isolated(brief, () => {
        var edited = copy state
        try_edit(edit edited, kind, start + elapsed)
      })

      if remembered < 50_000 {
        expect refusal == if kind == :overfill { "domain_full" } else { none }
      }

      if elapsed == 59s and total >= 50_000 { expect refusal is not none }
    }
  }
}
