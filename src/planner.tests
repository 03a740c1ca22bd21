import tasks
import ./domains
import ./plans { Stage }
import ./records { RecordSet }
import ./sample_states { add_long_named_records, save_policy, with_domains }
import ./samples { mapping, record_set }
import ./stages
import ./zone_file { export_zone }

// Plans a move of `count` SPF policies, each of which counts as `bytes` bytes. Returns how many
// steps that stored, and any refusal.
fn plan_policies(count: Size, bytes: Size) -> (Size, MoveTooLarge?) {
  var state = State {}
  for number in 0..count { save_policy(edit state, "ann.de", number, bytes) }
  move = Move { uploaded_at: Moment.epoch(), short_ttl: 10 }
  plan_move(edit state, "m", move, mapping([("192.0.2.1", "198.51.100.1")])) catch MoveTooLarge(e) {
    return (state.steps.size(), e)
  }

  (state.steps.size(), none)
}

fn refusal_of(records: Int) -> MoveTooLarge {
  MoveTooLarge { largest: [DomainShare { domain: "ann.de", records }] }
}

test "a move has up to 2 MB of records" {
  expect plan_policies(250, 8_000) == (250, none)
  expect plan_policies(251, 8_000) == (0, refusal_of(251))
}

// test/largest_move.stet has a move of exactly 10,000.
test "a move of over 10,000 records is refused" {
  set_time_limit(120s)
  expect plan_policies(10_001, 60) == (0, refusal_of(10_001))
}

test "an overlap is refused before the size, up to the record that takes the move past 2 MB" {
  var state = State {}
  overlapping = each(0, 250, 251)
  for number in 0..252 {
    terms = if number == overlapping { "ip4:192.0.2.1 ip4:192.0.2.2" } else { "ip4:192.0.2.1" }
    save_policy(edit state, "ann.de", number, 8_000, terms: terms)
  }

  move = Move { uploaded_at: Moment.epoch(), short_ttl: 10 }
  plan_move(edit state, "other", move, mapping([("192.0.2.2", "198.51.100.2")]))
  expect plan_move(edit state, "m", move, mapping([("192.0.2.1", "198.51.100.1")])) fails e
    and (e is MoveTooLarge(_)) == (overlapping > 250)
}

test "a refusal counts every record without holding them all in memory" {
  set_time_limit(120s)
  var state = State {}
  add_long_named_records(edit state)
  counts = tasks.isolated(tasks.Limits { memory: 20_000_000 }, () => {
    changes = mapping([("192.0.2.1", "198.51.100.1")])
    _ = records_to_plan(state, "m", changes, Set()) catch MoveTooLarge(refusal) {
      return refusal.largest.map(share => share.records)
    }

    panic("the move wasn't refused")
  })

  expect counts == List.filled(10, 3_500)
}

test "a quoted text that an earlier release stored is carried through a move, and exported" {
  var state = with_domains(["ann.de"])
  servers = record_set(:ns, 60, ["ns.hoster.de"])
  domains.write_record(edit state, RecordKey.of_name_servers("ann.de"), servers)
  (key, quoted) = (RecordKey("ann.de", "ann.de", :txt), `"v=spf1 ip4:192.0.2.1 -all"`)
  set = RecordSet { ttl: 60, values: [:text(quoted), :text("v=spf1 ip4:192.0.2.1")] }
  domains.write_record(edit state, key, set)

  move = Move { uploaded_at: Moment.epoch(), short_ttl: 60 }
  plan_move(edit state, "m", move, mapping([("192.0.2.1", "198.51.100.1")]))
  for stage in [Stage.shortened, :switched, :restored] {
    stages.commit(edit state, "m", stage, Moment.epoch())
  }

  expect state.record(key).set.texts() == [quoted, "v=spf1 ip4:198.51.100.1"]
  expect export_zone(state, "ann.de").contains(`TXT "\034v=spf1 ip4:192.0.2.1 -all\034"`)
}
