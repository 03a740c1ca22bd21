import ./domains
import ./samples { mapping, record_set }
import ./state { Domain }
import ./names

// Plans a move of `count` SPF policies, each of which counts as `bytes` bytes. Returns how many
// steps that stored, and the code of any refusal.
fn plan_policies(count: Size, bytes: Size) -> (Size, Text?) {
  var state = State {}
  state.domains.put("ann.de", Domain { owner: "ann", serial: 0 })
  set = record_set(:txt, 60, ["v=spf1 ip4:192.0.2.1".pad_end(bytes - 32)])
  for i in 0..count {
    key = RecordKey("ann.de", names.Name("{i.zero_pad(5)}.ann.de"), :txt)
    expect key.bytes_for(set) == bytes
    domains.write_record(edit state, key, set)
  }

  move = Move { uploaded_at: Moment.epoch(), short_ttl: 10 }
  plan_move(edit state, "m", move, mapping([("192.0.2.1", "198.51.100.1")])) catch error.Error(e) {
    return (state.steps.size(), "{e.code}")
  }

  (state.steps.size(), none)
}

test "a move has up to 2 MB of records" {
  expect plan_policies(250, 8_000) == (250, none)
  expect plan_policies(251, 8_000) == (0, "move_too_large")
}

// test/largest_move.stet has a move of exactly 10,000.
test "a move of over 10,000 records is refused" {
  set_time_limit(120s)
  expect plan_policies(10_001, 60) == (0, "move_too_large")
}
