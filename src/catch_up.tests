import tasks
import ./plans { Move }
import ./sample_states { add_long_named_records, save_policy }
import ./samples { mapping }

const now = Moment.epoch()

fn upload(edit state: State) {
  changes = mapping([("192.0.2.1", "198.51.100.1")])
  planner.plan_move(edit state, "m", Move { uploaded_at: now, short_ttl: 60 }, changes)
}

test "a move has up to 2 MB of records, and one that's taken again counts with its new size" {
  var state = State {}
  for number in 0..249 { save_policy(edit state, "ann.de", number, 8_000) }
  save_policy(edit state, "bob.de", 0, 100)
  upload(edit state)

  // Neither of these would be taken, so `largest` leaves them out.
  save_policy(edit state, "cyd.de", 0, 100, ttl: 3_600)
  save_policy(edit state, "dan.de", 0, 100)
  excepted = Set.of([Name("dan.de")])

  save_policy(edit state, "bob.de", 0, 8_001)
  too_large = MoveTooLarge { largest: [DomainShare { domain: "bob.de", records: 1 }] }
  expect catch_up(edit state, "m", none, excepted, now) fails MoveTooLarge(e) and e == too_large
  save_policy(edit state, "bob.de", 0, 8_000)
  expect catch_up(edit state, "m", none, excepted, now) == 1
}

test "a refusal counts every straggler without holding them all in memory" {
  set_time_limit(120s)
  var state = State {}
  upload(edit state)
  add_long_named_records(edit state)
  counts = tasks.isolated(tasks.Limits { memory: 20_000_000 }, () => {
    search = StragglerSearch(state, "m", now) else panic("the move is planned")
    _ = choose(state, search, now, Set()) catch refusal {
      return refusal.largest.map(share => share.records)
    }

    panic("the catch-up wasn't refused")
  })

  expect counts == List.filled(10, 3_500)
}
