// Compares a customer's allowance of edits with a plain ledger of what they have replaced. Moves go
// on in between, and the ledger knows nothing of them.
import random { Rng }
import ./catch_up { catch_up }
import ./domains
import ./lowering { lower_short_ttl }
import ./names { Name }
import ./planner
import ./plans { Move, Stage }
import ./records { RecordSet }
import ./sample_states { with_domains }
import ./samples { mapping }
import ./stages
import ./state { RecordKey, State }

const allowance = 50_000

// There's a record for each of these. The API wouldn't take the large ones, but they let a few
// edits reach the limit.
const address_counts = [0, 1, 2_499, 5_000]

// What one save or delete replaced. It has no end until it's published.
data Entry { addresses: Int, ttl: Int, ends_at: Moment? = none }

type Run {
  state: State,
  now: Moment = Moment.epoch(),
  ledger: List<Entry> = [],
  move_id: Text? = none,
  seen: List<Text> = [],  // what the run has got as far as trying
}

fn Run.edit_record(edit self, edit rng: Rng) {
  count = address_counts[rng.below(address_counts.size)]
  key = RecordKey("ann.de", Name("{count}.ann.de"), :txt)
  replaced =
    @state.records.get(key).map(record => Entry { addresses: max(count, 1), ttl: record.set.ttl })
  @ledger.retain(entry => not (entry.ends_at is some(end) and end <= @now))
  fits = @ledger.sum(entry => entry.addresses) + (replaced?.addresses else 0) <= allowance

  var edited = copy @state
  {
    if replaced is not none and rng.below(4) == 0 {
      domains.delete_record(edit edited, key, @now)
    } else {
      policy = "v=spf1" + " ip4:192.0.2.1".repeat(count)
      set = RecordSet { ttl: 100 + rng.below(100), values: [:text(policy)] }
      domains.put_record(edit edited, key, set, @now)
    }
  } catch e {
    expect e.code == "too_many_edits" and not fits
    return @seen.push("a refusal")
  }

  expect fits
  @state = edited
  if replaced is some(entry) { @ledger.push(entry) }
}

fn Run.publish(edit self) {
  domains.confirm_published(edit @state, "ann.de", @state.domain("ann.de").serial, @now)
  for edit entry in @ledger { entry.ends_at = entry.ends_at else (@now + 1s * entry.ttl) }
}

// Returns what it did.
fn Run.go_on_with_move(edit self, edit rng: Rng) -> Text {
  id = @move_id else {
    new_id = "{@state.moves.size()}"
    move = Move { uploaded_at: @now, short_ttl: 90 }
    planner.plan_move(edit @state, new_id, move, mapping([("192.0.2.1", "192.0.2.2")]))
    @move_id = new_id
    return "planned"
  }

  move = @state.move(id)
  stage: Stage = match (move.stage, rng.below(20)) {
    (:planned, _) => :shortened
    (:switched, _) => :restored
    _ if @state.may_switch(id, @now) => :switched
    (_, 0) => :canceled
    (_, 1..=5) => {
      _ = catch_up(edit @state, id, @now + 1h, Set(), @now)
      return "a catch-up"
    }
    else => {
      lower_short_ttl(edit @state, id, move.short_ttl * 9 / 10)
      return "a lowering"
    }
  }

  stages.commit(edit @state, id, stage, @now)
  if not stage.is_unfinished { @move_id = none }
  stage.name
}

test "an edit is refused just when the customer's own would pass 50,000, whatever moves write" {
  set_time_limit(5m)
  var run = Run { state: with_domains(["ann.de"]) }, rng = random.new(0)
  for _ in 0..1_000 {
    match rng.below(20) {
      0..=1 => for _ in 0..rng.below(40) { run.edit_record(edit rng) }
      2..=9 => {
        serial = run.state.domain("ann.de").serial
        action = run.go_on_with_move(edit rng)
        if run.state.domain("ann.de").serial > serial { run.seen.push(action) }
      }
      10..=14 => run.publish()
      else => run.now += 1s * rng.below(200)
    }
  }

  // Each kind of write is known to have been tried.
  writes = ["shortened", "switched", "restored", "canceled", "a catch-up", "a lowering"]
  for event in writes { expect run.seen.count(other => other == event) >= 5 }
  expect run.seen.count(event => event == "a refusal") >= 100
}
