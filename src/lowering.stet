// Lowers a move's short lifetime, before its switch.
import error
import ./forecast { is_ready_by }
import ./plans { Move }
import ./records { RecordSet, Ttl }
import ./stages { final_ttl }
import ./state { RecordKey, State, VersionKey, is_untouched, only_applies }

// Whether the record is as it was, unless the move held it with a lifetime over `ttl`. Then
// it has that lifetime.
spec fn is_capped(before: State, after: State, id: Text, key: RecordKey, ttl: Ttl) -> Bool {
  if before.holds_spec(id, key) and before.records.row(key) is some(was) and was.set.ttl > ttl {
    after.records.row(key)?.set == RecordSet { ttl, values: was.set.values }
      and after.holds_spec(id, key)
  } else {
    is_untouched(before, after, id, key)
  }
}

// Nothing has happened but that the move has written records that it held, and noted that.
// This says nothing of `moves`.
spec fn only_caps(before: State, after: State, id: Text) -> Bool {
  (every now: Moment { only_applies(before, after, id, now) })
    and identical(after.warnings, before.warnings)
    and identical(after.listed_domains, before.listed_domains)
    and identical(after.left_out, before.left_out)
    and (not before.has_sound_revisions() or after.has_sound_revisions())
}

spec fn keeps_versions(before: State, after: State) -> Bool {
  every key: VersionKey {
    if before.old_versions.row(key) is some(version) { after.old_versions.row(key) == version }
  }
}

// What this replaces is kept as old versions, so the switch waits for any that would outlast it.
pub fn lower_short_ttl(edit state: State, id: Str, short_ttl: Ttl) {
  // It changes no record's values, and lengthens no lifetime.
  claim every key: RecordKey {
    if (old state).records.row(key) is some(was) {
      state.records.row(key) is some(record)
        and record.set.values == was.set.values
        and record.set.ttl <= was.set.ttl
    } else {
      state.records.row(key) is none
    }
  }

  // A restore or a cancel gives each record the lifetime that it would have without this.
  claim every key: RecordKey { final_ttl(state, id, key) == final_ttl(old state, id, key) }

  // No wait starts over, and none is cut short.
  claim keeps_versions(old state, state)
  claim every now: Moment, deadline: Moment {
    if is_ready_by(state, id, now, deadline) { is_ready_by(old state, id, now, deadline) }
  }

  // It's refused only if the move has no switch ahead of it, or the value is higher.
  claim succeeds
    == ((old state).moves.row(id) is some(was)
      and was.stage is :planned | :shortened
      and short_ttl <= was.short_ttl)

  // A refusal changes nothing, and nor does the present value.
  claim if fails or (old state).moves.row(id)?.short_ttl == short_ttl {
    identical(state, old state)
  }

  // A lower one caps a shortened move's held records, and no other record is written.
  claim if succeeds and (old state).moves.row(id) is some(was) {
    every key: RecordKey {
      if was.stage == :shortened and short_ttl < was.short_ttl {
        is_capped(old state, state, id, key, short_ttl)
      } else {
        is_untouched(old state, state, id, key)
      }
    }
  }

  // Nothing else changes, but the move's short lifetime.
  claim if succeeds {
    only_caps(old state, state, id)
      and state.moves.differs_only_at((old state).moves, id)
      and (old state).moves.row(id) is some(was)
      and state.moves.row(id) == Move { ..was, short_ttl }
  }

  move = error.found(state.moves.get(id))
  if not move.stage.awaits_switch {
    fail error.conflict("a move that's {move.stage} keeps its short lifetime", code: "wrong_stage")
  }

  if short_ttl > move.short_ttl {
    fail error.with_field(error.bad_request("must be 0 to {move.short_ttl}"), "short_ttl")
  }

  if short_ttl == move.short_ttl { return }
  if move.stage == :shortened { cap_lifetimes(edit state, id, short_ttl) }
  state.moves.put(id, Move { ..move, short_ttl })
}

fn cap_lifetimes(edit state: State, id: Str, ttl: Ttl) {
  claim only_caps(old state, state, id) and keeps_versions(old state, state)
  claim every key: RecordKey { is_capped(old state, state, id, key, ttl) }

  keys = state.steps.keys_in(:under(id))
  for done, plan_key in keys {
    invariant only_caps(old state, state, id) and keeps_versions(old state, state)
    invariant every other: RecordKey {
      if keys[..done].has((id, other)) {
        is_capped(old state, state, id, other, ttl)
      } else {
        is_untouched(old state, state, id, other)
      }
    }

    key = plan_key.1
    step = state.step(plan_key)
    if not state.step_holds(key, step) { continue }
    set = state.record(key).set
    if set.ttl > ttl {
      stages.write_held(edit state, plan_key, step, RecordSet { ..set, ttl })
    }
  }
}
