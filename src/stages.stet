// Committing the stages of a move.
import error
import ./domains
import ./plans { Move, Stage, Step, may_follow }
import ./records { RecordSet, Ttl }
import ./state { PlanKey, RecordKey, State, only_applies }

// The lifetime that the record would have, if the move were restored or canceled now.
pub spec fn final_ttl(state: State, id: Text, key: RecordKey) -> Ttl? {
  if state.holds_spec(id, key) {
    state.steps.row((id, key))?.original.ttl
  } else {
    state.records.row(key)?.set.ttl
  }
}

pub fn commit(edit state: State, id: Str, stage: Stage, now: Moment) {
  // A stage is refused only if it's out of order, or is a switch that has to wait.
  claim succeeds
    == ((old state).moves.row(id) is some(was)
      and may_follow(was.stage, stage)
      and (stage != :switched or (old state).may_switch(id, now)))

  // A record that was edited, deleted or added since the move saw it is left as it is.
  claim every key: RecordKey {
    if not (old state).holds_spec(id, key) {
      state.records.row(key) == (old state).records.row(key)
    }
  }

  // Every other record of the move gets what the plan has for this stage.
  claim if succeeds {
    every key: RecordKey {
      if (old state).holds_spec(id, key) and (old state).steps.row((id, key)) is some(step) {
        state.records.row(key)?.set == step.set_after(stage, (old state).move(id).short_ttl)
      }
    }
  }

  // No stage changes the lifetime that a record ends with.
  claim if succeeds {
    every key: RecordKey {
      final_ttl(state, id, key) == final_ttl(old state, id, key)
        and (stage.is_unfinished
          or state.records.row(key)?.set.ttl == final_ttl(old state, id, key))
    }
  }

  // Nothing else changes, but the move's stage.
  claim if succeeds {
    only_applies(old state, state, id, now)
      and state.moves.differs_only_at((old state).moves, id)
      and (old state).moves.row(id) is some(was)
      and state.moves.row(id) == Move { ..was, stage }
  }

  claim if succeeds and (old state).has_sound_revisions() { state.has_sound_revisions() }

  earlier = error.found(state.moves.get(id))
  if not may_follow(earlier.stage, stage) {
    fail error.conflict("a move that's {earlier.stage} can't be {stage}", code: "wrong_stage")
  }

  if stage == :switched and not state.may_switch(id, now) {
    fail error.conflict(
      "a longer lifetime hasn't run out since the shortened records were published",
      code: "too_early",
    )
  }

  move = Move { ..earlier, stage }
  keys = state.steps.keys_in(:under(id))
  for done, plan_key in keys {
    invariant every key: RecordKey {
      if not (old state).holds_spec(id, key) or not keys[..done].has((id, key)) {
        state.records.row(key) == (old state).records.row(key)
          and state.steps.row((id, key)) == (old state).steps.row((id, key))
      }
    }

    invariant every key: RecordKey {
      if (old state).holds_spec(id, key)
          and keys[..done].has((id, key))
          and (old state).steps.row((id, key)) is some(step) {
        state.records.row(key)?.set == step.set_after(stage, move.short_ttl)
          and state.holds_spec(id, key)
      }
    }

    invariant only_applies(old state, state, id, now)
    invariant if (old state).has_sound_revisions() { state.has_sound_revisions() }

    apply_step(edit state, move, plan_key)
  }

  state.moves.put(id, move)
}

// Brings one record to the move's stage, unless its customer has edited it.
pub fn apply_step(edit state: State, move: Move, plan_key: PlanKey) {
  var step = state.step(plan_key)
  if not state.step_holds(plan_key.1, step) { return }
  step.reached = move.stage
  set = step.set_after(move.stage, move.short_ttl)
  write_held(edit state, plan_key, step, set)
}

// Gives a held record this set, and stores its step with the record's revision, so that the move
// still holds it. Every write by a move goes through here.
pub fn write_held(edit state: State, plan_key: PlanKey, take step: Step, take set: RecordSet) {
  (move_id, key) = plan_key
  if set != state.record(key).set { domains.write_record(edit state, key, set, move_id) }
  step.revision = state.record(key).revision
  state.steps.put(plan_key, step)
}
