// Committing the stages of a move.
import error
import ./domains
import ./plans { Move, Stage, may_follow }
import ./state { PlanKey, RecordKey, State }

// Whether the move has a step for the record, and has seen the record's latest revision.
spec fn is_in_hand(state: State, id: Text, key: RecordKey) -> Bool {
  state.steps.row((id, key)) is some(step)
    and state.records.row(key) is some(record)
    and record.revision == step.revision
}

pub fn commit(edit state: State, id: Str, stage: Stage, now: Moment) {
  // A record that was edited, deleted or added since the move saw it is left as it is.
  claim every key: RecordKey {
    if not is_in_hand(old state, id, key) { state.records.row(key) == (old state).records.row(key) }
  }

  // Every other record of the move gets what the plan has for this stage.
  claim if succeeds {
    every key: RecordKey {
      if is_in_hand(old state, id, key) and (old state).steps.row((id, key)) is some(step) {
        state.records.row(key)?.set == step.set_after(stage, (old state).move(id).short_ttl)
      }
    }
  }

  earlier = error.found(state.moves.get(id))
  if not may_follow(earlier.stage, stage) {
    fail error.conflict("a move that's {earlier.stage} can't be {stage}", code: "wrong_stage")
  }

  if stage == :switched and not state.may_switch(id, now) {
    fail error.conflict(
      "a longer lifetime hasn't run out since the shortened records were published",
      code: "too_early",
    )
  }

  move = Move { ..earlier, stage }
  keys = state.steps.keys_in(:under(id))
  for done, plan_key in keys {
    invariant every key: RecordKey {
      if not is_in_hand(old state, id, key) or not keys[..done].has((id, key)) {
        state.records.row(key) == (old state).records.row(key)
          and state.steps.row((id, key)) == (old state).steps.row((id, key))
      }
    }

    invariant every key: RecordKey {
      if is_in_hand(old state, id, key)
          and keys[..done].has((id, key))
          and (old state).steps.row((id, key)) is some(step) {
        state.records.row(key)?.set == step.set_after(stage, move.short_ttl)
      }
    }

    apply_step(edit state, move, plan_key)
  }

  state.moves.put(id, move)
}

// Brings one record to the move's stage, unless its customer has edited it.
fn apply_step(edit state: State, move: Move, plan_key: PlanKey) {
  (move_id, key) = plan_key
  var step = state.step(plan_key)
  if not state.is_unedited(key, step) { return }
  set = step.set_after(move.stage, move.short_ttl)
  if set != state.record(key).set { domains.write_record(edit state, key, set, move_id) }
  step.revision = state.record(key).revision
  step.reached = move.stage
  state.steps.put(plan_key, step)
}
