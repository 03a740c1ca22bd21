// Committing the stages of a move.
import error
import ./domains
import ./plans { Move, Stage, may_follow }
import ./state { PlanKey, State }

pub fn commit(edit state: State, id: Str, stage: Stage, now: Moment) {
  earlier = error.found(state.moves.get(id))
  if not may_follow(earlier.stage, stage) {
    fail error.conflict("a move that's {earlier.stage} can't be {stage}", code: "wrong_stage")
  }

  keys = state.steps.keys_in(:under(id))
  if stage == :switched and not keys.all(key => state.may_switch(key, now)) {
    fail error.conflict(
      "a longer lifetime hasn't run out since the shortened records were published",
      code: "too_early",
    )
  }

  move = Move { ..earlier, stage }
  for key in keys { apply_step(edit state, move, key) }
  state.moves.put(id, move)
}

// Brings one record to the move's stage, unless its customer has edited it.
fn apply_step(edit state: State, move: Move, plan_key: PlanKey) {
  (move_id, key) = plan_key
  var step = state.step(plan_key)
  if not state.is_unedited(key, step) { return }
  set = step.set_after(move.stage, move.short_ttl)
  if set != state.record(key).set { domains.write_record(edit state, key, set, move_id) }
  step.revision = state.record(key).revision
  step.reached = move.stage
  state.steps.put(plan_key, step)
}
