// Lowers a move's short lifetime, before its switch.
import error
import ./domains
import ./plans { Move }
import ./records { RecordSet, Ttl }
import ./state { State }

// What this replaces is kept as old versions, so the switch waits for any that would outlast it.
pub fn lower_short_ttl(edit state: State, id: Str, short_ttl: Ttl) {
  move = error.found(state.moves.get(id))
  if not move.stage.awaits_switch {
    fail error.conflict("a move that's {move.stage} keeps its short lifetime", code: "wrong_stage")
  }

  if short_ttl > move.short_ttl {
    fail error.with_field(error.bad_request("must be 0 to {move.short_ttl}"), "short_ttl")
  }

  if short_ttl == move.short_ttl { return }
  if move.stage == :shortened { cap_lifetimes(edit state, id, short_ttl) }
  state.moves.put(id, Move { ..move, short_ttl })
}

fn cap_lifetimes(edit state: State, id: Str, ttl: Ttl) {
  for plan_key in state.steps.keys_in(:under(id)) {
    key = plan_key.1
    var step = state.step(plan_key)
    if not state.is_unedited(key, step) { continue }
    set = state.record(key).set
    if set.ttl <= ttl { continue }
    domains.write_record(edit state, key, RecordSet { ..set, ttl }, id)
    step.revision = state.record(key).revision
    state.steps.put(plan_key, step)
  }
}
