// The refusals of an upload or a catch-up that say more than an `error.Error` can.
import json { Json }
import server/http { Response }
import ../move_size { DomainShare, MoveTooLarge, max_move_bytes, max_steps }
import ../planner { CrossedMove, RecordHeld }

// A field that's none is left out.
data Refusal is Json {
  error: Text,
  message: Text,
  move: Text? = none,
  largest: List<DomainShare>? = none,
}

fn respond(status: u16, refusal: Refusal) -> Response { http.json(status, json.encode(refusal)) }

pub fn overlap(held: RecordHeld) -> Response {
  message = "{held.key.name} {held.key.kind().code} is in a move that isn't finished"
  respond(409, Refusal { error: "overlap", message, move: held.move_id })
}

pub fn crossed_moves(crossed: CrossedMove) -> Response {
  message = "an address can't be old in one move and new in another while both have a switch ahead"
  respond(409, Refusal { error: "crossed_moves", message, move: crossed.move_id })
}

pub fn move_too_large(too_large: MoveTooLarge) -> Response {
  message = "a move has at most {max_steps} records and {max_move_bytes} bytes"
  respond(422, Refusal { error: "move_too_large", message, largest: too_large.largest })
}
