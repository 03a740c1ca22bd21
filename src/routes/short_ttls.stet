// Lowering a move's short lifetime.
import error
import json { Json }
import server/http { Request, Response, Staff }
import server/verbs { Verbs }
import ../access
import ../lowering { lower_short_ttl }
import ../records { Ttl }
import ../state { database }
import ./views { MoveView }

pub fn add_routes(edit router: http.Router<Text>) {
  // This may write as many records as a stage does.
  router.with(http.Options { cpu: 10s }, group => {
    group.write("PUT /moves/:id/short-ttl", lower)
  })
}

data NewShortTtl is Json { short_ttl: Ttl }

fn lower(
  caller: Staff<Text>,
  request: Request,
  id: Str,
  body: http.Body,
  sent: http.Later<NewShortTtl>,
) -> Response {
  // The library's refusal of an empty body names no field.
  if body.bytes.is_empty() {
    fail error.with_field(error.bad_request("is needed"), "short_ttl")
  }

  new = sent.read()
  database.write(request, caller, (state, tx) => {
    access.require_may_amend(state, tx, id)
    lower_short_ttl(edit state, id, new.short_ttl)
    http.json_of(200, MoveView(state, id, tx.now))
  })
}
