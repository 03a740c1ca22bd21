// Committing the stages of a move.
import server/http { Request, Response, Staff }
import server/verbs { Verbs }
import ../access
import ../plans { Stage }
import ../stages
import ../state { database }
import ./views { MoveView }

pub fn add_routes(edit router: http.Router<Text>) {
  // The largest move takes about a second to switch.
  router.with(http.Options { cpu: 10s }, group => {
    group.write("POST /moves/:id/shorten", shorten)
    group.write("POST /moves/:id/switch", switch)
    group.write("POST /moves/:id/restore", restore)
    group.write("POST /moves/:id/cancel", cancel)
  })
}

fn shorten(caller: Staff<Text>, request: Request, id: Str) -> Response {
  commit(caller, request, id, :shortened)
}

fn switch(caller: Staff<Text>, request: Request, id: Str) -> Response {
  commit(caller, request, id, :switched)
}

fn restore(caller: Staff<Text>, request: Request, id: Str) -> Response {
  commit(caller, request, id, :restored)
}

fn cancel(caller: Staff<Text>, request: Request, id: Str) -> Response {
  commit(caller, request, id, :canceled)
}

fn commit(caller: Staff<Text>, request: Request, id: Str, stage: Stage) -> Response {
  database.write(request, caller, (state, tx) => {
    access.require_may_commit(state, tx, id, stage)
    stages.commit(edit state, id, stage, tx.now)
    http.json_of(200, MoveView(state, id, tx.now))
  })
}
