// Who may do what, where a handler's first parameter doesn't settle it.
import error
import server/http { SignedIn, Staff }
import server/saved_state { Tx }
import server/store
import ./names { Name }
import ./plans { Stage }
import ./roles { Role }
import ./state { Domain, State }

pub fn require_administrator(caller: Staff<Text>) {
  if caller.role < Role.administrator.level { fail not_administrator() }
}

// An operator may only take back an upload, before it has changed any record.
pub fn require_may_commit(state: State, tx: Tx, move_id: Str, stage: Stage) {
  if stage == :canceled and error.found(state.moves.get(move_id)).stage == :planned { return }
  require_administrator_in(tx)
}

// Tests the role that the store's rules see.
pub fn require_administrator_in(tx: Tx) {
  if tx.role < Role.administrator.level { fail not_administrator() }
}

fn not_administrator() -> error.Error { error.forbidden("only an administrator may do that") }

fn sees_every_domain(caller: SignedIn<Text>) -> Bool { caller.role >= Role.operator.level }

// Someone else's domain gets 404, as if it didn't exist.
pub fn visible_domain(state: State, caller: SignedIn<Text>, text: Str) -> Name {
  name = error.found(state.registered_name(text))
  if state.domain(name).owner != caller.id and not sees_every_domain(caller) {
    fail error.not_found()
  }

  name
}

pub fn visible_domains(
  state: State,
  caller: SignedIn<Text>,
  from: Str,
  limit: Int,
) -> store.Page<(Name, Domain)> {
  if sees_every_domain(caller) {
    return state.domains.all().page(from, limit, (name, domain) => (name, domain))
  }

  state.domains
    .all_with_key(it => it.owner, caller.id)
    .page(from, limit, (name, domain) => (name, domain))
}

// A domain whose records the caller may edit. Staff may not, since they could overwrite an edit of
// the customer's that they hadn't seen.
pub fn own_domain(state: State, tx: Tx, text: Str) -> Name {
  claim if succeeds { state.domains.row(result)?.owner == tx.user_id }

  name = error.found(state.registered_name(text))
  if state.domain(name).owner != tx.user_id { fail error.not_found() }
  name
}
