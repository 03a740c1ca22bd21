// Who may do what, where a handler's first parameter doesn't settle it.
import error
import server/http { SignedIn, Staff }
import server/saved_state { Tx }
import server/store
import ./names { Name }
import ./plans { Alias, Stage, Step }
import ./roles { Role }
import ./state { Domain, PlanKey, Record, RecordKey, State }

pub fn require_administrator(caller: Staff<Text>) {
  if caller.role < Role.administrator.level { fail not_administrator() }
}

// For use inside a change. The store's rules go by `tx.role`, and their proofs don't know that it's
// the caller's.
pub fn require_administrator_in(tx: Tx) {
  if tx.role < Role.administrator.level { fail not_administrator() }
}

// An operator may only take back an upload, before it has changed any record.
pub fn require_may_commit(state: State, tx: Tx, move_id: Str, stage: Stage) {
  if stage == :canceled and error.found(state.moves.get(move_id)).stage == :planned { return }
  require_administrator_in(tx)
}

// An operator may only catch up a move, or lower its short lifetime, while that writes no record.
pub fn require_may_amend(state: State, tx: Tx, move_id: Str) {
  if error.found(state.moves.get(move_id)).stage != :planned { require_administrator_in(tx) }
}

// Nobody sets their own role, so whoever demotes an administrator is left as one. If the caller is
// demoted meanwhile, the store refuses their change.
pub fn require_may_set_role(tx: Tx, account_id: Str) {
  require_administrator_in(tx)
  if account_id == tx.user_id {
    fail error.forbidden("only another administrator may set your role", code: "outranked")
  }
}

fn not_administrator() -> error.Error { error.forbidden("only an administrator may do that") }

fn sees_every_domain(caller: SignedIn<Text>) -> Bool { caller.role >= Role.operator.level }

// A customer sees only their own domains (rule 4 in NOTES.md). This is for claims, so it doesn't
// call `sees_every_domain`, or a slip there would change both.
spec fn may_see(state: State, caller: SignedIn<Text>, name: Name) -> Bool {
  state.domains.row(name) is some(domain)
    and (domain.owner == caller.id or caller.role >= Role.operator.level)
}

// Whether the text names a domain that doesn't exist, or that the caller may not see.
spec fn is_hidden(state: State, caller: SignedIn<Text>, text: Str) -> Bool {
  not (Name.read(text) is some(name) and may_see(state, caller, name))
}

// Someone else's domain gets 404, as if it didn't exist.
fn visible_domain(state: State, caller: SignedIn<Text>, text: Str) -> Name {
  claim if is_hidden(state, caller, text) {
    fails e and identical(e, error.not_found())
  } else {
    succeeds and result == Name.read(text)
  }

  name = error.found(state.registered_name(text))
  if state.domain(name).owner != caller.id and not sees_every_domain(caller) {
    fail error.not_found()
  }

  name
}

pub fn visible_domains(
  state: State,
  caller: SignedIn<Text>,
  from: Str,
  limit: Int,
) -> store.Page<(Name, Domain)> {
  claim every (name, domain) in result.items {
    may_see(state, caller, name) and state.domains.row(name) == domain
  }

  if sees_every_domain(caller) {
    return state.domains.all().page(from, limit, (name, domain) => (name, domain))
  }

  state.domains
    .all_with_key(it => it.owner, caller.id)
    .page(from, limit, (name, domain) => (name, domain))
}

pub fn visible_records(
  state: State,
  caller: SignedIn<Text>,
  text: Str,
  from: Str,
  limit: Int,
) -> store.Page<(RecordKey, Record)> {
  claim if is_hidden(state, caller, text) {
    fails e and identical(e, error.not_found())
  } else {
    succeeds and every (key, row) in result.items {
      may_see(state, caller, key.domain) and state.records.row(key) == row
    }
  }

  name = visible_domain(state, caller, text)
  rows = state.records.all_with_key(it => it.domain, name)
  rows.page(from, limit, (key, row) => (key, row))
}

// The latest move comes first, here and in `visible_aliases`.
pub fn visible_steps(
  state: State,
  caller: SignedIn<Text>,
  text: Str,
  from: Str,
  limit: Int,
) -> store.Page<(PlanKey, Step)> {
  claim if is_hidden(state, caller, text) {
    fails e and identical(e, error.not_found())
  } else {
    succeeds and every (key, row) in result.items {
      may_see(state, caller, key.1.domain) and state.steps.row(key) == row
    }
  }

  name = visible_domain(state, caller, text)
  rows = state.steps.all_with_key(it => it.domain, name).reversed()
  rows.page(from, limit, (key, row) => (key, row))
}

pub fn visible_aliases(
  state: State,
  caller: SignedIn<Text>,
  text: Str,
  from: Str,
  limit: Int,
) -> store.Page<(PlanKey, Alias)> {
  claim if is_hidden(state, caller, text) {
    fails e and identical(e, error.not_found())
  } else {
    succeeds and every (key, row) in result.items {
      may_see(state, caller, key.1.domain) and state.aliases.row(key) == row
    }
  }

  name = visible_domain(state, caller, text)
  rows = state.aliases.all_with_key(it => it.domain, name).reversed()
  rows.page(from, limit, (key, row) => (key, row))
}

// A domain whose records the caller may edit. Staff may not, since they could overwrite an edit of
// the customer's that they hadn't seen.
pub fn own_domain(state: State, tx: Tx, text: Str) -> Name {
  claim if Name.read(text) is some(name) and state.domains.row(name)?.owner == tx.user_id {
    succeeds and result == name
  } else {
    fails e and identical(e, error.not_found())
  }

  name = error.found(state.registered_name(text))
  if state.domain(name).owner != tx.user_id { fail error.not_found() }
  name
}
