// These tests break each rule in `State.rules` on purpose. The routes never do, so nothing else
// would notice if a rule were weakened or removed.
import ./samples { record_set }

fn is_allowed(before: State, user_id: Str, role: Role, make_edit: fn(edit State)) -> Bool {
  var after = copy before, tx = saved_state.fake_tx(user_id, Moment.epoch(), role.level)
  make_edit(edit after)
  saved_state.run_rules(before, after, edit tx)
  tx.broken_rule is none
}

fn give_domain(edit state: State, owner: Str) {
  state.domains.put("ann.de", Domain { owner, serial: 1 })
}

fn with_domain() -> State {
  var state = State {}
  give_domain(edit state, "ann")
  state
}

test "an operator registers a domain, and it stays with its customer" {
  expect is_allowed(State {}, "otto", :operator, state => give_domain(edit state, "ann"))
  expect not is_allowed(State {}, "ann", :customer, state => give_domain(edit state, "ann"))
  expect not is_allowed(with_domain(), "otto", :operator, state => give_domain(edit state, "bo"))
  expect not is_allowed(with_domain(), "otto", :operator, state => state.domains.remove("ann.de"))
}

const www = RecordKey("ann.de", "www.ann.de", :a)

test "once a domain is registered, only its customer edits it" {
  record = Record { set: record_set(:a, 60, ["192.0.2.1"]), revision: 1 }
  expect is_allowed(with_domain(), "ann", :customer, state => state.records.put(www, record))
  expect not is_allowed(
    with_domain(),
    "bo",
    each(Role.all),
    state => state.records.put(www, record),
  )
}
