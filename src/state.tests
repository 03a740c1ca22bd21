// These tests break each rule in `State.rules` on purpose. The routes never do, so nothing else
// would notice if a rule were weakened or removed.
import error
import server/members
import ./domains
import ./planner
import ./plans
import ./samples { record_set }
import ./stages

// The first rule that the edit breaks. A test has to name it, or another rule that happens to
// refuse the same edit could hide its loss.
fn broken_rule(
  before: State,
  user_id: Str,
  role: Role,
  make_edit: fn(edit State) fails error.Error,
) -> Text? {
  var after = copy before, tx = saved_state.fake_tx(user_id, Moment.epoch(), role.level)
  make_edit(edit after)
  saved_state.run_rules(before, after, edit tx)
  tx.broken_rule.map(rule => "{rule.text()}")
}

fn unless(is_allowed: Bool, rule: Str) -> Text? {
  if is_allowed { none } else { rule }
}

fn give_domain(edit state: State, owner: Str) {
  state.domains.put("ann.de", Domain { owner, serial: 1 })
}

fn with_domain() -> State {
  var state = State {}
  give_domain(edit state, "ann")
  state
}

test "an operator registers a domain, and it stays with its customer" {
  rule = "an operator registers a domain, and it stays with its customer"
  expect broken_rule(State {}, "otto", :operator, state => give_domain(edit state, "ann")) is none
  expect broken_rule(State {}, "ann", :customer, state => give_domain(edit state, "ann")) == rule
  expect broken_rule(with_domain(), "otto", :operator, state => give_domain(edit state, "bo"))
    == rule
  expect broken_rule(with_domain(), "otto", :operator, state => state.domains.remove("ann.de"))
    == rule
}

const www = RecordKey("ann.de", "www.ann.de", :a)

test "once a domain is registered, only its customer edits it" {
  rule = "only its customer edits a record, or a move that has seen its latest edit"
  set = record_set(:a, 60, ["192.0.2.1"])
  expect broken_rule(
    with_domain(),
    "ann",
    :customer,
    state => domains.write_record(edit state, www, set),
  ) is none
  expect broken_rule(
    with_domain(),
    "bo",
    each(Role.all),
    state => domains.write_record(edit state, www, set),
  ) == rule
}

// The record www was written twice, so it has an old version with the revision 2.
fn with_edited_record() -> State {
  var state = with_domain()
  for address in ["192.0.2.1", "192.0.2.2"] {
    domains.put_record(edit state, www, record_set(:a, 60, [address]), Moment.epoch())
  }

  state
}

fn set_serials(edit state: State, serial: Int, published_serial: Int) {
  state.domains.put("ann.de", Domain { owner: "ann", serial, published_serial })
}

test "only an administrator confirms a publication" {
  rule = "only an administrator confirms a publication"
  role = each(Role.all)
  broken = broken_rule(with_domain(), "ann", role, state => set_serials(edit state, 1, 1))
  expect broken == unless(role == :administrator, rule)
}

test "serials never go back, and only one that exists is confirmed" {
  rule = "serials never go back, and only one that exists is confirmed"
  var before = State {}
  expect broken_rule(before, "ada", :administrator, state => set_serials(edit state, 5, 3)) == rule
  set_serials(edit before, 5, 3)
  (serial, published) = (each(4..=6), each(2..=6))
  broken =
    broken_rule(before, "ada", :administrator, state => set_serials(edit state, serial, published))
  expect broken == unless(serial >= 5 and 3 <= published <= 5, rule)
}

test "an earlier export doesn't count as having replaced a record" {
  rule = "a replaced record is kept as an old version"
  replaced_in = each(3, 4, 5)
  broken = broken_rule(with_edited_record(), "ann", :customer, state => {
    domains.delete_record(edit state, www, Moment.epoch())
    _ = state.old_versions.update((www, 3), version => { version.replaced_in = replaced_in })
  })

  expect broken == unless(replaced_in == 4, rule)
}

test "each write gives a record a revision that was never used before" {
  rule = "each write gives a record a revision that was never used before"
  var before = with_edited_record()
  is_deleted = each(false, true)
  if is_deleted { domains.delete_record(edit before, www, Moment.epoch()) }
  (serial, revision) = (before.domain("ann.de").serial, each(0..=6))
  broken = broken_rule(before, "ann", :customer, state => {
    domains.write_record(edit state, www, record_set(:a, 60, ["192.0.2.3"]))
    _ = state.records.update(www, record => { record.revision = revision })
  })

  expect broken == unless(revision == serial + 1, rule)
}

test "a replaced record is kept as an old version" {
  rule = "a replaced record is kept as an old version"
  before = with_edited_record()
  expect broken_rule(
    before,
    "ann",
    :customer,
    state => domains.delete_record(edit state, www, Moment.epoch()),
  ) is none
  expect broken_rule(before, "ann", :customer, state => state.records.remove(www)) == rule
}

test "an old version isn't withdrawn without a publication" {
  rule = "an old version counts for its whole lifetime after a publication"
  expect broken_rule(with_edited_record(), "ada", :administrator, state => {
    _ = state.old_versions.update((www, 2), version => { version.withdrawn_at = Moment.epoch() })
  }) == rule
}

test "an old version counts for its whole lifetime after a publication" {
  rule = "an old version counts for its whole lifetime after a publication"
  var before = with_edited_record()
  expect broken_rule(before, "ada", :administrator, state => state.old_versions.remove((www, 2)))
    == rule
  age = each(59s, 60s)
  domains.confirm_published(edit before, "ann.de", 3, Moment.epoch() - age)
  broken = broken_rule(before, "ada", :administrator, state => state.old_versions.remove((www, 2)))
  expect broken == unless(age == 60s, rule)
}

// The move "m" takes www from 192.0.2.2 to 198.51.100.1, with a lifetime of 10 s meanwhile.
fn with_move() -> State {
  var state = with_edited_record()
  upload(edit state)
  state
}

fn upload(edit state: State, id: Str = "m") {
  move = Move { uploaded_at: Moment.epoch(), short_ttl: 10 }
  changes = samples.mapping([("192.0.2.2", "198.51.100.1")])
  planner.plan_move(edit state, id, move, changes) catch _ { panic("the upload was refused") }
}

// Gives the move "m" and its record this stage, without any of the tests that `stages.commit`
// makes.
fn force_stage(edit state: State, stage: plans.Stage) {
  _ = state.moves.update("m", move => { move.stage = stage })
  set = state.step(("m", www)).set_after(stage, 10)
  domains.write_record(edit state, www, set, "m")
}

test "a move edits a record only if it has seen its latest edit" {
  rule = "only its customer edits a record, or a move that has seen its latest edit"
  var before = with_move()
  set = record_set(:a, 10, ["192.0.2.2"])
  is_edited = each(false, true)
  if is_edited { domains.put_record(edit before, www, set, Moment.epoch()) }
  broken = broken_rule(before, "ada", :administrator, state => force_stage(edit state, :shortened))
  expect broken == unless(not is_edited, rule)
}

test "an old version says whether a move replaced it" {
  rule = "a replaced record is kept as an old version"
  (is_move, is_marked) = (each(false, true), each(false, true))
  expect broken_rule(with_move(), "ann", :administrator, state => {
    if is_move {
      force_stage(edit state, :shortened)
    } else {
      domains.delete_record(edit state, www, Moment.epoch())
    }

    _ = state.old_versions.update((www, 3), version => { version.is_replaced_by_move = is_marked })
  }) == unless(is_marked == is_move, rule)
}

test "only an administrator commits a stage, and only the next one" {
  (role, stage) = (each(Role.all), each(plans.Stage.shortened, :switched, :restored))
  broken = broken_rule(with_move(), "ada", role, state => force_stage(edit state, stage))
  if stage == :shortened {
    expect broken == unless(role == :administrator, "only an administrator commits a stage")
  } else {
    expect broken == "a move's stages go in order"
  }
}

test "a move can't have seen the revision that the next edit will get" {
  rule = "a move has only seen a revision that its record had"
  expect broken_rule(with_move(), "ada", :administrator, state => {
    _ = state.steps.update(("m", www), step => { step.revision += 1 })
  }) == rule
}

// The move "m" is at this stage, and a customer has since saved the record.
fn with_straggler(key: RecordKey, stage: plans.Stage) -> State {
  var state = with_move()
  _ = state.moves.update("m", move => { move.stage = stage })
  domains.put_record(edit state, key, record_set(:a, 90, ["192.0.2.2"]), Moment.epoch())
  state
}

const shop = RecordKey("ann.de", "shop.ann.de", :a)

// Does to one record what a catch-up does, without any of its tests.
fn force_take(edit state: State, key: RecordKey) {
  state.listed_domains.put(("m", key.domain), state.domain(key.domain).serial)
  changes = samples.mapping([("192.0.2.2", "198.51.100.1")])
  state.steps.put(("m", key), planner.step_for(state.record(key), changes))
  stages.apply_step(edit state, state.move("m"), ("m", key))
}

fn catches_up(stage: plans.Stage, role: Role) -> Bool {
  (stage, role) is (:planned, :operator | :administrator) | (:shortened, :administrator)
}

test "a move takes up a new or edited record only at its upload or in a catch-up" {
  rule = "a move takes up a new or edited record only at its upload or in a catch-up"
  (key, stage, role) = (each(www, shop), each(plans.Stage.all), each(Role.all))
  broken =
    broken_rule(with_straggler(key, stage), "ada", role, state => force_take(edit state, key))
  expect broken == unless(catches_up(stage, role), rule)

  // Nor does a stage take one up.
  expect broken_rule(with_straggler(key, :planned), "ada", :administrator, state => {
    force_take(edit state, key)
    _ = state.moves.update("m", move => { move.stage = :canceled })
  }) == rule

  before = with_move()
  expect broken_rule(before, "ada", :administrator, state => {
    state.steps.put(("other", www), before.step(("m", www)))
  }) == rule
}

test "a catch-up takes a record's latest save, and none that another move holds" {
  rule = "a step starts from its record as it is, which no other move has shortened"
  var before = with_straggler(www, :planned)
  expect broken_rule(before, "ada", :administrator, state => {
    _ = state.steps.update(("m", www), step => { step.revision = before.record(www).revision })
  }) == rule

  upload(edit before, "other")
  expect broken_rule(before, "ada", :administrator, state => force_take(edit state, www)) == rule
}

test "a record that a move takes up is brought to the move's stage" {
  rule = "a record that a move takes up is brought to the move's stage"
  before = with_straggler(www, :shortened)
  changes = samples.mapping([("192.0.2.2", "198.51.100.1")])
  expect broken_rule(before, "ada", :administrator, state => {
    step = planner.step_for(before.record(www), changes)
    state.steps.put(("m", www), Step { ..step, reached: :shortened })
  }) == rule

  expect broken_rule(before, "ada", :administrator, state => {
    force_take(edit state, www)
    _ = state.steps.update(("m", www), step => { step.reached = :planned })
  }) == rule
}

test "a switch waits for the longer lifetimes to run out" {
  rule = "a switch waits for the longer lifetimes to run out"
  var before = with_move()
  age = each(59s, 60s)
  stages.commit(edit before, "m", :shortened, Moment.epoch() - age)
  domains.confirm_published(edit before, "ann.de", 4, Moment.epoch() - age)
  broken = broken_rule(before, "ada", :administrator, state => force_stage(edit state, :switched))
  expect broken == unless(age == 60s, rule)
}

test "an operator uploads a move, and only who may catch it up lowers its short lifetime" {
  rule = "an operator uploads a move, and only who may catch it up lowers its short lifetime"
  role = each(Role.all)
  broken = broken_rule(with_edited_record(), "otto", role, state => upload(edit state))
  expect broken == unless(role != :customer, rule)
  expect broken_rule(with_move(), "ada", :administrator, state => {
    force_stage(edit state, :canceled)
    _ = state.moves.update("m", move => { move.short_ttl = 60 })
  }) == rule

  // Nor is it lowered along with a stage.
  expect broken_rule(with_move(), "ada", :administrator, state => {
    force_stage(edit state, :canceled)
    set_short_ttl(edit state, 9)
  }) == rule

  (stage, short_ttl) = (each(plans.Stage.all), each(9, 11))
  before = with_straggler(www, stage)
  expect broken_rule(before, "ada", role, state => set_short_ttl(edit state, short_ttl))
    == unless(short_ttl == 9 and catches_up(stage, role), rule)
}

fn set_short_ttl(edit state: State, short_ttl: Ttl) {
  _ = state.moves.update("m", move => { move.short_ttl = short_ttl })
}

test "a lower short lifetime only caps those of a shortened move's held records" {
  rule = "a lower short lifetime only caps those of a shortened move's held records"
  var before = with_move()
  is_shortened = each(false, true)
  if is_shortened { stages.commit(edit before, "m", :shortened, Moment.epoch()) }
  expect broken_rule(before, "ada", :administrator, state => set_short_ttl(edit state, 5))
    == unless(not is_shortened, rule)

  (ttl, address, is_noted) = (each(4, 5, 11), each("192.0.2.2", "198.51.100.1"), each(false, true))
  expect broken_rule(before, "ada", :administrator, state => {
    set_short_ttl(edit state, 5)
    domains.write_record(edit state, www, record_set(:a, ttl, [address]), "m")
    revision = state.record(www).revision
    if is_noted {
      _ = state.steps.update(("m", www), step => { step.revision = revision })
    }
  }) == unless(is_shortened and ttl == 5 and address == "192.0.2.2" and is_noted, rule)
}

test "a lower short lifetime doesn't let a move write a straggler" {
  rule = "only its customer edits a record, or a move that has seen its latest edit"
  key = each(www, shop)
  expect broken_rule(with_straggler(key, :shortened), "ada", :administrator, state => {
    set_short_ttl(edit state, 5)
    domains.write_record(edit state, key, record_set(:a, 5, ["192.0.2.2"]), "m")
  }) == rule
}

test "a move's address changes stay as they were uploaded" {
  rule = "a move's address changes stay as they were uploaded"
  change = AddressChange { from: samples.ip("192.0.2.2"), to: samples.ip("198.51.100.2") }
  expect broken_rule(with_move(), "ada", :administrator, state => match each(0..3) {
    0 => state.address_changes.put(("m", 0), change)
    1 => state.address_changes.put(("m", 1), change)
    else => state.address_changes.remove(("m", 0))
  }) == rule
}

test "crossed moves that an earlier release stored can go on" {
  var before = with_straggler(shop, :planned)
  back = AddressChange { from: samples.ip("198.51.100.1"), to: samples.ip("192.0.2.2") }
  before.moves.put("back", before.move("m"))
  before.address_changes.put(("back", 0), back)
  expect broken_rule(before, "otto", :operator, state => force_take(edit state, shop)) is none
  expect broken_rule(before, "ada", :administrator, state => {
    stages.commit(edit state, each("m", "back"), :shortened, Moment.epoch())
  }) is none
}

test "a step is never removed, and stays as it was planned until its record is edited" {
  rule = "a step is never removed, and stays as it was planned until its record is edited"
  before = with_move()
  key: PlanKey = ("m", www)
  step = before.step(key)
  expect broken_rule(before, "ada", :administrator, state => match each(0..3) {
    0 => state.steps.put(key, Step { ..step, new_values: step.original.values })
    1 => state.steps.put(key, Step { ..step, original: RecordSet { ..step.original, ttl: 10 } })
    else => state.steps.remove(key)
  }) == rule
}

test "a step starts from its record as it is, which no other move has shortened" {
  rule = "a step starts from its record as it is, which no other move has shortened"
  expect broken_rule(with_edited_record(), "otto", :operator, state => {
    upload(edit state)
    _ = state.steps.update(("m", www), step => { step.original.ttl = 10 })
  }) == rule

  before = with_move()
  expect broken_rule(before, "otto", :operator, state => {
    state.moves.put("other", before.move("m"))
    state.steps.put(("other", www), before.step(("m", www)))
  }) == rule
}

test "a move keeps the serial that each of its domains had at the upload, or when last taken" {
  rule = "a move keeps the serial that each of its domains had at the upload, or when last taken"
  is_uploaded = each(false, true)
  before = if is_uploaded { with_move() } else { with_edited_record() }
  expect broken_rule(before, "otto", :operator, state => {
    if not is_uploaded { upload(edit state) }
    match each(0..3) {
      0 => state.listed_domains.put(("m", "ann.de"), 2)
      1 => state.listed_domains.put(("m", "ann.de"), 4)
      else => state.listed_domains.remove(("m", "ann.de"))
    }
  }) == rule

  expect broken_rule(with_edited_record(), "otto", :operator, state => {
    upload(edit state)
    state.aliases.put(("m", RecordKey("bo.de", "bo.de", :mx)), Alias { target: "www.ann.de" })
  }) == rule

  expect broken_rule(with_straggler(www, :switched), "ada", :administrator, state => {
    state.listed_domains.put(("m", "ann.de"), state.domain("ann.de").serial)
  }) == rule
}

test "a move's left-out domains stay as they were uploaded" {
  rule = "a move's left-out domains stay as they were uploaded"
  var before = with_move()
  before.left_out.put(("m", "bo.de"), ())
  expect broken_rule(before, "ada", :administrator, state => match each(0..2) {
    0 => state.left_out.put(("m", "cy.de"), ())
    else => state.left_out.remove(("m", "bo.de"))
  }) == rule
}

test "a move never lists or writes a domain that it left out" {
  rule = "a move never lists or writes a domain that it left out"
  expect broken_rule(with_edited_record(), "otto", :operator, state => {
    upload(edit state)
    state.left_out.put(("m", "ann.de"), ())
  }) == rule

  var before = with_move()
  before.left_out.put(("m", "ann.de"), ())
  expect broken_rule(before, "ada", :administrator, state => force_stage(edit state, :shortened))
    == rule
}

const in_bo: PlanKey = ("m", RecordKey("bo.de", "bo.de", :txt))

fn add_finding(edit state: State, is_alias: Bool) {
  if is_alias {
    return state.aliases.put(in_bo, Alias { target: "www.ann.de" })
  }

  change = AddressChange { from: samples.ip("192.0.2.2"), to: samples.ip("198.51.100.1") }
  state.warnings.put(in_bo, change)
}

test "a move's aliases and warnings change only at its upload or in a catch-up" {
  rule = "a move's aliases and warnings change only at its upload or in a catch-up"
  (is_alias, stage, role) = (each(false, true), each(plans.Stage.all), each(Role.all))
  var before = with_straggler(www, stage)
  wanted = unless(catches_up(stage, role), rule)
  expect broken_rule(before, "ada", role, state => add_finding(edit state, is_alias)) == wanted
  add_finding(edit before, is_alias)
  expect broken_rule(before, "ada", role, state => {
    state.aliases.remove(in_bo)
    state.warnings.remove(in_bo)
  }) == wanted
}

test "a move has no alias or warning in a domain that it left out" {
  rule = "a move has no alias or warning in a domain that it left out"
  is_left_out = each(false, true)
  expect broken_rule(with_edited_record(), "otto", :operator, state => {
    upload(edit state)
    add_finding(edit state, is_alias: false)
    if is_left_out { state.left_out.put(("m", "bo.de"), ()) }
  }) == unless(not is_left_out, rule)

  var before = with_move()
  if is_left_out { before.left_out.put(("m", "bo.de"), ()) }
  expect broken_rule(before, "otto", :operator, state => add_finding(edit state, each(false, true)))
    == unless(not is_left_out, rule)
}

test "a stage gives each held record what the plan has for it" {
  rule = "a stage gives each held record what the plan has for it"
  has_other_values = each(false, true)
  expect broken_rule(with_move(), "ada", :administrator, state => {
    _ = state.moves.update("m", move => { move.stage = :shortened })
    if has_other_values {
      domains.write_record(edit state, www, record_set(:a, 10, ["192.0.2.9"]), "m")
    }
  }) == rule
}

test "a move writes no record between its stages" {
  rule = "only its customer edits a record, or a move that has seen its latest edit"
  expect broken_rule(with_move(), "ada", :administrator, state => {
    domains.write_record(edit state, www, record_set(:a, 10, ["192.0.2.2"]), "m")
  }) == rule
}

test "only an administrator sets a role, and they're still one afterward" {
  (role, given, is_own) = (each(Role.all), each(Role.all), each(false, true))
  var earlier = saved_state.fake_tx("", Moment.epoch())
  ada = members.add_account(edit earlier, "ada", members.no_password(), database).id
  bob = members.add_account(edit earlier, "bob", members.no_password(), database).id
  var tx = saved_state.fake_tx(ada, Moment.epoch(), role.level)
  tx.members = earlier.members
  target = if is_own { ada } else { bob }
  members.set_role(edit tx, target, given.level, members.allowed_by_app(), database)
  saved_state.run_rules(State {}, State {}, edit tx)

  // Ada is stored as a customer, as if she had been demoted since her request began.
  expect tx.broken_rule.map(rule => "{rule.text()}")
    == if is_own or role != :administrator {
      "only an administrator sets a role, and never their own"
    } else {
      "whoever sets a role is still an administrator"
    }
}
