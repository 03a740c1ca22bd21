// The rules that every change to the stored data follows. `keeps_rule` or `guard_rule` checks one
// before a change is saved, and `proved require` has it proved for every route. Most have both. The
// two on roles are only checked, while the one on crossed moves and those on the data's consistency
// are only proved.
part of state

import server/saved_state { Tx }
import ./plans { may_follow }
import ./roles { Role }

pub State is saved_state.Stored {
  keeps_members = true

  fn rules(before: State, after: State, edit tx: Tx) {
    // A new table won't compile until it's listed here. Give it a rule below, if it needs one.
    State {
      domains: _,
      records: _,
      old_versions: _,
      moves: _,
      address_changes: _,
      steps: _,
      aliases: _,
      warnings: _,
      listed_domains: _,
      left_out: _,
    } = after

    check_roles(edit tx)
    check_domains(before, after, edit tx)
    check_records(before, after, edit tx)
    check_steps(before, after, edit tx)
    check_short_ttls(before, after, edit tx)
    check_address_changes(before, after, edit tx)
    check_listed_domains(before, after, edit tx)
    check_findings(before, after, edit tx)
    check_left_out(before, after, edit tx)
    check_stages(before, after, edit tx)
    check_wait(before, after, edit tx)
    check_old_versions(before, after, edit tx)

    // Some proofs need to know how the stored revisions and plans came about. A new store is
    // consistent in these ways, and every route keeps it so. Don't move these to a function: this
    // one passes the others' `proved require`s on to the routes only if it has one of its own.
    if not tx.skips_proof {
      proved require if before.has_sound_revisions() { after.has_sound_revisions() }
      proved require if before.has_sound_revisions() { notices_edits(before, after) }
      proved require if before.has_sound_plans() { after.has_sound_plans() }
      proved require if before.has_sound_revisions()
          and before.has_sound_plans()
          and before.shares_no_record() {
        after.shares_no_record()
      }
    }
  }
}

fn check_roles(edit tx: Tx) {
  tx.guard_rule(
    "only an administrator sets a role, and never their own",
    tx.members.new_roles().all(new => tx.role >= Role.administrator.level and new.id != tx.user_id),
  )

  // `tx.role` is what the caller had when their request began, but this reads what's stored.
  tx.guard_rule(
    "whoever sets a role is still an administrator",
    tx.members.new_roles().is_empty()
      or (tx.members.get(tx.user_id) is some(caller) and caller.role >= Role.administrator.level),
  )
}

fn check_domains(before: State, after: State, edit tx: Tx) {
  kept_owner = tx.keeps_rule(
    "an operator registers a domain, and it stays with its customer",
    after.domains.all_changes(before.domains, (_, earlier, later) => {
      if earlier is none { tx.role >= Role.operator.level } else { later?.owner == earlier?.owner }
    }),
  )
  proved require kept_owner

  kept_confirmer = tx.keeps_rule(
    "only an administrator confirms a publication",
    after.domains.all_changes(before.domains, (_, earlier, later) => {
      (later?.published_serial else 0) == (earlier?.published_serial else 0)
        or tx.role >= Role.administrator.level
    }),
  )
  proved require kept_confirmer

  kept_serials = tx.keeps_rule(
    "serials never go back, and only one that exists is confirmed",
    after.domains.all_changes(before.domains, (_, earlier, later) => match (earlier, later) {
      (none, some(domain)) => domain.published_serial == 0 and domain.serial >= 0
      (some(was), some(domain)) => has_serials_in_order(was, domain)
      (_, none) => false
    }),
  )
  proved require kept_serials
}

fn check_records(before: State, after: State, edit tx: Tx) {
  kept_writer = tx.keeps_rule(
    "only its customer edits a record, or a move that has seen its latest edit",
    after.records.all_changes(
      before.records,
      (key, _, later) => may_write(before, after, key, later, tx.user_id),
    ),
  )
  proved require kept_writer

  kept_revision = tx.keeps_rule(
    "each write gives a record a revision that was never used before",
    after.records.all_changes(before.records, (key, _, later) => {
      if later is some(record) {
        before.is_new_serial(after, key.domain, record.revision)
      } else {
        true
      }
    }),
  )
  proved require kept_revision
}

fn check_steps(before: State, after: State, edit tx: Tx) {
  kept_seen = tx.keeps_rule(
    "a move has only seen a revision that its record had",
    after.steps.all_changes(before.steps, ((_, key), _, later) => {
      if later is some(step) { after.step_holds(key, step) } else { true }
    }),
  )
  proved require kept_seen

  kept_edited = tx.keeps_rule(
    "a move takes up a new or edited record only at its upload or in a catch-up",
    after.steps.all_changes(before.steps, ((id, key), earlier, _) => {
      before.holds(id, key) or may_plan(before, after, id, earlier is none, tx.role)
    }),
  )
  proved require kept_edited

  kept_steps = tx.keeps_rule(
    "a step is never removed, and stays as it was planned until its record is edited",
    after.steps.all_changes(before.steps, ((id, key), earlier, later) => {
      later is some(step)
        and (not before.holds(id, key)
          or (step.original == earlier?.original and step.new_values == earlier?.new_values))
    }),
  )
  proved require kept_steps

  kept_start = tx.keeps_rule(
    "a step starts from its record as it is, which no other move has shortened",
    after.steps.all_changes(before.steps, ((id, key), _, later) => {
      before.holds(id, key)
        or (later?.original == before.records.get(key)?.set and before.holder_of(key) is none)
    }),
  )
  proved require kept_start

  kept_caught_up = tx.keeps_rule(
    "a record that a move takes up is brought to the move's stage",
    after.steps.all_changes(before.steps, ((id, key), _, _) => {
      before.holds(id, key) or is_at_stage(after, id, key)
    }),
  )
  proved require kept_caught_up
}

fn check_short_ttls(before: State, after: State, edit tx: Tx) {
  kept_short_ttl = tx.keeps_rule(
    "an operator uploads a move, and only who may catch it up lowers its short lifetime",
    after.moves.all_changes(before.moves, (_, earlier, later) => {
      was = earlier else return tx.role >= Role.operator.level
      if is_lowering(earlier, later) { return may_amend(was, tx.role) }
      later?.short_ttl == was.short_ttl and later?.uploaded_at == was.uploaded_at
    }),
  )
  proved require kept_short_ttl

  kept_lowering = tx.keeps_rule(
    "a lower short lifetime only caps those of a shortened move's held records",
    after.moves.all_changes(before.moves, (id, earlier, later) => {
      if is_lowering(earlier, later) and later is some(move) {
        is_lowering_applied(before, after, id, move)
      } else {
        true
      }
    }),
  )
  proved require kept_lowering
}

fn check_address_changes(before: State, after: State, edit tx: Tx) {
  kept_changes = tx.keeps_rule(
    "a move's address changes stay as they were uploaded",
    after.address_changes.all_changes(before.address_changes, ((id, _), earlier, _) => {
      earlier is none and is_upload(before, after, id)
    }),
  )
  proved require kept_changes

  // This alone of an upload's rules isn't checked at a save. The others look only at the rows that
  // changed and at their records, but this would repeat the upload's search of every other move's
  // addresses, finished or not, while all writers wait. Its proof supposes nothing of the stored
  // data, so there's no case left for a check to catch.
  if not tx.skips_proof {
    proved require crosses_no_move(before, after)
  }
}

fn check_listed_domains(before: State, after: State, edit tx: Tx) {
  kept_listed = tx.keeps_rule(
    "a move keeps the serial that each of its domains had at the upload, or when last taken",
    after.listed_domains.all_changes(before.listed_domains, ((id, name), earlier, later) => {
      later is some(serial)
        and serial == before.domains.get(name)?.serial
        and may_plan(before, after, id, earlier is none, tx.role)
    })
      and after.steps.all_changes(before.steps, ((id, key), _, _) => {
        before.holds(id, key) or after.listed_domains.has((id, key.domain))
      })
      and after.aliases.all_changes(before.aliases, ((id, key), _, _) => {
        not is_upload(before, after, id) or after.listed_domains.has((id, key.domain))
      }),
  )
  proved require kept_listed
}

fn check_findings(before: State, after: State, edit tx: Tx) {
  kept_findings = tx.keeps_rule(
    "a move's aliases and warnings change only at its upload or in a catch-up",
    after.aliases.all_changes(before.aliases, ((id, _), earlier, _) => {
      may_plan(before, after, id, earlier is none, tx.role)
    })
      and after.warnings.all_changes(before.warnings, ((id, _), earlier, _) => {
        may_plan(before, after, id, earlier is none, tx.role)
      }),
  )
  proved require kept_findings
}

fn check_left_out(before: State, after: State, edit tx: Tx) {
  kept_left_out = tx.keeps_rule(
    "a move's left-out domains stay as they were uploaded",
    after.left_out.all_changes(before.left_out, ((id, _), earlier, _) => {
      earlier is none and is_upload(before, after, id)
    }),
  )
  proved require kept_left_out

  finds_none_left_out = after.aliases.all_changes(before.aliases, ((id, key), _, later) => {
    later is none or not after.left_out.has((id, key.domain))
  })
    and after.warnings.all_changes(before.warnings, ((id, key), _, later) => {
      later is none or not after.left_out.has((id, key.domain))
    })

  tx.guard_rule("a move has no alias or warning in a domain that it left out", finds_none_left_out)

  spares_left_out = after.listed_domains.all_changes(
    before.listed_domains,
    (key, _, _) => not after.left_out.has(key),
  )
    and after.records.all_changes(before.records, (key, _, later) => {
      not (later?.move_id is some(id) and after.left_out.has((id, key.domain)))
    })

  tx.guard_rule("a move never lists or writes a domain that it left out", spares_left_out)

  if not tx.skips_proof {
    proved require if before.has_sound_plans() { finds_none_left_out and spares_left_out }
  }
}

fn check_stages(before: State, after: State, edit tx: Tx) {
  kept_stage = tx.keeps_rule(
    "a stage gives each held record what the plan has for it",
    after.moves.all_changes(before.moves, (id, earlier, later) => {
      if earlier is not none and later is some(move) and not is_lowering(earlier, later) {
        is_stage_applied(before, after, id, move)
      } else {
        true
      }
    }),
  )
  proved require kept_stage

  kept_order = tx.keeps_rule(
    "a move's stages go in order",
    after.moves.all_changes(before.moves, (_, earlier, later) => match (earlier, later) {
      (none, some(move)) => move.stage == :planned
      (some(was), some(move)) => may_follow(was.stage, move.stage) or is_lowering(earlier, later)
      (_, none) => false
    }),
  )
  proved require kept_order

  kept_administrator = tx.keeps_rule(
    "only an administrator commits a stage",
    after.moves.all_changes(before.moves, (_, earlier, later) => {
      (earlier?.stage, later?.stage) is (none, _) | (some(:planned), some(:canceled))
        or is_lowering(earlier, later)
        or tx.role >= Role.administrator.level
    }),
  )
  proved require kept_administrator
}

fn check_old_versions(before: State, after: State, edit tx: Tx) {
  kept_old_version = tx.keeps_rule(
    "a replaced record is kept as an old version",
    after.records.all_changes(before.records, (key, earlier, _) => {
      if earlier is some(replaced) { has_old_version(before, after, key, replaced) } else { true }
    }),
  )
  proved require kept_old_version

  keeps_lifetimes = after.old_versions.all_changes(
    before.old_versions,
    ((key, _), earlier, later) => {
      if earlier is some(version) { may_become(after, key, version, later, tx.now) } else { true }
    },
  )

  tx.guard_rule("an old version counts for its whole lifetime after a publication", keeps_lifetimes)

  if not tx.skips_proof {
    proved require if before.has_sound_revisions() { keeps_lifetimes }
  }
}

// No address becomes old in one move and new in another that has a switch ahead. Data from an
// earlier release may already have such moves.
spec fn crosses_no_move(before: State, after: State) -> Bool {
  every key: (Text, Int), other: Text {
    if before.address_changes.row(key) is none and after.address_changes.row(key) is some(change) {
      other == key.0 or not after.is_crossed_by(other, change)
    }
  }
}

// No revision or listed serial is ahead of its domain's serial, and no old version has its record's
// present one.
pub spec fn State.has_sound_revisions(self) -> Bool {
  (every key: RecordKey {
    if @records.row(key) is some(record) { @has_reached(key.domain, record.revision) }
  })
    and (every key: PlanKey {
      if @steps.row(key) is some(step) { @has_reached(key.1.domain, step.revision) }
    })
    and (every key: (Text, Name) {
      if @listed_domains.row(key) is some(serial) { @has_reached(key.1, serial) }
    })
    and every key: VersionKey {
      if @old_versions.row(key) is not none {
        @has_reached(key.0.domain, key.1) and @records.row(key.0)?.revision != key.1
      }
    }
}

spec fn State.has_reached(self, name: Name, serial: Int) -> Bool {
  @domains.row(name) is some(domain) and serial <= domain.serial
}

pub proof fn new_state_has_sound_revisions() { claim State {}.has_sound_revisions() }

// Each step and each left-out domain belongs to a stored move, and no step is in such a domain.
spec fn State.has_sound_plans(self) -> Bool {
  (every key: PlanKey {
    if @steps.row(key) is not none {
      @moves.row(key.0) is not none and @left_out.row((key.0, key.1.domain)) is none
    }
  })
    and every key: (Text, Name) {
      if @left_out.row(key) is not none { @moves.row(key.0) is not none }
    }
}

pub proof fn new_state_has_sound_plans() { claim State {}.has_sound_plans() }

// No record is held by two unfinished moves.
spec fn State.shares_no_record(self) -> Bool {
  every id: Text, other: Text, key: RecordKey {
    if @holds_spec(id, key)
        and @holds_spec(other, key)
        and @is_unfinished(id)
        and @is_unfinished(other) {
      id == other
    }
  }
}

pub proof fn new_state_shares_no_record() { claim State {}.shares_no_record() }

// Once a record has been saved or deleted by anything but a move, that move never holds it again,
// unless a catch-up plans it from the save that's there then.
spec fn notices_edits(before: State, after: State) -> Bool {
  every id: Text, key: RecordKey {
    if before.steps.row((id, key)) is not none and after.holds_spec(id, key) {
      (before.holds_spec(id, key) or is_planned_afresh(before, after, id, key))
        and (after.records.row(key) == before.records.row(key)
          or after.records.row(key)?.move_id == id)
    }
  }
}

fn has_serials_in_order(was: Domain, now: Domain) -> Bool {
  was.serial <= now.serial
    and (now.published_serial == was.published_serial
      or was.published_serial < now.published_serial <= was.serial)
}

fn may_write(before: State, after: State, key: RecordKey, later: Record?, user_id: Str) -> Bool {
  if later?.move_id is some(move_id) {
    // A move only writes as it takes the record, commits a stage or lowers its short lifetime.
    if is_planned_afresh(before, after, move_id, key) { return true }
    return before.holds(move_id, key)
      and before.moves.get(move_id) is some(was)
      and (after.moves.get(move_id)?.stage != was.stage
        or is_lowering(was, after.moves.get(move_id)))
  }

  // A new domain's first records come from the operator who registers it.
  domain = before.domains.get(key.domain) else return after.domains.has(key.domain)
  domain.owner == user_id
}

fn is_upload(before: State, after: State, move_id: Str) -> Bool {
  not before.moves.has(move_id) and after.moves.has(move_id)
}

// An upload adds the rows of its move's plan, and a catch-up may also change them.
fn may_plan(before: State, after: State, move_id: Str, is_new_row: Bool, role: Int) -> Bool {
  (is_new_row and is_upload(before, after, move_id)) or may_catch_up(before, after, move_id, role)
}

// Whether the move stays at a stage in which a caller with this role may catch it up.
fn may_catch_up(before: State, after: State, move_id: Str, role: Int) -> Bool {
  move = before.moves.get(move_id) else return false
  after.moves.get(move_id) == move and may_amend(move, role)
}

fn may_amend(move: Move, role: Int) -> Bool {
  (move.stage == :planned and role >= Role.operator.level)
    or (move.stage == :shortened and role >= Role.administrator.level)
}

// Whether the move has a lower short lifetime, and is otherwise as it was.
fn is_lowering(earlier: Move?, later: Move?) -> Bool {
  earlier is some(was)
    and later is some(move)
    and move.short_ttl < was.short_ttl
    and move == Move { ..was, short_ttl: move.short_ttl }
}

// Whether the move still holds each record that it held, and wrote it only to cut its lifetime
// down to the short one.
fn is_lowering_applied(before: State, after: State, move_id: Str, move: Move) -> Bool {
  before.steps.keys_in(:under(move_id)).all(((_, key)) => {
    if not before.holds(move_id, key) { return true }
    was = before.record(key)
    after.holds(move_id, key)
      and if move.stage == :shortened and was.set.ttl > move.short_ttl {
        after.records.get(key)?.set == RecordSet { ttl: move.short_ttl, values: was.set.values }
      } else {
        after.records.get(key) == was
      }
  })
}

// Whether the move has planned the record afresh, from the very save that it had.
fn is_planned_afresh(before: State, after: State, move_id: Str, key: RecordKey) -> Bool {
  not before.holds(move_id, key)
    and after.holds(move_id, key)
    and after.steps.get((move_id, key))?.original == before.records.get(key)?.set
}

fn is_at_stage(state: State, move_id: Str, key: RecordKey) -> Bool {
  state.moves.get(move_id) is some(move)
    and state.steps.get((move_id, key)) is some(step)
    and step.reached == move.stage
    and state.records.get(key)?.set == step.set_after(move.stage, move.short_ttl)
}

fn is_stage_applied(before: State, after: State, move_id: Str, move: Move) -> Bool {
  before.steps.keys_in(:under(move_id)).all(plan_key => {
    step = before.step(plan_key)
    not before.step_holds(plan_key.1, step)
      or after.records.get(plan_key.1)?.set == step.set_after(move.stage, move.short_ttl)
  })
}

// No export that was made before this change can count as having replaced it.
fn has_old_version(before: State, after: State, key: RecordKey, replaced: Record) -> Bool {
  version = after.old_versions.get((key, replaced.revision)) else return false
  version.addresses == replaced.set.addresses()
    and version.ttl == replaced.set.ttl
    and version.withdrawn_at is none
    and version.is_replaced_by_move == (after.records.get(key)?.move_id is not none)
    and before.is_new_serial(after, key.domain, version.replaced_in)
}

// An old version can be withdrawn once its replacement is published, and removed once it's
// forgotten.
fn may_become(
  after: State,
  key: RecordKey,
  version: OldVersion,
  later: OldVersion?,
  now: Moment,
) -> Bool {
  if version.withdrawn_at is not none { return later is none and version.is_forgotten(now) }
  withdrawn = OldVersion { ..version, withdrawn_at: now }
  after.domains.get(key.domain) is some(domain)
    and domain.published_serial >= version.replaced_in
    and (later == withdrawn or (later is none and withdrawn.is_forgotten(now)))
}

// Whether the domain reached this serial in the change from this state to `after`.
fn State.is_new_serial(self, after: State, name: Name, serial: Int) -> Bool {
  after.domains.get(name) is some(domain)
    and (@domains.get(name)?.serial else 0) < serial <= domain.serial
}
