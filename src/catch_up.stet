// Brings a move's stragglers into it, before its switch.
import addr { Addr }
import error
import server/store
import ./aliases
import ./findings
import ./forecast { is_ready_by }
import ./move_size { DomainShare, MoveTooLarge }
import ./names { Name }
import ./planner { NewAddresses }
import ./plans { AddressChange }
import ./stages
import ./state { PlanKey, RecordKey, State, VersionKey, is_untouched, keeps_others, only_writes }
import ./stragglers { StragglerSearch, adds_no_wait_past }
import ./warnings

// Whether the move has planned the record from what was last saved, and brought it to its stage.
spec fn is_taken(before: State, after: State, id: Text, key: RecordKey) -> Bool {
  before.records.row(key) is some(saved)
    and before.moves.row(id) is some(move)
    and after.steps.row((id, key)) is some(step)
    and after.holds_spec(id, key)
    and step.original == saved.set
    and step.reached == move.stage
    and after.records.row(key)?.set == step.set_after(move.stage, move.short_ttl)
    and (move.stage == :shortened or after.records.row(key) == saved)
}

spec fn is_moved(state: State, id: Text, key: RecordKey, new_addresses: Map<Addr, Addr>) -> Bool {
  state.steps.row((id, key)) is some(step)
    and step.original.moves_to(step.new_values, new_addresses)
}

spec fn may_take(state: State, id: Text, key: RecordKey, excepted: Set<Name>) -> Bool {
  state.is_straggler(id, key) and not state.has_holder(key) and not excepted.has(key.domain)
}

// Whether each row that has changed is this move's, and is gone or isn't in a left-out domain.
spec fn only_finds<V: Copy + Owned + Equal, By: store.Indexes<PlanKey, V>>(
  before: store.Table<PlanKey, V, store.InMemory, By>,
  after: store.Table<PlanKey, V, store.InMemory, By>,
  id: Text,
  state: State,
) -> Bool {
  every key: PlanKey {
    after.row(key) == before.row(key)
      or (key.0 == id
        and (after.row(key) is none or state.left_out.row((id, key.1.domain)) is none))
  }
}

// Returns how many records it took.
pub fn catch_up(
  edit state: State,
  id: Str,
  switch_by: Moment?,
  excepted: Set<Name>,
  now: Moment,
) -> Size {
  // It only takes stragglers that no other move holds, outside the excepted domains, and leaves
  // every other record as it is.
  claim if succeeds {
    every key: RecordKey {
      is_untouched(old state, state, id, key)
        or (may_take(old state, id, key, excepted)
          and is_taken(old state, state, id, key)
          and state.listed_domains.row((id, key.domain))
            == (old state).domains.row(key.domain)?.serial)
    }
  }

  // A taken record's plan differs from that save only by the uploaded changes.
  claim if succeeds {
    every key: RecordKey {
      if not is_untouched(old state, state, id, key) {
        is_moved(state, id, key, uploaded_changes(old state, id))
      }
    }
  }

  // It never puts the switch later than both `switch_by` and what it was.
  claim if succeeds {
    every deadline: Moment {
      if is_ready_by(old state, id, now, deadline) and (switch_by else now) <= deadline {
        is_ready_by(state, id, now, deadline)
      }
    }
  }

  // It renews the listed serial only of a domain that it takes.
  claim if succeeds {
    every key: (Text, Name) {
      state.listed_domains.row(key) == (old state).listed_domains.row(key)
        or (key.0 == id
          and state.listed_domains.row(key) == (old state).domains.row(key.1)?.serial
          and any taken: RecordKey {
            taken.domain == key.1
              and may_take(old state, id, taken, excepted)
              and state.holds_spec(id, taken)
          })
    }
  }

  // Nothing else changes, but this move's aliases and warnings. A refusal changes nothing.
  claim if succeeds {
    (old state).moves.row(id)?.stage is some(:planned | :shortened)
      and only_writes(old state, state, id, now)
      and identical(state.moves, (old state).moves)
      and identical(state.address_changes, (old state).address_changes)
      and identical(state.left_out, (old state).left_out)
      and keeps_others((old state).steps, state.steps, id)
      and only_finds((old state).aliases, state.aliases, id, state)
      and only_finds((old state).warnings, state.warnings, id, state)
  } else {
    identical(state, old state)
  }

  claim if succeeds and (old state).has_sound_revisions() { state.has_sound_revisions() }

  move = error.found(state.moves.get(id))
  search = StragglerSearch(state, id, now)
    else fail error.conflict("a move that's {move.stage} can't be caught up", code: "wrong_stage")

  keys = choose(state, search, max(search.earliest_switch, switch_by else now), excepted)
  new_addresses = uploaded_changes(state, id)

  // Only a taken record lists its domain, so an alias that's found adds no wait, and one that's
  // gone drops none.
  findings.list_domains(edit state, id, keys, aliases: Map())
  take_records(edit state, id, keys, new_addresses)
  refresh_findings(edit state, id, new_addresses)
  keys.size
}

// All the stragglers of each domain that isn't excepted, and would be ready by the deadline.
fn choose(
  state: State,
  search: StragglerSearch,
  deadline: Moment,
  excepted: Set<Name>,
) -> Set<RecordKey> {
  proved require search.suits(state)
  claim if succeeds {
    every key in result { may_take(state, search.move_id, key, excepted) }
  }

  claim if succeeds {
    every key in result {
      adds_no_wait_past(state, search.move_id, key, search.now, deadline)
    }
  }

  var keys = Set<RecordKey>(), shares = List<DomainShare>()
  for domain in search.domains(state).difference(excepted) {
    behind = search.behind(state, domain)
    if behind.ready_at is some(ready_at) and ready_at <= deadline {
      shares.push(DomainShare { domain, records: behind.keys.size })

      // Past the limit, the refusal needs only the counts.
      if not move_size.is_too_many(keys.size) { keys.extend(behind.keys) }
    }
  }

  if move_size.exceeded_after(state, search.move_id, keys) is not none { fail MoveTooLarge(shares) }

  keys
}

fn uploaded_changes(state: State, id: Str) -> NewAddresses {
  claim every address: Addr { result.has(address) == state.is_old_address(id, address) }
  claim every from, to in result {
    any key: (Text, Int) {
      key.0 == id and state.address_changes.row(key) == AddressChange { from, to }
    }
  }

  Map.of(state.address_changes.all().under(id).values(), change => (change.from, change.to))
}

spec fn only_takes(before: State, after: State, id: Text) -> Bool {
  identical(after, State {
    ..before,
    domains: after.domains,
    records: after.records,
    old_versions: after.old_versions,
    steps: after.steps,
  })
    and keeps_others(before.steps, after.steps, id)
    and (every now: Moment { only_writes(before, after, id, now) })
    and (not before.has_sound_revisions() or after.has_sound_revisions())
}

// Each new old version is one of these records, as it was before it was shortened.
spec fn only_replaces(before: State, after: State, id: Text, keys: Set<RecordKey>) -> Bool {
  every key: VersionKey {
    after.old_versions.row(key) == before.old_versions.row(key)
      or (keys.has(key.0)
        and after.old_versions.row(key) is some(version)
        and version.withdrawn_at is none
        and version.ttl == before.records.row(key.0)?.set.ttl
        and before.moves.row(id) is some(move)
        and version.ttl > move.short_ttl)
  }
}

fn take_records(edit state: State, id: Str, keys: Set<RecordKey>, new_addresses: NewAddresses) {
  proved require state.moves.row(id)?.stage is some(:planned | :shortened)
  claim only_takes(old state, state, id) and only_replaces(old state, state, id, keys)
  claim every key: RecordKey {
    if keys.has(key) {
      is_taken(old state, state, id, key) and is_moved(state, id, key, new_addresses)
    } else {
      is_untouched(old state, state, id, key)
    }
  }

  move = state.move(id)
  for key in keys {
    invariant only_takes(old state, state, id) and only_replaces(old state, state, id, keys)
    invariant every other: RecordKey {
      if keys.has(other) and not _rest.has(other) {
        is_taken(old state, state, id, other) and is_moved(state, id, other, new_addresses)
      } else {
        is_untouched(old state, state, id, other)
      }
    }

    state.steps.put((id, key), planner.step_for(state.record(key), new_addresses))
    stages.apply_step(edit state, move, (id, key))
  }
}

fn refresh_findings(edit state: State, id: Str, new_addresses: NewAddresses) {
  claim identical(state, State { ..old state, aliases: state.aliases, warnings: state.warnings })
  claim only_finds((old state).aliases, state.aliases, id, state)
  claim only_finds((old state).warnings, state.warnings, id, state)

  left_out = Set.of(state.left_out_of(id))
  held = state.steps.keys_in(:under(id)).map(((_, key)) => key).filter(key => state.holds(id, key))
  findings.replace_all(edit state.aliases, id, aliases.leading_to(state, held, left_out))
  failing = warnings.failing_policies(state, id, new_addresses, left_out)
  findings.replace_all(edit state.warnings, id, failing)
}
