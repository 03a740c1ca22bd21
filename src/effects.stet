// What each kind of edit may do to the stored data. The functions that edit it claim one of these,
// and the proofs of `State.rules` go by that. Each also describes several such edits in a row.
part of state

// Nothing has happened but that records were written, by this move or by no move, and that
// forgotten versions were removed. This says nothing of the plans.
pub spec fn only_writes(before: State, after: State, move_id: Text?, now: Moment) -> Bool {
  (every name: Name {
    only_counts_up(before.domains.row(name), after.domains.row(name))
  })
    and (every key: RecordKey {
      after.records.row(key) == before.records.row(key) or is_written(before, after, key, move_id)
    })
    and every key: VersionKey {
      after.old_versions.row(key) == before.old_versions.row(key)
        or is_added_or_dropped(before, after, key, now)
    }
}

spec fn only_counts_up(earlier: Domain?, later: Domain?) -> Bool {
  was = earlier else return later is none
  later is some(domain)
    and domain.owner == was.owner
    and domain.published_serial == was.published_serial
    and domain.serial >= was.serial
}

spec fn is_written(before: State, after: State, key: RecordKey, move_id: Text?) -> Bool {
  if before.records.row(key) is some(replaced)
      and not has_old_version(before, after, key, replaced) {
    return false
  }

  record = after.records.row(key) else return move_id is none
  record.move_id == move_id and before.is_new_serial(after, key.domain, record.revision)
}

spec fn is_added_or_dropped(before: State, after: State, key: VersionKey, now: Moment) -> Bool {
  (record_key, revision) = key
  if before.old_versions.row(key) is some(version) and not version.is_forgotten(now) {
    return false
  }

  after.old_versions.row(key) is none
    or before.records.row(record_key)?.revision == revision
    or before.is_new_serial(after, record_key.domain, revision)
}

pub spec fn keeps_plans(before: State, after: State) -> Bool {
  identical(after, State {
    ..before,
    domains: after.domains,
    records: after.records,
    old_versions: after.old_versions,
  })
}

// Nothing has happened but that the move has written records that it held, and noted that.
pub spec fn only_applies(before: State, after: State, id: Text, now: Moment) -> Bool {
  only_writes(before, after, id, now)
    and identical(after.address_changes, before.address_changes)
    and identical(after.aliases, before.aliases)
    and every key: PlanKey {
      after.steps.row(key) == before.steps.row(key)
        or (key.0 == id
          and before.holds_spec(id, key.1)
          and after.holds_spec(id, key.1)
          and after.steps.row(key)?.original == before.steps.row(key)?.original
          and after.steps.row(key)?.new_values == before.steps.row(key)?.new_values)
    }
}

// Whether the record, and the move's step for it, are as they were.
pub spec fn is_untouched(before: State, after: State, id: Text, key: RecordKey) -> Bool {
  after.records.row(key) == before.records.row(key)
    and after.steps.row((id, key)) == before.steps.row((id, key))
}

// Nothing has happened to the table but in this move's rows.
pub spec fn keeps_others<V: Copy + Owned + Equal, By: store.Indexes<PlanKey, V>>(
  before: store.Table<PlanKey, V, store.InMemory, By>,
  after: store.Table<PlanKey, V, store.InMemory, By>,
  id: Text,
) -> Bool {
  every key: PlanKey { key.0 == id or after.row(key) == before.row(key) }
}

// Nothing has happened but that publications were confirmed.
pub spec fn only_confirms(before: State, after: State, now: Moment) -> Bool {
  identical(after, State { ..before, domains: after.domains, old_versions: after.old_versions })
    and (every name: Name {
      only_publishes(before.domains.row(name), after.domains.row(name))
    })
    and every key: VersionKey {
      after.old_versions.row(key) == before.old_versions.row(key)
        or (before.old_versions.row(key) is some(version)
          and may_become(after, key.0, version, after.old_versions.row(key), now))
    }
}

spec fn only_publishes(earlier: Domain?, later: Domain?) -> Bool {
  was = earlier else return later is none
  later is some(domain)
    and domain.owner == was.owner
    and domain.serial == was.serial
    and has_serials_in_order(was, domain)
}
