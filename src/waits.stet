// A switch can't be committed until the earlier, longer lifetimes have run out (rule 1 in
// NOTES.md). It waits for two kinds of old version: those of the records that its move holds, and
// those of address records that were replaced before the move found them. forecast.stet works out
// when that will be over.
part of state

// This is one of `State.rules`.
fn check_wait(before: State, after: State, edit tx: Tx) {
  kept_wait = tx.keeps_rule(
    "a switch waits for the longer lifetimes to run out",
    after.moves.all_changes(before.moves, (id, _, later) => {
      later?.stage != :switched or before.may_switch(id, tx.now)
    }),
  )
  proved require kept_wait
}

pub fn State.may_switch(self, move_id: Str, now: Moment) -> Bool {
  claim result
    == ((every key: RecordKey {
      if @steps.row((move_id, key)) is not none { @has_waited((move_id, key), now) }
    })
      and every key: VersionKey {
        if @is_awaited_address_record(move_id, key) and @old_versions.row(key) is some(version) {
          version.withdrawn_at is some(withdrawn) and withdrawn + 1s * version.ttl <= now
        }
      })

  old_addresses = @old_addresses(move_id)
  @steps.keys_in(:under(move_id)).all(key => @has_waited(key, now))
    and @listed_domains.keys_in(:under(move_id)).all(listed => {
      @address_records_to_outlast(listed, old_addresses).all(version => version.is_forgotten(now))
    })
}

fn State.has_waited(self, plan_key: PlanKey, now: Moment) -> Bool {
  // Every version that had a longer lifetime than the shortened record was withdrawn at least that
  // long ago.
  claim if result and @holds_spec(plan_key.0, plan_key.1) {
    every revision: Int {
      if @old_versions.row((plan_key.1, revision)) is some(version)
          and version.ttl > min(@step(plan_key).original.ttl, @move(plan_key.0).short_ttl) {
        version.withdrawn_at is some(withdrawn) and withdrawn + 1s * version.ttl <= now
      }
    }
  }

  @versions_to_outlast(plan_key).all(version => version.is_forgotten(now))
}

// The old versions that the switch has to wait for: those with a longer lifetime than the record
// has by then. It needn't wait for a record that it will skip.
pub fn State.versions_to_outlast(self, plan_key: PlanKey) -> List<OldVersion> {
  (move_id, key) = plan_key
  step = @step(plan_key)
  if not @step_holds(key, step) { return [] }
  @versions_longer_than(key, step.set_after(:shortened, @move(move_id).short_ttl).ttl)
}

pub fn State.versions_longer_than(self, key: RecordKey, ttl: Ttl) -> List<OldVersion> {
  claim every revision: Int {
    if @old_versions.row((key, revision)) is some(version) and version.ttl > ttl {
      result.has(version)
    }
  }

  claim every version in result {
    version.ttl > ttl
      and any stored: VersionKey { stored.0 == key and @old_versions.row(stored) == version }
  }

  var versions = List<OldVersion>()
  for row in @old_versions.all().under(key) {
    invariant every revision: Int {
      if @old_versions.row((key, revision)) is some(longer) and longer.ttl > ttl {
        versions.has(longer) or _rest.rows_left().has((key, revision))
      }
    }

    version = row.value()
    if version.ttl > ttl { versions.push(version) }
  }

  versions
}

// Whether this is an A or AAAA record's version that had been replaced when its domain had this
// serial, and that named one of the move's old addresses with a lifetime over the short one.
pub spec fn State.is_replaced_address_record(self, id: Text, key: VersionKey, serial: Int) -> Bool {
  @old_versions.row(key) is some(version)
    and key.0.kind_name is "a" | "aaaa"
    and version.replaced_in <= serial
    and @moves.row(id) is some(move)
    and version.ttl > move.short_ttl
    and any address in version.addresses { @is_old_address(id, address) }
}

// Whether it's such a version in a domain that the move lists, and was replaced before the upload
// or a catch-up that took the domain.
pub spec fn State.is_awaited_address_record(self, id: Text, key: VersionKey) -> Bool {
  @listed_domains.row((id, key.0.domain)) is some(serial)
    and @is_replaced_address_record(id, key, serial)
}

// The switch also waits for these, in each domain that its move lists. Another record may answer
// for their names now, but whoever remembers one still goes to an old machine.
pub fn State.address_records_to_outlast(
  self,
  listed: (Text, Name),
  old_addresses: Set<Addr>,
) -> List<OldVersion> {
  proved require every address: Addr {
    old_addresses.has(address) == @is_old_address(listed.0, address)
  }

  claim every key: VersionKey {
    if key.0.domain == listed.1
        and @is_awaited_address_record(listed.0, key)
        and @old_versions.row(key) is some(version) {
      result.has(version)
    }
  }

  claim every version in result {
    any key: VersionKey {
      @is_awaited_address_record(listed.0, key) and @old_versions.row(key) == version
    }
  }

  serial = @listed_domains.get(listed) else panic("a listed domain is never removed")
  @replaced_address_records(listed.0, listed.1, serial, old_addresses)
}

pub fn State.replaced_address_records(
  self,
  move_id: Str,
  domain: Name,
  serial: Int,
  old_addresses: Set<Addr>,
) -> List<OldVersion> {
  proved require every address: Addr {
    old_addresses.has(address) == @is_old_address(move_id, address)
  }

  claim every key: VersionKey {
    if key.0.domain == domain
        and @is_replaced_address_record(move_id, key, serial)
        and @old_versions.row(key) is some(version) {
      result.has(version)
    }
  }

  claim every version in result {
    any key: VersionKey {
      key.0.domain == domain
        and @is_replaced_address_record(move_id, key, serial)
        and @old_versions.row(key) == version
    }
  }

  short_ttl = @move(move_id).short_ttl
  var versions = List<OldVersion>()
  for row in @old_versions.all_with_key(it => it.domain, domain) {
    invariant every key: VersionKey {
      if key.0.domain == domain
          and @is_replaced_address_record(move_id, key, serial)
          and @old_versions.row(key) is some(awaited) {
        versions.has(awaited) or _rest.rows_left().has(key)
      }
    }

    version = row.value()
    prove @is_replaced_address_record(move_id, row.key(), serial)
      == (version.replaced_in <= serial
        and version.ttl > short_ttl
        and version.addresses.any(address => old_addresses.has(address))
        and row.key().0.is_address_record())
    if version.replaced_in <= serial
        and version.ttl > short_ttl
        and version.addresses.any(address => old_addresses.has(address))
        and row.key().0.is_address_record() {
      versions.push(version)
    }
  }

  versions
}
