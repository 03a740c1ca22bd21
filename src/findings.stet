// Stores what an upload or a catch-up finds besides its steps: the move's aliases and warnings, and
// the domains in which its switch waits for replaced address records.
import server/store
import ./names { Name }
import ./plans { Alias }
import ./state { PlanKey, RecordKey, State, keeps_others }

// Makes `found` the move's aliases, or its warnings. It writes only the rows that differ, since
// there may be very many.
pub fn replace_all<V: Copy + Owned + Equal, By: store.Indexes<PlanKey, V>>(
  edit table: store.Table<PlanKey, V, store.InMemory, By>,
  id: Str,
  found: Map<RecordKey, V>,
) {
  claim keeps_others(old table, table, id)
  claim every key: RecordKey {
    if table.row((id, key)) is not none { found.has(key) }
  }

  stored = table.keys_in(:under(id))
  for key in stored {
    if not found.has(key.1) { table.remove(key) }
  }

  for key, row in found {
    if stored.is_empty() or table.get((id, key)) != row { table.put((id, key), row) }
  }
}

// Lists the domains of these records and aliases, each with its present serial. So call it before
// the move writes any of the records.
pub fn list_domains(
  edit state: State,
  id: Str,
  keys: Set<RecordKey>,
  aliases: Map<RecordKey, Alias>,
) {
  claim identical(state, State { ..old state, listed_domains: state.listed_domains })
  claim every key: RecordKey {
    if keys.has(key) or aliases.has(key) {
      state.listed_domains.row((id, key.domain)) is some(serial)
        and serial == state.domains.row(key.domain)?.serial
    }
  }

  claim every listed: (Text, Name) {
    state.listed_domains.row(listed) == (old state).listed_domains.row(listed)
      or (listed.0 == id and any key: RecordKey {
        key.domain == listed.1 and (keys.has(key) or aliases.has(key))
      })
  }

  for name in domains_of(keys, aliases) {
    state.listed_domains.put((id, name), state.domain(name).serial)
  }
}

fn domains_of(keys: Set<RecordKey>, aliases: Map<RecordKey, Alias>) -> Set<Name> {
  claim every key: RecordKey {
    if keys.has(key) or aliases.has(key) { result.has(key.domain) }
  }

  claim every name in result {
    any key: RecordKey { key.domain == name and (keys.has(key) or aliases.has(key)) }
  }

  var names = Set<Name>()
  for key in keys { names.add(key.domain) }
  for key, _ in aliases { names.add(key.domain) }
  names
}
