// The stored data, and the rules that every change to it has to follow.
import server/saved_state { Tx }
import server/store
import ./names { Name }
import ./records { Kind, RecordSet }
import ./roles { Role }

// `serial` goes up with every write to one of the domain's records. `published_serial` is the
// latest that the name servers are known to have loaded.
pub data Domain { owner: Text, serial: Int, published_serial: Int = 0 }

pub data DomainIndexes { owner: store.Index<Text>, unpublished: store.Index<Name> }

pub DomainIndexes is store.Indexes<Name, Domain> {
  fn add_keys(edit self, name: Name, domain: Domain) {
    @owner.add(domain.owner)
    if domain.published_serial < domain.serial { @unpublished.add(name) }
  }
}

pub data RecordKey { domain: Name, name: Name, kind_name: Text }
pub RecordKey is Ordered

pub fn RecordKey.new(domain: Name, name: Name, kind: Kind) -> RecordKey {
  RecordKey { domain, name, kind_name: kind.name }
}

pub fn RecordKey.of_name_servers(domain: Name) -> RecordKey { RecordKey(domain, domain, :ns) }

pub fn RecordKey.kind(self) -> Kind {
  Kind.from_name(@kind_name) else panic("a key is made from a Kind")
}

// About how much of a zone file the set takes under this key. Quotas count this.
pub fn RecordKey.bytes_for(self, set: RecordSet) -> Size {
  set.values.sum(value => Text(@name).size + value.written().size + other_bytes_per_line)
}

const other_bytes_per_line = 20

// `revision` is the domain's serial when the record was written, so it's never used twice, even if
// the record is deleted and added again.
pub data Record { set: RecordSet, revision: Int }

pub data RecordIndexes { domain: store.Index<Name> }

pub RecordIndexes is store.Indexes<RecordKey, Record> {
  fn add_keys(edit self, key: RecordKey, record: Record) {
    @domain.add_amount(key.domain, key.bytes_for(record.set))
  }
}

pub type State {
  pub domains: store.Table<Name, Domain, store.InMemory, DomainIndexes> = store.Table(),
  pub records: store.Table<RecordKey, Record, store.InMemory, RecordIndexes> = store.Table(),
}

pub State is store.Tables

pub const database = saved_state.Database<State>.new()

pub fn State.registered_name(self, text: Str) -> Name? {
  name = try Name.read(text)
  if @domains.has(name) { name } else { none }
}

// For a name that's known to be registered.
pub fn State.domain(self, name: Name) -> Domain {
  @domains.get(name) else panic("a domain is never removed")
}

pub State is saved_state.Stored {
  keeps_members = true

  fn rules(before: State, after: State, edit tx: Tx) {
    State { domains, records } = after

    owners_stay = domains.all_changes(before.domains, (_, earlier, later) => {
      if earlier is none { tx.role >= Role.operator.level } else { later?.owner == earlier?.owner }
    })

    tx.guard_rule("an operator registers a domain, and it stays with its customer", owners_stay)

    only_by_owner = records.all_changes(before.records, (key, _, _) => {
      if before.domains.get(key.domain) is some(domain) {
        domain.owner == tx.user_id
      } else {
        domains.has(key.domain)
      }
    })

    tx.guard_rule("once a domain is registered, only its customer edits it", only_by_owner)
  }
}
