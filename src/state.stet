// The stored data. rules.stet says how it may change, and waits.stet what a switch waits for.
part effects, rules, waits

import addr { Addr, Net }
import server/saved_state
import server/store
import ./names { Name }
import ./old_versions { OldVersion, counted_addresses }
import ./plans { AddressChange, Alias, Move, Step }
import ./records { Kind, RecordSet, Ttl }
import ./spf

// `serial` goes up with every write to one of the domain's records. `published_serial` is the
// latest that the name servers are known to have loaded.
pub data Domain { owner: Text, serial: Int, published_serial: Int = 0 }

pub data DomainIndexes {
  owner: store.Index<Text>,
  path: store.Index<Text>,  // by `Name.path`
  unpublished: store.Index<Name>,
}

pub DomainIndexes is store.Indexes<Name, Domain> {
  fn add_keys(edit self, name: Name, domain: Domain) {
    @owner.add(domain.owner)
    @path.add(name.path())
    if domain.published_serial < domain.serial { @unpublished.add(name) }
  }
}

pub data RecordKey { domain: Name, name: Name, kind_name: Text }
pub RecordKey is Ordered

pub fn RecordKey.new(domain: Name, name: Name, kind: Kind) -> RecordKey {
  RecordKey { domain, name, kind_name: kind.name }
}

pub fn RecordKey.of_name_servers(domain: Name) -> RecordKey { RecordKey(domain, domain, :ns) }

pub fn RecordKey.kind(self) -> Kind {
  Kind.from_name(@kind_name) else panic("a key is made from a Kind")
}

pub fn RecordKey.is_address_record(self) -> Bool {
  @kind_name == Kind.a.name or @kind_name == Kind.aaaa.name
}

// About how much of a zone file the set takes under this key. Quotas count this.
pub fn RecordKey.bytes_for(self, set: RecordSet) -> Size {
  set.values.sum(value => Text(@name).size + value.written().size + other_bytes_per_line)
}

const other_bytes_per_line = 20

// `revision` is the domain's serial when the record was written, so it's never used twice, even if
// the record is deleted and added again. `move_id` is the move that wrote it, if one did.
pub data Record { set: RecordSet, revision: Int, move_id: Text? = none }

// An address in a form that an index can sort.
pub type AddressKey = (u8, u64, u64)

pub fn address_key(address: Addr) -> AddressKey {
  match address {
    :v4(bits) => (4, 0, bits)
    :v6(high, low) => (6, high, low)
  }
}

pub fn range_key(range: Net) -> (Int, AddressKey) {
  (range.prefix_length, address_key(range.first))
}

pub data RecordIndexes {
  domain: store.Index<Name>,
  address: store.Index<AddressKey>,
  name: store.Index<(Name, Text)>,        // by its domain and `Name.path`
  target: store.Index<Text>,              // by `Name.path`
  range: store.Index<(Int, AddressKey)>,  // by `range_key`, for the passing ranges of SPF policies
}

pub RecordIndexes is store.Indexes<RecordKey, Record> {
  fn add_keys(edit self, key: RecordKey, record: Record) {
    claim every address: Addr {
      if record.set.points_to(address) { @address.has(address_key(address)) }
    }

    claim every name: Name {
      @domain.has(name) == (name == key.domain or (old @domain).has(name))
    }

    @domain.add_amount(key.domain, key.bytes_for(record.set))
    @name.add((key.domain, key.name.path()))
    for target in record.set.targets() { @target.add(target.path()) }
    for range in record.set.texts().flat_map(text => spf.passing_ranges(text)) {
      @range.add(range_key(range))
    }

    addresses = record.set.addresses()
    for done, address in addresses {
      invariant every earlier in addresses[..done] { @address.has(address_key(earlier)) }

      @address.add(address_key(address))
    }
  }
}

// A record's key, and the revision that the version had.
pub type VersionKey = (RecordKey, Int)

pub data VersionIndexes {
  domain: store.Index<Name>,  // Its sum is how much of the customer's allowance is used.
  address: store.Index<AddressKey>,
  forgotten_at: store.Index<(Name, Moment)>,  // only those that use some, and have been withdrawn
}

pub VersionIndexes is store.Indexes<VersionKey, OldVersion> {
  fn add_keys(edit self, key: VersionKey, version: OldVersion) {
    claim every address in version.addresses { @address.has(address_key(address)) }
    claim every name: Name {
      @domain.has(name) == (name == key.0.domain or (old @domain).has(name))
    }

    used = if version.is_replaced_by_move { 0 } else { counted_addresses(version.addresses) }
    @domain.add_amount(key.0.domain, used)
    if used > 0 and version.withdrawn_at is some(withdrawn) {
      @forgotten_at.add((key.0.domain, version.earliest_forgotten(withdrawn)))
    }

    for address in version.addresses { @address.add(address_key(address)) }
  }
}

pub data ChangeIndexes { from: store.Index<AddressKey>, to: store.Index<AddressKey> }

pub ChangeIndexes is store.Indexes<(Text, Int), AddressChange> {
  fn add_keys(edit self, _key: (Text, Int), change: AddressChange) {
    @from.add(address_key(change.from))
    @to.add(address_key(change.to))
  }
}

// A move's id, and a record's key.
pub type PlanKey = (Text, RecordKey)

pub data StepIndexes { record: store.Index<RecordKey>, domain: store.Index<Name> }

pub StepIndexes is store.Indexes<PlanKey, Step> {
  fn add_keys(edit self, key: PlanKey, _step: Step) {
    @record.add(key.1)
    @domain.add(key.1.domain)
  }
}

pub data AliasIndexes { domain: store.Index<Name> }

pub AliasIndexes is store.Indexes<PlanKey, Alias> {
  fn add_keys(edit self, key: PlanKey, _alias: Alias) { @domain.add(key.1.domain) }
}

pub type State {
  pub domains: store.Table<Name, Domain, store.InMemory, DomainIndexes> = store.Table(),
  pub records: store.Table<RecordKey, Record, store.InMemory, RecordIndexes> = store.Table(),
  pub old_versions: store.Table<VersionKey, OldVersion, store.InMemory, VersionIndexes> =
    store.Table(),
  pub moves: store.Table<Text, Move> = store.Table(),
  // by the move's id, and the change's place in the upload
  pub address_changes: store.Table<(Text, Int), AddressChange, store.InMemory, ChangeIndexes> =
    store.Table(),
  pub steps: store.Table<PlanKey, Step, store.InMemory, StepIndexes> = store.Table(),
  pub aliases: store.Table<PlanKey, Alias, store.InMemory, AliasIndexes> = store.Table(),
  // For each SPF record whose mail would start to fail, the first change that it fails.
  pub warnings: store.Table<PlanKey, AddressChange> = store.Table(),
  // Each domain in which an upload found a step or an alias, with its serial at the upload. A
  // catch-up adds each domain that it takes, with its serial then.
  pub listed_domains: store.Table<(Text, Name), Int> = store.Table(),
  // The domains that each move's upload asked to leave out.
  pub left_out: store.Table<(Text, Name), ()> = store.Table(),
}

pub State is store.Tables

pub const database = saved_state.Database<State>.new()

pub fn State.registered_name(self, text: Str) -> Name? {
  name = try Name.read(text)
  if @domains.has(name) { name } else { none }
}

// For a name that's known to be registered.
pub fn State.domain(self, name: Name) -> Domain {
  @domains.get(name) else panic("a domain is never removed")
}

// For a key that's known to have a record, as when an index has just given it.
pub fn State.record(self, key: RecordKey) -> Record {
  @records.get(key) else panic("the key has a record")
}

// For an id that's part of a stored key.
pub fn State.move(self, id: Str) -> Move { @moves.get(id) else panic("a move is never removed") }

pub fn State.step(self, key: PlanKey) -> Step {
  @steps.get(key) else panic("a step is never removed")
}

// A move holds a record from when it plans it until the customer edits it, and skips it after that.
// A finished move has let go of its records, but this and the next two functions leave the stage to
// their callers. This one is for claims, so it's kept apart from the code.
pub spec fn State.holds_spec(self, id: Text, key: RecordKey) -> Bool {
  @steps.row((id, key)) is some(step)
    and @records.row(key) is some(record)
    and record.revision == step.revision
}

pub fn State.holds(self, id: Str, key: RecordKey) -> Bool {
  claim result == @holds_spec(id, key)

  @steps.get((id, key)) is some(step) and @step_holds(key, step)
}

// The same as `holds`, for a caller that has already read the move's step.
pub fn State.step_holds(self, key: RecordKey, step: Step) -> Bool {
  @records.get(key) is some(record) and record.revision == step.revision
}

// Whether a stage has skipped the record, or the next one will. An edit after the move has finished
// doesn't count.
pub fn State.is_skipped(self, move: Move, key: RecordKey, step: Step) -> Bool {
  if move.stage.is_unfinished { not @step_holds(key, step) } else { step.reached != move.stage }
}

spec fn State.is_unfinished(self, id: Text) -> Bool {
  @moves.row(id)?.stage is some(:planned | :shortened | :switched)
}

pub spec fn State.has_holder(self, key: RecordKey) -> Bool {
  any id: Text { @holds_spec(id, key) and @is_unfinished(id) }
}

// The unfinished move that holds the record.
pub fn State.holder_of(self, key: RecordKey) -> Text? {
  claim (result is not none) == @has_holder(key)

  for row in @steps.all_with_key(it => it.record, key) {
    move_id = row.key().0
    if @move(move_id).stage.is_unfinished and @step_holds(key, row.value()) { return move_id }
  }

  none
}

pub spec fn State.is_old_address(self, id: Text, address: Addr) -> Bool {
  any key: (Text, Int) { key.0 == id and @address_changes.row(key)?.from == address }
}

pub fn State.old_addresses(self, move_id: Str) -> Set<Addr> {
  claim every address: Addr { result.has(address) == @is_old_address(move_id, address) }

  Set.of(@address_changes.all().under(move_id).values().map(change => change.from))
}

// Whether the move has a switch ahead, and this change's old address is new in it, or this change's
// new address is old in it.
pub spec fn State.is_crossed_by(self, id: Text, change: AddressChange) -> Bool {
  @moves.row(id)?.stage is some(:planned | :shortened) and any key: (Text, Int) {
    key.0 == id
      and @address_changes.row(key) is some(own)
      and (own.to == change.from or own.from == change.to)
  }
}

// Whether the record names one of the move's old addresses outside its left-out domains, and the
// move has skipped it or doesn't list it.
pub spec fn State.is_straggler(self, id: Text, key: RecordKey) -> Bool {
  @records.row(key) is some(record)
    and @left_out.row((id, key.domain)) is none
    and not @holds_spec(id, key)
    and any address: Addr {
      @is_old_address(id, address) and record.set.points_to(address)
    }
}

pub fn State.left_out_of(self, move_id: Str) -> List<Name> {
  claim every name: Name {
    result.has(name) == (@left_out.row((move_id, name)) is not none)
  }

  @left_out.keys_in(:under(move_id)).map(((_, name)) => name)
}
