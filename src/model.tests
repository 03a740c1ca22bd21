// Plays random edits, moves, catch-ups, lowerings, exports and delays against a model of the
// outside world. The model checks its records against the zone files, and supposes that some
// outside server fetched each record at the last moment that it was served.
import random { Rng }
import server/saved_state
import ./catch_up { catch_up }
import ./domains
import ./forecast { Forecast }
import ./lookups { PlainRecord, leads_to_moved }
import ./lowering { lower_short_ttl }
import ./model_records { Answer, Key, ipv4_machines, ipv6_machines, longest_ttl, zone_names }
import ./names { Name }
import ./planner { CrossedMove, RecordHeld }
import ./plans { Move, Stage }
import ./records { Kind }
import ./retirement { Standing }
import ./roles { Role }
import ./samples { ip, pick, record_set }
import ./stages
import ./state { Domain, RecordKey, State }
import ./stragglers { StragglerSearch }
import ./zone_file { export_zone }

const machines: List<Text> = ipv4_machines + ipv6_machines

type Records = Map<Key, Answer>
data Export { serial: Int = 0, records: Records = Map() }
data Cached { key: Key, answer: Answer, until: Int }

data ModelMove {
  changes: Map<Text, Text>,
  short_ttl: Int,
  left_out: List<Text>,
  held: Records,
  stage: Stage,
}

// An answer that was replaced when its domain got this serial. The service can't see the name
// servers, so it has to count the answer until a lifetime after that serial is confirmed.
// `found_by` has the moves that found it at their upload or a catch-up.
data Replaced {
  key: Key,
  answer: Answer,
  serial: Int,
  counts_until: Int? = none,
  found_by: List<Int> = [],
}

// One domain, on its way to the name servers.
data Zone { serial: Int = 1, exported: Export = Export {}, served: Export = Export {} }

type World {
  state: State = State {},
  seconds: Int = 0,
  expected: Records = Map(),
  zones: Map<Text, Zone> = Map(),
  cache: List<Cached> = [],
  replaced: List<Replaced> = [],
  moves: List<ModelMove> = [],
  seen: List<Text> = [],  // what the run has got as far as trying
}

// Each domain's customer has the domain's name for an id.
fn World.new() -> World {
  var world = World {}
  for zone in zone_names {
    world.zones[zone] = Zone {}
    world.change("otto", :operator, (state, now) => {
      state.domains.put(Name(zone), Domain { owner: zone, serial: 0 })
      servers = record_set(:ns, 60, ["ns.hoster.de"])
      domains.put_record(edit state, RecordKey.of_name_servers(Name(zone)), servers, now)
    })
  }

  world
}

fn World.now(self) -> Moment { Moment.from_seconds(@seconds) }

// Makes a change as the server would. The stored data's rules mustn't refuse a legitimate one.
fn World.change<E>(edit self, user_id: Str, role: Role, f: fn(edit State, Moment) fails E) fails E {
  var after = copy @state, tx = saved_state.fake_tx(user_id, @now(), role.level)
  f(edit after, @now())
  saved_state.run_rules(@state, after, edit tx)
  expect tx.broken_rule is none
  @state = after
}

fn stored_key(key: Key) -> RecordKey {
  RecordKey(Name(key.zone), Name(key.host), Kind.read(key.type) else panic("it's a known type"))
}

fn World.zone(self, name: Str) -> edit Zone { @zones.get(name) else panic("it's registered") }

fn World.export_now(self, zone: Str) -> Export {
  var records = copy @expected
  records.retain((key, _) => key.zone == zone)
  Export { serial: @zone(zone).serial, records }
}

fn World.check_zone_file(self, zone: Str) {
  lines = export_zone(@state, Name("{zone}")).lines().map(line => "{line}")
  var wanted: List<Text> = ["{zone}. 60 IN NS ns.hoster.de."]
  for key, answer in @export_now(zone).records { wanted.append(answer.zone_lines(key)) }
  expect lines[0].contains(" {@zone(zone).serial} ")
  expect lines[1..].sorted() == wanted.sorted()
}

fn World.make_export(edit self, zone: Str) { @zone(zone).exported = @export_now(zone) }

fn World.load(edit self, zone: Str) {
  @cache.retain(cached => cached.until > @seconds)
  for key, answer in copy @zone(zone).served.records {
    @cache.push(Cached { key, answer, until: @seconds + answer.ttl })
  }

  @zone(zone).served = @zone(zone).exported
}

fn World.confirm(edit self, zone: Str) {
  serial = @zone(zone).served.serial
  @change("ada", :administrator, (state, now) => {
    domains.confirm_published(edit state, Name("{zone}"), serial, now)
  })

  for edit it in @replaced {
    if it.key.zone == zone and it.serial <= serial and it.counts_until is none {
      it.counts_until = @seconds + it.answer.ttl
    }
  }
}

fn World.still_counted(self) -> List<Replaced> {
  @replaced.filter(it => if it.counts_until is some(until) { until > @seconds } else { true })
}

fn World.publish(edit self) {
  for zone in zone_names {
    @make_export(zone)
    @load(zone)
    @confirm(zone)
  }
}

// Whether someone outside has such an answer, or could still get one without another export.
fn World.is_out_there(self, matches: fn(Key, Answer) -> Bool) -> Bool {
  @zones.any((_, zone) => zone.served.records.any(matches) or zone.exported.records.any(matches))
    or @cache.any(cached => cached.until > @seconds and matches(cached.key, cached.answer))
}

fn World.expect_written(edit self, key: Key, answer: Answer?) {
  @zone(key.zone).serial += 1
  @replaced = @still_counted()
  if @expected.get(key) is some(earlier) {
    @replaced.push(Replaced { key, answer: earlier, serial: @zone(key.zone).serial })
  }

  if answer is some(kept) { @expected[key] = kept } else { _ = @expected.swap_remove(key) }
}

fn World.edit_record(edit self, key: Key, answer: Answer?) {
  if answer is none and not @expected.has(key) { return }
  stored = stored_key(key)
  @change(key.zone, :customer, (state, now) => {
    saved = answer else return domains.delete_record(edit state, stored, now)
    domains.put_record(edit state, stored, record_set(stored.kind(), saved.ttl, saved.texts()), now)
  })

  @expect_written(key, answer)
  for edit move in @moves {
    if move.held.swap_remove(key) is not none and move.is_unfinished() { @seen.push("an edit") }
  }
}

fn ModelMove.is_unfinished(self) -> Bool { @stage is not :restored | :canceled }

fn World.upload(edit self, changes: Map<Text, Text>, short_ttl: Int, left_out: [Text]) {
  var held = copy @expected
  held.retain((key, answer) => {
    changes.any((from, _) => answer.names(from)) and not left_out.has(key.zone)
  })

  overlaps = @moves.any(move => move.is_unfinished() and move.held.any((key, _) => held.has(key)))
  crossed = @moves.find_where(move => {
    move.stage is :planned | :shortened
      and changes.any((from, to) => move.changes.values().has(from) or move.changes.has(to))
  })

  id = move_id(@moves.size)
  new_addresses = Map.of(changes.entry_list(), entry => (ip(entry.key), ip(entry.value)))
  @change("otto", :operator, (state, now) => {
    move = Move { uploaded_at: now, short_ttl }
    planner.plan_move(edit state, id, move, new_addresses, Set.of(left_out.map(zone => Name(zone))))
  }) catch e {
    if overlaps {
      expect e is RecordHeld(_)
    } else {
      expect e is CrossedMove(refusal) and refusal.move_id == crossed.map(index => move_id(index))
      @seen.push("a crossed move")
    }

    return
  }

  expect not overlaps and crossed is none
  @moves.push(ModelMove { changes, short_ttl, left_out, held, stage: :planned })
  expect @state.steps.all().under(id).keys().map(key => key.1)
    == held.keys().map(stored_key).sorted()

  aliases = @check_aliases(@moves.size - 1)
  if not aliases.is_empty() { @seen.push("an alias") }
  @find_address_records(@moves.size - 1, (held.keys() + aliases).map(key => key.zone))
}

// Like real ids, these sort in the order of their uploads.
fn move_id(index: Int) -> Text { index.zero_pad(3) }

// Returns the aliases that the move should have just found.
fn World.check_aliases(self, index: Int) -> List<Key> {
  move = @moves[index]
  aliases = @aliases_of(move.held).filter(key => not move.left_out.has(key.zone))
  expect @state.aliases.all().under(move_id(index)).keys().map(key => key.1)
    == aliases.map(stored_key).sorted()
  aliases
}

// A visitor who remembers one of these would still reach an old machine after the switch.
fn World.find_address_records(edit self, index: Int, zones: [Text]) {
  move = @moves[index]
  for edit it in @replaced {
    if it.key.type is "A" | "AAAA"
        and move.changes.any((from, _) => it.answer.names(from))
        and zones.has(it.key.zone) {
      it.found_by.push(index)
    }
  }
}

fn World.awaits_address_record(self, index: Int, replaced: Replaced) -> Bool {
  replaced.found_by.has(index) and replaced.answer.ttl > @moves[index].short_ttl
}

fn World.stragglers(self, index: Int, zone: Str) -> Records {
  move = @moves[index]
  var records = copy @expected
  records.retain((key, answer) => {
    key.zone == zone
      and not move.left_out.has(key.zone)
      and move.changes.any((from, _) => answer.names(from))
      and not move.held.has(key)
  })

  records
}

// Changes only the model.
fn World.take_zone(edit self, index: Int, zone: Text) {
  @find_address_records(index, [zone])
  (stage, short_ttl) = (@moves[index].stage, @moves[index].short_ttl)
  for key, answer in @stragglers(index, zone) {
    @moves[index].held[key] = answer
    if stage == :shortened and answer.ttl > short_ttl {
      @expect_written(key, answer.with_ttl(short_ttl))
    }
  }
}

// When the move could switch, if it were shortened and published now.
fn World.switch_second(self, index: Int) -> Int {
  move = @moves[index]
  var ends: List<Int> = [@seconds]
  for key, _ in move.held {
    if @expected.get(key) is some(answer) and answer.ttl > move.short_ttl {
      ends.push(@seconds + answer.ttl)
    }
  }

  for it in @still_counted() {
    is_own =
      move.held.get(it.key) is some(original) and it.answer.ttl > min(original.ttl, move.short_ttl)
    if is_own or @awaits_address_record(index, it) {
      ends.push(it.counts_until else (@seconds + it.answer.ttl))
    }
  }

  ends.max() else panic("it has the present")
}

// Compares a zone's stragglers with the service's, and returns when they'd be ready, if ever.
fn World.check_stragglers(edit self, index: Int, zone: Text) -> Int? {
  search = StragglerSearch(@state, move_id(index), @now()) else panic("its switch is ahead")
  keys = @stragglers(index, zone).keys()
  expect search.domains(@state).has(Name(zone)) == not keys.is_empty()
  if keys.is_empty() { return none }

  holder = @unfinished_moves().filter(other => keys.any(key => @moves[other].held.has(key))).min()
  var trial = copy self
  trial.take_zone(index, zone)
  ready_at = if holder is none { some(trial.switch_second(index)) } else { none }
  behind = search.behind(@state, Name(zone))
  expect behind.keys == keys.map(stored_key).sorted()
  expect behind.held_by == holder.map(other => move_id(other))
  expect behind.ready_at == ready_at.map(second => Moment.from_seconds(second))
  if holder is not none { @seen.push("a blocked domain") }
  ready_at
}

fn World.catch_up(edit self, index: Int, switch_by: Int?, excepted: [Text]) {
  (id, stage, present) = (move_id(index), @moves[index].stage, @switch_second(index))
  var chosen = List<Text>()
  for zone in zone_names {
    ready_at = @check_stragglers(index, zone) else continue
    if excepted.has(zone) { continue }
    if ready_at <= present or (switch_by is some(second) and ready_at <= second) {
      chosen.push(zone)
    } else {
      @seen.push("a domain that's too late")
    }
  }

  count = chosen.sum(zone => @stragglers(index, zone).size)
  @change("ada", if stage == :planned { :operator } else { :administrator }, (state, now) => {
    deadline = switch_by.map(second => Moment.from_seconds(second))
    expect catch_up(edit state, id, deadline, Set.of(excepted.map(zone => Name(zone))), now)
      == count
  })

  for zone in chosen { @take_zone(index, zone) }
  _ = @check_aliases(index)
  earliest = forecast.switch_time(@state, id, @now()).seconds()
  expect earliest == @switch_second(index)
  expect present <= earliest <= max(present, switch_by else present)
  if count > 0 { @seen.push("a catch-up when {stage}") }
  if earliest > present { @seen.push("a catch-up that adds a wait") }
}

fn World.lower(edit self, index: Int, short_ttl: Int) {
  (id, move, present) = (move_id(index), @moves[index], @switch_second(index))
  @change("ada", if move.stage == :planned { :operator } else { :administrator }, (state, _) => {
    lower_short_ttl(edit state, id, short_ttl)
  })

  @moves[index].short_ttl = short_ttl
  for key, _ in move.held {
    answer = @expected.get(key) else panic("a held record is there")
    if move.stage == :shortened and answer.ttl > short_ttl {
      @expect_written(key, answer.with_ttl(short_ttl))
      @seen.push("a lowered record")
    }
  }

  // The time that it has waited still counts, so at worst it waits out the earlier short lifetime.
  earliest = forecast.switch_time(@state, id, @now()).seconds()
  expect earliest == @switch_second(index)
  expect present <= earliest <= max(present, @seconds + move.short_ttl)
  if short_ttl < move.short_ttl { @seen.push("a lowering when {move.stage}") }
  if earliest > present { @seen.push("a lowering that adds a wait") }
}

// No record is held by two unfinished moves, and each move skips what the model does.
fn World.check_held(self) {
  var held = Set<RecordKey>()
  for index in @unfinished_moves() {
    id = move_id(index)
    keys = @state.steps.keys_in(:under(id)).map(key => key.1).filter(key => @state.holds(id, key))
    expect keys == @moves[index].held.keys().map(stored_key).sorted()
    expect not keys.any(key => held.has(key))
    held.extend(keys)
  }
}

fn World.aliases_of(self, moved: Records) -> List<Key> {
  records = @expected.map((key, answer) => {
    PlainRecord {
      domain: key.zone,
      name: key.host,
      is_cname: key.type == "CNAME",
      is_moved: moved.has(key) and key.type is "A" | "AAAA",
      targets: answer.targets(key),
    }
  })

  @expected.filter_map((key, answer) => {
    if answer.targets(key).any(target => leads_to_moved(zone_names, records, target)) {
      some(key)
    } else {
      none
    }
  })
}

fn World.is_wait_over(self, index: Int) -> Bool {
  @has_outlasted_own_records(@moves[index])
    and not @still_counted().any(it => @awaits_address_record(index, it))
}

fn World.has_outlasted_own_records(self, move: ModelMove) -> Bool {
  @still_counted().all(it => {
    original = move.held.get(it.key) else return true
    it.answer.ttl <= min(original.ttl, move.short_ttl)
  })
}

fn World.advance(edit self, index: Int, wants_cancel: Bool) {
  move = @moves[index]
  stage: Stage = match move.stage {
    :switched => :restored
    _ if wants_cancel => :canceled
    :planned => :shortened
    else => :switched
  }

  @change("ada", :administrator, (state, now) => {
    stages.commit(edit state, move_id(index), stage, now)
  }) catch e {
    expect stage == :switched and e.code == "too_early" and not @is_wait_over(index)
    if @has_outlasted_own_records(move) { @seen.push("a wait for another record") }
    return
  }

  expect stage != :switched or @is_wait_over(index)
  @moves[index].stage = stage
  for key, original in move.held {
    is_short = stage is :shortened | :switched
    ttl = if is_short { min(original.ttl, move.short_ttl) } else { original.ttl }
    values = if stage is :switched | :restored { original.moved(move.changes) } else { original }
    answer = values.with_ttl(ttl)
    if @expected.get(key) != answer { @expect_written(key, answer) }
    if stage == :switched {
      expect not @is_out_there((other, earlier) => other == key and earlier.ttl > ttl)
      @seen.push("a switch of {key.type} in {key.zone}")
    }
  }
}

fn World.is_reserved(self, machine: Str) -> Bool {
  @moves.any(move => move.stage is :planned | :shortened and move.changes.values().has(machine))
}

fn World.is_needed(self, machine: Str) -> Bool {
  @expected.any((_, answer) => answer.names(machine))
    or @is_out_there((_, answer) => answer.names(machine))
    or @is_reserved(machine)
}

fn World.is_declared_free(self, machine: Str) -> Bool {
  retirement.standing(@state, ip(machine), @now()) == :free
}

fn World.expected_standing(self, machine: Str) -> Standing {
  if @expected.any((_, answer) => answer.names(machine)) { return :in_use }
  if @is_reserved(machine) { return :reserved }
  counted = @still_counted().filter(it => it.answer.names(machine))
  if counted.any(it => it.counts_until is none) { return :unpublished }
  if counted.is_empty() { :free } else { :remembered }
}

// When each move is switched, and when each machine is first free.
data Outcome { switched_at: Map<Int, Moment> = Map(), free_at: Map<Text, Moment> = Map() }

// Commits and publishes every remaining stage as soon as the service allows it.
fn World.hurry(take self) -> Outcome {
  var world = self, outcome = Outcome {}
  for _ in 0..=2 * longest_ttl {
    for _ in 0..2 {  // A move that has nothing to wait for is shortened and switched at once.
      world.publish()
      for index in world.unfinished_moves() {
        world.advance(index, wants_cancel: false)
        if world.moves[index].stage == :switched { outcome.switched_at[index] = world.now() }
      }
    }

    world.publish()
    for machine in machines {
      if world.is_declared_free(machine) { _ = outcome.free_at.get_or_insert(machine, world.now()) }
    }

    world.seconds += 1
  }

  outcome
}

fn World.check_forecasts(edit self) {
  outcome = (copy self).hurry()
  var forecast = Forecast(@now())
  for machine in machines {
    // A reserved address gets no date, even if no record turns out to be switched to it.
    wanted = if @is_reserved(machine) { none } else { outcome.free_at.get(machine) }
    expect forecast.earliest_free(@state, ip(machine)) == wanted
    if wanted is some(at) and at > @now() { @seen.push("a later retirement") }
  }

  for index, move in copy @moves {
    expect forecast.earliest_switch(@state, move_id(index)) == outcome.switched_at.get(index)
    if outcome.switched_at.get(index) is some(at) and at > @now() { @seen.push("a later switch") }
    dates = move.changes.keys()
      .filter(from => not @is_reserved(from))
      .filter_map(from => outcome.free_at.get(from))
    last = if dates.size == move.changes.size { dates.max() } else { none }
    expect forecast.earliest_retirement(@state, move_id(index)) == last
  }
}

// Up to three changes that an upload would accept. Several may have the same new address.
fn random_changes(edit rng: Rng) -> Map<Text, Text> {
  var changes = Map<Text, Text>()
  for _ in 0..3 {
    family = if rng.below(2) == 0 { ipv4_machines } else { ipv6_machines }
    (from, to) = (pick(edit rng, family), pick(edit rng, family))
    if from != to and not changes.has(to) and not changes.values().has(from) { changes[from] = to }
  }

  changes
}

fn World.take_random_step(edit self, edit rng: Rng) {
  zone = pick(edit rng, zone_names)
  waiting = @unfinished_moves().filter(index => @moves[index].stage != :switched)
  match rng.below(31) {
    0..=3 => {
      key = model_records.random_key(edit rng)
      match rng.below(8) {
        0..=2 => @edit_record(key, none)
        3 => @edit_record(key, @expected.get(key))  // Saving the same values is an edit too.
        else => @edit_record(key, model_records.random_answer(edit rng, key))
      }
    }
    4..=6 => {
      changes = random_changes(edit rng)
      left_out: List<Text> = if rng.below(4) == 0 { [zone] } else { [] }
      if not changes.is_empty() { @upload(changes, short_ttl: rng.below(4), left_out) }
    }
    7..=14 => {
      unfinished = @unfinished_moves()
      if rng.choice(unfinished) is some(index) { @advance(index, wants_cancel: rng.below(24) == 0) }
    }
    15 => @make_export(zone)
    16 => @load(zone)
    17 => @confirm(zone)
    18..=19 => @publish()
    20..=22 => {
      switch_by = if rng.below(2) == 0 {
        none
      } else {
        some(@seconds - 1 + rng.below(longest_ttl + 3))
      }

      excepted: List<Text> = if rng.below(6) == 0 { [zone] } else { [] }
      if rng.choice(waiting) is some(index) { @catch_up(index, switch_by, excepted) }
    }
    23..=24 => if rng.choice(waiting) is some(index) {
      @lower(index, short_ttl: rng.below(@moves[index].short_ttl + 1))
    }
    else => @seconds += rng.below(3)
  }
}

fn World.unfinished_moves(self) -> List<Int> {
  List.filled_by(@moves.size, index => index).filter(index => @moves[index].is_unfinished())
}

// Returns what the run got as far as trying.
fn play(seed: Int) -> List<Text> {
  var world = World(), rng = random.new(seed)
  for step in 0..400 {
    world.take_random_step(edit rng)
    for zone in zone_names { world.check_zone_file(zone) }
    world.check_held()
    for machine in machines {
      expect not (world.is_declared_free(machine) and world.is_needed(machine))
      standing = retirement.standing(world.state, ip(machine), world.now())
      expect standing == world.expected_standing(machine)
    }

    if step % 40 == 20 { world.check_forecasts() }
  }

  // Nor is an address held for ever.
  world.publish()
  world.seconds += longest_ttl
  for machine in machines {
    expect world.is_declared_free(machine) != world.is_needed(machine)
  }

  world.seen
}

test "nothing is switched or freed early or late, and no edit is lost" {
  set_time_limit(20m)
  var seen = List<Text>()
  for seed in 0..250 { seen.append(play(seed)) }

  // The runs are known to get this far.
  for event in ["an edit", "an alias", "a later switch", "a later retirement"] {
    expect seen.count(other => other == event) >= 200
  }

  expect seen.count(event => event == "a wait for another record") >= 20
  for event in [
    "a catch-up when planned",
    "a catch-up when shortened",
    "a catch-up that adds a wait",
    "a crossed move",
    "a domain that's too late",
    "a blocked domain",
    "a lowering when planned",
    "a lowering when shortened",
    "a lowering that adds a wait",
    "a lowered record",
  ] {
    expect seen.count(other => other == event) >= 30
  }

  for zone in zone_names {
    for type in ["A", "AAAA", "TXT"] {
      expect seen.count(event => event == "a switch of {type} in {zone}") >= 100
    }
  }
}

// `stet test --for 5m` goes on to seeds that the test above never tries.
test "the same holds for any seed" (seed: Int) {
  set_time_limit(5m)
  _ = play(seed)
}
