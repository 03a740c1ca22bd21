// Plays random edits, moves, exports and delays against a model of the outside world. The model
// reads only zone files, and supposes that some outside server fetched each record at the last
// moment that it was served.
import random { Rng }
import ./domains
import ./names { Name }
import ./planner
import ./plans { Move, Stage }
import ./retirement
import ./samples { ip, mapping, pick, record_set }
import ./stages
import ./state { Domain, RecordKey, State }
import ./zone_file { export_zone }

const machines: List<Text> = ["192.0.2.1", "192.0.2.2", "192.0.2.3", "192.0.2.4"]
const hosts: List<Text> = ["ann.de", "www.ann.de", "mail.ann.de"]
const short_ttl = 20

data Answer { ttl: Int, addresses: Set<Text> }
type Zone = Map<Text, Answer>  // by host
data Export { serial: Int = 0, zone: Zone = Map() }
data Cached { host: Text, answer: Answer, until: Int }
data ModelMove { from: Text, to: Text, unedited: Zone, stage: Stage = :planned }

type World {
  state: State,
  seconds: Int = 0,
  expected: Zone = Map(),
  exported: Export = Export {},
  served: Export = Export {},
  cache: List<Cached> = [],
  moves: List<ModelMove> = [],
  switched_records: Int = 0,
}

fn World.new() -> World {
  var state = State {}
  state.domains.put("ann.de", Domain { owner: "ann", serial: 0 })
  servers = record_set(:ns, 60, ["ns.hoster.de"])
  domains.put_record(edit state, RecordKey.of_name_servers("ann.de"), servers, Moment.epoch())
  World { state }
}

fn World.now(self) -> Moment { Moment.from_seconds(@seconds) }

fn World.export_now(self) -> Export {
  var zone = Zone()
  for line in export_zone(@state, "ann.de").lines() {
    [host, ttl, "IN", "A", address] = line.words().list() else continue
    empty = Answer { ttl: ttl.to_int() else panic("a lifetime is a number"), addresses: Set() }
    zone.get_or_insert(host.trim_suffix("."), empty).addresses.add(address)
  }

  Export { serial: @state.domain("ann.de").serial, zone }
}

fn World.load(edit self) {
  for host, answer in @served.zone {
    @cache.push(Cached { host, answer, until: @seconds + answer.ttl })
  }

  @served = @exported
}

fn World.confirm(edit self) {
  now = @now()
  domains.confirm_published(edit @state, "ann.de", @served.serial, now)
}

fn World.publish(edit self) {
  @exported = @export_now()
  @load()
  @confirm()
}

// Whether someone outside has such an answer, or could still get one without another export.
fn World.is_out_there(self, matches: fn(Str, Answer) -> Bool) -> Bool {
  @served.zone.any((host, answer) => matches(host, answer))
    or @exported.zone.any((host, answer) => matches(host, answer))
    or @cache.any(cached => cached.until > @seconds and matches(cached.host, cached.answer))
}

fn World.edit_record(edit self, host: Str, ttl: Int, addresses: [Text]) {
  (key, now) = (RecordKey("ann.de", Name("{host}"), :a), @now())
  if addresses.is_empty() {
    if @expected.swap_remove(host) is not none { domains.delete_record(edit @state, key, now) }
  } else {
    domains.put_record(edit @state, key, record_set(:a, ttl, addresses), now)
    @expected[host] = Answer { ttl, addresses: Set.of(addresses) }
  }

  for edit move in @moves { _ = move.unedited.swap_remove(host) }
}

fn World.upload(edit self, from: Str, to: Str) {
  if from == to { return }
  var unedited = copy @expected
  unedited.retain((_, answer) => answer.addresses.has(from))
  overlaps = @moves.any(move => {
    move.stage is not :restored | :canceled and move.unedited.any((host, _) => unedited.has(host))
  })

  var draft = copy @state
  (id, move) = ("{@moves.size}", Move { uploaded_at: @now(), short_ttl })
  if overlaps {
    expect planner.plan_move(edit draft, id, move, mapping([(from, to)])) fails _
  } else {
    planner.plan_move(edit @state, id, move, mapping([(from, to)]))
    @moves.push(ModelMove { from, to, unedited })
  }
}

fn World.advance(edit self, wants_cancel: Bool) {
  index = @moves.find_where(move => move.stage is not :restored | :canceled) else return
  move = @moves[index]
  stage: Stage = match move.stage {
    :switched => :restored
    _ if wants_cancel => :canceled
    :planned => :shortened
    else => :switched
  }

  now = @now()
  stages.commit(edit @state, "{index}", stage, now) catch e {
    expect stage == :switched and e.code == "too_early"
    return
  }

  @moves[index].stage = stage
  for host, original in move.unedited {
    ttl = if stage is :shortened | :switched { min(original.ttl, short_ttl) } else { original.ttl }
    moved = Set.of(original.addresses.map(address => if address == move.from {
      move.to
    } else {
      address
    }))

    addresses = if stage is :switched | :restored { moved } else { original.addresses }
    @expected[host] = Answer { ttl, addresses }
    if stage == :switched {
      expect not @is_out_there((name, answer) => name == host and answer.ttl > ttl)
      @switched_records += 1
    }
  }
}

fn World.is_needed(self, address: Str) -> Bool {
  @expected.any((_, answer) => answer.addresses.has(address))
    or @is_out_there((_, answer) => answer.addresses.has(address))
    or @moves.any(move => move.to == address and move.stage is :planned | :shortened)
}

fn World.is_declared_free(self, address: Str) -> Bool {
  retirement.standing(@state, ip(address), @now()) == :free
}

fn World.take_random_step(edit self, edit rng: Rng) {
  (first, second) = (pick(edit rng, machines), pick(edit rng, machines))
  match rng.below(16) {
    0..=1 => {
      addresses: List<Text> = [first, second]
      @edit_record(pick(edit rng, hosts), rng.below(7) * 10, addresses[..rng.below(3)])
    }
    2 => @upload(first, second)
    3..=7 => @advance(wants_cancel: rng.below(12) == 0)
    8 => @exported = @export_now()
    9 => @load()
    10 => @confirm()
    11 => @publish()
    else => @seconds += rng.below(25)
  }
}

test "nothing is switched or freed early, and no edit is lost" {
  set_time_limit(120s)
  var switched_records = 0
  for seed in 0..150 {
    var world = World(), rng = random.new(seed)
    for _ in 0..400 {
      world.take_random_step(edit rng)
      expect world.export_now().zone == world.expected
      for address in machines {
        expect not (world.is_declared_free(address) and world.is_needed(address))
      }
    }

    // Nor is an address held for ever.
    world.publish()
    world.seconds += 60
    for address in machines {
      expect world.is_declared_free(address) != world.is_needed(address)
    }

    switched_records += world.switched_records
  }

  expect switched_records >= 200  // so that the runs are known to get that far
}
