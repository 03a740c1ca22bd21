import server/scenarios { Reply, TestClient, kill, move_clock, start }
import ../move_scenes { Scene, counts, refusal, serial_of, uploaded }
import ../scenes { add_customer, add_operator, administrator, publish, with_server }

with scenarios

data Customers { host: TestClient, ann: TestClient }

fn Customers.new(more_for_ann: List<Str> = []) -> Customers {
  ada = administrator()
  lines: List<Str> = ["a.ann.de 600 A 192.0.2.1", "b.ann.de 30 A 192.0.2.1"]
  Customers {
    host: add_customer(ada, "host", ["web.host.de 86400 A 192.0.2.1"]),
    ann: add_customer(ada, "ann", lines + more_for_ann),
  }
}

fn Customers.shown(self) -> List<Text> { scenes.shown(@host) + scenes.shown(@ann) }

fn Customers.serials(self) -> (Int, Int) { (serial_of(@host), serial_of(@ann)) }

fn with_lifetimes(web: Int, a: Int, b: Int, address: Str = "192.0.2.1") -> List<Text> {
  ["web.host.de {web} A {address}", "a.ann.de {a} A {address}", "b.ann.de {b} A {address}"]
}

// This publishes nothing.
fn Scene.lower_as(self, caller: TestClient, short_ttl: Int) -> Reply {
  caller.put("{@path}/short-ttl", json.object().put("short_ttl", short_ttl).finish())
}

fn Scene.lower(self, short_ttl: Int) -> Reply {
  reply = @lower_as(@ada, short_ttl)
  publish(@ada)
  reply
}

test "a shortened move's records get the lower lifetime, and the time that it has waited counts" {
  with_server(() => {
    customers = Customers()
    scene = uploaded(short_ttl: 3_600).shortened()
    (before, (host, ann)) = (scene.show(), customers.serials())
    expect scene.forecast(before) == (86_400, 90_000)

    scene.wait_until(1_000)
    reply = scene.lower_as(scene.ada, 60)
    expect reply.status() == 200 and reply.text_at("stage") == "shortened"
    expect counts(reply, ["short_ttl", "records", "skipped"]) == [60, 3, 0]
    expect reply.text_at("earliest_switch") == before.text_at("earliest_switch")
    expect scene.forecast(reply) == (86_400, 86_460)

    zones = scene.ada.get("/zones")
    expect [0, 1].map(i => zones.text_at("items.{i}.domain")) == ["ann.de", "host.de"]
    expect counts(zones, ["items.0.serial", "items.1.serial"]) == [ann + 1, host + 1]
    expect zones.text_at("items.1.zone_file").contains("web.host.de. 60 IN A 192.0.2.1")
    publish(scene.ada)
    expect customers.shown() == with_lifetimes(60, 60, 30)

    // A customer's list is in reverse, so b comes first there.
    fields = ["items.0.ttl", "items.0.short_ttl", "items.1.ttl", "items.1.short_ttl"]
    expect counts(customers.ann.get("/domains/ann.de/changes"), fields) == [30, 30, 600, 60]
    expect counts(scene.ada.get("{scene.path}/records"), fields) == [600, 60, 30, 30]

    scene.wait_until(86_401)
    expect scene.commit("switch") == "switched"
    expect customers.shown() == with_lifetimes(60, 60, 30, "198.51.100.1")
    move_clock(61s)
    expect scenes.status_of(scene.ada, "192.0.2.1") == "free"
    expect scene.commit("restore") == "restored"
    expect customers.shown() == with_lifetimes(86_400, 600, 30, "198.51.100.1")
  })
}

test "it may be lowered again and again, and a cancel still puts the first lifetimes back" {
  with_server(() => {
    customers = Customers()
    scene = uploaded(short_ttl: 3_600).shortened()
    (host, ann) = customers.serials()
    for second in [1_000, 2_000] {
      scene.wait_until(second)
      expect scene.lower(900).status() == 200
      expect customers.serials() == (host + 1, ann)
    }

    scene.wait_until(3_000)
    expect scene.lower(0).status() == 200
    expect customers.serials() == (host + 2, ann + 2)

    kill()
    start([])
    expect scene.show().int_at("short_ttl") == 0
    expect scene.forecast(scene.show()) == (86_400, 86_400)
    expect scene.commit("cancel") == "canceled"
    expect customers.shown() == with_lifetimes(86_400, 600, 30)
    expect refusal(scene.lower(0)) == "409 wrong_stage"
  })
}

test "an operator lowers it only in a planned move, where no record is written" {
  with_server(() => {
    customers = Customers()
    scene = uploaded(short_ttl: 3_600)
    (otto, serials) = (add_operator(scene.ada, "otto"), customers.serials())
    expect scene.lower_as(customers.ann, 60).status() == 403
    reply = scene.lower_as(otto, 60)
    expect reply.status() == 200 and reply.text_at("stage") == "planned"
    expect reply.int_at("short_ttl") == 60 and customers.serials() == serials

    expect scene.commit("shorten") == "shortened"
    expect customers.shown() == with_lifetimes(60, 60, 30)
    for short_ttl in [10, 60, 61] { expect scene.lower_as(otto, short_ttl).status() == 403 }
    expect scene.commit("cancel") == "canceled"
    expect scene.lower_as(otto, 10).status() == 403
  })
}

test "a bad value, an unknown move and a switched one are refused, and nothing changes" {
  with_server(() => {
    customers = Customers()
    scene = uploaded(short_ttl: 3_600).shortened()
    serials = customers.serials()
    scene.wait_until(1_000)
    values = ["3601", "-1", `"soon"`, `"60"`, "1.5", "null", "99999999999999999999"]
    for body in values.map(value => "\{\"short_ttl\":{value}}") + [`{}`, ""] {
      reply = scene.ada.put("{scene.path}/short-ttl", body)
      expect reply.status() == 400 and reply.text_at("field") == "short_ttl"
    }

    expect scene.ada.put("/moves/none/short-ttl", `{"short_ttl":60}`).status() == 404
    expect scene.show().int_at("short_ttl") == 3_600 and customers.serials() == serials

    scene.wait_until(86_401)
    for (action, stage) in [("switch", "switched"), ("restore", "restored")] {
      expect scene.commit(action) == stage
      for short_ttl in [60, 3_600, 3_601] {
        expect refusal(scene.lower(short_ttl)) == "409 wrong_stage"
      }
    }
  })
}

test "it writes no alias, left-out domain or straggler, and a later catch-up uses the new value" {
  with_server(() => {
    customers = Customers(["www.ann.de 7200 CNAME web.host.de"])
    bob = add_customer(administrator(), "bob", ["bob.de 7200 A 192.0.2.1"])
    scene = uploaded(leave_out: ["bob.de"], short_ttl: 3_600).shortened()
    scene.wait_until(500)
    others: List<Text> = ["shop.ann.de 300 A 192.0.2.1", "www.ann.de 7200 CNAME web.host.de."]
    scene.save(customers.ann, others[..1])

    scene.wait_until(1_000)
    expect counts(scene.lower(60), ["records", "aliases"]) == [3, 1]
    expect customers.shown() == with_lifetimes(60, 60, 30) + others
    expect scenes.shown(bob) == ["bob.de 7200 A 192.0.2.1"]

    scene.wait_until(2_000)
    expect scene.catch_up().int_at("taken") == 1
    expect customers.shown().has("shop.ann.de 60 A 192.0.2.1")
    expect scene.commit("cancel") == "canceled"
    expect customers.shown() == with_lifetimes(86_400, 600, 30) + others
  })
}

test "an edited or deleted record stays skipped, and no alias or warning is found afresh" {
  with_server(() => {
    customers = Customers(["ann.de 60 TXT v=spf1 ip4:192.0.2.0/24"])
    scene = uploaded(short_ttl: 3_600).shortened()
    saved: List<Text> = ["a.ann.de 600 A 192.0.2.1", "www.ann.de 600 CNAME web.host.de."]
    scene.save(customers.ann, saved)
    scene.delete(customers.ann, "b.ann.de", "A")
    scene.delete(customers.ann, "ann.de", "TXT")
    (host, ann) = customers.serials()

    expect counts(scene.lower(10), ["records", "skipped", "aliases", "warnings"]) == [3, 2, 0, 1]
    expect customers.serials() == (host + 1, ann)
    expect scene.commit("cancel") == "canceled"
    expect scenes.shown(customers.ann) == saved
  })
}

test "the switch is delayed only if the earlier short lifetime would outlast it" {
  with_server(() => {
    _ = Customers()
    scene = uploaded(short_ttl: 3_600).shortened()
    (lowered_at, switch_at) = each((82_799, 86_400), (85_800, 89_400), (100_000, 103_600))
    scene.wait_until(lowered_at)
    expect scene.forecast(scene.lower(60)) == (switch_at, switch_at + 60)
    scene.wait_until(switch_at - 1)
    expect scene.commit("switch") == "too_early"
    scene.wait_until(switch_at + 1)
    expect scene.commit("switch") == "switched"
  })
}

test "the earlier short lifetime runs out only once the lower one is published" {
  with_server(() => {
    _ = Customers()
    scene = uploaded(short_ttl: 3_600).shortened()
    expect scene.forecast(scene.lower_as(scene.ada, 60)) == (86_400, 86_460)
    scene.wait_until(90_000)
    expect scene.commit("switch") == "too_early"  // This publishes it at last.
    expect scene.forecast(scene.show()) == (93_600, 93_660)
  })
}

test "an A record that was deleted before the upload is waited for if it's over the new value" {
  with_server(() => {
    ann = add_customer(administrator(), "ann", [
      "*.ann.de 3000 A 192.0.2.1",
      "b.ann.de 30 A 192.0.2.1",
    ])

    expect ann.delete("/domains/ann.de/records/*.ann.de/A").status() == 204
    scene = uploaded(short_ttl: 3_600).shortened()
    expect scene.forecast(scene.lower(3_000)) == (0, 3_000)
    expect scene.forecast(scene.lower(2_999)) == (3_000, 3_030)
    expect scene.commit("switch") == "too_early"
  })
}

test "a shorten and four lowerings leave a customer all of their 50,000, and are still waited for" {
  set_time_limit(5m)
  with_server(() => {
    pool = "pool.ann.de 86400 A " + List.filled_by(100, i => "203.0.113.{i + 1}").join(",")
    lines = List.filled_by(10_000, i => "h{i + 1}.ann.de 86400 A 192.0.2.1") + [pool]
    ann = add_customer(administrator(), "ann", lines)
    scene = uploaded(short_ttl: 3_600).shortened()
    for short_ttl in [1800, 900, 600, 300] { expect scene.lower(short_ttl).status() == 200 }

    // These are published together, since each export of this zone is slow.
    for _ in 0..500 { expect scenes.put(ann, pool).status() == 200 }
    publish(scene.ada)
    expect refusal(scenes.put(ann, pool)) == "409 too_many_edits"
    expect scene.seconds_at(scene.show(), "earliest_switch") == 86_400
    expect scene.commit("switch") == "too_early"
  })
}
