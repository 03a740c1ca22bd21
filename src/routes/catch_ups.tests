import json
import time
import server/scenarios { Reply, TestClient, kill, move_clock, start }
import ../move_scenes { Scene, counts, refusal, serial_of }
import ../scenes { add_customer, add_operator, administrator, path_of, shown, with_server }

with scenarios

// A move from 192.0.2.1 that holds web.host.de, whose lifetime is a day.
fn website_move(leave_out: List<Text> = []) -> Scene {
  _ = customer("host", ["web.host.de 86400 A 192.0.2.1"])
  move_scenes.uploaded(leave_out)
}

fn customer(name: Str, lines: [Text] = []) -> TestClient {
  add_customer(administrator(), name, lines)
}

fn Scene.catch_up_by(self, seconds: Int) -> Reply {
  @catch_up(json.object().put("switch_by", @began + 1s * seconds).finish())
}

// Each domain's name, count and `ready_at`.
fn Scene.stragglers(self) -> List<(Text, Int, Int?)> {
  list = @ada.get("{@path}/stragglers")
  List.filled_by(list.int_at("items.size"), i => {
    ready_at = @seconds_at(list, "items.{i}.ready_at")
    (list.text_at("items.{i}.domain"), list.int_at("items.{i}.records"), ready_at)
  })
}

test "stragglers are skipped or unlisted records, and each domain's are listed in pages" {
  with_server(() => {
    bob = customer("bob", ["a.bob.de 60 A 192.0.2.1", "b.bob.de 60 A 192.0.2.1"])
    (ann, cy, dan) = (customer("ann"), customer("cy"), customer("dan"))
    scene = website_move(leave_out: ["dan.de"]).shortened()
    expect scene.stragglers() == []

    scene.save(bob, ["a.bob.de 60 A 192.0.2.1"])
    scene.save(ann, ["ann.de 60 A 203.0.113.1", "ann.de 60 TXT v=spf1 ip4:192.0.2.0/24"])
    scene.save(cy, ["cy.de 100000 A 192.0.2.1", "cy.de 60 TXT v=spf1 ip4:192.0.2.1"])
    scene.save(dan, ["dan.de 60 A 192.0.2.1"])
    expect scene.stragglers() == [("bob.de", 1, 86_400), ("cy.de", 2, 100_000)]

    first = scene.ada.get("{scene.path}/stragglers?limit=1")
    expect first.int_at("items.size") == 1 and first.json_at("items.0.held_by") == "null"
    second = scene.ada.get("{scene.path}/stragglers?limit=1&from={first.text_at("next")}")
    expect second.text_at("items.0.domain") == "cy.de" and second.json_at("next") == "null"

    expect bob.get("{scene.path}/stragglers").status() == 403
    expect add_operator(scene.ada, "otto").get("{scene.path}/stragglers").status() == 200
    expect scene.ada.get("/moves/none/stragglers").status() == 404
    scene.wait_until(86_401)
    expect scene.commit("switch") == "switched"
    expect scene.stragglers() == []
  })
}

test "a domain is blocked by the earliest unfinished move that holds one of its stragglers" {
  with_server(() => {
    ann = customer("ann")
    scene = website_move().shortened()
    scene.save(ann, ["a.ann.de 60 A 192.0.2.1,192.0.2.3", "b.ann.de 60 A 192.0.2.1,192.0.2.2"])
    others = [2, 3].map(n => path_of(scenes.upload(scene.ada, [("192.0.2.{n}", "198.51.100.{n}")])))
    for path in others {
      other = Scene { ..scene, path }
      for action in ["shorten", "switch", "restore"] {
        expect scene.stragglers() == [("ann.de", 2, none)]
        expect "/moves/{scene.ada.get("{scene.path}/stragglers").text_at("items.0.held_by")}"
          == path
        _ = other.commit(action)
      }
    }

    expect scene.stragglers() == [("ann.de", 2, 86_400)]
  })
}

test "an edited policy is taken, and moved with all that its customer saved" {
  with_server(() => {
    ann = customer("ann", ["ann.de 3600 TXT v=spf1 ip4:192.0.2.1 -all"])
    scene = website_move().shortened()
    scene.wait_until(1_000)
    scene.save(ann, ["ann.de 7200 TXT v=spf1 ip4:192.0.2.1 -all,verify=abc"])
    expect scene.show().int_at("skipped") == 1
    expect scene.show().json_at("earliest_retirement") == "null"
    expect scene.stragglers() == [("ann.de", 1, 86_400)]

    reply = scene.catch_up()
    expect counts(reply, ["taken", "records", "skipped"]) == [1, 2, 0]
    expect scene.seconds_at(reply, "earliest_switch") == 86_400
    expect scene.seconds_at(reply, "earliest_retirement") == 86_700
    expect shown(ann) == ["ann.de 300 TXT v=spf1 ip4:192.0.2.1 -all,verify=abc"]
    changes = ann.get("/domains/ann.de/changes")
    expect counts(changes, ["items.size", "items.0.ttl"]) == [1, 7_200]
    expect changes.json_at("items.0.skipped") == "false"

    serials = scene.ada.get("/domains").body
    expect scene.catch_up().int_at("taken") == 0
    expect scene.ada.get("/domains").body == serials

    scene.wait_until(86_401)
    expect scene.commit("switch") == "switched" and scene.commit("restore") == "restored"
    expect shown(ann) == ["ann.de 7200 TXT v=spf1 ip4:198.51.100.1 -all,verify=abc"]
    move_clock(300s)
    expect scenes.status_of(scene.ada, "192.0.2.1") == "free"
  })
}

test "a domain that would delay the switch is taken only if it's ready by switch_by" {
  with_server(() => {
    (ann, bob) = (customer("ann"), customer("bob"))
    scene = website_move().shortened()
    scene.wait_until(80_000)
    scene.save(ann, ["shop.ann.de 86400 A 192.0.2.1", "blog.ann.de 60 A 192.0.2.1"])
    scene.save(bob, ["bob.de 3600 A 192.0.2.1"])
    expect scene.stragglers() == [("ann.de", 2, 166_400), ("bob.de", 1, 86_400)]

    serial = serial_of(ann)
    expect scene.catch_up().int_at("taken") == 1
    expect scene.catch_up_by(166_000).int_at("taken") == 0
    expect serial_of(ann) == serial
    reply = scene.catch_up_by(166_500)
    expect reply.int_at("taken") == 2 and scene.seconds_at(reply, "earliest_switch") == 166_400
    expect shown(ann) == ["blog.ann.de 60 A 192.0.2.1", "shop.ann.de 300 A 192.0.2.1"]

    kill()
    start([])
    scene.wait_until(166_399)
    expect scene.commit("switch") == "too_early"
    scene.wait_until(166_401)
    expect scene.commit("switch") == "switched"
  })
}

// Ann has replaced a wildcard, whose lifetime is two days, with shop.ann.de.
fn with_deleted_wildcard(ann: TestClient) -> Scene {
  scene = website_move().shortened()
  scene.wait_until(1_000)
  scene.save(ann, ["*.ann.de 172800 A 192.0.2.1"])
  scene.wait_until(2_000)
  scene.delete(ann, "*.ann.de", "A")
  scene.save(ann, ["shop.ann.de 300 A 192.0.2.1"])
  scene
}

test "a taken domain's replaced address records are waited for, and a new edit is skipped" {
  with_server(() => {
    ann = customer("ann")
    scene = with_deleted_wildcard(ann)
    expect scene.seconds_at(scene.show(), "earliest_switch") == 86_400
    expect scene.stragglers() == [("ann.de", 1, 174_800)]
    expect scene.catch_up().int_at("taken") == 0
    reply = scene.catch_up_by(200_000)
    expect reply.int_at("taken") == 1 and scene.seconds_at(reply, "earliest_switch") == 174_800

    scene.save(ann, ["shop.ann.de 2592000 A 192.0.2.1"])
    expect scene.show().int_at("skipped") == 1
    expect scene.seconds_at(scene.show(), "earliest_switch") == 174_800
    scene.wait_until(174_799)
    expect scene.commit("switch") == "too_early"
    scene.wait_until(174_801)
    expect scene.commit("switch") == "switched"
    expect shown(ann) == ["shop.ann.de 2592000 A 192.0.2.1"]
  })
}

test "a listed ready_at is just late enough as switch_by" {
  with_server(() => {
    scene = with_deleted_wildcard(customer("ann"))
    listed = scene.ada.get("{scene.path}/stragglers").text_at("items.0.ready_at")
    ready_at = time.parse(listed) else panic("it isn't a time")
    expect scene.catch_up("\{\"switch_by\":\"{ready_at - 1ms}\"}").int_at("taken") == 0
    reply = scene.catch_up("\{\"switch_by\":\"{listed}\"}")
    expect reply.int_at("taken") == 1 and reply.text_at("earliest_switch") == listed
  })
}

test "a record that's gone or has moved away stays skipped, and a cancel keeps every edit" {
  with_server(() => {
    ann = customer("ann", ["a", "b", "c"].map(host => "{host}.ann.de 3600 A 192.0.2.1"))
    scene = website_move().shortened()
    scene.delete(ann, "a.ann.de", "A")
    saved: List<Text> = ["b.ann.de 600 A 203.0.113.9", "c.ann.de 600 A 192.0.2.1,203.0.113.9"]
    scene.save(ann, saved)
    expect counts(scene.catch_up(), ["taken", "records", "skipped"]) == [1, 4, 2]
    expect shown(ann) == [saved[0], "c.ann.de 300 A 192.0.2.1,203.0.113.9"]

    expect scene.commit("cancel") == "canceled"
    expect shown(ann) == saved
    expect scene.show().int_at("skipped") == 2
    expect scene.stragglers() == []
    expect refusal(scene.catch_up()) == "409 wrong_stage"
  })
}

test "a blocked domain is taken once the other move ends, and a left-out one never is" {
  with_server(() => {
    (ann, bob) = (customer("ann"), customer("bob", ["bob.de 3600 A 192.0.2.1"]))
    serial = serial_of(bob)
    scene = website_move(leave_out: ["bob.de"]).shortened()
    scene.save(ann, ["x.ann.de 300 A 192.0.2.1,192.0.2.2", "y.ann.de 300 A 192.0.2.1"])
    second = scenes.upload(scene.ada, [("192.0.2.2", "198.51.100.2")])
    expect scene.stragglers() == [("ann.de", 2, none)]
    held_by = scene.ada.get("{scene.path}/stragglers").text_at("items.0.held_by")
    expect held_by == second.text_at("id")
    reply = scene.catch_up()
    expect reply.int_at("taken") == 0 and reply.json_at("earliest_retirement") == "null"

    expect scene.ada.post("{path_of(second)}/cancel", "").status() == 200
    expect scene.catch_up().int_at("taken") == 2
    expect refusal(scenes.upload(scene.ada, [("192.0.2.2", "198.51.100.2")])) == "409 overlap"
    expect serial_of(bob) == serial
  })
}

test "both fields may be left out, and a bad one is named" {
  with_server(() => {
    scene = website_move().shortened()
    for body in ["", `{}`, `{"switch_by":null}`] { expect scene.catch_up(body).status() == 200 }
    for value in [`"saturday"`, `""`, `1800000000`, `"2027-03-06"`] {
      reply = scene.catch_up("\{\"switch_by\":{value}}")
      expect reply.status() == 400 and reply.text_at("field") == "switch_by"
    }

    for value in [`"none.de"`, `"web.host.de"`, `""`, `7`] {
      reply = scene.catch_up("\{\"except\":[\"host.de\",{value}]}")
      expect reply.status() == 400 and reply.text_at("field") == "except[1]"
    }

    expect scene.ada.post("/moves/none/catch-up", `{}`).status() == 404
  })
}

test "a switch_by that has passed doesn't keep out what delays nothing" {
  with_server(() => {
    ann = customer("ann")
    scene = website_move().shortened()
    scene.save(ann, ["ann.de 3600 A 192.0.2.1"])
    expect scene.catch_up_by(-1).int_at("taken") == 1
  })
}

test "up to 1,000 of the longest names are excepted, for one call" {
  with_server(() => {
    scene = website_move().shortened()
    name = "{"a".repeat(63)}.".repeat(3) + "{"a".repeat(58)}.de"
    line = "{name} 60 A 192.0.2.1"
    expect scenes.register(scene.ada, name, scenes.sign_up("ann").1, [line]).status() == 201
    names = List.filled(1_000, name)
    expect scene.catch_up(json.object().put("except", names).finish()).int_at("taken") == 0
    expect scene.catch_up(json.object().put("except", names + [name]).finish()).status() == 400
    expect scene.catch_up().int_at("taken") == 1
  })
}

test "a catch-up that would make its move too large is refused, until a domain is excepted" {
  set_time_limit(5m)
  with_server(() => {
    ann = customer("ann")
    scene = website_move().shortened()
    bob = customer("bob", List.filled_by(9_999, i => "{i}.bob.de 3600 A 192.0.2.1"))
    scene.save(ann, ["ann.de 3600 A 192.0.2.1"])
    refused = scene.catch_up()
    expect refusal(refused) == "422 move_too_large"
    expect refused.json_at("largest")
      == `[{"domain":"bob.de","records":9999},{"domain":"ann.de","records":1}]`
    expect scene.show().int_at("records") == 1

    unknown = scene.catch_up(`{"except":["ann.de","none.de"]}`)
    expect unknown.status() == 400 and unknown.text_at("field") == "except[1]"
    reply = scene.catch_up(`{"except":["ANN.de."]}`)
    expect counts(reply, ["taken", "records"]) == [9_999, 10_000]
    expect reply.json_at("left_out") == "[]"
    expect scene.stragglers() == [("ann.de", 1, 86_400)]

    // A skipped record still counts, and counts once when it's taken again.
    scene.delete(bob, "0.bob.de", "A")
    expect scene.catch_up().json_at("largest") == `[{"domain":"ann.de","records":1}]`
    scene.save(bob, ["0.bob.de 60 A 192.0.2.1"])
    expect counts(scene.catch_up(`{"except":["ann.de"]}`), ["taken", "records"]) == [1, 10_000]
  })
}

test "an operator catches up a planned move, and each catch-up finds aliases and warnings afresh" {
  with_server(() => {
    ann = customer("ann")
    scene = website_move()
    otto = add_operator(scene.ada, "otto")
    scene.save(ann, [
      "shop.ann.de 3600 A 192.0.2.1",
      "www.ann.de 3600 CNAME shop.ann.de",
      "ann.de 3600 TXT v=spf1 ip4:192.0.2.0/24 -all",
    ])
    expect ann.get("{scene.path}/stragglers").status() == 403
    expect ann.post("{scene.path}/catch-up", `{}`).status() == 403

    serials = scene.ada.get("/domains").body
    reply = otto.post("{scene.path}/catch-up", `{}`)
    expect counts(reply, ["taken", "records", "aliases", "warnings"]) == [1, 2, 1, 1]
    expect reply.text_at("stage") == "planned"
    expect scene.ada.get("/domains").body == serials

    expect scene.commit("shorten") == "shortened"
    expect shown(ann).has("shop.ann.de 300 A 192.0.2.1")
    expect otto.post("{scene.path}/catch-up", `{}`).status() == 403
    scene.delete(ann, "www.ann.de", "CNAME")
    scene.delete(ann, "ann.de", "TXT")
    expect counts(scene.catch_up(), ["taken", "aliases", "warnings"]) == [0, 0, 0]

    scene.wait_until(86_401)
    expect scene.commit("switch") == "switched"
    expect refusal(scene.catch_up()) == "409 wrong_stage"
  })
}

test "an alias that a catch-up finds adds no wait" {
  with_server(() => {
    ann = customer("ann")
    scene = website_move().shortened()
    scene.save(ann, ["www.ann.de 172800 A 192.0.2.1"])
    scene.delete(ann, "www.ann.de", "A")
    scene.save(ann, ["www.ann.de 3600 CNAME web.host.de"])
    expect scene.stragglers() == []
    reply = scene.catch_up_by(500_000)
    expect counts(reply, ["taken", "aliases"]) == [0, 1]
    expect scene.seconds_at(reply, "earliest_switch") == 86_400
    scene.wait_until(86_401)
    expect scene.commit("switch") == "switched"
  })
}

test "an alias that a catch-up drops leaves its domain's wait" {
  with_server(() => {
    ann = customer("ann", ["old.ann.de 172800 A 192.0.2.1", "www.ann.de 60 CNAME web.host.de"])
    _ = ann.delete("/domains/ann.de/records/old.ann.de/A")
    scene = website_move().shortened()
    scene.delete(ann, "www.ann.de", "CNAME")
    reply = scene.catch_up()
    expect reply.int_at("aliases") == 0 and scene.seconds_at(reply, "earliest_switch") == 172_800
  })
}

test "aliases lead only to held records, and a left-out domain gets none and no warning" {
  with_server(() => {
    ann = customer("ann", [
      "ann.de 60 A 192.0.2.1",
      "a.ann.de 60 CNAME ann.de",
      "b.ann.de 60 CNAME ann.de",
    ])
    bob = customer("bob", ["bob.de 60 A 192.0.2.1"])
    scene = website_move(leave_out: ["bob.de"]).shortened()
    scene.save(bob, ["via.bob.de 60 CNAME web.host.de", "bob.de 60 TXT v=spf1 ip4:192.0.2.0/24"])
    scene.save(ann, [
      "ann.de 60 A 192.0.2.1",
      "b.ann.de 60 CNAME via.bob.de",
      "c.ann.de 60 CNAME bob.de",
    ])

    expect counts(scene.catch_up(`{"except":["ann.de"]}`), ["aliases", "warnings"]) == [1, 0]
    expect ann.get("/domains/ann.de/aliases").text_at("items.0.target") == "via.bob.de"
    expect counts(scene.catch_up(), ["aliases", "warnings"]) == [2, 0]
  })
}

test "a warning found afresh names the first uploaded change that its policy now fails" {
  with_server(() => {
    ada = administrator()
    ann = customer("ann", ["ann.de 60 TXT v=spf1 ip4:192.0.2.0/29"])
    changes = List.filled_by(12, i => ("192.0.2.{12 - i}", "198.51.100.1"))
    move = path_of(scenes.upload(ada, changes.map(((from, to)) => (from[..], to[..]))))
    expect ada.get("{move}/warnings").text_at("items.0.from") == "192.0.2.7"
    _ = scenes.put(ann, "ann.de 60 TXT v=spf1 ip4:192.0.2.0/30 ip4:192.0.2.8/30")
    expect ada.post("{move}/catch-up", `{}`).int_at("warnings") == 1
    expect ada.get("{move}/warnings").text_at("items.0.from") == "192.0.2.11"
  })
}

test "a policy that a catch-up doesn't take is judged as it's stored" {
  with_server(() => {
    ann = customer("ann", ["ann.de 3600 TXT v=spf1 ip4:192.0.2.0/24 -all"])
    scene = website_move().shortened()
    expect scene.show().int_at("warnings") == 1

    policy = "v=spf1 ip4:192.0.2.0/24 ip4:192.0.2.1 -all"
    scene.save(ann, ["ann.de 172800 TXT {policy}"])
    expect counts(scene.catch_up(), ["taken", "warnings"]) == [0, 1]
    expect scene.ada.get("{scene.path}/warnings").json_at("items")
      == `[{"domain":"ann.de","name":"ann.de","from":"192.0.2.1","to":"198.51.100.1"}]`
    expect counts(scene.catch_up_by(3 * 86_400), ["taken", "warnings"]) == [1, 0]

    scene.save(ann, ["ann.de 3600 TXT {policy}"])
    reply = scene.catch_up(`{"except":["ann.de"]}`)
    expect counts(reply, ["taken", "skipped", "warnings"]) == [0, 1, 1]
  })
}
