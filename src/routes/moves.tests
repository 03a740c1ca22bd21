import time
import server/scenarios
import ../scenes {
  add_customer, add_operator, administrator, path_of, plan, publish, status_of, with_server,
}

with scenarios

fn column(list: scenarios.Reply, field: Str) -> List<Text> {
  List.filled_by(list.int_at("items.size"), i => list.text_at("items.{i}.{field}"))
}

test "an upload finds each record that points to an old address, and changes none" {
  with_server(() => {
    otto = add_operator(administrator(), "otto")
    lines = [
      "ann.de 3600 A 192.0.2.1,192.0.2.9",
      "ann.de 60 TXT v=spf1 ip4:192.0.2.1 -all",
      "other.ann.de 3600 A 192.0.2.10",
    ]
    ann = add_customer(otto, "ann", lines)
    move = plan(otto)
    expect otto.get(move).int_at("records") == 2
    expect otto.get("/moves").text_at("items.0.stage") == "planned"

    steps = otto.get("{move}/records")
    expect steps.json_at("items.0.new_values") == `["198.51.100.1","192.0.2.9"]`
    expect steps.int_at("items.0.short_ttl") == 300
    expect steps.json_at("items.1.new_values") == `["v=spf1 ip4:198.51.100.1 -all"]`
    expect steps.int_at("items.1.short_ttl") == 60
    expect otto.get("{move}/addresses").text_at("items.0.from.status") == "in_use"
    expect scenes.shown(ann).join("\n") == lines.join("\n")
    expect ann.get(move).status() == 403
  })
}

test "moves are listed in pages, with the latest first" {
  with_server(() => {
    ada = administrator()
    ids = [1, 2, 3].map(n => scenes.upload(ada, [("192.0.2.{n}", "198.51.100.1")]).text_at("id"))
    first = ada.get("/moves?limit=2")
    expect column(first, "id") == [ids[2], ids[1]]
    second = ada.get("/moves?limit=2&from={first.text_at("next")}")
    expect column(second, "id") == [ids[0]] and second.json_at("next") == "null"
    for limit in [0, 1_001] {
      reply = ada.get("/moves?limit={limit}")
      expect reply.status() == 400 and reply.text_at("field") == "limit"
    }
  })
}

test "changes that are ambiguous or mix IPv4 with IPv6 are refused" {
  with_server(() => {
    ada = administrator()
    for second in [
      ("::ffff:192.0.2.1", "198.51.100.2"),
      ("192.0.2.2", "192.0.2.1"),
      ("192.0.2.2", "192.0.2.2"),
      ("192.0.2.2", "2001:db8::1"),
    ] {
      reply = scenes.upload(ada, [("192.0.2.1", "198.51.100.1"), second])
      expect reply.status() == 400 and reply.text_at("field") == "changes[1]"
    }

    expect ada.post("/moves", `{"changes":[]}`).status() == 400
  })
}

test "a record is held by one move at a time" {
  with_server(() => {
    ada = administrator()
    _ = add_customer(ada, "ann", ["a.ann.de 60 A 192.0.2.2", "ann.de 60 A 192.0.2.1,192.0.2.2"])
    first = plan(ada)
    second = scenes.upload(ada, [("192.0.2.2", "198.51.100.2")])
    expect second.status() == 409 and first == "/moves/{second.text_at("move")}"
    expect scenarios.stored_rows("steps").size == 1
  })
}

test "an upload follows aliases from one customer's domain into another's" {
  with_server(() => {
    ada = administrator()
    _ = add_customer(ada, "ann", [
      "ann.de 60 A 192.0.2.1",
      "www.ann.de 60 CNAME ann.de",
      "spf.ann.de 60 TXT v=spf1 ip4:192.0.2.1",
    ])
    _ = add_customer(ada, "bo", ["bo.de 60 MX 10 www.ann.de", "x.bo.de 60 MX 10 spf.ann.de"])
    aliases = ada.get("{plan(ada)}/aliases")
    expect aliases.int_at("items.size") == 2
    expect aliases.text_at("items.0.name") == "www.ann.de"
    expect aliases.text_at("items.1.name") == "bo.de"
    expect aliases.text_at("items.1.target") == "www.ann.de"
  })
}

test "an upload's reply has the earliest switch and retirement" {
  with_server(() => {
    ada = administrator()
    _ = add_customer(ada, "ann", ["ann.de 3600 A 192.0.2.1"])
    reply = scenes.upload(ada, [("192.0.2.1", "198.51.100.1")])
    uploaded_at = time.parse(reply.text_at("uploaded_at")) else panic("it isn't a time")
    expect reply.text_at("earliest_switch") == "{uploaded_at + 1h}"
    expect reply.text_at("earliest_retirement") == "{uploaded_at + 1h + 5m}"
  })
}

test "a move that's too large is refused with its ten largest domains, and ties go by name" {
  set_time_limit(120s)
  with_server(() => {
    ada = administrator()
    (_, id) = scenes.sign_up("ann")

    // Each record has both old addresses, and counts once.
    policy = "v=spf1 ip4:192.0.2.1 ip4:192.0.2.2 {"a".repeat(7_900)}"
    for number in 0..12 {
      name = "d{number}.de"
      lines = List.filled_by(if number == 9 { 30 } else { 21 }, i => "{i}.{name} 60 TXT {policy}")
      expect scenes.register(ada, name, id, lines).status() == 201
    }

    // It crosses this move too, but its size comes first.
    expect scenes.upload(ada, [("192.0.2.3", "192.0.2.1")]).status() == 201
    reply = scenes.upload(ada, [("192.0.2.1", "198.51.100.1"), ("192.0.2.2", "198.51.100.2")])
    expect reply.status() == 422 and reply.text_at("error") == "move_too_large"
    expect reply.int_at("largest.size") == 10
    for i, number in [9, 0, 1, 10, 11, 2, 3, 4, 5, 6] {
      expect reply.text_at("largest.{i}.domain") == "d{number}.de"
      expect reply.int_at("largest.{i}.records") == if number == 9 { 30 } else { 21 }
    }
  })
}

test "a domain that makes a move too large is left out, and moved afterward" {
  set_time_limit(5m)
  with_server(() => {
    ada = administrator()
    lines = List.filled_by(10_000, i => "{i}.bob.de 300 A 192.0.2.1")
    bob = add_customer(ada, "bob", lines)
    _ = add_customer(ada, "ann", ["ann.de 300 A 192.0.2.1"])
    publish(ada)
    refused = scenes.upload(ada, [("192.0.2.1", "198.51.100.1")])
    expect refused.status() == 422 and refused.text_at("error") == "move_too_large"
    expect refused.json_at("largest")
      == `[{"domain":"bob.de","records":10000},{"domain":"ann.de","records":1}]`

    first = scenes.upload(ada, leave_out: ["BOB.de.", "bob.de"])
    expect first.status() == 201 and first.int_at("records") == 1
    expect first.json_at("left_out") == `["bob.de"]`
    expect first.json_at("earliest_retirement") == "null"
    for action in ["shorten", "switch", "restore"] {
      expect ada.post("{path_of(first)}/{action}", "").status() == 200
      publish(ada)
    }

    expect bob.get("/domains").int_at("items.0.serial") == 10_001
    expect status_of(ada, "192.0.2.1") == "in_use"
    second = scenes.upload(ada, [("192.0.2.1", "198.51.100.1")])
    expect second.status() == 201 and second.int_at("records") == 10_000
    expect second.json_at("left_out") == "[]"
  })
}

test "aliases are followed through a left-out domain, and one that's inside it is moved" {
  with_server(() => {
    ada = administrator()
    _ = add_customer(ada, "ann", ["ann.de 300 A 192.0.2.1", "www.ann.de 300 CNAME via.bob.de"])
    _ = add_customer(ada, "bob", ["bob.de 86400 A 192.0.2.1", "via.bob.de 300 CNAME ann.de"])
    _ = scenes.register(ada, "in.bob.de", scenes.sign_up("ina").1, ["in.bob.de 300 A 192.0.2.1"])
    publish(ada)
    for unknown in ["none.de", "via.bob.de", "not a name", ""] {
      refused = scenes.upload(ada, leave_out: ["bob.de", unknown])
      expect refused.status() == 400 and refused.text_at("field") == "leave_out[1]"
    }

    expect ada.get("/moves").int_at("items.size") == 0
    move = path_of(scenes.upload(ada, leave_out: ["bob.de"]))
    expect column(ada.get("{move}/records"), "name") == ["ann.de", "in.bob.de"]
    expect column(ada.get("{move}/aliases"), "name") == ["www.ann.de"]
    for action in ["shorten", "switch"] { expect ada.post("{move}/{action}", "").status() == 200 }
  })
}

test "up to 1,000 domains are left out, and they're shown in order" {
  with_server(() => {
    ada = administrator()
    for name in ["bob", "ann"] { _ = add_customer(ada, name, []) }
    names = List.filled<Text>(999, "bob.de") + ["ann.de"]
    expect ada.get(path_of(scenes.upload(ada, leave_out: names))).json_at("left_out")
      == `["ann.de","bob.de"]`
    expect scenes.upload(ada, leave_out: names + ["ann.de"]).status() == 400
  })
}

type Obstacle = many_records | many_bytes | unfinished_move | long_lifetime | deleted_record

// Adds bob.de, which gets a move from 192.0.2.1 refused or delayed.
fn add_obstacle(ada: scenarios.TestClient, obstacle: Obstacle) {
  policy = "v=spf1 ip4:192.0.2.1 {"a".repeat(7_900)}"
  lines: List<Text> = match obstacle {
    :many_records => List.filled_by(10_000, i => "{i}.bob.de 300 A 192.0.2.1")
    :many_bytes => List.filled_by(100, i => "{i}.bob.de 300 TXT {policy}")
    :unfinished_move => ["bob.de 300 A 192.0.2.1,192.0.2.2"]
    :long_lifetime | :deleted_record => ["bob.de 86400 A 192.0.2.1"]
  }

  bob = add_customer(ada, "bob", lines)
  _ = scenes.put(bob, "www.bob.de 300 CNAME ann.de")
  if obstacle == :unfinished_move { _ = scenes.upload(ada, [("192.0.2.2", "198.51.100.2")]) }
  if obstacle == :deleted_record { _ = bob.delete("/domains/bob.de/records/bob.de/A") }
}

test "whatever a customer does to hold up a move, it goes ahead once their domain is left out" {
  set_time_limit(5m)
  (obstacle, is_left_out) = (each(Obstacle.all), each(false, true))
  with_server(() => {
    ada = administrator()
    policy = "v=spf1 ip4:192.0.2.1 {"a".repeat(7_900)}"
    for name in ["ann", "cy"] {
      var lines = List.filled_by(100, i => "{i}.{name}.de 300 TXT {policy}")
      lines.push("{name}.de 300 A 192.0.2.1")
      _ = add_customer(ada, name, lines)
    }

    add_obstacle(ada, obstacle)
    reply = scenes.upload(ada, leave_out: if is_left_out { ["bob.de"] } else { [] })
    goes_ahead = reply.status() == 201
      and ada.post("{path_of(reply)}/shorten", "").status() == 200
      and ada.post("{path_of(reply)}/switch", "").status() == 200
    expect goes_ahead == is_left_out
    if is_left_out {
      expect (reply.int_at("records"), reply.int_at("aliases")) == (202, 0)
    }
  })
}
