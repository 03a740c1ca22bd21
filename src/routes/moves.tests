import time
import server/scenarios
import ../scenes { add_customer, add_operator, administrator, plan, with_server }

with scenarios

test "an upload finds each record that points to an old address, and changes none" {
  with_server(() => {
    otto = add_operator(administrator(), "otto")
    lines = [
      "ann.de 3600 A 192.0.2.1,192.0.2.9",
      "ann.de 60 TXT v=spf1 ip4:192.0.2.1 -all",
      "other.ann.de 3600 A 192.0.2.10",
    ]
    ann = add_customer(otto, "ann", lines)
    move = plan(otto)
    expect otto.get(move).int_at("records") == 2
    expect otto.get("/moves").text_at("items.0.stage") == "planned"

    steps = otto.get("{move}/records")
    expect steps.json_at("items.0.new_values") == `["198.51.100.1","192.0.2.9"]`
    expect steps.int_at("items.0.short_ttl") == 300
    expect steps.json_at("items.1.new_values") == `["v=spf1 ip4:198.51.100.1 -all"]`
    expect steps.int_at("items.1.short_ttl") == 60
    expect otto.get("{move}/addresses").text_at("items.0.from.status") == "in_use"
    expect scenes.shown(ann).join("\n") == lines.join("\n")
    expect ann.get(move).status() == 403
  })
}

test "changes that are ambiguous or mix IPv4 with IPv6 are refused" {
  with_server(() => {
    ada = administrator()
    for second in [
      ("::ffff:192.0.2.1", "198.51.100.2"),
      ("192.0.2.2", "192.0.2.1"),
      ("192.0.2.2", "192.0.2.2"),
      ("192.0.2.2", "2001:db8::1"),
    ] {
      reply = scenes.upload(ada, [("192.0.2.1", "198.51.100.1"), second])
      expect reply.status() == 400 and reply.text_at("field") == "changes[1]"
    }

    expect ada.post("/moves", `{"changes":[]}`).status() == 400
  })
}

test "a record is in one open move at a time" {
  with_server(() => {
    ada = administrator()
    _ = add_customer(ada, "ann", ["a.ann.de 60 A 192.0.2.2", "ann.de 60 A 192.0.2.1,192.0.2.2"])
    first = plan(ada)
    second = scenes.upload(ada, [("192.0.2.2", "198.51.100.2")])
    expect second.status() == 409 and first == "/moves/{second.text_at("move")}"
    expect scenarios.stored_rows("steps").size == 1
  })
}

test "an upload follows aliases from one customer's domain into another's" {
  with_server(() => {
    ada = administrator()
    _ = add_customer(ada, "ann", [
      "ann.de 60 A 192.0.2.1",
      "www.ann.de 60 CNAME ann.de",
      "spf.ann.de 60 TXT v=spf1 ip4:192.0.2.1",
    ])
    _ = add_customer(ada, "bo", ["bo.de 60 MX 10 www.ann.de", "x.bo.de 60 MX 10 spf.ann.de"])
    aliases = ada.get("{plan(ada)}/aliases")
    expect aliases.int_at("items.size") == 2
    expect aliases.text_at("items.0.name") == "www.ann.de"
    expect aliases.text_at("items.1.name") == "bo.de"
    expect aliases.text_at("items.1.target") == "www.ann.de"
  })
}

test "an upload's reply has the earliest switch and retirement" {
  with_server(() => {
    ada = administrator()
    _ = add_customer(ada, "ann", ["ann.de 3600 A 192.0.2.1"])
    reply = scenes.upload(ada, [("192.0.2.1", "198.51.100.1")])
    uploaded_at = time.parse(reply.text_at("uploaded_at")) else panic("it isn't a time")
    expect reply.text_at("earliest_switch") == "{uploaded_at + 1h}"
    expect reply.text_at("earliest_retirement") == "{uploaded_at + 1h + 5m}"
  })
}

test "a move that's too large is refused with its ten largest domains, and ties go by name" {
  set_time_limit(120s)
  with_server(() => {
    ada = administrator()
    (_, id) = scenes.sign_up("ann")

    // Each record has both old addresses, and counts once.
    policy = "v=spf1 ip4:192.0.2.1 ip4:192.0.2.2 {"a".repeat(7_900)}"
    for number in 0..12 {
      name = "d{number}.de"
      lines = List.filled_by(if number == 9 { 30 } else { 21 }, i => "{i}.{name} 60 TXT {policy}")
      expect scenes.register(ada, name, id, lines).status() == 201
    }

    reply = scenes.upload(ada, [("192.0.2.1", "198.51.100.1"), ("192.0.2.2", "198.51.100.2")])
    expect reply.status() == 422 and reply.text_at("error") == "move_too_large"
    expect reply.int_at("largest.size") == 10
    for i, number in [9, 0, 1, 10, 11, 2, 3, 4, 5, 6] {
      expect reply.text_at("largest.{i}.domain") == "d{number}.de"
      expect reply.int_at("largest.{i}.records") == if number == 9 { 30 } else { 21 }
    }
  })
}
