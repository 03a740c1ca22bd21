// Callers who act at the same time, and a server that fails while they do.
import tasks
import server/scenarios { TestClient, checkpoint, move_clock }
import ./scenes { add_customer, administrator, plan, publish, put, shown, with_server }

with scenarios

// Plans a move, and returns its path once it may be switched.
fn ready_to_switch(ada: TestClient) -> Text {
  move = plan(ada)
  _ = ada.post("{move}/shorten", "")
  publish(ada)
  move_clock(1h)
  move
}

test "when an edit races with two switches, the edit is kept and one switch succeeds" {
  with_server(() => {
    ada = administrator()
    ann = add_customer(ada, "ann", ["ann.de 3600 A 192.0.2.1"])
    move = ready_to_switch(ada)
    statuses = simulate(only: [], () => tasks.map_index(3, i => {
      reply = if i == 1 {
        put(ann, "ann.de 900 A 203.0.113.1")
      } else {
        ada.post("{move}/switch", "")
      }

      reply.status()
    }))

    expect statuses == [200, 200, 409] or statuses == [409, 200, 200]
    expect ada.post("{move}/restore", "").status() == 200
    expect shown(ann) == ["ann.de 900 A 203.0.113.1"]
  })
}

test "when two uploads race for a record, one gets it" {
  with_server(() => {
    ada = administrator()
    _ = add_customer(ada, "ann", ["ann.de 3600 A 192.0.2.1"])
    statuses = simulate(only: [], () => tasks.map_index(2, i => {
      scenes.upload(ada, [("192.0.2.1", "198.51.100.{i}")]).status()
    }))

    expect statuses.sorted() == [201, 409]
  })
}

test "when two uploads that cross each other race, one is refused" {
  with_server(() => {
    ada = administrator()
    statuses = simulate(only: [], () => tasks.map_index(2, i => {
      scenes.upload(ada, [("192.0.2.{i}", "192.0.2.{1 - i}")]).status()
    }))

    expect statuses.sorted() == [201, 409]
  })
}

test "whatever fails, a switch is saved whole or not at all, and a retry completes it" {
  with_server(() => {
    ada = administrator()
    _ = add_customer(ada, "ann", ["ann.de 3600 A 192.0.2.1", "www.ann.de 3600 A 192.0.2.1"])
    move = ready_to_switch(ada)
    retrying = ada.with_header("idempotency-key", "switch")
    ready_at = checkpoint().at
    reply = simulate(() => retrying.post("{move}/switch", ""))

    stage = ada.get(move).text_at("stage")
    moved = ada.get("/addresses/198.51.100.1").int_at("records")
    expect (stage, moved) is ("switched", 2) | ("shortened", 0)
    if reply.end is :status(200) { expect stage == "switched" }

    // One fault sets the clock back, and a switch is then rightly too early until it catches up.
    set_back = Duration.from_ms(ready_at - checkpoint().at)
    if set_back > 0s { move_clock(set_back) }
    expect retrying.post("{move}/switch", "").text_at("stage") == "switched"
    expect scenes.status_of(ada, "192.0.2.1") == "unpublished"
  })
}

test "when a catch-up races with an edit and a switch, the edit is kept and no switch is early" {
  with_server(() => {
    ada = administrator()
    ann = add_customer(ada, "ann", ["ann.de 3600 A 192.0.2.1"])
    move = ready_to_switch(ada)
    _ = put(ann, "shop.ann.de 600 A 192.0.2.1")
    statuses = simulate(only: [], () => tasks.map_index(3, i => {
      reply = match i {
        0 => ada.post("{move}/catch-up", `{"switch_by":"2030-01-01T00:00:00Z"}`)
        1 => put(ann, "shop.ann.de 900 A 192.0.2.1,203.0.113.1")
        else => ada.post("{move}/switch", "")
      }

      reply.status()
    }))

    after = ada.get(move)
    outcome = (statuses, after.int_at("records"), after.int_at("skipped"))
    is_held = outcome == ([200, 200, 409], 2, 0)  // the edit, the catch-up, and the switch
    expect is_held
      or outcome == ([200, 200, 409], 2, 1)  // the catch-up, the switch, and the edit
      or outcome == ([200, 200, 200], 2, 1)  // the catch-up, the edit, and the switch
      or outcome == ([409, 200, 200], 1, 0)  // the switch before the catch-up

    publish(ada)
    move_clock(1h)
    for action in ["switch", "restore"] { _ = ada.post("{move}/{action}", "") }
    address = if is_held { "198.51.100.1" } else { "192.0.2.1" }
    expect shown(ann) == ["ann.de 3600 A 198.51.100.1", "shop.ann.de 900 A {address},203.0.113.1"]
  })
}

test "when two catch-ups and an upload race for a record, one gets it" {
  with_server(() => {
    ada = administrator()
    ann = add_customer(ada, "ann", [])
    moves = [plan(ada), plan(ada)]
    _ = put(ann, "ann.de 60 A 192.0.2.1")
    counts = simulate(only: [], () => tasks.map_index(3, i => {
      if i < 2 { return ada.post("{moves[i]}/catch-up", `{}`).int_at("taken") }
      reply = scenes.upload(ada, [("192.0.2.1", "198.51.100.2")])
      if reply.status() == 409 { 0 } else { reply.int_at("records") }
    }))

    expect counts.sorted() == [0, 0, 1]
  })
}

test "whatever fails, a catch-up is saved whole or not at all" {
  with_server(() => {
    ada = administrator()
    ann = add_customer(ada, "ann", [])
    move = ready_to_switch(ada)
    for line in ["ann.de 3600 A 192.0.2.1", "www.ann.de 60 CNAME ann.de"] { _ = put(ann, line) }
    reply = simulate(() => ada.post("{move}/catch-up", `{"switch_by":"2100-01-01T00:00:00Z"}`))

    after = ada.get(move)
    outcome = (after.int_at("records"), after.int_at("aliases"), shown(ann)[0])
    expect outcome is (1, 1, "ann.de 300 A 192.0.2.1") | (0, 0, "ann.de 3600 A 192.0.2.1")
    if reply.end is :status(200) { expect outcome.0 == 1 }
  })
}

test "when two lowerings race with an edit and a switch, the edit is kept and no switch is early" {
  with_server(() => {
    ada = administrator()
    ann = add_customer(ada, "ann", ["ann.de 3600 A 192.0.2.1", "www.ann.de 3600 A 192.0.2.1"])
    move = ready_to_switch(ada)
    statuses = simulate(only: [], () => tasks.map_index(4, i => {
      reply = match i {
        0 => ada.put("{move}/short-ttl", `{"short_ttl":60}`)
        1 => ada.put("{move}/short-ttl", `{"short_ttl":120}`)
        2 => put(ann, "www.ann.de 900 A 192.0.2.1")
        else => ada.post("{move}/switch", "")
      }

      reply.status()
    }))

    outcome = (statuses, shown(ann)[0])
    expect outcome == ([200, 200, 200, 409], "ann.de 60 A 192.0.2.1")
      or outcome == ([200, 400, 200, 409], "ann.de 60 A 192.0.2.1")
      or outcome == ([409, 409, 200, 200], "ann.de 300 A 198.51.100.1")

    publish(ada)
    move_clock(5m)
    for action in ["switch", "restore"] { _ = ada.post("{move}/{action}", "") }
    expect shown(ann) == ["ann.de 3600 A 198.51.100.1", "www.ann.de 900 A 192.0.2.1"]
  })
}

test "whatever fails, a lowering is saved whole or not at all" {
  with_server(() => {
    ada = administrator()
    ann = add_customer(ada, "ann", ["ann.de 3600 A 192.0.2.1", "www.ann.de 3600 A 192.0.2.1"])
    move = ready_to_switch(ada)
    reply = simulate(() => ada.put("{move}/short-ttl", `{"short_ttl":60}`))

    ttl = ada.get(move).int_at("short_ttl")
    expect ttl == 60 or (ttl == 300 and reply.end is not :status(200))
    expect shown(ann) == ["ann.de {ttl} A 192.0.2.1", "www.ann.de {ttl} A 192.0.2.1"]
  })
}
