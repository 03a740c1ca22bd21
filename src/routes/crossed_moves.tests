import server/scenarios { Reply, TestClient, kill, start }
import ../move_scenes { Scene, now, refusal, uploaded }
import ../scenes { add_customer, administrator, path_of, upload, with_server }

with scenarios

// `uploaded` then moves Ann's address to Bob's.
fn add_ann_and_bob(ada: TestClient) -> (TestClient, TestClient) {
  ann = add_customer(ada, "ann", ["ann.de 300 A 192.0.2.1"])
  (ann, add_customer(ada, "bob", ["bob.de 300 A 198.51.100.1"]))
}

// The path of the move that the upload was refused for crossing.
fn crossed(reply: Reply) -> Text {
  expect reply.status() == 409 and reply.text_at("error") == "crossed_moves"
  "/moves/{reply.text_at("move")}"
}

test "an upload that crosses a move is refused, whatever it leaves out, and stores nothing" {
  is_shortened = each(false, true)
  with_server(() => {
    ada = administrator()
    _ = add_ann_and_bob(ada)
    scene = uploaded()
    if is_shortened {
      expect scene.commit("shorten") == "shortened"
      kill()
      start([])
    }

    onward: [(Str, Str)] = [("198.51.100.1", "198.51.100.2")]
    expect crossed(upload(ada, [("198.51.100.1", "192.0.2.1")])) == scene.path
    expect crossed(upload(ada, onward, leave_out: ["bob.de"])) == scene.path
    expect crossed(upload(ada, [("192.0.2.2", "192.0.2.1")])) == scene.path
    expect crossed(upload(ada, [("192.0.2.3", "192.0.2.4"), ("192.0.2.2", "::ffff:192.0.2.1")]))
      == scene.path

    both = upload(ada, [("192.0.2.1", "198.51.100.2"), ("198.51.100.1", "198.51.100.3")])
    expect refusal(both) == "409 overlap"
    tables = ["moves", "address_changes", "steps", "left_out"]
    expect tables.map(name => scenarios.stored_rows(name).size) == [1, 1, 1, 0]
  })
}

test "an upload that crosses several moves names the earliest that has a switch ahead" {
  with_server(() => {
    ada = administrator()
    _ = add_ann_and_bob(ada)
    first = uploaded()
    expect first.commit("shorten") == "shortened"
    second = Scene { ..first, path: path_of(upload(ada, [("192.0.2.2", "198.51.100.1")])) }
    onward: [(Str, Str)] = [("198.51.100.1", "198.51.100.2")]
    expect crossed(upload(ada, onward)) == first.path
    expect crossed(upload(ada, [("192.0.2.4", "192.0.2.2"), ("192.0.2.3", "192.0.2.1")]))
      == first.path

    expect first.commit("switch") == "switched"
    expect upload(ada, [("192.0.2.3", "192.0.2.1")]).status() == 201
    expect first.commit("restore") == "restored"
    expect crossed(upload(ada, onward)) == second.path
    expect second.commit("cancel") == "canceled"
    reply = upload(ada, onward)
    expect reply.status() == 201 and reply.int_at("records") == 2
  })
}

test "the way back opens at the restore, and also moves what had the new address all along" {
  with_server(() => {
    ada = administrator()
    (ann, bob) = add_ann_and_bob(ada)
    there = uploaded()
    expect there.commit("shorten") == "shortened" and there.commit("switch") == "switched"
    opposite: [(Str, Str)] = [("198.51.100.1", "192.0.2.1")]
    expect refusal(upload(ada, opposite)) == "409 overlap"

    expect there.commit("restore") == "restored"
    reply = upload(ada, opposite)
    expect reply.status() == 201 and reply.int_at("records") == 2
    back = Scene { ..there, path: path_of(reply) }
    expect back.commit("shorten") == "shortened" and back.commit("switch") == "switched"
    expect back.commit("restore") == "restored"
    expect scenes.shown(ann) == ["ann.de 300 A 192.0.2.1"]
    expect scenes.shown(bob) == ["bob.de 300 A 192.0.2.1"]
  })
}

test "two addresses are swapped through a third, one move after another" {
  with_server(() => {
    ada = administrator()
    (ann, bob) = add_ann_and_bob(ada)
    (a, b, spare) = ("192.0.2.1", "198.51.100.1", "203.0.113.1")
    for (from, to) in [(a, spare), (b, a), (spare, b)] {
      expect scenes.status_of(ada, to) == "free"
      scene = Scene { ada, path: path_of(upload(ada, [(from, to)])), began: now() }
      expect scene.commit("shorten") == "shortened" and scene.catch_up().int_at("taken") == 0
      expect scene.commit("switch") == "switched" and scene.commit("restore") == "restored"
      scenarios.move_clock(5m)
    }

    expect scenes.shown(ann) + scenes.shown(bob) == ["ann.de 300 A {b}", "bob.de 300 A {a}"]
  })
}
