import server/scenarios
import ../move_scenes { refusal, serial_of }
import ../scenes { add_customer, add_operator, administrator, confirm, put, with_server }

with scenarios

test "an administrator exports a zone file" {
  with_server(() => {
    ada = administrator()
    ann = add_customer(ada, "ann", ["www.ann.de 60 A 192.0.2.1,192.0.2.2", "ann.de 90 TXT a b"])
    expect ada.get("/zones/ann.de").body.lines() == [
      "ann.de. 3600 IN SOA ns.hoster.de. hostmaster.ann.de. 3 14400 3600 1209600 3600",
      "ann.de. 86400 IN NS ns.hoster.de.",
      `ann.de. 90 IN TXT "a b"`,
      "www.ann.de. 60 IN A 192.0.2.1",
      "www.ann.de. 60 IN A 192.0.2.2",
    ]
    expect ada.get("/zones").text_at("items.0.zone_file") == ada.get("/zones/ann.de").body
    expect ada.get("/zones/bo.de").status() == 404
    for client in [ann, add_operator(ada, "otto")] {
      expect client.get("/zones").status() == 403
      expect client.get("/zones/ann.de").status() == 403
      expect confirm(client, "ann.de", 3).status() == 403
    }
  })
}

test "a zone is listed until its latest serial is confirmed" {
  with_server(() => {
    ada = administrator()
    ann = add_customer(ada, "ann", [])
    _ = put(ann, "ann.de 60 A 192.0.2.1")
    expect confirm(ada, "ann.de", 1).status() == 204
    expect ada.get("/zones").int_at("items.0.serial") == 2
    for _ in 0..2 { expect confirm(ada, "ann.de", 2).status() == 204 }
    expect ada.get("/zones").int_at("items.size") == 0
    for serial in [1, 3] {
      expect confirm(ada, "ann.de", serial).text_at("error") == "bad_serial"
    }
  })
}

test "the serial to confirm goes on past 4,294,967,295, where the SOA record's starts again" {
  with_server(() => {
    ada = administrator()
    (ann, id) = scenes.sign_up("ann")
    lines: List<Text> = ["ann.de 300 NS ns.hoster.de", "ann.de 300 A 192.0.2.1"]
    registered = scenes.register_exactly(ada, "ann.de", id, lines, serial: 4_294_967_293)
    expect registered.int_at("serial") == 4_294_967_295
    scenes.publish(ada)

    expect put(ann, lines[1]).status() == 200
    zones = ada.get("/zones")
    expect zones.int_at("items.0.serial") == 4_294_967_296
    expect zones.text_at("items.0.zone_file").contains("SOA ns.hoster.de. hostmaster.ann.de. 0 ")
    expect refusal(confirm(ada, "ann.de", 0)) == "409 bad_serial"
    expect confirm(ada, "ann.de", 4_294_967_296).status() == 204
  })
}

test "a publication with a bad zone names it, and confirms none of the others" {
  with_server(() => {
    ada = administrator()
    ann = add_customer(ada, "ann", ["ann.de 300 A 192.0.2.1"])
    bob = add_customer(ada, "bob", ["bob.de 300 A 192.0.2.2"])
    expect (serial_of(ann), serial_of(bob)) == (2, 2)
    scenes.publish(ada)

    expect put(ann, "ann.de 300 A 198.51.100.1").status() == 200
    for (second, wanted) in [("bob.de", "409 bad_serial"), ("none.de", "404 not_found")] {
      reply = scenes.confirm_all(ada, [("ann.de", 3), (second, 3)])
      expect refusal(reply) == wanted and reply.text_at("field") == "zones[1]"
      expect ada.get("/zones").text_at("items.0.domain") == "ann.de"
      expect scenes.status_of(ada, "192.0.2.1") == "unpublished"
    }
  })
}

test "a demoted administrator's repeat of a publication is refused" {
  with_server(() => {
    ada = administrator()
    _ = add_customer(ada, "ann", [])
    (bob, id) = scenes.sign_up("bob")
    repeating = bob.with_header("idempotency-key", "publication")
    for (role, status) in [("administrator", 204), ("operator", 403)] {
      expect ada.put("/accounts/{id}/role", "\{\"role\":\"{role}\"}").status() == 204
      expect confirm(repeating, "ann.de", 1).status() == status
    }
  })
}
