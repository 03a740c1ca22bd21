import server/scenarios
import ../scenes { add_customer, add_operator, administrator, confirm, put, with_server }

with scenarios

test "an administrator exports a zone file" {
  with_server(() => {
    ada = administrator()
    ann = add_customer(ada, "ann", ["www.ann.de 60 A 192.0.2.1,192.0.2.2", "ann.de 90 TXT a b"])
    expect ada.get("/zones/ann.de").body.lines() == [
      "ann.de. 3600 IN SOA ns.hoster.de. hostmaster.ann.de. 3 14400 3600 1209600 3600",
      "ann.de. 86400 IN NS ns.hoster.de.",
      `ann.de. 90 IN TXT "a b"`,
      "www.ann.de. 60 IN A 192.0.2.1",
      "www.ann.de. 60 IN A 192.0.2.2",
    ]
    expect ada.get("/zones").text_at("items.0.zone_file") == ada.get("/zones/ann.de").body
    expect ada.get("/zones/bo.de").status() == 404
    for client in [ann, add_operator(ada, "otto")] {
      expect client.get("/zones").status() == 403
      expect client.get("/zones/ann.de").status() == 403
      expect confirm(client, "ann.de", 3).status() == 403
    }
  })
}

test "a zone is listed until its latest serial is confirmed" {
  with_server(() => {
    ada = administrator()
    ann = add_customer(ada, "ann", [])
    _ = put(ann, "ann.de 60 A 192.0.2.1")
    expect confirm(ada, "ann.de", 1).status() == 204
    expect ada.get("/zones").int_at("items.0.serial") == 2
    for _ in 0..2 { expect confirm(ada, "ann.de", 2).status() == 204 }
    expect ada.get("/zones").int_at("items.size") == 0
    for serial in [1, 3] {
      expect confirm(ada, "ann.de", serial).text_at("error") == "bad_serial"
    }
  })
}
