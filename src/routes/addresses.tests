import server/scenarios { move_clock }
import ../scenes { add_customer, administrator, publish, put, status_of, with_server }

with scenarios

test "an address is free a lifetime after its last record's removal is published" {
  with_server(() => {
    ada = administrator()
    ann = add_customer(ada, "ann", ["www.ann.de 3600 A 192.0.2.1"])
    expect ann.get("/addresses/192.0.2.1").status() == 403
    expect status_of(ada, "192.0.2.1") == "in_use"
    expect ada.get("/addresses/192.0.2.1/records").text_at("items.0.name") == "www.ann.de"

    _ = ann.delete("/domains/ann.de/records/www.ann.de/A")
    move_clock(48h)
    expect status_of(ada, "192.0.2.1") == "unpublished"
    publish(ada)
    move_clock(59m)
    expect status_of(ada, "192.0.2.1") == "remembered"
    move_clock(1m)
    expect status_of(ada, "192.0.2.1") == "free"
  })
}

test "a short lifetime doesn't hide a longer one that came before it" {
  with_server(() => {
    ada = administrator()
    ann = add_customer(ada, "ann", ["ann.de 86400 A 192.0.2.1"])
    _ = put(ann, "ann.de 60 A 192.0.2.1")
    _ = put(ann, "ann.de 60 A 192.0.2.2")
    publish(ada)
    move_clock(23h)
    expect status_of(ada, "192.0.2.1") == "remembered"
  })
}

test "an address is in use however it's spelled, and in an SPF policy too" {
  with_server(() => {
    ada = administrator()
    _ = add_customer(ada, "ann", [
      "ann.de 60 AAAA 2001:db8::1",
      "ann.de 60 TXT v=spf1 ip4:192.0.2.1",
    ])
    for address in ["2001:DB8:0::01", "192.0.2.1", "::ffff:192.0.2.1"] {
      expect status_of(ada, address) == "in_use"
    }

    expect ada.get("/addresses/192.0.2.01").status() == 404
  })
}

test "an address that an SPF policy names in its IPv4-mapped form isn't free" {
  with_server(() => {
    ada = administrator()
    _ = add_customer(ada, "ann", ["ann.de 60 TXT v=spf1 ip6:::ffff:192.0.2.1"])
    for address in ["::ffff:192.0.2.1", "192.0.2.1"] { expect status_of(ada, address) == "in_use" }
  })
}

test "an address isn't free while a move is going to switch to it" {
  with_server(() => {
    ada = administrator()
    move = scenes.plan(ada)
    expect status_of(ada, "198.51.100.1") == "reserved"
    _ = ada.post("{move}/cancel", "")
    expect status_of(ada, "198.51.100.1") == "free"
  })
}

// The registry may still hand out the old address as glue, which README.md warns of.
test "a name server's NS record is listed as an alias, and delays neither switch nor retirement" {
  with_server(() => {
    ada = administrator()
    lines: List<Text> = ["host.de 86400 NS ns1.host.de", "ns1.host.de 1 A 192.0.2.1"]
    expect scenes.register_exactly(ada, "host.de", scenes.sign_up("host").1, lines).status() == 201
    publish(ada)
    move = scenes.plan(ada)
    aliases = ada.get("{move}/aliases")
    expect aliases.int_at("items.size") == 1
    expect ["name", "type", "target"].map(field => aliases.text_at("items.0.{field}"))
      == ["host.de", "NS", "ns1.host.de"]

    for action in ["shorten", "switch", "restore"] {
      expect ada.post("{move}/{action}", "").status() == 200
      publish(ada)
    }

    move_clock(2s)
    expect status_of(ada, "192.0.2.1") == "free"
    expect ada.get("/zones/host.de").contains("host.de. 86400 IN NS ns1.host.de.")
  })
}
