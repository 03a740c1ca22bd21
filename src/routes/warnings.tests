import server/scenarios { TestClient, move_clock }
import ../scenes { add_customer, administrator, path_of, plan, publish, shown, with_server }

with scenarios

const office_policy = "a.de 300 TXT v=spf1 ip4:192.0.2.0/24 -all"

test "an upload warns of a range that the new address is outside, and the warning changes nothing" {
  with_server(() => {
    ada = administrator()
    customer = add_customer(ada, "a", [office_policy])
    _ = add_customer(ada, "b", ["b.de 300 TXT v=spf1 ip4:192.0.2.0/24 ip4:198.51.100.0/24 -all"])
    _ = add_customer(ada, "c", ["c.de 300 TXT v=spf1 ip4:192.0.2.0/24 ip4:192.0.2.1 -all"])
    _ = add_customer(ada, "d", ["d.de 300 TXT v=spf1 -ip4:192.0.2.0/24 mx -all"])
    _ = add_customer(ada, "e", ["e.de 300 TXT v=spf1 ip4:192.0.2.128/25 -all"])
    publish(ada)
    move = plan(ada)
    expect ada.get(move).int_at("records") == 1 and ada.get(move).int_at("warnings") == 1
    expect ada.get("{move}/records").text_at("items.0.domain") == "c.de"
    expect ada.get("{move}/warnings").json_at("items")
      == `[{"domain":"a.de","name":"a.de","from":"192.0.2.1","to":"198.51.100.1"}]`
    expect customer.get("{move}/warnings").status() == 403

    for action in ["shorten", "switch", "restore"] {
      expect ada.post("{move}/{action}", "").status() == 200
      publish(ada)
    }

    move_clock(5m)
    expect shown(customer) == [office_policy]
    expect scenes.status_of(ada, "192.0.2.1") == "free"
  })
}

test "a warning has the first change that fails, and a left-out domain gets none" {
  with_server(() => {
    ada = administrator()
    _ = add_customer(ada, "a", ["a.de 300 TXT v=spf1 +ip6:2001:db8:1::/48 ip4:192.0.2.0/24 -all"])
    changes: [(Str, Str)] = [("2001:db8:1::25", "2001:db8:2::25"), ("192.0.2.1", "198.51.100.1")]
    expect ada.get("{path_of(scenes.upload(ada, changes))}/warnings").json_at("items")
      == `[{"domain":"a.de","name":"a.de","from":"2001:db8:1::25","to":"2001:db8:2::25"}]`
    expect scenes.upload(ada, changes, leave_out: ["a.de"]).int_at("warnings") == 0
  })
}

test "a customer's edit alone changes no warning, and warnings come in pages" {
  with_server(() => {
    otto = scenes.add_operator(administrator(), "otto")
    customer = add_customer(otto, "a", [office_policy, "mail.{office_policy}"])
    move = plan(otto)
    _ = customer.delete("/domains/a.de/records/a.de/TXT")
    _ = scenes.put(customer, "new.{office_policy}")
    first = otto.get("{move}/warnings?limit=1")
    second = otto.get("{move}/warnings?from={first.text_at("next")}")
    expect first.int_at("items.size") == 1 and first.text_at("items.0.name") == "a.de"
    expect second.int_at("items.size") == 1 and second.text_at("items.0.name") == "mail.a.de"
    expect otto.get("/moves/unknown/warnings").status() == 404
  })
}

test "a warning doesn't make the switch wait for its domain" {
  with_server(() => {
    ada = administrator()
    customer = add_customer(ada, "a", [office_policy, "a.de 86400 A 192.0.2.1"])
    _ = customer.delete("/domains/a.de/records/a.de/A")
    move = plan(ada)
    for action in ["shorten", "switch"] {
      expect ada.post("{move}/{action}", "").int_at("warnings") == 1
    }
  })
}
