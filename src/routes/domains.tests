import server/scenarios { Reply, kill, start }
import ../move_scenes { serial_of }
import ../scenes { add_customer, add_operator, administrator, put, shown, sign_up, with_server }

with scenarios

test "an operator registers a domain once, for an account that exists" {
  with_server(() => {
    otto = add_operator(administrator(), "otto")
    (ann, ann_id) = sign_up("ann")
    expect scenes.register(ann, "ann.de", ann_id).status() == 403
    expect scenes.register(otto, "ann.de", "nobody").text_at("field") == "customer"
    expect scenes.register(otto, "ann", ann_id).text_at("field") == "name"
    expect scenes.register(otto, "Ann.DE.", ann_id).text_at("name") == "ann.de"

    kill()
    start([])
    expect scenes.register(otto, "ann.de", ann_id).text_at("error") == "domain_taken"
  })
}

test "a domain with a bad record isn't registered at all" {
  with_server(() => {
    ada = administrator()
    (_, id) = sign_up("ann")
    for bad in ["bo.de 60 A 192.0.2.1", "ann.de 60 A x", "ann.de 60 X x", "ann.de 60 NS b.de"] {
      expect scenes.register(ada, "ann.de", id, [bad]).text_at("field") == "records[1]"
    }

    expect scenes.register(ada, "ann.de", id, ["ann.de 60 CNAME bo.de"]).status() == 409
    expect ada.post("/domains", `{"name":"ann.de","records":[],"customer":"` + id + `"}`)
        .text_at("message")
      == "a domain needs its NS record"
    expect ada.get("/domains").int_at("items.size") == 0
  })
}

fn expect_quotes_refused(reply: Reply, field: Str) {
  expect reply.status() == 400 and reply.text_at("field") == field
  expect reply.text_at("message").contains("leave out the quotes")
}

test "a TXT value that begins with a quote is refused, and other quotes are allowed" {
  with_server(() => {
    ada = administrator()
    (ann, id) = sign_up("ann")
    pasted = scenes.register(ada, "ann.de", id, [`ann.de 300 TXT "v=spf1 ip4:192.0.2.1 -all"`])
    expect_quotes_refused(pasted, "records[1]")
    expect ada.get("/domains").int_at("items.size") == 0
    plain = scenes.register(ada, "ann.de", id, ["ann.de 300 TXT v=spf1 ip4:192.0.2.1 -all"])
    expect plain.status() == 201

    refused: List<List<Text>> = [["one", `"v=DKIM1; " "p=abc"`], [` "x"`]]
    for values in refused {
      body = json.object().put("ttl", 300).put("values", values).finish()
      expect_quotes_refused(ann.put("/domains/ann.de/records/ann.de/TXT", body), "values")
    }

    expect serial_of(ann) == plain.int_at("serial")
    expect put(ann, `ann.de 300 TXT say "hi"`).status() == 200
    expect put(ann, `ann.de 300 CAA 0 issue "letsencrypt.org"`).status() == 200
  })
}

test "a customer adds, replaces and deletes a record" {
  with_server(() => {
    ann = add_customer(administrator(), "ann", [])
    expect put(ann, "WWW.ann.de. 60 a 192.0.2.1").status() == 200
    expect put(ann, "www.ann.de 90 A 192.0.2.2").status() == 200
    expect shown(ann) == ["www.ann.de 90 A 192.0.2.2"]
    expect put(ann, "www.ann.de 60 CNAME ann.de").text_at("error") == "alias_clash"
    expect put(ann, "www.ann.de -1 A 192.0.2.2").status() == 400
    expect ann.delete("/domains/ann.de/records/www.ann.de/A").status() == 204
    expect ann.delete("/domains/ann.de/records/www.ann.de/A").status() == 404
    expect ann.delete("/domains/ann.de/records/ann.de/NS").status() == 409
    expect shown(ann).is_empty()
  })
}

test "staff can read a customer's records, but only the customer can edit them" {
  with_server(() => {
    ada = administrator()
    _ = add_customer(ada, "ann", ["ann.de 60 A 192.0.2.1"])
    bo = add_customer(ada, "bo", [])
    expect ada.get("/domains").int_at("items.size") == 2
    expect bo.get("/domains").int_at("items.size") == 1
    expect ada.get("/domains/ann.de/records").contains("192.0.2.1")
    expect bo.get("/domains/ann.de/records").status() == 404
    for client in [ada, bo] {
      expect client.delete("/domains/ann.de/records/ann.de/A").status() == 404
    }
  })
}

test "a customer can still edit after a move has shortened 65,000 of their addresses" {
  set_time_limit(120s)
  with_server(() => {
    ada = administrator()
    policy = "v=spf1 " + List.filled_by(500, i => "ip4:10.0.{i / 256}.{i % 256}").join(" ")
    var lines = List.filled_by(130, i => "{i}.ann.de 3600 TXT {policy}")
    lines.push("www.ann.de 300 A 203.0.113.1")
    ann = add_customer(ada, "ann", lines)
    move = scenes.path_of(scenes.upload(ada, [("10.0.0.1", "10.1.0.1")]))
    expect ada.post("{move}/shorten", "").int_at("records") == 130
    expect put(ann, "www.ann.de 300 A 203.0.113.2").status() == 200
  })
}
