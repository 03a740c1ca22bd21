import server/scenarios
import ../scenes { add_customer, administrator, plan, put, with_server }

test "a customer sees their own part of a move, and nobody else's" with scenarios {
  with_server(() => {
    ada = administrator()
    ann = add_customer(ada, "ann", ["ann.de 3600 A 192.0.2.1", "www.ann.de 60 CNAME ann.de"])
    bo = add_customer(ada, "bo", ["bo.de 3600 A 192.0.2.1", "bo.de 60 MX 10 ann.de"])
    _ = ada.post("{plan(ada)}/shorten", "")
    for list in ["changes", "aliases"] {
      own = ann.get("/domains/ann.de/{list}")
      expect own.int_at("items.size") == 1 and not own.contains("bo.de")
      expect bo.get("/domains/ann.de/{list}").status() == 404
    }

    changes = ann.get("/domains/ann.de/changes")
    expect changes.json_at("items.0.new_values") == `["198.51.100.1"]`
    expect changes.text_at("items.0.reached") == "shortened"
    expect changes.json_at("items.0.skipped") == "false"
    _ = put(ann, "ann.de 60 A 192.0.2.1")
    expect ann.get("/domains/ann.de/changes").json_at("items.0.skipped") == "true"
  })
}

test "a name in an outer domain doesn't hide an alias to the inner domain's wildcard"
    with scenarios {
  with_server(() => {
    ada = administrator()
    _ = add_customer(ada, "ann", ["shop.bo.ann.de 60 TXT left over"])
    (bo, id) = scenes.sign_up("bo")
    records: List<Str> = ["*.bo.ann.de 60 A 192.0.2.1", "www.bo.ann.de 60 CNAME shop.bo.ann.de"]
    expect scenes.register(ada, "bo.ann.de", id, records).status() == 201
    expect ada.get(plan(ada)).int_at("aliases") == 1
    expect bo.get("/domains/bo.ann.de/aliases").text_at("items.0.name") == "www.bo.ann.de"
  })
}
