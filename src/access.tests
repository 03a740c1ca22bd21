// These tests find each route by themselves, including any that's added later.
import server/access_test { Customer }
import server/request_search
import server/scenarios { anonymous }
import server/two_worlds
import ./scenes { add_customer, administrator, log_in, publish, put, with_server }

with scenarios

// A customer who has been through one move, and had others canceled. They end with no record at
// the old address, so that the next customer's moves, and their ids, have nothing to do with them.
fn set_up_customer(name: Str) -> Customer {
  ada = administrator()
  (first, second) = ("192.0.2.1", "198.51.100.1")
  owner = add_customer(ada, name, ["{name}.de 60 A {first}", "www.{name}.de 60 CNAME {name}.de"])
  canceled = scenes.upload(ada, [(first, second)]).text_at("id")
  _ = put(owner, "{name}.de 90 A {first}")
  _ = ada.post("/moves/{canceled}/catch-up", `{}`)
  _ = ada.put("/moves/{canceled}/short-ttl", `{"short_ttl":30}`)
  _ = ada.post("/moves/{canceled}/cancel", "")
  _ = ada.post("{scenes.path_of(scenes.upload(ada, leave_out: ["{name}.de"]))}/cancel", "")
  move = scenes.upload(ada, [(first, second)]).text_at("id")
  for action in ["shorten", "switch", "restore"] { _ = ada.post("/moves/{move}/{action}", "") }
  _ = scenes.confirm(ada, "{name}.de", owner.get("/domains").int_at("items.0.serial"))
  for host in ["shop", "old"] { _ = put(owner, "{host}.{name}.de 3600 A {second}") }
  _ = owner.delete("/domains/{name}.de/records/old.{name}.de/A")
  spare = log_in(name)
  Customer {
    people: [owner],
    leavers: [(spare, spare.new_request("POST", "/logout", ""))],
    staff: [ada],
    staff_only: [
      "/accounts/*", "/addresses/*", "/moves/*", "/publications", "/zones/*", "POST /domains",
    ],
  }
}

test "each route keeps customers apart" {
  set_time_limit(5m)
  access_test.run(with_server, set_up_customer)
}

test "no sequence of requests breaks a rule or causes a panic" (seed: request_search.Seed) {
  request_search.run(with_server, seed, set_up_customer)
}

const reads_of_ann: List<Text> = [
  "/domains?limit=1", "/domains/ann.de/records", "/domains/ann.de/changes",
  "/domains/ann.de/aliases",
]

test "Bo can't tell that Ann's domain is stored here" {
  set_time_limit(5m)
  two_worlds.run(with_server, worlds => {
    ada = administrator()
    bo = add_customer(ada, "bo", ["bo.de 60 A 192.0.2.1"])
    (ann, id) = scenes.sign_up("ann")
    _ = worlds.secretly(owner: ann, outsiders: [bo, anonymous()], () => {
      scenes.register(ada, "ann.de", id, ["ann.de 60 A 192.0.2.1"])
    })

    _ = bo.put("/domains/ann.de/records/ann.de/A", `{"ttl":60,"values":["192.0.2.2"]}`)
    _ = bo.delete("/domains/ann.de/records/ann.de/A")
    worlds.also_get(reads_of_ann)
  })
}

test "Bo can't tell what Ann edits, even in a move that they share" {
  set_time_limit(5m)
  two_worlds.run(with_server, worlds => {
    ada = administrator()
    ann = add_customer(ada, "ann", ["ann.de 3600 A 192.0.2.1"])
    bo = add_customer(ada, "bo", ["bo.de 3600 A 192.0.2.1", "bo.de 60 MX 10 ann.de"])
    move = scenes.plan(ada)
    _ = worlds.secretly(
      owner: ann,
      outsiders: [bo, anonymous()],
      () => put(ann, "ann.de 60 A 203.0.113.1"),
    )
    _ = ada.post("{move}/shorten", "")
    worlds.also_get(reads_of_ann)
  })
}
