// Catches a move up after one save has made 600,000 left-out aliases lead to it.
import ./built_server {
  Change, Record, catch_up, send, register, register_aliases, start, stop, upload,
}

fn main() {
  server = start()
  (api, customer) = built_server.log_in()
  register(api, customer, "host.de", [Record("web.host.de", "A", "192.0.2.1")])
  crowded = register_aliases(api, customer, domains: 30, aliases: 20_000, target: "hub.c1.de")
  move = upload(api, [Change { from: "192.0.2.1", to: "198.51.100.1" }], leave_out: crowded)

  send(api, "PUT", "/domains/c1.de/records/hub.c1.de/CNAME", `{"ttl":300,"values":["web.host.de"]}`)
  send(api, "PUT", "/domains/host.de/records/shop.host.de/A", `{"ttl":300,"values":["192.0.2.1"]}`)
  taken = catch_up(api, move)
  after = api.get_json<built_server.Move>("/moves/{move.id}")
  if (taken, after.records, after.aliases) != (1, 2, 0) { panic("the plan has the wrong records") }
  stop(server, 60s)
}
