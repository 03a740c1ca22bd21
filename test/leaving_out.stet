// Uploads a move that leaves out domains full of aliases, one of which Ann's own alias leads
// through. Each size has a script of its own, since it needs an empty store.
import ./built_server { Change, Record, register, register_aliases, start, stop, upload }

pub fn upload_without(domains: Size, aliases: Size) {
  server = start()
  (api, customer) = built_server.log_in()
  register(api, customer, "host.de", [Record("web.host.de", "A", "192.0.2.1")])
  register(api, customer, "ann.de", [Record("www.ann.de", "CNAME", "h7.c3.de")])
  crowded = register_aliases(api, customer, domains, aliases, target: "web.host.de")

  move = upload(api, [Change { from: "192.0.2.1", to: "198.51.100.1" }], leave_out: crowded)
  if (move.records, move.aliases) != (1, 1) { panic("the plan has the wrong records") }
  stop(server, 60s)
}
