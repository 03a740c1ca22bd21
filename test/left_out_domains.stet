// Uploads a move that leaves out the most domains that it may, with 600 aliases each.
import exec
import ./built_server { Change, Record, register, register_aliases, start, upload }

fn main() {
  server = start()
  (api, customer) = built_server.log_in()
  register(api, customer, "host.de", [Record("web.host.de", "A", "192.0.2.1")])
  register(api, customer, "ann.de", [Record("www.ann.de", "CNAME", "h7.c3.de")])
  crowded = register_aliases(api, customer, domains: 1_000, aliases: 600, target: "web.host.de")

  move = upload(api, [Change { from: "192.0.2.1", to: "198.51.100.1" }], leave_out: crowded)
  if (move.records, move.aliases) != (1, 1) { panic("the plan has the wrong records") }
  if exec.stop(server, :term, 60s) is not :exited(0) { panic("the server didn't stop cleanly") }
}
