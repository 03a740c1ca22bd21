// Uploads a move of a wildcard, which 136,000 left-out aliases reach by a name of 122 labels.
import ./built_server { Change, Record, register, register_aliases, start, stop, upload }

fn main() {
  server = start()
  (api, customer) = built_server.log_in()
  wildcards: List<Record> = [
    Record("*.host.de", "A", "192.0.2.1"),
    Record("*.host.de", "AAAA", "2001:db8::1"),
  ]
  register(api, customer, "host.de", wildcards)
  target = "a.".repeat(120) + "host.de"
  crowded = register_aliases(api, customer, domains: 40, aliases: 3_400, target)

  changes: List<Change> = [
    Change { from: "192.0.2.1", to: "198.51.100.1" },
    Change { from: "2001:db8::1", to: "2001:db8::2" },
  ]
  began = Clock.monotonic()
  move = upload(api, changes, leave_out: crowded)
  if Clock.monotonic() - began > 5s { panic("the upload took over half of its time limit") }
  if (move.records, move.aliases) != (2, 0) { panic("the plan has the wrong records") }
  stop(server, 60s)
}
