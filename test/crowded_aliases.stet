// Uploads a move through the built server, for a machine on which one customer has filled their
// domain with wildcards and aliases.
import ./built_server { Change, Record, register, start, stop, upload }

const machine = "192.0.2.1"

// Twenty wildcards, each below the last, and 12,000 targets that lie below them all.
fn crowded_records() -> List<Record> {
  var records = List.filled_by(20, depth => {
    Record { name: "*.{"a.".repeat(depth)}bo.de", type: "A", ttl: 60, values: [machine] }
  })

  deepest = "{"a.".repeat(20)}bo.de"
  records.push(Record { name: deepest, type: "TXT", ttl: 60, values: ["no wildcard covers this"] })
  targets = List.filled_by(100, i => "1 t{i}.{deepest}")
  records
    + List.filled_by(120, i => Record { name: "m{i}.bo.de", type: "MX", ttl: 60, values: targets })
}

fn main() {
  server = start()
  (api, customer) = built_server.log_in()
  register(api, customer, "bo.de", crowded_records())
  register(api, customer, "ann.de", [
    Record { name: "ann.de", type: "A", ttl: 60, values: [machine] },
    Record { name: "www.ann.de", type: "CNAME", ttl: 60, values: ["ann.de"] },
  ])

  move = upload(api, [Change { from: machine, to: "198.51.100.1" }])
  if (move.records, move.aliases) != (21, 1) { panic("the plan has the wrong records") }
  stop(server, 10s)
}
