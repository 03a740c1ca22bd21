// Confirms the largest publication through the built server: 100,000 replaced versions, whose names
// are as long as they can be. It fails if that route has only a request's usual memory.
import tasks
import web
import ./built_server {
  Change, Record, Zone, confirm, publish, register, send, start, stop, upload,
}

const machine = "192.0.2.1"
const ttl = 2
const records_per_domain = 3_125

fn replace_each_record_twice(api: web.Client) {
  move = upload(api, [Change { from: machine, to: "198.51.100.1" }])
  for action in ["shorten", "cancel"] { send(api, "POST", "/moves/{move.id}/{action}") }
}

fn main() {
  server = start()
  (api, customer) = built_server.log_in()
  domains = ["a", "b"].map(letter => "{letter.repeat(63)}.".repeat(3) + "{letter.repeat(53)}.de")
  for domain in domains {
    records = List.filled_by(records_per_domain, i => {
      Record { name: "{i.zero_pad(4)}.{domain}", type: "A", ttl, values: [machine] }
    })

    if records[0].name.size != 253 { panic("the names aren't of the longest length") }
    register(api, customer, domain, records)
  }

  // The 100,000 alone just fit in the usual memory. So this leaves an earlier move's versions to
  // run out, and the publication has to clear those too.
  replace_each_record_twice(api)
  publish(api)
  published_serial = 1 + 3 * records_per_domain  // The NS record was written once.
  _ = tasks.sleep(1s * ttl)

  for _ in 0..50_000 / (2 * records_per_domain) { replace_each_record_twice(api) }
  confirm(api, domains.map(domain => Zone { domain, serial: published_serial + 50_000 }))
  stop(server, 60s)
}
