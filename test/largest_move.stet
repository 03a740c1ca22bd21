// Takes the largest moves through the built server, on a real disk and clock.
import exec
import tasks
import web
import ./built_server { Change, Move, Record, publish, register, send, start, stop }
import ./networks { add_mail_policies, machine, require_moved, ttl, upload }

// The most records and address changes that a move may have.
fn plan_websites(api: web.Client, customer: Str) -> Move {
  for number in 0..1_000 {
    domain = "site{number}.de"
    var records = List<Record>()
    for i in 0..10 {
      host = "host{i}.{domain}"
      records.push(Record { name: host, type: "A", ttl, values: [machine(0, number * 10 + i)] })
      records.push(Record { name: "www{i}.{domain}", type: "CNAME", ttl, values: [host] })
    }

    register(api, customer, domain, records)
  }

  move = upload(api, 0, 10_000)
  if (move.records, move.aliases) != (10_000, 10_000) { panic("the plan missed some records") }
  move
}

fn main() {
  var server = start()
  (api, customer) = built_server.log_in()
  websites = plan_websites(api, customer)
  add_mail_policies(api, customer)
  moves = [websites, upload(api, 2, 500)]
  for action in ["shorten", "switch", "restore"] {
    for move in moves { send(api, "POST", "/moves/{move.id}/{action}") }
    _ = exec.stop(server, :kill, 0s)
    server = start()
    publish(api)
    _ = tasks.sleep(1s * ttl)
  }

  require_moved(api)
  stop(server, 10s)
}
