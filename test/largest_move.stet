// Takes the largest moves through the built server, on a real disk and clock.
import exec
import tasks
import web
import ./built_server { Change, Move, Record, publish, register, send, start, status_of }

const ttl = 2

fn machine(network: Int, number: Int) -> Text { "10.{network}.{number / 256}.{number % 256}" }

// Moves the first `count` machines of a network to the next network.
fn upload(api: web.Client, network: Int, count: Size) -> Move {
  changes =
    List.filled_by(count, i => Change { from: machine(network, i), to: machine(network + 1, i) })
  built_server.upload(api, changes)
}

// The most records and address changes that a move may have.
fn plan_websites(api: web.Client, customer: Str) -> Move {
  for number in 0..1_000 {
    domain = "site{number}.de"
    var records = List<Record>()
    for i in 0..10 {
      host = "host{i}.{domain}"
      records.push(Record { name: host, type: "A", ttl, values: [machine(0, number * 10 + i)] })
      records.push(Record { name: "www{i}.{domain}", type: "CNAME", ttl, values: [host] })
    }

    register(api, customer, domain, records)
  }

  move = upload(api, 0, 10_000)
  if (move.records, move.aliases) != (10_000, 10_000) { panic("the plan missed some records") }
  move
}

// About the most bytes that a move may have, in records that are full of addresses.
fn plan_mail_policies(api: web.Client, customer: Str) -> Move {
  policy = "v=spf1 " + List.filled_by(500, i => "ip4:{machine(2, i)}").join(" ")
  for domain in ["mail1.de", "mail2.de"] {
    records =
      List.filled_by(130, i => Record { name: "{i}.{domain}", type: "TXT", ttl, values: [policy] })
    register(api, customer, domain, records)
  }

  upload(api, 2, 500)
}

fn main() {
  var server = start()
  (api, customer) = built_server.log_in()
  moves = [plan_websites(api, customer), plan_mail_policies(api, customer)]
  for action in ["shorten", "switch", "restore"] {
    for move in moves { send(api, "POST", "/moves/{move.id}/{action}") }
    _ = exec.stop(server, :kill, 0s)
    server = start()
    publish(api)
    _ = tasks.sleep(1s * ttl)
  }

  statuses = List.filled_by(4, network => status_of(api, machine(network, 499)))
  if statuses != ["free", "in_use", "free", "in_use"] { panic("the addresses are {statuses}") }
  if exec.stop(server, :term, 10s) is not :exited(0) { panic("the server didn't stop cleanly") }
}
