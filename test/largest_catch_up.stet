// Takes the largest catch-ups through the built server. Each fills a move that was shortened while
// it had no records, and whose short lifetime is then lowered.
import exec
import json { Json }
import tasks
import web
import ./built_server { Change, Move, Record, catch_up, publish, register, send, start, status_of }

const ttl = 2

data Behind { records: Int }
data Stragglers is Json { items: List<Behind> }
data Records is Json { items: List<Record> }

fn machine(network: Int, number: Int) -> Text { "10.{network}.{number / 256}.{number % 256}" }

// Moves the first `count` machines of a network to the next network.
fn shortened(api: web.Client, network: Int, count: Size) -> Move {
  changes =
    List.filled_by(count, i => Change { from: machine(network, i), to: machine(network + 1, i) })
  move = built_server.upload(api, changes)
  send(api, "POST", "/moves/{move.id}/shorten")
  move
}

// The most records that a move may have, with names long enough to make about its most bytes too.
// Each has an alias, and each domain a warning.
fn add_websites(api: web.Client, customer: Str) {
  for number in 0..1_000 {
    domain = "{"a".repeat(63)}.{"a".repeat(63)}.{"a".repeat(24)}.site{number}.de"
    policy = "v=spf1 ip4:10.0.0.0/16"
    var records: List<Record> = [Record { name: domain, type: "TXT", ttl, values: [policy] }]
    for i in 0..10 {
      host = "h{i}.{domain}"
      records.push(Record { name: host, type: "A", ttl, values: [machine(0, number * 10 + i)] })
      records.push(Record { name: "www{i}.{domain}", type: "CNAME", ttl, values: [host] })
    }

    register(api, customer, domain, records)
  }
}

// About the most bytes that a move may have, in records that are full of addresses.
fn add_mail_policies(api: web.Client, customer: Str) {
  policy = "v=spf1 " + List.filled_by(500, i => "ip4:{machine(2, i)}").join(" ")
  for domain in ["mail1.de", "mail2.de"] {
    records =
      List.filled_by(130, i => Record { name: "{i}.{domain}", type: "TXT", ttl, values: [policy] })
    register(api, customer, domain, records)
  }
}

fn take_all(api: web.Client, move: Move, count: Int) {
  listed = api.get_json<Stragglers>("/moves/{move.id}/stragglers?limit=1000").items
  found = [listed.sum(behind => behind.records), catch_up(api, move), catch_up(api, move)]
  if found != [count, count, 0] { panic("listed, taken and taken again: {found}") }
}

fn main() {
  var server = start()
  (api, customer) = built_server.log_in()
  (websites, mail) = (shortened(api, 0, 10_000), shortened(api, 2, 500))
  add_websites(api, customer)
  add_mail_policies(api, customer)
  take_all(api, websites, 10_000)
  take_all(api, mail, 260)
  for move in [websites, mail] {
    send(api, "PUT", "/moves/{move.id}/short-ttl", `{"short_ttl":0}`)
  }

  _ = exec.stop(server, :kill, 0s)
  server = start()
  if api.get_json<Move>("/moves/{websites.id}").aliases != 10_000 { panic("aliases are missing") }
  for network in [0, 2] {
    records = api.get_json<Records>("/addresses/{machine(network, 499)}/records?limit=1000").items
    if records.map(record => record.ttl).max() != 0 { panic("a lifetime wasn't lowered") }
  }

  for action in ["switch", "restore"] {
    publish(api)
    _ = tasks.sleep(1s * ttl)
    for move in [websites, mail] { send(api, "POST", "/moves/{move.id}/{action}") }
  }

  statuses = List.filled_by(4, network => status_of(api, machine(network, 499)))
  if statuses != ["free", "in_use", "free", "in_use"] { panic("the addresses are {statuses}") }
  if exec.stop(server, :term, 10s) is not :exited(0) { panic("the server didn't stop cleanly") }
}
