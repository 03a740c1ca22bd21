// Takes the largest catch-ups through the built server. Each fills a move that was shortened while
// it had no records, and whose short lifetime is then lowered.
import exec
import json { Json }
import tasks
import web
import ./built_server { Change, Move, Record, catch_up, publish, register, send, start, stop }
import ./networks { add_mail_policies, machine, require_moved, ttl, upload }

data Behind { records: Int }
data Stragglers is Json { items: List<Behind> }
data Records is Json { items: List<Record> }

fn shortened(api: web.Client, network: Int, count: Size) -> Move {
  move = upload(api, network, count)
  send(api, "POST", "/moves/{move.id}/shorten")
  move
}

// The most records that a move may have, with names long enough to make about its most bytes too.
// Each has an alias, and each domain a warning.
fn add_websites(api: web.Client, customer: Str) {
  for number in 0..1_000 {
    domain = "{"a".repeat(63)}.{"a".repeat(63)}.{"a".repeat(24)}.site{number}.de"
    policy = "v=spf1 ip4:10.0.0.0/16"
    var records: List<Record> = [Record { name: domain, type: "TXT", ttl, values: [policy] }]
    for i in 0..10 {
      host = "h{i}.{domain}"
      records.push(Record { name: host, type: "A", ttl, values: [machine(0, number * 10 + i)] })
      records.push(Record { name: "www{i}.{domain}", type: "CNAME", ttl, values: [host] })
    }

    register(api, customer, domain, records)
  }
}

fn take_all(api: web.Client, move: Move, count: Int) {
  listed = api.get_json<Stragglers>("/moves/{move.id}/stragglers?limit=1000").items
  found = [listed.sum(behind => behind.records), catch_up(api, move), catch_up(api, move)]
  if found != [count, count, 0] { panic("listed, taken and taken again: {found}") }
}

fn main() {
  var server = start()
  (api, customer) = built_server.log_in()
  (websites, mail) = (shortened(api, 0, 10_000), shortened(api, 2, 500))
  add_websites(api, customer)
  add_mail_policies(api, customer)
  take_all(api, websites, 10_000)
  take_all(api, mail, 260)
  for move in [websites, mail] {
    send(api, "PUT", "/moves/{move.id}/short-ttl", `{"short_ttl":0}`)
  }

  _ = exec.stop(server, :kill, 0s)
  server = start()
  if api.get_json<Move>("/moves/{websites.id}").aliases != 10_000 { panic("aliases are missing") }
  for network in [0, 2] {
    records = api.get_json<Records>("/addresses/{machine(network, 499)}/records?limit=1000").items
    if records.map(record => record.ttl).max() != 0 { panic("a lifetime wasn't lowered") }
  }

  for action in ["switch", "restore"] {
    publish(api)
    _ = tasks.sleep(1s * ttl)
    for move in [websites, mail] { send(api, "POST", "/moves/{move.id}/{action}") }
  }

  require_moved(api)
  stop(server, 10s)
}
