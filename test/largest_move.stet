// Takes the largest moves through the built server, on a real disk and clock.
import exec
import json { Json }
import settings
import tasks
import web

const long_ttl = 2

data Login is Json { name: Text, password: Text }
data Session is Json { id: Text, token: Text }
data Record { name: Text, type: Text, ttl: Int = long_ttl, values: List<Text> }
data NewDomain is Json { name: Text, customer: Text, records: List<Record> }
data Change { from: Text, to: Text }
data NewMove is Json { changes: List<Change>, short_ttl: Int }
data Move is Json { id: Text, records: Int, aliases: Int }
data Zone { domain: Text, serial: Int }
data Zones is Json { items: List<Zone> }
data Publication is Json { zones: List<Zone> }
data Address is Json { status: Text }

fn start() -> exec.Child {
  program = settings.program("PROGRAM") else panic("PROGRAM isn't set")
  options = exec.Start {
    output: :pipe,
    env: [
      exec.Variable { name: "ADMIN_NAME", value: "ada" },
      exec.Variable { name: "ADMIN_PASSWORD", value: "a long password" },
    ],
    overrides: exec.any_environment(),
  }

  :started(server) = exec.start(program, options) else panic("the server didn't start")
  if Exec.stream(server, :output)?.next() is none { panic("the server didn't start") }
  server
}

fn post(api: web.Client, path: Url, body: Str = "") {
  _ = api.request(path, web.Request {
    method: "POST",
    body: :bytes("application/json", body.bytes),
  })
}

fn machine(network: Int, number: Int) -> Text { "10.{network}.{number / 256}.{number % 256}" }

fn register(api: web.Client, customer: Str, name: Str, take records: List<Record>) {
  records.push(Record { name, type: "NS", values: ["ns.hoster.de"] })
  post(api, "/domains", json.encode(NewDomain { name, customer, records }))
}

// Moves the first `count` machines of a network to the next network.
fn upload(api: web.Client, network: Int, count: Size) -> Move {
  changes =
    List.filled_by(count, i => Change { from: machine(network, i), to: machine(network + 1, i) })
  api.post_json<Move>("/moves", json.encode(NewMove { changes, short_ttl: 1 }))
}

fn publish_and_wait(api: web.Client) {
  loop {
    zones = api.get_json<Zones>("/zones?limit=1000").items
    if zones.is_empty() { break }
    post(api, "/publications", json.encode(Publication { zones }))
  }

  _ = tasks.sleep(1s * long_ttl)
}

// The most records and address changes that a move may have.
fn plan_websites(api: web.Client, customer: Str) -> Move {
  for number in 0..1_000 {
    domain = "site{number}.de"
    var records = List<Record>()
    for i in 0..10 {
      host = "host{i}.{domain}"
      records.push(Record { name: host, type: "A", values: [machine(0, number * 10 + i)] })
      records.push(Record { name: "www{i}.{domain}", type: "CNAME", values: [host] })
    }

    register(api, customer, domain, records)
  }

  move = upload(api, 0, 10_000)
  if (move.records, move.aliases) != (10_000, 10_000) { panic("the plan missed some records") }
  move
}

// About the most bytes that a move may have, in records that are full of addresses.
fn plan_mail_policies(api: web.Client, customer: Str) -> Move {
  policy = "v=spf1 " + List.filled_by(500, i => "ip4:{machine(2, i)}").join(" ")
  for domain in ["mail1.de", "mail2.de"] {
    records =
      List.filled_by(130, i => Record { name: "{i}.{domain}", type: "TXT", values: [policy] })
    register(api, customer, domain, records)
  }

  upload(api, 2, 500)
}

fn main() {
  url = settings.url("URL") else panic("URL isn't set")
  var api = web.Client { site: web.site(url) }, server = start()
  login = Login { name: "ada", password: "a long password" }
  session = api.post_json<Session>("/login", json.encode(login))
  api.auth = web.bearer_from_secret(copy session.token, url)
  moves = [plan_websites(api, session.id), plan_mail_policies(api, session.id)]
  for action in ["shorten", "switch", "restore"] {
    for move in moves { post(api, "/moves/{move.id}/{action}") }
    _ = exec.stop(server, :kill, 0s)
    server = start()
    publish_and_wait(api)
  }

  statuses =
    List.filled_by(4, network => api.get_json<Address>("/addresses/{machine(network, 499)}").status)
  if statuses != ["free", "in_use", "free", "in_use"] { panic("the addresses are {statuses}") }
  if exec.stop(server, :term, 10s) is not :exited(0) { panic("the server didn't stop cleanly") }
}
