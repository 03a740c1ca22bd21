// Starting the built server and calling it, for the scripts in this folder.
import exec
import json { Json }
import settings
import web

data Login is Json { name: Text, password: Text }
data Session is Json { id: Text, token: Text }
pub data Record { name: Text, type: Text, ttl: Int, values: List<Text> }
data NewDomain is Json { name: Text, customer: Text, records: List<Record> }
pub data Change { from: Text, to: Text }
data NewMove is Json { changes: List<Change>, short_ttl: Int, leave_out: List<Text> }
pub data Move is Json { id: Text, records: Int, aliases: Int, skipped: Int }
data CaughtUp is Json { taken: Int }
pub data Zone { domain: Text, serial: Int }
data Zones is Json { items: List<Zone> }
data Publication is Json { zones: List<Zone> }
data Address is Json { status: Text }

pub fn Record.new(name: Str, type: Str, value: Str) -> Record {
  Record { name, type, ttl: 300, values: [value] }
}

pub fn start() -> exec.Child {
  program = settings.program("PROGRAM") else panic("PROGRAM isn't set")
  options = exec.Start {
    output: :pipe,
    env: [
      exec.Variable { name: "ADMIN_NAME", value: "ada" },
      exec.Variable { name: "ADMIN_PASSWORD", value: "a long password" },
    ],
    overrides: exec.any_environment(),
  }

  :started(server) = exec.start(program, options) else panic("the server didn't start")
  if Exec.stream(server, :output)?.next() is none { panic("the server didn't start") }
  server
}

// Panics unless the server stops cleanly within the time limit.
pub fn stop(take server: exec.Child, time_limit: Duration) {
  if exec.stop(server, :term, time_limit) is not :exited(0) {
    panic("the server didn't stop cleanly")
  }
}

// Returns the administrator's client and id.
pub fn log_in() -> (web.Client, Text) {
  url = settings.url("URL") else panic("URL isn't set")
  var api = web.Client { site: web.site(url) }
  login = Login { name: "ada", password: "a long password" }
  session = api.post_json<Session>("/login", json.encode(login))
  api.auth = web.bearer_from_secret(copy session.token, url)
  (api, session.id)
}

pub fn send(api: web.Client, method: Str, path: Url, body: Str = "") {
  _ = api.request(path, web.Request { method, body: :bytes("application/json", body.bytes) })
}

pub fn register(api: web.Client, customer: Str, name: Str, take records: List<Record>) {
  records.push(Record { name, type: "NS", ttl: 2, values: ["ns.hoster.de"] })
  send(api, "POST", "/domains", json.encode(NewDomain { name, customer, records }))
}

// Registers c1.de, c2.de and so on, each with the CNAMEs h1, h2 and so on. Returns their names.
pub fn register_aliases(
  api: web.Client,
  customer: Str,
  domains: Size,
  aliases: Size,
  target: Str,
) -> List<Text> {
  names = List.filled_by(domains, i => "c{i + 1}.de")
  for name in names {
    records = List.filled_by(aliases, i => Record("h{i + 1}.{name}", "CNAME", target))
    register(api, customer, name, records)
  }

  names
}

pub fn upload(api: web.Client, changes: List<Change>, leave_out: List<Text> = []) -> Move {
  api.post_json<Move>("/moves", json.encode(NewMove { changes, short_ttl: 1, leave_out }))
}

// Takes the stragglers of every domain that isn't blocked, and returns how many.
pub fn catch_up(api: web.Client, move: Move) -> Int {
  api.post_json<CaughtUp>("/moves/{move.id}/catch-up", `{"switch_by":"9999-01-01T00:00:00Z"}`).taken
}

pub fn confirm(api: web.Client, zones: List<Zone>) {
  send(api, "POST", "/publications", json.encode(Publication { zones }))
}

pub fn publish(api: web.Client) {
  loop {
    zones = api.get_json<Zones>("/zones?limit=1000").items
    if zones.is_empty() { break }
    confirm(api, zones)
  }
}

pub fn status_of(api: web.Client, address: Str) -> Text {
  api.get_json<Address>("/addresses/{address}").status
}
