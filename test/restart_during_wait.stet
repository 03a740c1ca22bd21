// Stops the built server in the middle of a wait, and starts it again on the same data. Whatever
// has to be still waiting has a lifetime of an hour, so a slow machine changes nothing.
import exec
import json { Json }
import tasks
import web
import ./built_server {
  Change, Move, Record, publish, register, send, start, status_of, stop, upload,
}

const quick_ttl = 3

data Records is Json { items: List<Record> }

fn require_equal(found: Str, wanted: Str) {
  if found != wanted { panic("found {found}, and not {wanted}") }
}

fn host(label: Str, ttl: Int, address: Str) -> Record {
  Record { name: "{label}.ann.de", type: "A", ttl, values: [address] }
}

fn path_of(label: Str) -> Url { "/domains/ann.de/records/{label}.ann.de/A" }

// Returns a slow move and a quick one. Each is shortened and published, and has a skipped record.
fn begin_waits(api: web.Client, customer: Str) -> (Move, Move) {
  register(api, customer, "ann.de", [
    host("slow", 3_600, "192.0.2.1"),
    host("slow-edited", 3_600, "192.0.2.1"),
    host("quick", quick_ttl, "192.0.2.2"),
    host("quick-edited", quick_ttl, "192.0.2.2"),
    host("remembered", 3_600, "192.0.2.3"),
    host("unpublished", 3_600, "192.0.2.4"),
  ])

  slow = upload(api, [Change { from: "192.0.2.1", to: "198.51.100.1" }])
  quick = upload(api, [Change { from: "192.0.2.2", to: "198.51.100.2" }])
  for move in [slow, quick] { send(api, "POST", "/moves/{move.id}/shorten") }
  send(api, "PUT", path_of("slow-edited"), `{"ttl":900,"values":["192.0.2.1"]}`)
  send(api, "PUT", path_of("quick-edited"), `{"ttl":900,"values":["192.0.2.2"]}`)
  send(api, "DELETE", path_of("remembered"))
  publish(api)
  send(api, "DELETE", path_of("unpublished"))
  (slow, quick)
}

// These replies have the times at which the waits end, to the millisecond.
fn snapshot(api: web.Client, slow: Move) -> Text {
  paths: List<Url> = [
    "/moves/{slow.id}",
    "/domains/ann.de/changes",
    "/addresses/192.0.2.3",
    "/zones",
  ]
  paths.map(path => json.encode(api.get_json<json.RawJson>(path))).join("\n")
}

fn check_still_waiting(api: web.Client, slow: Move) {
  outcome = {
    send(api, "POST", "/moves/{slow.id}/switch")
    "switched"
  } catch e {
    "{e.code}"
  }

  require_equal(outcome, "409")
  require_equal("{api.get_json<Move>("/moves/{slow.id}").skipped}", "1")
  statuses = ["192.0.2.1", "198.51.100.1", "192.0.2.3", "192.0.2.4"].map(it => status_of(api, it))
  require_equal(statuses.join(" "), "in_use reserved remembered unpublished")
}

fn main() {
  var server = start()
  (api, customer) = built_server.log_in()
  (slow, quick) = begin_waits(api, customer)
  before = snapshot(api, slow)
  for is_killed in [true, false] {
    _ = if is_killed { exec.stop(server, :kill, 0s) } else { exec.stop(server, :term, 10s) }
    server = start()
    check_still_waiting(api, slow)
    require_equal(snapshot(api, slow), before)
  }

  // The quick wait ends without another publication, and its move still spares the edit.
  _ = tasks.sleep(1s * quick_ttl)
  for action in ["switch", "restore"] { send(api, "POST", "/moves/{quick.id}/{action}") }
  records = api.get_json<Records>("/domains/ann.de/records").items
  for wanted in [host("quick", quick_ttl, "198.51.100.2"), host("quick-edited", 900, "192.0.2.2")] {
    if not records.has(wanted) { panic("the records are {records}") }
  }

  stop(server, 10s)
}
