import time
import server/scenarios { Reply, TestClient, checkpoint, move_clock }
import ../scenes { add_customer, add_operator, administrator, path_of, publish, with_server }

with scenarios

// A move from 192.0.2.1 that has web.host.de, whose lifetime is a day. Times are in seconds from
// `began`.
data Scene { ada: TestClient, path: Text, began: Moment }

fn now() -> Moment { Moment.from_ms(checkpoint().at) }

fn uploaded(leave_out: List<Text> = []) -> Scene {
  ada = administrator()
  _ = add_customer(ada, "host", ["web.host.de 86400 A 192.0.2.1"])
  publish(ada)
  Scene { ada, path: path_of(scenes.upload_without(ada, leave_out)), began: now() }
}

fn shortened(leave_out: List<Text> = []) -> Scene {
  scene = uploaded(leave_out)
  expect scene.commit("shorten") == "shortened"
  Scene { ..scene, began: now() }
}

fn customer(name: Str, lines: [Str] = []) -> TestClient {
  add_customer(administrator(), name, lines)
}

// Returns the stage that the move reached, or else the error's code.
fn Scene.commit(self, action: Str) -> Text {
  reply = @ada.post("{@path}/{action}", "")
  publish(@ada)
  reply.text_at(if reply.status() == 200 { "stage" } else { "error" })
}

fn Scene.wait_until(self, seconds: Int) { move_clock(@began + 1s * seconds - now()) }

fn Scene.save(self, owner: TestClient, lines: [Str]) {
  for line in lines { expect scenes.put(owner, line).status() == 200 }
  publish(@ada)
}

fn Scene.delete(self, owner: TestClient, name: Str, type: Str) {
  expect owner.delete("/domains/{owner.name}.de/records/{name}/{type}").status() == 204
  publish(@ada)
}

fn Scene.show(self) -> Reply { @ada.get(@path) }

// Each request takes a little time, so this rounds to the second.
fn Scene.seconds_at(self, reply: Reply, field: Str) -> Int? {
  if reply.json_at(field) == "null" { return none }
  at = time.parse(reply.text_at(field)) else panic("it isn't a time")
  (at - @began + 500ms).seconds()
}

// Each domain's name, count and `ready_at`.
fn Scene.stragglers(self) -> List<(Text, Int, Int?)> {
  list = @ada.get("{@path}/stragglers")
  List.filled_by(list.int_at("items.size"), i => {
    ready_at = @seconds_at(list, "items.{i}.ready_at")
    (list.text_at("items.{i}.domain"), list.int_at("items.{i}.records"), ready_at)
  })
}

test "stragglers are skipped or unlisted records, and each domain's are listed in pages" {
  with_server(() => {
    bob = customer("bob", ["a.bob.de 60 A 192.0.2.1", "b.bob.de 60 A 192.0.2.1"])
    (ann, cy, dan) = (customer("ann"), customer("cy"), customer("dan"))
    scene = shortened(leave_out: ["dan.de"])
    expect scene.stragglers() == []

    scene.save(bob, ["a.bob.de 60 A 192.0.2.1"])
    scene.save(ann, ["ann.de 60 A 203.0.113.1", "ann.de 60 TXT v=spf1 ip4:192.0.2.0/24"])
    scene.save(cy, ["cy.de 100000 A 192.0.2.1", "cy.de 60 TXT v=spf1 ip4:192.0.2.1"])
    scene.save(dan, ["dan.de 60 A 192.0.2.1"])
    expect scene.stragglers() == [("bob.de", 1, 86_400), ("cy.de", 2, 100_000)]

    first = scene.ada.get("{scene.path}/stragglers?limit=1")
    expect first.int_at("items.size") == 1 and first.json_at("items.0.held_by") == "null"
    second = scene.ada.get("{scene.path}/stragglers?limit=1&from={first.text_at("next")}")
    expect second.text_at("items.0.domain") == "cy.de" and second.json_at("next") == "null"

    expect bob.get("{scene.path}/stragglers").status() == 403
    expect add_operator(scene.ada, "otto").get("{scene.path}/stragglers").status() == 200
    expect scene.ada.get("/moves/none/stragglers").status() == 404
    scene.wait_until(86_401)
    expect scene.commit("switch") == "switched"
    expect scene.stragglers() == []
  })
}

test "a domain is held by the earliest unfinished move that has one of its stragglers" {
  with_server(() => {
    ann = customer("ann")
    scene = shortened()
    scene.save(ann, ["a.ann.de 60 A 192.0.2.1,192.0.2.3", "b.ann.de 60 A 192.0.2.1,192.0.2.2"])
    others = [2, 3].map(n => path_of(scenes.upload(scene.ada, [("192.0.2.{n}", "198.51.100.{n}")])))
    for path in others {
      other = Scene { ..scene, path }
      for action in ["shorten", "switch", "restore"] {
        expect scene.stragglers() == [("ann.de", 2, none)]
        expect "/moves/{scene.ada.get("{scene.path}/stragglers").text_at("items.0.held_by")}"
          == path
        _ = other.commit(action)
      }
    }

    expect scene.stragglers() == [("ann.de", 2, 86_400)]
  })
}
