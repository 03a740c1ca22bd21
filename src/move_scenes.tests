// Steps for the scenes that follow one move through time. Each write is published at once.
import time
import server/scenarios { Reply, TestClient, checkpoint, move_clock }
import ./scenes { administrator, path_of, publish }

// Times are in seconds from `began`.
pub data Scene { ada: TestClient, path: Text, began: Moment }

pub fn now() -> Moment { Moment.from_ms(checkpoint().at) }

// Publishes what's been stored so far, and uploads a move from 192.0.2.1 to 198.51.100.1.
pub fn uploaded(leave_out: List<Text> = [], short_ttl: Int? = none) -> Scene {
  ada = administrator()
  publish(ada)
  path = path_of(scenes.upload(ada, leave_out: leave_out, short_ttl: short_ttl))
  Scene { ada, path, began: now() }
}

// Shortens the move, and counts the time from then.
pub fn Scene.shortened(self) -> Scene {
  expect @commit("shorten") == "shortened"
  Scene { ..self, began: now() }
}

// Returns the stage that the move reached, or else the error's code.
pub fn Scene.commit(self, action: Str) -> Text {
  outcome = scenes.commit_stage(@ada, @path, action)
  publish(@ada)
  outcome
}

pub fn Scene.wait_until(self, seconds: Int) { move_clock(@began + 1s * seconds - now()) }

pub fn Scene.save(self, owner: TestClient, lines: [Text]) {
  for line in lines { expect scenes.put(owner, line).status() == 200 }
  publish(@ada)
}

pub fn Scene.delete(self, owner: TestClient, name: Str, type: Str) {
  expect owner.delete("/domains/{owner.name}.de/records/{name}/{type}").status() == 204
  publish(@ada)
}

pub fn Scene.show(self) -> Reply { @ada.get(@path) }

pub fn Scene.catch_up(self, body: Str = `{}`) -> Reply {
  reply = @ada.post("{@path}/catch-up", body)
  publish(@ada)
  reply
}

pub fn counts(reply: Reply, fields: [Str]) -> List<Int> { fields.map(field => reply.int_at(field)) }

pub fn refusal(reply: Reply) -> Text { "{reply.status()} {reply.text_at("error")}" }

pub fn serial_of(owner: TestClient) -> Int { owner.get("/domains").int_at("items.0.serial") }

// Each request takes a little time, so this rounds to the second.
pub fn Scene.seconds_at(self, reply: Reply, field: Str) -> Int? {
  if reply.json_at(field) == "null" { return none }
  at = time.parse(reply.text_at(field)) else panic("it isn't a time")
  (at - @began + 500ms).seconds()
}

pub fn Scene.forecast(self, reply: Reply) -> (Int?, Int?) {
  (@seconds_at(reply, "earliest_switch"), @seconds_at(reply, "earliest_retirement"))
}
