// Steps that the scenario tests share. They run the real server on a simulated network, disk and
// clock.
import json { Json }
import server/scenarios { Reply, TestClient, anonymous, as_user }
import ./main

pub fn with_server(scene: fn()) {
  scenarios.run(main.main, settings: ["ADMIN_NAME=ada", "ADMIN_PASSWORD=ada password"], scene)
}

fn send_password(path: Str, name: Str) -> Reply {
  anonymous().post(path, "name={name}&password={name}+password", :form)
}

pub fn log_in(name: Str) -> TestClient { as_user(name).with_login(send_password("/login", name)) }

pub fn id_of(name: Str) -> Text { send_password("/login", name).text_at("id") }

pub fn administrator() -> TestClient { log_in("ada") }

// Returns a client who is signed in, and their account's id.
pub fn sign_up(name: Str) -> (TestClient, Text) {
  joined = send_password("/join", name)
  (as_user(name).with_login(joined), joined.text_at("id"))
}

pub fn add_operator(admin: TestClient, name: Str) -> TestClient {
  (client, id) = sign_up(name)
  expect admin.put("/accounts/{id}/role", `{"role":"operator"}`).status() == 204
  client
}

data RecordJson is Json { name: Text, type: Text, ttl: Int, values: List<Text> }

// Reads a line such as "www.ann.de 3600 A 192.0.2.1,192.0.2.2".
fn RecordJson.new(line: Str) -> RecordJson {
  words = line.words().list()
  ttl = words[1].to_int() else panic("the test's record has no lifetime")
  values = words[3..].join(" ").split(',').map(value => "{value}")
  RecordJson { name: words[0], type: words[2], ttl, values }
}

// The domain gets an NS record, and then those in `lines`.
pub fn register(staff: TestClient, name: Str, customer_id: Str, lines: [Str] = []) -> Reply {
  servers: List<Text> = ["{name} 86400 NS ns.hoster.de"]
  register_exactly(staff, name, customer_id, servers + lines.map(line => "{line}"))
}

data DomainJson is Json { name: Text, customer: Text, records: List<RecordJson>, serial: Int? }

pub fn register_exactly(
  staff: TestClient,
  name: Str,
  customer_id: Str,
  lines: [Text],
  serial: Int? = none,
) -> Reply {
  records = lines.map(line => RecordJson(line))
  staff.post("/domains", json.encode(DomainJson { name, customer: customer_id, records, serial }))
}

// Adds a customer whose domain is their name and ".de".
pub fn add_customer(staff: TestClient, name: Str, lines: [Str]) -> TestClient {
  (client, id) = sign_up(name)
  expect register(staff, "{name}.de", id, lines).status() == 201
  client
}

pub fn put(customer: TestClient, line: Str) -> Reply {
  record = RecordJson(line)
  body = json.object().put("ttl", record.ttl).put("values", record.values).finish()
  customer.put("/domains/{customer.name}.de/records/{record.name}/{record.type}", body)
}

// The customer's records as lines, apart from NS.
pub fn shown(customer: TestClient) -> List<Text> {
  items = customer.get("/domains/{customer.name}.de/records").json_at("items")
  json.decode<List<RecordJson>>(items)
    .filter(record => record.type != "NS")
    .map(record => "{record.name} {record.ttl} {record.type} {record.values.join(",")}")
}

data ZoneJson is Json { domain: Text, serial: Int }

pub fn confirm_all(admin: TestClient, loaded: [(Str, Int)]) -> Reply {
  zones = loaded.map(((domain, serial)) => ZoneJson { domain, serial })
  admin.post("/publications", json.object().put("zones", zones).finish())
}

pub fn confirm(admin: TestClient, domain: Str, serial: Int) -> Reply {
  confirm_all(admin, [(domain, serial)])
}

// Exports every zone that has changed, and confirms that the name servers have loaded it.
pub fn publish(admin: TestClient) {
  zones = admin.get("/zones")
  for i in 0..zones.int_at("items.size") {
    reply = confirm(admin, zones.text_at("items.{i}.domain"), zones.int_at("items.{i}.serial"))
    expect reply.status() == 204
  }
}

pub fn status_of(staff: TestClient, address: Str) -> Text {
  staff.get("/addresses/{address}").text_at("status")
}

data ChangeJson { from: Text, to: Text }
data UploadJson is Json { changes: List<ChangeJson>, leave_out: List<Text>?, short_ttl: Int? }

// A field that's none isn't sent.
pub fn upload(
  staff: TestClient,
  changes: [(Str, Str)] = [("192.0.2.1", "198.51.100.1")],
  leave_out: List<Text>? = none,
  short_ttl: Int? = none,
) -> Reply {
  items = changes.map(((from, to)) => ChangeJson { from, to })
  staff.post("/moves", json.encode(UploadJson { changes: items, leave_out, short_ttl }))
}

// Uploads a move from 192.0.2.1 to 198.51.100.1, and returns its path.
pub fn plan(staff: TestClient) -> Text { path_of(upload(staff)) }

pub fn path_of(uploaded: Reply) -> Text { "/moves/{uploaded.text_at("id")}" }

// Returns the stage that the move reached, or else the error's code. This publishes nothing.
pub fn commit_stage(staff: TestClient, move: Str, action: Str) -> Text {
  reply = staff.post("{move}/{action}", "")
  reply.text_at(if reply.status() == 200 { "stage" } else { "error" })
}
