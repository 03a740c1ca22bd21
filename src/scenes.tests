// Steps that the scenario tests share. They run the real server on a simulated network, disk and
// clock.
import json
import server/scenarios { Reply, TestClient, anonymous, as_user }
import ./main

pub fn with_server(scene: fn()) {
  scenarios.run(main.main, settings: ["ADMIN_NAME=ada", "ADMIN_PASSWORD=ada password"], scene)
}

fn send_password(path: Str, name: Str) -> Reply {
  anonymous().post(path, "name={name}&password={name}+password", :form)
}

pub fn log_in(name: Str) -> TestClient { as_user(name).with_login(send_password("/login", name)) }

pub fn administrator() -> TestClient { log_in("ada") }

// Returns a client who is signed in, and their account's id.
pub fn sign_up(name: Str) -> (TestClient, Text) {
  joined = send_password("/join", name)
  (as_user(name).with_login(joined), joined.text_at("id"))
}

pub fn add_operator(admin: TestClient, name: Str) -> TestClient {
  (client, id) = sign_up(name)
  expect admin.put("/accounts/{id}/role", `{"role":"operator"}`).status() == 204
  client
}

pub fn register(staff: TestClient, name: Str, customer_id: Str) -> Reply {
  staff.post("/domains", json.object().put("name", name).put("customer", customer_id).finish())
}
