import random
import tasks
import server/scenarios { TestClient, kill, start }
import ../scenes { add_operator, administrator, id_of, register, sign_up, with_server }

test "only an administrator gives a role or takes it away" with scenarios {
  with_server(() => {
    ada = administrator()
    otto = add_operator(ada, "otto")
    (ann, id) = sign_up("ann")
    for client in [ann, otto] {
      expect client.put("/accounts/{id}/role", `{"role":"operator"}`).status() == 403
    }

    expect ada.put("/accounts/{id}/role", `{"role":"operator"}`).status() == 204
    expect register(ann, "first.de", id).status() == 201
    expect ada.put("/accounts/{id}/role", `{"role":"customer"}`).status() == 204
    expect register(ann, "second.de", id).status() == 403
  })
}

fn give_role(client: TestClient, id: Str, role: Role) -> Int {
  client.put("/accounts/{id}/role", json.encode(NewRole { role })).status()
}

test "an administrator demotes another, even the first, but not themselves" with scenarios {
  with_server(() => {
    (ada, ada_id) = (administrator(), id_of("ada"))
    (bob, bob_id) = sign_up("bob")
    expect give_role(ada, bob_id, :administrator) == 204
    expect give_role(ada, bob_id, :customer) == 204
    expect bob.get("/zones").status() == 403
    for role in Role.all { expect give_role(ada, ada_id, role) == 403 }
    for id in ["nobody", ada_id.upper_ascii()] { expect give_role(ada, id, :customer) == 404 }

    // ADMIN_NAME doesn't give the first administrator their role back.
    expect give_role(ada, bob_id, :administrator) == 204
    expect give_role(bob, ada_id, :operator) == 204
    kill()
    start([])
    expect (administrator().get("/zones").status(), bob.get("/zones").status()) == (403, 200)
  })
}

// The role that the client's next request has.
fn role_of(client: TestClient) -> Role {
  if client.get("/zones").status() == 200 { return :administrator }
  if client.get("/moves").status() == 200 { :operator } else { :customer }
}

// The first is ada, and the others are customers.
fn add_accounts(count: Size) -> List<(TestClient, Text)> {
  List.filled_by(count, i => if i == 0 {
    (administrator(), id_of("ada"))
  } else {
    sign_up("user{i}")
  })
}

test "a role is set exactly when an administrator asks that for another account" with scenarios {
  set_time_limit(120s)
  var rng = random.new(each(0..3))
  with_server(() => {
    accounts = add_accounts(3)
    var held: List<Role> = [:administrator, :customer, :customer]
    for _ in 0..100 {
      (caller, target, role) = (rng.below(3), rng.below(3), Role.all[rng.below(3)])
      is_allowed = held[caller] == :administrator and caller != target
      status = give_role(accounts[caller].0, accounts[target].1, role)
      expect status == if is_allowed { 204 } else { 403 }
      if is_allowed { held[target] = role }
      expect accounts.map(((client, _)) => role_of(client)) == held
    }
  })
}

test "when administrators take each other's role at once, one is left" with scenarios {
  set_time_limit(120s)
  (count, role) = (each(2, 3), each(Role.customer, :operator))
  with_server(() => {
    accounts = add_accounts(count)
    for (_, id) in accounts[1..] { expect give_role(accounts[0].0, id, :administrator) == 204 }
    statuses = simulate(only: [], () => tasks.map_index(count, i => {
      give_role(accounts[i].0, accounts[(i + 1) % count].1, role)
    }))

    expect statuses.has(204) and statuses.has(403)
    for i, status in statuses {
      outcome = (status, role_of(accounts[(i + 1) % count].0))
      expect outcome == (204, role) or outcome == (403, :administrator)
    }
  })
}

test "logging out ends the session" with scenarios {
  with_server(() => {
    (ann, _) = sign_up("ann")
    expect ann.get("/domains").status() == 200
    _ = ann.post("/logout", "")
    expect ann.get("/domains").status() == 401
  })
}
