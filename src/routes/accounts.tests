import server/scenarios { TestClient, kill, start }
import ../scenes { add_operator, administrator, id_of, register, sign_up, with_server }

test "only an administrator gives a role or takes it away" with scenarios {
  with_server(() => {
    ada = administrator()
    otto = add_operator(ada, "otto")
    (ann, id) = sign_up("ann")
    for client in [ann, otto] {
      expect client.put("/accounts/{id}/role", `{"role":"operator"}`).status() == 403
    }

    expect ada.put("/accounts/{id}/role", `{"role":"operator"}`).status() == 204
    expect register(ann, "first.de", id).status() == 201
    expect ada.put("/accounts/{id}/role", `{"role":"customer"}`).status() == 204
    expect register(ann, "second.de", id).status() == 403
  })
}

fn give_role(client: TestClient, id: Str, role: Role) -> Int {
  client.put("/accounts/{id}/role", json.encode(NewRole { role })).status()
}

test "an administrator demotes another, even the first, but not themselves" with scenarios {
  with_server(() => {
    (ada, ada_id) = (administrator(), id_of("ada"))
    (bob, bob_id) = sign_up("bob")
    expect give_role(ada, bob_id, :administrator) == 204
    expect give_role(ada, bob_id, :customer) == 204
    expect bob.get("/zones").status() == 403
    for role in Role.all { expect give_role(ada, ada_id, role) == 403 }
    for id in ["nobody", ada_id.upper_ascii()] { expect give_role(ada, id, :customer) == 404 }

    // ADMIN_NAME doesn't give the first administrator their role back.
    expect give_role(ada, bob_id, :administrator) == 204
    expect give_role(bob, ada_id, :operator) == 204
    kill()
    start([])
    expect (administrator().get("/zones").status(), bob.get("/zones").status()) == (403, 200)
  })
}

test "logging out ends the session" with scenarios {
  with_server(() => {
    (ann, _) = sign_up("ann")
    expect ann.get("/domains").status() == 200
    _ = ann.post("/logout", "")
    expect ann.get("/domains").status() == 401
  })
}
