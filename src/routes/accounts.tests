import server/scenarios
import ../scenes { add_operator, administrator, register, sign_up, with_server }

test "only an administrator gives a role or takes it away" with scenarios {
  with_server(() => {
    ada = administrator()
    otto = add_operator(ada, "otto")
    (ann, id) = sign_up("ann")
    for client in [ann, otto] {
      expect client.put("/accounts/{id}/role", `{"role":"operator"}`).status() == 403
    }

    expect ada.put("/accounts/{id}/role", `{"role":"operator"}`).status() == 204
    expect register(ann, "first.de", id).status() == 201
    expect ada.put("/accounts/{id}/role", `{"role":"customer"}`).status() == 204
    expect register(ann, "second.de", id).status() == 403
  })
}

test "logging out ends the session" with scenarios {
  with_server(() => {
    (ann, _) = sign_up("ann")
    expect ann.get("/domains").status() == 200
    _ = ann.post("/logout", "")
    expect ann.get("/domains").status() == 401
  })
}
