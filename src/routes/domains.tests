import server/scenarios { kill, start }
import ../scenes { add_operator, administrator, sign_up, with_server }

test "an operator registers a domain once, for an account that exists" with scenarios {
  with_server(() => {
    otto = add_operator(administrator(), "otto")
    (ann, ann_id) = sign_up("ann")
    expect scenes.register(ann, "ann.de", ann_id).status() == 403
    expect scenes.register(otto, "ann.de", "nobody").text_at("field") == "customer"
    expect scenes.register(otto, "ann", ann_id).text_at("field") == "name"
    expect scenes.register(otto, "Ann.DE.", ann_id).text_at("name") == "ann.de"

    kill()
    start([])
    expect scenes.register(otto, "ann.de", ann_id).text_at("error") == "domain_taken"
  })
}
