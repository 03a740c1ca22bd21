import server/scenarios { kill, move_clock, start }
import ../move_scenes { Scene, now }
import ../scenes {
  add_customer, add_operator, administrator, commit_stage, plan, publish, put, shown, status_of,
  with_server,
}

with scenarios

const website = "ann.de 3600 A 192.0.2.1"

test "a move shortens, switches and restores, and then the old address is free" {
  with_server(() => {
    ada = administrator()
    ann = add_customer(ada, "ann", [website])
    move = plan(ada)
    expect commit_stage(ada, move, "shorten") == "shortened"
    expect shown(ann) == ["ann.de 300 A 192.0.2.1"]
    publish(ada)

    kill()
    start([])
    move_clock(59m)
    expect commit_stage(ada, move, "switch") == "too_early"
    move_clock(1m)
    expect commit_stage(ada, move, "switch") == "switched"
    expect shown(ann) == ["ann.de 300 A 198.51.100.1"]
    publish(ada)

    move_clock(4m)
    expect status_of(ada, "192.0.2.1") == "remembered"
    expect commit_stage(ada, move, "restore") == "restored"
    expect ada.get("/zones/ann.de").contains("ann.de. 3600 IN A 198.51.100.1")
    move_clock(1m)
    expect status_of(ada, "192.0.2.1") == "free"
  })
}

test "the wait for a switch doesn't start until the short lifetimes are published" {
  with_server(() => {
    ada = administrator()
    _ = add_customer(ada, "ann", [website])
    move = plan(ada)
    stale_serial = ada.get("/zones").int_at("items.0.serial")
    _ = commit_stage(ada, move, "shorten")
    expect scenes.confirm(ada, "ann.de", stale_serial).status() == 204
    move_clock(48h)
    expect commit_stage(ada, move, "switch") == "too_early"
  })
}

test "a switch also waits for a lifetime that the customer had just shortened" {
  with_server(() => {
    ada = administrator()
    ann = add_customer(ada, "ann", [website])
    _ = put(ann, "ann.de 60 A 192.0.2.1")
    move = plan(ada)
    _ = commit_stage(ada, move, "shorten")
    expect shown(ann) == ["ann.de 60 A 192.0.2.1"]
    publish(ada)
    move_clock(59m)
    expect commit_stage(ada, move, "switch") == "too_early"
  })
}

test "a switch also waits for an earlier version that named no single address" {
  with_server(() => {
    ada = administrator()

    // Whoever remembers this policy would refuse mail from the new machine.
    ann = add_customer(ada, "ann", ["ann.de 3600 TXT v=spf1 ip4:192.0.2.0/24 -all"])
    _ = put(ann, "ann.de 60 TXT v=spf1 ip4:192.0.2.1 -all")
    move = plan(ada)
    _ = commit_stage(ada, move, "shorten")
    publish(ada)
    move_clock(59m)
    expect commit_stage(ada, move, "switch") == "too_early"
    move_clock(1m)
    expect commit_stage(ada, move, "switch") == "switched"
  })
}

test "a switch waits for a wildcard that was deleted before the upload" {
  with_server(() => {
    ada = administrator()
    ann = add_customer(ada, "ann", ["*.ann.de 86400 A 192.0.2.1"])
    publish(ada)
    _ = put(ann, "shop.ann.de 300 A 192.0.2.1")
    expect ann.delete("/domains/ann.de/records/*.ann.de/A").status() == 204
    publish(ada)
    confirmed = now()
    move_clock(1h)
    move = plan(ada)
    _ = commit_stage(ada, move, "shorten")
    scene = Scene { ada, path: move, began: confirmed }
    expect scene.forecast(scene.show()) == (86_400, 86_700)

    kill()
    start([])
    scene.wait_until(86_399)
    expect commit_stage(ada, move, "switch") == "too_early"
    move_clock(2s)
    expect commit_stage(ada, move, "switch") == "switched"
  })
}

test "a switch waits for a deleted record only if the move lists something in its domain" {
  has_alias = each(true, false)
  with_server(() => {
    ada = administrator()
    _ = add_customer(ada, "host", ["web.host.de 300 A 192.0.2.1"])
    ann = add_customer(ada, "ann", ["www.ann.de 86400 A 192.0.2.1"])
    publish(ada)
    _ = ann.delete("/domains/ann.de/records/www.ann.de/A")
    if has_alias { _ = put(ann, "www.ann.de 300 CNAME web.host.de") }
    publish(ada)
    move = plan(ada)
    shortened = ada.post("{move}/shorten", "")
    expect shortened.int_at("records") == 1
    expect shortened.int_at("aliases") == if has_alias { 1 } else { 0 }
    expect commit_stage(ada, move, "switch") == if has_alias { "too_early" } else { "switched" }
    publish(ada)

    move_clock(86_399s)
    if has_alias {
      expect commit_stage(ada, move, "switch") == "too_early"
      move_clock(2s)
      expect commit_stage(ada, move, "switch") == "switched"
    } else {
      expect status_of(ada, "192.0.2.1") == "remembered"
      move_clock(2s)
      expect status_of(ada, "192.0.2.1") == "free"
    }
  })
}

test "only an administrator commits the stages, in order and once each" {
  with_server(() => {
    ada = administrator()
    otto = add_operator(ada, "otto")
    move = plan(otto)
    actions = ["shorten", "switch", "restore"]
    for next in actions {
      expect otto.post("{move}/{next}", "").status() == 403
      for other in actions {
        if other != next { expect commit_stage(ada, move, other) == "wrong_stage" }
      }

      expect ada.post("{move}/{next}", "").status() == 200
    }
  })
}

test "a customer's edit before any stage is kept, while the other records move" {
  edited_before = each("shorten", "switch", "restore")
  with_server(() => {
    ada = administrator()
    ann = add_customer(ada, "ann", [website, "gone.ann.de 3600 A 192.0.2.1"])
    bo = add_customer(ada, "bo", ["bo.de 3600 A 192.0.2.1"])
    move = plan(ada)
    for action in ["shorten", "switch", "restore"] {
      if action == edited_before {
        _ = put(ann, "ann.de 900 A 192.0.2.1")
        _ = ann.delete("/domains/ann.de/records/gone.ann.de/A")
      }

      _ = commit_stage(ada, move, action)
      publish(ada)
      move_clock(1h)
    }

    expect shown(ann) == ["ann.de 900 A 192.0.2.1"]
    expect shown(bo) == ["bo.de 3600 A 198.51.100.1"]
    expect ada.get(move).int_at("skipped") == 2
    expect status_of(ada, "192.0.2.1") == "in_use"
    expect ada.get(plan(ada)).int_at("records") == 1
  })
}

test "a save after the restore isn't skipped or a straggler, but puts its address back in use" {
  with_server(() => {
    ada = administrator()
    ann = add_customer(ada, "ann", ["ann.de 300 A 192.0.2.1"])
    publish(ada)
    move = plan(ada)
    for action in ["shorten", "switch", "restore"] {
      _ = commit_stage(ada, move, action)
      publish(ada)
    }

    expect put(ann, "ann.de 300 A 192.0.2.1").status() == 200
    publish(ada)
    expect ada.get(move).int_at("skipped") == 0
    expect ada.get("{move}/stragglers").json_at("items") == "[]"
    changes = ann.get("/domains/ann.de/changes")
    expect changes.int_at("items.size") == 1 and changes.text_at("items.0.reached") == "restored"
    expect changes.json_at("items.0.skipped") == "false"
    expect status_of(ada, "192.0.2.1") == "in_use"
    expect ada.get(move).json_at("earliest_retirement") == "null"
  })
}

test "a record that's deleted and saved again with the same values counts as edited" {
  with_server(() => {
    ada = administrator()
    ann = add_customer(ada, "ann", [website])
    move = plan(ada)
    _ = ann.delete("/domains/ann.de/records/ann.de/A")
    _ = put(ann, website)
    for action in ["shorten", "switch", "restore"] {
      expect ada.post("{move}/{action}", "").int_at("skipped") == 1
      expect shown(ann) == [website]
    }
  })
}

test "an operator takes back an upload, which frees its records for another" {
  with_server(() => {
    otto = add_operator(administrator(), "otto")
    _ = add_customer(otto, "ann", [website])
    expect commit_stage(otto, plan(otto), "cancel") == "canceled"
    expect otto.get(plan(otto)).int_at("records") == 1
  })
}

test "an administrator cancels a shortened move, which puts back its held records' lifetimes" {
  with_server(() => {
    ada = administrator()
    ann = add_customer(ada, "ann", [website, "www.ann.de 3600 A 192.0.2.1"])
    move = plan(ada)
    _ = commit_stage(ada, move, "shorten")

    // She asks for the lifetime that it happens to have.
    _ = put(ann, "www.ann.de 300 A 192.0.2.1")
    expect add_operator(ada, "otto").post("{move}/cancel", "").status() == 403
    expect commit_stage(ada, move, "cancel") == "canceled"
    expect shown(ann) == [website, "www.ann.de 300 A 192.0.2.1"]
    expect commit_stage(ada, move, "switch") == "wrong_stage"
  })
}

test "a switched move can't be canceled" {
  with_server(() => {
    ada = administrator()
    move = plan(ada)
    for action in ["shorten", "switch"] { _ = commit_stage(ada, move, action) }
    expect commit_stage(ada, move, "cancel") == "wrong_stage"
  })
}
