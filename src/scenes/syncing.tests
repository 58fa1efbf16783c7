// What a sync sends, and in which order.
import tasks
import server/scenarios { TestClient, anonymous, kill, start }
import /src/club { log_in, mark_urgent, save, send_sync, set_standing, sign_up, steps, sync_device }
import /src/device { Device }
import /src/main { with_server }
import /src/samples { club_with, fan_1, only_fan }

// ## Syncing

test "a sync sends a whole copy, then one patch for many edits, and then nothing" with scenarios {
  with_server(() => {
    ana = sign_up("ana")
    var phone = Device {}
    _ = save(ana, "motor", 0, steps(20))
    expect sync_device(ana, edit phone, 1_000).summary() == "whole motor"

    _ = save(ana, "motor", 1, "Vandalized")
    _ = save(ana, "motor", 2, steps(21))
    _ = save(ana, "motor", 3, steps(22), topic: "pumps")
    expect sync_device(ana, edit phone, 256).summary() == "patch motor"
    expect phone.copies.get("motor") == device.Copy { version: 4, topic: "pumps", text: steps(22) }
    expect ana.post("/sync", phone.request(5_000_000)).bytes() == "end 0 1048576\n".bytes
  })
}

test "wanted topics come first, and another edit doesn't cost an article its place" with scenarios {
  with_server(() => {
    ana = sign_up("ana")
    for (name, topic) in [("z", "fans"), ("y", "fans"), ("x", "radios"), ("w", "pumps")] {
      _ = save(ana, name, 0, "First", topic)
    }

    _ = save(ana, "z", 1, "Second")
    var phone = Device { topics: ["pumps", "radios", "pumps", "unknown"] }
    expect sync_device(ana, edit phone, 1_000).summary() == "whole w, whole x, whole z, whole y"
  })
}

test "an edit that only changes the topic, or empties the text, is an update" with scenarios {
  with_server(() => {
    (admin, _) = club_with([fan_1])
    expect admin.put("/articles/fan", `{"base":1,"topic":"motors","patch":[]}`).status() == 200
    for (topic, reason) in [("motors", "wanted"), ("fans", "routine")] {
      expect send_sync(admin, held: only_fan, topics: [topic]).body
        == "patch fan 1 2 motors {reason} 218aa448 2\n[]\nend 0 500\n"
    }

    expect admin.put("/articles/fan", `{"base":2,"text":""}`).status() == 200
    expect send_sync(admin, held: only_fan).body
      == "whole fan 0 3 motors routine 00000000 0\n\nend 0 500\n"
  })
}

test "a version that the server never had is replaced by a whole copy" with scenarios {
  with_server(() => {
    ana = sign_up("ana")
    _ = save(ana, "motor", 0, steps(20))
    var phone = Device {}
    for name in ["motor", "unknown"] {
      phone.copies[name] = device.Copy { version: 7, topic: "fans", text: steps(19) }
    }

    expect sync_device(ana, edit phone, 1_000).summary() == "whole motor"
  })
}

test "a refused sync fits the smallest budget" with scenarios {
  with_server(() => {
    ana = sign_up("ana")
    expect send_sync(anonymous(), budget: 256).status() == 401
    long = "é".repeat(2_000)
    for body in [
      `{}`,
      `{"budget":255}`,
      `{"budget":256,"held":{"motor":-1}}`,
      `{"budget":256,"held":{"LONG":1}}`.replace("LONG", long),
      `{"budget":256,"LONG":1}`.replace("LONG", long),
    ] {
      reply = ana.post("/sync", body)
      expect reply.status() == 400 and reply.bytes().size <= 256
    }
  })
}

test "a sync during other members' edits gets a version that was saved" with scenarios {
  with_server(() => {
    people = [sign_up("ana"), sign_up("beto"), sign_up("cary")]
    var phone = Device {}
    _ = save(people[0], "motor", 0, steps(20))
    _ = sync_device(people[0], edit phone, 1_000)

    replies = simulate(only: [], () => tasks.map_index(3, i => {
      if i == 0 {
        people[0].post("/sync", phone.request(256))
      } else {
        save(people[i], "motor", 1, steps(20 + i))
      }
    }))

    _ = phone.receive(replies[0].bytes(), 256)
    kept = phone.copies.get("motor") else panic("it was held before")
    expect people[0].get("/articles/motor?version={kept.version}").text_at("text") == kept.text
  })
}

// ## Notices

test "a held copy that has to wait gets a notice, once for each version" with scenarios {
  with_server(() => {
    ana = sign_up("ana")
    var phone = Device {}
    for name in ["motor", "radio"] { _ = save(ana, name, 0, "First") }
    _ = sync_device(ana, edit phone, 256)

    _ = save(ana, "motor", 1, steps(100))
    _ = save(ana, "never-held", 0, "First")
    _ = save(ana, "radio", 1, "Second")
    first = sync_device(ana, edit phone, 256)
    expect first.summary() == "whole motor"
      and first.stale == ["radio 2 routine"]
      and first.left == 3
    expect sync_device(ana, edit phone, 256).stale.is_empty()

    _ = save(ana, "radio", 2, "Third")
    expect sync_device(ana, edit phone, 256).stale == ["radio 3 routine"]
  })
}

test "notices give way to a complete update, and leave most of the room to a piece" with scenarios {
  with_server(() => {
    ana = sign_up("ana")
    var phone = Device {}
    for i in 0..12 { _ = save(ana, "a{i}", 0, "First") }
    _ = sync_device(ana, edit phone, 1_000)
    _ = save(ana, "large", 0, steps(20))
    for i in 0..12 { _ = save(ana, "a{i}", 1, "Second") }

    var tablet = copy phone
    whole = sync_device(ana, edit tablet, 480)
    expect whole.frames.map(frame => frame.count) == [400] and whole.stale == ["a0 2 routine"]
    piece = sync_device(ana, edit phone, 400)
    expect piece.frames[0].count >= 240 and piece.stale.size == 4
  })
}

// ## Conflicts

fn reasons(member: TestClient, phone: Device) -> List<Text> {
  var trial = copy phone
  sync_device(member, edit trial, 5_000).frames.map(frame => "{frame.name} {frame.reason}")
}

test "an article that a member is editing comes before the topics that they want" with scenarios {
  with_server(() => {
    ana = sign_up("ana")
    _ = save(ana, "radio", 0, "First", topic: "radios")
    _ = save(ana, "motor", 0, "First")
    phone = Device { topics: ["radios"], editing: ["motor", "unknown"] }
    expect reasons(ana, phone) == ["motor conflict", "radio wanted"]
  })
}

test "a refused edit is a conflict for its author, until they have what it lost to" with scenarios {
  with_server(() => {
    (ana, beto) = (sign_up("ana"), sign_up("beto"))
    var phone = Device {}
    _ = save(ana, "motor", 0, "First")
    _ = sync_device(beto, edit phone, 256)
    _ = save(ana, "radio", 0, "First")
    _ = save(ana, "motor", 1, "Ana's")

    refused = save(beto, "motor", 1, "Beto's")
    expect refused.status() == 409 and refused.text_at("error") == "conflict"
    expect refused.int_at("latest") == 2
    kill()
    start([])
    expect reasons(beto, phone) == ["motor conflict", "radio routine"]
    expect reasons(ana, phone) == ["radio routine", "motor routine"]

    _ = sync_device(beto, edit phone, 256)
    _ = save(ana, "motor", 2, "Ana's again")
    expect reasons(beto, phone) == ["motor routine"]

    // A device that's further behind sees the conflict until Beto has saved an edit.
    expect reasons(beto, Device {}) == ["motor conflict", "radio routine"]
    _ = save(beto, "motor", 3, "Ana's and Beto's")
    expect reasons(beto, Device {}) == ["motor routine", "radio routine"]
  })
}

// ## Urgent corrections

test "an urgent correction comes first for everyone who lacks it" with scenarios {
  with_server(() => {
    (admin, ana) = (log_in("admin"), sign_up("ana"))
    var behind = Device {}, corrected = Device {}
    _ = save(ana, "radio", 0, "First")
    _ = save(ana, "motor", 0, "Use 220 V.")
    _ = sync_device(ana, edit behind, 256)
    _ = save(ana, "motor", 1, "Use 110 V.")
    _ = sync_device(ana, edit corrected, 256)
    _ = save(ana, "radio", 1, "Second")
    _ = save(ana, "motor", 2, "Use 110 V, please.")

    expect mark_urgent(ana, "motor", 2) == 403
    expect mark_urgent(admin, "motor", 0) == 404 and mark_urgent(admin, "motor", 4) == 404
    expect mark_urgent(admin, "motor", 2) == 204 and mark_urgent(admin, "motor", 1) == 204
    behind.editing = ["radio"]
    expect reasons(ana, behind) == ["motor urgent", "radio conflict"]
    expect reasons(ana, Device {}) == ["motor urgent", "radio routine"]
    expect reasons(ana, corrected) == ["radio routine", "motor routine"]

    expect ana.delete("/articles/motor/urgent").status() == 403
    expect admin.delete("/articles/motor/urgent").status() == 204
    expect reasons(ana, behind) == ["radio conflict", "motor routine"]
  })
}

test "a member decides what's urgent only while they're a moderator" with scenarios {
  with_server(() => {
    (admin, ana) = (log_in("admin"), sign_up("ana"))
    _ = save(ana, "motor", 0, "Use 110 V.")
    _ = set_standing(admin, "ana", "moderator")
    expect mark_urgent(ana, "motor", 1) == 204

    _ = set_standing(admin, "ana", "member")
    expect ana.delete("/articles/motor/urgent").status() == 403
    expect reasons(ana, Device {}) == ["motor urgent"]
  })
}

test "an urgent correction interrupts a large article, which then goes on" with scenarios {
  with_server(() => {
    admin = log_in("admin")
    var phone = Device {}
    _ = save(admin, "large", 0, steps(50))
    first = sync_device(admin, edit phone, 256).frames[0]
    _ = save(admin, "motor", 0, "Use 110 V.")
    _ = mark_urgent(admin, "motor", 1)

    expect sync_device(admin, edit phone, 256).frames.map(frame => (frame.name, frame.start))
      == [("motor", 0), ("large", first.count)]
  })
}

test "an urgent notice is repeated until the correction is on its way" with scenarios {
  with_server(() => {
    admin = log_in("admin")
    var phone = Device {}
    for name in ["motor", "radio"] {
      _ = save(admin, name, 0, steps(50))
      _ = mark_urgent(admin, name, 1)
    }

    for _ in 0..2 {
      expect sync_device(admin, edit phone, 256).stale == ["radio 1 urgent"]
    }
  })
}
