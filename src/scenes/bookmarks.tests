// What a bookmark stands for, and which ones are kept.
import tasks
import server/scenarios { Reply, TestClient, day, kill, power_loss, set_disk_fault, start, wait }
import /src/club {
  begun_copy, bookmark_after, bookmark_of, log_in, mark_urgent, save, send_sync, sign_up, steps,
}
import /src/device { Given }
import /src/main { with_server }
import /src/samples {
  club_with, fan_1, fan_2, fan_2_patch, fan_3, pump_1, save_sample, tv_1, tv_piece, whole_fan_3,
  whole_tv,
}

fn is_unknown(reply: Reply) -> Bool {
  reply.status() == 409 and reply.text_at("error") == "unknown_bookmark"
}

fn disk_writes() -> Int { scenarios.count_writes_containing("") }

const first_fan = "whole fan 0 1 fans routine 218aa448 37\nUnplug the fan. Fit a 2 uF capacitor.\n"
const first_pump = "whole pump 0 1 pumps routine 65b8c74f 15\nPrime the pump.\n"
const fan_patch = fan_2_patch("routine")

test "a bookmark stands for what a reply gave, and only a device gets one" with scenarios {
  with_server(() => {
    (_, ana) = club_with([fan_1, pump_1])
    writes = disk_writes()
    expect send_sync(ana).body == "{first_fan}{first_pump}end 0 500\n"
    expect disk_writes() == writes

    a = bookmark_after(send_sync(ana, "phone"), "{first_fan}{first_pump}end 0 500")
    expect disk_writes() > writes
    b = bookmark_after(send_sync(ana, "phone", a), "end 0 500")
    _ = bookmark_after(send_sync(ana, "phone", b, budget: 5_000_000), "end 0 1048576")
  })
}

test "a bookmark can be sent again after lost replies and a crash" with scenarios {
  with_server(() => {
    (admin, ana) = club_with([fan_1, pump_1])
    a = bookmark_of(send_sync(ana, "phone"))
    b = bookmark_of(send_sync(ana, "phone", a))
    _ = save_sample(admin, fan_2)
    var c = bookmark_after(send_sync(ana, "phone", b), "{fan_patch}end 0 500")

    kill()
    start([])
    for _ in 0..10 {
      c = bookmark_after(send_sync(ana, "phone", b), "{fan_patch}end 0 500")
    }

    d = bookmark_after(send_sync(ana, "phone", c), "end 0 500")
    expect is_unknown(send_sync(ana, "phone", a)) and is_unknown(send_sync(ana, "phone", b))

    wait(400 * day)
    _ = bookmark_after(send_sync(log_in("ana"), "phone", d), "end 0 500")
  })
}

test "an entry in held replaces the bookmark's, and an edit changes no bookmark" with scenarios {
  with_server(() => {
    (_, ana) = club_with([fan_1, pump_1])
    d = bookmark_of(send_sync(ana, "phone"))
    for dropped in [Given.number(0), :text("1:00000000")] {
      reply = send_sync(ana, "phone", d, held: [("pump", dropped)])
      _ = bookmark_after(reply, "{first_pump}end 0 500")
    }

    _ = save(ana, "pump", 1, "Prime the pump twice.", topic: "pumps")
    expect send_sync(ana, "phone", d).body.starts_with("patch pump 1 2 pumps routine c1be15e7 ")
    edited = send_sync(ana, "phone", d, held: [("pump", :text("2:c1be15e7"))])
    e = bookmark_after(edited, "end 0 500")
    _ = bookmark_after(send_sync(ana, "phone", e), "end 0 500")
  })
}

test "a version or a name that the server didn't have isn't remembered once it does"
    with scenarios {
  with_server(() => {
    (admin, ana) = (log_in("admin"), sign_up("ana"))
    _ = save(admin, "large", 0, steps(50))
    for name in ["fan", "pump"] { _ = save(admin, name, 0, "First") }
    held: List<(Text, Given)> = [
      ("fan", :number(2)),
      ("pump", :text("1:00000000")),
      ("radio", :number(1)),
    ]
    bookmark = bookmark_of(send_sync(ana, "phone", held: held, noticed: [("radio", 1)]))

    _ = save(admin, "fan", 1, "Second")
    _ = save(admin, "radio", 0, "First")
    editing = send_sync(ana, "phone", bookmark, editing: ["large", "radio"])
    expect editing.contains("stale radio 1 conflict")
    rest = send_sync(ana, "phone", bookmark, held: [("large", :number(1))])
    expect ["fan 0 2", "pump 0 1", "radio 0 1"].all(frame => rest.contains("whole {frame}"))
  })
}

// Returns the bookmark of a reply that has a piece of `tv`, and a notice of version 3 of `fan`.
fn begin_tv(admin: TestClient, member: TestClient) -> Text {
  _ = save_sample(admin, fan_2)
  f = bookmark_of(send_sync(member, "phone"))
  _ = save_sample(admin, tv_1)
  _ = save_sample(admin, fan_3)
  front = "{tv_piece("routine", 0, 173)}stale fan 3 routine\nend 2 273"
  bookmark_after(send_sync(member, "phone", f, budget: 273), front)
}

test "a bookmark covers notices but not pieces, and an urgent notice is repeated" with scenarios {
  with_server(() => {
    (admin, ana) = club_with([fan_1, pump_1])
    g = begin_tv(admin, ana)
    begun = begun_copy(:text("1:9007ddb2"), 173)
    resumed = send_sync(ana, "phone", g, budget: 273, partial: [("tv", begun)])
    _ = bookmark_after(resumed, "{tv_piece("routine", 173, 191)}end 2 273")
    afresh = send_sync(ana, "phone", g, budget: 273)
    _ = bookmark_after(afresh, "{tv_piece("routine", 0, 193)}end 2 273")
    reminded = send_sync(ana, "phone", g, budget: 273, noticed: [("fan", 0)])
    expect reminded.contains("stale fan 3 routine")

    expect mark_urgent(admin, "tv", 1) == 204 and mark_urgent(admin, "fan", 3) == 204
    front = "{tv_piece("urgent", 0, 175)}stale fan 3 urgent\nend 2 273"
    _ = bookmark_after(send_sync(ana, "phone", g, budget: 273), front)
  })
}

test "a bookmark that's malformed or isn't the device's is refused, and changes nothing"
    with scenarios {
  with_server(() => {
    (_, ana) = club_with([fan_1, pump_1])
    beto = sign_up("beto")
    g = bookmark_of(send_sync(ana, "phone"))
    _ = bookmark_of(send_sync(beto, "phone"))
    writes = disk_writes()
    for body in [
      `{"budget":500,"bookmark":"IT"}`.replace("IT", g),
      `{"budget":500,"device":null}`,
      `{"budget":500,"device":"phone","bookmark":null}`,
      `{"budget":500,"device":"phone","bookmark":1234567890123456}`,
    ] {
      expect ana.post("/sync", body).status() == 400
    }

    for name in ["Phone", "", "a".repeat(49)] { expect send_sync(ana, name).status() == 400 }

    for digits in ["0123456789abcde", "0123456789ABCDEF", "0123456789abcdeg", "{g}0", ""] {
      expect send_sync(ana, "phone", digits).status() == 400
    }

    expect is_unknown(send_sync(ana, "laptop", g)) and is_unknown(send_sync(beto, "phone", g))
    expect disk_writes() == writes
    _ = bookmark_after(send_sync(ana, "phone", g), "end 0 500")
  })
}

test "a fifth device replaces the one that has gone longest without a bookmark" with scenarios {
  with_server(() => {
    (_, ana) = club_with([fan_1, pump_1])
    var given = Map<Text, Text>()
    for name in ["phone", "d1", "d2", "d3"] { given[name] = bookmark_of(send_sync(ana, name)) }

    _ = bookmark_of(send_sync(ana, "phone", given["phone"]))
    given["d4"] = bookmark_of(send_sync(ana, "d4"))

    expect is_unknown(send_sync(ana, "d1", given["d1"]))
    for name in ["d2", "d3", "d4", "phone"] {
      _ = bookmark_after(send_sync(ana, name, given[name]), "end 0 500")
    }
  })
}

test "with the disk full, a sync is answered without a bookmark" with scenarios {
  with_server(() => {
    (admin, ana) = club_with([fan_1, pump_1])
    member = each(ana, admin)
    g = begin_tv(admin, member)
    expect mark_urgent(admin, "tv", 1) == 204 and mark_urgent(admin, "fan", 3) == 204

    set_disk_fault(:full)
    front = "{tv_piece("urgent", 0, 175)}stale fan 3 urgent\nend 2 273"
    expect send_sync(member, "phone", g, budget: 273).body.starts_with(front)
    (tv, fan) = (whole_tv("urgent"), whole_fan_3("urgent"))
    expect send_sync(member, "phone", g, budget: 5_000, held: [("pump", :number(0))]).body
      == "{tv}{fan}{first_pump}end 0 5000\n"

    set_disk_fault(:ok)
    _ = bookmark_after(send_sync(member, "phone", g, budget: 5_000), "{tv}{fan}end 0 5000")
  })
}

test "whatever fails, the bookmark that was sent still works, and so does one that was given"
    with scenarios {
  set_time_limit(120s)
  with_server(() => {
    (admin, ana) = club_with([fan_1, pump_1])
    sent = bookmark_of(send_sync(ana, "phone"))
    _ = save_sample(admin, fan_2)
    reply = simulate(() => send_sync(ana, "phone", sent))

    power_loss()
    start([])
    is_lost = each(true, false)
    if is_lost or reply.end is not :status(200) or reply.body == "{fan_patch}end 0 500\n" {
      _ = bookmark_after(send_sync(ana, "phone", sent), "{fan_patch}end 0 500")
    } else {
      given = bookmark_after(reply, "{fan_patch}end 0 500")
      _ = bookmark_after(send_sync(ana, "phone", given), "end 0 500")
    }
  })
}

test "of one device's syncs at the same time, one bookmark is kept, with its own meaning"
    with scenarios {
  with_server(() => {
    (admin, ana) = club_with([fan_1, pump_1])
    sent = bookmark_of(send_sync(ana, "phone"))
    for i in 0..3 { _ = save(admin, "a{i}", 0, steps(20)) }

    // The sync at `i` leaves `i + 1` of those articles unfinished, so the last gets `sent` again.
    replies = simulate(only: [], () => tasks.map_index(3, i => {
      send_sync(ana, "phone", sent, budget: 1_156 - 450 * i)
    }))

    next = replies.map(reply => send_sync(ana, "phone", bookmark_of(reply), budget: 5_000))
    expect next.count(reply => is_unknown(reply)) == 2
    for i, reply in next {
      expect is_unknown(reply) or reply.body.count("whole ") == i + 1
    }
  })
}

test "devices that sync during an edit each get a bookmark for just what they have" with scenarios {
  with_server(() => {
    (admin, ana) = club_with([fan_1, pump_1])
    replies = simulate(only: [], () => tasks.map_index(6, i => {
      if i < 5 { send_sync(ana, "d{i}") } else { save_sample(admin, fan_2) }
    }))

    next = List.filled_by(5, i => send_sync(ana, "d{i}", bookmark_of(replies[i])))
    expect next.count(reply => is_unknown(reply)) == 1
    for i, reply in next {
      frames = if replies[i].body.starts_with(first_fan) { fan_patch } else { "" }
      if not is_unknown(reply) { _ = bookmark_after(reply, "{frames}end 0 500") }
    }
  })
}
