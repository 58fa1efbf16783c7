// When a begun transfer starts again, and that an article arrives however it's edited on the way.
import server/scenarios { Reply, TestClient }
import /src/club { begun_copy, log_in, mark_urgent, save, send_sync, sign_up, steps, sync_device }
import /src/device { Device }
import /src/main { with_server }
import /src/samples { club_with, fan_1, fan_2, only_fan, save_sample, tv_1 }

test "an article that's edited on the way is finished, and then patched" with scenarios {
  with_server(() => {
    ana = sign_up("ana")
    _ = save(ana, "motor", 0, steps(50))
    var phone = Device {}
    _ = sync_device(ana, edit phone, 700)

    _ = save(ana, "motor", 1, steps(51))
    received = sync_device(ana, edit phone, 700)
    expect received.frames.map(frame => (frame.from, frame.version, frame.latest))
      == [(0, 1, 2), (1, 2, 2)]
    expect received.left == 0 and phone.copies.get("motor")?.text == steps(51)
  })
}

test "a large patch arrives in pieces, unless starting again has become cheaper" with scenarios {
  with_server(() => {
    ana = sign_up("ana")
    _ = save(ana, "motor", 0, steps(50))
    var phone = Device {}
    _ = sync_device(ana, edit phone, 2_000)
    _ = save(ana, "motor", 1, steps(90))
    expect sync_device(ana, edit phone, 500).summary() == "patch motor"

    var tablet = copy phone
    expect sync_device(ana, edit tablet, 600).frames[0].start > 0
    expect tablet.copies.get("motor")?.text == steps(90)

    _ = save(ana, "motor", 2, steps(51))
    expect sync_device(ana, edit phone, 256).frames.map(frame => (frame.version, frame.start))
      == [(3, 0)]
  })
}

test "a transfer starts again for a shortcut that's no larger than its rest" with scenarios {
  with_server(() => {
    (_, ana) = club_with([fan_1, fan_2])

    // The text has 37 bytes, and the patch has 12.
    (offset, start) = each((25, "patch fan 1 2 "), (26, "whole fan 0 2 "))
    reply = send_sync(ana, held: only_fan, partial: [("fan", begun_copy(:number(2), offset))])
    expect reply.body.starts_with(start)
  })
}

test "an edit that was undone on the way doesn't cost a member the copy that they hold"
    with scenarios {
  with_server(() => {
    ana = sign_up("ana")
    var phone = Device {}
    _ = save(ana, "motor", 0, steps(500))
    _ = sync_device(ana, edit phone, 20_000)
    _ = save(ana, "motor", 1, "Oops! ".repeat(40))
    expect sync_device(ana, edit phone, 256).left == 1

    _ = save(ana, "motor", 2, steps(505))
    expect sync_device(ana, edit phone, 256).summary() == "patch motor"
    expect phone.copies.get("motor")?.text == steps(505)
  })
}

test "an article that's rewritten before every sync still arrives" with scenarios {
  with_server(() => {
    ana = sign_up("ana")
    var phone = Device {}
    for base in 0..6 {
      _ = save(ana, "motor", base, "{base}".repeat(450))
      _ = sync_device(ana, edit phone, 256)
    }

    expect phone.copies.get("motor")?.version == 3
  })
}

fn first_header(reply: Reply) -> Text { reply.body.cut('\n').0 }

test "a section that's rewritten between each two syncs arrives, and so does what's behind it"
    with scenarios {
  with_server(() => {
    (admin, is_marked, growth) = (log_in("admin"), each(true, false), each(0, 1, -1))
    var phone = Device {}
    intro = "Unplug the set first.\n"
    _ = save(admin, "tv", 0, intro, topic: "tv")
    _ = sync_device(admin, edit phone, 500)
    _ = save(admin, "tv", 1, intro + "a".repeat(600), topic: "tv")
    _ = save(admin, "fan", 0, "Fit 4 uF.")
    if is_marked {
      _ = (mark_urgent(admin, "tv", 2), mark_urgent(admin, "fan", 1))
    }

    for i in 0..5 {
      reply = admin.post("/sync", phone.request(500))
      _ = phone.receive(reply.bytes(), 500)
      if is_marked and i < 2 {
        range = ["0+421/611", "421+190/611 3"][i]
        expect first_header(reply) == "patch tv 1 2 tv urgent b21e2687 {range}"
      }

      letters = ["b", "a"][i % 2].repeat(600 + growth * (i + 1))
      _ = save(admin, "tv", 2 + i, intro + letters, topic: "tv")
    }

    expect phone.copies.has("fan") and phone.copies["tv"].version > 1
  })
}

type Quarter = Int where 0 <= it <= 4
type Letters = Int where 0 <= it <= 1_000

// An edit that leaves some of the four quarters of an article's first text, and adds letters.
data Rewrite { start: Quarter, end: Quarter, letters: Letters }
type Rewrites = List<Rewrite> where 1 <= it.size <= 4

// Goes round these edits, one before each sync, and expects the article to arrive for no more than
// twice the first payload that was begun.
fn check_arrives(rewrites: [Rewrite], is_marked: Bool) {
  with_server(() => {
    admin = log_in("admin")
    var phone = Device {}, allowed = 0
    _ = save(admin, "tv", 0, steps(100))
    _ = sync_device(admin, edit phone, 3_000)
    while phone.copies["tv"].version == 1 {
      base = admin.get("/articles/tv").int_at("version")
      rewrite = rewrites[(base - 1) % rewrites.size]
      kept = steps(100)[500 * min(rewrite.start, rewrite.end)..500 * rewrite.end]
      _ = save(admin, "tv", base, kept + ["a", "b", "c"][base % 3].repeat(rewrite.letters))
      if is_marked and base == 1 { _ = mark_urgent(admin, "tv", 2) }

      frame = sync_device(admin, edit phone, 256).frames[0]
      if base == 1 { allowed = 2 * frame.total }
      allowed -= frame.count
      expect allowed >= 0
    }
  })
}

test "however an article is edited between syncs, it arrives" (rewrites: Rewrites, is_marked: Bool)
    with scenarios {
  set_time_limit(120s)
  check_arrives(rewrites, is_marked)
}

test "an article arrives though each edit undoes the one before it" with scenarios {
  (letters, shrink) = (each(300, 1_000), each(0, 1, 150))
  halves = [
    Rewrite { start: 0, end: 2, letters },
    Rewrite { start: 2, end: 4, letters: letters - shrink },
  ]

  check_arrives(halves, each(true, false))
}

test "an undone edit's transfer is dropped though little of it is left" with scenarios {
  with_server(() => {
    (admin, text) = (log_in("admin"), "fix ".repeat(5_000))
    var phone = Device {}
    _ = save(admin, "tv", 0, text, topic: "tv")
    _ = sync_device(admin, edit phone, 30_000)
    _ = save(admin, "tv", 1, "Oops! ".repeat(80), topic: "tv")
    begun = admin.post("/sync", phone.request(500))
    expect first_header(begun) == "whole tv 0 2 tv routine da40350e 0+439/480"
    _ = phone.receive(begun.bytes(), 500)

    _ = save(admin, "tv", 2, text + "z".repeat(100), topic: "tv")
    expect admin.post("/sync", phone.request(500)).body
      == "patch tv 1 3 tv routine 899ce7d8 114\n[[20000,0,\"{"z".repeat(100)}\"]]\nend 0 500\n"
  })
}

// The first header for a member who holds version 1 of `tv`, and has begun a whole version 2.
fn header_after_undo(member: TestClient, offset: Int) -> Text {
  begun = begun_copy(:number(2), offset)
  reply = send_sync(member, budget: 256, held: [("tv", :number(1))], partial: [("tv", begun)])
  first_header(reply)
}

test "an edit that's simply undone never costs a member their copy" with scenarios {
  with_server(() => {
    (admin, size) = (log_in("admin"), each(1, 2, 3, 4, 480))
    for base, text in [steps(500), "!".repeat(size), steps(500)] {
      _ = save(admin, "tv", base, text)
    }

    for offset in [0, size / 2, size - 1] {
      expect header_after_undo(admin, offset).starts_with("patch tv 1 3 ")
    }
  })
}

test "a transfer is dropped for an undo only if that halves its payload" with scenarios {
  with_server(() => {
    (size, start) = each((227, "whole tv 0 2 "), (228, "patch tv 1 3 "))
    admin = log_in("admin")

    // The patch from the first of these to the last has 114 bytes.
    texts = [steps(500), "!".repeat(size), steps(500) + "z".repeat(100)]
    for base, text in texts { _ = save(admin, "tv", base, text) }
    expect header_after_undo(admin, 200).starts_with(start)
  })
}

// The headers that a member gets if they have the first `offset` bytes of version 1 of `tv`.
fn headers_after(member: TestClient, offset: Int) -> List<Text> {
  reply = send_sync(member, budget: 5_000, partial: [("tv", begun_copy(:number(1), offset))])
  reply.body.lines().filter(line => line.contains(" tv ")).map(line => Text(line))
}

test "a transfer of the text that an urgent rewrite corrects is dropped" with scenarios {
  with_server(() => {
    (admin, ana) = (log_in("admin"), sign_up("ana"))
    _ = save_sample(admin, tv_1)
    _ = save(admin, "tv", 1, "b".repeat(1_000), topic: "tv")
    expect headers_after(ana, 400) == [
      "whole tv 0 1 tv routine 9007ddb2 400+600/1000 2",
      "whole tv 0 2 tv routine b604a24f 1000",
    ]

    _ = mark_urgent(admin, "tv", 1)
    expect headers_after(ana, 400)
      == ["whole tv 0 1 tv urgent 9007ddb2 400+600/1000 2", "whole tv 0 2 tv urgent b604a24f 1000"]

    _ = mark_urgent(admin, "tv", 2)
    expect headers_after(ana, 400) == ["whole tv 0 2 tv urgent b604a24f 1000"]
  })
}

test "an uncorrected text is finished if that costs no more than starting again" with scenarios {
  with_server(() => {
    (admin, ana) = (log_in("admin"), sign_up("ana"))
    _ = save_sample(admin, tv_1)
    _ = save(admin, "tv", 1, "Unplug. {"fix ".repeat(250)}", topic: "tv")
    _ = mark_urgent(admin, "tv", 2)

    expect headers_after(ana, 55)
      == ["whole tv 0 1 tv urgent 9007ddb2 55+945/1000 2", "patch tv 1 2 tv urgent c21ba320 18"]
    expect headers_after(ana, 54) == ["whole tv 0 2 tv urgent c21ba320 1008"]
  })
}

test "an urgent correction arrives though its article is rewritten before every sync"
    with scenarios {
  with_server(() => {
    admin = log_in("admin")
    var phone = Device {}
    for base in 0..4 {
      _ = save(admin, "motor", base, "{base}".repeat(450))
      if base == 1 { _ = mark_urgent(admin, "motor", 2) }
      _ = sync_device(admin, edit phone, 256)
    }

    expect phone.copies.get("motor")?.version == 2
  })
}
