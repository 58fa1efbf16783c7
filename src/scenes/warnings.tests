// Giving a warning, and which replies have it.
import tasks
import server/scenarios { TestClient, kill, power_loss, start }
import /src/club {
  begun_copy, bookmark_after, invite, join, log_in, mark_urgent, save, send_sync, set_standing,
  sign_up, sync_device,
}
import /src/device { Device, Given }
import /src/main { with_server }
import /src/samples {
  Sample, club_with, fan_1, fan_2, fan_2_patch, fan_3, only_fan, save_sample, tv_1, tv_piece,
  whole_fan_3, whole_tv,
}

const first_copies: List<(Text, Given)> = [("tv", :number(1)), ("fan", :number(1))]

test "a warning that's malformed or isn't a moderator's is refused, and changes nothing"
    with scenarios {
  with_server(() => {
    (admin, ana) = club_with([tv_1, fan_1, fan_2])
    _ = save_sample(admin, fan_3)
    for bad in [
      `""`,
      "null",
      "7",
      `["Hot."]`,
      `"a\nend 0 500"`,
      `"a\tb"`,
      `"\u0000"`,
      `"\u001f"`,
      `"\u007f"`,
      `"\ud800"`,
      "\"{"ñ".repeat(100)}x\"",
    ] {
      body = `{"version":3,"warning":IT}`.replace("IT", bad)
      expect admin.put("/articles/fan/urgent", body).status() == 400
    }

    expect mark_urgent(admin, "fan", 9, "Hot.") == 404 and mark_urgent(ana, "fan", 3, "Hot.") == 403
    expect send_sync(ana, held: first_copies).body == "{whole_fan_3("routine")}end 0 500\n"
    expect mark_urgent(admin, "fan", 3, "ñ".repeat(100)) == 204
    expect send_sync(ana, budget: 1_000, held: first_copies).body
      == "warn fan 3 {"ñ".repeat(100)}\n{whole_fan_3("urgent")}end 0 1000\n"
  })
}

const burns = "A 2 uF capacitor burns the motor."
const fan_warning = "warn fan 2 A 2 uF capacitor burns the motor.\n"

test "a warning comes first for a member who lacks the version that was marked" with scenarios {
  with_server(() => {
    (admin, ana) = club_with([tv_1, fan_1, fan_2])
    expect mark_urgent(admin, "fan", 2, burns) == 204
    expect send_sync(ana, held: first_copies).body == """
      warn fan 2 A 2 uF capacitor burns the motor.
      patch fan 1 2 fans urgent 037070ba 12
      [[22,1,"4"]]
      end 0 500

      """

    whole = "whole fan 0 2 fans urgent 037070ba 37\nUnplug the fan. Fit a 4 uF capacitor.\n"
    for reply in [
      send_sync(ana, held: [("tv", :number(1))]),
      send_sync(ana, held: [("tv", :number(1)), ("fan", :text("2:00000000"))]),
    ] {
      expect reply.body == "{fan_warning}{whole}end 0 500\n"
    }

    expect send_sync(ana, held: [("tv", :number(1)), ("fan", :number(2))]).body == "end 0 500\n"

    _ = save_sample(admin, fan_3)
    expect send_sync(ana, held: first_copies).body
      == "{fan_warning}{whole_fan_3("urgent")}end 0 500\n"
    expect send_sync(ana, held: [("tv", :number(1)), ("fan", :number(2))]).body
      == "{whole_fan_3("routine")}end 0 500\n"
  })
}

const both_warnings = "warn tv 1 ¡Alta tensión!\n{fan_warning}"

fn warn_of_both(admin: TestClient) {
  expect mark_urgent(admin, "fan", 2, burns) == 204
  _ = save_sample(admin, fan_3)
  expect mark_urgent(admin, "tv", 1, "¡Alta tensión!") == 204
}

test "warnings come in the order of their articles, out of the budget, and in every sync"
    with scenarios {
  with_server(() => {
    (admin, ana) = club_with([tv_1, fan_1, fan_2])
    warn_of_both(admin)
    ending = "stale fan 3 urgent\nend 2 500\n"
    expect send_sync(ana, held: only_fan).body
      == "{both_warnings}{tv_piece("urgent", 0, 347)}{ending}"

    begun = begun_copy(:number(1), 347)
    expect send_sync(ana, held: only_fan, partial: [("tv", begun)], noticed: [("fan", 3)]).body
      == "{both_warnings}{tv_piece("urgent", 347, 345)}{ending}"
  })
}

test "warnings outlast a crash, and a bookmark ends them only with their corrections"
    with scenarios {
  with_server(() => {
    (admin, ana) = club_with([tv_1, fan_1, fan_2])
    warn_of_both(admin)
    if each(true, false) { kill() } else { power_loss() }
    start([])

    begun = "{both_warnings}{tv_piece("urgent", 0, 347)}stale fan 3 urgent\nend 2 517"
    a = bookmark_after(send_sync(ana, "phone", budget: 517, held: only_fan), begun)
    finished = "{both_warnings}{whole_tv("urgent")}{whole_fan_3("urgent")}end 0 5000"
    b = bookmark_after(send_sync(ana, "phone", a, budget: 5_000), finished)
    _ = bookmark_after(send_sync(ana, "phone", b), "end 0 500")
  })
}

test "a warning is replaced and removed with its mark" with scenarios {
  with_server(() => {
    (admin, ana) = club_with([tv_1, fan_1, fan_2])
    warn_of_both(admin)
    urgent = "{whole_fan_3("urgent")}end 0 500\n"
    for (version, warning) in [(2, `Use "4 uF".`), (1, "Old.")] {
      expect mark_urgent(admin, "fan", version, warning) == 204
      expect send_sync(ana, held: first_copies).body == "warn fan 2 Use \"4 uF\".\n{urgent}"
    }

    expect mark_urgent(admin, "fan", 3) == 204
    expect send_sync(ana, held: first_copies).body == urgent
    expect mark_urgent(admin, "fan", 3, "Oil only.") == 204
    expect send_sync(ana, held: first_copies).body == "warn fan 3 Oil only.\n{urgent}"
    expect admin.delete("/articles/fan/urgent").status() == 204
    expect send_sync(ana, held: first_copies).body == "{whole_fan_3("routine")}end 0 500\n"
  })
}

test "a barred moderator's correction stays, and their invitation waits for their standing"
    with scenarios {
  with_server(() => {
    (admin, _) = club_with([fan_1])
    luis = sign_up("luis")
    expect set_standing(admin, "luis", "moderator") == 204
    code = invite(luis)
    _ = save_sample(luis, fan_2)
    expect mark_urgent(luis, "fan", 2, "Burns.") == 204
    expect set_standing(admin, "luis", "barred") == 204

    expect send_sync(admin, held: only_fan).body
      == "warn fan 2 Burns.\n{fan_2_patch("urgent")}end 0 500\n"
    expect admin.get("/articles/fan").text_at("author") == "luis"
    expect join("beto", code).status() == 403
    for (standing, status) in [("member", 403), ("moderator", 201)] {
      expect set_standing(admin, "luis", standing) == 204
      expect join("beto", code).status() == status
    }
  })
}

test "an edit that undoes a correction is urgent only for those who lack the marked version"
    with scenarios {
  with_server(() => {
    (admin, ana) = club_with([fan_1, fan_2])
    expect mark_urgent(admin, "fan", 2, "Burns.") == 204
    _ = save_sample(ana, Sample { ..fan_1, version: 3 })

    expect send_sync(admin, held: only_fan).body
      == "warn fan 2 Burns.\npatch fan 1 3 fans urgent 218aa448 2\n[]\nend 0 500\n"
    expect send_sync(admin, held: [("fan", :number(2))]).body
      == "patch fan 2 3 fans routine 218aa448 12\n[[22,1,\"2\"]]\nend 0 500\n"
  })
}

test "a warning arrives just as it was written" with scenarios {
  with_server(() => {
    (admin, ana) = club_with([tv_1, fan_1, fan_2])
    for text in [
      " ",
      "  Hot.  ",
      `a\nb <b> %0A {x} ~`,
      "\u{80}\u{85}\u{2028}\u{feff}🔥",
      "end 0 500",
    ] {
      expect mark_urgent(admin, "fan", 2, text) == 204
      expect send_sync(ana, held: first_copies).body.starts_with("warn fan 2 {text}\npatch fan ")
    }
  })
}

test "a warning that would stop an article from arriving is left out, but not a shorter one"
    with scenarios {
  with_server(() => {
    (admin, ana) = club_with([tv_1, fan_1, fan_2])
    long = "!".repeat(200)
    expect mark_urgent(admin, "tv", 1, long) == 204 and mark_urgent(admin, "fan", 2, burns) == 204
    expect send_sync(ana, budget: 256, held: only_fan).body
      == "{fan_warning}{tv_piece("urgent", 0, 130)}stale fan 2 urgent\nend 2 256\n"

    // Each of these is the least budget for its warnings.
    for (budget, lines) in [(296, "warn tv 1 {long}\n"), (341, "warn tv 1 {long}\n{fan_warning}")] {
      expect send_sync(ana, budget: budget, held: only_fan).body
        == "{lines}{tv_piece("urgent", 0, 32)}end 2 {budget}\n"
      expect not send_sync(ana, budget: budget - 1, held: only_fan).body.starts_with(lines)
    }
  })
}

test "a warning is sent if the reply fits with it, to the byte" with scenarios {
  with_server(() => {
    (admin, _) = club_with([fan_1, fan_2])
    long = "x".repeat(200)
    _ = mark_urgent(admin, "fan", 2, long)
    (line, patch) = ("warn fan 2 {long}\n", fan_2_patch("urgent"))
    for budget in 273..=280 {
      reply = send_sync(admin, budget: budget, held: only_fan).body
      expect reply == "{line}{patch}end 0 {budget}\n" and reply.size == 273
    }

    expect send_sync(admin, budget: 272, held: only_fan).body == "{patch}end 0 272\n"
    bookmarked = send_sync(admin, "phone", budget: 290, held: only_fan)
    _ = bookmark_after(bookmarked, "{line}{patch}end 0 290")
    _ = bookmark_after(send_sync(admin, "phone", budget: 289, held: only_fan), "{patch}end 0 289")

    _ = save_sample(admin, tv_1)
    _ = mark_urgent(admin, "tv", 1, long)
    fullest = send_sync(admin, budget: 296, held: [("fan", :number(2))]).body
    expect fullest == "warn tv 1 {long}\n{tv_piece("urgent", 0, 32)}end 1 296\n"
    expect fullest.size == 296
    unwarned = send_sync(admin, budget: 295, held: [("fan", :number(2))]).body
    expect unwarned.starts_with("whole tv ")
  })
}

test "a budget's extra digit can leave out a warning beside a bookmark" with scenarios {
  with_server(() => {
    admin = log_in("admin")
    var lines = List<Text>()
    for (name, size) in [("a", 200), ("b", 200), ("c", 200), ("d", 200), ("e", 89)] {
      _ = save(admin, name, 0, "x", topic: "t")
      _ = mark_urgent(admin, name, 1, "w".repeat(size))
      lines.push("warn {name} 1 {"w".repeat(size)}\n")
    }

    all_five = "{lines.join("")}whole a 0 1 t urgent 8cdc1683 1\nx\n"
    first_four = "{lines[..4].join("")}whole a "
    listed = send_sync(admin, budget: 983).body
    expect listed == "{all_five}end 4 983\n" and listed.size == 983
    expect send_sync(admin, budget: 982).body.starts_with(first_four)

    expect send_sync(admin, "phone", budget: 1_000).body.starts_with(first_four)
    bookmarked = send_sync(admin, "phone", budget: 1_001)
    _ = bookmark_after(bookmarked, "{all_five}end 4 1001")
    expect bookmarked.body.size == 1_001
  })
}

// Returns the admin, and the line of each warning.
fn club_with_cookers() -> (TestClient, List<Text>) {
  (admin, warning) = (log_in("admin"), "w".repeat(100))
  for i in 0..8 {
    _ = save(admin, "cooker-{i}", 0, "x".repeat(2_600), topic: "cookers")
    _ = mark_urgent(admin, "cooker-{i}", 1, warning)
  }

  (admin, List.filled_by(8, i => "warn cooker-{i} 1 {warning}\n"))
}

fn cooker_piece(offset: Int, count: Int) -> Text {
  "whole cooker-0 0 1 cookers urgent 1207b5ff {offset}+{count}/2600\n{"x".repeat(count)}\n"
}

test "warnings leave most of the budget to their corrections" with scenarios {
  with_server(() => {
    (admin, lines) = club_with_cookers()
    notices = List.filled_by(6, i => "stale cooker-{i + 1} 1 urgent\n").join("")
    expect send_sync(admin, budget: 1_000).body
      == "{lines[..3].join("")}{cooker_piece(0, 432)}{notices}end 8 1000\n"

    var phone = Device {}
    for _ in 0..50 { _ = sync_device(admin, edit phone, 1_000) }
    expect phone.copies.size == 8
  })
}

test "warnings may take all that a finished first frame leaves" with scenarios {
  with_server(() => {
    (admin, lines) = club_with_cookers()
    reply = send_sync(admin, budget: 1_100, partial: [("cooker-0", begun_copy(:number(1), 2_550))])
    expect reply.body.starts_with("{lines.join("")}{cooker_piece(2_550, 50)}")
  })
}

test "whatever fails, a mark has its own warning, and an acknowledged one is kept" with scenarios {
  set_time_limit(120s)
  with_server(() => {
    (admin, ana) = club_with([tv_1, fan_1, fan_2])
    _ = mark_urgent(admin, "fan", 2, burns)
    _ = save_sample(admin, fan_3)
    reply = simulate(() => admin.put("/articles/fan/urgent", `{"version":3,"warning":"Oil only."}`))

    power_loss()
    start([])
    first_line = "{send_sync(ana, held: first_copies).body.cut('\n').0}\n"
    expect first_line == "warn fan 3 Oil only.\n"
      or (reply.end is not :status(204) and first_line == fan_warning)
  })
}

test "of marks at the same time, the latest version's wins, and a sync never mixes two"
    with scenarios {
  with_server(() => {
    (admin, ana) = club_with([tv_1, fan_1, fan_2])
    _ = save_sample(admin, fan_3)
    _ = mark_urgent(admin, "fan", 1, "About 1")
    replies = simulate(only: [], () => tasks.map_index(3, i => {
      if i < 2 {
        "{mark_urgent(admin, "fan", 2 + i, "About {2 + i}")}"
      } else {
        send_sync(ana, held: [("tv", :number(1))]).body
      }
    }))

    rest = "{whole_fan_3("urgent")}end 0 500\n"
    expect replies[..2] == ["204", "204"]
    expect [1, 2, 3].any(version => replies[2] == "warn fan {version} About {version}\n{rest}")
    expect send_sync(ana, held: first_copies).body == "warn fan 3 About 3\n{rest}"
  })
}
