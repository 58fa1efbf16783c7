// These tests run the real server on a simulated network, disk and clock.
import random
import tasks
import server/access_test { Customer }
import server/request_search
import server/scenarios {
  Reply, TestClient, anonymous, day, kill, power_loss, set_disk_fault, start, wait,
}
import server/two_worlds
import ./club {
  begun_copy, log_in, mark_urgent, save, send_sync, set_standing, sign_up, steps, sync_device,
}
import ./device { Device, Frame, Given }
import ./model { Model, without_lost }
import ./samples {
  club_with, fan_1, fan_2, fan_2_patch, fan_3, pump_1, save_sample, tv_1, tv_piece, whole_fan_3,
  whole_tv,
}

pub fn with_server(scenario: fn()) { scenarios.run(main, settings: club.settings, scenario) }

// Earlier releases gave every admin the same role.
fn add_old_admin() {
  with saved_state.Store = saved_state_disk.open(database) {
    members.add_admin_from_env("OLD_NAME", "OLD_PASSWORD", database, role: 2)
  }
}

fn main_after_old_admin() -> u8 {
  add_old_admin() catch e { panic("{e}") }
  main()
}

// The scene starts this server itself, with an OLD_NAME and an OLD_PASSWORD for each such admin.
pub fn with_old_admins(scenario: fn()) {
  scenarios.run(main_after_old_admin, autostart: false, scenario)
}

// ## Bookmarks

fn bookmark_of(reply: Reply) -> Text {
  digits = reply.body.last_bytes(17).trim_end()
  expect reply.status() == 200 and reply.body.ends_with(" {digits}\n")
  expect digits.size == 16 and digits.bytes.all(digit => "0123456789abcdef".has(digit))
  digits
}

// Expects a body of just `front` and a bookmark, which it returns.
fn bookmark_after(reply: Reply, front: Str) -> Text {
  expect reply.body == "{front} {bookmark_of(reply)}\n"
  bookmark_of(reply)
}

fn is_unknown(reply: Reply) -> Bool {
  reply.status() == 409 and reply.text_at("error") == "unknown_bookmark"
}

fn disk_writes() -> Int { scenarios.count_writes_containing("") }

const first_fan = "whole fan 0 1 fans routine 218aa448 37\nUnplug the fan. Fit a 2 uF capacitor.\n"
const first_pump = "whole pump 0 1 pumps routine 65b8c74f 15\nPrime the pump.\n"
const fan_patch = fan_2_patch("routine")

test "a bookmark stands for what a reply gave, and only a device gets one" with scenarios {
  with_server(() => {
    (_, ana) = club_with([fan_1, pump_1])
    writes = disk_writes()
    expect send_sync(ana).body == "{first_fan}{first_pump}end 0 500\n"
    expect disk_writes() == writes

    a = bookmark_after(send_sync(ana, "phone"), "{first_fan}{first_pump}end 0 500")
    expect disk_writes() > writes
    b = bookmark_after(send_sync(ana, "phone", a), "end 0 500")
    _ = bookmark_after(send_sync(ana, "phone", b, budget: 5_000_000), "end 0 1048576")
  })
}

test "a bookmark can be sent again after lost replies and a crash" with scenarios {
  with_server(() => {
    (admin, ana) = club_with([fan_1, pump_1])
    a = bookmark_of(send_sync(ana, "phone"))
    b = bookmark_of(send_sync(ana, "phone", a))
    _ = save_sample(admin, fan_2)
    var c = bookmark_after(send_sync(ana, "phone", b), "{fan_patch}end 0 500")

    kill()
    start([])
    for _ in 0..10 {
      c = bookmark_after(send_sync(ana, "phone", b), "{fan_patch}end 0 500")
    }

    d = bookmark_after(send_sync(ana, "phone", c), "end 0 500")
    expect is_unknown(send_sync(ana, "phone", a)) and is_unknown(send_sync(ana, "phone", b))

    wait(400 * day)
    _ = bookmark_after(send_sync(log_in("ana"), "phone", d), "end 0 500")
  })
}

test "an entry in held replaces the bookmark's, and an edit changes no bookmark" with scenarios {
  with_server(() => {
    (_, ana) = club_with([fan_1, pump_1])
    d = bookmark_of(send_sync(ana, "phone"))
    for dropped in [Given.number(0), :text("1:00000000")] {
      reply = send_sync(ana, "phone", d, held: [("pump", dropped)])
      _ = bookmark_after(reply, "{first_pump}end 0 500")
    }

    _ = save(ana, "pump", 1, "Prime the pump twice.", topic: "pumps")
    expect send_sync(ana, "phone", d).body.starts_with("patch pump 1 2 pumps routine c1be15e7 ")
    edited = send_sync(ana, "phone", d, held: [("pump", :text("2:c1be15e7"))])
    e = bookmark_after(edited, "end 0 500")
    _ = bookmark_after(send_sync(ana, "phone", e), "end 0 500")
  })
}

test "a version or a name that the server didn't have isn't remembered once it does"
    with scenarios {
  with_server(() => {
    (admin, ana) = (log_in("admin"), sign_up("ana"))
    _ = save(admin, "large", 0, steps(50))
    for name in ["fan", "pump"] { _ = save(admin, name, 0, "First") }
    held: List<(Text, Given)> = [
      ("fan", :number(2)),
      ("pump", :text("1:00000000")),
      ("radio", :number(1)),
    ]
    bookmark = bookmark_of(send_sync(ana, "phone", held: held, noticed: [("radio", 1)]))

    _ = save(admin, "fan", 1, "Second")
    _ = save(admin, "radio", 0, "First")
    editing = send_sync(ana, "phone", bookmark, editing: ["large", "radio"])
    expect editing.contains("stale radio 1 conflict")
    rest = send_sync(ana, "phone", bookmark, held: [("large", :number(1))])
    expect ["fan 0 2", "pump 0 1", "radio 0 1"].all(frame => rest.contains("whole {frame}"))
  })
}

// Returns the bookmark of a reply that has a piece of `tv`, and a notice of version 3 of `fan`.
fn begin_tv(admin: TestClient, member: TestClient) -> Text {
  _ = save_sample(admin, fan_2)
  f = bookmark_of(send_sync(member, "phone"))
  _ = save_sample(admin, tv_1)
  _ = save_sample(admin, fan_3)
  front = "{tv_piece("routine", 0, 173)}stale fan 3 routine\nend 2 273"
  bookmark_after(send_sync(member, "phone", f, budget: 273), front)
}

test "a bookmark covers notices but not pieces, and an urgent notice is repeated" with scenarios {
  with_server(() => {
    (admin, ana) = club_with([fan_1, pump_1])
    g = begin_tv(admin, ana)
    begun = begun_copy(:text("1:9007ddb2"), 173)
    resumed = send_sync(ana, "phone", g, budget: 273, partial: [("tv", begun)])
    _ = bookmark_after(resumed, "{tv_piece("routine", 173, 191)}end 2 273")
    afresh = send_sync(ana, "phone", g, budget: 273)
    _ = bookmark_after(afresh, "{tv_piece("routine", 0, 193)}end 2 273")
    reminded = send_sync(ana, "phone", g, budget: 273, noticed: [("fan", 0)])
    expect reminded.contains("stale fan 3 routine")

    expect mark_urgent(admin, "tv", 1) == 204 and mark_urgent(admin, "fan", 3) == 204
    front = "{tv_piece("urgent", 0, 175)}stale fan 3 urgent\nend 2 273"
    _ = bookmark_after(send_sync(ana, "phone", g, budget: 273), front)
  })
}

test "a bookmark that's malformed or isn't the device's is refused, and changes nothing"
    with scenarios {
  with_server(() => {
    (_, ana) = club_with([fan_1, pump_1])
    beto = sign_up("beto")
    g = bookmark_of(send_sync(ana, "phone"))
    _ = bookmark_of(send_sync(beto, "phone"))
    writes = disk_writes()
    for body in [
      `{"budget":500,"bookmark":"IT"}`.replace("IT", g),
      `{"budget":500,"device":null}`,
      `{"budget":500,"device":"phone","bookmark":null}`,
      `{"budget":500,"device":"phone","bookmark":1234567890123456}`,
    ] {
      expect ana.post("/sync", body).status() == 400
    }

    for name in ["Phone", "", "a".repeat(49)] { expect send_sync(ana, name).status() == 400 }

    for digits in ["0123456789abcde", "0123456789ABCDEF", "0123456789abcdeg", "{g}0", ""] {
      expect send_sync(ana, "phone", digits).status() == 400
    }

    expect is_unknown(send_sync(ana, "laptop", g)) and is_unknown(send_sync(beto, "phone", g))
    expect disk_writes() == writes
    _ = bookmark_after(send_sync(ana, "phone", g), "end 0 500")
  })
}

test "a fifth device replaces the one that has gone longest without a bookmark" with scenarios {
  with_server(() => {
    (_, ana) = club_with([fan_1, pump_1])
    var given = Map<Text, Text>()
    for name in ["phone", "d1", "d2", "d3"] { given[name] = bookmark_of(send_sync(ana, name)) }

    _ = bookmark_of(send_sync(ana, "phone", given["phone"]))
    given["d4"] = bookmark_of(send_sync(ana, "d4"))

    expect is_unknown(send_sync(ana, "d1", given["d1"]))
    for name in ["d2", "d3", "d4", "phone"] {
      _ = bookmark_after(send_sync(ana, name, given[name]), "end 0 500")
    }
  })
}

test "with the disk full, a sync is answered without a bookmark" with scenarios {
  with_server(() => {
    (admin, ana) = club_with([fan_1, pump_1])
    member = each(ana, admin)
    g = begin_tv(admin, member)
    expect mark_urgent(admin, "tv", 1) == 204 and mark_urgent(admin, "fan", 3) == 204

    set_disk_fault(:full)
    front = "{tv_piece("urgent", 0, 175)}stale fan 3 urgent\nend 2 273"
    expect send_sync(member, "phone", g, budget: 273).body.starts_with(front)
    (tv, fan) = (whole_tv("urgent"), whole_fan_3("urgent"))
    expect send_sync(member, "phone", g, budget: 5_000, held: [("pump", :number(0))]).body
      == "{tv}{fan}{first_pump}end 0 5000\n"

    set_disk_fault(:ok)
    _ = bookmark_after(send_sync(member, "phone", g, budget: 5_000), "{tv}{fan}end 0 5000")
  })
}

test "whatever fails, the bookmark that was sent still works, and so does one that was given"
    with scenarios {
  set_time_limit(120s)
  with_server(() => {
    (admin, ana) = club_with([fan_1, pump_1])
    sent = bookmark_of(send_sync(ana, "phone"))
    _ = save_sample(admin, fan_2)
    reply = simulate(() => send_sync(ana, "phone", sent))

    power_loss()
    start([])
    is_lost = each(true, false)
    if is_lost or reply.end is not :status(200) or reply.body == "{fan_patch}end 0 500\n" {
      _ = bookmark_after(send_sync(ana, "phone", sent), "{fan_patch}end 0 500")
    } else {
      given = bookmark_after(reply, "{fan_patch}end 0 500")
      _ = bookmark_after(send_sync(ana, "phone", given), "end 0 500")
    }
  })
}

test "of one device's syncs at the same time, one bookmark is kept, with its own meaning"
    with scenarios {
  with_server(() => {
    (admin, ana) = club_with([fan_1, pump_1])
    sent = bookmark_of(send_sync(ana, "phone"))
    for i in 0..3 { _ = save(admin, "a{i}", 0, steps(20)) }

    // The sync at `i` leaves `i + 1` of those articles unfinished, so the last gets `sent` again.
    replies = simulate(only: [], () => tasks.map_index(3, i => {
      send_sync(ana, "phone", sent, budget: 1_156 - 450 * i)
    }))

    next = replies.map(reply => send_sync(ana, "phone", bookmark_of(reply), budget: 5_000))
    expect next.count(reply => is_unknown(reply)) == 2
    for i, reply in next {
      expect is_unknown(reply) or reply.body.count("whole ") == i + 1
    }
  })
}

test "devices that sync during an edit each get a bookmark for just what they have" with scenarios {
  with_server(() => {
    (admin, ana) = club_with([fan_1, pump_1])
    replies = simulate(only: [], () => tasks.map_index(6, i => {
      if i < 5 { send_sync(ana, "d{i}") } else { save_sample(admin, fan_2) }
    }))

    next = List.filled_by(5, i => send_sync(ana, "d{i}", bookmark_of(replies[i])))
    expect next.count(reply => is_unknown(reply)) == 1
    for i, reply in next {
      frames = if replies[i].body.starts_with(first_fan) { fan_patch } else { "" }
      if not is_unknown(reply) { _ = bookmark_after(reply, "{frames}end 0 500") }
    }
  })
}

// ## Warnings

const first_copies: List<(Text, Given)> = [("tv", :number(1)), ("fan", :number(1))]
const only_fan: List<(Text, Given)> = [("fan", :number(1))]

test "a warning that's malformed or isn't a moderator's is refused, and changes nothing"
    with scenarios {
  with_server(() => {
    (admin, ana) = club_with([tv_1, fan_1, fan_2])
    _ = save_sample(admin, fan_3)
    for bad in [
      `""`,
      "null",
      "7",
      `["Hot."]`,
      `"a\nend 0 500"`,
      `"a\tb"`,
      `"\u0000"`,
      `"\u001f"`,
      `"\u007f"`,
      `"\ud800"`,
      "\"{"ñ".repeat(100)}x\"",
    ] {
      body = `{"version":3,"warning":IT}`.replace("IT", bad)
      expect admin.put("/articles/fan/urgent", body).status() == 400
    }

    expect mark_urgent(admin, "fan", 9, "Hot.") == 404 and mark_urgent(ana, "fan", 3, "Hot.") == 403
    expect send_sync(ana, held: first_copies).body == "{whole_fan_3("routine")}end 0 500\n"
    expect mark_urgent(admin, "fan", 3, "ñ".repeat(100)) == 204
    expect send_sync(ana, budget: 1_000, held: first_copies).body
      == "warn fan 3 {"ñ".repeat(100)}\n{whole_fan_3("urgent")}end 0 1000\n"
  })
}

const burns = "A 2 uF capacitor burns the motor."
const fan_warning = "warn fan 2 A 2 uF capacitor burns the motor.\n"

test "a warning comes first for a member who lacks the version that was marked" with scenarios {
  with_server(() => {
    (admin, ana) = club_with([tv_1, fan_1, fan_2])
    expect mark_urgent(admin, "fan", 2, burns) == 204
    expect send_sync(ana, held: first_copies).body == """
      warn fan 2 A 2 uF capacitor burns the motor.
      patch fan 1 2 fans urgent 037070ba 12
      [[22,1,"4"]]
      end 0 500

      """

    whole = "whole fan 0 2 fans urgent 037070ba 37\nUnplug the fan. Fit a 4 uF capacitor.\n"
    for reply in [
      send_sync(ana, held: [("tv", :number(1))]),
      send_sync(ana, held: [("tv", :number(1)), ("fan", :text("2:00000000"))]),
    ] {
      expect reply.body == "{fan_warning}{whole}end 0 500\n"
    }

    expect send_sync(ana, held: [("tv", :number(1)), ("fan", :number(2))]).body == "end 0 500\n"

    _ = save_sample(admin, fan_3)
    expect send_sync(ana, held: first_copies).body
      == "{fan_warning}{whole_fan_3("urgent")}end 0 500\n"
    expect send_sync(ana, held: [("tv", :number(1)), ("fan", :number(2))]).body
      == "{whole_fan_3("routine")}end 0 500\n"
  })
}

const both_warnings = "warn tv 1 ¡Alta tensión!\n{fan_warning}"

fn warn_of_both(admin: TestClient) {
  expect mark_urgent(admin, "fan", 2, burns) == 204
  _ = save_sample(admin, fan_3)
  expect mark_urgent(admin, "tv", 1, "¡Alta tensión!") == 204
}

test "warnings come in the order of their articles, out of the budget, and in every sync"
    with scenarios {
  with_server(() => {
    (admin, ana) = club_with([tv_1, fan_1, fan_2])
    warn_of_both(admin)
    ending = "stale fan 3 urgent\nend 2 500\n"
    expect send_sync(ana, held: only_fan).body
      == "{both_warnings}{tv_piece("urgent", 0, 347)}{ending}"

    begun = begun_copy(:number(1), 347)
    expect send_sync(ana, held: only_fan, partial: [("tv", begun)], noticed: [("fan", 3)]).body
      == "{both_warnings}{tv_piece("urgent", 347, 345)}{ending}"
  })
}

test "warnings outlast a crash, and a bookmark ends them only with their corrections"
    with scenarios {
  with_server(() => {
    (admin, ana) = club_with([tv_1, fan_1, fan_2])
    warn_of_both(admin)
    if each(true, false) { kill() } else { power_loss() }
    start([])

    begun = "{both_warnings}{tv_piece("urgent", 0, 347)}stale fan 3 urgent\nend 2 517"
    a = bookmark_after(send_sync(ana, "phone", budget: 517, held: only_fan), begun)
    finished = "{both_warnings}{whole_tv("urgent")}{whole_fan_3("urgent")}end 0 5000"
    b = bookmark_after(send_sync(ana, "phone", a, budget: 5_000), finished)
    _ = bookmark_after(send_sync(ana, "phone", b), "end 0 500")
  })
}

test "a warning is replaced and removed with its mark" with scenarios {
  with_server(() => {
    (admin, ana) = club_with([tv_1, fan_1, fan_2])
    warn_of_both(admin)
    urgent = "{whole_fan_3("urgent")}end 0 500\n"
    for (version, warning) in [(2, `Use "4 uF".`), (1, "Old.")] {
      expect mark_urgent(admin, "fan", version, warning) == 204
      expect send_sync(ana, held: first_copies).body == "warn fan 2 Use \"4 uF\".\n{urgent}"
    }

    expect mark_urgent(admin, "fan", 3) == 204
    expect send_sync(ana, held: first_copies).body == urgent
    expect mark_urgent(admin, "fan", 3, "Oil only.") == 204
    expect send_sync(ana, held: first_copies).body == "warn fan 3 Oil only.\n{urgent}"
    expect admin.delete("/articles/fan/urgent").status() == 204
    expect send_sync(ana, held: first_copies).body == "{whole_fan_3("routine")}end 0 500\n"
  })
}

test "a warning arrives just as it was written" with scenarios {
  with_server(() => {
    (admin, ana) = club_with([tv_1, fan_1, fan_2])
    for text in [
      " ",
      "  Hot.  ",
      `a\nb <b> %0A {x} ~`,
      "\u{80}\u{85}\u{2028}\u{feff}🔥",
      "end 0 500",
    ] {
      expect mark_urgent(admin, "fan", 2, text) == 204
      expect send_sync(ana, held: first_copies).body.starts_with("warn fan 2 {text}\npatch fan ")
    }
  })
}

test "a warning that would stop an article from arriving is left out, but not a shorter one"
    with scenarios {
  with_server(() => {
    (admin, ana) = club_with([tv_1, fan_1, fan_2])
    long = "!".repeat(200)
    expect mark_urgent(admin, "tv", 1, long) == 204 and mark_urgent(admin, "fan", 2, burns) == 204
    expect send_sync(ana, budget: 256, held: only_fan).body
      == "{fan_warning}{tv_piece("urgent", 0, 130)}stale fan 2 urgent\nend 2 256\n"

    // Each of these is the least budget for its warnings.
    for (budget, lines) in [(296, "warn tv 1 {long}\n"), (341, "warn tv 1 {long}\n{fan_warning}")] {
      expect send_sync(ana, budget: budget, held: only_fan).body
        == "{lines}{tv_piece("urgent", 0, 32)}end 2 {budget}\n"
      expect not send_sync(ana, budget: budget - 1, held: only_fan).body.starts_with(lines)
    }
  })
}

test "a warning is sent if the reply fits with it, to the byte" with scenarios {
  with_server(() => {
    (admin, _) = club_with([fan_1, fan_2])
    long = "x".repeat(200)
    _ = mark_urgent(admin, "fan", 2, long)
    (line, patch) = ("warn fan 2 {long}\n", fan_2_patch("urgent"))
    for budget in 273..=280 {
      reply = send_sync(admin, budget: budget, held: only_fan).body
      expect reply == "{line}{patch}end 0 {budget}\n" and reply.size == 273
    }

    expect send_sync(admin, budget: 272, held: only_fan).body == "{patch}end 0 272\n"
    bookmarked = send_sync(admin, "phone", budget: 290, held: only_fan)
    _ = bookmark_after(bookmarked, "{line}{patch}end 0 290")
    _ = bookmark_after(send_sync(admin, "phone", budget: 289, held: only_fan), "{patch}end 0 289")

    _ = save_sample(admin, tv_1)
    _ = mark_urgent(admin, "tv", 1, long)
    fullest = send_sync(admin, budget: 296, held: [("fan", :number(2))]).body
    expect fullest == "warn tv 1 {long}\n{tv_piece("urgent", 0, 32)}end 1 296\n"
    expect fullest.size == 296
    unwarned = send_sync(admin, budget: 295, held: [("fan", :number(2))]).body
    expect unwarned.starts_with("whole tv ")
  })
}

// Returns the admin, and the line of each warning.
fn club_with_cookers() -> (TestClient, List<Text>) {
  (admin, warning) = (log_in("admin"), "w".repeat(100))
  for i in 0..8 {
    _ = save(admin, "cooker-{i}", 0, "x".repeat(2_600), topic: "cookers")
    _ = mark_urgent(admin, "cooker-{i}", 1, warning)
  }

  (admin, List.filled_by(8, i => "warn cooker-{i} 1 {warning}\n"))
}

fn cooker_piece(offset: Int, count: Int) -> Text {
  "whole cooker-0 0 1 cookers urgent 1207b5ff {offset}+{count}/2600\n{"x".repeat(count)}\n"
}

test "warnings leave most of the budget to their corrections" with scenarios {
  with_server(() => {
    (admin, lines) = club_with_cookers()
    notices = List.filled_by(6, i => "stale cooker-{i + 1} 1 urgent\n").join("")
    expect send_sync(admin, budget: 1_000).body
      == "{lines[..3].join("")}{cooker_piece(0, 432)}{notices}end 8 1000\n"

    var phone = Device {}
    for _ in 0..50 { _ = sync_device(admin, edit phone, 1_000) }
    expect phone.copies.size == 8
  })
}

test "warnings may take all that a finished first frame leaves" with scenarios {
  with_server(() => {
    (admin, lines) = club_with_cookers()
    reply = send_sync(admin, budget: 1_100, partial: [("cooker-0", begun_copy(:number(1), 2_550))])
    expect reply.body.starts_with("{lines.join("")}{cooker_piece(2_550, 50)}")
  })
}

test "whatever fails, a mark has its own warning, and an acknowledged one is kept" with scenarios {
  set_time_limit(120s)
  with_server(() => {
    (admin, ana) = club_with([tv_1, fan_1, fan_2])
    _ = mark_urgent(admin, "fan", 2, burns)
    _ = save_sample(admin, fan_3)
    reply = simulate(() => admin.put("/articles/fan/urgent", `{"version":3,"warning":"Oil only."}`))

    power_loss()
    start([])
    first_line = "{send_sync(ana, held: first_copies).body.cut('\n').0}\n"
    expect first_line == "warn fan 3 Oil only.\n"
      or (reply.end is not :status(204) and first_line == fan_warning)
  })
}

test "of marks at the same time, the latest version's wins, and a sync never mixes two"
    with scenarios {
  with_server(() => {
    (admin, ana) = club_with([tv_1, fan_1, fan_2])
    _ = save_sample(admin, fan_3)
    _ = mark_urgent(admin, "fan", 1, "About 1")
    replies = simulate(only: [], () => tasks.map_index(3, i => {
      if i < 2 {
        "{mark_urgent(admin, "fan", 2 + i, "About {2 + i}")}"
      } else {
        send_sync(ana, held: [("tv", :number(1))]).body
      }
    }))

    rest = "{whole_fan_3("urgent")}end 0 500\n"
    expect replies[..2] == ["204", "204"]
    expect [1, 2, 3].any(version => replies[2] == "warn fan {version} About {version}\n{rest}")
    expect send_sync(ana, held: first_copies).body == "warn fan 3 About 3\n{rest}"
  })
}

// ## Everything together

type Subject = motor | radio | pump | refrigerator
type Shelf = fans | radios | pumps
type Revise = append | change_a_word | cut_in_half | rewrite
type Spare = Int where 0 <= it <= 900
type Percent = Int where 0 <= it <= 99
type Caution = Int where 1 <= it <= 200  // the size of a warning

type Step =
  | save_edit(Subject, Shelf, Revise)
  | undo(Subject)
  | collide(Subject)
  | lose_copy(Subject)
  | lose_pieces(Subject)
  | mark(Subject, version: u8, Caution?)
  | correct(Subject, Caution?)
  | unmark(Subject)
  | want(List<Shelf>)
  | work_on(List<Subject>)
  | connect(Spare)
  | lose_connection(Spare, arrived: Percent)

type Story = List<Step> where it.size <= 30

fn revised(text: Str, how: Revise, number: Int) -> Text {
  match how {
    :append => "{text}{steps(number % 40)}"
    :change_a_word => text.replace_first("limpiá", "«{number}»")
    :cut_in_half => text.last_bytes(text.size / 2)
    :rewrite => "Ñ{number} ".repeat(150)
  }
}

fn take_step(step: Step, admin: TestClient, ana: TestClient, edit book: Model, edit phone: Device) {
  match step {
    :save_edit(subject, shelf, how) => {
      history = book.history(subject.name)
      text = revised(history.last()?.text else steps(30), how, book.edits.size)
      expect save(admin, subject.name, history.size, text, shelf.name).status() == 200
      book.edits.push(model.Edit { name: subject.name, topic: shelf.name, text })
    }
    :undo(subject) => {
      history = book.history(subject.name)
      text = revised(phone.copies.get(subject.name)?.text else "", :append, book.edits.size)
      expect save(admin, subject.name, history.size, text).status() == 200
      book.edits.push(model.Edit { name: subject.name, topic: "fans", text })
    }
    :collide(subject) => if book.history(subject.name).size > 0 {
      expect save(ana, subject.name, 0, "Too late").status() == 409
      book.lost_to.push((subject.name, book.history(subject.name).size))
    }
    :lose_copy(subject) => if edit phone.copies.get(subject.name) is some(kept) {
      kept.topic = model.lost_topic
      kept.text.add("Lost.")
      phone.gives_crc.add(subject.name)
    }
    :lose_pieces(subject) => if edit phone.pieces.get(subject.name) is some(begun) {
      begun.checksum = model.lost_checksum
      phone.gives_crc.add(subject.name)
    }
    :mark(subject, version, caution) => {
      warning = caution.map(size => Text("{size} V, ¡ojo! ".repeat(20).first_bytes(size)))
      exists = 1 <= version <= book.history(subject.name).size
      expect mark_urgent(admin, subject.name, version, warning) == (if exists { 204 } else { 404 })
      if exists {
        book.urgent.push((subject.name, version))
        book.warnings[(subject.name, version)] = warning
      }
    }
    :correct(subject, caution) => {
      take_step(:save_edit(subject, :fans, :rewrite), admin, ana, edit book, edit phone)
      latest = book.history(subject.name).size
      take_step(:mark(subject, u8(latest), caution), admin, ana, edit book, edit phone)
    }
    :unmark(subject) => {
      expect admin.delete("/articles/{subject.name}/urgent").status() == 204
      book.urgent.retain(((name, _)) => name != subject.name)
    }
    :want(shelves) => phone.topics = shelves.map(shelf => shelf.name)
    :work_on(subjects) => phone.editing = subjects.map(subject => subject.name)
    :connect(spare) => _ = checked_sync(ana, book, edit phone, 256 + spare)
    :lose_connection(spare, arrived) => {
      var luckier = copy phone
      body = checked_sync(ana, book, edit luckier, 256 + spare)
      phone.receive_cut(body[..body.size * arrived / 100], 256 + spare)
      book.check_copies(without_lost(phone))
    }
  }
}

// The frame that gives an article's latest version to a device that has just `held`, and no pieces.
fn fresh_frame(member: TestClient, book: Model, name: Str, held: Int) -> Frame {
  var trial = Device {}
  if book.history(name).get(held - 1) is some(saved) {
    trial.copies[name] = device.Copy { version: held, topic: saved.topic, text: saved.text }
  }

  sync_device(member, edit trial, 1 << 20).frames.filter(frame => frame.name == name)[0]
}

fn frames_and_notices(body: [u8]) -> [u8] { body[..body[..body.size - 1].find_last('\n') else 0] }

// A budget under 256 is refused, and one of fewer digits leaves a byte more for warnings. So near
// those, the full lists come from another device.
fn check_like_listing(member: TestClient, phone: Device, budget: Int, body: [u8]) {
  request = if budget - 17 >= 256 and "{budget - 17}".size == "{budget}".size {
    Device { ..phone, name: none, bookmark: none }.request(budget - 17)
  } else {
    Device { ..phone, name: "twin", bookmark: none }.request(budget)
  }

  expect frames_and_notices(member.post("/sync", request).bytes()) == frames_and_notices(body)
}

// Returns the reply's body.
fn checked_sync(member: TestClient, book: Model, edit phone: Device, budget: Int) -> List<u8> {
  before = book.without_restarts(without_lost(phone), (name, held) => {
    fresh_frame(member, book, name, held)
  })

  reply = member.post("/sync", phone.request(budget))
  expect reply.status() == 200
  body = reply.bytes()
  if phone.name is not none { check_like_listing(member, phone, budget, body) }
  received = phone.receive(body, budget)
  book.check_sync(before, without_lost(phone), received, budget)
  body
}

// A small sync follows each step, so that most edits find a transfer under way.
fn check_story(story: [Step], device_name: Text? = none) {
  with_server(() => {
    (admin, ana) = (log_in("admin"), sign_up("ana"))
    var book = Model {}, phone = Device { name: device_name }
    start_up = Subject.all.map(subject => Step.save_edit(subject, :fans, :append))
    for step in start_up { take_step(step, admin, ana, edit book, edit phone) }
    for step in story {
      take_step(step, admin, ana, edit book, edit phone)
      take_step(:connect(0), admin, ana, edit book, edit phone)
    }

    // Each of these syncs carries at least 100 bytes, or 32 beside warnings, and an article can
    // take two transfers.
    least = if book.warnings.any((_, warning) => warning is not none) { 32 } else { 100 }
    for _ in 0..=2 * book.edits.sum(each => each.text.size + 200) / least {
      if book.due(without_lost(phone)).is_empty() { break }
      take_step(:connect(0), admin, ana, edit book, edit phone)
    }

    expect book.due(without_lost(phone)).is_empty()
  })
}

test "every sync agrees with the model, and the device catches up" (story: Story) with scenarios {
  set_time_limit(120s)
  check_story(story)
}

fn random_caution(edit rng: random.Rng) -> Caution? {
  if rng.below(3) == 0 { none } else { 1 + rng.below(200) }
}

fn random_step(edit rng: random.Rng) -> Step {
  (subject, shelf) = (Subject.all[rng.below(4)], Shelf.all[rng.below(3)])
  match rng.below(18) {
    0..=3 => :save_edit(subject, shelf, Revise.all[rng.below(4)])
    4 => :collide(subject)
    5 => :mark(subject, u8(rng.below(12)), random_caution(edit rng))
    6 => :want([shelf, Shelf.all[rng.below(3)]])
    7 => :work_on(if rng.below(2) == 0 { [subject] } else { [] })
    8 => :correct(subject, random_caution(edit rng))
    9 | 10 => :unmark(subject)
    11 | 12 => :lose_connection(rng.below(901), rng.below(100))
    15 => :undo(subject)
    16 => :lose_copy(subject)
    17 => :lose_pieces(subject)
    else => :connect(rng.below(901))
  }
}

// Generated stories are few and short, and seldom reach a transfer that an edit has overtaken.
test "long stories agree with the model too" with scenarios {
  set_time_limit(120s)
  var rng = random.new(each(0..8))
  check_story(List.filled_by(80, _ => random_step(edit rng)))
}

test "a device that uses bookmarks agrees with the model" (story: Story) with scenarios {
  set_time_limit(120s)
  check_story(story, device_name: "phone")
}

test "long stories with bookmarks agree with the model too" with scenarios {
  set_time_limit(120s)
  var rng = random.new(each(8..16))
  check_story(List.filled_by(80, _ => random_step(edit rng)), device_name: "phone")
}

// ## Every route

fn set_up_club(name: Str) -> Customer {
  (admin, member) = (log_in("admin"), sign_up(name))
  _ = save(member, name, 0, "Written by {name}")
  _ = mark_urgent(admin, name, 1, "Mind {name}")
  _ = set_standing(admin, name, "member")
  Customer {
    people: [member],
    staff: [admin],
    staff_only: ["/invitations", "/members/*", "/articles/:name/urgent"],
  }
}

// The whole club shares one handbook, so this tests that strangers are kept out of it.
test "each route is closed to those who may not use it" with scenarios {
  set_time_limit(5m)
  access_test.run(with_server, set_up_club, [:shared("/*")])
}

test "neither a stranger nor a barred member can tell that an article exists" with scenarios {
  two_worlds.run(with_server, worlds => {
    (ana, beto) = (sign_up("ana"), sign_up("beto"))
    _ = set_standing(log_in("admin"), "beto", "barred")
    _ = worlds.secretly(
      owner: ana,
      outsiders: [beto, anonymous()],
      () => save(ana, "motor", 0, "Oil it."),
    )
    for outsider in [beto, anonymous()] {
      _ = send_sync(outsider, budget: 256)
      _ = send_sync(outsider, "phone")
      _ = outsider.delete("/articles/motor/urgent")
    }
  })
}

// This sends thousands of generated requests, and fails if one breaks a rule in state.stet, causes
// a panic or gets a 500.
test "no sequence of requests breaks a rule" (seed: request_search.Seed) with scenarios {
  request_search.run(with_server, seed, set_up_club)
}
