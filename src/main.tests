// These tests run the real server on a simulated network, disk and clock.
import random
import tasks
import server/access_test { Customer }
import server/request_search
import server/scenarios { TestClient, anonymous, kill, power_loss, start }
import server/two_worlds
import ./club {
  begun_copy, bookmark_after, log_in, mark_urgent, save, send_sync, set_standing, sign_up, steps,
  sync_device,
}
import ./device { Device, Frame, Given }
import ./model { Model, without_lost }
import ./samples {
  club_with, fan_1, fan_2, fan_2_patch, fan_3, save_sample, tv_1, tv_piece, whole_fan_3, whole_tv,
}

pub fn with_server(scenario: fn()) { scenarios.run(main, settings: club.settings, scenario) }

// Earlier releases gave every admin the same role.
fn add_old_admin() {
  with saved_state.Store = saved_state_disk.open(database) {
    members.add_admin_from_env("OLD_NAME", "OLD_PASSWORD", database, role: 2)
  }
}

fn main_after_old_admin() -> u8 {
  add_old_admin() catch e { panic("{e}") }
  main()
}

// The scene starts this server itself, with an OLD_NAME and an OLD_PASSWORD for each such admin.
pub fn with_old_admins(scenario: fn()) {
  scenarios.run(main_after_old_admin, autostart: false, scenario)
}

// ## Warnings

const first_copies: List<(Text, Given)> = [("tv", :number(1)), ("fan", :number(1))]
const only_fan: List<(Text, Given)> = [("fan", :number(1))]

test "a warning that's malformed or isn't a moderator's is refused, and changes nothing"
    with scenarios {
  with_server(() => {
    (admin, ana) = club_with([tv_1, fan_1, fan_2])
    _ = save_sample(admin, fan_3)
    for bad in [
      `""`,
      "null",
      "7",
      `["Hot."]`,
      `"a\nend 0 500"`,
      `"a\tb"`,
      `"\u0000"`,
      `"\u001f"`,
      `"\u007f"`,
      `"\ud800"`,
      "\"{"ñ".repeat(100)}x\"",
    ] {
      body = `{"version":3,"warning":IT}`.replace("IT", bad)
      expect admin.put("/articles/fan/urgent", body).status() == 400
    }

    expect mark_urgent(admin, "fan", 9, "Hot.") == 404 and mark_urgent(ana, "fan", 3, "Hot.") == 403
    expect send_sync(ana, held: first_copies).body == "{whole_fan_3("routine")}end 0 500\n"
    expect mark_urgent(admin, "fan", 3, "ñ".repeat(100)) == 204
    expect send_sync(ana, budget: 1_000, held: first_copies).body
      == "warn fan 3 {"ñ".repeat(100)}\n{whole_fan_3("urgent")}end 0 1000\n"
  })
}

const burns = "A 2 uF capacitor burns the motor."
const fan_warning = "warn fan 2 A 2 uF capacitor burns the motor.\n"

test "a warning comes first for a member who lacks the version that was marked" with scenarios {
  with_server(() => {
    (admin, ana) = club_with([tv_1, fan_1, fan_2])
    expect mark_urgent(admin, "fan", 2, burns) == 204
    expect send_sync(ana, held: first_copies).body == """
      warn fan 2 A 2 uF capacitor burns the motor.
      patch fan 1 2 fans urgent 037070ba 12
      [[22,1,"4"]]
      end 0 500

      """

    whole = "whole fan 0 2 fans urgent 037070ba 37\nUnplug the fan. Fit a 4 uF capacitor.\n"
    for reply in [
      send_sync(ana, held: [("tv", :number(1))]),
      send_sync(ana, held: [("tv", :number(1)), ("fan", :text("2:00000000"))]),
    ] {
      expect reply.body == "{fan_warning}{whole}end 0 500\n"
    }

    expect send_sync(ana, held: [("tv", :number(1)), ("fan", :number(2))]).body == "end 0 500\n"

    _ = save_sample(admin, fan_3)
    expect send_sync(ana, held: first_copies).body
      == "{fan_warning}{whole_fan_3("urgent")}end 0 500\n"
    expect send_sync(ana, held: [("tv", :number(1)), ("fan", :number(2))]).body
      == "{whole_fan_3("routine")}end 0 500\n"
  })
}

const both_warnings = "warn tv 1 ¡Alta tensión!\n{fan_warning}"

fn warn_of_both(admin: TestClient) {
  expect mark_urgent(admin, "fan", 2, burns) == 204
  _ = save_sample(admin, fan_3)
  expect mark_urgent(admin, "tv", 1, "¡Alta tensión!") == 204
}

test "warnings come in the order of their articles, out of the budget, and in every sync"
    with scenarios {
  with_server(() => {
    (admin, ana) = club_with([tv_1, fan_1, fan_2])
    warn_of_both(admin)
    ending = "stale fan 3 urgent\nend 2 500\n"
    expect send_sync(ana, held: only_fan).body
      == "{both_warnings}{tv_piece("urgent", 0, 347)}{ending}"

    begun = begun_copy(:number(1), 347)
    expect send_sync(ana, held: only_fan, partial: [("tv", begun)], noticed: [("fan", 3)]).body
      == "{both_warnings}{tv_piece("urgent", 347, 345)}{ending}"
  })
}

test "warnings outlast a crash, and a bookmark ends them only with their corrections"
    with scenarios {
  with_server(() => {
    (admin, ana) = club_with([tv_1, fan_1, fan_2])
    warn_of_both(admin)
    if each(true, false) { kill() } else { power_loss() }
    start([])

    begun = "{both_warnings}{tv_piece("urgent", 0, 347)}stale fan 3 urgent\nend 2 517"
    a = bookmark_after(send_sync(ana, "phone", budget: 517, held: only_fan), begun)
    finished = "{both_warnings}{whole_tv("urgent")}{whole_fan_3("urgent")}end 0 5000"
    b = bookmark_after(send_sync(ana, "phone", a, budget: 5_000), finished)
    _ = bookmark_after(send_sync(ana, "phone", b), "end 0 500")
  })
}

test "a warning is replaced and removed with its mark" with scenarios {
  with_server(() => {
    (admin, ana) = club_with([tv_1, fan_1, fan_2])
    warn_of_both(admin)
    urgent = "{whole_fan_3("urgent")}end 0 500\n"
    for (version, warning) in [(2, `Use "4 uF".`), (1, "Old.")] {
      expect mark_urgent(admin, "fan", version, warning) == 204
      expect send_sync(ana, held: first_copies).body == "warn fan 2 Use \"4 uF\".\n{urgent}"
    }

    expect mark_urgent(admin, "fan", 3) == 204
    expect send_sync(ana, held: first_copies).body == urgent
    expect mark_urgent(admin, "fan", 3, "Oil only.") == 204
    expect send_sync(ana, held: first_copies).body == "warn fan 3 Oil only.\n{urgent}"
    expect admin.delete("/articles/fan/urgent").status() == 204
    expect send_sync(ana, held: first_copies).body == "{whole_fan_3("routine")}end 0 500\n"
  })
}

test "a warning arrives just as it was written" with scenarios {
  with_server(() => {
    (admin, ana) = club_with([tv_1, fan_1, fan_2])
    for text in [
      " ",
      "  Hot.  ",
      `a\nb <b> %0A {x} ~`,
      "\u{80}\u{85}\u{2028}\u{feff}🔥",
      "end 0 500",
    ] {
      expect mark_urgent(admin, "fan", 2, text) == 204
      expect send_sync(ana, held: first_copies).body.starts_with("warn fan 2 {text}\npatch fan ")
    }
  })
}

test "a warning that would stop an article from arriving is left out, but not a shorter one"
    with scenarios {
  with_server(() => {
    (admin, ana) = club_with([tv_1, fan_1, fan_2])
    long = "!".repeat(200)
    expect mark_urgent(admin, "tv", 1, long) == 204 and mark_urgent(admin, "fan", 2, burns) == 204
    expect send_sync(ana, budget: 256, held: only_fan).body
      == "{fan_warning}{tv_piece("urgent", 0, 130)}stale fan 2 urgent\nend 2 256\n"

    // Each of these is the least budget for its warnings.
    for (budget, lines) in [(296, "warn tv 1 {long}\n"), (341, "warn tv 1 {long}\n{fan_warning}")] {
      expect send_sync(ana, budget: budget, held: only_fan).body
        == "{lines}{tv_piece("urgent", 0, 32)}end 2 {budget}\n"
      expect not send_sync(ana, budget: budget - 1, held: only_fan).body.starts_with(lines)
    }
  })
}

test "a warning is sent if the reply fits with it, to the byte" with scenarios {
  with_server(() => {
    (admin, _) = club_with([fan_1, fan_2])
    long = "x".repeat(200)
    _ = mark_urgent(admin, "fan", 2, long)
    (line, patch) = ("warn fan 2 {long}\n", fan_2_patch("urgent"))
    for budget in 273..=280 {
      reply = send_sync(admin, budget: budget, held: only_fan).body
      expect reply == "{line}{patch}end 0 {budget}\n" and reply.size == 273
    }

    expect send_sync(admin, budget: 272, held: only_fan).body == "{patch}end 0 272\n"
    bookmarked = send_sync(admin, "phone", budget: 290, held: only_fan)
    _ = bookmark_after(bookmarked, "{line}{patch}end 0 290")
    _ = bookmark_after(send_sync(admin, "phone", budget: 289, held: only_fan), "{patch}end 0 289")

    _ = save_sample(admin, tv_1)
    _ = mark_urgent(admin, "tv", 1, long)
    fullest = send_sync(admin, budget: 296, held: [("fan", :number(2))]).body
    expect fullest == "warn tv 1 {long}\n{tv_piece("urgent", 0, 32)}end 1 296\n"
    expect fullest.size == 296
    unwarned = send_sync(admin, budget: 295, held: [("fan", :number(2))]).body
    expect unwarned.starts_with("whole tv ")
  })
}

// Returns the admin, and the line of each warning.
fn club_with_cookers() -> (TestClient, List<Text>) {
  (admin, warning) = (log_in("admin"), "w".repeat(100))
  for i in 0..8 {
    _ = save(admin, "cooker-{i}", 0, "x".repeat(2_600), topic: "cookers")
    _ = mark_urgent(admin, "cooker-{i}", 1, warning)
  }

  (admin, List.filled_by(8, i => "warn cooker-{i} 1 {warning}\n"))
}

fn cooker_piece(offset: Int, count: Int) -> Text {
  "whole cooker-0 0 1 cookers urgent 1207b5ff {offset}+{count}/2600\n{"x".repeat(count)}\n"
}

test "warnings leave most of the budget to their corrections" with scenarios {
  with_server(() => {
    (admin, lines) = club_with_cookers()
    notices = List.filled_by(6, i => "stale cooker-{i + 1} 1 urgent\n").join("")
    expect send_sync(admin, budget: 1_000).body
      == "{lines[..3].join("")}{cooker_piece(0, 432)}{notices}end 8 1000\n"

    var phone = Device {}
    for _ in 0..50 { _ = sync_device(admin, edit phone, 1_000) }
    expect phone.copies.size == 8
  })
}

test "warnings may take all that a finished first frame leaves" with scenarios {
  with_server(() => {
    (admin, lines) = club_with_cookers()
    reply = send_sync(admin, budget: 1_100, partial: [("cooker-0", begun_copy(:number(1), 2_550))])
    expect reply.body.starts_with("{lines.join("")}{cooker_piece(2_550, 50)}")
  })
}

test "whatever fails, a mark has its own warning, and an acknowledged one is kept" with scenarios {
  set_time_limit(120s)
  with_server(() => {
    (admin, ana) = club_with([tv_1, fan_1, fan_2])
    _ = mark_urgent(admin, "fan", 2, burns)
    _ = save_sample(admin, fan_3)
    reply = simulate(() => admin.put("/articles/fan/urgent", `{"version":3,"warning":"Oil only."}`))

    power_loss()
    start([])
    first_line = "{send_sync(ana, held: first_copies).body.cut('\n').0}\n"
    expect first_line == "warn fan 3 Oil only.\n"
      or (reply.end is not :status(204) and first_line == fan_warning)
  })
}

test "of marks at the same time, the latest version's wins, and a sync never mixes two"
    with scenarios {
  with_server(() => {
    (admin, ana) = club_with([tv_1, fan_1, fan_2])
    _ = save_sample(admin, fan_3)
    _ = mark_urgent(admin, "fan", 1, "About 1")
    replies = simulate(only: [], () => tasks.map_index(3, i => {
      if i < 2 {
        "{mark_urgent(admin, "fan", 2 + i, "About {2 + i}")}"
      } else {
        send_sync(ana, held: [("tv", :number(1))]).body
      }
    }))

    rest = "{whole_fan_3("urgent")}end 0 500\n"
    expect replies[..2] == ["204", "204"]
    expect [1, 2, 3].any(version => replies[2] == "warn fan {version} About {version}\n{rest}")
    expect send_sync(ana, held: first_copies).body == "warn fan 3 About 3\n{rest}"
  })
}

// ## Everything together

type Subject = motor | radio | pump | refrigerator
type Shelf = fans | radios | pumps
type Revise = append | change_a_word | cut_in_half | rewrite
type Spare = Int where 0 <= it <= 900
type Percent = Int where 0 <= it <= 99
type Caution = Int where 1 <= it <= 200  // the size of a warning

type Step =
  | save_edit(Subject, Shelf, Revise)
  | undo(Subject)
  | collide(Subject)
  | lose_copy(Subject)
  | lose_pieces(Subject)
  | mark(Subject, version: u8, Caution?)
  | correct(Subject, Caution?)
  | unmark(Subject)
  | want(List<Shelf>)
  | work_on(List<Subject>)
  | connect(Spare)
  | lose_connection(Spare, arrived: Percent)

type Story = List<Step> where it.size <= 30

fn revised(text: Str, how: Revise, number: Int) -> Text {
  match how {
    :append => "{text}{steps(number % 40)}"
    :change_a_word => text.replace_first("limpiá", "«{number}»")
    :cut_in_half => text.last_bytes(text.size / 2)
    :rewrite => "Ñ{number} ".repeat(150)
  }
}

fn take_step(step: Step, admin: TestClient, ana: TestClient, edit book: Model, edit phone: Device) {
  match step {
    :save_edit(subject, shelf, how) => {
      history = book.history(subject.name)
      text = revised(history.last()?.text else steps(30), how, book.edits.size)
      expect save(admin, subject.name, history.size, text, shelf.name).status() == 200
      book.edits.push(model.Edit { name: subject.name, topic: shelf.name, text })
    }
    :undo(subject) => {
      history = book.history(subject.name)
      text = revised(phone.copies.get(subject.name)?.text else "", :append, book.edits.size)
      expect save(admin, subject.name, history.size, text).status() == 200
      book.edits.push(model.Edit { name: subject.name, topic: "fans", text })
    }
    :collide(subject) => if book.history(subject.name).size > 0 {
      expect save(ana, subject.name, 0, "Too late").status() == 409
      book.lost_to.push((subject.name, book.history(subject.name).size))
    }
    :lose_copy(subject) => if edit phone.copies.get(subject.name) is some(kept) {
      kept.topic = model.lost_topic
      kept.text.add("Lost.")
      phone.gives_crc.add(subject.name)
    }
    :lose_pieces(subject) => if edit phone.pieces.get(subject.name) is some(begun) {
      begun.checksum = model.lost_checksum
      phone.gives_crc.add(subject.name)
    }
    :mark(subject, version, caution) => {
      warning = caution.map(size => Text("{size} V, ¡ojo! ".repeat(20).first_bytes(size)))
      exists = 1 <= version <= book.history(subject.name).size
      expect mark_urgent(admin, subject.name, version, warning) == (if exists { 204 } else { 404 })
      if exists {
        book.urgent.push((subject.name, version))
        book.warnings[(subject.name, version)] = warning
      }
    }
    :correct(subject, caution) => {
      take_step(:save_edit(subject, :fans, :rewrite), admin, ana, edit book, edit phone)
      latest = book.history(subject.name).size
      take_step(:mark(subject, u8(latest), caution), admin, ana, edit book, edit phone)
    }
    :unmark(subject) => {
      expect admin.delete("/articles/{subject.name}/urgent").status() == 204
      book.urgent.retain(((name, _)) => name != subject.name)
    }
    :want(shelves) => phone.topics = shelves.map(shelf => shelf.name)
    :work_on(subjects) => phone.editing = subjects.map(subject => subject.name)
    :connect(spare) => _ = checked_sync(ana, book, edit phone, 256 + spare)
    :lose_connection(spare, arrived) => {
      var luckier = copy phone
      body = checked_sync(ana, book, edit luckier, 256 + spare)
      phone.receive_cut(body[..body.size * arrived / 100], 256 + spare)
      book.check_copies(without_lost(phone))
    }
  }
}

// The frame that gives an article's latest version to a device that has just `held`, and no pieces.
fn fresh_frame(member: TestClient, book: Model, name: Str, held: Int) -> Frame {
  var trial = Device {}
  if book.history(name).get(held - 1) is some(saved) {
    trial.copies[name] = device.Copy { version: held, topic: saved.topic, text: saved.text }
  }

  sync_device(member, edit trial, 1 << 20).frames.filter(frame => frame.name == name)[0]
}

fn frames_and_notices(body: [u8]) -> [u8] { body[..body[..body.size - 1].find_last('\n') else 0] }

// A budget under 256 is refused, and one of fewer digits leaves a byte more for warnings. So near
// those, the full lists come from another device.
fn check_like_listing(member: TestClient, phone: Device, budget: Int, body: [u8]) {
  request = if budget - 17 >= 256 and "{budget - 17}".size == "{budget}".size {
    Device { ..phone, name: none, bookmark: none }.request(budget - 17)
  } else {
    Device { ..phone, name: "twin", bookmark: none }.request(budget)
  }

  expect frames_and_notices(member.post("/sync", request).bytes()) == frames_and_notices(body)
}

// Returns the reply's body.
fn checked_sync(member: TestClient, book: Model, edit phone: Device, budget: Int) -> List<u8> {
  before = book.without_restarts(without_lost(phone), (name, held) => {
    fresh_frame(member, book, name, held)
  })

  reply = member.post("/sync", phone.request(budget))
  expect reply.status() == 200
  body = reply.bytes()
  if phone.name is not none { check_like_listing(member, phone, budget, body) }
  received = phone.receive(body, budget)
  book.check_sync(before, without_lost(phone), received, budget)
  body
}

// A small sync follows each step, so that most edits find a transfer under way.
fn check_story(story: [Step], device_name: Text? = none) {
  with_server(() => {
    (admin, ana) = (log_in("admin"), sign_up("ana"))
    var book = Model {}, phone = Device { name: device_name }
    start_up = Subject.all.map(subject => Step.save_edit(subject, :fans, :append))
    for step in start_up { take_step(step, admin, ana, edit book, edit phone) }
    for step in story {
      take_step(step, admin, ana, edit book, edit phone)
      take_step(:connect(0), admin, ana, edit book, edit phone)
    }

    // Each of these syncs carries at least 100 bytes, or 32 beside warnings, and an article can
    // take two transfers.
    least = if book.warnings.any((_, warning) => warning is not none) { 32 } else { 100 }
    for _ in 0..=2 * book.edits.sum(each => each.text.size + 200) / least {
      if book.due(without_lost(phone)).is_empty() { break }
      take_step(:connect(0), admin, ana, edit book, edit phone)
    }

    expect book.due(without_lost(phone)).is_empty()
  })
}

test "every sync agrees with the model, and the device catches up" (story: Story) with scenarios {
  set_time_limit(120s)
  check_story(story)
}

fn random_caution(edit rng: random.Rng) -> Caution? {
  if rng.below(3) == 0 { none } else { 1 + rng.below(200) }
}

fn random_step(edit rng: random.Rng) -> Step {
  (subject, shelf) = (Subject.all[rng.below(4)], Shelf.all[rng.below(3)])
  match rng.below(18) {
    0..=3 => :save_edit(subject, shelf, Revise.all[rng.below(4)])
    4 => :collide(subject)
    5 => :mark(subject, u8(rng.below(12)), random_caution(edit rng))
    6 => :want([shelf, Shelf.all[rng.below(3)]])
    7 => :work_on(if rng.below(2) == 0 { [subject] } else { [] })
    8 => :correct(subject, random_caution(edit rng))
    9 | 10 => :unmark(subject)
    11 | 12 => :lose_connection(rng.below(901), rng.below(100))
    15 => :undo(subject)
    16 => :lose_copy(subject)
    17 => :lose_pieces(subject)
    else => :connect(rng.below(901))
  }
}

// Generated stories are few and short, and seldom reach a transfer that an edit has overtaken.
test "long stories agree with the model too" with scenarios {
  set_time_limit(120s)
  var rng = random.new(each(0..8))
  check_story(List.filled_by(80, _ => random_step(edit rng)))
}

test "a device that uses bookmarks agrees with the model" (story: Story) with scenarios {
  set_time_limit(120s)
  check_story(story, device_name: "phone")
}

test "long stories with bookmarks agree with the model too" with scenarios {
  set_time_limit(120s)
  var rng = random.new(each(8..16))
  check_story(List.filled_by(80, _ => random_step(edit rng)), device_name: "phone")
}

// ## Every route

fn set_up_club(name: Str) -> Customer {
  (admin, member) = (log_in("admin"), sign_up(name))
  _ = save(member, name, 0, "Written by {name}")
  _ = mark_urgent(admin, name, 1, "Mind {name}")
  _ = set_standing(admin, name, "member")
  Customer {
    people: [member],
    staff: [admin],
    staff_only: ["/invitations", "/members/*", "/articles/:name/urgent"],
  }
}

// The whole club shares one handbook, so this tests that strangers are kept out of it.
test "each route is closed to those who may not use it" with scenarios {
  set_time_limit(5m)
  access_test.run(with_server, set_up_club, [:shared("/*")])
}

test "neither a stranger nor a barred member can tell that an article exists" with scenarios {
  two_worlds.run(with_server, worlds => {
    (ana, beto) = (sign_up("ana"), sign_up("beto"))
    _ = set_standing(log_in("admin"), "beto", "barred")
    _ = worlds.secretly(
      owner: ana,
      outsiders: [beto, anonymous()],
      () => save(ana, "motor", 0, "Oil it."),
    )
    for outsider in [beto, anonymous()] {
      _ = send_sync(outsider, budget: 256)
      _ = send_sync(outsider, "phone")
      _ = outsider.delete("/articles/motor/urgent")
    }
  })
}

// This sends thousands of generated requests, and fails if one breaks a rule in state.stet, causes
// a panic or gets a 500.
test "no sequence of requests breaks a rule" (seed: request_search.Seed) with scenarios {
  request_search.run(with_server, seed, set_up_club)
}
