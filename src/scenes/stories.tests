// Stories of edits, marks and syncs, in which each reply is compared with src/model.tests.
import random
import server/scenarios { TestClient }
import /src/club { log_in, mark_urgent, save, sign_up, steps, sync_device }
import /src/device { Device, Frame }
import /src/main { with_server }
import /src/model { Model, without_lost }

type Subject = motor | radio | pump | refrigerator
type Shelf = fans | radios | pumps
type Revise = append | change_a_word | cut_in_half | rewrite
type Spare = Int where 0 <= it <= 900
type Percent = Int where 0 <= it <= 99
type Caution = Int where 1 <= it <= 200  // the size of a warning

type Step =
  | save_edit(Subject, Shelf, Revise)
  | undo(Subject)
  | collide(Subject)
  | lose_copy(Subject)
  | lose_pieces(Subject)
  | mark(Subject, version: u8, Caution?)
  | correct(Subject, Caution?)
  | unmark(Subject)
  | want(List<Shelf>)
  | work_on(List<Subject>)
  | connect(Spare)
  | lose_connection(Spare, arrived: Percent)

type Story = List<Step> where it.size <= 30

fn revised(text: Str, how: Revise, number: Int) -> Text {
  match how {
    :append => "{text}{steps(number % 40)}"
    :change_a_word => text.replace_first("limpiá", "«{number}»")
    :cut_in_half => text.last_bytes(text.size / 2)
    :rewrite => "Ñ{number} ".repeat(150)
  }
}

fn take_step(step: Step, admin: TestClient, ana: TestClient, edit book: Model, edit phone: Device) {
  match step {
    :save_edit(subject, shelf, how) => {
      history = book.history(subject.name)
      text = revised(history.last()?.text else steps(30), how, book.edits.size)
      expect save(admin, subject.name, history.size, text, shelf.name).status() == 200
      book.edits.push(model.Edit { name: subject.name, topic: shelf.name, text })
    }
    :undo(subject) => {
      history = book.history(subject.name)
      text = revised(phone.copies.get(subject.name)?.text else "", :append, book.edits.size)
      expect save(admin, subject.name, history.size, text).status() == 200
      book.edits.push(model.Edit { name: subject.name, topic: "fans", text })
    }
    :collide(subject) => if book.history(subject.name).size > 0 {
      expect save(ana, subject.name, 0, "Too late").status() == 409
      book.lost_to.push((subject.name, book.history(subject.name).size))
    }
    :lose_copy(subject) => if edit phone.copies.get(subject.name) is some(kept) {
      kept.topic = model.lost_topic
      kept.text.add("Lost.")
      phone.gives_crc.add(subject.name)
    }
    :lose_pieces(subject) => if edit phone.pieces.get(subject.name) is some(begun) {
      begun.checksum = model.lost_checksum
      phone.gives_crc.add(subject.name)
    }
    :mark(subject, version, caution) => {
      warning = caution.map(size => Text("{size} V, ¡ojo! ".repeat(20).first_bytes(size)))
      exists = 1 <= version <= book.history(subject.name).size
      expect mark_urgent(admin, subject.name, version, warning) == (if exists { 204 } else { 404 })
      if exists {
        book.urgent.push((subject.name, version))
        book.warnings[(subject.name, version)] = warning
      }
    }
    :correct(subject, caution) => {
      take_step(:save_edit(subject, :fans, :rewrite), admin, ana, edit book, edit phone)
      latest = book.history(subject.name).size
      take_step(:mark(subject, u8(latest), caution), admin, ana, edit book, edit phone)
    }
    :unmark(subject) => {
      expect admin.delete("/articles/{subject.name}/urgent").status() == 204
      book.urgent.retain(((name, _)) => name != subject.name)
    }
    :want(shelves) => phone.topics = shelves.map(shelf => shelf.name)
    :work_on(subjects) => phone.editing = subjects.map(subject => subject.name)
    :connect(spare) => _ = checked_sync(ana, book, edit phone, 256 + spare)
    :lose_connection(spare, arrived) => {
      var luckier = copy phone
      body = checked_sync(ana, book, edit luckier, 256 + spare)
      phone.receive_cut(body[..body.size * arrived / 100], 256 + spare)
      book.check_copies(without_lost(phone))
    }
  }
}

// The frame that gives an article's latest version to a device that has just `held`, and no pieces.
fn fresh_frame(member: TestClient, book: Model, name: Str, held: Int) -> Frame {
  var trial = Device {}
  if book.history(name).get(held - 1) is some(saved) {
    trial.copies[name] = device.Copy { version: held, topic: saved.topic, text: saved.text }
  }

  sync_device(member, edit trial, 1 << 20).frames.filter(frame => frame.name == name)[0]
}

fn frames_and_notices(body: [u8]) -> [u8] { body[..body[..body.size - 1].find_last('\n') else 0] }

// A budget under 256 is refused, and one of fewer digits leaves a byte more for warnings. So near
// those, the full lists come from another device.
fn check_like_listing(member: TestClient, phone: Device, budget: Int, body: [u8]) {
  request = if budget - 17 >= 256 and "{budget - 17}".size == "{budget}".size {
    Device { ..phone, name: none, bookmark: none }.request(budget - 17)
  } else {
    Device { ..phone, name: "twin", bookmark: none }.request(budget)
  }

  expect frames_and_notices(member.post("/sync", request).bytes()) == frames_and_notices(body)
}

// Returns the reply's body.
fn checked_sync(member: TestClient, book: Model, edit phone: Device, budget: Int) -> List<u8> {
  before = book.without_restarts(without_lost(phone), (name, held) => {
    fresh_frame(member, book, name, held)
  })

  reply = member.post("/sync", phone.request(budget))
  expect reply.status() == 200
  body = reply.bytes()
  if phone.name is not none { check_like_listing(member, phone, budget, body) }
  received = phone.receive(body, budget)
  book.check_sync(before, without_lost(phone), received, budget)
  body
}

// A small sync follows each step, so that most edits find a transfer under way.
fn check_story(story: [Step], device_name: Text? = none) {
  with_server(() => {
    (admin, ana) = (log_in("admin"), sign_up("ana"))
    var book = Model {}, phone = Device { name: device_name }
    start_up = Subject.all.map(subject => Step.save_edit(subject, :fans, :append))
    for step in start_up { take_step(step, admin, ana, edit book, edit phone) }
    for step in story {
      take_step(step, admin, ana, edit book, edit phone)
      take_step(:connect(0), admin, ana, edit book, edit phone)
    }

    // Each of these syncs carries at least 100 bytes, or 32 beside warnings, and an article can
    // take two transfers.
    least = if book.warnings.any((_, warning) => warning is not none) { 32 } else { 100 }
    for _ in 0..=2 * book.edits.sum(each => each.text.size + 200) / least {
      if book.due(without_lost(phone)).is_empty() { break }
      take_step(:connect(0), admin, ana, edit book, edit phone)
    }

    expect book.due(without_lost(phone)).is_empty()
  })
}

test "every sync agrees with the model, and the device catches up" (story: Story) with scenarios {
  set_time_limit(120s)
  check_story(story)
}

fn random_caution(edit rng: random.Rng) -> Caution? {
  if rng.below(3) == 0 { none } else { 1 + rng.below(200) }
}

fn random_step(edit rng: random.Rng) -> Step {
  (subject, shelf) = (Subject.all[rng.below(4)], Shelf.all[rng.below(3)])
  match rng.below(18) {
    0..=3 => :save_edit(subject, shelf, Revise.all[rng.below(4)])
    4 => :collide(subject)
    5 => :mark(subject, u8(rng.below(12)), random_caution(edit rng))
    6 => :want([shelf, Shelf.all[rng.below(3)]])
    7 => :work_on(if rng.below(2) == 0 { [subject] } else { [] })
    8 => :correct(subject, random_caution(edit rng))
    9 | 10 => :unmark(subject)
    11 | 12 => :lose_connection(rng.below(901), rng.below(100))
    15 => :undo(subject)
    16 => :lose_copy(subject)
    17 => :lose_pieces(subject)
    else => :connect(rng.below(901))
  }
}

// Generated stories are few and short, and seldom reach a transfer that an edit has overtaken.
test "long stories agree with the model too" with scenarios {
  set_time_limit(120s)
  var rng = random.new(each(0..8))
  check_story(List.filled_by(80, _ => random_step(edit rng)))
}

test "a device that uses bookmarks agrees with the model" (story: Story) with scenarios {
  set_time_limit(120s)
  check_story(story, device_name: "phone")
}

test "long stories with bookmarks agree with the model too" with scenarios {
  set_time_limit(120s)
  var rng = random.new(each(8..16))
  check_story(List.filled_by(80, _ => random_step(edit rng)), device_name: "phone")
}
