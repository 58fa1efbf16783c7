// A slow, plain handbook, written from SPEC.md, README.md and NOTES.md. It says what one member's
// device should get, and calls none of the server's code.
import ./device { Device, Frame, Pieces, Received }

pub data Edit { name: Text, topic: Text, text: Text }

pub data Model {
  edits: List<Edit> = [],  // in the order that they were saved
  urgent: List<(Text, Int)> = [],  // each version that has been marked
  lost_to: List<(Text, Int)> = [],  // each version that an edit of the member's has lost to
  warnings: Map<(Text, Int), Text?> = Map(),  // by version, what it was last marked with
}

pub fn Model.history(self, name: Str) -> List<Edit> { @edits.filter(each => each.name == name) }

// These stand for a copy and for pieces whose version a restore has lost. No saved one has them.
pub const lost_topic = "lost"
pub const lost_checksum = "00000001"

// What counts of a device. A lost copy doesn't, nor do the pieces of a lost text or of a patch to
// one.
pub fn without_lost(phone: Device) -> Device {
  var copies = copy phone.copies, pieces = copy phone.pieces
  copies.retain((_, kept) => kept.topic != lost_topic)
  pieces.retain((name, begun) => {
    begun.checksum != lost_checksum and (begun.from == 0 or copies.has(name))
  })

  Device { ..phone, copies, pieces }
}

// Goes through the edits once for each level of importance, and lists an article where it first
// meets an edit that the device lacks.
pub fn Model.due(self, phone: Device) -> List<(Text, Text)> {
  var due = List<(Text, Text)>()
  levels = ["urgent", "conflict"].map(level => Text(level)) + phone.topics + ["routine"]
  for level in levels {
    for at, saved in @edits {
      name = saved.name
      held = phone.copies.get(name)?.version else 0
      version = @edits[..at + 1].count(each => each.name == name)
      if version <= held or due.any(((listed, _)) => listed == name) { continue }

      reason = match level {
        "urgent" if lacks_one(@urgent, name, held) => "urgent"
        "conflict" if phone.editing.has(name) or lacks_one(@lost_to, name, held) => "conflict"
        "routine" => "routine"
        topic if @history(name).last()?.topic == topic => "wanted"
        else => continue
      }

      due.push((name, reason))
    }
  }

  due
}

// Leaves out the pieces of each transfer that has to start again for an undo or a correction.
// `check_progress` then allows no other restart but a shortcut. The model can't find patches, so it
// asks `fresh_frame` for the frame that a device with just that version of an article would get.
pub fn Model.without_restarts(self, phone: Device, fresh_frame: fn(Str, Int) -> Frame) -> Device {
  var pieces = copy phone.pieces
  pieces.retain((name, begun) => {
    if begun.version == @history(name).size { return true }
    fresh = fresh_frame(name, phone.copies.get(name)?.version else 0)
    following = fresh_frame(name, begun.version)
    for_undo =
      price(fresh) < price(following) and (2 * fresh.total <= begun.total or fresh.total <= 2)
    for_correction = lacks_one(@urgent, name, begun.version)
      and fresh.size < @size_of_rest(name, begun) + following.size
    not for_undo and not for_correction
  })

  Device { ..phone, pieces }
}

// The bytes that tell two frames of one version apart, but for the REASON that each device got.
fn price(frame: Frame) -> Int { "{frame.from}{frame.total}".size + frame.total }

// The size of the frame that finishes a transfer of an uncorrected text.
fn Model.size_of_rest(self, name: Str, begun: Pieces) -> Int {
  history = @history(name)
  left = begun.total - begun.bytes.size
  range = if left == begun.total { "{left}" } else { "{begun.bytes.size}+{left}/{begun.total}" }
  about = "{name} {begun.from} {begun.version} {history[begun.version - 1].topic}"
  "whole {about} urgent {begun.checksum} {range} {history.size}\n".size + left + 1
}

fn lacks_one(versions: [(Text, Int)], name: Str, held: Int) -> Bool {
  versions.any(((of, version)) => of == name and version > held)
}

// Checks one sync, given the device as it was before and after.
pub fn Model.check_sync(self, before: Device, after: Device, received: Received, budget: Int) {
  due = @due(before)
  var served = received.frames.map(frame => (frame.name, frame.reason))
  served.dedup()
  expect served == due[..served.size]
  expect served.is_empty() == due.is_empty()
  expect received.left == @due(after).size

  // Nothing is served until all that comes before it is up to date.
  for (name, _) in served[..max(served.size - 1, 0)] {
    expect after.copies.get(name)?.version == @history(name).size
  }

  for frame in received.frames { expect frame.latest == @history(frame.name).size }

  max_size = if before.name is none { budget } else { budget - 17 }  // A bookmark takes 17 bytes.
  @check_copies(after)
  check_warnings(@warnings_owed(due), received, due.size, budget, max_size)
  check_progress(before, received)
  check_notices(@notices_owed(before, due[served.size..]), received, max_size)
}

pub fn Model.check_copies(self, phone: Device) {
  for name, kept in phone.copies {
    saved = @history(name)[kept.version - 1]
    expect kept.text == saved.text and kept.topic == saved.topic
  }
}

// A piece is worth its header, and no frame leaves more to fetch than the device had left.
fn check_progress(before: Device, received: Received) {
  var begun = copy before.pieces
  for frame in received.frames {
    expect frame.count >= min(32, frame.total - frame.start)
    if begun.swap_remove(frame.name) is some(pieces) {
      expect frame.total - frame.start <= pieces.total - pieces.bytes.size
    } else {
      expect frame.start == 0
    }
  }
}

fn Model.warnings_owed(self, due: [(Text, Text)]) -> List<Text> {
  due.filter(((_, reason)) => reason == "urgent").filter_map(((name, _)) => {
    version = try @urgent.filter(((of, _)) => of == name).map(((_, marked)) => marked).max()
    "warn {name} {version} {try @warnings[(name, version)]}\n"
  })
}

// Each warning is sent in its turn, unless it would leave the first frame too little room, or would
// take the later lines past a quarter of the budget while that frame is unfinished.
fn check_warnings(owed: [Text], received: Received, due: Int, budget: Int, max_size: Int) {
  first = received.frames.first() else {
    expect received.warnings.is_empty()
    return
  }

  rest = first.total - first.start
  var expected = List<Text>()
  for line in owed {
    tried = expected + [line]
    room = max_size - tried.sum(each => each.size)
    finishes = size_alone(first, rest, due, budget) <= room
    advances = size_alone(first, min(rest, 32), due, budget) <= room
    if finishes or (advances and tried[1..].sum(each => each.size) <= max_size / 4) {
      expected.push(line)
    }
  }

  if expected.sum(line => line.size) - (expected.first()?.size else 0) > max_size / 4 {
    expect first.count == rest
  }

  expect received.warnings == expected
}

// The size of a reply that has only this frame, with `count` bytes in it, and the last line.
fn size_alone(frame: Frame, count: Int, due: Int, budget: Int) -> Int {
  bare = frame.size - frame.count - range_size(frame, frame.count)
  catches_up = frame.start + count == frame.total and frame.version == frame.latest
  left = if catches_up { due - 1 } else { due }
  bare + range_size(frame, count) + count + "end {left} {budget}\n".size
}

fn range_size(frame: Frame, count: Int) -> Int {
  if count == frame.total { "{count}".size } else { "{frame.start}+{count}/{frame.total}".size }
}

fn Model.notices_owed(self, phone: Device, waiting: [(Text, Text)]) -> List<Text> {
  var owed = List<Text>()
  for (name, reason) in waiting {
    latest = @history(name).size
    matters = phone.copies.has(name) or reason == "conflict"
    if reason == "urgent" or (matters and phone.noticed.get(name) != latest) {
      owed.push("{name} {latest} {reason}")
    }
  }

  owed
}

// The notices are the first of those that are owed, and as many as there was room for.
fn check_notices(owed: [Text], received: Received, max_size: Int) {
  used = received.stale.sum(notice => "stale {notice}\n".size)
  room = if received.frames.last() is some(piece) and piece.start + piece.count < piece.total {
    min((piece.count + used) / 4, piece.count + used - 32)
  } else {
    front = received.warnings.sum(line => line.size) + received.frames.sum(frame => frame.size)
    max_size - front - "end 5000 1048576\n".size
  }

  var expected = copy owed
  while expected.sum(notice => "stale {notice}\n".size) > room { _ = expected.pop() else break }
  expect received.stale == expected
}
