// A member's device, written from README.md. It calls none of the server's code, and checks each
// reply that it takes.
import crc
import json { Json }

pub data Copy { version: Int, topic: Text, text: Text }

pub data Pieces { from: Int, version: Int, total: Int, checksum: Text, bytes: List<u8> }

// A bookmark, and what the device had when it was given.
pub data Bookmark { digits: Text, copies: Map<Text, Copy>, noticed: Map<Text, Int> }

pub data Device {
  name: Text? = none,  // Only a device with a name uses bookmarks.
  bookmark: Bookmark? = none,
  copies: Map<Text, Copy> = Map(),
  pieces: Map<Text, Pieces> = Map(),
  noticed: Map<Text, Int> = Map(),
  topics: List<Text> = [],
  editing: List<Text> = [],
  gives_crc: Set<Text> = Set(),  // the articles whose versions it gives with a CRC
}

// A version in a request, which is a bare number or a text such as "2:74763446".
pub type Given = number(Int) | text(Text)
pub Given is Json { tag = :untagged }

pub data Partial is Json { from: Int, version: Given, offset: Int }

data Request is Json {
  budget: Int,
  device: Text?,
  bookmark: Text?,
  held: Map<Text, Given>,
  topics: List<Text>,
  editing: List<Text>,
  partial: Map<Text, Partial>,
  noticed: Map<Text, Int>,
}

fn Device.given(self, name: Str, version: Int, checksum: Str) -> Given {
  if @gives_crc.has(name) { :text("{version}:{checksum}") } else { :number(version) }
}

pub fn Device.request(self, budget: Int) -> Text {
  var copies = copy @copies, noticed = copy @noticed
  if @bookmark is some(bookmark) {
    copies.retain((name, kept) => bookmark.copies.get(name) != kept)
    noticed.retain((name, version) => bookmark.noticed.get(name) != version)
  }

  held = Map.of_pairs(copies.map((name, kept) => {
    (name, @given(name, kept.version, crc.crc32(0, kept.text).hex(8)))
  }))

  partial = Map.of_pairs(@pieces.map((name, begun) => {
    version = @given(name, begun.version, begun.checksum)
    (name, Partial { from: begun.from, version, offset: begun.bytes.size })
  }))

  json.encode(Request {
    budget,
    device: @name,
    bookmark: @bookmark?.digits,
    held,
    topics: @topics,
    editing: @editing,
    partial,
    noticed,
  })
}

pub data Frame {
  kind: Text,
  name: Text,
  from: Int,
  version: Int,
  latest: Int,
  reason: Text,
  start: Int,
  count: Int,
  total: Int,
  size: Int,  // with its header and its newline
}

pub data Received {
  warnings: List<Text> = [],
  frames: List<Frame> = [],
  stale: List<Text> = [],
  left: Int = 0,
}

// Each frame as "patch motor", for a test to compare.
pub fn Received.summary(self) -> Text {
  @frames.map(frame => "{frame.kind} {frame.name}").join(", ")
}

fn number(text: Str) -> Int { text.to_int() else panic("not a number") }

pub fn Device.receive(edit self, body: [u8], budget: Int) -> Received {
  expect body.size <= budget
  @read(body, budget) else panic("the reply has no last line")
}

// Takes the start of a reply whose connection dropped.
pub fn Device.receive_cut(edit self, start: [u8], budget: Int) {
  expect @read(start, budget) is none
}

// Keeps all that has arrived, and returns none if the last line hasn't.
fn Device.read(edit self, body: [u8], budget: Int) -> Received? {
  var received = Received {}, at = 0
  loop {
    if not body[at..].has('\n') { return none }
    line = body[at..].cut('\n').0.utf8_lossy()
    at += line.size + 1
    match line.split(' ').list() {
      ["end", left, accepted, ..] => {
        expect at == body.size and number(accepted) == min(budget, 1 << 20)
        expect line.split(' ').count() == (if @name is none { 3 } else { 4 })
        if line.split(' ').get(3) is some(digits) {
          @bookmark = Bookmark { digits, copies: @copies, noticed: @noticed }
        }

        return Received { ..received, left: number(left) }
      }
      ["warn", _, _, _, ..] => {
        expect received.frames.is_empty() and received.stale.is_empty()
        received.warnings.push("{line}\n")
      }
      ["stale", name, version, reason] => {
        @noticed[name] = number(version)
        received.stale.push("{name} {version} {reason}")
      }
      [kind, name, from, version, topic, reason, checksum, range, ..] => {
        (start, count, total) = read_range(range)
        frame = Frame {
          kind,
          name,
          from: number(from),
          version: number(version),
          latest: number(line.split(' ').get(8) else version),
          reason,
          start,
          count,
          total,
          size: line.size + 1 + count + 1,
        }

        if @collect(frame, checksum, body[at..].first_items(count)) is some(payload) {
          @install(frame, topic, checksum, payload)
        }

        ending = try body.get(at + count)
        expect ending == '\n'
        at += count + 1
        received.frames.push(frame)
      }
      else => panic("not a frame")
    }
  }
}

fn read_range(range: Str) -> (Int, Int, Int) {
  [start, count, total] =
    range.replace("+", "/").split('/').list() else return (0, number(range), number(range))

  (number(start), number(count), number(total))
}

// Returns the payload once it's complete.
fn Device.collect(edit self, frame: Frame, checksum: Str, bytes: [u8]) -> List<u8>? {
  if frame.start == 0 {
    @pieces[frame.name] = Pieces {
      from: frame.from,
      version: frame.version,
      total: frame.total,
      checksum,
      bytes: [],
    }
  }

  edit begun = @pieces.get(frame.name) else panic("a piece of nothing")
  expect (begun.from, begun.version, begun.bytes.size) == (frame.from, frame.version, frame.start)
  expect begun.total == frame.total and frame.start + frame.count <= frame.total
  expect begun.checksum == checksum
  begun.bytes.extend(bytes)
  if begun.bytes.size < frame.total { return none }
  @pieces.swap_remove(frame.name)?.bytes
}

fn Device.install(edit self, frame: Frame, topic: Str, checksum: Str, payload: [u8]) {
  expect frame.kind == (if frame.from == 0 { "whole" } else { "patch" })
  var bytes = copy payload
  if frame.from > 0 {
    base = @copies.get(frame.name) else panic("a patch to an article that isn't held")
    expect base.version == frame.from
    bytes = patched(base.text.bytes, payload)
  }

  expect crc.crc32(0, bytes).hex(8) == checksum
  text = bytes.into_text() else panic("not UTF-8")
  @copies[frame.name] = Copy { version: frame.version, topic, text }
}

fn patched(base: [u8], patch: [u8]) -> List<u8> {
  hunks = json.decode<List<(Int, Int, Text)>>(patch) catch _ { panic("not a patch") }
  var out = List<u8>(), rest = base
  for (keep, drop, insert) in hunks {
    out.extend(rest[..keep])
    out.extend(insert)
    rest = rest[keep + drop..]
  }

  concat([out, rest])
}
