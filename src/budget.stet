// Fits a sync's reply into the member's byte budget.
import ./priority { Update }
import ./terms { Bookmark, Name, Version, Warning, max_articles }
import ./transfers { Transfer }

pub const min_budget = 256
pub const max_budget = 1 << 20

pub type Budget = Int where min_budget <= it <= max_budget
pub type Requested = Int where it >= min_budget, "must be at least 256"

type Count = Int where 0 <= it <= max_articles

// What doesn't fit in the largest reply is left for the next sync, as it is with any budget.
pub fn accept(requested: Requested) -> Budget {
  claim result <= requested

  min(requested, max_budget)
}

const max_last_line = 17

fn last_line(left: Count, budget: Budget) -> Text {
  claim result.size <= max_last_line

  "end {left} {budget}\n"
}

// What a bookmark and its space add to the last line.
pub const bookmark_bytes = 17

// The part of a budget that's set aside for a bookmark.
pub type Reserved = Int where 0 <= it <= bookmark_bytes

pub spec fn bookmarked(body: [u8], bookmark: Bookmark) -> [u8] {
  body[..max(body.size - 1, 0)] + " {bookmark}\n".bytes
}

// Puts a bookmark at the end of a body's last line.
pub fn with_bookmark(body: [u8], bookmark: Bookmark) -> List<u8> {
  require body.last() == '\n'
  claim result == bookmarked(body, bookmark) and result.size == body.size + bookmark_bytes

  concat([body[..body.size - 1], " {bookmark}\n"])
}

// A smaller piece isn't worth its header. The smallest budget has room for this after any header.
const min_piece = 32

// A moderator's warning, and the version that it was given with.
pub data WarningLine { name: Name, version: Version, text: Warning }

// Whether `body` is a fair reply for this queue. How many notices fit is only tested.
pub spec fn Layout.packs(
  self,
  body: [u8],
  owed: [WarningLine],
  queue: [Transfer],
  stale: [Update],
  due: Int,
  budget: Int,
  reserved: Int,
) -> Bool {
  opaque

  @describes(body, queue, stale, due, budget)
    and @warned == fitting(
      owed,
      budget - reserved,
      finishing_reply(queue, due, budget),
      least_reply(queue, due, budget),
    )
    and @makes_progress(queue, budget - reserved - warning_lines(@warned).size)
}

// A reply begins with `warned`, finishes the first `sent` transfers of its queue, has `piece` bytes
// of the next, and then has notices of `told`, which are the first of those that are owed.
pub data Layout { warned: List<WarningLine>, sent: Size, piece: Size, told: List<Update> }

// Whether `body` is just that, and its last line.
spec fn Layout.describes(
  self,
  body: [u8],
  queue: [Transfer],
  stale: [Update],
  due: Int,
  budget: Int,
) -> Bool {
  framed = if @piece > 0 { @sent + 1 } else { @sent }
  if not 0 <= @sent <= framed <= queue.size { return false }
  if @piece > 0 and @piece >= queue[@sent].remaining() { return false }
  if not @told.is_prefix_of(without_frames(stale, queue[..framed])) { return false }

  piece = if @piece > 0 { queue[@sent].framed(@piece) } else { [] }
  left = due - queue[..@sent].count(transfer => transfer.is_latest())
  body
    == warning_lines(@warned)
      + whole_frames(queue[..@sent])
      + piece
      + notice_lines(@told)
      + "end {left} {budget}\n".bytes
}

// Whether the frames stop only at a transfer that doesn't fit, and never before they've begun.
spec fn Layout.makes_progress(self, queue: [Transfer], budget: Int) -> Bool {
  if 0 <= @sent < queue.size {
    whole_frames(queue[..@sent + 1]).size + "end 5000 1048576\n".size > budget
      and (@sent > 0 or @piece >= 32)
  } else {
    @sent == queue.size
  }
}

pub spec fn whole_frames(sent: [Transfer]) -> [u8] {
  sent.flat_map(transfer => transfer.framed(transfer.remaining()))
}

spec fn without_frames(stale: [Update], framed: [Transfer]) -> [Update] {
  stale.filter(update => not framed.any(transfer => transfer.update.name == update.name))
}

spec fn notice_lines(told: [Update]) -> [u8] {
  told.flat_map(update => "stale {update.name} {update.latest} {update.reason.name}\n".bytes)
}

spec fn warning_lines(warned: [WarningLine]) -> [u8] {
  warned.flat_map(line => "warn {line.name} {line.version} {line.text}\n".bytes)
}

// The size of all but the first of these lines.
spec fn later_bytes(warned: [WarningLine]) -> Int {
  if warned.is_empty() { 0 } else { warning_lines(warned[1..]).size }
}

// The lines that are sent in `space`, if each is taken in its turn. Beside them, the rest of the
// reply needs `finishing` to finish its first frame, and `least` to bring the member closer.
spec fn fitting(owed: [WarningLine], space: Int, finishing: Int, least: Int) -> [WarningLine] {
  claim every line in result { owed.has(line) }
  claim if warning_lines(owed).size + least <= space and 4 * later_bytes(owed) <= space {
    result == owed
  }

  last = owed.last() else return []
  earlier = fitting(owed[..owed.size - 1], space, finishing, least)
  tried = earlier + [last]
  left = space - warning_lines(tried).size
  if least <= left and (4 * later_bytes(tried) <= space or finishing <= left) {
    tried
  } else {
    earlier
  }
}

// The size of a reply that has just `count` bytes of its first transfer, and its last line.
spec fn bare_reply(first: Transfer, count: Int, due: Int, budget: Int) -> Int {
  left = if count == first.remaining() and first.is_latest() { due - 1 } else { due }
  first.framed(count).size + "end {left} {budget}\n".size
}

// The size of the shortest reply that finishes its first frame.
spec fn finishing_reply(queue: [Transfer], due: Int, budget: Int) -> Int {
  first = queue.first() else return "end 5000 1048576\n".size
  bare_reply(first, first.remaining(), due, budget)
}

// The size of the shortest reply that does that, or has 32 bytes of it.
spec fn least_reply(queue: [Transfer], due: Int, budget: Int) -> Int {
  finishing = finishing_reply(queue, due, budget)
  first = queue.first() else return finishing
  min(finishing, bare_reply(first, min(first.remaining(), 32), due, budget))
}

// Returns a reply's body, and what's in it. `due` is how many articles the member lacks, and
// `queue` has the first of them, in order. The first that doesn't fit is sent in part, and nothing
// passes it. Those of `stale` that get no frame get a notice, while there's room. The warnings in
// `owed` come before all that, but never take the room that the first transfer needs to advance.
pub fn pack(
  owed: [WarningLine],
  queue: [Transfer],
  stale: [Update],
  due: Count,
  budget: Budget,
  reserved: Reserved,
) -> (List<u8>, Layout) {
  proved require queue.count(transfer => transfer.is_latest()) <= due and queue.size <= 2 * due
  claim never panics
  claim result.0.size <= budget - reserved and result.1.sent <= queue.size
  claim result.1.packs(result.0, owed, queue, stale, due, budget, reserved)

  // No warning is made up, and none is lost if the budget is large enough.
  claim every line in result.1.warned { owed.has(line) }
  claim if warning_lines(owed).size + 256 <= budget and 4 * later_bytes(owed) + 17 <= budget {
    result.1.warned == owed
  }

  // Until the first frame can be finished, only one warning gets more than a quarter of the budget.
  claim if result.1.sent == 0 and not queue.is_empty() {
    4 * later_bytes(result.1.warned) <= budget - reserved
  }

  space = budget - reserved
  (finishing, least) = shortest_replies(queue, due, budget)
  (front, warned, must_finish) = warnings(owed, space, finishing, least)
  var body = front.into_bytes(), sent = 0

  // The frames below allow for the longest last line and header, which warnings may not have left.
  room = space - max_last_line
  if queue.first() is some(first) and body.size + room_for(first, must_finish) > room {
    finishes = body.size + finishing <= space
    count = if finishes { first.remaining() } else { min_piece }
    body.extend(first.frame(count))
    body.extend(last_line(left_after(first, count, due), budget))
    (whole, piece) = if finishes { (1, 0) } else { (0, count) }
    return (body, Layout { warned, sent: whole, piece, told: [] })
  }

  for at, transfer in queue {
    invariant sent == at and body == warning_lines(warned) + whole_frames(queue[..at])

    if body.size + transfer.frame_size() > room { break }
    body.extend(transfer.frame(transfer.remaining()))
    sent += 1
  }

  spare = room - body.size
  layout = if queue.get(sent) is some(next) and spare - next.piece_overhead() >= min_piece {
    // Notices get at most a quarter, so that they can't keep the article from arriving.
    shared = spare - next.piece_overhead()
    (lines, told) = notices(stale, queue[..sent + 1], min(shared / 4, shared - min_piece))
    body.extend(next.frame(shared - lines.size))
    body.extend(lines)
    Layout { warned, sent, piece: shared - lines.size, told }
  } else {
    (lines, told) = notices(stale, queue[..sent], spare)
    body.extend(lines)
    Layout { warned, sent, piece: 0, told }
  }

  left = due - queue[..sent].count(transfer => transfer.is_latest())
  body.extend(last_line(left, budget))
  prove layout.describes(body, queue, stale, due, budget)
  prove layout.makes_progress(queue, budget - reserved - warning_lines(layout.warned).size)
  (body, layout)
}

// How many articles a member lacks after a reply whose one frame has `count` bytes of `first`.
fn left_after(first: Transfer, count: Size, due: Count) -> Count {
  require due > 0

  if count == first.remaining() and first.is_latest() { due - 1 } else { due }
}

// The size of that reply, apart from its warnings and bookmark.
fn size_alone(first: Transfer, count: Size, due: Count, budget: Budget) -> Int {
  require count <= first.remaining() and due > 0
  claim result == bare_reply(first, count, due, budget)

  first.size_with(count) + last_line(left_after(first, count, due), budget).size
}

// The sizes of the shortest reply that finishes its first frame, and of the shortest there can be.
fn shortest_replies(queue: [Transfer], due: Count, budget: Budget) -> (Int, Int) {
  require queue.size <= 2 * due
  claim result.0 == finishing_reply(queue, due, budget)
  claim result.1 == least_reply(queue, due, budget) and result.1 <= min_budget - bookmark_bytes

  first = queue.first() else return (max_last_line, max_last_line)
  finishing = size_alone(first, first.remaining(), due, budget)
  (finishing, min(finishing, size_alone(first, min(first.remaining(), min_piece), due, budget)))
}

// The room that's enough to finish a transfer, or else to send some of it with any header.
fn room_for(transfer: Transfer, must_finish: Bool) -> Int {
  if must_finish { return transfer.frame_size() }
  min(transfer.frame_size(), transfer.piece_overhead() + min_piece)
}

// Part of a warning could mislead, so one that doesn't fit is left out whole. It doesn't hold back
// a shorter one, since it may be too long in every sync until its article has arrived. Lines are
// repeated in each of those syncs, so all but the first share a quarter of the space. The Bool says
// that they took more, which they may only if the first frame is then finished.
fn warnings(
  owed: [WarningLine],
  space: Size,
  finishing: Int,
  least: Int,
) -> (Text, List<WarningLine>, Bool) {
  require 0 <= least <= finishing and least <= space
  claim result.0.size + least <= space and result.0.bytes == warning_lines(result.1)
  claim result.1 == fitting(owed, space, finishing, least)
  claim result.2 == (4 * later_bytes(result.1) > space)
  claim if result.2 { result.0.size + finishing <= space }

  var lines = "", warned = List<WarningLine>(), later = 0
  for at, warning in owed {
    invariant warned == fitting(owed[..at], space, finishing, least)
    invariant lines.bytes == warning_lines(warned) and later == later_bytes(warned)

    line = "warn {warning.name} {warning.version} {warning.text}\n"
    with_line = if warned.is_empty() { 0 } else { later + line.size }
    needed = if with_line > space / 4 { finishing } else { least }
    if lines.size + line.size > space - needed { continue }
    lines.add(line)
    warned.push(warning)
    later = with_line
  }

  (lines, warned, later > space / 4)
}

fn notices(stale: [Update], framed: [Transfer], room: Size) -> (Text, List<Update>) {
  claim result.0.size <= room and result.0.bytes == notice_lines(result.1)
  claim result.1.is_prefix_of(without_frames(stale, framed))

  has_frame = Set.of(framed.map(transfer => transfer.update.name))
  var lines = "", told = List<Update>()
  for at, update in stale {
    invariant told == without_frames(stale[..at], framed) and lines.bytes == notice_lines(told)

    if has_frame.has(update.name) { continue }
    line = "stale {update.name} {update.latest} {update.reason.name}\n"
    if lines.size + line.size > room { break }
    lines.add(line)
    told.push(update)
  }

  (lines, told)
}
