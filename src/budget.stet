// Fits a sync's reply into the member's byte budget.
import ./priority { Update }
import ./terms { Bookmark, Name, Version, Warning, max_articles }
import ./transfers { Transfer }

part budget_promises

pub const min_budget = 256
pub const max_budget = 1 << 20

pub type Budget = Int where min_budget <= it <= max_budget
pub type Requested = Int where it >= min_budget, "must be at least 256"

type Count = Int where 0 <= it <= max_articles

// What doesn't fit in the largest reply is left for the next sync, as it is with any budget.
pub fn accept(requested: Requested) -> Budget {
  claim result <= requested

  min(requested, max_budget)
}

const max_last_line = 17

fn last_line(left: Count, budget: Budget) -> Text {
  claim result.size <= max_last_line

  "end {left} {budget}\n"
}

// What a bookmark and its space add to the last line.
pub const bookmark_bytes = 17

// The part of a budget that's set aside for a bookmark.
pub type Reserved = Int where 0 <= it <= bookmark_bytes

// Puts a bookmark at the end of a body's last line.
pub fn with_bookmark(body: [u8], bookmark: Bookmark) -> List<u8> {
  require body.last() == '\n'
  claim result == bookmarked(body, bookmark) and result.size == body.size + bookmark_bytes

  concat([body[..body.size - 1], " {bookmark}\n"])
}

// A smaller piece isn't worth its header. The smallest budget has room for this after any header.
const min_piece = 32

// A moderator's warning, and the version that it was given with.
pub data WarningLine { name: Name, version: Version, text: Warning }

// A reply begins with `warned`, finishes the first `sent` transfers of its queue, has `piece` bytes
// of the next, and then has notices of `told`, which are the first of those that are owed.
pub data Layout { warned: List<WarningLine>, sent: Size, piece: Size, told: List<Update> }

// Returns a reply's body, and what's in it. `due` is how many articles the member lacks, and
// `queue` has the first of them, in order. The first that doesn't fit is sent in part, and nothing
// passes it. Those of `stale` that get no frame get a notice, while there's room. The warnings in
// `owed` come before all that, but never take the room that the first transfer needs to advance.
pub fn pack(
  owed: [WarningLine],
  queue: [Transfer],
  stale: [Update],
  due: Count,
  budget: Budget,
  reserved: Reserved,
) -> (List<u8>, Layout) {
  proved require queue.count(transfer => transfer.is_latest()) <= due and queue.size <= 2 * due
  claim never panics
  claim result.0.size <= budget - reserved and result.1.sent <= queue.size
  claim result.1.packs(result.0, owed, queue, stale, due, budget, reserved)

  // No warning is made up, and none is lost if the budget is large enough.
  claim every line in result.1.warned { owed.has(line) }
  claim if warning_lines(owed).size + 256 <= budget and 4 * later_bytes(owed) + 17 <= budget {
    result.1.warned == owed
  }

  // Until the first frame can be finished, only one warning gets more than a quarter of the budget.
  claim if result.1.sent == 0 and not queue.is_empty() {
    4 * later_bytes(result.1.warned) <= budget - reserved
  }

  space = budget - reserved
  (finishing, least) = shortest_replies(queue, due, budget)
  (front, warned, must_finish) = warnings(owed, space, finishing, least)
  var body = front.into_bytes(), sent = 0

  // The frames below allow for the longest last line and header, which warnings may not have left.
  room = space - max_last_line
  if queue.first() is some(first) and body.size + room_for(first, must_finish) > room {
    finishes = body.size + finishing <= space
    count = if finishes { first.remaining() } else { min_piece }
    body.extend(first.frame(count))
    body.extend(last_line(left_after(first, count, due), budget))
    (whole, piece) = if finishes { (1, 0) } else { (0, count) }
    return (body, Layout { warned, sent: whole, piece, told: [] })
  }

  for at, transfer in queue {
    invariant sent == at and body == warning_lines(warned) + whole_frames(queue[..at])

    if body.size + transfer.frame_size() > room { break }
    body.extend(transfer.frame(transfer.remaining()))
    sent += 1
  }

  spare = room - body.size
  layout = if queue.get(sent) is some(next) and spare - next.piece_overhead() >= min_piece {
    // Notices get at most a quarter, so that they can't keep the article from arriving.
    shared = spare - next.piece_overhead()
    (lines, told) = notices(stale, queue[..sent + 1], min(shared / 4, shared - min_piece))
    body.extend(next.frame(shared - lines.size))
    body.extend(lines)
    Layout { warned, sent, piece: shared - lines.size, told }
  } else {
    (lines, told) = notices(stale, queue[..sent], spare)
    body.extend(lines)
    Layout { warned, sent, piece: 0, told }
  }

  left = due - queue[..sent].count(transfer => transfer.is_latest())
  body.extend(last_line(left, budget))
  prove layout.describes(body, queue, stale, due, budget)
  prove layout.makes_progress(queue, budget - reserved - warning_lines(layout.warned).size)
  (body, layout)
}

// How many articles a member lacks after a reply whose one frame has `count` bytes of `first`.
fn left_after(first: Transfer, count: Size, due: Count) -> Count {
  require due > 0

  if count == first.remaining() and first.is_latest() { due - 1 } else { due }
}

// The size of that reply, apart from its warnings and bookmark.
fn size_alone(first: Transfer, count: Size, due: Count, budget: Budget) -> Int {
  require count <= first.remaining() and due > 0
  claim result == bare_reply(first, count, due, budget)

  first.size_with(count) + last_line(left_after(first, count, due), budget).size
}

// The sizes of the shortest reply that finishes its first frame, and of the shortest there can be.
fn shortest_replies(queue: [Transfer], due: Count, budget: Budget) -> (Int, Int) {
  require queue.size <= 2 * due
  claim result.0 == finishing_reply(queue, due, budget)
  claim result.1 == least_reply(queue, due, budget) and result.1 <= min_budget - bookmark_bytes

  first = queue.first() else return (max_last_line, max_last_line)
  finishing = size_alone(first, first.remaining(), due, budget)
  (finishing, min(finishing, size_alone(first, min(first.remaining(), min_piece), due, budget)))
}

// The room that's enough to finish a transfer, or else to send some of it with any header.
fn room_for(transfer: Transfer, must_finish: Bool) -> Int {
  if must_finish { return transfer.frame_size() }
  min(transfer.frame_size(), transfer.piece_overhead() + min_piece)
}

// Part of a warning could mislead, so one that doesn't fit is left out whole. It doesn't hold back
// a shorter one, since it may be too long in every sync until its article has arrived. Lines are
// repeated in each of those syncs, so all but the first share a quarter of the space. The Bool says
// that they took more, which they may only if the first frame is then finished.
fn warnings(
  owed: [WarningLine],
  space: Size,
  finishing: Int,
  least: Int,
) -> (Text, List<WarningLine>, Bool) {
  require 0 <= least <= finishing and least <= space
  claim result.0.size + least <= space and result.0.bytes == warning_lines(result.1)
  claim result.1 == fitting(owed, space, finishing, least)
  claim result.2 == (4 * later_bytes(result.1) > space)
  claim if result.2 { result.0.size + finishing <= space }

  var lines = "", warned = List<WarningLine>(), later = 0
  for at, warning in owed {
    invariant warned == fitting(owed[..at], space, finishing, least)
    invariant lines.bytes == warning_lines(warned) and later == later_bytes(warned)

    line = "warn {warning.name} {warning.version} {warning.text}\n"
    with_line = if warned.is_empty() { 0 } else { later + line.size }
    needed = if with_line > space / 4 { finishing } else { least }
    if lines.size + line.size > space - needed { continue }
    lines.add(line)
    warned.push(warning)
    later = with_line
  }

  (lines, warned, later > space / 4)
}

fn notices(stale: [Update], framed: [Transfer], room: Size) -> (Text, List<Update>) {
  claim result.0.size <= room and result.0.bytes == notice_lines(result.1)
  claim result.1.is_prefix_of(without_frames(stale, framed))

  has_frame = Set.of(framed.map(transfer => transfer.update.name))
  var lines = "", told = List<Update>()
  for at, update in stale {
    invariant told == without_frames(stale[..at], framed) and lines.bytes == notice_lines(told)

    if has_frame.has(update.name) { continue }
    line = "stale {update.name} {update.latest} {update.reason.name}\n"
    if lines.size + line.size > room { break }
    lines.add(line)
    told.push(update)
  }

  (lines, told)
}
