// Fits a sync's reply into the member's byte budget.
//
// Room is measured in two ways. Warnings are fitted against the exact size of the rest of the
// reply, so that none is left out needlessly. Frames and notices are fitted within an allowance,
// which assumes the longest last line and piece header, since those depend on what's sent.
import ./priority { Update }
import ./terms { Bookmark, Name, Version, Warning, max_articles }
import ./transfers { Transfer }

part budget_promises

pub const min_budget = 256
pub const max_budget = 1 << 20

pub type Budget = Int where min_budget <= it <= max_budget
pub type Requested = Int where it >= min_budget, "must be at least 256"

type Count = Int where 0 <= it <= max_articles

// What doesn't fit in the largest reply is left for the next sync, as it is with any budget.
pub fn accept(requested: Requested) -> Budget {
  claim result <= requested

  min(requested, max_budget)
}

const max_last_line = 17

fn last_line(left: Count, budget: Budget) -> Text {
  claim result.size <= max_last_line

  "end {left} {budget}\n"
}

// What a bookmark and its space add to the last line.
pub const bookmark_bytes = 17

// The part of a budget that's set aside for a bookmark.
pub type Reserved = Int where 0 <= it <= bookmark_bytes

// Puts a bookmark at the end of a body's last line.
pub fn with_bookmark(body: [u8], bookmark: Bookmark) -> List<u8> {
  require body.last() == '\n'
  claim result == bookmarked(body, bookmark) and result.size == body.size + bookmark_bytes

  concat([body[..body.size - 1], " {bookmark}\n"])
}

// A smaller piece isn't worth its header. The smallest budget has room for this after any header.
const min_piece = 32

// A moderator's warning, and the version that it was given with.
pub data WarningLine { name: Name, version: Version, text: Warning }

// A reply begins with `warned`, finishes the first `sent` transfers of its queue, has `piece` bytes
// of the next, and then has notices of `told`, which are the first of those that are owed.
pub data Layout { warned: List<WarningLine>, sent: Size, piece: Size, told: List<Update> }

// Returns a reply's body, and what's in it. `due` is how many articles the member lacks, and
// `queue` has the first of them, in order. The first that doesn't fit is sent in part, and nothing
// passes it. Those of `stale` that get no frame get a notice, while there's room. The warnings in
// `owed` come before all that, but never take the room that the first transfer needs to advance.
pub fn pack(
  owed: [WarningLine],
  queue: [Transfer],
  stale: [Update],
  due: Count,
  budget: Budget,
  reserved: Reserved,
) -> (List<u8>, Layout) {
  proved require queue.count(transfer => transfer.is_latest()) <= due and queue.size <= 2 * due
  claim never panics
  claim result.0.size <= budget - reserved and result.1.sent <= queue.size
  claim result.1.packs(result.0, owed, queue, stale, due, budget, reserved)

  // No warning is made up, and none is lost if the budget is large enough.
  claim every line in result.1.warned { owed.has(line) }
  claim if warning_lines(owed).size + 256 <= budget and 4 * later_bytes(owed) + 17 <= budget {
    result.1.warned == owed
  }

  // Until the first frame can be finished, only one warning gets more than a quarter of the budget.
  claim if result.1.sent == 0 and not queue.is_empty() {
    4 * later_bytes(result.1.warned) <= budget - reserved
  }

  max_size = budget - reserved
  needs = exact_needs(queue, due, budget)
  warnings = fit_warnings(owed, max_size, needs)
  finishes_first = must_finish_first(queue, warnings, max_size, needs)

  Warnings { lines: warned, text, .. } = take warnings
  var body = text.into_bytes(), sent = 0
  for at, transfer in queue {
    invariant sent == at and body == warning_lines(warned) + whole_frames(queue[..at])
    invariant at == 0 or (at == 1 and finishes_first) or body.size + max_last_line <= max_size

    fits = transfer.frame_size() <= allowance(max_size - body.size) or (at == 0 and finishes_first)
    if not fits { break }
    body.extend(transfer.frame(transfer.remaining()))
    sent += 1
  }

  // The warnings left room for the least piece of the first transfer, whatever its allowance.
  free_bytes = max_size - body.size
  layout = if queue.get(sent) is some(next)
      and (sent == 0 or piece_allowance(next, free_bytes) >= min_piece) {
    // Notices get at most a quarter, so that they can't keep the article from arriving.
    max_piece = max(piece_allowance(next, free_bytes), min_piece)
    notices = fit_notices(stale, queue[..sent + 1], min(max_piece / 4, max_piece - min_piece))
    piece = max_piece - notices.text.size
    body.extend(next.frame(piece))
    body.extend(notices.text)
    Layout { warned, sent, piece, told: notices.updates }
  } else {
    notices = fit_notices(stale, queue[..sent], allowance(free_bytes))
    body.extend(notices.text)
    Layout { warned, sent, piece: 0, told: notices.updates }
  }

  left = due - queue[..sent].count(transfer => transfer.is_latest())
  body.extend(last_line(left, budget))
  prove layout.describes(body, queue, stale, due, budget)
  prove layout.makes_progress(queue, budget - reserved - warning_lines(layout.warned).size)
  (body, layout)
}

// A first frame that's over its allowance may still fit exactly. It's then finished if the warnings
// have passed their quarter, or if the allowance has no room for a piece either.
fn must_finish_first(
  queue: [Transfer],
  warnings: Warnings,
  max_size: Size,
  needs: ExactNeeds,
) -> Bool {
  first = queue.first() else return false
  free_bytes = max_size - warnings.text.size
  needs.to_finish <= free_bytes
    and (warnings.are_over_quarter or piece_allowance(first, free_bytes) < min_piece)
}

// ## Room by allowance

// How many of a body's free bytes the frames and notices may take, whatever its last line is.
fn allowance(free_bytes: Size) -> Size { max(free_bytes - max_last_line, 0) }

// How many of those are left for a piece's payload and the notices, whatever its header is.
fn piece_allowance(transfer: Transfer, free_bytes: Size) -> Int {
  allowance(free_bytes) - transfer.piece_overhead()
}

// ## Exact room

// The bytes that a reply needs, apart from its warnings and bookmark, to finish its first frame,
// and to either finish it or carry the least piece of it.
data ExactNeeds { to_finish: Int, to_advance: Int }

fn exact_needs(queue: [Transfer], due: Count, budget: Budget) -> ExactNeeds {
  require queue.size <= 2 * due
  claim result.to_finish == finishing_reply(queue, due, budget)
  claim result.to_advance == least_reply(queue, due, budget)
    and result.to_advance <= min_budget - bookmark_bytes

  first = queue.first()
    else return ExactNeeds { to_finish: max_last_line, to_advance: max_last_line }
  to_finish = exact_size(first, first.remaining(), due, budget)
  with_piece = exact_size(first, min(first.remaining(), min_piece), due, budget)
  ExactNeeds { to_finish, to_advance: min(to_finish, with_piece) }
}

// The size of a reply that has just a frame with `count` bytes of `first`, and its last line.
fn exact_size(first: Transfer, count: Size, due: Count, budget: Budget) -> Int {
  require count <= first.remaining() and due > 0
  claim result == bare_reply(first, count, due, budget)

  first.size_with(count) + last_line(left_after(first, count, due), budget).size
}

// How many articles a member lacks after that reply.
fn left_after(first: Transfer, count: Size, due: Count) -> Count {
  require due > 0

  if count == first.remaining() and first.is_latest() { due - 1 } else { due }
}

// ## Warnings and notices

// `are_over_quarter` says that the lines after the first take over a quarter of the body's limit.
data Warnings { lines: List<WarningLine>, text: Text, are_over_quarter: Bool }

// Part of a warning could mislead, so one that doesn't fit is left out whole. It doesn't hold back
// a shorter one, since it may be too long in every sync until its article has arrived. Lines are
// repeated in each of those syncs, so all but the first share a quarter of `max_size`, unless the
// first frame can be finished beside them.
fn fit_warnings(owed: [WarningLine], max_size: Size, needs: ExactNeeds) -> Warnings {
  require 0 <= needs.to_advance <= needs.to_finish and needs.to_advance <= max_size
  claim result.text.size + needs.to_advance <= max_size
    and result.text.bytes == warning_lines(result.lines)
  claim result.lines == fitting(owed, max_size, needs.to_finish, needs.to_advance)
  claim result.are_over_quarter == (4 * later_bytes(result.lines) > max_size)
  claim if result.are_over_quarter { result.text.size + needs.to_finish <= max_size }

  var text = "", lines = List<WarningLine>(), later_size = 0
  for at, warning in owed {
    invariant lines == fitting(owed[..at], max_size, needs.to_finish, needs.to_advance)
    invariant text.bytes == warning_lines(lines) and later_size == later_bytes(lines)

    line = "warn {warning.name} {warning.version} {warning.text}\n"
    with_line = if lines.is_empty() { 0 } else { later_size + line.size }
    needed = if with_line > max_size / 4 { needs.to_finish } else { needs.to_advance }
    if text.size + line.size > max_size - needed { continue }
    text.add(line)
    lines.push(warning)
    later_size = with_line
  }

  Warnings { lines, text, are_over_quarter: later_size > max_size / 4 }
}

data Notices { updates: List<Update>, text: Text }

fn fit_notices(stale: [Update], framed: [Transfer], max_bytes: Size) -> Notices {
  claim result.text.size <= max_bytes and result.text.bytes == notice_lines(result.updates)
  claim result.updates.is_prefix_of(without_frames(stale, framed))

  has_frame = Set.of(framed.map(transfer => transfer.update.name))
  var text = "", updates = List<Update>()
  for at, update in stale {
    invariant updates == without_frames(stale[..at], framed) and text.bytes == notice_lines(updates)

    if has_frame.has(update.name) { continue }
    line = "stale {update.name} {update.latest} {update.reason.name}\n"
    if text.size + line.size > max_bytes { break }
    text.add(line)
    updates.push(update)
  }

  Notices { updates, text }
}
