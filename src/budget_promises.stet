// How a reply is laid out and which warnings fit in it, written from README.md and NOTES.md.
// budget.stet is proved against this, and doesn't call it.
part of budget

// ## The layout

// Whether `body` is a fair reply for this queue. How many notices fit is only tested.
pub spec fn Layout.packs(
  self,
  body: [u8],
  owed: [WarningLine],
  queue: [Transfer],
  stale: [Update],
  due: Int,
  budget: Int,
  reserved: Int,
) -> Bool {
  opaque

  @describes(body, queue, stale, due, budget)
    and @warned == fitting(
      owed,
      budget - reserved,
      finishing_reply(queue, due, budget),
      least_reply(queue, due, budget),
    )
    and @makes_progress(queue, budget - reserved - warning_lines(@warned).size)
}

// Whether `body` is just what the layout says, and its last line.
spec fn Layout.describes(
  self,
  body: [u8],
  queue: [Transfer],
  stale: [Update],
  due: Int,
  budget: Int,
) -> Bool {
  framed = if @piece > 0 { @sent + 1 } else { @sent }
  if not 0 <= @sent <= framed <= queue.size { return false }
  if @piece > 0 and @piece >= queue[@sent].remaining() { return false }
  if not @told.is_prefix_of(without_frames(stale, queue[..framed])) { return false }

  piece = if @piece > 0 { queue[@sent].framed(@piece) } else { [] }
  left = due - queue[..@sent].count(transfer => transfer.is_latest())
  body
    == warning_lines(@warned)
      + whole_frames(queue[..@sent])
      + piece
      + notice_lines(@told)
      + "end {left} {budget}\n".bytes
}

// Whether the frames stop only at a transfer that doesn't fit, and never before they've begun.
spec fn Layout.makes_progress(self, queue: [Transfer], budget: Int) -> Bool {
  if 0 <= @sent < queue.size {
    whole_frames(queue[..@sent + 1]).size + "end 5000 1048576\n".size > budget
      and (@sent > 0 or @piece >= 32)
  } else {
    @sent == queue.size
  }
}

pub spec fn whole_frames(sent: [Transfer]) -> [u8] {
  sent.flat_map(transfer => transfer.framed(transfer.remaining()))
}

spec fn without_frames(stale: [Update], framed: [Transfer]) -> [Update] {
  stale.filter(update => not framed.any(transfer => transfer.update.name == update.name))
}

spec fn notice_lines(told: [Update]) -> [u8] {
  told.flat_map(update => "stale {update.name} {update.latest} {update.reason.name}\n".bytes)
}

pub spec fn bookmarked(body: [u8], bookmark: Bookmark) -> [u8] {
  body[..max(body.size - 1, 0)] + " {bookmark}\n".bytes
}

// ## Which warnings fit

spec fn warning_lines(warned: [WarningLine]) -> [u8] {
  warned.flat_map(line => "warn {line.name} {line.version} {line.text}\n".bytes)
}

// The size of all but the first of these lines.
spec fn later_bytes(warned: [WarningLine]) -> Int {
  if warned.is_empty() { 0 } else { warning_lines(warned[1..]).size }
}

// The lines that a body of at most `max_size` gets, if each is taken in its turn. Beside them, it
// needs `finishing` bytes to finish its first frame, and `least` to bring the member closer.
spec fn fitting(owed: [WarningLine], max_size: Int, finishing: Int, least: Int) -> [WarningLine] {
  claim every line in result { owed.has(line) }
  claim if warning_lines(owed).size + least <= max_size and 4 * later_bytes(owed) <= max_size {
    result == owed
  }

  last = owed.last() else return []
  earlier = fitting(owed[..owed.size - 1], max_size, finishing, least)
  tried = earlier + [last]
  left = max_size - warning_lines(tried).size
  if least <= left and (4 * later_bytes(tried) <= max_size or finishing <= left) {
    tried
  } else {
    earlier
  }
}

// The size of a reply that has just `count` bytes of its first transfer, and its last line.
spec fn bare_reply(first: Transfer, count: Int, due: Int, budget: Int) -> Int {
  left = if count == first.remaining() and first.is_latest() { due - 1 } else { due }
  first.framed(count).size + "end {left} {budget}\n".size
}

// The size of the shortest reply that finishes its first frame.
spec fn finishing_reply(queue: [Transfer], due: Int, budget: Int) -> Int {
  first = queue.first() else return "end 5000 1048576\n".size
  bare_reply(first, first.remaining(), due, budget)
}

// The size of the shortest reply that does that, or has 32 bytes of it.
spec fn least_reply(queue: [Transfer], due: Int, budget: Int) -> Int {
  finishing = finishing_reply(queue, due, budget)
  first = queue.first() else return finishing
  min(finishing, bare_reply(first, min(first.remaining(), 32), due, budget))
}
