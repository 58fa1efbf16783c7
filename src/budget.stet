// Fits a sync's reply into the member's byte budget.
import ./priority { Update }
import ./terms { max_articles }
import ./transfers { Transfer }

pub const min_budget = 256
pub const max_budget = 1 << 20

pub type Budget = Int where min_budget <= it <= max_budget
pub type Requested = Int where it >= min_budget, "must be at least 256"

type Count = Int where 0 <= it <= max_articles

// What doesn't fit in the largest reply is left for the next sync, as it is with any budget.
pub fn accept(requested: Requested) -> Budget {
  claim result <= requested

  min(requested, max_budget)
}

const max_last_line = 17

fn last_line(left: Count, budget: Budget) -> Text {
  claim result.size <= max_last_line

  "end {left} {budget}\n"
}

// A smaller piece isn't worth its header. The smallest budget has room for this after any header.
const min_piece = 32

// Returns a reply's body. `due` is how many articles the member lacks, and `queue` has the first of
// them, in order. The first that doesn't fit is sent in part, and nothing passes it. Those of
// `stale` that get no frame get a notice, while there's room.
pub fn pack(queue: [Transfer], stale: [Update], due: Count, budget: Budget) -> List<u8> {
  claim result.size <= budget

  room = budget - max_last_line
  var body = List<u8>(), sent = 0
  for transfer in queue {
    if body.size + transfer.frame_size() > room { break }
    body.extend(transfer.frame(transfer.remaining()))
    sent += 1
  }

  spare = room - body.size
  if queue.get(sent) is some(next) and spare - next.piece_overhead() >= min_piece {
    // Notices get at most a quarter, so that they can't keep the article from arriving.
    shared = spare - next.piece_overhead()
    lines = notices(stale, queue[..sent + 1], min(shared / 4, shared - min_piece))
    body.extend(next.frame(shared - lines.size))
    body.extend(lines)
  } else {
    body.extend(notices(stale, queue[..sent], spare))
  }

  left = due - queue[..sent].count(transfer => transfer.is_latest())
  body.extend(last_line(left, budget))
  body
}

fn notices(stale: [Update], framed: [Transfer], room: Size) -> Text {
  claim result.size <= room

  has_frame = Set.of(framed.map(transfer => transfer.update.name))
  var lines = ""
  for update in stale {
    if has_frame.has(update.name) { continue }
    line = "stale {update.name} {update.latest} {update.reason.name}\n"
    if lines.size + line.size > room { break }
    lines.add(line)
  }

  lines
}
