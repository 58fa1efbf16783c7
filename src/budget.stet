// Fits a sync's reply into the member's byte budget.
import ./terms { max_articles }
import ./transfers { Transfer }

pub const min_budget = 256
pub const max_budget = 1 << 20

pub type Budget = Int where min_budget <= it <= max_budget
pub type Requested = Int where it >= min_budget, "must be at least 256"

type Count = Int where 0 <= it <= max_articles

// What doesn't fit in the largest reply is left for the next sync, as it is with any budget.
pub fn accept(requested: Requested) -> Budget {
  claim result <= requested

  min(requested, max_budget)
}

fn last_line(left: Count, budget: Budget) -> Text { "end {left} {budget}\n" }

const max_last_line = 17

// A smaller piece isn't worth its header. The smallest budget has room for this after any header.
const min_piece = 32

// Returns a reply's body. `due` is how many articles the member lacks, and `queue` has the first of
// them, in order. The first that doesn't fit is sent in part, and nothing passes it.
pub fn pack(queue: [Transfer], due: Count, budget: Budget) -> List<u8> {
  claim result.size <= budget

  room = budget - max_last_line
  var body = List<u8>(), left = due
  for transfer in queue {
    if body.size + transfer.frame_size() > room {
      count = room - body.size - transfer.piece_overhead()
      if count >= min_piece { body.extend(transfer.frame(count)) }
      break
    }

    body.extend(transfer.frame(transfer.remaining()))
    if transfer.is_latest() { left -= 1 }
  }

  body.extend(last_line(left, budget))
  body
}
