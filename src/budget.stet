// Fits a sync's reply into the member's byte budget.
import ./terms { max_articles }
import ./transfers { Transfer }

pub const min_budget = 256
pub const max_budget = 1 << 20

pub type Budget = Int where min_budget <= it <= max_budget
pub type Requested = Int where it >= min_budget, "must be at least 256"

type Count = Int where 0 <= it <= max_articles

// What doesn't fit in the largest reply is left for the next sync, as it is with any budget.
pub fn accept(requested: Requested) -> Budget {
  claim result <= requested

  min(requested, max_budget)
}

fn last_line(left: Count, budget: Budget) -> Text { "end {left} {budget}\n" }

const max_last_line = 17

// Returns a reply's body. `due` is how many articles the member lacks, and `queue` has the first of
// them, in order. It stops at one that doesn't fit, so a small update never passes a large one.
pub fn pack(queue: [Transfer], due: Count, budget: Budget) -> List<u8> {
  claim result.size <= budget

  room = budget - max_last_line
  var body = List<u8>(), left = due
  for transfer in queue {
    if body.size + transfer.frame_size() > room { break }
    body.extend(transfer.frame())
    left -= 1
  }

  body.extend(last_line(left, budget))
  body
}
