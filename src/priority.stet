// The order in which a member's updates are served.
import ./terms { Name, Version }

// Why an update is sent, from the most important reason to the least.
pub type Reason = urgent | conflict | wanted | routine

// All the edits to one article that a member lacks. `rank` is its topic's place in the member's
// list if it's `:wanted`, and otherwise 0. `waiting_since` is the first of those edits' sequence.
pub data Update {
  name: Name,
  held: Version,
  latest: Version,
  reason: Reason,
  rank: Size,
  waiting_since: Int,
}

// Returns an update's reason and rank. `place` is where the member listed its topic, if they did.
pub fn importance(is_urgent: Bool, is_conflict: Bool, place: Size?) -> (Reason, Size) {
  if is_urgent { return (:urgent, 0) }
  if is_conflict { return (:conflict, 0) }
  (:wanted, place else return (:routine, 0))
}

spec fn is_more_important(a: Update, b: Update) -> Bool {
  match (a.reason, b.reason) {
    (:urgent, :conflict | :wanted | :routine) => true
    (:conflict, :wanted | :routine) => true
    (:wanted, :routine) => true
    else => a.reason == b.reason and a.rank < b.rank
  }
}

spec fn may_go_before(a: Update, b: Update) -> Bool {
  is_more_important(a, b) or (not is_more_important(b, a) and a.waiting_since <= b.waiting_since)
}

pub spec fn is_in_order(updates: [Update]) -> Bool {
  every i in 0..updates.size {
    every j in i + 1..updates.size { may_go_before(updates[i], updates[j]) }
  }
}

pub fn in_order(updates: [Update]) -> List<Update> {
  claim is_permutation(result, updates)
  claim is_in_order(result)

  updates.sorted_by(update => (Int(update.reason), update.rank, update.waiting_since))
}
