// What a sync promises, written from README.md and NOTES.md. sync.stet is proved against this, and
// doesn't call it.
part of sync

// ## Which updates are due

// What the sync's bookmark stands for, if it's one of this member's and this device's.
spec fn remembered(state: State, member_id: Str, wishes: Wishes) -> Holdings? {
  state.bookmarks.row((member_id, try wishes.device, try wishes.bookmark))
}

// A version that the server doesn't have, or has with another CRC, counts as no copy.
spec fn held_version(state: State, member_id: Str, wishes: Wishes, name: Name) -> Int {
  marked = remembered(state, member_id, wishes)?.held(name) else 0
  listed = wishes.held.get(name) else return marked
  if references.is_known(listed, state, name) { listed.number() } else { 0 }
}

spec fn noticed_version(state: State, member_id: Str, wishes: Wishes, name: Name) -> Version? {
  if state.articles.row(name) is not none and wishes.noticed.get(name) is some(listed) {
    return listed
  }

  (try remembered(state, member_id, wishes)).notices.get(name)
}

// Whether these are the copies and notices that a sync starts from.
spec fn is_start(start: Holdings, state: State, member_id: Str, wishes: Wishes) -> Bool {
  every name: Name {
    start.held(name) == held_version(state, member_id, wishes, name)
      and start.notices.get(name) == noticed_version(state, member_id, wishes, name)
  }
}

spec fn is_behind(state: State, start: Holdings, name: Name) -> Bool {
  state.articles.row(name) is some(article) and start.held(name) < article.latest
}

// Whether an update is one that the member lacks, with the right importance and wait.
spec fn is_due(
  update: Update,
  state: State,
  member_id: Str,
  wishes: Wishes,
  start: Holdings,
) -> Bool {
  state.articles.row(update.name)?.latest == update.latest
    and update.held == start.held(update.name)
    and update.held < update.latest
    and state.revisions.row((update.name, update.held + 1))?.sequence == update.waiting_since
    and has_importance(update, state, member_id, wishes)
}

spec fn has_importance(update: Update, state: State, member_id: Str, wishes: Wishes) -> Bool {
  topic = state.revisions.row((update.name, update.latest))?.topic else return false
  if update.held < (state.urgent.row(update.name)?.version else 0) {
    update.reason is :urgent and update.rank == 0
  } else if wishes.editing.has(update.name)
      or update.held < (state.conflicts.row((member_id, update.name)) else 0) {
    update.reason is :conflict and update.rank == 0
  } else if wishes.topics.has(topic) {
    update.reason is :wanted and wishes.topics.find(topic) == update.rank
  } else {
    update.reason is :routine and update.rank == 0
  }
}

// Whether there's just one update for each article that the member lacks.
spec fn are_all_due(
  updates: [Update],
  state: State,
  member_id: Str,
  wishes: Wishes,
  start: Holdings,
) -> Bool {
  every update in updates { is_due(update, state, member_id, wishes, start) } and every name: Name {
    updates.count(update => update.name == name)
      == if is_behind(state, start, name) { 1 } else { 0 }
  }
}

// ## What is sent for an update

// Whether these are the bytes that take a member from one version to another. They depend only on
// those two saved versions, so they're the same in every sync.
spec fn is_payload(
  payload: [u8],
  state: State,
  name: Name,
  from: Version,
  version: Version,
) -> Bool {
  target = state.texts.row((name, version)) else return false
  if from == 0 { return payload == target.bytes }
  base = state.texts.row((name, from)) else return false
  revision = state.revisions.row((name, version)) else return false
  transfers.patch_bytes(base, target, revision.comparison) returns _
    and payload == transfers.patch_bytes(base, target, revision.comparison)
}

// Whether a transfer gives a newer saved version to a member who has the text of `held`.
spec fn fits(transfer: Transfer, state: State, held: Version) -> Bool {
  name = transfer.update.name
  held < transfer.version <= transfer.update.latest
    and is_payload(transfer.payload, state, name, transfer.from, transfer.version)
    and state.revisions.row((name, transfer.version))?.topic == transfer.topic
    and state.texts.row((name, transfer.version)) is some(target)
    and transfer.checksum == crc.crc32(0, target)
    and if transfer.from == 0 {
      transfer.payload == target.bytes
    } else {
      transfer.from == held
        and state.texts.row((name, held)) is some(base)
        and any patch: List<Hunk> {
          json.spells(transfer.payload, patch)
            and patches.turns_into(base.bytes, patch, target.bytes)
        }
    }
}

// Whether a transfer is all of the cheaper way from `held` to the latest version.
spec fn is_fresh(transfer: Transfer, state: State, held: Version) -> Bool {
  transfer.start == 0
    and transfer.version == transfer.update.latest
    and costs_at_least(price_of(transfer), transfer.update, state, held)
}

// Cost is measured in two ways. A price compares two complete frames of the same version. It leaves
// out what their headers share, so it can be given for a bare payload that no transfer was made
// for. `frame_bytes` counts everything, as it must when one frame is compared with two.
spec fn price_of(transfer: Transfer) -> Int {
  transfers.price(transfer.from, transfer.payload.size)
}

// The bytes of a frame that has all that's left of a transfer, with its header and its newline.
spec fn frame_bytes(transfer: Transfer) -> Int { transfer.framed(transfer.remaining()).size }

// Whether there's no way from `held` to the latest version for less than `price`.
spec fn costs_at_least(price: Int, update: Update, state: State, held: Version) -> Bool {
  every from: Version {
    every other: List<u8> {
      if (from == 0 or from == held)
          and is_payload(other, state, update.name, from, update.latest) {
        price <= transfers.price(from, other.size)
      }
    }
  }
}

// Whether a transfer is all of some way from `held` to an update's latest version.
spec fn is_direct(transfer: Transfer, update: Update, state: State, held: Version) -> Bool {
  transfer.update == update
    and transfer.start == 0
    and transfer.version == update.latest
    and fits(transfer, state, held)
}

spec fn resumes(transfer: Transfer, partial: Partial?, state: State) -> Bool {
  partial is some(begun)
    and references.is_known(begun.version, state, transfer.update.name)
    and transfer.from == begun.from
    and transfer.version == begun.version.number()
    and transfer.start == begun.offset
    and transfer.start < transfer.payload.size
}

// Whether `begun` is an unfinished start of `payload`, which takes the member forward.
spec fn can_finish(begun: Partial, payload: [u8], update: Update, state: State) -> Bool {
  references.is_known(begun.version, state, update.name)
    and update.held < begun.version.number() <= update.latest
    and (begun.from == 0 or begun.from == update.held)
    and is_payload(payload, state, update.name, begun.from, begun.version.number())
    and begun.offset < payload.size
}

// ## When a transfer starts again
// README.md gives three reasons: a shortcut, an undo and a correction. Each has a `may_restart_for`
// function. The last two are also duties, so each has an `owes_no_restart_for` function.

// Whether a member who could have finished `partial` gets its rest, unless there's such a reason.
spec fn restarts_only_for_a_reason(transfer: Transfer, state: State, partial: Partial?) -> Bool {
  begun = partial else return true
  every payload: List<u8> {
    if can_finish(begun, payload, transfer.update, state) {
      may_restart_for_shortcut(transfer, begun, payload)
        or may_restart_for_undo(transfer, begun, payload, state)
        or may_restart_for_correction(transfer, begun, state)
    }
  }
}

// Whether there's no more to fetch than was left of the begun payload. That's also true of a
// transfer that simply goes on with it.
spec fn may_restart_for_shortcut(transfer: Transfer, begun: Partial, payload: [u8]) -> Bool {
  transfer.payload.size - transfer.start <= payload.size - begun.offset
}

// Whether a payload is at most half the size of a begun one, or is as small as the empty patch.
spec fn is_half_or_tiny(fresh: Transfer, begun: [u8]) -> Bool {
  2 * fresh.payload.size <= begun.size or fresh.payload.size <= 2
}

// Whether `fresh` is that small, and the latest version would cost more after the begun one.
spec fn may_restart_for_undo(fresh: Transfer, begun: Partial, payload: [u8], state: State) -> Bool {
  begun.version.number() < fresh.version
    and is_half_or_tiny(fresh, payload)
    and costs_at_least(price_of(fresh) + 1, fresh.update, state, begun.version.number())
}

// Whether the latest version costs no more after `begun` than from the member's own copy, or the
// fresh payload would have been too large to replace the begun one.
spec fn owes_no_restart_for_undo(begun: Transfer, following: Transfer, state: State) -> Bool {
  costs_at_least(price_of(following), following.update, state, following.update.held)
    or any fresh: Transfer {
      is_direct(fresh, begun.update, state, begun.update.held)
        and is_fresh(fresh, state, begun.update.held)
        and not is_half_or_tiny(fresh, begun.payload)
    }
}

spec fn is_uncorrected(state: State, name: Name, version: Version) -> Bool {
  version < (state.urgent.row(name)?.version else 0)
}

// Whether `partial` is of an uncorrected text, and `fresh` takes fewer bytes than finishing it and
// going on from there, in any way.
spec fn may_restart_for_correction(fresh: Transfer, partial: Partial, state: State) -> Bool {
  is_uncorrected(state, fresh.update.name, partial.version.number()) and every begun: Transfer {
    every following: Transfer {
      if begun.update == fresh.update
          and fits(begun, state, fresh.update.held)
          and resumes(begun, partial, state)
          and is_direct(following, fresh.update, state, begun.version) {
        frame_bytes(fresh) < frame_bytes(begun) + frame_bytes(following)
      }
    }
  }
}

// Whether `begun` lacks no correction, or these two take no more bytes than any one frame that
// could have been sent instead.
spec fn owes_no_restart_for_correction(begun: Transfer, following: Transfer, state: State) -> Bool {
  not is_uncorrected(state, following.update.name, begun.version) or every fresh: Transfer {
    if is_direct(fresh, following.update, state, following.update.held) {
      frame_bytes(begun) + frame_bytes(following) <= frame_bytes(fresh)
    }
  }
}

// ## No edit sets a member back
// This isn't a reason to start again. It limits the harm that those reasons can do.

// The most of an article that a member may still have to fetch before they have a newer version,
// however it's edited: the rest of a payload, and as much as all of it again for fresh starts.
spec fn most_to_fetch(payload_size: Int, offset: Int) -> Int { 2 * payload_size - offset }

// Whether that's no more than it was. The exceptions are a payload so small that any frame finishes
// it, and the correction of a text that was begun before its mark.
spec fn is_no_setback(transfer: Transfer, state: State, partial: Partial?) -> Bool {
  begun = partial else return true
  every payload: List<u8> {
    if can_finish(begun, payload, transfer.update, state) {
      most_to_fetch(transfer.payload.size, transfer.start)
          <= most_to_fetch(payload.size, begun.offset)
        or transfer.payload.size <= 32
        or (is_uncorrected(state, transfer.update.name, begun.version.number())
          and transfer.version == transfer.update.latest)
    }
  }
}

// ## The transfers for one update

// Whether this can be the first transfer for its update.
spec fn may_begin(transfer: Transfer, state: State, partial: Partial?) -> Bool {
  opaque

  fits(transfer, state, transfer.update.held)
    and (resumes(transfer, partial, state) or is_fresh(transfer, state, transfer.update.held))
    and restarts_only_for_a_reason(transfer, state, partial)
    and is_no_setback(transfer, state, partial)
}

// Whether this brings a member up to date once they've finished `earlier`, and it was right to
// finish that.
spec fn may_follow(transfer: Transfer, earlier: Transfer, state: State) -> Bool {
  opaque

  fits(transfer, state, earlier.version)
    and is_fresh(transfer, state, earlier.version)
    and owes_no_restart_for_undo(earlier, transfer, state)
    and owes_no_restart_for_correction(earlier, transfer, state)
}

// Whether these are one or two transfers that end at an update's latest version.
spec fn catches_up(sent: [Transfer], update: Update, state: State, partial: Partial?) -> Bool {
  1 <= sent.size <= 2
    and every transfer in sent { transfer.update == update }
    and sent[sent.size - 1].version == update.latest
    and may_begin(sent[0], state, partial)
    and (sent.size == 1
      or (sent[0].version < update.latest and may_follow(sent[1], sent[0], state)))
}

// A member who has had a payload up to the end of one piece, and says so, gets the bytes that come
// next, whatever has been saved between the two syncs.
pub proof fn pieces_join_up(
  state: State,
  first: Transfer,
  later_state: State,
  next: Transfer,
  begun: Partial,
  count: Size,
) {
  require every key: (Name, Version) {
    (state.texts.row(key) is none or later_state.texts.row(key) == state.texts.row(key))
      and (state.revisions.row(key) is none
        or later_state.revisions.row(key) == state.revisions.row(key))
  }

  require fits(first, state, first.update.held) and fits(next, later_state, next.update.held)
  require begun.from == first.from and begun.version.number() == first.version
  require next.update.name == first.update.name
    and resumes(next, begun, later_state)
    and count <= next.remaining()
  claim next.payload == first.payload
  claim first.payload[..begun.offset] + next.payload[next.start..next.start + count]
    == first.payload[..begun.offset + count]
}

// ## The reply

// How many articles these transfers bring up to date.
spec fn finished(queue: [Transfer]) -> Int { queue.count(transfer => transfer.is_latest()) }

// Whether the transfer at `at` is for the first update that those before it haven't finished.
spec fn is_next(
  queue: [Transfer],
  at: Int,
  updates: [Update],
  state: State,
  wishes: Wishes,
) -> Bool {
  transfer = queue.get(at) else return false
  updates.get(finished(queue[..at])) == transfer.update
    and if at > 0 and not queue[at - 1].is_latest() {
      may_follow(transfer, queue[at - 1], state)
    } else {
      may_begin(transfer, state, wishes.partial.get(transfer.update.name))
    }
}

// Whether the queue serves the first updates in order, and skips none.
spec fn serves_front(queue: [Transfer], updates: [Update], state: State, wishes: Wishes) -> Bool {
  opaque

  every at in 0..queue.size { is_next(queue, at, updates, state, wishes) }
}

spec fn text_compared(update: Update, state: State) -> Int {
  base = if update.held > 0 {
    state.revisions.row((update.name, update.held))?.text_size else 0
  } else {
    0
  }

  base + (state.revisions.row((update.name, update.latest))?.text_size else 0)
}

spec fn count_begun(updates: [Update], wishes: Wishes) -> Int {
  updates.count(update => wishes.partial.has(update.name))
}

// Whether the queue has every update, fills the budget, or has reached a limit on its work.
spec fn is_long_enough(
  queue: [Transfer],
  updates: [Update],
  state: State,
  wishes: Wishes,
  accepted: Int,
) -> Bool {
  finished(queue) >= updates.size
    or budget.whole_frames(queue).size >= accepted
    or updates[..finished(queue)].sum(update => text_compared(update, state)) >= 64 << 20
    or count_begun(updates[..finished(queue) + 1], wishes) > 4
}

// Whether the work stops with the update that fills the budget or reaches the limit on comparing.
// Neither of those shows what a begun transfer takes to work out, so there are only a few of them.
spec fn is_short_enough(
  queue: [Transfer],
  updates: [Update],
  state: State,
  wishes: Wishes,
  accepted: Int,
) -> Bool {
  served = updates.first_items(finished(queue))
  count_begun(served, wishes) <= 4
    and served[..max(served.size - 1, 0)].sum(update => text_compared(update, state)) < 64 << 20
    and any earlier in max(queue.size - 2, 0)..=queue.size {
      budget.whole_frames(queue[..earlier]).size < accepted
    }
}

spec fn is_owed_notice(update: Update, start: Holdings) -> Bool {
  matters = update.held > 0 or update.reason is :conflict
  update.reason is :urgent or (matters and start.notices.get(update.name) != update.latest)
}

// The warning about an update's article, if there is one and the member lacks its correction.
spec fn owed_warning(update: Update, state: State) -> WarningLine? {
  mark = try state.urgent.row(update.name)
  if update.held >= mark.version { return none }
  WarningLine { name: update.name, version: mark.version, text: try mark.warning }
}

// Whether a line has just the saved warning, about a correction that the member lacks.
spec fn is_true_warning(line: WarningLine, state: State, start: Holdings) -> Bool {
  state.urgent.row(line.name) is some(mark)
    and mark.version == line.version
    and mark.warning == line.text
    and start.held(line.name) < line.version
}

// So a warning can't pass for a frame, a notice or the last line.
pub proof fn warning_is_one_line(line: WarningLine) { claim not line.text.bytes.has('\n') }

// A bookmark's bytes come out of the budget, even if it then can't be saved.
spec fn set_aside(wishes: Wishes) -> Int {
  if wishes.device is none { 0 } else { 17 }
}

// Whether the body has the front of this queue, which has the front of these updates, and the
// holdings have gained just what's in the body.
spec fn serves(
  reply: Reply,
  updates: [Update],
  queue: [Transfer],
  state: State,
  wishes: Wishes,
  start: Holdings,
) -> Bool {
  accepted = min(wishes.budget, 1_048_576)
  owed = updates.filter_map(update => owed_warning(update, state))
  stale = updates.filter(update => is_owed_notice(update, start))
  serves_front(queue, updates, state, wishes)
    and (queue.is_empty() or queue[queue.size - 1].is_latest())
    and is_long_enough(queue, updates, state, wishes, accepted)
    and any layout: budget.Layout {
      layout.packs(reply.body, owed, queue, stale, updates.size, accepted, set_aside(wishes))
        and layout.sent <= queue.size
        and every line in layout.warned { is_true_warning(line, state, start) }
        and reply.holdings.follows(start, queue[..layout.sent], layout.told)
    }
}

spec fn is_right_reply(reply: Reply, state: State, member_id: Str, wishes: Wishes) -> Bool {
  any start: Holdings {
    is_start(start, state, member_id, wishes) and any updates: List<Update> {
      are_all_due(updates, state, member_id, wishes, start)
        and priority.is_in_order(updates)
        and any queue: List<Transfer> { serves(reply, updates, queue, state, wishes, start) }
    }
  }
}

proof fn still_serves_front(
  queue: [Transfer],
  next: [Transfer],
  updates: [Update],
  state: State,
  wishes: Wishes,
) {
  require serves_front(queue, updates, state, wishes)
  require queue.is_empty() or queue[queue.size - 1].is_latest()
  require updates.get(finished(queue)) is some(update)
    and catches_up(next, update, state, wishes.partial.get(update.name))
  claim serves_front(queue + next, updates, state, wishes)
  claim finished(queue + next) == finished(queue) + 1
}
