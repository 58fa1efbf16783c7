// The route that brings a member's copy of the handbook up to date.
import crc
import error
import json { Json }
import server/http { Request, Response, SignedIn }
import server/verbs { Verbs }
import ./bookmarks
import ./budget { Budget, Requested, WarningLine }
import ./holdings { Holdings }
import ./patches { Hunk }
import ./priority { Update }
import ./references { Reference }
import ./state { database, State }
import ./terms { Bookmark, Name, Version }
import ./transfers { Edition, Transfer }

part sync_promises

pub fn add_routes(edit router: http.Router<Text>) {
  options = http.Options {
    max_body: 2_000_000,  // The body may name every article in the handbook.
    slow: :finish,
    cancel_on_disconnect: true,  // An abandoned sync shouldn't displace its retry's bookmark.
  }

  router.with(options, group => group.write("POST /sync", sync))
}

// A transfer of which the member has the first `offset` bytes.
data Partial { from: Version, version: Reference, offset: Size }

// What a member has and wants. An entry in `held` or `noticed` replaces the bookmark's.
data Wishes {
  budget: Requested,
  device: Name? = none,
  bookmark: Bookmark? = none,
  held: Map<Name, Reference> = Map(),
  topics: List<Name> = [],   // the most wanted first
  editing: List<Name> = [],  // the articles that they have unsent changes to
  partial: Map<Name, Partial> = Map(),
  noticed: Map<Name, Version> = Map(),  // the versions that earlier notices named
}

Wishes is Json { null_is_none = false }

fn sync(caller: SignedIn<Text>, request: Request, wishes: Wishes) -> Response {
  // What's sent is the reply for this caller and this request, with nothing added but a bookmark
  // that was saved for that reply's holdings.
  claim before reply_to(_, member_id, asked) { member_id == caller.id and identical(asked, wishes) }
  claim before bookmarks.save(member, device, sent, holdings) {
    member.id == caller.id
      and wishes.device == device
      and wishes.bookmark == sent
      and any reply_to returned built { identical(holdings, built.holdings) }
  }

  claim if succeeds {
    any reply_to returned built {
      result.bytes() == built.body or any bookmarks.save returned saved {
        saved is some(bookmark) and result.bytes() == budget.bookmarked(built.body, bookmark)
      }
    }
  }

  claim if succeeds {
    result.bytes() is some(body) and body.size <= min(wishes.budget, 1_048_576)
  }

  reply = database.read(request, state => reply_to(state, caller.id, wishes))
  body = if wishes.device is some(device)
      and bookmarks.save(caller, device, wishes.bookmark, reply.holdings) is some(bookmark) {
    budget.with_bookmark(reply.body, bookmark)
  } else {
    reply.body
  }

  http.bytes(200, "application/octet-stream", body)
}

// `holdings` is what the device has once it has taken all of the body.
data Reply { body: List<u8>, holdings: Holdings }

fn reply_to(state: State, member_id: Str, wishes: Wishes) -> Reply {
  claim if succeeds {
    result.body.size + set_aside(wishes) <= min(wishes.budget, 1_048_576)
  }

  claim if succeeds { is_right_reply(result, state, member_id, wishes) }
  claim fails == (wishes.bookmark is not none and remembered(state, member_id, wishes) is none)

  accepted = budget.accept(wishes.budget)
  reserved = if wishes.device is none { 0 } else { budget.bookmark_bytes }
  start = starting_point(state, member_id, wishes)
  updates = priority.in_order(updates_for(state, member_id, wishes, start))
  owed = warnings_for(state, updates)
  stale = updates.filter(update => needs_notice(update, start.notices.get(update.name)))
  queue = first_transfers(state, wishes, updates, accepted)
  (body, layout) = budget.pack(owed, queue, stale, updates.size, accepted, reserved)
  prove are_all_due(updates, state, member_id, wishes, start)
  prove owed == updates.filter_map(update => owed_warning(update, state))
  prove every line in owed { is_true_warning(line, state, start) }
  prove stale == updates.filter(update => is_owed_notice(update, start))
  prove every line in layout.warned { is_true_warning(line, state, start) }
  Reply { body, holdings: start.after(queue[..layout.sent], layout.told) }
}

fn starting_point(state: State, member_id: Str, wishes: Wishes) -> Holdings {
  claim if succeeds { is_start(result, state, member_id, wishes) }
  claim fails == (wishes.bookmark is not none and remembered(state, member_id, wishes) is none)

  var start = Holdings {}
  if wishes.bookmark is some(bookmark) {
    device = error.check_field("device", wishes.device, "is needed with a bookmark")
    start = bookmarks.look_up(state, member_id, device, bookmark)
  }

  spec marked = start
  for name, given in wishes.held {
    invariant identical(start.notices, marked.notices)
    invariant every other: Name {
      start.held(other)
        == if _rest.has(other) {
          marked.held(other)
        } else {
          held_version(state, member_id, wishes, other)
        }
    }

    // A restore from a backup can lose the version that a member holds. No patch fits their copy.
    start.hold(name, references.look_up(given, state, name) else 0)
  }

  for name, version in wishes.noticed {
    invariant every other: Name {
      start.notices.get(other)
        == if _rest.has(other) {
          marked.notices.get(other)
        } else {
          noticed_version(state, member_id, wishes, other)
        }
    }

    if state.articles.has(name) { start.notices[name] = version }
  }

  start
}

// A warning is owed for as long as its correction is, whatever the member has been told before.
fn warnings_for(state: State, updates: [Update]) -> List<WarningLine> {
  updates.filter_map(update => {
    if update.reason is not :urgent { return none }
    mark = state.urgent.get(update.name) else panic("an urgent update has a mark")
    WarningLine { name: update.name, version: mark.version, text: try mark.warning }
  })
}

// A member only pays to hear about a copy that they hold or are working on, and only once for each
// version. An urgent notice is repeated, as the mark may have come after the first one.
fn needs_notice(update: Update, noticed: Version?) -> Bool {
  match update.reason {
    :urgent => true
    :conflict => noticed != update.latest
    :wanted | :routine => update.held > 0 and noticed != update.latest
  }
}

fn updates_for(state: State, member_id: Str, wishes: Wishes, start: Holdings) -> List<Update> {
  claim are_all_due(result, state, member_id, wishes, start)

  editing = Set.of(wishes.editing)
  ranks = ranks_of(wishes.topics)

  var updates = List<Update>()
  articles = state.articles.all().to_list()
  for at, (name, article) in articles {
    invariant every update in updates { is_due(update, state, member_id, wishes, start) }
    invariant every other: Name {
      is_done = any i in 0..at { articles[i].0 == other }
      updates.count(update => update.name == other)
        == if is_done and is_behind(state, start, other) { 1 } else { 0 }
    }

    held = start.held(name)
    if held > article.latest { panic("only a saved version counts as a copy") }
    if held == article.latest { continue }

    is_urgent = state.urgent.get(name) is some(mark) and held < mark.version
    is_conflict = editing.has(name)
      or (state.conflicts.get((member_id, name)) is some(winner) and held < winner)
    place = ranks.get(state.revision(name, article.latest).topic)
    (reason, rank) = priority.importance(is_urgent, is_conflict, place)
    waiting_since = state.revision(name, held + 1).sequence
    updates.push(Update { name, held, latest: article.latest, reason, rank, waiting_since })
  }

  updates
}

fn ranks_of(topics: [Name]) -> Map<Name, Size> {
  claim every topic: Name { result.get(topic) == topics.find(topic) }

  var ranks = Map<Name, Size>()
  for rank, topic in topics { _ = ranks.get_or_insert(topic, rank) }
  ranks
}

// Comparing this much text takes about a second, or five if it repeats itself. Thousands of tiny
// patches to large articles would fit a budget, but take so long to find that the member never got
// a reply.
const max_bytes_compared = 64 << 20

// A begun transfer can take three comparisons, and a second in all, for a frame of one byte. A sync
// leaves at most one more unfinished, so a member seldom has this many.
const max_resumed = 4

// Reads and compares only as many articles as it takes to fill the budget.
fn first_transfers(
  state: State,
  wishes: Wishes,
  updates: [Update],
  accepted: Budget,
) -> List<Transfer> {
  claim serves_front(result, updates, state, wishes)
  claim result.is_empty() or result[result.size - 1].is_latest()
  claim finished(result) <= updates.size and result.size <= 2 * updates.size
  claim is_long_enough(result, updates, state, wishes, accepted)
  claim is_short_enough(result, updates, state, wishes, accepted)

  var queue = List<Transfer>(), size = 0, compared = 0, resumed = 0
  for at, update in updates {
    invariant finished(queue) == at and (queue.is_empty() or queue[queue.size - 1].is_latest())
    invariant queue.size <= 2 * at
    invariant serves_front(queue, updates, state, wishes)
    invariant size == budget.whole_frames(queue).size
    invariant compared == updates[..at].sum(earlier => text_compared(earlier, state))
    invariant resumed == count_begun(updates[..at], wishes)
    invariant is_short_enough(queue, updates, state, wishes, accepted)

    if size >= accepted or compared >= max_bytes_compared { break }
    partial = wishes.partial.get(update.name)
    if partial is not none {
      if resumed == max_resumed { break }
      resumed += 1
    }

    if update.held > 0 {
      compared += state.revision(update.name, update.held).text_size
    }

    compared += state.revision(update.name, update.latest).text_size
    next = transfers_for(state, update, partial)
    proof still_serves_front(queue, next, updates, state, wishes)
    size += next.sum(transfer => transfer.frame_size())
    spec before = queue
    queue.append(next)
    prove budget.whole_frames(queue[..before.size]).size < accepted
  }

  queue
}

// A transfer that has begun is finished even if its version is no longer the latest, and another
// follows it. Otherwise a large article that's often edited might never arrive. It starts again
// only for README.md's three reasons, each of which has a function below.
fn transfers_for(state: State, update: Update, partial: Partial?) -> List<Transfer> {
  require update.held < update.latest
  claim catches_up(result, update, state, partial)

  fresh = to_latest(state, update, update.held)
  if partial is some(listed)
      and resume(state, update, listed) is some(begun)
      and not restarts_for_shortcut(fresh, begun) {
    if begun.is_latest() { return [begun] }
    following = to_latest(state, update, begun.version)
    if not restarts_for_undo(fresh, begun, following)
        and not restarts_for_correction(fresh, begun, following, state) {
      return [begun, following]
    }
  }

  [fresh]
}

// Starting again costs nothing, as the fresh payload is no larger than what's left to fetch.
fn restarts_for_shortcut(fresh: Transfer, begun: Transfer) -> Bool {
  fresh.remaining() <= begun.remaining()
}

// The member's own copy is nearer to the latest version than the begun one is. That can't keep
// restarting a transfer for ever, since a payload can only be halved so many times, and any frame
// finishes the empty patch.
fn restarts_for_undo(fresh: Transfer, begun: Transfer, following: Transfer) -> Bool {
  fresh.frame_size() < following.frame_size()
    and (fresh.payload.size <= begun.payload.size / 2 or fresh.payload.size <= "[]".size)
}

// Finishing a text that's older than its article's urgent mark would make the correction cost more.
fn restarts_for_correction(
  fresh: Transfer,
  begun: Transfer,
  following: Transfer,
  state: State,
) -> Bool {
  state.urgent.get(begun.update.name) is some(mark)
    and begun.version < mark.version
    and fresh.frame_size() < begun.frame_size() + following.frame_size()
}

fn to_latest(state: State, update: Update, held: Version) -> Transfer {
  require held < update.latest
  claim result.update == update and fits(result, state, held)
  claim is_fresh(result, state, held)
  claim every other: Transfer {
    if is_direct(other, update, state, held) { frame_bytes(result) <= frame_bytes(other) }
  }

  base = if held > 0 { some(edition(state, update.name, held)) } else { none }
  transfers.cheapest(update, base, edition(state, update.name, update.latest))
}

// Returns none if finishing the transfer wouldn't take the member forward from what they hold.
fn resume(state: State, update: Update, partial: Partial) -> Transfer? {
  claim if result is some(begun) {
    begun.update == update and fits(begun, state, update.held) and resumes(begun, partial, state)
  }

  claim every payload: List<u8> {
    if can_finish(partial, payload, update, state) {
      result is some(begun) and begun.payload == payload
    }
  }

  claim every other: Transfer {
    if other.update == update
        and fits(other, state, update.held)
        and resumes(other, partial, state) {
      result == other
    }
  }

  version = try references.look_up(partial.version, state, update.name)
  if not update.held < version <= update.latest { return none }
  if partial.from != 0 and partial.from != update.held { return none }

  target = edition(state, update.name, version)
  transfer = if partial.from == 0 {
    transfers.as_whole(update, target)
  } else {
    transfers.as_patch(update, edition(state, update.name, partial.from), target)
  }

  if partial.offset >= transfer.payload.size { return none }
  Transfer { ..transfer, start: partial.offset }
}

fn edition(state: State, name: Name, version: Version) -> Edition {
  revision = state.revision(name, version)
  Edition {
    version,
    topic: revision.topic,
    text: state.text(name, version),
    comparison: revision.comparison,
  }
}
