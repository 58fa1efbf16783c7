// The route that brings a member's copy of the handbook up to date.
import crc
import json { Json }
import server/http { Request, Response, SignedIn }
import server/verbs { Verbs }
import ./budget { Budget, Requested }
import ./patches { Hunk }
import ./priority { Update }
import ./state { database, State }
import ./terms { Name, Version }
import ./transfers { Edition, Transfer }

part promises

pub fn add_routes(edit router: http.Router<Text>) {
  // The body may name every article in the handbook.
  router.with(http.Options { max_body: 2_000_000, slow: :finish }, group => {
    group.read("POST /sync", sync)
  })
}

// A transfer of which the member has the first `offset` bytes.
data Partial { from: Version, version: Version, offset: Size }

// What a member has and wants. The server remembers none of it, so a lost reply does no harm.
data Wishes is Json {
  budget: Requested,
  held: Map<Name, Version> = Map(),
  topics: List<Name> = [],   // the most wanted first
  editing: List<Name> = [],  // the articles that they have unsent changes to
  partial: Map<Name, Partial> = Map(),
  noticed: Map<Name, Version> = Map(),  // the versions that earlier notices named
}

fn sync(caller: SignedIn<Text>, request: Request, wishes: Wishes) -> Response {
  body = database.read(request, state => reply_to(state, caller.id, wishes))
  http.bytes(200, "application/octet-stream", body)
}

fn reply_to(state: State, member_id: Str, wishes: Wishes) -> List<u8> {
  claim result.size <= wishes.budget

  accepted = budget.accept(wishes.budget)
  updates = priority.in_order(updates_for(state, member_id, wishes))
  stale = updates.filter(update => needs_notice(update, wishes.noticed.get(update.name)))
  budget.pack(first_transfers(state, wishes, updates, accepted), stale, updates.size, accepted)
}

// A member only pays to hear about a copy that they hold or are working on, and only once for each
// version. An urgent notice is repeated, as the mark may have come after the first one.
fn needs_notice(update: Update, noticed: Version?) -> Bool {
  match update.reason {
    :urgent => true
    :conflict => noticed != update.latest
    :wanted | :routine => update.held > 0 and noticed != update.latest
  }
}

fn updates_for(state: State, member_id: Str, wishes: Wishes) -> List<Update> {
  claim are_all_due(result, state, member_id, wishes)

  editing = Set.of(wishes.editing)
  ranks = ranks_of(wishes.topics)

  var updates = List<Update>()
  articles = state.articles.all().to_list()
  for at, (name, article) in articles {
    invariant every update in updates { is_due(update, state, member_id, wishes) }
    invariant every other: Name {
      is_done = any i in 0..at { articles[i].0 == other }
      updates.count(update => update.name == other)
        == if is_done and is_behind(state, wishes, other) { 1 } else { 0 }
    }

    prove every i in 0..at { articles[i].0 != name }

    // A member can be ahead if the server was restored from a backup. No patch fits their copy.
    held = if wishes.held.get(name) is some(version) and version <= article.latest {
      version
    } else {
      0
    }

    if held == article.latest { continue }

    is_urgent = state.urgent.get(name) is some(correction) and held < correction
    is_conflict = editing.has(name)
      or (state.conflicts.get((member_id, name)) is some(winner) and held < winner)
    place = ranks.get(state.revision(name, article.latest).topic)
    (reason, rank) = priority.importance(is_urgent, is_conflict, place)
    waiting_since = state.revision(name, held + 1).sequence
    updates.push(Update { name, held, latest: article.latest, reason, rank, waiting_since })
  }

  updates
}

fn ranks_of(topics: [Name]) -> Map<Name, Size> {
  claim every topic: Name { result.get(topic) == topics.find(topic) }

  var ranks = Map<Name, Size>()
  for rank, topic in topics { _ = ranks.get_or_insert(topic, rank) }
  ranks
}

// Comparing this much text takes a second or two. Thousands of tiny patches to large articles would
// fit a budget, but take so long to find that the member never got a reply.
const max_bytes_compared = 64 << 20

// Reads and compares only as many articles as it takes to fill the budget.
fn first_transfers(
  state: State,
  wishes: Wishes,
  updates: [Update],
  accepted: Budget,
) -> List<Transfer> {
  var queue = List<Transfer>(), size = 0, compared = 0
  for update in updates {
    if size >= accepted or compared >= max_bytes_compared { break }
    if update.held > 0 {
      compared += state.revision(update.name, update.held).text_size
    }

    compared += state.revision(update.name, update.latest).text_size
    for transfer in transfers_for(state, update, wishes.partial.get(update.name)) {
      size += transfer.frame_size()
      queue.push(transfer)
    }
  }

  queue
}

// A transfer that has begun is finished even if its version is no longer the latest, and another
// follows it. Otherwise a large article that's often edited might never arrive.
fn transfers_for(state: State, update: Update, partial: Partial?) -> List<Transfer> {
  require update.held < update.latest
  claim 1 <= result.size <= 2 and result[result.size - 1].version == update.latest
  claim every transfer in result { transfer.update == update }
  claim may_begin(result[0], state, partial)
  claim if result.size == 2 {
    result[0].version < update.latest and may_follow(result[1], result[0], state)
  }

  fresh = to_latest(state, update, update.held)
  begun = resume(state, update, partial else return [fresh]) else return [fresh]
  if begun.remaining() >= fresh.remaining() { return [fresh] }
  if begun.is_latest() { [begun] } else { [begun, to_latest(state, update, begun.version)] }
}

fn to_latest(state: State, update: Update, held: Version) -> Transfer {
  require held < update.latest
  claim result.update == update and fits(result, state, held)
  claim is_fresh(result, state, held)

  base = if held > 0 { some(edition(state, update.name, held)) } else { none }
  transfers.cheapest(update, base, edition(state, update.name, update.latest))
}

// Returns none if finishing the transfer wouldn't take the member forward from what they hold.
fn resume(state: State, update: Update, partial: Partial) -> Transfer? {
  claim if result is some(begun) {
    begun.update == update and fits(begun, state, update.held) and resumes(begun, partial)
  }

  if not update.held < partial.version <= update.latest { return none }
  if partial.from != 0 and partial.from != update.held { return none }

  target = edition(state, update.name, partial.version)
  transfer = if partial.from == 0 {
    transfers.as_whole(update, target)
  } else {
    transfers.as_patch(update, edition(state, update.name, partial.from), target)
  }

  if partial.offset >= transfer.payload.size { return none }
  Transfer { ..transfer, start: partial.offset }
}

fn edition(state: State, name: Name, version: Version) -> Edition {
  revision = state.revision(name, version)
  Edition {
    version,
    topic: revision.topic,
    text: state.text(name, version),
    comparison: revision.comparison,
  }
}
