// The route that brings a member's copy of the handbook up to date.
import json { Json }
import server/http { Request, Response, SignedIn }
import server/verbs { Verbs }
import ./budget { Budget, Requested }
import ./priority { Reason, Update }
import ./state { database, State }
import ./terms { Name, Version }
import ./transfers { Edition, Transfer }

pub fn add_routes(edit router: http.Router<Text>) {
  // The body may name every article in the handbook.
  router.with(http.Options { max_body: 2_000_000, slow: :finish }, group => {
    group.read("POST /sync", sync)
  })
}

// What a member has and wants. The server remembers none of it, so a lost reply does no harm.
data Wishes is Json {
  budget: Requested,
  held: Map<Name, Version> = Map(),
  topics: List<Name> = [],  // the most wanted first
}

fn sync(_: SignedIn<Text>, request: Request, wishes: Wishes) -> Response {
  body = database.read(request, state => reply_to(state, wishes))
  http.bytes(200, "application/octet-stream", body)
}

fn reply_to(state: State, wishes: Wishes) -> List<u8> {
  claim result.size <= wishes.budget

  accepted = budget.accept(wishes.budget)
  updates = priority.in_order(updates_for(state, wishes))
  budget.pack(first_transfers(state, updates, accepted), updates.size, accepted)
}

fn updates_for(state: State, wishes: Wishes) -> List<Update> {
  var ranks = Map<Name, Size>()
  for rank, topic in wishes.topics { _ = ranks.get_or_insert(topic, rank) }

  var updates = List<Update>()
  for (name, article) in state.articles.all().to_list() {
    // A member can be ahead if the server was restored from a backup. No patch fits their copy.
    held = if wishes.held.get(name) is some(version) and version <= article.latest {
      version
    } else {
      0
    }

    if held == article.latest { continue }

    (reason, rank) = match ranks.get(state.revision(name, article.latest).topic) {
      some(place) => (Reason.wanted, place)
      none => (Reason.routine, 0)
    }

    waiting_since = state.revision(name, held + 1).sequence
    updates.push(Update { name, held, latest: article.latest, reason, rank, waiting_since })
  }

  updates
}

// Reads and compares only as many articles as it takes to fill the budget.
fn first_transfers(state: State, updates: [Update], accepted: Budget) -> List<Transfer> {
  var queue = List<Transfer>(), size = 0
  for update in updates {
    if size >= accepted { break }
    base = if update.held > 0 { some(edition(state, update.name, update.held)) } else { none }
    transfer = transfers.cheapest(update, base, edition(state, update.name, update.latest))
    size += transfer.frame_size()
    queue.push(transfer)
  }

  queue
}

fn edition(state: State, name: Name, version: Version) -> Edition {
  Edition { version, topic: state.revision(name, version).topic, text: state.text(name, version) }
}
