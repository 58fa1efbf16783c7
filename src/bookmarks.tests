type Member = ana | beto
type Gadget = phone | laptop | tablet | desktop | radio
type Edition = Int where 1 <= it <= 4
type Choice = no_bookmark | last_given | last_sent

// A sync that leaves a device with one version of one article.
data Visit { member: Member, gadget: Gadget, sends: Choice, version: Edition }

data Answered { visit: Visit, given: Bookmark, sent: Bookmark? }

fn holding(version: Edition) -> Holdings { Holdings { copies: Map.of_pairs([("fan", version)]) } }

// The last sync of each of the four devices that a member has used most recently.
fn latest_syncs(history: [Answered], member: Member) -> List<Answered> {
  var latest = List<Answered>()
  for _, sync in reverse history {
    is_first = not latest.any(later => later.visit.gadget == sync.visit.gadget)
    if sync.visit.member == member and is_first and latest.size < 4 { latest.push(sync) }
  }

  latest
}

fn check_kept(state: State, history: [Answered]) {
  var expected = Set<(Text, Name, Bookmark)>()
  for sync in Member.all.flat_map(member => latest_syncs(history, member)) {
    for bookmark in [sync.given, sync.sent else sync.given] {
      expected.add((sync.visit.member.name, sync.visit.gadget.name, bookmark))
    }
  }

  expect Set.of(state.bookmarks.all().keys()) == expected
  for ((_, _, bookmark), meaning) in state.bookmarks.all().to_list() {
    expect history.all(sync => sync.given != bookmark or meaning == holding(sync.visit.version))
  }
}

test "the server keeps just the bookmarks of four devices' last syncs" (visits: List<Visit>) {
  var state = State {}, history = List<Answered>()
  start_up =
    Gadget.all.map(gadget => Visit { member: :ana, gadget, sends: :no_bookmark, version: 1 })
  for i, visit in start_up + visits {
    latest = latest_syncs(history, visit.member)
    last = latest.first_where(sync => sync.visit.gadget == visit.gadget)
    sent: Bookmark? = match visit.sends {
      :no_bookmark => none
      :last_given => last?.given
      :last_sent => last?.sent
    }

    holdings = holding(visit.version)
    given = give(edit state, visit.member.name, visit.gadget.name, sent, holdings, i.hex(16))
    history.push(Answered { visit, given, sent })
    check_kept(state, history)
  }
}

test "a sync whose bookmark was displaced on the way is refused, and changes nothing" {
  var state = State {}
  first = give(edit state, "ana", "phone", none, holding(1), "1".repeat(16))
  second = give(edit state, "ana", "phone", none, holding(2), "2".repeat(16))
  expect give(edit state, "ana", "phone", first, holding(3), "3".repeat(16)) fails error.Error {
    status: 409,
    ..,
  }

  expect state.bookmarks.all().keys().map(key => key.2) == [second]
}
