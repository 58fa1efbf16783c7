// These tests break each rule in `State.rules` on purpose. The routes never do, so nothing else
// would notice if a rule were weakened.
import server/members

fn put_version(edit state: State, version: Version, author_id: Str) {
  state.articles.put("motor", Article { latest: version })
  state.revisions.put(("motor", version), Revision {
    author_id,
    topic: "fans",
    sequence: state.revisions.size(),
    text_size: 7,
  })

  state.texts.put(("motor", version), "Oil it.")
}

const anas_bookmark = "0123456789abcdef"

// Returns whether the rules let `user_id` make this edit, after Ana has saved one version and been
// given one bookmark.
fn is_allowed(user_id: Str, make_edit: fn(edit State), role: Int = 0) -> Bool {
  var before = State {}
  put_version(edit before, 1, "ana")
  before.bookmarks.put(("ana", "phone", anas_bookmark), Holdings {})
  var after = copy before, tx = saved_state.fake_tx(user_id, Moment.epoch(), role)
  make_edit(edit after)
  saved_state.run_rules(before, after, edit tx)
  tx.broken_rule is none
}

test "a saved version never changes" {
  expect not is_allowed("ana", state => state.revisions.remove(("motor", 1)))
  expect not is_allowed("ana", state => state.texts.put(("motor", 1), "Kick it."))
  expect not is_allowed("beto", state => put_version(edit state, 1, "beto"))
}

test "an article moves on by one saved version at a time" {
  expect not is_allowed("ana", state => put_version(edit state, 3, "ana"))
  expect not is_allowed("ana", state => state.articles.remove("motor"))
  expect not is_allowed("ana", state => state.articles.put("motor", Article { latest: 2 }))
}

test "an edit's sequence counts the edits before it" {
  sequence = each(0, 1, 2)
  expect (sequence == 1) == is_allowed("ana", state => {
    put_version(edit state, 2, "ana")
    _ = state.revisions.update(("motor", 2), revision => revision.sequence = sequence)
  })
}

test "two edits can't share a sequence" {
  expect not is_allowed("ana", state => {
    put_version(edit state, 2, "ana")
    state.articles.put("radio", Article { latest: 1 })
    state.revisions.put(("radio", 1), state.revision("motor", 2))
    state.texts.put(("radio", 1), "Oil it.")
  })
}

test "a new version becomes its article's latest" {
  expect not is_allowed("ana", state => {
    put_version(edit state, 2, "ana")
    state.articles.put("motor", Article { latest: 1 })
  })
}

test "a version names the member who saved it" {
  expect is_allowed("beto", state => put_version(edit state, 2, "beto"))
  expect not is_allowed("beto", state => put_version(edit state, 2, "ana"))
}

test "only a moderator decides what's urgent" {
  expect not is_allowed("ana", state => state.urgent.put("motor", 1))
  expect is_allowed("ana", state => state.urgent.put("motor", 1), role: moderator_role)
}

test "only the admin makes a moderator" {
  (role, given) = (each(0..=admin_role), each(0..=admin_role))
  var tx = saved_state.fake_tx("ana", Moment.epoch(), role)
  beto = members.add_account(edit tx, "beto", members.no_password(), database).to_member()
  members.set_role(edit tx, beto.id, given, members.allowed_by_app(), database)
  saved_state.run_rules(State {}, State {}, edit tx)
  expect (tx.broken_rule is none) == (role == 2 or given == 0)
}

test "a bookmark never changes its meaning" {
  other = Holdings { copies: Map.of_pairs([("motor", 1)]) }
  expect not is_allowed("ana", state => state.bookmarks.put(("ana", "phone", anas_bookmark), other))
}

test "nobody adds or drops another member's bookmark" {
  user_id = each("ana", "beto")
  allowed = [
    is_allowed(user_id, state => state.bookmarks.remove(("ana", "phone", anas_bookmark))),
    is_allowed(user_id, state => state.bookmarks.put(("ana", "tv", anas_bookmark), Holdings {})),
    is_allowed(user_id, state => state.devices.put("ana", [])),
  ]

  expect allowed.all(answer => answer == (user_id == "ana"))
}
