// These tests break each rule in `State.rules` on purpose. The routes never do, so nothing else
// would notice if a rule were weakened.
import bytes
import server/members

fn put_version(edit state: State, version: Version, author_id: Str) {
  state.articles.put("motor", Article { latest: version })
  state.revisions.put(("motor", version), Revision {
    author_id,
    topic: "fans",
    sequence: state.revisions.size(),
    text_size: 7,
  })

  state.texts.put(("motor", version), "Oil it.")
}

const anas_bookmark = "0123456789abcdef"

// Returns whether the rules let `user_id` make this edit, after Ana has saved one version and been
// given one bookmark.
fn is_allowed(user_id: Str, make_edit: fn(edit State), role: Int = 0) -> Bool {
  var before = State {}
  put_version(edit before, 1, "ana")
  before.bookmarks.put(("ana", "phone", anas_bookmark), Holdings {})
  var after = copy before, tx = saved_state.fake_tx(user_id, Moment.epoch(), role)
  make_edit(edit after)
  saved_state.run_rules(before, after, edit tx)
  tx.broken_rule is none
}

test "a saved version never changes" {
  expect not is_allowed("ana", state => state.revisions.remove(("motor", 1)))
  expect not is_allowed("ana", state => state.texts.put(("motor", 1), "Kick it."))
  expect not is_allowed("beto", state => put_version(edit state, 1, "beto"))
}

test "an article moves on by one saved version at a time" {
  expect not is_allowed("ana", state => put_version(edit state, 3, "ana"))
  expect not is_allowed("ana", state => state.articles.remove("motor"))
  expect not is_allowed("ana", state => state.articles.put("motor", Article { latest: 2 }))
}

test "an edit's sequence counts the edits before it" {
  sequence = each(0, 1, 2)
  expect (sequence == 1) == is_allowed("ana", state => {
    put_version(edit state, 2, "ana")
    _ = state.revisions.update(("motor", 2), revision => revision.sequence = sequence)
  })
}

test "two edits can't share a sequence" {
  expect not is_allowed("ana", state => {
    put_version(edit state, 2, "ana")
    state.articles.put("radio", Article { latest: 1 })
    state.revisions.put(("radio", 1), state.revision("motor", 2))
    state.texts.put(("radio", 1), "Oil it.")
  })
}

test "a new version becomes its article's latest" {
  expect not is_allowed("ana", state => {
    put_version(edit state, 2, "ana")
    state.articles.put("motor", Article { latest: 1 })
  })
}

test "a version names the member who saved it" {
  expect is_allowed("beto", state => put_version(edit state, 2, "beto"))
  expect not is_allowed("beto", state => put_version(edit state, 2, "ana"))
}

test "only a moderator decides what's urgent" {
  mark = Mark { version: 1 }
  expect not is_allowed("ana", state => state.urgent.put("motor", mark))
  expect is_allowed("ana", state => state.urgent.put("motor", mark), role: moderator_role)
}

test "only a moderator gives, changes or removes a warning" {
  role = each(0, moderator_role)
  (was, now) = each((none, some("Hot.")), (some("Hot."), some("Cold.")), (some("Hot."), none))
  var before = State {}, tx = saved_state.fake_tx("ana", Moment.epoch(), role)
  before.urgent.put("motor", Mark { version: 1, warning: was })
  var after = copy before
  after.urgent.put("motor", Mark { version: 1, warning: now })
  saved_state.run_rules(before, after, edit tx)
  expect (tx.broken_rule is none) == (role == moderator_role)
}

test "a mark that an earlier release saved has no warning" {
  version: Version = each(1, 2, 300, 999_999_999)
  var row = List<u8>()
  bytes.write_row(version, edit row)
  expect bytes.read_row<Mark>(row) == Mark { version, warning: none }
}

test "only an admin makes a moderator" {
  (role, given) = (each(0..=admin_role), each(0..=admin_role))
  var tx = saved_state.fake_tx("ana", Moment.epoch(), role)
  beto = members.add_account(edit tx, "beto", members.no_password(), database).to_member()
  members.set_role(edit tx, beto.id, given, members.allowed_by_app(), database)
  saved_state.run_rules(State {}, State {}, edit tx)
  expect (tx.broken_rule is none) == (role == 2 or given == 0)
}

test "a bookmark never changes its meaning" {
  other = Holdings { copies: Map.of_pairs([("motor", 1)]) }
  expect not is_allowed("ana", state => state.bookmarks.put(("ana", "phone", anas_bookmark), other))
}

test "nobody adds or drops another member's bookmark" {
  user_id = each("ana", "beto")
  allowed = [
    is_allowed(user_id, state => state.bookmarks.remove(("ana", "phone", anas_bookmark))),
    is_allowed(user_id, state => state.bookmarks.put(("ana", "tv", anas_bookmark), Holdings {})),
    is_allowed(user_id, state => state.devices.put("ana", [])),
  ]

  expect allowed.all(answer => answer == (user_id == "ana"))
}
