// These tests break each rule in `State.rules` on purpose. The routes never do, so nothing else
// would notice if a rule were weakened.

fn revision_by(author_id: Str) -> Revision {
  Revision { author_id, topic: "fans", text: "Oil it." }
}

// Returns whether the rules let `user_id` make this edit, after Ana has saved one version.
fn is_allowed(user_id: Str, make_edit: fn(edit State)) -> Bool {
  var before = State {}
  before.revisions.put(("motor", 1), revision_by("ana"))
  var after = copy before, tx = saved_state.fake_tx(user_id, Moment.epoch())
  make_edit(edit after)
  saved_state.run_rules(before, after, edit tx)
  tx.broken_rule is none
}

test "a saved version never changes" {
  expect not is_allowed("ana", state => state.revisions.remove(("motor", 1)))
  expect not is_allowed("beto", state => state.revisions.put(("motor", 1), revision_by("beto")))
}

test "a version names the member who saved it" {
  expect is_allowed("beto", state => state.revisions.put(("motor", 2), revision_by("beto")))
  expect not is_allowed("beto", state => state.revisions.put(("motor", 2), revision_by("ana")))
}
