fn draft_from(base: Version) -> Draft {
  Draft { author_id: "ana", base, topic: "fans", text: "Oil." }
}

test "a full handbook refuses a new article, and still takes edits" {
  var state = State {}
  for i in 0..5_000 {
    expect submit(edit state, "a{i}", draft_from(0)) == :saved(1)
  }

  expect submit(edit state, "one-more", draft_from(0)) fails error.Error { status: 409, .. }
  expect submit(edit state, "a0", draft_from(1)) == :saved(2)
}

test "a mark and its warning are replaced together, unless the new one is for an earlier version" {
  var state = State {}
  first = Mark { version: 2, warning: "Hot." }
  second = Mark { version: each(1, 2, 3), warning: each(none, some("Cold.")) }
  put_mark(edit state, "motor", first)
  put_mark(edit state, "motor", second)
  expect state.urgent.get("motor") == (if second.version == 1 { first } else { second })
}
