fn draft_from(base: Version) -> Draft {
  Draft { author_id: "ana", base, topic: "fans", text: "Oil." }
}

test "a full handbook refuses a new article, and still takes edits" {
  var state = State {}
  for i in 0..5_000 {
    expect submit(edit state, "a{i}", draft_from(0)) == :saved(1)
  }

  expect submit(edit state, "one-more", draft_from(0)) fails error.Error { status: 409, .. }
  expect submit(edit state, "a0", draft_from(1)) == :saved(2)
}
