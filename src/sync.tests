import ./state { Article, Revision }

// Version 2 differs at both ends of one long word. Neither row names a comparison.
fn saved_by_first_release() -> State {
  var state = State {}
  for i, end in ["a", "b"] {
    text = "{"Intro. ".repeat(20)}{end}{"0".repeat(100)}{end}"
    revision = Revision { author_id: "ana", topic: "fans", sequence: i, text_size: text.size }
    state.revisions.put(("motor", i + 1), revision)
    state.texts.put(("motor", i + 1), text)
  }

  state.articles.put("motor", Article { latest: 2 })
  state
}

test "a patch that the first release began is finished with the same bytes" {
  wishes = Wishes {
    budget: 256,
    held: Map.of_pairs([("motor", Reference.bare(1))]),
    partial: Map.of_pairs([("motor", Partial { from: 1, version: :bare(2), offset: 11 })]),
  }

  reply = reply_to(saved_by_first_release(), "ana", wishes).body.utf8_lossy()
  expect reply.ends_with(" 11+105/116\nb{"0".repeat(100)}b\"]]\nend 0 256\n")
}

test "a version that the first release saved can be given with its CRC" {
  wishes = json.decode<Wishes>(`{"budget":256,"held":{"motor":"2:f89c8d05"}}`)
  expect reply_to(saved_by_first_release(), "ana", wishes).body == "end 0 256\n".bytes
}

test "a sync starts from no copy of an unknown version, and from nothing of an unknown name" {
  body = `{"budget":256,"held":{"motor":IT,"radio":1},"noticed":{"motor":7,"radio":1}}`
  wishes = json.decode<Wishes>(body.replace("IT", each("0", "3", `"2:00000000"`)))
  start = starting_point(saved_by_first_release(), "ana", wishes)
  expect start.copies.is_empty() and start.notices.size == 1 and start.notices.get("motor") == 7
}

test "a reply leaves a device with the last version that it finishes" {
  (offset, version) = each((10, 0), (150, 1), (241, 2))
  body = `{"budget":256,"partial":{"motor":{"from":0,"version":1,"offset":IT}}}`
  wishes = json.decode<Wishes>(body.replace("IT", "{offset}"))
  expect reply_to(saved_by_first_release(), "ana", wishes).holdings.held("motor") == version
}
