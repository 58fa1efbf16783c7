fn frame_from(held: Version, base: Str, target: Str) -> Text {
  update = Update { name: "motor", held, latest: 3, reason: :routine, rank: 0, waiting_since: 0 }
  transfer = cheapest(
    update,
    if held > 0 {
      some(Edition { version: held, topic: "fans", text: base, comparison: :by_runs })
    } else {
      none
    },
    Edition { version: 3, topic: "fans", text: target, comparison: :by_runs },
  )

  transfer.frame(transfer.remaining()).utf8_lossy()
}

// cbf43926 is the check value that's published for CRC-32.
expect frame_from(0, "", "123456789") == "whole motor 0 3 fans routine cbf43926 9\n123456789\n"

test "the smaller of a patch and a whole copy is sent, and a tie goes to the copy" {
  expect frame_from(1, "12345678901x", "123456789012").starts_with("whole motor 0 3 ")
  expect frame_from(1, "123456789012x", "1234567890123").starts_with("patch motor 1 3 ")
  expect frame_from(1, "123456789012x", "1234567890123").ends_with(" 12\n[[12,1,\"3\"]]\n")
}

test "a longer header counts against a patch" {
  expect frame_from(10, "123456789012x", "1234567890123").starts_with("whole")
}
