// It has the longest names and numbers that there are.
fn longest_transfer(size: Size, start: Size) -> Transfer {
  name = "n".repeat(48)
  update = Update {
    name,
    held: 999_999_997,
    latest: 999_999_999,
    reason: :conflict,
    rank: 0,
    waiting_since: 0,
  }

  payload = List.filled(size, u8('#'))
  Transfer {
    update,
    from: 999_999_997,
    version: 999_999_998,
    topic: name,
    checksum: 0,
    payload,
    start,
  }
}

fn many_stale() -> List<Update> {
  List.filled_by(100, i => {
    Update { name: "a{i}", held: 1, latest: 2, reason: :routine, rank: 0, waiting_since: i }
  })
}

test "the smallest budget carries a piece after the longest header" {
  reserved = each(0, 17)
  (body, _) = pack([], [longest_transfer(2_000_000, 1_000_000)], many_stale(), 5_000, 256, reserved)
  expect body.size + reserved <= 256 and body.count(byte => byte == '#') >= 32
}

test "a reply fits at every size around its budget" {
  (start, reserved, stale) = (each(0, 1, 10), each(0, 17), many_stale())
  for size in 10..1_100 {
    for budget in [256, 290, 1_200] {
      (body, _) = pack(
        [],
        [longest_transfer(size, start), longest_transfer(50, 0)],
        stale,
        5_000,
        budget,
        reserved,
      )
      expect body.size + reserved <= budget
        and body.count(byte => byte == '#') >= min(size - start, 32)
    }
  }
}

test "a layout has just the notices that fit" {
  (body, layout) = pack([], [longest_transfer(2_000, 0)], many_stale(), 5_000, 500, 0)
  expect layout.told == many_stale()[..4] and body.utf8_lossy().count("stale ") == 4
}

test "a bookmark ends the last line, which still has the whole budget" {
  (body, _) = pack([], [], [], 0, 256, bookmark_bytes)
  expect with_bookmark(body, "0123456789abcdef") == "end 0 256 0123456789abcdef\n".bytes
}

// Its line takes 10 bytes more than `size`.
fn warning_of(size: Size) -> WarningLine {
  WarningLine { name: "a", version: 1, text: "!".repeat(size) }
}

test "a warning is left out only if the first transfer would get nothing beside it" {
  (size, reserved, due) = (each(1, 32, 33, 45, 60, 2_000_000), each(0, 17), each(1, 5_000))
  queue = [longest_transfer(size, each(0, size / 2))]
  for length in 1..=200 {
    (body, layout) = pack([warning_of(length)], queue, many_stale(), due, 256 + 17, reserved)
    expect body.size + reserved <= 256 + 17
    expect body.count(byte => byte == '#') >= min(queue[0].remaining(), 32)
    expect body.count(byte => byte == '!') == length * layout.warned.size

    // At the first length that's left out, one byte more of budget would be all used up.
    (fuller, roomier) = pack([warning_of(length)], queue, many_stale(), due, 256 + 18, reserved)
    if roomier.warned.size > layout.warned.size {
      expect fuller.size + reserved == 256 + 18 and roomier.told.is_empty()
      expect roomier.piece == 32 or roomier.sent == 1
    }
  }
}

test "later warnings share a quarter of what a bookmark leaves of the budget" {
  (reserved, budget) = (each(0, 17), each(1_000..=1_003))
  queue = [longest_transfer(2_000, 0)]

  // The second and third lines take 250 bytes, or one more. The last fits only in the third's
  // place.
  (extra, third) = each((0, warning_of(30)), (1, warning_of(1)))
  owed = [warning_of(200), warning_of(200), warning_of(30 + extra), warning_of(1)]
  (_, layout) = pack(owed, queue, [], 1, budget + reserved, reserved)
  expect layout.warned == [owed[0], owed[1], third]
}

test "warnings pass their quarter just when the first frame is finished beside them" {
  (reserved, queue) = (each(0, 17), [longest_transfer(200, each(0, 100))])
  owed = List.filled(3, warning_of(200))
  exact = 3 * 210 + queue[0].frame_size() + "end 1 999\n".size + reserved
  for budget in exact - 20..exact + 20 {
    (body, layout) = pack(owed, queue, many_stale(), 1, budget, reserved)
    fits = budget - "{budget}".size >= exact - 3
    expect body.size + reserved <= budget and (layout.warned.size == 3) == fits
    expect layout.sent == 1
  }
}

test "the longest warning fits beside the longest header in a budget of 520" {
  longest = WarningLine { name: "n".repeat(48), version: 999_999_999, text: "!".repeat(200) }
  (_, layout) = pack([longest], [longest_transfer(2_000_000, 1_000_000)], [], 5_000, 520, 17)
  expect layout.warned == [longest] and layout.piece >= 32
}
