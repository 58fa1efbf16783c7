fn update(name: Name, reason: Reason, waiting_since: Int, rank: Size = 0) -> Update {
  Update { name, held: 0, latest: 1, reason, rank, waiting_since }
}

test "importance comes first, and then the longest wait" {
  expected = [
    update("a", :urgent, 9),
    update("b", :conflict, 8),
    update("c", :wanted, 7, rank: 0),
    update("e", :wanted, 2, rank: 1),
    update("d", :wanted, 6, rank: 1),
    update("g", :routine, 0),
    update("f", :routine, 1),
  ]

  expect in_order(expected.reversed()) == expected
  expect in_order([]).is_empty()
}
