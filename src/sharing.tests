test "each place gets its own prize, whether the list rises or falls" {
  expect share_out([60, 30, 12.50], [1, 2, 3, 4])
    == Shares { amounts: [60, 30, 12.50, 0], left_over: 0 }
  expect share_out([0, 5], [1, 2]) == Shares { amounts: [0, 5], left_over: 0 }
}

test "players who share a place pool the prizes that they cover" {
  expect share_out([60, 30, 20, 10, 5], [1, 2, 2, 2, 5])
    == Shares { amounts: [60, 20, 20, 20, 5], left_over: 0 }
  expect share_out([60, 30], [1, 2, 2, 2]) == Shares { amounts: [60, 10, 10, 10], left_over: 0 }
}

test "odd cents, and the prizes for places that nobody reached, are left over" {
  expect share_out([2], [1, 1, 1]) == Shares { amounts: [0.66, 0.66, 0.66], left_over: 0.02 }
  expect share_out([0.01, 0, 7], [1, 1]) == Shares { amounts: [0, 0], left_over: 7.01 }
  expect share_out([5, 3], []) == Shares { amounts: [], left_over: 8 }
  expect share_out([], [1, 1]) == Shares { amounts: [0, 0], left_over: 0 }
}

test "a player with no place gets nothing, and is in no pool" {
  expect share_out([60, 30, 10], [1, 1, none]) == Shares { amounts: [45, 45, 0], left_over: 10 }
  expect share_out([60, 30], [none, none]) == Shares { amounts: [0, 0], left_over: 90 }
}
