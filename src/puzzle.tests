import ./samples { move, sapling, stance }

test "the check rejects a descent that stops short, breaks a rule or leaves the tree" {
  tree = sapling(130, :whippy)
  start = stance(tree, "a4 a7 a5 a6")
  expect is_descent(tree, start, [move(tree, "lh r6")])
  expect not is_descent(tree, start, [])
  expect not is_descent(tree, start, [move(tree, "rh a3")])
  expect not is_descent(tree, start, [move(tree, "lh r1")])
  expect not is_descent(Tree { holds: tree.holds[..7] }, start, [move(tree, "lh r6")])
}

test "there's no puzzle without a way down, or from an overstretched start" {
  (high, low) = (sapling(130, :stiff), sapling(60, :stiff))
  expect Puzzle.solve(high, stance(high, "a1 a4 a2 a3")) is none
  expect Puzzle.solve(low, stance(low, "a1 a7 a2 a3")) is none
  expect Puzzle.solve(low, stance(low, "a1 a4 a2 a3")) is not none
}

test "a seed always grows the same puzzle, and the next seed another" {
  expect Puzzle.from_seed(1) == Puzzle.from_seed(1)
  expect Puzzle.from_seed(1).tree != Puzzle.from_seed(2).tree
}
