import ./samples { move, sapling, stance }

test "the check rejects a descent that stops short, breaks a rule or leaves the tree" {
  tree = sapling(130, :whippy)
  start = stance(tree, "a4 a7 a5 a6")
  expect is_descent(tree, start, [move(tree, "lh r6")])
  expect not is_descent(tree, start, [])
  expect not is_descent(tree, start, [move(tree, "rh a3")])
  expect not is_descent(tree, start, [move(tree, "lh r1")])
  expect not is_descent(Tree { holds: tree.holds[..7] }, start, [move(tree, "lh r6")])
}
