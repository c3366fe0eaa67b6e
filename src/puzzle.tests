import ./samples { branch, branch_through, sapling, stance, tree_seven }

test "there's no puzzle without a way down, or from an overstretched start" {
  (high, low) = (sapling(130, :stiff), sapling(60, :stiff))
  expect Puzzle.solve(high, stance(high, "a1 a4 a2 a3")) is none
  expect Puzzle.solve(low, stance(low, "a1 a7 a2 a3")) is none
  expect Puzzle.solve(low, stance(low, "a1 a4 a2 a3")) is not none
}

test "there's no puzzle that starts with two claws on a hold, or with one off the tree" {
  low = sapling(60, :stiff)
  expect Puzzle.solve(low, stance(low, each("a1 a1 a2 a3", "a1 a4 a2 a4", "a1 a4 a3 a3"))) is none
  expect Puzzle.solve(Tree { holds: low.holds[1..] }, stance(low, "a1 a4 a2 a3")) is none
}

test "there's no puzzle on a tree where two holds share a name" {
  tree = Tree { holds: sapling(60, :stiff).holds + branch('a', 150, :stiff)[6..] }
  expect Puzzle.solve(tree, stance(tree, "a1 a4 a2 a3")) is none
}

test "on either side, a branch's start has the left hand, the feet and the right hand in order" {
  tree = tree_seven()
  (right, left) = (Puzzle.from_branch(tree, 'f'), Puzzle.from_branch(tree, 'd'))
  expect right.tree == tree and right.start == stance(tree, "f1 f4 f2 f3") and right.par() == 125
  expect left.tree == tree and left.start == stance(tree, "d4 d1 d3 d2") and left.par() == 220
}

test "there's no start on a root, a missing branch or a dead end" {
  expect Puzzle.from_branch(tree_seven(), each('r', 's')) fails :root
  expect Puzzle.from_branch(tree_seven(), each('j', 'z', '1')) fails :no_branch
  expect Puzzle.from_branch(tree_seven(), each('c', 'g', 'h')) fails :dead_end
}

test "there's no start on a branch whose first four holds are missing, or too far apart" {
  points = each("30,60 60,60 90,60", "30,60 90,60 150,60 210,60")
  tree = Tree { holds: branch_through('a', :stiff, points) + branch('r', 0, :root) }
  expect Puzzle.from_branch(tree, 'a') fails :no_perch
}
