import ./samples { branch, climb_from, sapling, small_climb, stance, tree_seven }

test "a sapling is too dull to be offered" {
  (stiff, whippy) = (climb_from(sapling(90, :stiff), "a1 a4 a2 a3").puzzle, small_climb().puzzle)
  expect not needs_sag(stiff) and needs_sag(whippy)
  expect not has_deep_sags(whippy) and not crosses_trunk(whippy)
}

fn judged(tree: Tree, held: Str) -> (Bool, Bool, Bool) {
  puzzle = climb_from(tree, held).puzzle
  (crosses_trunk(puzzle), has_deep_sags(puzzle), needs_sag(puzzle))
}

test "a tree that's offered meets all three tests, whichever side it starts on" {
  side = each(1, -1)
  tree = Tree { holds: tree_seven().holds.map(hold => Hold { ..hold, x: side * hold.x }) }
  expect judged(tree, "a1 a4 a2 a3") == (true, true, true)
}

test "a tree can fail just one of the tests" {
  one_sided = Tree {
    holds: branch('a', 270, :whippy) + branch('b', 130, :whippy) + branch('r', 0, :root),
  }

  expect judged(one_sided, "a1 a4 a2 a3") == (false, true, true)

  var rng = random.new(3)
  expect judged(growth.grow(edit rng), "a1 a4 a2 a3") == (true, false, true)
}

test "a seed always grows the same puzzle, and the next seed another" {
  set_time_limit(120s)
  first = puzzle_for(1)
  expect first == puzzle_for(1)
  expect first.tree != puzzle_for(2).tree
}

test "seed 7 still grows the tree that README.md shows" {
  set_time_limit(120s)
  puzzle = puzzle_for(7)
  expect puzzle.tree == tree_seven()
  expect puzzle.start == stance(puzzle.tree, "a1 a4 a2 a3")
  expect puzzle.par() == 455
  expect crosses_trunk(puzzle) and has_deep_sags(puzzle) and needs_sag(puzzle)
}
