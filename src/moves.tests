import ./samples { branch, hold, move, sapling, stance, tree_seven }

fn try_move(tree: Tree, held: Str, typed: Str) -> Refusal? {
  refusal(stance(tree, held), move(tree, typed))
}

fn two_branches(upper: tree.Wood, gap: Int, lower: tree.Wood) -> Tree {
  Tree { holds: branch('a', 400, upper) + branch('b', 400 - gap, lower) }
}

test "a whippy branch lowers the sloth to a hold that a stiff one doesn't" {
  expect try_move(sapling(130, :whippy), "a4 a7 a5 a6", "lh r6") is none
  expect try_move(sapling(130, :stiff), "a4 a7 a5 a6", "lh r6")
    == :out_of_reach(Strain { limb: :left_hand, stretch: 102 })
}

test "a limb reaches its full length, and not a centimeter more" {
  // The body is 25 cm below the unbending branch, and right above r2.
  expect try_move(sapling(105, :rigid), "a4 a1 a2 a3", "lh r2") is none
  expect try_move(sapling(106, :rigid), "a4 a1 a2 a3", "lh r2")
    == :out_of_reach(Strain { limb: :left_hand, stretch: 81 })
  expect try_move(sapling(95, :rigid), "a1 a3 a2 a4", "rf r2") is none
  expect try_move(sapling(96, :rigid), "a1 a3 a2 a4", "rf r2")
    == :out_of_reach(Strain { limb: :right_foot, stretch: 71 })
}

test "a hold takes one claw" {
  expect try_move(sapling(200, :stiff), "a1 a4 a2 a3", each("lh a2", "lf a2")) == :taken(:left_foot)
}

test "a move costs its distance and the heaviest load meanwhile" {
  tree = sapling(200, :rigid)
  expect effort(stance(tree, "a1 a4 a2 a3"), move(tree, "lh a5")) == 12 + 3
}

test "a claw's travel is measured on the bent branches, on the left and across the trunk too" {
  tree = tree_seven()

  // b5 has sunk from 453 cm to 426, and d5 settles at 316, so the claw travels 111 cm and not 135.
  expect effort(stance(tree, "d6 b6 b7 b5"), move(tree, "rf d5")) == 12 + 3
  expect effort(stance(tree, "c2 b1 b2 c1"), move(tree, "lh b3")) == 14 + 3

  // The right hand carries 3,722 g while the left foot moves 126 cm.
  expect effort(stance(tree, "d6 b6 b7 d5"), move(tree, "lf d4")) == 13 + 4
}

test "any one claw on a root is enough to be down, and a low branch isn't" {
  tree = sapling(1, :stiff)
  expect is_down(stance(tree, each("r1 a4 a2 a3", "a1 r4 a2 a3", "a1 a4 r2 a3", "a1 a4 a2 r3")))
  expect not is_down(stance(tree, "a1 a4 a2 a3"))
}

test "the moves that are listed are just those that aren't refused" {
  tree = two_branches(each(:stiff, :whippy), each(60, 110), each(:stiff, :whippy))
  held = stance(tree, each("a4 a7 a5 a6", "b5 a7 a5 a6", "a5 b7 b5 b6"))
  every_move = Limb.all.flat_map(limb => tree.holds.map(hold => Move { limb, hold }))
  expect allowed(tree, held) == every_move.filter(move => refusal(held, move) is none)
}

// In these two, the same move is allowed on wood that doesn't bend.
test "a move is refused if the bending after the new grip would overstretch a limb" {
  expect try_move(two_branches(:whippy, 105, :whippy), "b5 a6 a5 b6", "rh b7")
    == :cannot_hold(Strain { limb: :left_foot, stretch: 71 })
  expect try_move(two_branches(:rigid, 105, :rigid), "b5 a6 a5 b6", "rh b7") is none
}

test "a move is refused if the bending after letting go would overstretch a limb" {
  expect try_move(two_branches(:stiff, 120, :whippy), "b5 a6 a5 b6", "rh b4")
    == :cannot_let_go(Strain { limb: :left_foot, stretch: 71 })
  expect strain(Pose(stance(two_branches(:stiff, 120, :whippy), "b5 a6 a5 b6"))) is none
  expect try_move(two_branches(:rigid, 120, :rigid), "b5 a6 a5 b6", "rh b4") is none
}
