import ./samples { branch, hold, sapling, stance, tree_seven }
import ./tree { Tree }

test "the claws over the middle carry the most, and the body hangs below them" {
  pose = Pose(stance(sapling(200, :rigid), "a1 a4 a2 a3"))
  expect pose.loads == [1322, 1322, 1677, 1679]
  expect pose.body == Point { x: 75, y: 175 }
}

test "a high claw carries more than a low one, and the body is between them" {
  two = Tree { holds: branch('a', 200, :rigid) + branch('b', 100, :rigid) }
  pose = Pose(stance(two, "a1 a2 b1 b2"))
  expect pose.loads == [2183, 2185, 816, 816]
  expect pose.body == Point { x: 45, y: 150 }
}

test "a branch springs back when its last claw lets go, and the other sags further" {
  two = Tree { holds: branch('a', 300, :whippy) + branch('b', 200, :whippy) }
  held = stance(two, "a6 b7 b5 b6")
  (on_four, on_three) = (Pose(held), Pose(held, :left_hand))
  expect on_four.place(hold(two, "a6")).y < 300
  expect on_three.place(hold(two, "a6")).y == 300
  expect on_three.place(hold(two, "b6")).y < on_four.place(hold(two, "b6")).y
}

test "any four holds can be hung from" (held: Stance, lifted: Limb?) {
  expect Pose(held, lifted).loads.sum() == 6000
}

test "a distance is rounded up" {
  origin = Point { x: 0, y: 0 }
  expect origin.distance(Point { x: -42, y: 56 }) == 70
  expect origin.distance(Point { x: 70, y: 1 }) == 71
}

test "on the left, two woods bend by different amounts, and the body hangs between them" {
  held = stance(tree_seven(), "d6 b6 b7 d5")
  (on_four, on_three) = (Pose(held), Pose(held, :left_foot))
  expect on_four.loads == [786, 2543, 2043, 628]
  expect held.map(hold => on_four.place(hold).y) == [316, 415, 407, 316]
  expect on_four.body == Point { x: -168, y: 365 }
  expect on_three.loads == [1139, 3722, 0, 1139]
  expect on_three.body == Point { x: -156, y: 368 }
}

test "astride the trunk, the middle moves to the left when the rightmost claw lets go" {
  held = stance(tree_seven(), "c2 b1 b2 c1")
  (on_four, on_three) = (Pose(held), Pose(held, :left_hand))
  expect on_four.loads == [1318, 1648, 1384, 1650] and on_four.body == Point { x: 4, y: 427 }
  expect on_three.loads == [0, 2312, 1905, 1783] and on_three.body == Point { x: -12, y: 427 }
}

test "a mirrored sloth carries the same loads, and hangs in the mirrored place" (
  held: Stance,
  lifted: Limb?,
) {
  pose = Pose(held, lifted)
  mirrored = Pose(per_limb(held, hold => Hold { ..hold, x: -hold.x }), lifted)
  expect mirrored.loads == pose.loads
  expect mirrored.body == Point { ..pose.body, x: -pose.body.x }
}
