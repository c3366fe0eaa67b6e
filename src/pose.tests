import ./samples { branch, hold, sapling, stance }
import ./tree { Tree }

test "the claws over the middle carry the most, and the body hangs below them" {
  pose = Pose(stance(sapling(200, :root), "a1 a4 a2 a3"))
  expect pose.loads == [1322, 1322, 1677, 1679]
  expect pose.body == Point { x: 75, y: 175 }
}

test "a high claw carries more than a low one, and the body is between them" {
  two = Tree { holds: branch('a', 200, :root) + branch('b', 100, :root) }
  pose = Pose(stance(two, "a1 a2 b1 b2"))
  expect pose.loads == [2183, 2185, 816, 816]
  expect pose.body == Point { x: 45, y: 150 }
}

test "a branch springs back when its last claw lets go, and the other sags further" {
  two = Tree { holds: branch('a', 300, :whippy) + branch('b', 200, :whippy) }
  held = stance(two, "a6 b7 b5 b6")
  (on_four, on_three) = (Pose(held), Pose(held, :left_hand))
  expect on_four.place(hold(two, "a6")).y < 300
  expect on_three.place(hold(two, "a6")).y == 300
  expect on_three.place(hold(two, "b6")).y < on_four.place(hold(two, "b6")).y
}

test "any four holds can be hung from" (held: Stance, lifted: Limb?) {
  expect Pose(held, lifted).loads.sum() == 6000
}

test "a distance is rounded up" {
  origin = Point { x: 0, y: 0 }
  expect origin.distance(Point { x: -42, y: 56 }) == 70
  expect origin.distance(Point { x: 70, y: 1 }) == 71
}
