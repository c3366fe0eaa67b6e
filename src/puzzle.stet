// A tree and a place to start on it, with an easiest way down that has been checked.
import ./descent { effort_of, end_of, has_way_down, is_descent, is_easiest, leads_down }
import ./moves { Move, has_four_holds, is_comfortable, is_on }
import ./pose { Pose, Stance }
import ./search { easiest_descent }
import ./tree { Tree, is_well_named }

pub type Puzzle {
  pub readonly tree: Tree,
  pub readonly start: Stance,
  pub readonly descent: List<Move>,
}
  claim is_well_named(@tree)
  claim is_perch(@tree, @start)
  claim leads_down(@tree, @start, @descent)
  claim is_easiest(@tree, @start, @descent)

// Four different holds of the tree, which the sloth can hang from without being overstretched.
spec fn is_perch(tree: Tree, stance: Stance) -> Bool {
  is_on(tree, stance) and has_four_holds(stance) and is_comfortable(Pose(stance))
}

fn can_hang(tree: Tree, stance: Stance) -> Bool {
  claim result == is_perch(tree, stance)

  stance.all(hold => tree.holds.has(hold) and stance.count(other => other == hold) == 1)
    and moves.strain(Pose(stance)) is none
}

// The least effort that gets the sloth down.
pub fn Puzzle.par(self) -> Int {
  claim result == effort_of(@start, @descent)

  var stance = @start, total = 0
  for at, move in @descent {
    invariant stance == end_of(@start, @descent[..at])
      and total == effort_of(@start, @descent[..at])

    total += moves.effort(stance, move)
    stance = moves.after(stance, move)
  }

  total
}

// Returns none if two holds share a name, or if the sloth can't hang at `start` or can't get down
// from there.
pub fn Puzzle.solve(tree: Tree, start: Stance) -> Puzzle? {
  claim if result is some(puzzle) { is_descent(tree, start, puzzle.descent) returned true }
  claim if result is some(puzzle) { puzzle.tree == tree and puzzle.start == start }
  claim if is_well_named(tree) and is_perch(tree, start) and has_way_down(tree, start) {
    result is not none
  }

  if not tree.has_unique_names() or not can_hang(tree, start) { return none }
  descent = try easiest_descent(tree, start)
  if not is_descent(tree, start, descent) { panic("the search broke the rules") }
  Puzzle { tree, start, descent }
}

// Why the sloth can't start on a branch.
pub table Obstacle | message: LogLine {
  no_branch        | "the tree has no such branch"
  root             | "it's a root, and already on the ground"
  no_perch         | "the sloth can't hang on its holds 1 to 4"
  dead_end         | "there's no way down from its holds 1 to 4"
}

// The left hand, the left foot, the right foot and the right hand have holds 1 to 4 of this branch,
// counted from one end or the other.
spec fn is_by_trunk(stance: Stance, letter: u8) -> Bool {
  [left_hand, right_hand, left_foot, right_foot] = stance
  numbers = (left_hand.number, left_foot.number, right_foot.number, right_hand.number)
  numbers is (1, 2, 3, 4) | (4, 3, 2, 1) and every hold in stance { hold.branch == letter }
}

spec fn is_left_to_right(stance: Stance) -> Bool {
  [left_hand, right_hand, left_foot, right_foot] = stance
  left_hand.x < left_foot.x < right_foot.x < right_hand.x
}

// Starts the sloth on one branch of a tree, by the trunk. Fails with an Obstacle.
pub fn Puzzle.from_branch(tree: Tree, letter: u8) -> Puzzle {
  spec is_root = any hold in tree.holds { hold.branch == letter and hold.y == 0 }
  claim if succeeds { result.tree == tree and is_by_trunk(result.start, letter) }

  // The sloth never starts on the ground, or where it can't get there.
  claim if succeeds {
    not moves.touches_ground(result.start) and has_way_down(tree, result.start)
  }

  // No branch is turned down if it will do, and the sloth hangs from it the right way around.
  claim every stance: Stance {
    if is_well_named(tree)
        and not is_root
        and is_by_trunk(stance, letter)
        and is_left_to_right(stance)
        and is_perch(tree, stance)
        and has_way_down(tree, stance) {
      succeeds and result.start == stance
    }
  }

  if not tree.holds.any(hold => hold.branch == letter) { fail Obstacle.no_branch }
  if tree.holds.any(hold => hold.branch == letter and hold.y == 0) { fail Obstacle.root }
  start = perch_on(tree, letter) else fail Obstacle.no_perch
  if not can_hang(tree, start) { fail Obstacle.no_perch }
  Puzzle.solve(tree, start) else fail Obstacle.dead_end
}

// Holds 1 to 4, with the feet between the hands. Their numbers run outward from the trunk.
fn perch_on(tree: Tree, letter: u8) -> Stance? {
  one = try tree.hold_at(letter, 1)
  two = try tree.hold_at(letter, 2)
  three = try tree.hold_at(letter, 3)
  four = try tree.hold_at(letter, 4)
  if one.x < four.x { [one, four, two, three] } else { [four, one, three, two] }
}
