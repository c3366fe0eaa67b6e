// Which grown trees are good enough to offer. Growth only proposes: nothing that it gets wrong can
// make a Puzzle with no way down.
import random
import ./descent { end_of, has_way_down }
import ./growth
import ./moves { Move }
import ./pose { Pose, Stance, per_limb }
import ./puzzle { Puzzle }
import ./search { easiest_descent }
import ./tree { Hold, Tree }

const deep_sag = 25  // centimeters

spec fn changes_sides(start: Stance, route: [Move]) -> Bool {
  any move in route { move.hold.x < 0 < start[0].x or start[0].x < 0 < move.hold.x }
}

// A claw's hold on this branch has sunk by 25 cm or more.
spec fn bends(stance: Stance, branch: u8) -> Bool {
  any hold in stance {
    hold.branch == branch and Pose(stance).place(hold).y <= hold.y - 25
  }
}

spec fn bends_on_the_way(start: Stance, route: [Move], made: Int, branch: u8) -> Bool {
  any at in 0..min(made, route.size) { bends(end_of(start, route[..at + 1]), branch) }
}

spec fn bends_two_branches(start: Stance, route: [Move]) -> Bool {
  any one: u8 {
    any other: u8 {
      one != other
        and bends_on_the_way(start, route, route.size, one)
        and bends_on_the_way(start, route, route.size, other)
    }
  }
}

// Grows trees until one makes a good puzzle. Most don't.
pub fn puzzle_for(seed: u64) -> Puzzle {
  claim changes_sides(result.start, result.descent)
  claim bends_two_branches(result.start, result.descent)
  claim not has_way_down(rigid_tree(result.tree), per_limb(result.start, rigid))

  var rng = random.new(seed)
  loop {
    tree = growth.grow(edit rng)
    puzzle = Puzzle.from_branch(tree, 'a') catch _ { continue }
    if crosses_trunk(puzzle) and has_deep_sags(puzzle) and needs_sag(puzzle) { return puzzle }
  }
}

// Dropping straight down one side is dull.
fn crosses_trunk(puzzle: Puzzle) -> Bool {
  claim result == changes_sides(puzzle.start, puzzle.descent)

  puzzle.descent.any(move => move.hold.x * puzzle.start[0].x < 0)
}

// The descent rides two branches down far enough to show in the picture.
fn has_deep_sags(puzzle: Puzzle) -> Bool {
  claim if result { bends_two_branches(puzzle.start, puzzle.descent) }

  var stance = puzzle.start, ridden = Set<u8>()
  for at, move in puzzle.descent {
    invariant stance == end_of(puzzle.start, puzzle.descent[..at])
    invariant every branch in ridden { bends_on_the_way(puzzle.start, puzzle.descent, at, branch) }

    stance = moves.after(stance, move)
    prove stance == end_of(puzzle.start, puzzle.descent[..at + 1])
    pose = Pose(stance)
    for hold in stance {
      invariant every branch in ridden {
        bends_on_the_way(puzzle.start, puzzle.descent, at + 1, branch)
      }

      if hold.y - pose.place(hold).y >= deep_sag { ridden.add(hold.branch) }
    }
  }

  prove if ridden.size >= 2 {
    ridden.keys()[0] != ridden.keys()[1]
      and ridden.has(ridden.keys()[0])
      and ridden.has(ridden.keys()[1])
  }

  ridden.size >= 2
}

// There would be no way down if the branches didn't bend.
fn needs_sag(puzzle: Puzzle) -> Bool {
  claim result == not has_way_down(rigid_tree(puzzle.tree), per_limb(puzzle.start, rigid))

  easiest_descent(rigid_tree(puzzle.tree), per_limb(puzzle.start, rigid)) is none
}

fn rigid_tree(tree: Tree) -> Tree {
  claim result.holds.size == tree.holds.size
  claim every at, hold in tree.holds { result.holds[at] == rigid(hold) }

  Tree { holds: tree.holds.map(rigid) }
}

fn rigid(hold: Hold) -> Hold {
  // It's the same hold in the same place, but no load moves it.
  claim result == Hold { ..hold, wood: result.wood }
  claim every pose: Pose { pose.place(result).y == hold.y }

  Hold { ..hold, wood: :rigid }
}
