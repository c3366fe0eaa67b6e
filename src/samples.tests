// Trees for the tests.
import ./climb { Climb }
import ./moves { Move }
import ./pose { Limb, Stance }
import ./puzzle { Puzzle }
import ./tree { Height, Hold, Tree, Wood }

// A level branch on the right, with seven holds from 30 cm to 210 cm.
pub fn branch(letter: u8, y: Height, wood: Wood) -> List<Hold> {
  List.filled_by(7, at => Hold { branch: letter, number: u8(at + 1), x: 30 * (at + 1), y, wood })
}

// Branch a, above the roots r.
pub fn sapling(y: Height, wood: Wood) -> Tree {
  Tree { holds: branch('a', y, wood) + branch('r', 0, :root) }
}

pub fn hold(tree: Tree, name: Str) -> Hold { tree.hold_named(name) else panic("no such hold") }

// Reads the holds of the two hands and then the two feet, as in "a1 a4 a2 a3".
pub fn stance(tree: Tree, names: Str) -> Stance {
  holds = names.words().map(name => hold(tree, name))
  [holds[0], holds[1], holds[2], holds[3]]
}

// Reads a move such as "lh a5".
pub fn move(tree: Tree, typed: Str) -> Move {
  limb = Limb.all.first_where(limb => typed.starts_with(limb.code)) else panic("no such limb")
  Move { limb, hold: hold(tree, typed[3..]) }
}

pub fn climb_from(tree: Tree, names: Str) -> Climb {
  Climb(Puzzle.solve(tree, stance(tree, names)) else panic("no descent"))
}

// The sloth has to walk out along one whippy branch, until it sags to within reach of the roots.
pub fn small_climb() -> Climb { climb_from(sapling(130, :whippy), "a1 a4 a2 a3") }

// Reads a branch's holds from the trunk outward, each as its x and y, as in "24,544 56,546".
pub fn branch_through(letter: u8, wood: Wood, points: Str) -> List<Hold> {
  var holds = List<Hold>()
  for point in points.words() {
    [x, y] = point.split(',').filter_map(part => part.to_int()) else panic("not a point")
    holds.push(Hold { branch: letter, number: u8(holds.size + 1), x, y, wood })
  }

  holds
}

// What seed 7 grows. Writing it out gives the tests a real tree, without the wait for one to grow.
pub fn tree_seven() -> Tree {
  Tree {
    holds: branch_through('a', :whippy, "24,544 56,546 88,547 112,548 152,550")
      + branch_through('b', :whippy, "-24,452 -48,452 -80,452 -104,453 -136,453 -168,453 -192,453")
      + branch_through('c', :whippy, "24,448 56,450 96,453 120,455 160,458 184,459")
      + branch_through('d', :springy, "-24,319 -48,319 -72,319 -104,319 -144,319 -168,319")
      + branch_through('e', :stiff, "24,315 56,317 80,318 120,321 152,323 184,325")
      + branch_through('f', :whippy, "32,234 56,234 88,234 120,234 144,234 176,234 208,234")
      + branch_through('g', :stiff, "-32,225 -72,229 -104,233 -136,236 -168,240 -200,244 -232,247")
      + branch_through('h', :whippy, "-24,136 -56,140 -96,144 -136,148 -168,152 -200,156")
      + branch_through('i', :springy, "32,93 56,95 96,98 120,100 152,103")
      + branch_through('r', :root, "-64,0 -112,0 -160,0")
      + branch_through('s', :root, "64,0 112,0 160,0"),
  }
}
