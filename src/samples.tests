// Small trees for the tests.
import ./climb { Climb }
import ./moves { Move }
import ./pose { Limb, Stance }
import ./puzzle { Puzzle }
import ./tree { Height, Hold, Tree, Wood }

// A level branch on the right, with seven holds from 30 cm to 210 cm.
pub fn branch(letter: u8, y: Height, wood: Wood) -> List<Hold> {
  List.filled_by(7, at => Hold { branch: letter, number: u8(at + 1), x: 30 * (at + 1), y, wood })
}

// Branch a, above the roots r.
pub fn sapling(y: Height, wood: Wood) -> Tree {
  Tree { holds: branch('a', y, wood) + branch('r', 0, :root) }
}

pub fn hold(tree: Tree, name: Str) -> Hold { tree.hold_named(name) else panic("no such hold") }

// Reads the holds of the two hands and then the two feet, as in "a1 a4 a2 a3".
pub fn stance(tree: Tree, names: Str) -> Stance {
  holds = names.words().map(name => hold(tree, name))
  [holds[0], holds[1], holds[2], holds[3]]
}

// Reads a move such as "lh a5".
pub fn move(tree: Tree, typed: Str) -> Move {
  limb = Limb.all.first_where(limb => typed.starts_with(limb.code)) else panic("no such limb")
  Move { limb, hold: hold(tree, typed[3..]) }
}

pub fn climb_from(tree: Tree, names: Str) -> Climb {
  Climb(Puzzle.solve(tree, stance(tree, names)) else panic("no descent"))
}

// The sloth has to walk out along one whippy branch, until it sags to within reach of the roots.
pub fn small_climb() -> Climb { climb_from(sapling(130, :whippy), "a1 a4 a2 a3") }
