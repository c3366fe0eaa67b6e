// A climb as a diary keeps it. Anyone may have edited a record, so the only way back from one to a
// climb is to make its moves again.
import ./climb { Aid, Climb }
import ./moves { Move }
import ./pose { Limb }
import ./puzzle { Puzzle }

// An unfinished climb, or a best descent.
pub type Kind = climb | best

// A move with just its hold's name, so that it can be read without growing its tree.
pub data Grip { limb: Limb, hold: Text }

pub data Record { aid: Aid, effort: Int, par: Int, grips: List<Grip> }

pub table Flaw | message: LogLine {
  unknown_hold | "it names a hold that the tree doesn't have"
  refused_move | "it has a move that's refused"
  past_ground  | "it goes on after reaching the ground"
  finished     | "it's an unfinished climb, but reaches the ground"
  unfinished   | "it's a best descent, but doesn't reach the ground"
  wrong_effort | "its effort isn't what its moves cost"
  wrong_par    | "its par isn't the tree's"
}

pub fn Record.new(climb: Climb) -> Record {
  grips = climb.route.map(move => Grip { limb: move.limb, hold: move.hold.name() })
  Record { aid: climb.aid, effort: climb.now.effort, par: climb.puzzle.par(), grips }
}

// Fails with a Flaw if the rules don't bear the record out.
pub fn Record.replay(self, puzzle: Puzzle, kind: Kind) -> Climb {
  var climb = Climb(puzzle)
  for grip in @grips {
    if climb.is_down() { fail Flaw.past_ground }
    hold = puzzle.tree.hold_named(grip.hold) else fail Flaw.unknown_hold
    _ = climb.make(Move { limb: grip.limb, hold }) catch _ { fail Flaw.refused_move }
  }

  if kind == :climb and climb.is_down() { fail Flaw.finished }
  if kind == :best and not climb.is_down() { fail Flaw.unfinished }
  if climb.now.effort != @effort { fail Flaw.wrong_effort }
  if puzzle.par() != @par { fail Flaw.wrong_par }
  if @aid == :hinted { climb.mark_hinted() }
  climb
}
