// A climb as a diary keeps it. Anyone may have edited a record, so the only way back from one to a
// climb is to make its moves again.
import ./climb { Aid, Climb, same_moves_same_climb }
import ./descent { effort_of }
import ./moves { Move, touches_ground }
import ./pose { Limb }
import ./puzzle { Puzzle }

// An unfinished climb, or a best descent.
pub type LineKind = climb | best

// The kind of line that a climb is a candidate for.
pub fn kind_for(climb: Climb) -> LineKind {
  if climb.is_down() { :best } else { :climb }
}

// A move with just its hold's name, so that it can be read without growing its tree.
pub data Grip { limb: Limb, hold: Text }

// The grips are shared, since each save copies the whole diary.
pub data Record { aid: Aid, effort: Int, par: Int, grips: Frozen<List<Grip>> }

pub table Flaw | message: LogLine {
  unknown_hold | "it names a hold that the tree doesn't have"
  refused_move | "it has a move that's refused"
  past_ground  | "it goes on after reaching the ground"
  finished     | "it's an unfinished climb, but reaches the ground"
  unfinished   | "it's a best descent, but doesn't reach the ground"
  wrong_effort | "its effort isn't what its moves cost"
  wrong_par    | "its par isn't the tree's"
}

pub spec fn describes(record: Record, climb: Climb) -> Bool {
  record.aid == climb.aid
    and record.effort == climb.now.effort
    and record.par == effort_of(climb.puzzle.start, climb.puzzle.descent)
    and spells(record.grips, climb.route)
}

spec fn spells(grips: [Grip], route: [Move]) -> Bool {
  grips.size == route.size and every at, move in route {
    grips[at].limb == move.limb and grips[at].hold == move.hold.name()
  }
}

// This climb of the puzzle is the one on record. It reaches the ground only if it's a best, and
// then only by its last move.
pub spec fn bears_out(climb: Climb, record: Record, puzzle: Puzzle, kind: LineKind) -> Bool {
  climb.puzzle == puzzle
    and describes(record, climb)
    and touches_ground(climb.now.pose.stance) == (kind == :best)
    and every rest in climb.past { not touches_ground(rest.pose.stance) }
}

pub fn Record.new(climb: Climb) -> Record {
  claim describes(result, climb)

  grips = Frozen.of(climb.route.map(move => Grip { limb: move.limb, hold: move.hold.name() }))
  Record { aid: climb.aid, effort: climb.now.effort, par: climb.puzzle.par(), grips }
}

// Fails with a Flaw if the rules don't bear the record out.
pub fn Record.replay(self, puzzle: Puzzle, kind: LineKind) -> Climb {
  claim if succeeds { bears_out(result, self, puzzle, kind) }

  // A true record is never turned down, and gives back exactly the climb that was left.
  claim every left: Climb {
    if bears_out(left, self, puzzle, kind) { succeeds and result == left }
  }

  var climb = Climb(puzzle)
  for at, grip in @grips {
    invariant climb.puzzle == puzzle and climb.aid == :unaided and spells(@grips[..at], climb.route)
    invariant every left: Climb {
      if bears_out(left, self, puzzle, kind) { climb.route == left.route[..at] }
    }

    prove every left: Climb {
      if bears_out(left, self, puzzle, kind) {
        left.past[at].pose.stance == climb.now.pose.stance
          and puzzle.tree.holds.has(left.route[at].hold)
          and left.route[at].hold.name() == grip.hold
      }
    }

    if climb.is_down() { fail Flaw.past_ground }
    hold = puzzle.tree.hold_named(grip.hold) else fail Flaw.unknown_hold

    // No other hold of the tree has this name.
    prove every other in puzzle.tree.holds {
      if other.name() == grip.hold { other == hold }
    }

    prove every left: Climb {
      if bears_out(left, self, puzzle, kind) { left.route[at] == Move { limb: grip.limb, hold } }
    }

    _ = climb.make(Move { limb: grip.limb, hold }) catch _ { fail Flaw.refused_move }
  }

  if kind == :climb and climb.is_down() { fail Flaw.finished }
  if kind == :best and not climb.is_down() { fail Flaw.unfinished }
  if climb.now.effort != @effort { fail Flaw.wrong_effort }
  if puzzle.par() != @par { fail Flaw.wrong_par }
  if @aid == :hinted { climb.mark_hinted() }
  prove every left: Climb {
    if bears_out(left, self, puzzle, kind) { climb == left }
  } by {
    if bears_out(left, self, puzzle, kind) { same_moves_same_climb(climb, left) }
  }

  climb
}
