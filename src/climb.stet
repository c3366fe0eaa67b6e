// One player's way down one puzzle: where the sloth is, what it has spent, and how to go back.
import ./descent { Route, effort_of, end_of, has_way_down, is_best, is_route }
import ./moves { Move, has_four_holds, is_allowed, is_comfortable, is_on, touches_ground }
import ./pose { Pose }
import ./puzzle { Puzzle }
import ./search { easiest_descent }

// The sloth between moves, with all the effort that it has spent so far.
pub type Rest { pub readonly pose: Pose, pub readonly effort: Int }
  // It's never left with a claw loose, or a limb stretched past its reach.
  claim @pose.lifted is none and is_comfortable(@pose)
  claim has_four_holds(@pose.stance)
  // How it hangs depends only on what it holds, so a branch keeps no bend from an earlier move.
  claim @pose == Pose(@pose.stance)

pub type Aid = unaided | hinted

pub type Climb {
  pub readonly puzzle: Puzzle,
  pub readonly now: Rest,
  pub readonly past: List<Rest>,
  pub readonly route: List<Move>,  // Every move from the start that hasn't been undone.
  pub readonly aid: Aid,
}
  claim is_on(@puzzle.tree, @now.pose.stance)
  claim every rest in @past { is_on(@puzzle.tree, rest.pose.stance) }
  // Every move of the route is allowed, and there's a rest before each.
  claim @route.size == @past.size and is_route(@puzzle.tree, @puzzle.start, @route)
  claim earns(@puzzle, @route, @now)
  claim every at, rest in @past { earns(@puzzle, @route[..at], rest) }
  // The history begins at the start, and a dead end is only ever followed by more of them.
  claim (@past.first() else @now).pose.stance == @puzzle.start
  claim every rest in @past { is_hopeful(@puzzle, rest) or not is_hopeful(@puzzle, @now) }
  claim every later in 0..@past.size {
    every earlier in 0..later {
      is_hopeful(@puzzle, @past[earlier]) or not is_hopeful(@puzzle, @past[later])
    }
  }
  claim every method { @puzzle == old @puzzle }

spec fn is_hopeful(puzzle: Puzzle, rest: Rest) -> Bool {
  has_way_down(puzzle.tree, rest.pose.stance)
}

// These moves from the start lead to this rest, and its effort is the sum of theirs.
spec fn earns(puzzle: Puzzle, route: [Move], rest: Rest) -> Bool {
  end_of(puzzle.start, route) == rest.pose.stance and effort_of(puzzle.start, route) == rest.effort
}

// A climb has no state but what its moves and its hint mark give it, even in what undo returns to.
pub proof fn same_moves_same_climb(one: Climb, other: Climb) {
  require one.puzzle == other.puzzle, one.route == other.route, one.aid == other.aid
  claim one == other
}

// Nobody gets down for less than par.
pub proof fn par_is_never_beaten(climb: Climb) {
  require climb.is_down()
  claim climb.now.effort >= effort_of(climb.puzzle.start, climb.puzzle.descent)
}

pub fn Climb.new(take puzzle: Puzzle) -> Climb {
  claim result.puzzle == old puzzle and result.now.pose.stance == result.puzzle.start
  claim result.now.effort == 0 and result.past.is_empty()
  claim result.route.is_empty() and result.aid == :unaided

  now = Rest { pose: Pose(puzzle.start), effort: 0 }
  Climb { puzzle, now, past: [], route: [], aid: :unaided }
}

pub fn Climb.is_down(self) -> Bool {
  claim result == touches_ground(@now.pose.stance)

  moves.is_down(@now.pose.stance)
}

// Returns the effort that the move took, or fails with a Refusal.
pub fn Climb.make(edit self, move: Move) -> Int {
  proved require @puzzle.tree.holds.has(move.hold)
  claim succeeds == is_allowed(old @now.pose.stance, move)
  claim if fails { identical(self, old self) }
  claim if succeeds {
    @now.pose.stance == moves.after(old @now.pose.stance, move)
      and result > 0
      and result == moves.effort(old @now.pose.stance, move)
      and @now.effort == old @now.effort + result
      and @past == old @past + [old @now]
      and @route == old @route + [move]
      and @aid == old @aid
  }

  stance = @now.pose.stance
  if moves.refusal(stance, move) is some(refusal) { fail refusal }

  effort = moves.effort(stance, move)
  proof descent.no_move_leaves_a_dead_end(@puzzle.tree, stance, move)
  proof descent.one_more_move(@puzzle.tree, @puzzle.start, @route, move)
  @past.push(@now)
  @route.push(move)
  @now = Rest { pose: Pose(moves.after(stance, move)), effort: @now.effort + effort }
  effort
}

// Returns false if there's no move to take back.
pub fn Climb.undo(edit self) -> Bool {
  claim result == (old @past.size > 0)
  claim if result { old @past == @past + [@now] } else { identical(self, old self) }
  claim @route == (old @route)[..@past.size] and @aid == old @aid

  @now = @past.pop() else return false
  @route.truncate(@past.size)
  true
}

pub fn Climb.restart(edit self) {
  claim @now.pose.stance == @puzzle.start and @now.effort == 0 and @past.is_empty()
  claim @route.is_empty() and @aid == :unaided

  self = Climb(@puzzle)
}

pub fn Climb.mark_hinted(edit self) {
  claim @aid == :hinted and @now == old @now and @past == old @past and @route == old @route

  @aid = :hinted
}

pub type Hint = grip(Move) | go_back(count: Int)

// The first move of the easiest way down, or else the fewest moves to undo for there to be one.
pub fn Climb.hint(self) -> Hint {
  require not @is_down()
  claim (result is :grip(_)) == is_hopeful(@puzzle, @now)
  claim if result is :grip(move) { is_best(@puzzle.tree, @now.pose.stance, move) }
  claim if result is :go_back(count) {
    1 <= count <= @past.size
      and is_hopeful(@puzzle, @past[@past.size - count])
      and every fewer in 1..count { not is_hopeful(@puzzle, @past[@past.size - fewer]) }
  }

  if easiest_descent(@puzzle.tree, @now.pose.stance) is some(found) {
    proof descent.easiest_begins_best(@puzzle.tree, @now.pose.stance, found)
    return :grip(found[0])
  }

  // No move leads out of a dead end, so the rests that have a way down all come first.
  prove descent.leads_down(@puzzle.tree, @puzzle.start, Route { moves: @puzzle.descent }.moves)
  var hopeful = 0, hopeless = @past.size
  while hopeless - hopeful > 1 {
    invariant 0 <= hopeful < hopeless <= @past.size and is_hopeful(@puzzle, @past[hopeful])
    invariant every at in hopeless..@past.size { not is_hopeful(@puzzle, @past[at]) }

    between = (hopeful + hopeless) / 2
    if easiest_descent(@puzzle.tree, @past[between].pose.stance) is none {
      hopeless = between
    } else {
      hopeful = between
    }
  }

  :go_back(@past.size - hopeful)
}
