import ./moves
import ./samples { move, small_climb }
import ./session

type Step = grip(u8) | hint | undo | restart

test "whatever was played, its record replays as the very same climb" (steps: List<Step>) {
  var climb = small_climb()
  for step in steps {
    choices = moves.allowed(climb.puzzle.tree, climb.now.pose.stance)
    typed: Text = match step {
      :grip(pick) if not choices.is_empty() => choices[Int(pick) % choices.size].name()
      :grip(_) | :undo => "undo"
      :hint => "hint"
      :restart => "restart"
    }

    is_down = session.respond(edit climb, typed).is_last
    expect Record(climb).replay(climb.puzzle, if is_down { :best } else { :climb }) == climb
    if is_down { return }
  }
}

test "a climb that the rules don't bear out is turned down" {
  var climb = small_climb()
  _ = climb.make(move(climb.puzzle.tree, "lh a5"))
  (puzzle, real) = (climb.puzzle, Record(climb))
  grip = Grip { limb: :left_hand, hold: "a5" }
  expect real == Record { aid: :unaided, effort: 16, par: 63, grips: Frozen.of([grip]) }

  unknown = Record { ..real, grips: Frozen.of([Grip { ..grip, hold: "a8" }]) }
  expect unknown.replay(puzzle, :climb) fails :unknown_hold
  expect Record { ..real, grips: Frozen.of([grip, grip]) }.replay(
    puzzle, :climb,
  ) fails :refused_move
  expect Record { ..real, effort: each(15, 17) }.replay(puzzle, :climb) fails :wrong_effort
  expect Record { ..real, par: each(62, 64) }.replay(puzzle, :climb) fails :wrong_par
  expect real.replay(puzzle, :best) fails :unfinished
}

test "only a best reaches the ground, and it ends there" {
  var climb = small_climb()
  puzzle = climb.puzzle
  for step in puzzle.descent { _ = climb.make(step) }
  expect Record(climb).replay(puzzle, :best) == climb
  expect Record(climb).replay(puzzle, :climb) fails :finished

  for extra in moves.allowed(puzzle.tree, climb.now.pose.stance) {
    _ = climb.make(extra)
    for kind in LineKind.all { expect Record(climb).replay(puzzle, kind) fails :past_ground }
    expect climb.undo()
  }

  expect not moves.allowed(puzzle.tree, climb.now.pose.stance).is_empty()
}
