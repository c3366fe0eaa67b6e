import ./pose { Limb }
import ./samples { branch, climb_from, move, small_climb }
import ./tree { Hold, Tree }

test "the checked descent gets the sloth down at par" {
  var climb = small_climb()
  for step in copy climb.puzzle.descent {
    expect not climb.is_down()
    _ = climb.make(step)
  }

  expect climb.is_down() and climb.now.effort == climb.puzzle.par()
}

test "a restart forgets every move" {
  var climb = small_climb()
  _ = climb.make(move(climb.puzzle.tree, "lh a5"))
  climb.restart()
  expect climb == small_climb()
}

test "undo retraces the moves that were made, and not those that were refused" (
  tries: List<(Limb, u8)>,
) {
  var climb = small_climb(), earlier = List<Climb>()
  for (limb, pick) in tries {
    before = climb
    _ = climb.make(Move { limb, hold: climb.puzzle.tree.holds[pick % 7] }) catch _ {
      expect climb == before
      continue
    }

    earlier.push(before)
  }

  for before in reverse earlier { expect climb.undo() and climb == before }
  expect not climb.undo()
}

fn follow_hints(edit climb: Climb) {
  while not climb.is_down() {
    match climb.hint() {
      :grip(step) => _ = climb.make(step)
      :go_back(count) => for _ in 0..count { expect climb.undo() }
    }
  }
}

test "hints lead down at par" {
  var climb = small_climb()
  follow_hints(edit climb)
  expect climb.now.effort == climb.puzzle.par()
}

test "once a branch has sprung out of reach, hints lead back and then down" {
  // The only way down is on the left. Branch b is a trap, with no holds near the trunk.
  ladder = branch('c', 190, :stiff) + branch('d', 95, :stiff) + branch('r', 0, :root)
  var tree = Tree { holds: branch('a', 250, :whippy) }
  tree.holds.extend(branch('b', 138, :stiff)[2..])
  tree.holds += ladder.map(hold => Hold { ..hold, x: 30 - hold.x })

  var climb = climb_from(tree, "a4 a7 a5 a6")
  for typed in ["lf b5", "rf b6", "lh b4"] { _ = climb.make(move(tree, typed)) }
  expect climb.hint() is :grip(_)
  _ = climb.make(move(tree, "rh b7"))
  expect climb.hint() == :go_back(1)
  _ = climb.make(move(tree, "rh b3"))
  expect climb.hint() == :go_back(2)

  follow_hints(edit climb)
}
