import ./pose { Limb }
import ./samples { move, small_climb }

test "the checked descent gets the sloth down at par" {
  var climb = small_climb()
  for step in copy climb.puzzle.descent {
    expect not climb.is_down()
    _ = climb.make(step)
  }

  expect climb.is_down() and climb.now.effort == climb.puzzle.par()
}

test "a restart forgets every move" {
  var climb = small_climb()
  _ = climb.make(move(climb.puzzle.tree, "lh a5"))
  climb.restart()
  expect climb == small_climb()
}

test "undo retraces the moves that were made, and not those that were refused" (
  tries: List<(Limb, u8)>,
) {
  var climb = small_climb(), earlier = List<Climb>()
  for (limb, pick) in tries {
    before = climb
    _ = climb.make(Move { limb, hold: climb.puzzle.tree.holds[pick % 7] }) catch _ {
      expect climb == before
      continue
    }

    earlier.push(before)
  }

  for before in reverse earlier { expect climb.undo() and climb == before }
  expect not climb.undo()
}
