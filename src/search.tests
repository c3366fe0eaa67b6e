import ./pose { Limb }
import ./samples { sapling, stance }

// Tries every sequence of moves, with none of the search's shortcuts.
fn can_get_down(tree: Tree, held: Stance, budget: Int) -> Bool {
  if budget < 0 { return false }
  moves.is_down(held) or Limb.all.any(limb => tree.holds.any(hold => {
    move = Move { limb, hold }
    moves.refusal(held, move) is none
      and can_get_down(tree, moves.after(held, move), budget - moves.effort(held, move))
  }))
}

test "the descent is allowed, and no other takes less effort" {
  tree = sapling(each(100, 115, 120), each(:springy, :whippy))
  start = stance(tree, each("a2 a5 a3 a4", "a4 a3 a5 a2"))
  var held = start, spent = 0
  for move in easiest_descent(tree, start) else panic("no descent") {
    expect moves.refusal(held, move) is none
    spent += moves.effort(held, move)
    held = moves.after(held, move)
  }

  expect moves.is_down(held)
  expect can_get_down(tree, start, spent) and not can_get_down(tree, start, spent - 1)
}

test "a branch that's too stiff to lower the sloth has no way down" {
  (stiff, whippy) = (sapling(130, :stiff), sapling(130, :whippy))
  expect easiest_descent(stiff, stance(stiff, "a1 a4 a2 a3")) is none
  expect easiest_descent(whippy, stance(whippy, "a1 a4 a2 a3")) is not none
}

test "a sloth that's down needs no moves" {
  tree = sapling(80, :stiff)
  expect easiest_descent(tree, stance(tree, "r2 a1 a2 a3"))?.size == 0
}
