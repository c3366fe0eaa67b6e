// Grows a tree at random. It may well have no way down, which is for selection.stet to find out.
import random { Rng }
import ./pose { weight }
import ./tree { Hold, Tree, Wood, sag }

const highest_fork = 560

// No hold of a branch sinks below this, so there's always room for the sloth to hang.
const ground_clearance = 30

// Holds are a whole number of the picture's columns apart, so that equal gaps look equal.
const spacings = [24, 24, 32, 32, 40]

// One digit numbers a hold.
const max_holds = 9

// Softer branches are shorter, or they'd sag through the ones below.
table BranchKind | wood: Wood | longest: Int {
  bough          | :stiff     | 296
  branch         | :springy   | 272
  shoot          | :whippy    | 232
}

// This has room for all four claws, however its holds are spaced.
const shortest = 160

// The branches are lettered from the top down, and the roots are r and s.
pub fn grow(edit rng: Rng) -> Tree {
  var branches = grow_side(edit rng, -1) + grow_side(edit rng, 1)
  branches.sort_by(branch => -branch[0].y)

  var holds = List<Hold>()
  for at, branch in branches {
    holds += branch.map(hold => Hold { ..hold, branch: 'a' + u8(at) })
  }

  Tree { holds: holds + grow_root(edit rng, 'r', -1) + grow_root(edit rng, 's', 1) }
}

// `side` is -1 for the left and 1 for the right. Each branch is about as far above the last as it
// can lower the sloth, so some gaps can just be crossed and some just can't.
fn grow_side(edit rng: Rng, side: Int) -> List<List<Hold>> {
  var branches = List<List<Hold>>(), fork = 0
  loop {
    shape = grow_branch(edit rng, side)
    tip = shape[shape.size - 1]
    droop = sag(tip, tip, weight)
    fork = max(fork + rng.between(75, 105) + droop / 2, droop + ground_clearance)
    if fork > highest_fork { return branches }
    branches.push(shape.map(hold => Hold { ..hold, y: fork + hold.y }))
  }
}

// A branch that forks at height 0, and has no letter yet.
fn grow_branch(edit rng: Rng, side: Int) -> List<Hold> {
  kind = BranchKind.all[rng.below(BranchKind.all.size)]
  length = rng.between(shortest, kind.longest)
  slope_percent = rng.between(0, 12)

  var holds = List<Hold>(), out = 0
  for number in 1..=max_holds {
    out += spacings[rng.below(spacings.size)]
    if out > length { break }
    y = out * slope_percent / 100
    holds.push(Hold { branch: '?', number: u8(number), x: side * out, y, wood: kind.wood })
  }

  holds
}

fn grow_root(edit rng: Rng, letter: u8, side: Int) -> List<Hold> {
  first = 8 * rng.between(5, 16)
  List.filled_by(3, at => {
    Hold { branch: letter, number: u8(at + 1), x: side * (first + 48 * at), y: 0, wood: :root }
  })
}
