// Wanders on grown trees, and then follows the hints as a player reads them. Par and every hint are
// compared with a plain survey of all the stances that can be reached.
import error
import random
import /src/climb { Climb }
import /src/moves { Move }
import /src/pose { Limb, Stance }
import /src/puzzle { Puzzle }
import /src/selection
import /src/session

const trees = 4
const walks_per_tree = 4
const moves_per_walk = 150

// The least effort that gets down from each stance. A dead end isn't in it.
type Survey = Map<Stance, Int>

data Step { from: Int, to: Int, effort: Int }

// Tries every limb on every hold, with no queue by effort and no use of symmetry.
fn survey(puzzle: Puzzle) -> Survey {
  var stances: List<Stance> = [puzzle.start], steps = List<Step>()
  var numbers = Map.of_pairs([(puzzle.start, 0)]), from = 0
  while stances.get(from) is some(stance) {
    for limb in Limb.all {
      for hold in puzzle.tree.holds {
        move = Move { limb, hold }
        if moves.is_down(stance) or moves.refusal(stance, move) is not none { continue }
        next = moves.after(stance, move)
        to = numbers.get_or_insert(next, stances.size)
        if to == stances.size { stances.push(next) }
        steps.push(Step { from, to, effort: moves.effort(stance, move) })
      }
    }

    from += 1
  }

  var left = stances.map(stance => if moves.is_down(stance) { some(0) } else { none })
  while improve(edit left, steps) {}

  var found = Survey()
  for at, stance in stances {
    if left[at] is some(effort) { found[stance] = effort }
  }

  found
}

// Returns false if no step is a better way down than the one that's known.
fn improve(edit left: List<Int?>, steps: [Step]) -> Bool {
  var has_improved = false
  for step in reverse steps {
    total = step.effort + (left[step.to] else continue)
    if left[step.from] is some(known) and known <= total { continue }
    left[step.from] = total
    has_improved = true
  }

  has_improved
}

fn check(is_right: Bool, rule: Str) {
  if not is_right { fail error.other("not so: {rule}") }
}

// Returns true if the first hint was to go back.
fn follow_hints(edit climb: Climb, left: Survey) -> Bool {
  is_stuck = not left.has(climb.now.pose.stance)
  if is_stuck {
    advice = session.respond(edit climb, "hint").text
    var count = 0
    while not left.has(climb.now.pose.stance) {
      _ = session.respond(edit climb, "undo")
      count += 1
    }

    expected = "There's no way down from here. Undo {count.with_noun("move", "moves")}."
    check(advice == expected, expected)
  }

  total = climb.now.effort + left[climb.now.pose.stance]
  while not climb.is_down() {
    advice = session.respond(edit climb, "hint").text
    reply = session.respond(edit climb, advice.trim_prefix("Try ").trim_suffix("."))
    check(reply.text.contains(" closes on "), "\"{advice}\" can be followed")
    check(left.get(climb.now.pose.stance) == total - climb.now.effort, "\"{advice}\" is best")
    check(reply.is_last == climb.is_down(), "the game ends on the ground")
  }

  is_stuck
}

fn main() {
  var dead_ends = 0
  for seed in 0..trees {
    Console.print("tree {seed}")
    puzzle = selection.puzzle_for(u64(seed))
    left = survey(puzzle)
    check(left.get(puzzle.start) == puzzle.par(), "par is the least effort")

    var rng = random.new(seed)
    for _ in 0..walks_per_tree {
      var climb = Climb(puzzle)
      for _ in 0..moves_per_walk {
        move = rng.choice(moves.allowed(puzzle.tree, climb.now.pose.stance)) else break
        if session.respond(edit climb, move.name()).is_last { break }
      }

      if follow_hints(edit climb, left) { dead_ends += 1 }
    }
  }

  Console.print("{dead_ends} walks met a dead end")
  check(dead_ends >= trees, "the walks meet dead ends")
}
