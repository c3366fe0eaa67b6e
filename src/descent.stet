// What a way down is, and the check that a list of moves is one.
part proofs/descent

import ./moves { Move, is_open, touches_ground }
import ./pose { Stance }
import ./tree { Tree }

// Where these moves leave the sloth.
pub spec fn end_of(start: Stance, route: [Move]) -> Stance {
  last = route.last() else return start
  moves.after(end_of(start, route[..route.size - 1]), last)
}

// A player could make each of these moves in turn.
pub spec fn is_route(tree: Tree, start: Stance, route: [Move]) -> Bool {
  every at, move in route { is_open(tree, end_of(start, route[..at]), move) }
}

pub spec fn leads_down(tree: Tree, start: Stance, route: [Move]) -> Bool {
  is_route(tree, start, route) and touches_ground(end_of(start, route))
}

pub spec fn effort_of(start: Stance, route: [Move]) -> Int {
  claim result >= route.size

  last = route.last() else return 0
  earlier = route[..route.size - 1]
  effort_of(start, earlier) + moves.effort(end_of(start, earlier), last)
}

// Any list of moves at all, however long.
pub spec data Route { moves: [Move] }

pub spec fn has_way_down(tree: Tree, start: Stance) -> Bool {
  opaque

  any route: Route { leads_down(tree, start, route.moves) }
}

// It leads down, and nothing else does for less effort.
pub spec fn is_easiest(tree: Tree, start: Stance, route: [Move]) -> Bool {
  opaque

  leads_down(tree, start, route) and every other: Route {
    if leads_down(tree, start, other.moves) {
      effort_of(start, route) <= effort_of(start, other.moves)
    }
  }
}

// The first move of an easiest way down.
pub spec fn is_best(tree: Tree, start: Stance, move: Move) -> Bool {
  opaque

  any rest: Route { is_easiest(tree, start, [move] + rest.moves) }
}

// Plays the descent by the rules that the player has to follow. Each move has to be to a hold of
// this tree, none may be refused, and the last has to leave a claw on the ground.
pub fn is_descent(tree: Tree, start: Stance, descent: [Move]) -> Bool {
  claim result == leads_down(tree, start, descent)

  var stance = start
  for at, move in descent {
    invariant stance == end_of(start, descent[..at])

    if not tree.holds.has(move.hold) or moves.refusal(stance, move) is not none { return false }
    stance = moves.after(stance, move)
  }

  moves.is_down(stance)
}
