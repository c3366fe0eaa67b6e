// Finds the way down that takes the least effort, by Dijkstra's algorithm over stances.
import ./moves { Move }
import ./pose { Stance }
import ./tree { Hold, Tree }

// A way to get to a stance: an earlier visit, and the move from there.
type Visit { stance: Stance, came_by: (Int, Move)? }

// Left and right are alike, so stances that only differ by swapping them share a key. That leaves a
// quarter as many to search.
fn key(stance: Stance) -> (Int, Int) {
  (pair_key(stance[0], stance[1]), pair_key(stance[2], stance[3]))
}

fn pair_key(left: Hold, right: Hold) -> Int {
  (a, b) = (Int(left.branch) * 256 + left.number, Int(right.branch) * 256 + right.number)
  min(a, b) * 65_536 + max(a, b)
}

// Returns none if there's no way down from `start`.
pub fn easiest_descent(tree: Tree, start: Stance) -> List<Move>? {
  var visits: List<Visit> = [Visit { stance: start, came_by: none }]
  var least = Map.of_pairs([(key(start), 0)])
  var waiting = Heap<(Int, Int)>()
  waiting.push((0, 0), (a, b) => a < b)

  while waiting.pop((a, b) => a < b) is some((spent, at)) {
    stance = visits[at].stance
    if least.get(key(stance)) != spent { continue }
    if moves.is_down(stance) { return moves_to(visits, at) }

    for move in moves.candidates(tree, stance) {
      next = moves.after(stance, move)
      known = least.get(key(next)) else Int.max_value()

      // Half the moves lead back to a stance that's done, and needn't be judged.
      if known <= spent or moves.refusal(stance, move) is not none { continue }
      total = spent + moves.effort(stance, move)
      if known <= total { continue }
      least[key(next)] = total
      waiting.push((total, visits.size), (a, b) => a < b)
      visits.push(Visit { stance: next, came_by: (at, move) })
    }
  }

  none
}

fn moves_to(visits: [Visit], last: Int) -> List<Move> {
  var path = List<Move>(), at = last
  while visits[at].came_by is some((earlier, move)) {
    path.push(move)
    at = earlier
  }

  path.reversed()
}
