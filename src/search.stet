// Finds the way down that takes the least effort, by Dijkstra's algorithm over stances.
part proofs/search

import ./descent { effort_of, end_of, is_route, leads_down }
import ./moves { Move, is_open }
import ./pose { Stance }
import ./tree { Hold, Tree }

// A way to get to a stance: an earlier visit, and the move from there.
type Visit { stance: Stance, spent: Int, came_by: (Int, Move)? }

// Left and right are alike, so stances that only differ by swapping them share a key. That leaves a
// quarter as many to search.
fn key(stance: Stance) -> (Int, Int) {
  (pair_key(stance[0], stance[1]), pair_key(stance[2], stance[3]))
}

fn pair_key(left: Hold, right: Hold) -> Int {
  (a, b) = (Int(left.branch) * 256 + left.number, Int(right.branch) * 256 + right.number)
  min(a, b) * 65_536 + max(a, b)
}

// Returns none if there's no way down from `start`.
pub fn easiest_descent(tree: Tree, start: Stance) -> List<Move>? {
  claim if result is some(found) { leads_down(tree, start, found) }

  var visits: List<Visit> = [Visit { stance: start, spent: 0, came_by: none }]
  var least = Map.of_pairs([(key(start), 0)])
  var waiting = Heap<(Int, Int)>()
  waiting.push((0, 0), (a, b) => a < b)

  while waiting.pop((a, b) => a < b) is some((spent, at)) {
    invariant are_linked(tree, start, visits)
    invariant every entry in waiting.items() {
      0 <= entry.1 < visits.size and visits[entry.1].spent == entry.0
    }

    stance = visits[at].stance
    if least.get(key(stance)) != spent { continue }
    if moves.is_down(stance) {
      proof links_make_a_route(tree, start, visits, at)
      return moves_to(visits, at)
    }

    for move in moves.candidates(tree, stance) {
      invariant are_linked(tree, start, visits)
      invariant at < visits.size and visits[at].stance == stance and visits[at].spent == spent
      invariant every entry in waiting.items() {
        0 <= entry.1 < visits.size and visits[entry.1].spent == entry.0
      }

      next = moves.after(stance, move)
      known = least.get(key(next)) else Int.max_value()

      // Half the moves lead back to a stance that's done, and needn't be judged.
      if known <= spent or moves.refusal(stance, move) is not none { continue }
      total = spent + moves.effort(stance, move)
      if known <= total { continue }
      least[key(next)] = total
      waiting.push((total, visits.size), (a, b) => a < b)
      visits.push(Visit { stance: next, spent: total, came_by: (at, move) })
    }
  }

  none
}

fn moves_to(visits: [Visit], last: Int) -> List<Move> {
  proved require every at, visit in visits {
    if visit.came_by is some((earlier, _)) { 0 <= earlier < at }
  }

  claim result == route_to(visits, last)

  var path = List<Move>(), at = last
  while visits[at].came_by is some((earlier, move)) {
    invariant route_to(visits, last) == route_to(visits, at) + path.reversed()

    path.push(move)
    at = earlier
  }

  path.reversed()
}
