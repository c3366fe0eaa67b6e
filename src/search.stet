// Finds the way down that takes the least effort, by Dijkstra's algorithm over stances.
part proofs/search

import ./descent { Route, effort_of, end_of, has_way_down, is_easiest, is_route, leads_down }
import ./moves { Move, has_four_holds, is_allowed, is_on, is_open, touches_ground }
import ./pose { Limb, Pose, Stance, Swap, are_swapped, has_four_names, twin }
import ./tree { Hold, Tree, is_well_named }

// A way to get to a stance: an earlier visit, and the move from there.
type Visit { stance: Stance, spent: Int, came_by: (Int, Move)? }

// The least effort that has been found to reach each key.
type Least = Map<(Int, Int), Int>

// Left and right are alike, so stances that only differ by swapping them share a key. That leaves a
// quarter as many to search.
fn key(stance: Stance) -> (Int, Int) {
  (pair_key(stance[0], stance[1]), pair_key(stance[2], stance[3]))
}

fn pair_key(left: Hold, right: Hold) -> Int {
  (a, b) = (Int(left.branch) * 256 + left.number, Int(right.branch) * 256 + right.number)
  min(a, b) * 65_536 + max(a, b)
}

// Returns none if there's no way down from `start`.
pub fn easiest_descent(tree: Tree, start: Stance) -> List<Move>? {
  proved require is_well_named(tree) and is_on(tree, start) and has_four_holds(start)
  claim if result is some(found) { leads_down(tree, start, found) }
  claim if result is some(found) { is_easiest(tree, start, found) }
  claim (result is not none) == has_way_down(tree, start)

  var visits: List<Visit> = [Visit { stance: start, spent: 0, came_by: none }]
  var least = Map.of_pairs([(key(start), 0)])
  var waiting = Heap<(Int, Int)>()
  waiting.push((0, 0), (a, b) => a < b)

  while waiting.pop((a, b) => a < b) is some((spent, at)) {
    invariant are_linked(tree, start, visits)
    invariant is_queue_of(visits, waiting.items())
    invariant is_heap(waiting.items(), (a, b) => a < b)
    invariant records_least(least, visits) and is_reached_by(least, start, 0)
    invariant every i, visit in visits {
      waiting.items().has((visit.spent, i)) or is_settled(tree, least, visit)
    }

    stance = visits[at].stance
    if least.get(key(stance)) != spent { continue }
    if moves.is_down(stance) {
      prove every visit in visits { visit.spent >= spent or is_settled(tree, least, visit) }
      proof first_down_is_easiest(tree, start, visits, least, at)
      return moves_to(visits, at)
    }

    nearby = moves.candidates(tree, stance)
    for tried, move in nearby {
      invariant are_linked(tree, start, visits)
      invariant at < visits.size and visits[at].stance == stance and visits[at].spent == spent
      invariant is_queue_of(visits, waiting.items())
      invariant is_heap(waiting.items(), (a, b) => a < b)
      invariant records_least(least, visits) and is_reached_by(least, start, 0)
      invariant every i, visit in visits {
        i == at or waiting.items().has((visit.spent, i)) or is_settled(tree, least, visit)
      }

      invariant every earlier in nearby[..tried] { is_tried(tree, least, stance, spent, earlier) }

      next = moves.after(stance, move)
      known = least.get(key(next))

      // Half the moves lead back to a stance that's done, and needn't be judged.
      if is_at_most(known, spent) or moves.refusal(stance, move) is not none { continue }
      total = spent + moves.effort(stance, move)
      if is_at_most(known, total) { continue }
      spec before = least
      least[key(next)] = total
      proof progress_is_kept(tree, before, least)
      waiting.push((total, visits.size), (a, b) => a < b)
      visits.push(Visit { stance: next, spent: total, came_by: (at, move) })
    }

    prove is_settled(tree, least, visits[at])
  }

  proof all_settled_is_a_dead_end(tree, start, visits, least)
  none
}

fn is_at_most(known: Int?, limit: Int) -> Bool { known is some(effort) and effort <= limit }

fn moves_to(visits: [Visit], last: Int) -> List<Move> {
  proved require every at, visit in visits {
    if visit.came_by is some((earlier, _)) { 0 <= earlier < at }
  }

  claim result == route_to(visits, last)

  var path = List<Move>(), at = last
  while visits[at].came_by is some((earlier, move)) {
    invariant route_to(visits, last) == route_to(visits, at) + path.reversed()

    path.push(move)
    at = earlier
  }

  path.reversed()
}
