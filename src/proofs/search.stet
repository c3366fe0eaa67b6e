// Why the search's answer is right.
part of search

// Each visit is the start, or is one allowed move on from an earlier visit.
spec fn are_linked(tree: Tree, start: Stance, visits: [Visit]) -> Bool {
  every at, visit in visits {
    match visit.came_by {
      none => visit.stance == start and visit.spent == 0
      some((earlier, move)) => 0 <= earlier < at and follows(tree, visits[earlier], move, visit)
    }
  }
}

spec fn follows(tree: Tree, from: Visit, move: Move, to: Visit) -> Bool {
  is_open(tree, from.stance, move)
    and to.stance == moves.after(from.stance, move)
    and to.spent == from.spent + moves.effort(from.stance, move)
}

spec fn route_to(visits: [Visit], at: Int) -> [Move] {
  decreases max(at, 0)

  (earlier, move) = visits.get(at)?.came_by else return []
  if 0 <= earlier < at { route_to(visits, earlier) + [move] } else { [] }
}

proof fn links_make_a_route(tree: Tree, start: Stance, visits: [Visit], at: Int) {
  require are_linked(tree, start, visits), 0 <= at < visits.size
  decreases at
  claim is_route(tree, start, route_to(visits, at))
  claim end_of(start, route_to(visits, at)) == visits[at].stance
  claim effort_of(start, route_to(visits, at)) == visits[at].spent

  if visits[at].came_by is some((earlier, move)) {
    links_make_a_route(tree, start, visits, earlier)
  }
}

spec fn is_queue_of(visits: [Visit], entries: [(Int, Int)]) -> Bool {
  every entry in entries {
    0 <= entry.1 < visits.size and visits[entry.1].spent == entry.0
  }
}

spec fn is_reached_by(least: Least, stance: Stance, effort: Int) -> Bool {
  least.get(key(stance)) is some(known) and known <= effort
}

// `least` has the effort of the cheapest visit to each key.
spec fn records_least(least: Least, visits: [Visit]) -> Bool {
  (every visit in visits { is_reached_by(least, visit.stance, visit.spent) })
    and every known, effort in least {
      any visit in visits { key(visit.stance) == known and visit.spent == effort }
    }
}

spec fn is_tried(tree: Tree, least: Least, stance: Stance, spent: Int, move: Move) -> Bool {
  not is_open(tree, stance, move)
    or is_reached_by(least, moves.after(stance, move), spent + moves.effort(stance, move))
}

// The search is done with this visit. Either a cheaper one has replaced it, or it isn't down and
// every move from it has been tried.
spec fn is_settled(tree: Tree, least: Least, visit: Visit) -> Bool {
  opaque

  is_reached_by(least, visit.stance, visit.spent - 1)
    or (not touches_ground(visit.stance)
      and every move: Move { is_tried(tree, least, visit.stance, visit.spent, move) })
}

proof fn progress_is_kept(tree: Tree, before: Least, after: Least) {
  require every known, effort in before { after.get(known) is some(now) and now <= effort }
  claim every visit: Visit {
    if is_settled(tree, before, visit) { is_settled(tree, after, visit) }
  }
}

proof fn routes_keep_four_holds(tree: Tree, start: Stance, route: [Move]) {
  require is_on(tree, start), has_four_holds(start), is_route(tree, start, route)
  decreases route.size
  claim is_on(tree, end_of(start, route)) and has_four_holds(end_of(start, route))

  if route.last() is some(last) {
    earlier = route[..route.size - 1]
    routes_keep_four_holds(tree, start, earlier)
  }
}

spec fn swap_between(a: Stance, b: Stance) -> Swap {
  Swap { hands: a[0] != b[0], feet: a[2] != b[2] }
}

proof fn one_key_is_a_swap(tree: Tree, a: Stance, b: Stance) {
  require is_well_named(tree), is_on(tree, a), is_on(tree, b), key(a) == key(b)
  claim are_swapped(a, b, swap_between(a, b))
}

proof fn four_holds_have_four_names(tree: Tree, stance: Stance) {
  require is_well_named(tree), is_on(tree, stance), has_four_holds(stance)
  claim has_four_names(stance)
}

proof fn reaches_alike(a: Stance, b: Stance, lifted: Limb?, swap: Swap) {
  require has_four_names(a), are_swapped(a, b, swap)

  spec (one, other) = (Pose(a, lifted), Pose(b, pose.lifted_twin(lifted, swap)))
  claim every move: Move {
    moves.reaches(one, move.limb, move.hold)
      == moves.reaches(other, twin(move.limb, swap), move.hold)
  }

  claim moves.is_comfortable(one) == moves.is_comfortable(other)

  pose.hangs_alike(a, b, lifted, swap)
  prove every limb: Limb {
    moves.reaches(one, limb, a[Int(limb)])
      == moves.reaches(other, twin(limb, swap), b[Int(twin(limb, swap))])
  }
}

// A swapped sloth can make the same move with the twin limb, for the same effort.
proof fn moves_alike(tree: Tree, a: Stance, b: Stance, swap: Swap, move: Move) {
  require is_well_named(tree), is_on(tree, a), has_four_holds(a), are_swapped(a, b, swap)
  require is_open(tree, a, move)

  spec same = Move { ..move, limb: twin(move.limb, swap) }
  claim is_open(tree, b, same)
  claim moves.effort(b, same) == moves.effort(a, move)
  claim key(moves.after(b, same)) == key(moves.after(a, move))

  (next_a, next_b) = (moves.after(a, move), moves.after(b, same))
  four_holds_have_four_names(tree, next_a)
  reaches_alike(a, b, move.limb, swap)
  reaches_alike(next_a, next_b, none, swap)
  pose.hangs_alike(a, b, none, swap)
  pose.hangs_alike(a, b, move.limb, swap)
  pose.hangs_alike(next_a, next_b, none, swap)
}

// If every visit that's as cheap as a route is settled, the search has been where that route ends,
// and it isn't the ground.
proof fn settled_visits_cover(
  tree: Tree,
  start: Stance,
  visits: [Visit],
  least: Least,
  route: [Move],
) {
  require is_well_named(tree), is_on(tree, start), has_four_holds(start)
  require are_linked(tree, start, visits),
    records_least(least, visits),
    is_reached_by(least, start, 0)
  require is_route(tree, start, route)
  require every visit in visits {
    visit.spent > effort_of(start, route) or is_settled(tree, least, visit)
  }

  decreases route.size

  spec (end, spent) = (end_of(start, route), effort_of(start, route))
  claim not touches_ground(end)
  claim every move: Move { is_tried(tree, least, end, spent, move) }

  if route.last() is some(last) {
    earlier = route[..route.size - 1]
    settled_visits_cover(tree, start, visits, least, earlier)

    // The search reached the stance before the last move, so it tried that move too.
    prove is_tried(tree, least, end_of(start, earlier), effort_of(start, earlier), last)
  }

  prove is_reached_by(least, end, spent)
  at = visits.find_where(
    visit => key(visit.stance) == key(end) and least.get(key(end)) == visit.spent
  ) else never
  visit = visits[at]
  links_make_a_route(tree, start, visits, at)
  routes_keep_four_holds(tree, start, route_to(visits, at))
  one_key_is_a_swap(tree, end, visit.stance)
  swap = swap_between(end, visit.stance)
  prove is_settled(tree, least, visit) and visit.spent <= spent
  prove not touches_ground(visit.stance)
  prove every move: Move {
    if is_open(tree, end, move) { is_tried(tree, least, end, spent, move) }
  } by {
    moves_alike(tree, end, visit.stance, swap, move)
    prove is_tried(tree, least, visit.stance, visit.spent, Move {
      ..move,
      limb: twin(move.limb, swap),
    })
  }
}

proof fn first_down_is_easiest(tree: Tree, start: Stance, visits: [Visit], least: Least, at: Int) {
  require is_well_named(tree), is_on(tree, start), has_four_holds(start)
  require are_linked(tree, start, visits),
    records_least(least, visits),
    is_reached_by(least, start, 0)
  require 0 <= at < visits.size, touches_ground(visits[at].stance)
  require every visit in visits {
    visit.spent >= visits[at].spent or is_settled(tree, least, visit)
  }

  claim leads_down(tree, start, route_to(visits, at))
  claim is_easiest(tree, start, route_to(visits, at)) and has_way_down(tree, start)

  links_make_a_route(tree, start, visits, at)
  prove every other: Route {
    if is_route(tree, start, other.moves) and effort_of(start, other.moves) < visits[at].spent {
      not touches_ground(end_of(start, other.moves))
    }
  } by {
    settled_visits_cover(tree, start, visits, least, other.moves)
  }
}

proof fn all_settled_is_a_dead_end(tree: Tree, start: Stance, visits: [Visit], least: Least) {
  require is_well_named(tree), is_on(tree, start), has_four_holds(start)
  require are_linked(tree, start, visits),
    records_least(least, visits),
    is_reached_by(least, start, 0)
  require every visit in visits { is_settled(tree, least, visit) }
  claim not has_way_down(tree, start)

  prove every route: Route {
    if is_route(tree, start, route.moves) { not touches_ground(end_of(start, route.moves)) }
  } by {
    settled_visits_cover(tree, start, visits, least, route.moves)
  }
}
