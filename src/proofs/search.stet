// Why the search's answer is right.
part of search

// Each visit is the start, or is one allowed move on from an earlier visit.
spec fn are_linked(tree: Tree, start: Stance, visits: [Visit]) -> Bool {
  every at, visit in visits {
    match visit.came_by {
      none => visit.stance == start and visit.spent == 0
      some((earlier, move)) => 0 <= earlier < at and follows(tree, visits[earlier], move, visit)
    }
  }
}

spec fn follows(tree: Tree, from: Visit, move: Move, to: Visit) -> Bool {
  is_open(tree, from.stance, move)
    and to.stance == moves.after(from.stance, move)
    and to.spent == from.spent + moves.effort(from.stance, move)
}

spec fn route_to(visits: [Visit], at: Int) -> [Move] {
  decreases max(at, 0)

  (earlier, move) = visits.get(at)?.came_by else return []
  if 0 <= earlier < at { route_to(visits, earlier) + [move] } else { [] }
}

proof fn links_make_a_route(tree: Tree, start: Stance, visits: [Visit], at: Int) {
  require are_linked(tree, start, visits), 0 <= at < visits.size
  decreases at
  claim is_route(tree, start, route_to(visits, at))
  claim end_of(start, route_to(visits, at)) == visits[at].stance
  claim effort_of(start, route_to(visits, at)) == visits[at].spent

  if visits[at].came_by is some((earlier, move)) {
    links_make_a_route(tree, start, visits, earlier)
    descent.one_more_move(tree, start, route_to(visits, earlier), move)
  }
}
