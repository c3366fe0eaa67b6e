// How routes join up, and why best moves lead to the ground.
part of descent

pub proof fn one_more_move(tree: Tree, start: Stance, route: [Move], move: Move) {
  claim end_of(start, route + [move]) == moves.after(end_of(start, route), move)
  claim effort_of(start, route + [move])
    == effort_of(start, route) + moves.effort(end_of(start, route), move)
  claim is_route(tree, start, route + [move])
    == (is_route(tree, start, route) and is_open(tree, end_of(start, route), move))
}

pub proof fn easiest_begins_best(tree: Tree, start: Stance, route: [Move]) {
  require is_easiest(tree, start, route), not touches_ground(start)
  claim route.size > 0 and is_best(tree, start, route[0])

  prove route.size > 0

  rest = Route { moves: route[1..] }
  prove route == [route[0]] + rest.moves
  prove is_easiest(tree, start, [route[0]] + rest.moves)
}

pub proof fn one_move_before(tree: Tree, start: Stance, move: Move, route: [Move]) {
  decreases route.size

  spec next = moves.after(start, move)
  claim end_of(start, [move] + route) == end_of(next, route)
  claim effort_of(start, [move] + route) == moves.effort(start, move) + effort_of(next, route)
  claim is_route(tree, start, [move] + route)
    == (is_open(tree, start, move) and is_route(tree, next, route))

  if route.last() is some(last) {
    earlier = route[..route.size - 1]
    prove route == earlier + [last] and [move] + route == ([move] + earlier) + [last]
    one_move_before(tree, start, move, earlier)
    one_more_move(tree, start, [move] + earlier, last)
    one_more_move(tree, next, earlier, last)
  }
}

pub proof fn no_move_leaves_a_dead_end(tree: Tree, start: Stance, move: Move) {
  require is_open(tree, start, move)
  claim if has_way_down(tree, moves.after(start, move)) { has_way_down(tree, start) }

  prove every route: Route {
    if leads_down(tree, moves.after(start, move), route.moves) { has_way_down(tree, start) }
  } by {
    one_move_before(tree, start, move, route.moves)
  }
}

// A best move is allowed, and leaves a way down that takes that much less effort.
proof fn best_move_gains(tree: Tree, start: Stance, move: Move, way: Route) {
  require is_best(tree, start, move), leads_down(tree, start, way.moves)

  spec next = moves.after(start, move)
  claim is_open(tree, start, move)
  claim is_down_within(tree, next, effort_of(start, way.moves) - moves.effort(start, move))

  prove every rest: Route {
    if is_easiest(tree, start, [move] + rest.moves) {
      is_open(tree, start, move)
        and is_down_within(tree, next, effort_of(start, way.moves) - moves.effort(start, move))
    }
  } by {
    one_move_before(tree, start, move, rest.moves)
  }
}

spec fn is_down_within(tree: Tree, start: Stance, effort: Int) -> Bool {
  any route: Route {
    leads_down(tree, start, route.moves) and effort_of(start, route.moves) <= effort
  }
}

// Best moves, one after another, are never refused and never meet a dead end. Nor can they go on
// for ever, since each costs something and together they cost no more than any way down.
pub proof fn best_moves_get_down(tree: Tree, start: Stance, way: [Move], followed: [Move]) {
  require leads_down(tree, start, way)
  require every at, move in followed { is_best(tree, end_of(start, followed[..at]), move) }
  decreases followed.size

  spec (end, left) = (end_of(start, followed), effort_of(start, way) - effort_of(start, followed))
  claim is_route(tree, start, followed) and is_down_within(tree, end, left)
  claim has_way_down(tree, end)
  claim followed.size <= effort_of(start, followed) <= effort_of(start, way)

  if followed.last() is some(last) {
    earlier = followed[..followed.size - 1]
    before = end_of(start, earlier)
    best_moves_get_down(tree, start, way, earlier)
    prove every route: Route {
      if leads_down(tree, before, route.moves)
          and effort_of(before, route.moves) <= effort_of(start, way) - effort_of(start, earlier) {
        is_open(tree, before, last) and is_down_within(tree, end, left)
      }
    } by {
      best_move_gains(tree, before, last, route)
    }
  }
}
