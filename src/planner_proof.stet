// Why the search finds a way whenever there is one, and the easiest.
//
// When it gives up, each leg from a point that it has reached leads to another that it has reached,
// or to one that's no better. So no way leaves those points, and none of them is her goal.
// With a deadline, a way may also leave them by being too late, and then it stays too late.
// With change minutes, each point has a margin, and only the legs that leave it count.
// When it finds a way, the same goes for any with a lower sum, which counts as one more deadline.
part of planner

// What a way has to do. Its sum has to be under `under`, if there is one.
spec data Aim { goal: Spot, deadline: Int?, change_minutes: Size, under: Int? }

// If the leg boards a bus, she's at its stop this many minutes early.
spec fn has_margin(leg: Leg, margin: Size) -> Bool {
  leg.move is not :board(_, _) or leg.from.time + margin <= leg.to.time
}

// What a bus needs if it comes after these legs.
spec fn margin_of(legs: [Leg], change_minutes: Size) -> Size {
  if gets_off(legs) { change_minutes } else { 0 }
}

// Every move that can be made from `other` can be made from `one`, and ends no later. On a bus
// that's so of any earlier bus on the same route.
spec fn is_no_worse(day: Day, one: Point, other: Point) -> Bool {
  match (one.place, other.place) {
    (:on_foot(spot), :on_foot(same)) =>
      spot == same and one.time <= other.time and one.walked <= other.walked
    (:aboard(bus, next), :aboard(later, same)) => bus.route == later.route
      and next == same
      and bus.start + day.lateness(bus) <= later.start + day.lateness(later)
    else => false
  }
}

spec fn is_reached(day: Day, nodes: [Node], point: Point, margin: Size, effort: Int) -> Bool {
  any node in nodes {
    is_no_worse(day, node.leg.to, point) and node.margin <= margin and node.effort <= effort
  }
}

// The leg's end has been reached, as well as it would be from this margin and effort.
spec fn is_followed(
  day: Day,
  nodes: [Node],
  leg: Leg,
  margin: Size,
  effort: Int,
  change_minutes: Size,
) -> Bool {
  next_margin = margin_after(leg.move, margin, change_minutes)
  is_reached(day, nodes, leg.to, next_margin, effort + effort_of(leg.move))
}

// It's past the deadline, or will be wherever she gets off.
spec fn is_too_late(day: Day, deadline: Int?, point: Point) -> Bool {
  last = deadline else return false
  :aboard(bus, next) = point.place else return point.time > last
  route = day.town.network.routes.get(bus.route) else return false
  every call in next..route.calls.size {
    bus.start + route.calls[call].offset + day.lateness(bus) > last
  }
}

// From here she'd miss the deadline, or the sum would be too great.
spec fn is_ruled_out(day: Day, aim: Aim, point: Point, effort: Int) -> Bool {
  is_too_late(day, aim.deadline, point)
    or (aim.under is some(sum) and is_too_late(day, sum - effort - 1, point))
}

proof fn stays_ruled_out(day: Day, aim: Aim, leg: Leg, effort: Int) {
  require is_possible(day, leg), is_ruled_out(day, aim, leg.from, effort)
  claim is_ruled_out(day, aim, leg.to, effort + effort_of(leg.move))
}

// The search has tried all that can be done from this point, which isn't the goal, or else it's
// ruled out.
spec fn is_explored(
  day: Day,
  nodes: [Node],
  aim: Aim,
  point: Point,
  margin: Size,
  effort: Int,
) -> Bool {
  if is_ruled_out(day, aim, point, effort) { return true }
  point.place != :on_foot(aim.goal) and every leg: Leg {
    if leg.from == point and is_possible(day, leg) and has_margin(leg, margin) {
      is_followed(day, nodes, leg, margin, effort, aim.change_minutes)
    }
  }
}

spec fn is_waiting(leads: [Lead], node: Size?) -> Bool {
  any lead in leads { lead.node == node }
}

// The start, and the end of each node, has been explored or has a lead.
spec fn leaves_nothing_out(day: Day, start: Point, aim: Aim, nodes: [Node], leads: [Lead]) -> Bool {
  (is_waiting(leads, none) or is_explored(day, nodes, aim, start, 0, 0))
    and every index, node in nodes {
      is_waiting(leads, index)
        or is_explored(day, nodes, aim, node.leg.to, node.margin, node.effort)
    }
}

// Each lead has the sum of its node, or else of the start.
spec fn are_true_leads(start: Point, nodes: [Node], leads: [Lead]) -> Bool {
  every lead in leads {
    match lead.node {
      some(index) =>
        index < nodes.size and lead.sum == nodes[index].leg.to.time + nodes[index].effort
      none => lead.sum == start.time
    }
  }
}

// A cost is only known for a place that has been reached at that cost.
spec fn are_reached(day: Day, nodes: [Node], costs: Map<Whereabouts, List<Cost>>) -> Bool {
  every place, known in costs {
    every cost in known {
      is_reached(
        day,
        nodes,
        Point { place, time: cost.time, walked: cost.walked },
        cost.margin,
        cost.effort,
      )
    }
  }
}

// The moves include each that's possible and leaves the margin, or else an earlier bus on the same
// route.
spec fn are_enough(day: Day, point: Point, margin: Size, moves: [Move]) -> Bool {
  every leg: Leg {
    if leg.from == point and is_possible(day, leg) and has_margin(leg, margin) {
      covers(day, moves, leg, margin)
    }
  }
}

// No move boards a bus before this time.
spec fn are_in_time(day: Day, moves: [Move], time: Int) -> Bool {
  every move in moves {
    if move is :board(bus, call) {
      is_in_time(day, bus, Pickup { route: bus.route, call }, time)
    }
  }
}

spec fn covers(day: Day, moves: [Move], leg: Leg, margin: Size) -> Bool {
  if leg.move is :board(_, _) {
    any move in moves { is_stand_in(day, move, leg, margin) }
  } else {
    moves.has(leg.move)
  }
}

spec fn is_stand_in(day: Day, move: Move, leg: Leg, margin: Size) -> Bool {
  (move, leg.move) is (:board(first, on), :board(bus, call))
    and on == call
    and is_in_time(day, first, Pickup { route: bus.route, call }, leg.from.time + margin)
    and first.start + day.lateness(first) <= bus.start + day.lateness(bus)
}

// Trying those moves reaches the end of any leg.
proof fn is_covered(
  day: Day,
  nodes: [Node],
  moves: [Move],
  leg: Leg,
  margin: Size,
  effort: Int,
  change_minutes: Size,
) {
  require is_possible(day, leg), covers(day, moves, leg, margin)
  require every tried: Leg {
    if tried.from == leg.from and is_possible(day, tried) and moves.has(tried.move) {
      is_followed(day, nodes, tried, margin, effort, change_minutes)
    }
  }

  claim is_followed(day, nodes, leg, margin, effort, change_minutes)

  earlier = moves.first_where(move => is_stand_in(day, move, leg, margin))
  some(:board(first, call)) = earlier else return
  time = first.start + day.route(first).calls[call].offset + day.lateness(first)
  better = Leg {
    from: leg.from,
    move: :board(first, call),
    to: Point { place: :aboard(first, call + 1), time },
  }

  prove is_possible(day, better) and is_followed(day, nodes, better, margin, effort, change_minutes)
}

spec fn lists_pickups(day: Day, pickups: Map<Spot, List<Pickup>>, routes: Int, calls: Int) -> Bool {
  every index, route in day.town.network.routes {
    every call in 0..route.calls.size - 1 {
      if index < routes or (index == routes and call < calls) {
        pickups.get(route.calls[call].stop.spot) is some(here)
          and here.has(Pickup { route: index, call })
      }
    }
  }
}

// A leg from a point that's no better than an explored one ends at a point that has been reached.
proof fn stays_inside(
  day: Day,
  nodes: [Node],
  aim: Aim,
  point: Point,
  margin: Size,
  effort: Int,
  leg: Leg,
) {
  require is_explored(day, nodes, aim, point, margin, effort),
    is_no_worse(day, point, leg.from),
    is_possible(day, leg),
    has_margin(leg, margin)

  claim is_followed(day, nodes, leg, margin, effort, aim.change_minutes)
    or is_ruled_out(day, aim, leg.to, effort + effort_of(leg.move))

  if is_ruled_out(day, aim, leg.from, effort) {
    stays_ruled_out(day, aim, leg, effort)
    return
  }

  to = match (point.place, leg.move, leg.to.place) {
    (_, :walk(_), _) => Point {
      place: leg.to.place,
      time: point.time + 1,
      walked: point.walked + 1,
    }
    (:aboard(bus, _), :get_off(call), _) => Point {
      place: leg.to.place,
      time: bus.start + day.route(bus).calls[call].offset + day.lateness(bus),
    }
    else => leg.to
  }

  better = Leg { from: point, move: leg.move, to }
  prove is_possible(day, better) and has_margin(better, margin) and is_no_worse(day, to, leg.to)
  prove is_followed(day, nodes, better, margin, effort, aim.change_minutes)
}

proof fn no_way_out(
  day: Day,
  start: Point,
  aim: Aim,
  nodes: [Node],
  later: Point,
  legs: [Leg],
  end: Point,
) {
  require leaves_nothing_out(day, start, aim, nodes, []),
    is_no_worse(day, start, later),
    is_way(day, later, legs, end),
    has_time_to_change(legs, aim.change_minutes)

  claim legs.size == 0
    or is_reached(day, nodes, end, margin_of(legs, aim.change_minutes), effort_in(legs))
    or is_ruled_out(day, aim, end, effort_in(legs))
  claim end.place != :on_foot(aim.goal) or is_ruled_out(day, aim, end, effort_in(legs))

  last = legs.last() else return
  earlier = legs[..legs.size - 1]
  margin = margin_of(earlier, aim.change_minutes)
  effort = effort_in(earlier)
  no_way_out(day, start, aim, nodes, later, earlier, last.from)
  if is_ruled_out(day, aim, last.from, effort) {
    // No leg turns the clock back, so the search needn't have followed this one.
    stays_ruled_out(day, aim, last, effort)
  } else if nodes.first_where(
    node => is_no_worse(day, node.leg.to, last.from)
      and node.margin <= margin
      and node.effort <= effort
  ) is some(node) {
    stays_inside(day, nodes, aim, node.leg.to, node.margin, node.effort, last)
  } else {
    // Otherwise the leg begins at the start, as late or later.
    stays_inside(day, nodes, aim, start, 0, 0, last)
  }
}

// A bus has yet to get to the stops that are ahead of it.
proof fn is_past(day: Day, point: Point, last: Int) {
  require point.time > last
  require if point.place is :aboard(bus, next) {
    day.town.network.routes.get(bus.route) is some(route) and any call in 0..route.calls.size {
      call <= next and point.time == bus.start + route.calls[call].offset + day.lateness(bus)
    }
  }

  claim is_too_late(day, last, point)
}

// If every lead has this sum or more, then so has every way.
proof fn none_is_easier(
  trip: Trip,
  walked: Size,
  aim: Aim,
  nodes: [Node],
  leads: [Lead],
  sum: Int,
) {
  spec day = trip.day
  spec start = point_of(trip, walked)

  require aim.goal == trip.outing.to.spot and aim.under is none,
    is_tree(day, start, nodes),
    are_true_leads(start, nodes, leads),
    leaves_nothing_out(day, start, aim, nodes, leads),
    every lead in leads { lead.sum >= sum }

  claim has_none_easier(trip, start, aim.deadline, aim.change_minutes, sum)

  easier = Aim { ..aim, under: sum }
  prove if is_waiting(leads, none) { is_ruled_out(day, easier, start, 0) } by {
    // If she starts on a bus, it gets to each stop ahead no sooner than now.
    is_past(day, start, sum - 1)
  }

  // For a way that's easier, no lead is worth following, so it's as if the search had given up.
  prove leaves_nothing_out(day, start, easier, nodes, [])
  prove every plan: Plan {
    if plan.finishes(trip, start) and has_time_to_change(plan.legs, aim.change_minutes) {
      is_ruled_out(day, easier, plan.end, effort_in(plan.legs))
    }
  } by {
    no_way_out(day, start, easier, nodes, start, plan.legs, plan.end)
  }
}

spec fn is_in_time(day: Day, bus: Bus, pickup: Pickup, time: Int) -> Bool {
  route = day.town.network.routes.get(pickup.route) else return false
  call = route.calls.get(pickup.call) else return false
  bus.route == pickup.route
    and route.starts.has(bus.start)
    and day.troubles.get(bus) is not some(:canceled | :full)
    and time <= bus.start + call.offset + day.lateness(bus)
}
