// Finds the easiest way to finish a trip from wherever she is.
//
// This is Dijkstra's search, on the time of arrival plus the effort of getting there. A place can
// be worth reaching several times: sooner, more easily, with more of her walk to spare, or with no
// need to be early for the next bus.
import ./day { Bus, Day }
import ./plan {
  Leg, Move, Plan, Point, Whereabouts, effort_in, gets_off, has_no_way_by, has_none_easier,
  has_only_quick_ways, has_time_to_change, is_possible, is_way, leg_from, point_of,
}
import ./streets { Direction, Spot }
import ./trip { Trip }

part planner_proof

// Getting on a bus is as much effort as this many minutes of walking. So a hint doesn't add a
// change of bus just to save a few minutes.
pub const boarding_effort = 10

// The most that the change minutes may add to the sum that picks the easiest way.
const most_for_changing = 30

// `margin` is the minutes that a bus has to leave her to change, if the search adds one next.
data Cost { time: Int, effort: Int, walked: Size, margin: Size = 0 }

fn Cost.is_as_good_as(self, other: Cost) -> Bool {
  @time <= other.time
    and @effort <= other.effort
    and @walked <= other.walked
    and @margin <= other.margin
}

table effort_of(move: Move) -> Int {
  :walk(_)     => 1
  :board(_, _) => boarding_effort
  :get_off(_)  => 0
}

fn cost_at(point: Point, effort: Int, margin: Size) -> Cost {
  Cost { time: point.time, effort, walked: point.walked, margin }
}

// Once she has got off a bus, each that follows is a change.
fn margin_after(move: Move, margin: Size, change_minutes: Size) -> Size {
  if move is :get_off(_) { change_minutes } else { margin }
}

// A leg, the node of the leg before it, and the margin and effort after it. The first leg has no
// parent.
data Node { leg: Leg, parent: Size?, margin: Size, effort: Int }

fn margin_at(nodes: [Node], node: Size?) -> Size {
  if node is some(index) { nodes[index].margin } else { 0 }
}

fn effort_at(nodes: [Node], node: Size?) -> Int {
  if node is some(index) { nodes[index].effort } else { 0 }
}

// Somewhere to search on from, which is the end of a node or else the start. `sum` is its time plus
// its effort.
data Lead { sum: Int, node: Size? }

// Ties go to the lead that was found first, so the same question always gets the same answer.
fn comes_first(one: Lead, other: Lead) -> Bool {
  (one.sum, one.node else 0) < (other.sum, other.node else 0)
}

// Returns none if no way is left today, or none that arrives by the deadline. `walked` is how much
// of her longest walk she has used up. A way counts only if it gets her to the stop
// `change_minutes` early at each change that's still ahead.
pub fn search(
  trip: Trip,
  walked: Size = 0,
  deadline: Int? = none,
  change_minutes: Size = 0,
) -> Plan? {
  claim if result is some(plan) { plan.finishes(trip, point_of(trip, walked)) }
  claim if result is some(plan) and deadline is some(last) { plan.end.time <= last }
  claim if result is some(plan) { has_time_to_change(plan.legs, change_minutes) }
  claim if result is some(plan) {
    has_none_easier(trip, point_of(trip, walked), deadline, change_minutes, plan.sum())
  }

  claim if result is none {
    has_only_quick_ways(trip, point_of(trip, walked), deadline, change_minutes)
  }

  claim if result is none and change_minutes == 0 {
    has_no_way_by(trip, point_of(trip, walked), deadline)
  }

  day = trip.day
  start = point_of(trip, walked)
  spec aim = Aim { goal: trip.outing.to.spot, deadline, change_minutes, under: none }
  pickups = pickups_by_spot(day)
  var nodes = List<Node>(), costs = Map<Whereabouts, List<Cost>>(), leads = Heap<Lead>()
  leads.push(Lead { sum: start.time, node: none }, comes_first)
  while leads.pop(comes_first) is some(lead) {
    invariant is_tree(day, start, nodes) and keeps_margins(nodes, change_minutes)
    invariant are_reached(day, nodes, costs)
    invariant leaves_nothing_out(day, start, aim, nodes, leads.items())
    invariant are_true_leads(start, nodes, leads.items()) and is_heap(leads.items(), comes_first)

    point = if lead.node is some(index) { nodes[index].leg.to } else { start }
    margin = margin_at(nodes, lead.node)
    effort = effort_at(nodes, lead.node)
    if point.place is :on_foot(_) and deadline is some(last) and point.time > last { continue }
    if point.place == :on_foot(trip.outing.to.spot) {
      // Each lead that's left has as great a sum, so it can't lead to an easier way.
      prove every other in leads.items() { other.sum >= lead.sum }
      prove has_none_easier(trip, start, deadline, change_minutes, point.time + effort) by {
        none_is_easier(trip, walked, aim, nodes, leads.items() + [lead], point.time + effort)
      }

      return Plan { legs: legs_to(day, start, nodes, lead.node), end: point }
    }

    moves = moves_from(day, pickups, point, margin)
    for tried, move in moves {
      invariant are_reached(day, nodes, costs)
      invariant keeps_margins(nodes, change_minutes) and margin == margin_at(nodes, lead.node)
      invariant leaves_nothing_out(day, start, aim, nodes, leads.items() + [lead])
      invariant are_true_leads(start, nodes, leads.items()) and is_heap(leads.items(), comes_first)
      invariant effort == effort_at(nodes, lead.node)
      invariant every leg: Leg {
        if leg.from == point and is_possible(day, leg) and moves[..tried].has(leg.move) {
          is_followed(day, nodes, leg, margin, effort, change_minutes)
        }
      }

      invariant if lead.node is some(index) { index < nodes.size and nodes[index].leg.to == point }

      leg = leg_from(day, point, move) else continue
      cost = cost_at(leg.to, effort + effort_of(move), margin_after(move, margin, change_minutes))
      if not admit(edit costs.get_or_insert(leg.to.place, []), cost, Cost.is_as_good_as) {
        continue
      }

      leads.push(Lead { sum: cost.time + cost.effort, node: nodes.size }, comes_first)
      nodes.push(Node { leg, parent: lead.node, margin: cost.margin, effort: cost.effort })
    }

    prove every leg: Leg {
      if leg.from == point and is_possible(day, leg) and has_margin(leg, margin) {
        is_followed(day, nodes, leg, margin, effort, change_minutes)
      }
    } by {
      is_covered(day, nodes, moves, leg, margin, effort, change_minutes)
    }

    prove is_explored(day, nodes, aim, point, margin, effort)
  }

  prove every time: Int {
    every plan: Plan {
      if time >= start.time
          and is_way(day, Point { ..start, time }, plan.legs, plan.end)
          and has_time_to_change(plan.legs, change_minutes) {
        plan.end.place != :on_foot(aim.goal) or is_too_late(day, deadline, plan.end)
      }
    }
  } by {
    no_way_out(day, start, aim, nodes, Point { ..start, time }, plan.legs, plan.end)
  }

  none
}

// What the search makes least: the time of arrival plus the effort.
pub fn sum_of(way: Plan) -> Int {
  claim result == way.sum()

  way.end.time + way.legs.sum(leg => effort_of(leg.move))
}

// The easiest way that has the change minutes, or else the most minutes that don't cost too much.
// `easiest` finds the way with so many minutes at each change, and `sum` says what it's judged by.
pub fn with_time_to_change<T>(
  change_minutes: Size,
  easiest: fn(Size) -> T?,
  sum: fn(T) -> Int,
) -> T? {
  claim (result is none) == (easiest(0) is none)

  // The way is within the limit, and the one with a minute more is not, or isn't asked for.
  claim if result is some(way) and easiest(0) is some(plain) {
    sum(way) <= sum(plain) + 30 and any minutes: Size {
      identical(easiest(minutes), some(way))
        and (minutes >= change_minutes
          or not (easiest(minutes + 1) is some(more) and sum(more) <= sum(plain) + 30))
    }
  }

  var best = try easiest(0)
  limit = sum(best) + most_for_changing

  // More minutes never make a way easier. So if the whole setting can't be had, each search halves
  // the numbers that are left to try.
  var enough: Size = 0, too_many = change_minutes + 1, tried = change_minutes
  while tried > enough {
    invariant identical(easiest(enough), some(best)) and sum(best) <= limit
    invariant enough <= tried < too_many and (tried > enough or too_many == enough + 1)
    invariant too_many == change_minutes + 1
      or (too_many <= change_minutes and not (easiest(too_many) is some(way) and sum(way) <= limit))

    if easiest(tried) is some(way) and sum(way) <= limit {
      (best, enough) = (way, tried)
    } else {
      too_many = tried
    }

    tried = (enough + too_many) / 2
  }

  best
}

// Adds a cost to those that are known for a place, unless one of them is as good in every way.
pub fn admit<T>(edit known: List<T>, take cost: T, is_as_good_as: fn(T, T) -> Bool) -> Bool {
  if known.any(other => is_as_good_as(other, cost)) { return false }
  known.retain(other => not is_as_good_as(cost, other))
  known.push(cost)
  true
}

data Pickup { route: Size, call: Size }

fn pickups_by_spot(day: Day) -> Map<Spot, List<Pickup>> {
  claim lists_pickups(day, result, day.town.network.routes.size, 0)

  var pickups = Map<Spot, List<Pickup>>()
  for index, route in day.town.network.routes {
    invariant lists_pickups(day, pickups, index, 0)

    for call in 0..route.last_call() {
      invariant lists_pickups(day, pickups, index, call)

      pickups.get_or_insert(route.calls[call].stop.spot, []).push(Pickup { route: index, call })
    }
  }

  pickups
}

// The moves that are worth trying. `leg_from` decides which of them can be made.
fn moves_from(
  day: Day,
  pickups: Map<Spot, List<Pickup>>,
  point: Point,
  margin: Size,
) -> List<Move> {
  proved require lists_pickups(day, pickups, day.town.network.routes.size, 0)
  claim are_enough(day, point, margin, result) and are_in_time(day, result, point.time + margin)

  var moves = List<Move>()
  match point.place {
    :aboard(bus, next) => for call in next..day.route(bus).calls.size {
      invariant every move: Move {
        if move is :get_off(off) and next <= off < call { moves.has(move) }
      }

      moves.push(:get_off(call))
    }
    :on_foot(spot) => {
      for direction in Direction.all { moves.push(:walk(direction)) }
      here = pickups.get(spot) else return moves
      for index, pickup in here {
        invariant every direction: Direction { moves.has(:walk(direction)) }
        invariant every leg: Leg {
          if leg.from == point
              and is_possible(day, leg)
              and has_margin(leg, margin)
              and leg.move is :board(bus, call)
              and here[..index].has(Pickup { route: bus.route, call }) {
            covers(day, moves, leg, margin)
          }
        }

        if next_bus(day, pickup, point.time + margin) is some(bus) {
          moves.push(:board(bus, pickup.call))
        }
      }
    }
  }

  moves
}

// The first bus that would take her. The later ones on its route get nowhere sooner.
fn next_bus(day: Day, pickup: Pickup, time: Int) -> Bus? {
  claim if result is some(first) { is_in_time(day, first, pickup, time) }
  claim every bus: Bus {
    if is_in_time(day, bus, pickup, time) {
      result is some(first) and first.start + day.lateness(first) <= bus.start + day.lateness(bus)
    }
  }

  day.town.network.routes[pickup.route].starts
    .map(start => Bus { route: pickup.route, start })
    .filter(bus => {
      day.time_at(bus, pickup.call) >= time and not day.is_canceled(bus) and not day.is_full(bus)
    })
    .min_by(bus => day.time_at(bus, pickup.call))
}

// Every node's leg is possible, begins where its parent's ends, and adds its own effort.
spec fn is_tree(day: Day, start: Point, nodes: [Node]) -> Bool {
  every index, node in nodes {
    is_possible(day, node.leg) and match node.parent {
      some(parent) => parent < index
        and nodes[parent].leg.to == node.leg.from
        and node.effort == nodes[parent].effort + effort_of(node.leg.move)
      none => node.leg.from == start and node.effort == effort_of(node.leg.move)
    }
  }
}

// Every node's leg leaves the margin that its parent needs, and passes on the one that's next.
spec fn keeps_margins(nodes: [Node], change_minutes: Size) -> Bool {
  every index, node in nodes {
    (node.parent is none or (node.parent is some(parent) and parent < index))
      and has_margin(node.leg, margin_at(nodes, node.parent))
      and node.margin == margin_after(node.leg.move, margin_at(nodes, node.parent), change_minutes)
  }
}

fn legs_to(day: Day, start: Point, nodes: [Node], last: Size?) -> List<Leg> {
  proved require is_tree(day, start, nodes)
  claim is_way(day, start, result, if last is some(index) { nodes[index].leg.to } else { start })
  claim effort_in(result) == effort_at(nodes, last)
  claim every minutes: Size {
    if keeps_margins(nodes, minutes) {
      has_time_to_change(result, minutes) and margin_at(nodes, last) == margin_of(result, minutes)
    }
  }

  node = nodes[last else return []]
  var legs = legs_to(day, start, nodes, node.parent)
  legs.push(node.leg)
  legs
}
