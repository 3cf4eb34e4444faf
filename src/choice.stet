// Which way the hints take: the rest of the one that she's on, or else a new one.
import ./plan { Plan, has_no_way_by, is_stranded, point_of, retrace }
import ./planner
import ./trip { Action, Trip }

// The easiest way that's on time, or else the easiest of all.
pub fn choose(trip: Trip, walked: Size) -> Plan? {
  spec start = point_of(trip, walked)
  claim if result is some(way) { way.finishes(trip, start) } else { is_stranded(trip, start) }
  claim arrives_on_time(trip, result) or has_no_way_by(trip, start, trip.outing.due)
  claim has_most_change_minutes(trip, walked, result)

  way = choose_by(trip, walked, trip.outing.due)
  if way is none and trip.outing.due is not none { choose_by(trip, walked, none) } else { way }
}

// The easiest way that leaves her time to change buses. A quick change is still better than being
// late, having no way or waiting for hours.
fn choose_by(trip: Trip, walked: Size, deadline: Int?) -> Plan? {
  spec start = point_of(trip, walked)
  claim if result is none { has_no_way_by(trip, start, deadline) }
  claim if result is some(way) { way.is_unhurried(trip, start, deadline) }

  planner.with_time_to_change(
    trip.day.town.change_minutes,
    change_minutes => planner.search(trip, walked, deadline, change_minutes),
    planner.sum_of,
  )
}

// Returns a way in place of one that she has lost, and how much of her longest walk is used up at
// its start. That's `walked`, unless it would leave no way, or only a fresh walk is on time.
pub fn replan(trip: Trip, walked: Size) -> (Plan?, Size) {
  claim result.1 == walked or (result.1 == 0 and needs_fresh_walk(trip, walked, result.0))
  claim arrives_on_time(trip, result.0) or has_no_way_by(trip, point_of(trip, 0), trip.outing.due)
  claim has_most_change_minutes(trip, result.1, result.0)
  claim match result.0 {
    some(way) => way.finishes(trip, point_of(trip, result.1))
    none => is_stranded(trip, point_of(trip, 0))
  }

  way = choose(trip, walked)
  if walked == 0 or arrives_on_time(trip, way) { return (way, walked) }
  fresh = choose(trip, 0)
  if way is none or arrives_on_time(trip, fresh) { (fresh, 0) } else { (way, walked) }
}

// How much of her longest walk is used up after an action. Only the hints' own steps count, and a
// wait isn't a rest.
pub fn count_walk(walked: Size, plan: Plan?, action: Action) -> Size {
  match (action, plan?.legs.first()?.move) {
    (:wait, _) => walked
    (:walk(taken), some(:walk(planned))) if taken == planned => walked + 1
    else => 0
  }
}

// What's left of a way after an action, or none if she has strayed from it or fallen behind. On the
// final walk, she's behind once it stops being on time.
pub fn carry_on(trip: Trip, walked: Size, plan: Plan?, action: Action) -> Plan? {
  claim if result is some(rest) { rest.finishes(trip, point_of(trip, walked)) }

  way = try plan
  done = match (action, try way.legs.first()?.move) {
    (:wait | :ring | :ride, _) => 0
    (:walk(taken), :walk(planned)) if taken == planned => 1
    (:board(taken, _), :board(planned, _)) if taken == planned => 1
    (:get_off, :get_off(planned)) if trip.rides.last()?.off == planned => 1
    else => return none
  }

  rest = try retrace(trip, walked, way, done)
  if trip.outing.is_on_time(way.end.time) and not trip.outing.is_on_time(rest.end.time) {
    return none
  }

  rest
}

// There's a way, and it isn't late.
pub fn arrives_on_time(trip: Trip, plan: Plan?) -> Bool {
  claim result == (plan is some(way) and not (trip.outing.due is some(due) and way.end.time > due))

  plan is some(way) and trip.outing.is_on_time(way.end.time)
}

// The way has the change minutes, or as many as can be had, among those that are on time if it is.
pub spec fn has_most_change_minutes(trip: Trip, walked: Size, plan: Plan?) -> Bool {
  way = plan else return true
  deadline = if arrives_on_time(trip, plan) { trip.outing.due } else { none }
  way.is_unhurried(trip, point_of(trip, walked), deadline)
}

// These minutes of walking would leave no way, or would make her late when the fresh way doesn't.
pub spec fn needs_fresh_walk(trip: Trip, walked: Size, fresh: Plan?) -> Bool {
  start = point_of(trip, walked)
  is_stranded(trip, start)
    or (arrives_on_time(trip, fresh) and has_no_way_by(trip, start, trip.outing.due))
}
