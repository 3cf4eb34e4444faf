// A way to finish a trip, and what it means for one to be possible.
import ./day { Bus, Day }
import ./streets { Direction, Spot }
import ./trip { Ride, Trip }

// On a bus, `next` is the first call at which she could still get off.
pub type Whereabouts = on_foot(Spot) | aboard(bus: Bus, next: Size)

// `walked` is the minutes that the hints have had her walk, at a stretch, to get here.
pub data Point { place: Whereabouts, time: Int, walked: Size = 0 }

// To board includes waiting for the bus, and to get off includes riding that far.
pub type Move = walk(Direction) | board(bus: Bus, call: Size) | get_off(call: Size)

pub data Leg { from: Point, move: Move, to: Point }

// For a leg that boards a bus, how long she stands at its stop.
pub fn Leg.wait(self) -> Int { @to.time - @from.time }

pub fn point_of(trip: Trip, walked: Size) -> Point {
  // A plan starts where she is now, and can't count on doors that are shut.
  claim result.time == trip.clock and result.walked == walked
  claim match trip.position {
    :on_foot(spot) => result.place == :on_foot(spot)
    :aboard(seat) => result.place is :aboard(bus, next)
      and bus == seat.bus
      and next == seat.call + if seat.are_doors_open { 0 } else { 1 }
  }

  place: Whereabouts = match trip.position {
    :on_foot(spot) => :on_foot(spot)
    :aboard(seat) => :aboard(seat.bus, if seat.are_doors_open { seat.call } else { seat.call + 1 })
  }

  Point { place, time: trip.clock, walked }
}

// The rule for hints. It reads the timetable for itself, and shares only the sidewalks with the
// code that it judges.
pub spec fn is_possible(day: Day, leg: Leg) -> Bool {
  match (leg.from.place, leg.move, leg.to.place) {
    // The step doesn't take her beyond the helper's longest walk.
    (:on_foot(spot), :walk(direction), :on_foot(next)) => day.town.streets.neighbor(spot, direction)
        == next
      and leg.to.time == leg.from.time + 1
      and leg.to.walked == leg.from.walked + 1
      and leg.to.walked <= day.town.longest_walk

    // She's at the bus's own stop by the time that it comes, and it will let her on.
    (:on_foot(spot), :board(bus, call), :aboard(boarded, next)) => day.town.network.routes.get(
      bus.route
    ) is some(route)
      and route.starts.has(bus.start)
      and call + 1 < route.calls.size
      and route.calls[call].stop.spot == spot
      and not day.closed.has(spot)
      and day.troubles.get(bus) is not some(:canceled | :full)
      and leg.from.time <= leg.to.time
      and leg.to.time == bus.start + route.calls[call].offset + day.lateness(bus)
      and boarded == bus
      and next == call + 1
      and leg.to.walked == 0

    // The stop is still ahead, and the bus will let her off there.
    (:aboard(bus, next), :get_off(call), :on_foot(spot)) => day.town.network.routes.get(bus.route)
        is some(route)
      and next <= call < route.calls.size
      and route.calls[call].stop.spot == spot
      and (call + 1 == route.calls.size or not day.closed.has(spot))
      and leg.to.time == bus.start + route.calls[call].offset + day.lateness(bus)
      and leg.to.walked == 0

    else => false
  }
}

// Each leg is possible, and begins where and when the one before it ends.
pub spec fn is_way(day: Day, start: Point, legs: [Leg], end: Point) -> Bool {
  if legs.size == 0 { return start == end }
  legs[0].from == start
    and legs[legs.size - 1].to == end
    and every leg in legs { is_possible(day, leg) }
    and every index in 1..legs.size { legs[index].from == legs[index - 1].to }
}

pub data Plan { legs: List<Leg>, end: Point }

pub spec fn Plan.start(self) -> Point { @legs.first()?.from else @end }

pub spec fn Plan.finishes(self, trip: Trip, start: Point) -> Bool {
  is_way(trip.day, start, @legs, @end) and @end.place == :on_foot(trip.outing.to.spot)
}

// No way will get her there, by the deadline if there is one, whether she sets out now or later.
pub spec fn has_no_way_by(trip: Trip, start: Point, deadline: Int?) -> Bool {
  every time: Int {
    every plan: Plan {
      time < start.time
        or not plan.finishes(trip, Point { ..start, time })
        or (deadline is some(last) and plan.end.time > last)
    }
  }
}

// The rule for changing buses. If she has got off one, she's at the next one's stop this many
// minutes before it is.
pub spec fn has_time_to_change(legs: [Leg], minutes: Size) -> Bool {
  every index, leg in legs {
    if leg.move is :board(_, _) and gets_off(legs[..index]) {
      leg.from.time + minutes <= leg.to.time
    }
  }
}

pub spec fn gets_off(legs: [Leg]) -> Bool {
  any leg in legs { leg.move is :get_off(_) }
}

// Each way from here that makes the deadline, if there is one, has a change of under these minutes.
pub spec fn has_only_quick_ways(trip: Trip, start: Point, deadline: Int?, minutes: Size) -> Bool {
  every plan: Plan {
    not plan.finishes(trip, start)
      or (deadline is some(last) and plan.end.time > last)
      or not has_time_to_change(plan.legs, minutes)
  }
}

// The sum that picks the easiest way: its time, its minutes of walking, and ten for each bus.
pub spec fn Plan.sum(self) -> Int { @end.time + effort_in(@legs) }

pub spec fn effort_in(legs: [Leg]) -> Int {
  legs.sum(leg => match leg.move {
    :walk(_) => 1
    :board(_, _) => 10
    :get_off(_) => 0
  })
}

pub spec fn Plan.finishes_by(self, trip: Trip, start: Point, deadline: Int?) -> Bool {
  @finishes(trip, start) and not (deadline is some(last) and @end.time > last)
}

// No way from here that makes the deadline, and has these minutes at each change, has a lower sum.
pub spec fn has_none_easier(
  trip: Trip,
  start: Point,
  deadline: Int?,
  minutes: Size,
  sum: Int,
) -> Bool {
  every plan: Plan {
    if plan.finishes_by(trip, start, deadline) and has_time_to_change(plan.legs, minutes) {
      plan.sum() >= sum
    }
  }
}

// It makes the deadline, and its sum is at most 30 over that of any other way that does.
pub spec fn Plan.is_affordable(self, trip: Trip, start: Point, deadline: Int?) -> Bool {
  @finishes_by(trip, start, deadline) and every other: Plan {
    if other.finishes_by(trip, start, deadline) { @sum() <= other.sum() + 30 }
  }
}

// The rule for change minutes. The way is affordable. Up to the helper's setting, it has as many
// minutes at each change as any other that's affordable.
pub spec fn Plan.is_unhurried(self, trip: Trip, start: Point, deadline: Int?) -> Bool {
  @is_affordable(trip, start, deadline) and every other: Plan {
    every minutes: Size {
      if minutes <= trip.day.town.change_minutes
          and other.is_affordable(trip, start, deadline)
          and has_time_to_change(other.legs, minutes) {
        has_time_to_change(@legs, minutes)
      }
    }
  }
}

pub spec fn is_stranded(trip: Trip, start: Point) -> Bool { has_no_way_by(trip, start, none) }

pub fn Plan.bus_count(self) -> Size { @legs.count(leg => leg.move is :board(_, _)) }

pub fn Plan.next_boarding(self) -> Leg? { @legs.first_where(leg => leg.move is :board(_, _)) }

// Whether she changes to one of the buses that it boards, counted from 0, with fewer minutes than
// the helper asked for. If it starts on foot, its first bus isn't a change.
pub fn Plan.is_quick_change(self, bus: Size, change_minutes: Size) -> Bool {
  leg = @legs.filter(leg => leg.move is :board(_, _)).get(bus) else return false
  follows_ride = bus > 0 or @legs[0].from.place is :aboard(_, _)
  follows_ride and leg.wait() < change_minutes
}

// The rides that begin and end within the plan.
pub fn Plan.rides(self) -> List<Ride> {
  claim if leaves_each_bus(@legs) { are_rides_of(result, @legs) }

  var rides = List<Ride>()
  for index in 1..@legs.size {
    invariant if leaves_each_bus(@legs) { lists_rides(rides, @legs, index - 1) }

    if (@legs[index - 1].move, @legs[index].move) is (:board(bus, on), :get_off(off)) {
      rides.push(Ride { bus, on, off })
    }
  }

  rides
}

pub spec fn leaves_each_bus(legs: [Leg]) -> Bool {
  every index, leg in legs {
    if leg.move is :board(_, _) { legs.get(index + 1)?.move is some(:get_off(_)) }
  }
}

// There's a ride for each time that the legs board a bus, in order, and it ends where they get off.
pub spec fn are_rides_of(rides: [Ride], legs: [Leg]) -> Bool { lists_rides(rides, legs, legs.size) }

spec fn lists_rides(rides: [Ride], legs: [Leg], done: Int) -> Bool {
  0 <= done <= legs.size and rides.size == boardings_before(legs, done) and every index in 0..done {
    if legs[index].move is :board(bus, on) {
      legs.get(index + 1)?.move is some(:get_off(off))
        and rides.get(boardings_before(legs, index)) == Ride { bus, on, off }
    }
  }
}

pub spec fn boardings_before(legs: [Leg], index: Int) -> Int {
  if index < 0 or index > legs.size { return 0 }
  legs[..index].count(leg => leg.move is :board(_, _))
}

// Returns none if the move can't be made from there.
pub fn leg_from(day: Day, from: Point, move: Move) -> Leg? {
  claim if result is some(leg) {
    leg.from == from and leg.move == move and is_possible(day, leg)
  }

  claim every leg: Leg {
    if leg.from == from and leg.move == move and is_possible(day, leg) { result == leg }
  }

  to = match (from.place, move) {
    (:on_foot(spot), :walk(direction)) if from.walked < day.town.longest_walk => Point {
      place: :on_foot(try day.town.streets.neighbor(spot, direction)),
      time: from.time + 1,
      walked: from.walked + 1,
    }
    (:on_foot(spot), :board(bus, call)) => {
      if not day.picks_up(bus, call, spot) or day.is_full(bus) { return none }
      if day.time_at(bus, call) < from.time { return none }
      Point { place: :aboard(bus, call + 1), time: day.time_at(bus, call) }
    }
    (:aboard(bus, next), :get_off(call)) => {
      if call < next or not day.sets_down(bus, call) { return none }
      Point { place: :on_foot(day.stop(bus, call).spot), time: day.time_at(bus, call) }
    }
    else => return none
  }

  Leg { from, move, to }
}

// The first of these legs can be taken up from `start`, and they go on to `end` as they did.
pub spec fn can_rejoin(day: Day, start: Point, legs: [Leg], end: Point) -> Bool {
  if legs.size == 0 { return start == end }
  is_possible(day, Leg { ..legs[0], from: start }) and is_way(day, legs[0].from, legs, end)
}

// She's at the same place, with as much of her walk left, and no later.
spec fn is_ahead_of(one: Point, other: Point) -> Bool {
  one.place == other.place and one.walked == other.walked and one.time <= other.time
}

// Times some legs again from where she is now. Returns none if they no longer get her there.
pub fn retrace(trip: Trip, walked: Size, way: Plan, done: Size) -> Plan? {
  require done <= way.legs.size

  claim if result is some(plan) { plan.finishes(trip, point_of(trip, walked)) }

  spec rest = way.legs[done..]
  claim if can_rejoin(trip.day, point_of(trip, walked), rest, way.end)
      and way.end.place == :on_foot(trip.outing.to.spot) {
    result is some(plan)
      and plan.end == way.end
      and plan.legs.size == rest.size
      and every index, leg in plan.legs {
        leg.move == rest[index].move and leg.to == rest[index].to
      }
  }

  // Being early for a way never loses it, or makes her later.
  spec is_early = done == 0
    and is_ahead_of(point_of(trip, walked), way.start())
    and way.finishes(trip, way.start())
  claim if is_early { result is some(plan) and plan.end.time <= way.end.time }

  start = point_of(trip, walked)
  var legs = List<Leg>(), end = start
  for count, planned in way.legs[done..] {
    // The legs so far are a way from the start to `end`.
    invariant is_way(trip.day, start, legs, end)
    invariant if is_early { is_ahead_of(end, way.legs.get(count)?.from else way.end) }
    invariant legs.size == count
    invariant if can_rejoin(trip.day, start, rest, way.end) {
      every index, leg in legs { leg.move == rest[index].move and leg.to == rest[index].to }
    }

    leg = try leg_from(trip.day, end, planned.move)
    legs.push(leg)
    end = leg.to
  }

  if end.place != :on_foot(trip.outing.to.spot) { return none }
  Plan { legs, end }
}
