// What each surprise does. They're aimed at the bus that she's about to take, since one that she
// never met would teach her nothing.
import random
import ./day { Arrival, Bus, Day, Disruption }
import ./minutes
import ./plan { Leg, Plan, point_of }
import ./planner
import ./streets { Spot }
import ./town { Surprise }
import ./trip { Outing, Trip }

// Buses are bunched only if they're due within this many minutes of hers.
const bunching_range = 20

pub type Timing = not_yet | impossible | now(change: Disruption?, news: Text)

// The rule for surprises. All that's different from the start of the trip is this one's kind of
// trouble.
pub spec fn explains(surprise: Surprise, at_start: Day, now: Day) -> Bool {
  identical(now.town, at_start.town)
    and every spot: Spot {
      now.closed.has(spot) == at_start.closed.has(spot)
        or (surprise is :closed_stop and now.closed.has(spot))
    }
    and every bus: Bus {
      now.troubles.get(bus) == at_start.troubles.get(bus) or match now.troubles.get(bus) {
        some(:late(delay)) =>
          surprise is :late_bus | :buses_together and delay >= at_start.lateness(bus)
        some(:canceled) => surprise is :canceled_bus
        some(:full) => surprise is :full_bus
        none => false
      }
    }
}

// The change is the one that the surprise is named for, and it's aimed at the bus that her way
// takes next.
spec fn is_named_for(surprise: Surprise, change: Disruption?, way: Plan) -> Bool {
  if surprise is :broken_display { return change is none }
  leg = way.legs.first() else return false
  :board(hers, _) = leg.move else return false
  match (surprise, change) {
    (:late_bus, some(:delays(delays))) =>
      delays.size == 1 and delays[0].0 == hers and 4 <= delays[0].1 <= 12
    (:buses_together, some(:delays(delays))) => 2 <= delays.size <= 3 and delays[0].0 == hers
    (:canceled_bus, some(:cancellation(bus))) | (:full_bus, some(:crowding(bus))) => bus == hers
    (:closed_stop, some(:closure(spot))) => leg.from.place == :on_foot(spot)
    else => false
  }
}

// Says whether a surprise can happen now, and what it would change.
pub fn consider(
  surprise: Surprise,
  trip: Trip,
  walked: Size,
  way: Plan,
  edit rng: random.Rng,
) -> Timing {
  proved require way.finishes(trip, point_of(trip, walked))

  claim if result is :now(some(_), _) { trip.position is :on_foot(_) }
  claim if result is :now(change, _) { is_named_for(surprise, change, way) }

  if trip.position is :aboard(_) {
    if surprise is not :broken_display { return :not_yet }
    return :now(none, "The display in this bus is broken. Watch for each stop through the window.")
  }

  // The others happen once she's at the right stop.
  leg = way.legs.first() else return :not_yet
  :board(bus, call) = leg.move else return :not_yet
  hers = Arrival { bus, call, time: leg.to.time, sign: trip.day.sign(bus) }
  name = "{hers.sign.words()} at {minutes.clock(hers.time)}"
  match surprise {
    :broken_display => :not_yet
    :late_bus => {
      delay = 4 + rng.below(9)
      :now(:delays([(bus, delay)]), "The {name} will be {minutes.span(delay)} late.")
    }
    :canceled_bus => :now(:cancellation(bus), "The {name} is canceled. It won't come.")
    :full_bus if hers.time > trip.clock => :not_yet
    :full_bus => :now(:crowding(bus), "The {hers.sign.words()} is here, but it's full.")
    :buses_together => bunch(trip, hers)
    :closed_stop => close_stop(trip, walked, hers)
  }
}

// The rides of a way, counted from 0, at which an allowed surprise could happen.
pub fn rides_that_fit(trip: Trip, way: Plan) -> List<Size> {
  var rides = List<Size>()
  for ride, leg in way.legs.filter(leg => leg.move is :board(_, _)) {
    if trip.day.town.surprises.any(surprise => fits(surprise, trip, leg)) { rides.push(ride) }
  }

  rides
}

// Tries a surprise as if she had just got to the stop where this leg begins.
fn fits(surprise: Surprise, trip: Trip, leg: Leg) -> Bool {
  :board(bus, call) = leg.move else panic("a ride begins with getting on")
  hers = Arrival { bus, call, time: leg.to.time, sign: trip.day.sign(bus) }
  at_stop =
    Trip.at(trip.day, Outing { ..trip.outing, from: trip.day.stop(bus, call) }, leg.from.time)
  match surprise {
    :buses_together => bunch(at_stop, hers) is not :impossible
    :closed_stop => close_stop(at_stop, leg.from.walked, hers) is not :impossible
    :late_bus | :canceled_bus | :full_bus | :broken_display => true
  }
}

// Holds up her bus and up to two with other signs, until they all come at once.
fn bunch(trip: Trip, hers: Arrival) -> Timing {
  claim if result is :now(change, _) {
    change is some(:delays(delays)) and 2 <= delays.size <= 3 and delays[0].0 == hers.bus
  }

  var group: List<Arrival> = [hers]
  for other in trip.buses_to_come() {
    // One that's here already, such as the bus that she has just left, can't be held up.
    if other.time == trip.clock { continue }
    is_near = (other.time - hers.time).abs() <= bunching_range
    if group.size < 3 and is_near and not group.any(member => member.sign == other.sign) {
      group.push(other)
    }
  }

  var together = hers.time
  for member in group {
    invariant group.size > 1 or together == hers.time

    together = max(together, member.time)
  }

  if group.all(member => member.time == together) { return :impossible }
  :now(
    :delays(group.map(member => (member.bus, Size(together - member.time)))),
    "Traffic is slow. {group.size} buses will come together at {minutes.clock(together)}.",
  )
}

// The lesson is to find another stop, so this one closes only if there's another that will do.
fn close_stop(trip: Trip, walked: Size, hers: Arrival) -> Timing {
  proved require trip.position is :on_foot(_)

  stop = trip.day.stop(hers.bus, hers.call)
  var trial = copy trip
  trial.disrupt(:closure(stop.spot))
  if planner.search(trial, walked) is none { return :impossible }
  :now(:closure(stop.spot), "A sign says that the {stop.name} stop is closed for road work.")
}
