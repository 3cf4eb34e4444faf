// What each surprise does. They're aimed at the bus that she's about to take, since one that she
// never met would teach her nothing.
import random
import ./day { Arrival, Disruption }
import ./minutes
import ./plan { Plan }
import ./planner
import ./town { Surprise }
import ./trip { Trip }

// Buses are bunched only if they're due within this many minutes of hers.
const bunching_range = 20

pub type Timing = not_yet | impossible | now(change: Disruption?, news: Text)

// Says whether a surprise can happen now, and what it would change.
pub fn consider(surprise: Surprise, trip: Trip, way: Plan, edit rng: random.Rng) -> Timing {
  claim if result is :now(some(_), _) { trip.position is :on_foot(_) }

  if trip.position is :aboard(_) {
    if surprise is not :broken_display { return :not_yet }
    return :now(none, "The display in this bus is broken. Watch for each stop through the window.")
  }

  // The others happen once she's at the right stop.
  leg = way.legs.first() else return :not_yet
  :board(bus, call) = leg.move else return :not_yet
  hers = Arrival { bus, call, time: leg.to.time, sign: trip.day.sign(bus) }
  name = "{hers.sign.words()} at {minutes.clock(hers.time)}"
  match surprise {
    :broken_display => :not_yet
    :late_bus => {
      delay = 4 + rng.below(9)
      :now(:delays([(bus, delay)]), "The {name} will be {minutes.span(delay)} late.")
    }
    :canceled_bus => :now(:cancellation(bus), "The {name} is canceled. It won't come.")
    :full_bus if hers.time > trip.clock => :not_yet
    :full_bus => :now(:crowding(bus), "The {hers.sign.words()} is here, but it's full.")
    :buses_together => bunch(trip, hers)
    :closed_stop => close_stop(trip, hers)
  }
}

// Holds up her bus and up to two with other signs, until they all come at once.
fn bunch(trip: Trip, hers: Arrival) -> Timing {
  var group: List<Arrival> = [hers]
  for other in trip.buses_to_come() {
    // One that's here already, such as the bus that she has just left, can't be held up.
    if other.time == trip.clock { continue }
    is_near = (other.time - hers.time).abs() <= bunching_range
    if group.size < 3 and is_near and not group.any(member => member.sign == other.sign) {
      group.push(other)
    }
  }

  var together = hers.time
  for member in group { together = max(together, member.time) }
  if group.all(member => member.time == together) { return :impossible }
  :now(
    :delays(group.map(member => (member.bus, Size(together - member.time)))),
    "Traffic is slow. {group.size} buses will come together at {minutes.clock(together)}.",
  )
}

// The lesson is to find another stop, so this one closes only if there's another that will do.
fn close_stop(trip: Trip, hers: Arrival) -> Timing {
  stop = trip.day.stop(hers.bus, hers.call)
  var trial = copy trip
  trial.disrupt(:closure(stop.spot))
  if planner.search(trial) is none { return :impossible }
  :now(:closure(stop.spot), "A sign says that the {stop.name} stop is closed for road work.")
}
