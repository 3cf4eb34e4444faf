// Whether leaving the hints' way was a mistake, and which one.
import ./choice { arrives_on_time }
import ./plan { Plan }
import ./trip { Outcome, Trip }

// Her move took her off the way `earlier`, and the hints have chosen `now` in its place. Returns
// what to call the mistake, or none if it wasn't one.
pub fn judge(
  trip: Trip,
  outcome: Outcome,
  earlier: Plan?,
  now: Plan?,
  is_fresh_walk: Bool,
) -> Str? {
  before = try earlier

  // A way that takes a fresh walk is a setback, however soon it gets her there.
  if not is_fresh_walk and not is_worse(now, before, outcome) { return none }
  is_newly_late = arrives_on_time(trip, before) and not arrives_on_time(trip, now)
  name_mistake(trip, before, outcome, is_newly_late)
}

// A way of her own that's just as good isn't a mistake.
fn is_worse(now: Plan?, before: Plan, outcome: Outcome) -> Bool {
  way = now else return true
  buses = way.bus_count() + if outcome is :boarded { 1 } else { 0 }
  way.end.time > before.end.time or buses > before.bus_count()
}

// Returns none if she could still do as well as before. The hints may then have gone over to a
// later way just because it's easier from here.
fn name_mistake(trip: Trip, before: Plan, outcome: Outcome, is_newly_late: Bool) -> Str? {
  match outcome {
    :boarded => "This isn't the bus that you wanted."
    :rang | :passed_stop | :stopped => "You have gone past your stop."
    :got_off => "This isn't the stop that you wanted."
    :waited if before.legs.first()?.move is some(:board(_, _)) => "Your bus has left without you."
    :waited if before.bus_count() == 0 => "You have waited too long to walk there on time."
    :waited => "There isn't time to catch your bus now."
    :walked(_) => match steps_to_keep_up(trip, before) {
      some(steps) if steps <= trip.day.town.longest_walk and not is_newly_late => none
      none if before.bus_count() > 0 => "There isn't time to catch your bus now."
      else => "That isn't the way."
    }
  }
}

// How far she is from a way's next bus, or else from its end, if she can still be there on time.
fn steps_to_keep_up(trip: Trip, way: Plan) -> Int? {
  (place, time) = match way.next_boarding() {
    some(leg) => (leg.from.place, leg.to.time)
    none => (way.end.place, way.end.time)
  }

  (:on_foot(here), :on_foot(there)) = (trip.position, place) else panic("she isn't on foot")
  trip.day.town.streets.distance(here, there, time - trip.clock)
}
