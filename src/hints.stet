// Turns a plan into the one thing to do next, in short and plain words.
import ./day { Bus }
import ./minutes
import ./plan { Plan }
import ./streets { Direction }
import ./trip { Action, Seat, Trip }

// After a wait of more minutes than this, she may prefer to phone.
const long_wait = 30

// `action` is what the words tell her to do. It's none if she should phone, or has arrived.
pub data Hint { action: Action?, instruction: Text, reason: Text }

// `arrival_to_report` is when the way arrives, if she's to say first that she'll be late.
pub fn next(trip: Trip, way: Plan?, arrival_to_report: Int?) -> Hint {
  if trip.has_arrived() {
    return Hint { action: none, instruction: "You have arrived.", reason: "" }
  }

  helper = trip.day.town.helper.name
  plan = way else return Hint {
    action: none,
    instruction: "Press P to call {helper}.",
    reason: "No bus will get you to {trip.outing.to.name} from here today. It's good to ask for help.",
  }

  var hint = match arrival_to_report {
    some(arrival) => phoning_ahead(trip, arrival)
    none => next_step(trip, plan)
  }

  // The plan's times are those that the buses really keep today.
  if plan.is_quick_change(0, trip.day.town.change_minutes) {
    hint.reason.add(" Your next change is quick.")
  }

  hint
}

fn next_step(trip: Trip, plan: Plan) -> Hint {
  leg = plan.legs.first() else panic("a plan ends where she's going")
  var hint = match (leg.move, trip.position) {
    (:walk(direction), _) => walking(trip, plan, direction)
    (:board(bus, call), _) => boarding(trip, bus, call)
    (:get_off(call), :aboard(seat)) => riding(trip, seat, call)
    (:get_off(_), :on_foot(_)) => panic("a plan starts where she is")
  }

  if plan.next_boarding() is some(next_bus) and next_bus.wait() > long_wait {
    helper = trip.day.town.helper.name
    hint.reason.add(" It's a long wait for your next bus. You can press P to call {helper}.")
  }

  hint
}

fn phoning_ahead(trip: Trip, arrival: Int) -> Hint {
  Hint {
    action: none,
    instruction: "Press P to tell {trip.day.town.helper.name} that you will be late.",
    reason: "You can still get to {trip.outing.to.name}, at {minutes.clock(arrival)}. It's good to phone ahead.",
  }
}

table key_name(direction: Direction) -> Str {
  :north => "Up"
  :east  => "Right"
  :south => "Down"
  :west  => "Left"
}

fn walking(trip: Trip, plan: Plan, direction: Direction) -> Hint {
  is_crossing =
    trip.position is :on_foot(spot) and trip.day.town.streets.is_crossing_step(spot, direction)
  verb = if is_crossing { "Cross the road" } else { "Walk {direction.name}" }
  reason = if plan.next_boarding() is some(leg) and leg.move is :board(bus, call) {
    stop = trip.day.stop(bus, call)
    "Go to the {stop.name} stop on {stop.address()}, "
      + "for the {trip.day.sign(bus).words()} at {minutes.clock(leg.to.time)}."
  } else {
    "{trip.outing.to.name} is {minutes.span(plan.legs.size)} away, on {trip.outing.to.address()}."
  }

  Hint {
    action: :walk(direction),
    instruction: "{verb}: press {key_name(direction)} {direction.arrow}",
    reason,
  }
}

// This never gives the bus's key, since finding it by its sign is what she's here to practice.
fn boarding(trip: Trip, bus: Bus, call: Size) -> Hint {
  sign = trip.day.sign(bus).words()
  time = trip.day.time_at(bus, call)
  if time == trip.clock {
    is_sign_shared = trip.buses_here().count(arrival => arrival.sign == trip.day.sign(bus)) > 1
    return Hint {
      action: :board(bus, call),
      instruction: "Get on the {sign}.",
      reason: if is_sign_shared {
        "More than one bus has this sign. Take the first of them."
      } else {
        "Check both the number and the name on the sign."
      },
    }
  }

  Hint {
    action: :wait,
    instruction: if trip.buses_here().is_empty() {
      "Wait here: press W."
    } else {
      "Don't get on yet: press W to wait."
    },
    reason: "Your bus is the {sign}. It comes at {minutes.clock(time)}, in {minutes.span(time - trip.clock)}.",
  }
}

fn riding(trip: Trip, seat: Seat, off: Size) -> Hint {
  name = trip.day.stop(seat.bus, off).name
  (action, instruction, reason): (Action, Text, Text) = match off - seat.call {
    0 => (:get_off, "Get off here: press G.", "This is {name}.")
    1 if not seat.has_rung =>
      (:ring, "Ring the bell: press R.", "Get off at the next stop, {name}.")
    1 => (:ride, "Stay in your seat: press Space.", "The bus will stop at {name}.")
    count => (:ride, "Stay on the bus: press Space.", "Get off at {name}, in {count} stops.")
  }

  Hint { action, instruction, reason }
}
