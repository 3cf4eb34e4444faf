// A trip with a trainer beside it, who says what has just happened.
import ./day { Day }
import ./town { Outing }
import ./trip { Action, Outcome, Refusal, Trip }

pub type Practice { pub readonly trip: Trip, pub readonly news: Text }

pub fn Practice.new(take day: Day, take outing: Outing) -> Practice {
  Practice {
    trip: Trip(day, outing),
    news: "Take your time. The clock only moves when you press a key.",
  }
}

pub fn Practice.act(edit self, action: Action) {
  outcome = @trip.act(action) catch refusal {
    @news = explain(refusal)
    return
  }

  @news = narrate(@trip, outcome)
}

table explain(refusal: Refusal) -> Str {
  :no_sidewalk    => "The sidewalk doesn't go that way."
  :no_crossing    => "It isn't safe to cross here. Find a corner or a striped crossing."
  :on_a_bus       => "You are on the bus."
  :not_on_a_bus   => "You aren't on a bus."
  :no_such_bus    => "That bus isn't here."
  :bus_is_full    => "The driver says, \"Sorry, we're full.\""
  :doors_are_shut => "The doors are shut. Ring the bell, and they will open at the next stop."
  :end_of_route   => "This is the last stop. Everyone gets off here."
  :trip_is_over   => "You have arrived."
}

fn narrate(trip: Trip, outcome: Outcome) -> Text {
  stop = if trip.position is :aboard(seat) { trip.day.stop(seat.bus, seat.call).name } else { "" }
  match outcome {
    :walked(:along) => "You walk along the sidewalk."
    :walked(:across) => "You stop, look both ways, and cross the road."
    :walked(:around_corner) => "You follow the sidewalk around the corner."
    :waited => "You wait."
    :boarded => "You get on, show your pass and sit down."
    :rang => "Ding! The bus will stop."
    :passed_stop => "The bus goes past {stop}."
    :stopped => "The bus stops at {stop}. The doors open."
    :got_off => "You thank the driver and get off."
  }
}
