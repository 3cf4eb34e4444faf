// The words of the news: what the trainer says has just happened.
import ./minutes
import ./trip { Outcome, Refusal, Trip }

pub table of_refusal(refusal: Refusal) -> Str {
  :no_sidewalk    => "The sidewalk doesn't go that way."
  :no_crossing    => "It isn't safe to cross here. Find a corner or a striped crossing."
  :on_a_bus       => "You are on the bus."
  :not_on_a_bus   => "You aren't on a bus."
  :no_such_bus    => "That bus isn't here."
  :bus_is_full    => "The driver says, \"Sorry, we're full.\""
  :doors_are_shut => "The doors are shut. Ring the bell, and they will open at the next stop."
  :end_of_route   => "This is the last stop. Everyone gets off here."
  :trip_is_over   => "You have arrived."
}

pub fn of_move(trip: Trip, outcome: Outcome) -> Text {
  stop = if trip.position is :aboard(seat) { trip.day.stop(seat.bus, seat.call).name } else { "" }
  event = match outcome {
    :walked(:along) => "You walk along the sidewalk."
    :walked(:across) => "You stop, look both ways, and cross the road."
    :walked(:around_corner) => "You follow the sidewalk around the corner."
    :waited => "You wait."
    :boarded => "You get on, show your pass and sit down."
    :rang => "Ding! The bus will stop."
    :passed_stop => "The bus goes past {stop}."
    :stopped => "The bus stops at {stop}. The doors open."
    :got_off => "You thank the driver and get off."
  }

  match trip.buses_here().size {
    0 => event
    _ if outcome is :got_off => event
    1 => "{event} A bus is here. Read its sign."
    count => "{event} {count} buses are here together. Read their signs."
  }
}

pub fn of_mistake(mistake: Str) -> Text { "{mistake} That's okay. The hint says what to do now." }

pub fn of_surprise(surprise: Str) -> Text { "Surprise! {surprise}" }

pub fn of_phoning_ahead(trip: Trip) -> Text {
  "You told {trip.day.town.helper.name} that you will be late. Well done."
}

pub const at_start = "Take your time. The clock only moves when you press a key."

pub const no_bus_coming = "No bus is coming to where you are."

// What to tell her at the end of a trip, if it had a due time.
pub fn of_arrival(trip: Trip, has_phoned_ahead: Bool) -> List<Text> {
  due = trip.outing.due else return []
  is_late = not trip.outing.is_on_time(trip.clock)
  verdict = if is_late { "{minutes.span(trip.clock - due)} late" } else { "on time" }
  var news: List<Text> = ["You arrived at {minutes.clock(trip.clock)}, {verdict}."]
  helper = trip.day.town.helper.name
  if has_phoned_ahead {
    news.push("You phoned ahead to tell {helper}. That was a good thing to do.")
  } else if is_late {
    news.push("That's okay. Next time, phone {helper} to say that you will be late.")
  }

  news
}
