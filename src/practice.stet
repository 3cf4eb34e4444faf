// A trip with a trainer beside it, who says what has just happened.
import random
import ./day { Arrival, Day }
import ./town { Outing }
import ./trip { Action, Outcome, Refusal, Trip }

pub type Practice {
  pub readonly trip: Trip,
  pub readonly news: Text = "Take your time. The clock only moves when you press a key.",
  // Decides all that's left to chance.
  seed: u32,
  // How far she has looked along a line of buses that's too long for the screen.
  buses_skipped: Size = 0,
}

pub fn Practice.new(take day: Day, take outing: Outing, seed: u32) -> Practice {
  Practice { trip: Trip(day, outing), seed }
}

pub fn Practice.act(edit self, action: Action) {
  outcome = @trip.act(action) catch refusal {
    @news = explain(refusal)
    return
  }

  @news = narrate(@trip, outcome)
  @buses_skipped = 0
}

// Waits until the next bus pulls in, whatever its sign, so that she can't wait too long.
pub fn Practice.wait_for_bus(edit self) {
  next = @trip.buses_to_come().first_where(arrival => arrival.time > @trip.clock) else {
    @news = "No bus is coming to where you are."
    return
  }

  for _ in 0..next.time - @trip.clock { @act(:wait) }
}

// At most `count` of the buses that are here. They pull up in a new order on each trip, so that she
// learns to read the signs and not to pick the first.
pub fn Practice.buses_in_view(self, count: Size) -> List<Arrival> {
  claim every arrival in result { @trip.buses_here().has(arrival) }

  var buses = @trip.buses_here(), rng = random.stream(@seed, @trip.clock)
  rng.shuffle(edit buses)
  copy buses[min(@buses_skipped, buses.size)..].first_items(count)
}

pub fn Practice.look_further(edit self, count: Size) {
  @buses_skipped += count
  if @buses_skipped >= @trip.buses_here().size { @buses_skipped = 0 }
}

table explain(refusal: Refusal) -> Str {
  :no_sidewalk    => "The sidewalk doesn't go that way."
  :no_crossing    => "It isn't safe to cross here. Find a corner or a striped crossing."
  :on_a_bus       => "You are on the bus."
  :not_on_a_bus   => "You aren't on a bus."
  :no_such_bus    => "That bus isn't here."
  :bus_is_full    => "The driver says, \"Sorry, we're full.\""
  :doors_are_shut => "The doors are shut. Ring the bell, and they will open at the next stop."
  :end_of_route   => "This is the last stop. Everyone gets off here."
  :trip_is_over   => "You have arrived."
}

fn narrate(trip: Trip, outcome: Outcome) -> Text {
  stop = if trip.position is :aboard(seat) { trip.day.stop(seat.bus, seat.call).name } else { "" }
  event = match outcome {
    :walked(:along) => "You walk along the sidewalk."
    :walked(:across) => "You stop, look both ways, and cross the road."
    :walked(:around_corner) => "You follow the sidewalk around the corner."
    :waited => "You wait."
    :boarded => "You get on, show your pass and sit down."
    :rang => "Ding! The bus will stop."
    :passed_stop => "The bus goes past {stop}."
    :stopped => "The bus stops at {stop}. The doors open."
    :got_off => "You thank the driver and get off."
  }

  match trip.buses_here().size {
    0 => event
    _ if outcome is :got_off => event
    1 => "{event} A bus is here. Read its sign."
    count => "{event} {count} buses are here together. Read their signs."
  }
}
