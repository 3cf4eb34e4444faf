// Ways for a test to play a trip, without the screen.
import random
import ./practice { Practice }
import ./streets { Direction }
import ./trip { Action, Trip }

// All that she could try next, including what would be refused.
pub fn choices(trip: Trip) -> List<Action> {
  if trip.position is :aboard(_) { return [:ring, :ride, :get_off] }
  Direction.all.map(direction => Action.walk(direction))
    + trip.buses_here().map(arrival => Action.board(arrival.bus, arrival.call))
    + [:wait]
}

pub fn random_slip(trip: Trip, edit rng: random.Rng) -> Action {
  options = choices(trip)
  options[rng.below(options.size)]
}

// The hint's step, but a slip one time in so many, and whenever the hint has no step.
pub fn hint_or_slip(practice: Practice, edit rng: random.Rng, one_in: Size) -> Action {
  slip = random_slip(practice.trip, edit rng)
  if rng.below(one_in) == 0 { slip } else { practice.hint().action else slip }
}
