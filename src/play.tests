// Ways for a test to play a trip, without the screen.
import random
import ./practice { Practice }
import ./samples { trip_in }
import ./streets { Direction }
import ./town { Town }
import ./trip { Action, Trip }

pub fn practice_of(trip: Trip, seed: u32 = 1) -> Practice { Practice(trip.day, trip.outing, seed) }

// The town's first trip.
pub fn practice_in(town: Frozen<Town>, seed: u32 = 1) -> Practice {
  practice_of(trip_in(town), seed)
}

// Does what the hints say until `is_done`, or until they have no step. A step must never be refused
// or turn out to be a mistake.
pub fn follow_hints_until(edit practice: Practice, is_done: fn(Practice) -> Bool) {
  may_be_surprised = not practice.trip.day.town.surprises.is_empty()
  for _ in 0..2000 {
    if is_done(practice) { return }
    action = practice.hint().action else return
    var trial = copy practice.trip
    expect trial.act(action) succeeds
    practice.act(action)
    expect not practice.is_setback or (may_be_surprised and practice.news.starts_with("Surprise!"))
  }

  panic("the hints go round in circles")
}

pub fn follow_hints(edit practice: Practice) { follow_hints_until(edit practice, _ => false) }

// Stops at the first hint that begins with these words.
pub fn follow_hints_to(edit practice: Practice, words: Str) {
  follow_hints_until(edit practice, now => now.hint().instruction.starts_with(words))
}

// Follows the hints to their end, and returns the practice as it was before each step.
pub fn steps_by_hints(edit practice: Practice) -> List<Practice> {
  var steps = List<Practice>()
  follow_hints_until(edit practice, now => {
    if now.hint().action is not none { steps.push(now) }
    false
  })

  steps
}

// All that she could try next, including what would be refused.
pub fn choices(trip: Trip) -> List<Action> {
  if trip.position is :aboard(_) { return [:ring, :ride, :get_off] }
  Direction.all.map(direction => Action.walk(direction))
    + trip.buses_here().map(arrival => Action.board(arrival.bus, arrival.call))
    + [:wait]
}

pub fn random_slip(trip: Trip, edit rng: random.Rng) -> Action {
  options = choices(trip)
  options[rng.below(options.size)]
}

// The hint's step, but a slip one time in so many, and whenever the hint has no step.
pub fn hint_or_slip(practice: Practice, edit rng: random.Rng, one_in: Size) -> Action {
  slip = random_slip(practice.trip, edit rng)
  if rng.below(one_in) == 0 { slip } else { practice.hint().action else slip }
}
