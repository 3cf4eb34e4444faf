// Which screen is showing, and the ways from one to another.
import random
import ./day { Day }
import ./practice { Practice }
import ./town { Town }

pub type Screen = trips | practicing(Practice)

pub data App {
  town: Frozen<Town>,
  screen: Screen = :trips,
  selected_trip: Size = 0,
  rng: random.Rng,
}

// Starts the selected trip, if the town has one.
pub fn App.start_trip(edit self) {
  outing = @town.outings.get(@selected_trip) else return
  @screen = :practicing(Practice(Day { town: @town }, outing, u32.wrap(@rng.next())))
}
