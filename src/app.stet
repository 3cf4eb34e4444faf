// Which screen is showing, and the ways from one to another.
import random
import ./day { Day }
import ./departure { Start }
import ./draft { Draft }
import ./minutes
import ./practice { Practice }
import ./town { Choices, Outing, Town }

pub type Screen = trips | practicing(Practice) | helper | editing(Draft)

// A question that's asked over a trip's screen.
pub type TripDialog = phone_for_help | phone_ahead(arrival: Int) | leave

pub data App {
  // Where the helper's town is kept.
  path: Path,
  town: Frozen<Town>,
  // These are kept from `departure.times_in`, since each takes a search, which is too slow for
  // every key.
  departures: Map<Outing, Start>,
  // The text that `town` was read from or saved as. It stands in for the file if that's gone.
  town_text: Text,
  // Choices that `town` has, but that couldn't be saved. The next save of the file takes them
  // along.
  unsaved_choices: Choices = Map(),
  screen: Screen = :trips,
  selected_trip: Size = 0,
  selected_surprise: Size = 0,
  // Which of a finished trip's cards is showing.
  selected_card: Size = 0,
  trip_dialog: TripDialog? = none,
  // A line for the screen that's showing.
  notice: Text = "",
  rng: random.Rng,
}

pub fn App.new(take path: Path, take town_text: Text, take town: Frozen<Town>, seed: Int) -> App {
  App { path, departures: departure.times_in(town), town, town_text, rng: random.new(seed) }
}

pub fn App.go_to(edit self, take screen: Screen, notice: Str = "") {
  @screen = screen
  @selected_card = 0
  @trip_dialog = none
  @notice = notice
}

pub fn App.use_saved_town(edit self, take text: Text, take town: Frozen<Town>) {
  // Surprises don't change when she sets out, so a box on the helper's page needs no search.
  if town.value != (Town { ..@town.value, surprises: town.surprises }) {
    @departures = departure.times_in(town)
  }

  @town_text = text
  @town = town
  @unsaved_choices.clear()
  if @selected_trip >= @town.outings.size { @selected_trip = 0 }
}

// Returns none if no way is on time.
pub fn App.sets_out(self, outing: Outing) -> Start? {
  if outing.due is none { Start { leaves: try outing.leaves } } else { @departures.get(outing) }
}

// The trips that can't be made in time, or at all. One with no due time takes a search.
pub fn App.trips_with_no_way(self) -> List<Outing> {
  @town.outings.filter(outing => match outing.due {
    some(_) => @sets_out(outing) is none
    none => not departure.has_way(@town, outing)
  })
}

// Starts the selected trip, if the town has one, or else says why it can't.
pub fn App.start_trip(edit self) {
  // Each trip begins on a day when nothing has gone wrong, in the town as the helper has it now.
  claim if @town.outings.get(@selected_trip) is some(outing) and @sets_out(outing) is some(start) {
    @screen is :practicing(practice)
      and practice.trip.outing == Outing { ..outing, leaves: start.leaves, spare: start.spare }
      and identical(practice.day_at_start.town, old @town)
      and practice.day_at_start.troubles.is_empty()
      and practice.day_at_start.closed.is_empty()
  }

  outing = @town.outings.get(@selected_trip) else return
  start = @sets_out(outing) else {
    due = minutes.clock(outing.due else panic("only a due time leaves no way in time"))
    return @go_to(
      :trips,
      "There's no way to get from {outing.title()} by {due}. Ask your helper to check its times.",
    )
  }

  seed = u32.wrap(@rng.next())
  ready = Outing { ..outing, leaves: start.leaves, spare: start.spare }
  @go_to(:practicing(Practice(Day { town: @town }, ready, seed)))
}
