// Which screen is showing, and the ways from one to another.
import random
import ./day { Day }
import ./departure
import ./draft { Draft }
import ./minutes
import ./practice { Practice }
import ./town { Choices, Surprise, Town, TripLine }
import ./trip { Outing }

pub type Screen = trips | practicing(Practice) | helper | editing(Draft)

// A question that's asked over a trip's screen.
pub type TripDialog = phone_for_help | phone_ahead(arrival: Int) | leave

pub type App {
  // Where the helper's town is kept.
  pub path: Path,
  pub readonly town: Frozen<Town>,
  // The town's trips, each ready to begin, or none if it has no way in time. They're kept since a
  // due time takes a search, which is too slow for every key.
  pub readonly outings: Frozen<List<Outing?>>,
  // The text that `town` was read from or saved as. It stands in for the file if that's gone.
  pub town_text: Text,
  // Choices that `town` has, but that couldn't be saved. The next save of the file takes them
  // along.
  pub unsaved_choices: Choices = Map(),
  pub screen: Screen = :trips,
  pub selected_trip: Size = 0,
  pub selected_surprise: Size = 0,
  // Which of a finished trip's cards is showing.
  pub selected_card: Size = 0,
  pub trip_dialog: TripDialog? = none,
  // A line for the screen that's showing.
  pub notice: Text = "",
  pub rng: random.Rng,
}
  claim departure.are_outings_for(@outings.value, @town.trip_lines)

pub fn App.new(take path: Path, take town_text: Text, take town: Frozen<Town>, seed: Int) -> App {
  App {
    path,
    outings: Frozen.of(departure.outings_in(town)),
    town,
    town_text,
    rng: random.new(seed),
  }
}

pub fn App.go_to(edit self, take screen: Screen, notice: Str = "") {
  @screen = screen
  @selected_card = 0
  @trip_dialog = none
  @notice = notice
}

pub fn App.use_saved_town(edit self, take text: Text, take town: Frozen<Town>) {
  // Surprises don't change when she sets out, so a box on the helper's page needs no search.
  if town.value != (Town { ..@town.value, surprises: town.surprises }) {
    @outings = Frozen.of(departure.outings_in(town))
  }

  @town_text = text
  @town = town
  @unsaved_choices.clear()
  if @selected_trip >= @outings.size { @selected_trip = 0 }
}

// Changes the surprises in the town that's running, and not in its file.
pub fn App.allow_surprises(edit self, allowed: [Surprise]) {
  @town.edit_value(town => town.surprises = copy allowed)
}

// The trips that can't be made in time, or at all. One with no due time takes a search.
pub fn App.trips_with_no_way(self) -> List<TripLine> {
  var stuck = List<TripLine>()
  for index, line in @town.trip_lines {
    can_be_made = @outings[index] is some(outing)
      and (outing.due is not none or departure.has_way(@town, outing))
    if not can_be_made { stuck.push(line) }
  }

  stuck
}

// Starts the selected trip, if the town has one, or else says why it can't.
pub fn App.start_trip(edit self) {
  // Each trip begins on a day when nothing has gone wrong, in the town as the helper has it now.
  claim if @town.trip_lines.get(@selected_trip) is some(line)
      and @outings[@selected_trip] is some(outing) {
    @screen is :practicing(practice)
      and practice.trip.outing == outing
      and departure.is_outing_for(outing, line)
      and identical(practice.day_at_start.town, old @town)
      and practice.day_at_start.troubles.is_empty()
      and practice.day_at_start.closed.is_empty()
  }

  line = @town.trip_lines.get(@selected_trip) else return
  outing = @outings[@selected_trip] else {
    due = minutes.clock(line.times.due_time() else panic("only a due time leaves no way in time"))
    return @go_to(
      :trips,
      "There's no way to get from {line.title()} by {due}. Ask your helper to check its times.",
    )
  }

  seed = u32.wrap(@rng.next())
  @go_to(:practicing(Practice(Day { town: @town }, outing, seed)))
}
