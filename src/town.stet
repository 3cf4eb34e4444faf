// Everything that a helper says about a town. None of it changes during a trip.
import ./routes { Network, Site }
import ./streets { Spot, Streets }

// The helper gives a trip a start, a due time or both. She's on time in the due minute.
pub type Times = start(Int) | start_and_due(start: Int, due: Int) | due(Int)

pub fn Times.given_start(self) -> Int? {
  if self is :start(start) | :start_and_due(start, _) { start } else { none }
}

pub fn Times.due_time(self) -> Int? {
  if self is :due(due) | :start_and_due(_, due) { due } else { none }
}

// A trip as the helper wrote it. departure makes it into an Outing, which is ready to begin.
pub data TripLine { from: Site, to: Site, times: Times }

pub fn TripLine.title(self) -> Text { trip_title(@from, @to) }

pub fn trip_title(from: Site, to: Site) -> Text { "{from.name} to {to.name}" }

// `word` is its name in a town's file.
pub table Surprise | word: Str  | description: Str {
  late_bus         | "late"     | "Her bus is late"
  canceled_bus     | "canceled" | "Her bus doesn't come"
  full_bus         | "full"     | "Her bus is too full to get on"
  buses_together   | "together" | "Traffic makes other buses come with hers"
  closed_stop      | "closed"   | "Her stop is closed"
  broken_display   | "display"  | "The next-stop display is broken"
}

// The boxes that a helper has checked (true) or unchecked. It says nothing of the other surprises.
pub type Choices = Map<Surprise, Bool>

pub data Helper { name: Text = "your helper", phone: Text = "" }

pub data Town {
  name: Text = "My town",
  helper: Helper = Helper {},
  // The most minutes that a hint asks her to walk at a stretch.
  longest_walk: Size = 10,
  // How much sooner than she has to she sets out, on a trip that has only a due time.
  spare_minutes: Size = 5,
  // How long the hints try to have her at a stop before its bus, when she changes buses.
  change_minutes: Size = 0,
  // The surprises that the helper allows.
  surprises: List<Surprise> = [],
  streets: Streets = Streets.new(),
  stops: Map<Spot, Site> = Map(),
  places: List<Site> = [],
  network: Network = Network.new(),
  trip_lines: List<TripLine> = [],
}
