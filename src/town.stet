// Everything that a helper says about a town. None of it changes during a trip.
import ./routes { Network, Site }
import ./streets { Spot, Streets }

// A trip to practice. `due` is the last minute in which she's on time. If the helper gave only
// that, `leaves` is none until the trip is about to start. It's then `spare` minutes before the
// start that was worked out.
pub data Outing { from: Site, to: Site, leaves: Int?, due: Int? = none, spare: Size = 0 }

// The same trip, if she used up her spare minutes before she set out.
pub fn Outing.without_spare(self) -> Outing {
  Outing { ..self, leaves: @leaves.map(leaves => leaves + @spare), spare: 0 }
}

pub fn Outing.title(self) -> Text { "{@from.name} to {@to.name}" }

// With no due time, any time will do.
pub fn Outing.is_on_time(self, arrival: Int) -> Bool { arrival <= (@due else arrival) }

// `word` is its name in a town's file.
pub table Surprise | word: Str  | description: Str {
  late_bus         | "late"     | "Her bus is late"
  canceled_bus     | "canceled" | "Her bus doesn't come"
  full_bus         | "full"     | "Her bus is too full to get on"
  buses_together   | "together" | "Traffic makes other buses come with hers"
  closed_stop      | "closed"   | "Her stop is closed"
  broken_display   | "display"  | "The next-stop display is broken"
}

// The boxes that a helper has checked (true) or unchecked. It says nothing of the other surprises.
pub type Choices = Map<Surprise, Bool>

pub data Helper { name: Text = "your helper", phone: Text = "" }

pub data Town {
  name: Text = "My town",
  helper: Helper = Helper {},
  // The most minutes that a hint asks her to walk at a stretch.
  longest_walk: Size = 10,
  // How much sooner than she has to she sets out, on a trip that has only a due time.
  spare_minutes: Size = 5,
  // How long the hints try to have her at a stop before its bus, when she changes buses.
  change_minutes: Size = 0,
  // The surprises that the helper allows.
  surprises: List<Surprise> = [],
  streets: Streets = Streets.new(),
  stops: Map<Spot, Site> = Map(),
  places: List<Site> = [],
  network: Network = Network.new(),
  outings: List<Outing> = [],
}
