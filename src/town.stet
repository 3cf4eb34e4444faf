// Everything that a helper says about a town. None of it changes during a trip.
import ./routes { Network, Site }
import ./streets { Spot, Streets }

// A trip to practice.
pub data Outing { from: Site, to: Site, leaves: Int }

pub fn Outing.title(self) -> Text { "{@from.name} to {@to.name}" }

pub data Helper { name: Text = "your helper", phone: Text = "" }

pub data Town {
  name: Text = "My town",
  helper: Helper = Helper {},
  // The most minutes that a hint asks her to walk at a stretch.
  longest_walk: Size = 10,
  streets: Streets = Streets.new(),
  stops: Map<Spot, Site> = Map(),
  places: List<Site> = [],
  network: Network = Network.new(),
  outings: List<Outing> = [],
}
