// Towns and trips that several modules' tests use.
import ./day { Bus, Day }
import ./minutes
import ./routes { Site }
import ./streets { Direction }
import ./town { Outing, Town }
import ./town_file
import ./trip { Action, Trip }

pub fn town_from(text: Str) -> Frozen<Town> {
  Frozen.of(town_file.parse(text) catch problem { panic("{problem.advice}") })
}

pub fn maple_bay() -> Day { Day { town: town_from(town_file.invented) } }

pub fn time(text: Str) -> Int { minutes.parse(text) else panic("not a time") }

// The bus with this sign that leaves its first stop at this time.
pub fn bus(day: Day, sign: Str, start: Str) -> Bus {
  route = day.town.network.routes.find_where(route => route.sign().words() == sign)
  Bus { route: route else panic("no such sign"), start: time(start) }
}

pub fn stop(day: Day, name: Str, side: Direction) -> Site {
  day.town.stops.values().first_where(stop => stop.name == name and stop.side == side)
    else panic("no such stop")
}

// A trip to the swimming pool, for someone who is already at the right stop.
pub fn from_bakery(day: Day, at: Str) -> Trip {
  to = day.town.outings[0].to
  Trip(day, Outing { from: stop(day, "Bakery", :south), to, leaves: time(at) })
}

pub fn act_all(edit trip: Trip, actions: [Action]) {
  for action in actions {
    _ = trip.act(action) catch refusal { panic("refused: {refusal}") }
  }
}
