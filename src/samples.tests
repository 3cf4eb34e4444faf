// Towns and trips that several modules' tests use.
import random
import ./day { Bus, Day }
import ./departure
import ./ely { Ely, timetable }
import ./minutes
import ./model { ways_by_playing }
import ./planner
import ./routes { Call, Route, Site }
import ./streets { Direction }
import ./town { Surprise, Town, TripLine }
import ./town_file
import ./trip { Action, Outing, Trip }

pub fn town_from(text: Str) -> Frozen<Town> {
  Frozen.of(town_file.parse(text) catch problem { panic("{problem.advice}") })
}

pub fn maple_bay() -> Day { Day { town: town_from(town_file.invented) } }

// A whole town in nine lines, with no settings.
pub const short_town = """
  street Fore Hill: A1 Z1
  stop Bridge: A1 south
  stop Church: Z1 south
  place Home: B1 south
  place Work: Y1 south
  bus 9: 8:05
  +0 Bridge
  +6 Church
  trip Home to Work: 8:00
  """

pub fn surprises_line(allowed: [Surprise]) -> Text {
  words = allowed.map(surprise => surprise.word).join(", ")
  "surprises: {if allowed.is_empty() { "none" } else { words[..] }}"
}

pub fn maple_bay_allowing(allowed: [Surprise]) -> Text {
  town_file.invented.replace("surprises: none", surprises_line(allowed))
}

pub fn allowing(town: Town, allowed: [Surprise]) -> Frozen<Town> {
  Frozen.of(Town { ..town, surprises: copy allowed })
}

// One of a town's trips, about to begin. Unlike the list, this starts one that can't be on time.
pub fn trip_in(town: Frozen<Town>, index: Size = 0) -> Trip {
  line = town.trip_lines[index]
  outing = match line.times.given_start() {
    some(start) => Outing { from: line.from, to: line.to, start, due: line.times.due_time() }
    none => departure.outing_for(town, line) else panic("it has no way in time")
  }

  Trip(Day { town }, outing)
}

pub fn time(text: Str) -> Int { minutes.parse(text) else panic("not a time") }

// The bus with this sign that leaves its first stop at this time.
pub fn bus(day: Day, sign: Str, start: Str) -> Bus {
  route = day.town.network.routes.find_where(route => route.sign().words() == sign)
  Bus { route: route else panic("no such sign"), start: time(start) }
}

pub fn stop(day: Day, name: Str, side: Direction) -> Site {
  day.town.stops.values().first_where(stop => stop.name == name and stop.side == side)
    else panic("no such stop")
}

// A trip to the swimming pool, for someone who is already at the right stop.
pub fn from_bakery(day: Day, at: Str) -> Trip {
  to = day.town.trip_lines[0].to
  Trip(day, Outing { from: stop(day, "Bakery", :south), to, start: time(at) })
}

pub fn act_all(edit trip: Trip, actions: [Action]) {
  for action in actions {
    _ = trip.act(action) catch refusal { panic("refused: {refusal}") }
  }
}

const small_streets = """
  street Long Road: A2 L2
  street Side Road: E1 E5 H5
  street Island Road: A8 C8
  crossing: J2
  stop Ash: A2
  stop Birch: C2
  stop Cedar: H2
  stop Elm: L2
  stop Fir: G5
  stop Gum: B8
  """

// A small town whose buses run at random for the first hour. They may loop, overtake one another
// or take no time between stops. One of its streets can be reached only by bus.
pub fn random_town(edit rng: random.Rng) -> Town {
  var town = town_from(small_streets).into_owned()
  stops = town.stops.values()
  town.longest_walk = rng.below(6)
  for number in 0..rng.below(7) {
    var calls = List<Call>(), offset = 0
    for _ in 0..2 + rng.below(5) {
      offset += rng.below(4)
      calls.push(Call { stop: stops[rng.below(stops.size)], offset })
    }

    starts = Set.of(List.filled_by(1 + rng.below(4), _ => Size(rng.below(30)))).keys().sorted()
    town.network.add(Route { number: "{number}", calls, starts }) catch _ {
      panic("a sign is in use")
    }
  }

  ends = rng.sample(stops, 2)
  town.trip_lines.push(TripLine { from: ends[0], to: ends[1], times: :start(rng.below(15)) })
  town.change_minutes = if rng.below(3) == 0 { 0 } else { rng.below(16) }
  town
}

// A trip in a random town, on a day when much has gone wrong.
pub fn random_trip(edit rng: random.Rng) -> Trip {
  var day = Day { town: Frozen.of(random_town(edit rng)) }
  for index, route in copy day.town.network.routes {
    for start in route.starts {
      bus = Bus { route: index, start }
      match rng.below(8) {
        0 => day.troubles[bus] = :late(rng.below(10))
        1 => day.troubles[bus] = :canceled
        2 => day.troubles[bus] = :full
        else => {}
      }
    }
  }

  day.closed = Set.of(rng.sample(day.town.stops.keys(), rng.below(3)))
  Trip(day, trip_in(day.town).outing)
}

// A random trip whose easiest way has a change of bus, which few have.
pub fn random_trip_with_change(edit rng: random.Rng) -> Trip {
  loop {
    trip = random_trip(edit rng)
    if planner.search(trip) is some(way) and way.bus_count() > 1 { return trip }
  }
}

// A trip in Ely that takes one change or two. Its buses may come close together, or an hour apart.
pub fn random_trip_with_waits(edit rng: random.Rng) -> Trip {
  var ely = Ely { times: "0:00", longest_walk: 2, change_minutes: 1 + rng.below(15), mill: "O1" }
  if rng.below(2) == 0 { ely.mill = "S1" }
  rides: List<(Str, Str, Int)> = [
    ("Bridge", "Market", 5),
    ("Market", "Mill", 12),
    ("Mill", "Church", 19),
    ("Market", "Church", 12),
  ]
  for number, (from, to, first) in rides.first_items(3 + rng.below(2)) {
    starts = [0, rng.below(12), 20 + rng.below(30)].filter(_ => rng.below(5) > 0) + [45]
    times = starts.map(start => minutes.clock(first + start + rng.below(5))).join(", ")
    ely.buses.push(timetable("{number}", times, from, to, 3 + rng.below(3)))
  }

  town = ely.town()
  due = if rng.below(2) == 0 { none } else { some(25 + rng.below(60)) }
  Trip(Day { town }, Outing { ..trip_in(town).outing, due })
}

// A random trip with a due time a little before or after the soonest that she could arrive.
pub fn random_trip_with_due_time(
  edit rng: random.Rng,
  allowed: [Surprise] = [],
  has_change: Bool = false,
) -> Trip {
  loop {
    trip = if has_change { random_trip_with_change(edit rng) } else { random_trip(edit rng) }
    soonest = ways_by_playing(trip, 0, none).map(way => way.arrives).min() else continue
    town = allowing(trip.day.town, allowed)
    return Trip(Day { ..trip.day, town }, Outing { ..trip.outing, due: soonest + rng.below(8) - 1 })
  }
}
