// The pocket card that a finished trip becomes.
import unicode
import extra/tui
import ./day { Day }
import ./routes { Sign, Site }
import ./town { Helper, Outing }
import ./trip { Ride, Trip }

// The columns of text between the card's edges, which makes it about as wide as a pocket.
const width = 38

// One bus, with each stop from where she gets on to where she gets off.
pub data Part { sign: Sign, stops: List<Site> }

pub data Card { outing: Outing, parts: List<Part>, helper: Helper, is_usual_way: Bool }

// Returns none unless she has arrived. `usual` has the rides that the first hint had in mind.
pub fn of(trip: Trip, usual: [Ride]) -> Card? {
  claim (result is not none) == trip.has_arrived()
  claim if result is some(card) { card.is_record_of(trip) }

  if not trip.has_arrived() { return none }
  var parts = List<Part>()
  for ride in trip.rides { parts.push(part_for(trip.day, ride)) }
  is_usual_way = parts.map(part => part.stops) == usual.map(ride => part_for(trip.day, ride).stops)
  Card { outing: trip.outing, parts, helper: trip.day.town.helper, is_usual_way }
}

// It names her trip and her helper. It has her rides in order, and each has just the stops that the
// bus took her through, in order.
pub spec fn Card.is_record_of(self, trip: Trip) -> Bool {
  @outing == trip.outing
    and @helper == trip.day.town.helper
    and @parts.size == trip.rides.size
    and every index, ride in trip.rides { lists_ride(@parts[index], trip.day, ride) }
}

spec fn lists_ride(part: Part, day: Day, ride: Ride) -> Bool {
  route = day.town.network.routes.get(ride.bus.route) else return false
  ride.off < route.calls.size
    and part.sign.number == route.number
    and part.sign.destination == route.calls[route.calls.size - 1].stop.name
    and part.stops.size == ride.off - ride.on + 1
    and every index, stop in part.stops { stop == route.calls[ride.on + index].stop }
}

fn part_for(day: Day, ride: Ride) -> Part {
  claim lists_ride(result, day, ride)

  calls = day.route(ride.bus).calls[ride.on..ride.off + 1]
  Part { sign: day.sign(ride.bus), stops: calls.map(call => call.stop) }
}

// The card with an edge to cut along, in plain characters that any printer has.
pub fn Card.lines(self) -> List<Text> {
  edge = "+{"-".repeat(width + 2)}+"
  var rows = wrapped("", @outing.title())
  rows.push("=".repeat(width))

  var spot = @outing.from.spot
  for part in @parts {
    first = part.stops[0]
    verb = if first.spot == spot { "Wait at" } else { "Walk to" }
    rows.append(wrapped("", "{verb} the {first.name} stop, on {first.address()}."))
    rows.append(wrapped("", "Take the {part.sign.words()}."))
    for index, stop in part.stops {
      rows.append(wrapped("{index + 1}. ".pad_start(5), "{stop.name}{cue(index, part.stops.size)}"))
    }

    rows.push("")
    spot = part.stops[part.stops.size - 1].spot
  }

  if spot != @outing.to.spot {
    rows.append(wrapped("", "Walk to {@outing.to.name}, on {@outing.to.address()}."))
    rows.push("")
  }

  if not @is_usual_way { rows.append(wrapped("", "This isn't the usual way.")) }
  rows.append(wrapped("", "Need help? Call {@helper.name}. {@helper.phone}"))
  [edge] + rows.map(row => "| {row}{" ".repeat(width - tui.display_width(row))} |") + [edge]
}

fn cue(index: Size, count: Size) -> Str {
  match (index == 0, count - index) {
    (true, 2) => " - GET ON, then RING"
    (true, _) => " - GET ON"
    (false, 2) => " - then RING"
    (false, 1) => " - GET OFF"
    else => ""
  }
}

// Wraps the words to fit the card, with a label before the first row and as much space before the
// rest. A control character, such as a word processor's line break, is printed as a space.
fn wrapped(label: Str, words: Str) -> List<Text> {
  var text = "", rows = List<Text>()
  for char in words.chars {
    text.push_char(if char.is_unsafe_to_print() { ' ' } else { char })
  }

  for runs in tui.wrap([tui.Run { text }], width - label.size) {
    margin = if rows.is_empty() { "{label}" } else { " ".repeat(label.size) }
    rows.push("{margin}{unicode.trim(runs.map(run => run.text).join(""))}")
  }

  rows
}
