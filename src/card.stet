// The pocket cards that a finished trip becomes.
import unicode
import extra/tui
import ./day { Bus, Day }
import ./minutes
import ./plan { Plan }
import ./routes { Sign, Site }
import ./streets { Spot }
import ./town { Helper }
import ./trip { Outing, Ride, Trip }

// The columns of text between the card's edges, which makes it about as wide as a pocket.
const width = 38

// One bus, with each stop from where she gets on to where she gets off.
pub data Part {
  sign: Sign,
  stops: List<Site>,
  // When the timetable has it at the first of them, and at the last.
  time: Int,
  off_time: Int,
  // If so, another timetable brings a bus with this sign in the same minute, which may be slower.
  has_twin: Bool,
  // If so, a bus at her stop may have this sign and yet have been where she's going already.
  comes_more_than_once: Bool,
  // If so, the timetable leaves her fewer minutes than the helper asked for to change to this bus.
  follows_quick_change: Bool = false,
}

pub data Card {
  outing: Outing,
  parts: List<Part>,
  helper: Helper,
  is_usual_way: Bool,
  shows_times: Bool = false,
}

// The cards of a trip, in the order that she's shown them. `usual` is the way that the first hint
// had in mind, and is none if that hint was to phone.
pub fn all_of(trip: Trip, usual: Plan?) -> List<Card> {
  claim are_cards_of(result, trip, usual.map(way => way.rides()))

  if not trip.has_arrived() { return [] }
  var today = card_for(trip, trip.rides)

  // With no usual way, a card that has any bus on it says that it isn't the usual way.
  way = usual else return [Card { ..today, is_usual_way: trip.rides.is_empty() }]
  usual_card = card_for_usual_way(trip, way)
  today.is_usual_way = today.stops() == usual_card.stops()
  if not today.is_usual_way { return [usual_card, today] }

  // Today's bus may have been a later or a slower one along the same stops.
  if usual_card.shows_times { [usual_card] } else { [today] }
}

// The rule for cards. She has none until she arrives, and then the last is of the way that she
// came. If there's a usual way with other stops, that card says so, and the usual way's comes
// before it. With a due time, the usual way's card has that way's signs and times, and no other
// card has times.
pub spec fn are_cards_of(cards: [Card], trip: Trip, usual: List<Ride>?) -> Bool {
  if not trip.has_arrived() { return cards.size == 0 }
  today = cards.last() else return false
  is_timed = usual is not none and trip.outing.due is not none
  today.has_stops_of(trip.day, trip.rides) and cards[0].shows_times == is_timed and match usual {
    none => cards.size == 1 and today.is_record_of(trip, trip.rides)
    some(rides) if today.has_stops_of(trip.day, rides) => cards.size == 1
      and today.is_record_of(trip, if is_timed { rides } else { trip.rides })
      and today.is_usual_way
    some(rides) => cards.size == 2
      and cards[0].is_record_of(trip, rides)
      and cards[0].is_usual_way
      and today.is_record_of(trip, trip.rides)
      and not today.is_usual_way
      and not today.shows_times
  }
}

// It names her trip and her helper. It has these rides in order, each with its own sign, stops and
// times.
spec fn Card.is_record_of(self, trip: Trip, rides: [Ride]) -> Bool {
  @outing == trip.outing
    and @helper == trip.day.town.helper
    and @has_stops_of(trip.day, rides)
    and every index, ride in rides { names_bus(@parts[index], trip.day, ride) }
}

// Each part has just the stops that its ride goes through, in order.
spec fn Card.has_stops_of(self, day: Day, rides: [Ride]) -> Bool {
  @parts.size == rides.size
    and every index, ride in rides { lists_stops(@parts[index].stops, day, ride) }
}

spec fn lists_stops(stops: [Site], day: Day, ride: Ride) -> Bool {
  route = day.town.network.routes.get(ride.bus.route) else return false
  ride.off < route.calls.size
    and stops.size == ride.off - ride.on + 1
    and every index, stop in stops { stop == route.calls[ride.on + index].stop }
}

spec fn names_bus(part: Part, day: Day, ride: Ride) -> Bool {
  route = day.town.network.routes.get(ride.bus.route) else return false
  part.sign.number == route.number
    and part.sign.destination == route.calls[route.calls.size - 1].stop.name
    and route.calls.get(ride.on) is some(call)
    and part.time == ride.bus.start + call.offset
    and route.calls.get(ride.off) is some(off)
    and part.off_time == ride.bus.start + off.offset
    and part.has_twin == is_twin_due(day, ride.bus, call.stop.spot, part.time)
}

// Another timetable with her bus's sign picks up at this stop in this minute.
spec fn is_twin_due(day: Day, hers: Bus, spot: Spot, time: Int) -> Bool {
  any index, route in day.town.network.routes {
    index != hers.route
      and route.sign() == day.sign(hers)
      and any call in route.calls[..route.calls.size - 1] {
        call.stop.spot == spot and any start in route.starts { start + call.offset == time }
      }
  }
}

fn card_for(trip: Trip, rides: [Ride]) -> Card {
  claim result.is_record_of(trip, rides) and result.is_usual_way and not result.shows_times

  parts = rides.map(ride => part_for(trip.day, ride))
  Card { outing: trip.outing, parts, helper: trip.day.town.helper, is_usual_way: true }
}

// Only this card may have times, so only it can say that a change is quick.
fn card_for_usual_way(trip: Trip, way: Plan) -> Card {
  claim result.is_record_of(trip, way.rides()) and result.is_usual_way
  claim result.shows_times == (trip.outing.due is not none)

  var card = card_for(trip, way.rides())
  card.shows_times = trip.outing.due is not none
  for index, edit part in card.parts {
    part.follows_quick_change = way.is_quick_change(index, trip.day.town.change_minutes)
  }

  card
}

fn Card.stops(self) -> List<List<Site>> { @parts.map(part => part.stops) }

fn part_for(day: Day, ride: Ride) -> Part {
  claim lists_stops(result.stops, day, ride) and names_bus(result, day, ride)

  route = day.route(ride.bus)
  spot = route.calls[ride.on].stop.spot
  time = ride.bus.start + route.calls[ride.on].offset
  Part {
    sign: route.sign(),
    stops: route.calls[ride.on..ride.off + 1].map(call => call.stop),
    time,
    off_time: ride.bus.start + route.calls[ride.off].offset,
    has_twin: has_twin(day, ride.bus, spot, time),
    comes_more_than_once: route.picks_up_more_than_once(spot),
  }
}

fn has_twin(day: Day, hers: Bus, spot: Spot, time: Int) -> Bool {
  claim result == is_twin_due(day, hers, spot, time)

  sign = day.sign(hers)
  for index, route in day.town.network.routes {
    if index != hers.route and route.sign() == sign and route.picks_up_at(spot, time) {
      return true
    }
  }

  false
}

// The card with an edge to cut along, in plain characters that any printer has.
pub fn Card.lines(self) -> List<Text> {
  edge = "+{"-".repeat(width + 2)}+"
  var rows = wrapped("", @outing.title())
  rows.push("=".repeat(width))
  if @shows_times { rows.push("Leave at {minutes.clock(@outing.leaves())}.") }

  var spot = @outing.from.spot
  for part in @parts {
    (first, last) = (part.stops[0], part.stops[part.stops.size - 1])
    verb = if first.spot == spot { "Wait at" } else { "Walk to" }
    rows.append(wrapped("", "{verb} the {first.name} stop, on {first.address()}."))
    if @shows_times and part.follows_quick_change { rows.push("This change is quick.") }
    at = if @shows_times { " at {minutes.clock(part.time)}" } else { "" }
    rows.append(wrapped("", "Take the {part.sign.words()}{at}."))
    if @shows_times and part.has_twin {
      off = "{last.name} at {minutes.clock(part.off_time)}"
      rows.append(wrapped("", "Ask the driver if this bus gets to {off}."))
    }

    if part.comes_more_than_once {
      rows.append(
        wrapped(
          "",
          "This bus comes here more than once. Show the driver this card before you get on.",
        )
      )
    }

    for index, stop in part.stops {
      rows.append(wrapped("{index + 1}. ".pad_start(5), "{stop.name}{cue(index, part.stops.size)}"))
    }

    rows.push("")
    spot = last.spot
  }

  if spot != @outing.to.spot {
    rows.append(wrapped("", "Walk to {@outing.to.name}, on {@outing.to.address()}."))
    rows.push("")
  }

  if @shows_times and @outing.due is some(due) {
    rows.append(["Be there by {minutes.clock(due)}.", ""])
  }

  if not @is_usual_way { rows.append(wrapped("", "This isn't the usual way.")) }
  rows.append(wrapped("", "Need help? Call {@helper.name}. {@helper.phone}"))
  [edge] + rows.map(row => "| {row}{" ".repeat(width - tui.display_width(row))} |") + [edge]
}

fn cue(index: Size, count: Size) -> Str {
  match (index == 0, count - index) {
    (true, 2) => " - GET ON, then RING"
    (true, _) => " - GET ON"
    (false, 2) => " - then RING"
    (false, 1) => " - GET OFF"
    else => ""
  }
}

// Wraps the words to fit the card, with a label before the first row and as much space before the
// rest. A control character, such as a word processor's line break, is printed as a space.
fn wrapped(label: Str, words: Str) -> List<Text> {
  var text = "", rows = List<Text>()
  for char in words.chars {
    text.push_char(if char.is_unsafe_to_print() { ' ' } else { char })
  }

  for runs in tui.wrap([tui.Run { text }], width - label.size) {
    margin = if rows.is_empty() { "{label}" } else { " ".repeat(label.size) }
    rows.push("{margin}{unicode.trim(runs.map(run => run.text).join(""))}")
  }

  rows
}
