import random
import ./ely {
  Ely, ely_with_backup_bus, ely_with_choice_of_changes, ely_with_harder_way, ely_with_two_changes,
  five, from_mill, nine, seven, three, timetable,
}
import ./play { follow_hints, follow_hints_to, hint_or_slip, practice_in, practice_of, random_slip }
import ./practice { Practice }
import ./departure
import ./routes { Call, Route }
import ./samples {
  act_all, from_bakery, maple_bay, random_town, random_trip, random_trip_with_waits, time, trip_in,
}
import ./streets { Direction }
import ./town { Surprise, Town }
import ./trip { Action }

fn card_text(practice: Practice) -> Text {
  (practice.cards().last() else panic("no card")).lines().join("\n")
}

test "the card of a trip with a change of bus has both rides" {
  var practice = practice_of(trip_in(maple_bay().town, 4))
  follow_hints(edit practice)
  expect card_text(practice) == """
    +----------------------------------------+
    | Home to Beach Cafe                     |
    | ====================================== |
    | Walk to the Bakery stop, on the south  |
    | side of High Street.                   |
    | Take the 12 to Hospital.               |
    |   1. Bakery - GET ON                   |
    |   2. Library - then RING               |
    |   3. Market - GET OFF                  |
    |                                        |
    | Wait at the Market stop, on the south  |
    | side of High Street.                   |
    | Take the 7 to Harbor.                  |
    |   1. Market - GET ON                   |
    |   2. Theater - then RING               |
    |   3. Fish Dock - GET OFF               |
    |                                        |
    | Walk to Beach Cafe, on the south side  |
    | of Beach Walk.                         |
    |                                        |
    | Need help? Call Sam. 555-0142          |
    +----------------------------------------+
    """
}

test "with a due time, the card has times" {
  town = ely_with_harder_way("8:36 by 9:00").town()
  var practice = practice_in(town)
  follow_hints(edit practice)
  expect card_text(practice) == """
    +----------------------------------------+
    | Home to Work                           |
    | ====================================== |
    | Leave at 8:36.                         |
    | Walk to the Bridge stop, on the south  |
    | side of Fore Hill.                     |
    | Take the 7 to Market at 8:40.          |
    |   1. Bridge - GET ON, then RING        |
    |   2. Market - GET OFF                  |
    |                                        |
    | Wait at the Market stop, on the south  |
    | side of Fore Hill.                     |
    | Take the 3 to Church at 8:46.          |
    |   1. Market - GET ON, then RING        |
    |   2. Church - GET OFF                  |
    |                                        |
    | Walk to Work, on the south side of     |
    | Fore Hill.                             |
    |                                        |
    | Be there by 9:00.                      |
    |                                        |
    | Need help? Call Jo. 555-0100           |
    +----------------------------------------+
    """
}

test "after another bus along the same stops, a card with times keeps the usual sign" {
  (times, expected) =
    each(("8:26 by 9:00", "Take the 9 to Church at 8:35."), ("8:26", "Take the X9 to Church."))
  town = ely_with_harder_way(times).with_bus(timetable("X9", "8:37", "Bridge", "Church", 20)).town()
  var practice = practice_in(town)
  for _ in 0..4 { practice.act(:walk(:east)) }
  for _ in 0..6 { practice.act(:wait) }
  follow_hints(edit practice)
  expect practice.trip.clock == time("8:58") and practice.cards().size == 1
  expect card_text(practice).contains(expected)
}

// The card of a trip that's made by the hints, as one line.
fn card_words_in(ely: Ely) -> Text { words_of(first_card_in(ely)) }

fn words_of(card: Card) -> Text {
  card.lines().map(line => line.trim_chars("|").trim()).join(" ")
}

test "the card has the buses that leave her time to change, if any are on time" {
  (times, change_minutes, first, second) = each(
    ("8:00", 3, "7 to Market.", "5 to Church."),
    ("by 9:00", 3, "7 to Market at 8:25.", "5 to Church at 8:34."),
    ("by 9:00", 5, "7 to Market at 8:05.", "3 to Church at 8:16."),
    ("by 8:20", 3, "7 to Market at 8:05.", "3 to Church at 8:11."),
  )
  words = card_words_in(ely_with_choice_of_changes(times, change_minutes))
  expect words.contains("Take the {first}") and words.contains("Take the {second}")
}

// A card's buses and warnings of a quick change, as in "7 at 8:05, quick, 3 at 8:12".
fn buses_on(card: Card) -> Text {
  rows = card.lines().map(line => "{line.trim_chars("|").trim()}")
  rows
    .filter_map(row => match row.trim_suffix(".").words().list() {
      ["This", "change", "is", "quick"] => some("quick")
      ["Take", "the", number, "to", _, "at", at] => "{number} at {at}"
      ["Take", "the", number, "to", _] => "{number}"
      else => none
    })
    .join(", ")
}

fn first_card_in(ely: Ely) -> Card {
  var practice = practice_in(ely.town())
  follow_hints(edit practice)
  practice.cards()[0]
}

test "a card with times warns of a quick change, just above the bus that follows it" {
  card = first_card_in(ely_with_two_changes())
  expect buses_on(card) == "7 at 8:05, quick, 3 at 8:12, 5 at 8:20"
  expect words_of(card).contains("Fore Hill. This change is quick. Take the 3 to Mill at 8:12.")
}

test "a change is quick if it has fewer minutes than the setting" {
  (change, expected) =
    each((0, "3 at 8:10"), (4, "5 at 8:14"), (5, "quick, 5 at 8:14"), (15, "quick, 5 at 8:14"))
  ely = Ely {
    times: "8:00 by 9:00",
    buses: [seven("8:05"), three("8:10"), five("8:14")],
    change_minutes: change,
  }

  expect buses_on(first_card_in(ely)) == "7 at 8:05, {expected}"
}

test "a card warns of a quick change with only a due time too, but never if it has no times" {
  (times, sevens, threes, expected) = each(
    ("by 18:00", "8:05, 17:05", "8:12, 17:12", "7 at 17:05, quick, 3 at 17:12"),
    ("by 18:00", "16:35, 17:05", "17:12", "7 at 16:35, 3 at 17:12"),
    ("8:00", "8:05", "8:12", "7, 3"),
  )
  expect buses_on(first_card_in(Ely { times, buses: [seven(sevens), three(threes)] })) == expected
}

test "her start and her first hint each keep to the limit by their own sum" {
  card = first_card_in(Ely { times: "by 9:00", buses: [seven("8:05, 8:35"), three("8:10, 8:41")] })
  expect words_of(card).contains("Leave at 7:58.")
  expect buses_on(card) == "7 at 8:05, quick, 3 at 8:10"
}

fn slow_seven() -> Text { seven("8:05", 9) }

test "if two timetables bring her sign in one minute, she's to ask the driver" {
  words = card_words_in(ely_with_choice_of_changes("8:00 by 9:00").with_bus(slow_seven()))
  expect words.contains(
    "Take the 7 to Market at 8:05. Ask the driver if this bus gets to Market at 8:10. 1. Bridge"
  )
  expect words.contains("Take the 5 to Church at 8:14. 1. Market")
}

test "she isn't to ask the driver with no due time, or about another sign, minute or stop" {
  (times, other) = each(
    ("8:00", slow_seven()),
    ("8:00 by 9:00", ""),
    ("8:00 by 9:00", seven("8:06", 9)),
    ("8:00 by 9:00", seven("8:00")),
    ("8:00 by 9:00", timetable("8", "8:05", "Bridge", "Market", 9)),
    ("8:00 by 9:00", timetable("7", "8:05", "Bridge", "Mill", 30)),
  )
  expect not card_words_in(ely_with_choice_of_changes(times).with_bus(other))
    .contains("Ask the driver")
}

test "on a loop, she asks about a bus's second time round, but not its end or her own timetable" {
  (starts, twin_start, asks) =
    each(("8:05", "7:50", true), ("8:05", "7:40", false), ("7:50, 8:05", "7:00", false))
  calls =
    "+0 Bridge, south\n+6 Church, south\n+15 Bridge, south\n+20 Mill, south\n+25 Bridge, south"
  buses: List<Text> = ["bus 9: {starts}\n{calls}", "bus 9: {twin_start}\n{calls}"]
  words = card_words_in(Ely { ..ely_with_backup_bus(), times: "8:00 by 9:00", buses })
  question = if asks { "Ask the driver if this bus gets to Church at 8:11. " } else { "" }
  expect words.contains(
    "Take the 9 to Bridge at 8:05. {question}This bus comes here more than once."
  )
}

test "the question for the driver is on the usual card whatever happened, and never a detour's" {
  surprises = each("canceled", "late", "closed")
  town =
    Ely { ..ely_with_choice_of_changes("8:00 by 9:00"), surprises }.with_bus(slow_seven()).town()
  var practice = practice_in(town, u32(each(0..4)))
  follow_hints(edit practice)
  cards = practice.cards()
  expect words_of(cards[0]).contains("Ask the driver if this bus gets to Market at 8:10.")
  expect cards[1..].all(detour => not words_of(detour).contains("Ask the driver"))
}

// The time in a sentence that ends with one.
fn time_after(words: Str, start: Str) -> Int {
  time((words.cut_text(start).1 else panic("it doesn't say {start}")).cut('.').0)
}

fn walk_to(edit trip: Trip, goal: Site) {
  streets = copy trip.day.town.streets
  while trip.position is :on_foot(here) and here != goal.spot {
    steps = streets.distance(here, goal.spot, trip.day.town.longest_walk) else panic("it's too far")
    direction = Direction.all.first_where(direction => {
      streets.neighbor(here, direction) is some(next)
        and streets.distance(next, goal.spot, steps - 1) is not none
    })

    act_all(edit trip, [:walk(direction else panic("no step is nearer"))])
  }
}

// Makes the trip with no hints, by the printed times and signs, on a day when nothing goes wrong.
// The card has to warn of just those changes that leave her too few minutes.
fn expect_to_be_on_time_by(card: Card, town: Frozen<Town>, minutes_late: Int) {
  words = words_of(card)
  leaves = time_after(words, "Leave at ") + minutes_late
  var trip = Trip.at(Day { town }, card.outing, leaves)
  sections = words.split_text("Take the ").list()
  for index, ride in sections[1..] {
    stops = card.parts[index].stops
    walk_to(edit trip, stops[0])
    is_quick = index > 0 and time_after(ride, " at ") - trip.clock < town.change_minutes
    expect sections[index].ends_with("This change is quick. ") == is_quick
    while trip.clock < time_after(ride, " at ") { act_all(edit trip, [:wait]) }
    expect trip.clock == time_after(ride, " at ")

    // On a route with a loop, the driver tells her which bus has these stops next.
    signed = trip.buses_here().filter(arrival => ride.starts_with("{arrival.sign.words()} at"))
    var choice = signed.filter(
      arrival => trip.day.route(arrival.bus).stops()[arrival.call..].first_items(stops.size)
        == stops
    )

    question = ride.cut_text("Ask the driver if this bus gets to {stops[stops.size - 1].name}").1
    expect (question is not none) == signed.any(other => other.bus.route != signed[0].bus.route)
    if question is some(rest) {
      choice.retain(arrival => {
        trip.day.time_at(arrival.bus, arrival.call + stops.size - 1) == time_after(rest, " at ")
      })
    }

    hers = choice.last() else panic("her bus isn't here")

    act_all(edit trip, [:board(hers.bus, hers.call)])
    for _ in 2..stops.size { act_all(edit trip, [:ride]) }
    act_all(edit trip, [:ring, :ride, :get_off])
  }

  walk_to(edit trip, card.outing.to)
  expect trip.has_arrived() and trip.clock <= time_after(words, "Be there by ")
}

// Another timetable with the route's sign and starts, whose buses may fall behind at each stop.
fn slower(route: Route, edit rng: random.Rng) -> Route {
  var calls = List<Call>(), delay = 0
  for call in route.calls {
    delay += rng.below(2)
    calls.push(Call { ..call, offset: call.offset + delay })
  }

  Route { ..route, calls }
}

test "whatever happened today, her first card gets her there on time, even its spare minutes late" (
  seed: u32,
  allowed: List<Surprise>,
) {
  set_time_limit(120s)
  var rng = random.new(seed)
  for round in 0..28 {
    var drawn = if round % 4 == 0 {
      random_trip_with_waits(edit rng).day.town.into_owned()
    } else {
      random_town(edit rng)
    }

    (drawn.surprises, drawn.spare_minutes) = (allowed, rng.below(8))
    for route in copy drawn.network.routes {
      if rng.below(2) == 0 { drawn.network.add(slower(route, edit rng)) }
    }

    :start(start) = drawn.trip_lines[0].times else panic("it has a due time already")
    due = 15 + rng.below(40)
    has_only_due_time = rng.below(2) == 0
    drawn.trip_lines[0].times = if has_only_due_time {
      :due(due)
    } else {
      :start_and_due(start, due)
    }

    town = Frozen.of(drawn)
    if departure.outings_in(town)[0] is none { continue }
    var practice = practice_in(town, seed)
    for _ in 0..rng.below(20) { practice.act(hint_or_slip(practice, edit rng, one_in: 3)) }

    practice.phone_ahead()
    follow_hints(edit practice)
    cards = practice.cards()
    usual = cards.first() else continue
    expect_to_be_on_time_by(usual, town, 0)
    if has_only_due_time and usual.outing.leaves() != 0 {
      expect_to_be_on_time_by(usual, town, town.spare_minutes)
    }

    expect cards[1..].all(detour => not detour.lines().join("").contains(":"))
    expect cards[1..].all(detour => not words_of(detour).contains("quick"))
  }
}

// The rides that the hints take, and then those on her card.
fn buses_with_spare_minutes(take drawn: Town, spare_minutes: Size) -> (List<Ride>, List<Part>) {
  town = Frozen.of(Town { ..drawn, spare_minutes })
  var practice = practice_in(town)
  follow_hints(edit practice)
  (practice.trip.rides, practice.cards()[0].parts)
}

test "the spare minutes never change the buses that the hints take, or those on her card" (
  seed: u32,
) {
  set_time_limit(120s)
  var rng = random.new(seed)
  for _ in 0..20 {
    var town = random_town(edit rng)
    town.trip_lines[0].times = :due(15 + rng.below(40))
    if departure.outings_in(Frozen.of(town))[0] is none { continue }
    expect buses_with_spare_minutes(town, rng.below(61)) == buses_with_spare_minutes(town, 0)
  }
}

test "there's no card before she arrives" {
  expect practice_of(from_bakery(maple_bay(), "9:00")).cards().is_empty()
}

test "a detour is on the card, which says so, but a later bus isn't a detour" {
  var practice = practice_in(maple_bay().town)
  (slip_at, slip, is_detour) =
    each(("Ring", Action.ride, true), ("Wait", Action.walk(:west), false))
  follow_hints_to(edit practice, slip_at)
  practice.act(slip)
  for _ in 0..10 { practice.act(:wait) }
  follow_hints(edit practice)
  expect card_text(practice).contains("6. Hospital - GET OFF") == is_detour
  expect card_text(practice).contains("This isn't the usual way.") == is_detour
}

// The card of a trip by the 9 from Bridge to Church, with these stops added to the end of its
// route.
fn card_with_longer_route(calls: Str) -> Text {
  town = Ely {
    ..ely_with_backup_bus(),
    buses: ["{nine("8:05", 6)}\n{calls}", from_mill("7", "8:30", 6)],
  }.town()

  var practice = practice_in(town)
  follow_hints(edit practice)
  card_text(practice)
}

test "a card warns of a bus that picks up twice at her stop" {
  expect card_with_longer_route("+12 Bridge, south\n+14 Mill, south").contains("""
    | Take the 9 to Mill.                    |
    | This bus comes here more than once.    |
    | Show the driver this card before you   |
    | get on.                                |
    |   1. Bridge - GET ON, then RING        |
    """)
}

test "a card doesn't warn of a bus that ends at her stop, or comes back to another side or stop" {
  calls = each(
    "+12 Bridge, south",
    "+12 Bridge, north\n+14 Mill, south",
    "+12 Mill, south\n+14 Church, south\n+16 Mill, north",
  )
  expect not card_with_longer_route(calls).contains("more than once")
}

test "a long or wide name wraps inside the card" (name: Text) { expect_to_fit(name) }

test "a name with a control character at the card's edge stays inside it" {
  expect_to_fit("aaaaaaaaaaaaaaaaaaaaaaaaaaaaaaaa中😀aa\x0b")
  expect_to_fit("{"a".repeat(each(36..=39))}{each("\t", "\x0c", "\x1b", "\u{85}", "\u{2028}")}")
}

test "a name with any kind of space at the card's edge stays inside it" {
  expect_to_fit("\u{200a}a\x08\x00")
  space = each("\u{a0}", "\u{1680}", "\u{2003}", "\u{2007}", "\u{200a}", "\u{202f}", "\u{3000}")
  expect_to_fit("{"a".repeat(each(36..=39))}{space}{space}駅")
}

fn expect_to_fit(name: Text) {
  var outing = trip_in(maple_bay().town).outing
  outing.to.name = name.repeat(9)
  card = Card { outing, parts: [], helper: Helper { name }, is_usual_way: true }
  expect card.lines().all(line => tui.display_width(line) == width + 4)
}

test "the printed stops are those that she saw from the bus, in order" (
  seed: u32,
  in_maple_bay: Bool,
) {
  var rng = random.new(seed)
  start = if in_maple_bay { trip_in(maple_bay().town, rng.below(6)) } else { random_trip(edit rng) }
  var practice = practice_of(start, seed), seen = List<Text>()
  for turn in 0..1000 {
    slips = turn < 60 and rng.below(5) == 0
    action = if slips {
      random_slip(practice.trip, edit rng)
    } else {
      practice.hint().action else break
    }

    before = practice.trip.position
    practice.act(action)
    if practice.trip.position is :aboard(seat)
        and action is not :ring
        and practice.trip.position != before {
      seen.push(practice.trip.day.stop(seat.bus, seat.call).name)
    }
  }

  cards = practice.cards()
  expect cards.is_empty() != practice.trip.has_arrived()
  card = cards.last() else return
  printed = card.lines().filter_map(line => {
    (number, rest) = line.trim_chars("|").trim().cut_text(". ")
    if number.to_int() is none { none } else { (try rest).cut_text(" - ").0 }
  })

  expect printed.join(",") == seen.join(",")
}

// Whether one bus with this sign could be boarded at the stop at two points of its route.
fn can_be_boarded_twice(town: Frozen<Town>, sign: Sign, stop: Site) -> Bool {
  arrivals = Day { town }.arrivals(stop.spot, 0).filter(arrival => arrival.sign == sign)
  arrivals.any(one => arrivals.any(other => one.bus == other.bus and one.call != other.call))
}

test "every card warns of just those rides whose bus she could board twice at that stop" (
  seed: u32,
) {
  set_time_limit(120s)
  var rng = random.new(seed)
  for _ in 0..10 {
    start = random_trip(edit rng)
    var practice = practice_of(start, seed)
    for _ in 0..rng.below(20) { practice.act(random_slip(practice.trip, edit rng)) }

    follow_hints(edit practice)
    for card in practice.cards() {
      rides = words_of(card).split_text("Take the ").list()[1..]
      expect rides.size == card.parts.size
      for index, part in card.parts {
        warning = "This bus comes here more than once. Show the driver this card before you get on."
        expect rides[index].starts_with("{part.sign.words()}. {warning}")
          == can_be_boarded_twice(start.day.town, part.sign, part.stops[0])
      }
    }
  }
}
