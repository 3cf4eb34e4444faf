import ./ely {
  Ely, ely_with_backup_bus, ely_with_choice_of_changes, ely_with_harder_way,
  ely_with_harder_way_and_far_bus, ely_with_two_changes, five, from_mill, nine, seven, three,
  timetable,
}
import ./minutes
import ./model { least_sum, minutes_to_get, sum_of_way }
import ./planner
import ./play {
  choices, follow_hints, follow_hints_to, follow_hints_until, hint_or_slip, practice_in,
  practice_of, steps_by_hints,
}
import ./routes { Site }
import ./samples {
  allowing, bus, from_bakery, maple_bay, random_trip, random_trip_with_due_time,
  random_trip_with_waits, time, town_from, trip_in,
}
import ./streets { Direction }
import ./town { Town }

fn to_the_pool() -> Practice { practice_in(maple_bay().town) }

fn Practice.advice(self) -> Text { "{@hint().instruction} {@hint().reason}" }

test "the hints lead her through a whole trip, one step at a time" {
  var practice = to_the_pool()
  var said = steps_by_hints(edit practice).map(step => step.hint().instruction)
  said.dedup()
  expect practice.trip.has_arrived()
    and said == [
      "Walk south: press Down ↓",
      "Cross the road: press Down ↓",
      "Walk east: press Right →",
      "Wait here: press W.",
      "Get on the 12 to Hospital.",
      "Stay on the bus: press Space.",
      "Ring the bell: press R.",
      "Stay in your seat: press Space.",
      "Get off here: press G.",
      "Walk east: press Right →",
      "Cross the road: press Right →",
      "Walk south: press Down ↓",
    ]
}

test "after a missed bus, the hint comes back and names the next one" {
  var practice = to_the_pool()
  follow_hints_to(edit practice, "Get on")
  practice.shows_hints = false
  practice.act(:wait)
  expect practice.shows_hints and practice.news.starts_with("Your bus has left without you.")
  expect practice.advice()
    == "Wait here: press W. Your bus is the 12 to Hospital. It comes at 9:23, in 19 minutes."
}

test "a bus is given up in the minute that it can no longer be reached" {
  var practice = to_the_pool()
  for _ in 0..4 { practice.act(:wait) }
  expect not practice.is_setback and practice.advice().ends_with("12 to Hospital at 9:03.")
  practice.act(:wait)
  expect practice.news.starts_with("There isn't time") and practice.advice().ends_with("at 9:23.")
}

// From home, the 9 is a little easier than the 10. From one step further east, the 10 is.
const town_with_two_ways = """
  street Fore Hill: A1 Z1
  stop Bridge: C1 south
  stop Church: H1 south
  stop Mill: Z1 south
  place Home: F1 south
  place Work: Z1 south
  bus 9: 8:20
  +0 Bridge
  +10 Mill
  bus 10: 8:20
  +0 Church
  +12 Mill
  trip Home to Work: 8:00
  """

test "she isn't told that there's no time for a bus that's four minutes away and due in 19" {
  longest = each(3, 4)
  town = town_from("{town_with_two_ways}\nlongest walk: {longest}")
  var practice = practice_in(town)
  expect practice.advice().ends_with("for the 9 to Mill at 8:20.")
  practice.act(:walk(:east))
  expect practice.advice().ends_with("for the 10 to Mill at 8:20.")

  // The step has cost her the 9 only if its stop is now beyond the longest walk.
  expect practice.is_setback == (longest == 3)
  expect practice.news.starts_with(if longest == 3 { "That isn't the way." } else { "You walk" })
}

test "on the wrong bus, she's told to ring" {
  var practice = to_the_pool()
  follow_hints_to(edit practice, "Get on")
  practice.act(:board(bus(practice.trip.day, "21 to College", "9:00"), 1))
  expect practice.news.starts_with("This isn't the bus that you wanted.")
  expect practice.advice() == "Ring the bell: press R. Get off at the next stop, Library."
  follow_hints(edit practice)
  expect practice.trip.has_arrived()
}

test "past her stop, she's walked back from the next" {
  var practice = to_the_pool()
  follow_hints_to(edit practice, "Ring")
  practice.act(:ride)
  expect practice.news.starts_with("You have gone past your stop.")
  follow_hints(edit practice)
  expect practice.trip.has_arrived() and practice.trip.rides.map(ride => ride.off) == [6]
}

test "after the last bus, the hint is to call her helper" {
  var practice = practice_of(trip_in(maple_bay().town, 5))
  follow_hints_to(edit practice, "Get on")
  practice.act(:wait)
  expect practice.is_setback and practice.hint().action is none
  expect practice.advice().starts_with("Press P to call Sam. No bus will get you to Home")
}

// She walks so many steps toward Bridge, and waits until it's too late for the 9.
fn after_missing_the_nine(ely: Ely, steps: Int = 4) -> Practice {
  var practice = practice_in(ely.town())
  for _ in 0..steps { practice.act(:walk(:east)) }
  practice.shows_hints = false
  for _ in 0..2 { practice.act(:wait) }
  expect practice.is_setback and practice.shows_hints
  practice
}

test "after a missed bus, a fresh longest walk gets her to another" {
  (steps, now) = each((4, "8:06"), (3, "8:05"))
  var practice = after_missing_the_nine(ely_with_backup_bus(), steps)
  expect practice.trip.clock == time(now)
  expect practice.advice()
    == "Walk east: press Right → Go to the Mill stop on the south side of Fore Hill, "
      + "for the 7 to Church at 8:30."
  follow_hints(edit practice)
  expect practice.trip.has_arrived() and practice.trip.clock == time("8:37")
}

test "she's told to phone if even a fresh walk is too short" {
  practice = after_missing_the_nine(Ely { ..ely_with_backup_bus(), mill: "K1" })
  expect practice.advice().starts_with("Press P to call Jo.")
}

test "a way within the old count comes before a sooner one with a fresh walk" {
  practice = after_missing_the_nine(Ely {
    ..ely_with_backup_bus(),
    buses: [nine("8:05, 9:05", 6), from_mill("7", "8:30", 6)],
  })

  expect practice.advice()
    .starts_with("Wait here: press W. Your bus is the 9 to Church. It comes at 9:05")
}

test "she's told that her bus has gone, even if a fresh walk gets her there sooner" {
  practice = after_missing_the_nine(Ely { ..ely_with_backup_bus(), work: "H1", church: "I1" })
  expect practice.news.starts_with("Your bus has left without you.")
  expect practice.advice().contains("Work is 3 minutes away")
}

fn Practice.let_a_bus_go(edit self) {
  @wait_for_bus()
  @act(:wait)
}

// She walks to Bridge, and lets the 9 at 8:35 go.
fn at_bridge_at_8_36(ely: Ely) -> Practice {
  var practice = practice_in(ely.town())
  for _ in 0..4 { practice.act(:walk(:east)) }
  practice.let_a_bus_go()
  expect practice.trip.clock == time("8:36") and practice.is_setback
  practice
}

test "after a missed bus, the hints take a harder way if only that is on time" {
  (times, hers, arrives) = each(
    ("8:26 by 9:00", "7 to Market. It comes at 8:40", "9:00"),
    ("8:26 by 9:06", "9 to Church. It comes at 8:45", "9:06"),
    ("8:26", "9 to Church. It comes at 8:45", "9:06"),
  )
  var practice = at_bridge_at_8_36(ely_with_harder_way(times))
  expect practice.advice().starts_with("Wait here: press W. Your bus is the {hers}")
  follow_hints(edit practice)
  expect practice.trip.has_arrived() and practice.trip.clock == time(arrives)
}

test "a fresh walk keeps her on time, but only once the old count won't" {
  var practice = at_bridge_at_8_36(ely_with_harder_way_and_far_bus("8:26 by 9:00"))
  expect practice.advice().contains("7 to Market") and practice.walked == 4
  practice.let_a_bus_go()
  expect practice.is_setback and practice.walked == 0
  expect practice.advice()
    == "Walk east: press Right → Go to the Mill stop on the south side of Fore Hill, "
      + "for the 5 to Church at 8:50."
  follow_hints(edit practice)
  expect practice.trip.has_arrived() and practice.trip.clock == time("8:59")
}

test "a fresh walk that's late too doesn't start the count again" {
  var practice =
    at_bridge_at_8_36(ely_with_harder_way("8:26 by 9:00").with_bus(from_mill("5", "8:50", 10)))
  practice.let_a_bus_go()
  expect practice.walked == 4 and practice.plan?.end.time == time("9:06")
}

test "dawdling on the final walk is a setback just once, in the minute that it makes her late" {
  var practice = practice_in(ely_with_harder_way("8:26 by 9:00").town())
  follow_hints_until(edit practice, now => not now.trip.rides.is_empty())
  for count in 1..=7 {
    practice.shows_hints = false
    practice.act(:wait)
    expect practice.advice().starts_with(if count < 5 { "Walk east" } else { "Press P to tell Jo" })
    expect practice.is_on_time() == (count < 5)
    expect practice.is_setback == (count == 5) and practice.shows_hints == (count == 5)
    expect practice.news.starts_with("You have waited too long") == (count == 5)
  }
}

// She sets out too late for any way but the 9 at 8:45, and its stop is within a fresh walk of Mill.
fn late_at_bridge(surprises: Str, seed: u32 = 1) -> Practice {
  var practice =
    practice_in(Ely { ..ely_with_harder_way_and_far_bus("8:37 by 9:00"), surprises }.town(), seed)
  for _ in 0..4 { practice.act(:walk(:east)) }
  practice
}

test "once she's late, the hints lead her no further than is allowed unless she loses her bus" {
  var practice = late_at_bridge(each("none", "late"), u32(each(0..5)))
  expect practice.walked == 4 and not practice.is_on_time()

  practice = late_at_bridge("canceled")
  expect practice.walked == 0 and practice.plan?.end.time == time("8:59")

  practice = late_at_bridge("none")
  practice.let_a_bus_go()
  expect practice.walked == 0 and practice.plan?.end.time == time("8:59")
}

// Follows the hints to the end, and says which buses she took, as in "7 at 8:05, arrives 8:11".
fn Practice.journey(edit self) -> Text {
  if @arrival_to_report() is not none { @phone_ahead() }
  follow_hints(edit self)
  expect @trip.has_arrived()
  rides = @trip.rides.map(ride => {
    "{@trip.day.sign(ride.bus).number} at {minutes.clock(@trip.day.time_at(ride.bus, ride.on))}"
  })

  "{rides.join(", ")}, arrives {minutes.clock(@trip.clock)}"
}

fn journey_in(ely: Ely) -> Text {
  var practice = practice_in(ely.town())
  practice.journey()
}

const by_the_first_three = "7 at 8:05, 3 at 8:11, arrives 8:20"
const by_the_five = "7 at 8:05, 5 at 8:14, arrives 8:23"
const by_the_second_three = "7 at 8:05, 3 at 8:16, arrives 8:25"

test "the hints take the easiest way that leaves her time to change buses" {
  (change, expected) = each<(Int?, Str)>(
    (3, by_the_five),
    (4, by_the_five),
    (5, by_the_second_three),
    (1, by_the_first_three),
    (0, by_the_first_three),
    (none, by_the_first_three),
  )
  expect journey_in(ely_with_choice_of_changes("8:00", change)) == expected
}

// The 5 goes from Mill, which is two minutes' walk from Market.
fn ely_with_walk_between_buses(change_minutes: Int) -> Ely {
  Ely {
    buses: [seven("8:05, 8:25"), three("8:11, 8:16, 8:31"), from_mill("5", "8:14, 8:34", 6)],
    change_minutes,
    mill: "O1",
  }
}

test "a walk between two stops doesn't count as time to change" {
  (change, expected) = each((2, "7 at 8:05, 5 at 8:14, arrives 8:21"), (3, by_the_second_three))
  expect journey_in(ely_with_walk_between_buses(change)) == expected
}

test "her first bus needs no change minutes" {
  var practice = practice_in(ely_with_choice_of_changes("8:03").town())
  for _ in 0..2 { practice.act(:walk(:east)) }
  expect practice.trip.clock == time("8:05")
  expect practice.hint().instruction == "Get on the 7 to Market."
  expect practice.journey() == by_the_five
}

// She follows the hints until she has got off the 7.
fn at_market(ely: Ely) -> Practice {
  var practice = practice_in(ely.town())
  follow_hints_to(edit practice, "Get off")
  practice.act(:get_off)
  practice
}

test "she may make a quicker change than the hints would, and it's no setback" {
  var practice = at_market(ely_with_choice_of_changes("8:00"))
  practice.wait_for_bus()
  expect practice.advice().starts_with("Don't get on yet: press W to wait. Your bus is the 5")
  practice.act(:board(bus(practice.trip.day, "3 to Church", "8:11"), 0))
  expect not practice.is_setback and practice.journey() == by_the_first_three
}

test "if the hints choose while she's on foot, her next bus needs no change minutes" {
  var practice = at_market(ely_with_choice_of_changes("8:00"))
  follow_hints_to(edit practice, "Get on")
  practice.act(:wait)
  expect practice.trip.clock == time("8:15") and practice.is_setback
  expect practice.advice()
    == "Wait here: press W. Your bus is the 3 to Church. It comes at 8:16, in 1 minute."
  expect practice.journey() == by_the_second_three
}

test "if the hints choose while she's on foot, the bus after her next needs the change minutes" {
  var practice = practice_in(ely_with_choice_of_changes("8:00").town())
  follow_hints_to(edit practice, "Get on")
  practice.act(:wait)
  expect practice.journey() == "7 at 8:25, 5 at 8:34, arrives 8:43"
}

test "if the hints choose while she's riding, her next bus needs the change minutes" {
  (minutes_to_market, expected, is_later) =
    each((7, "5 at 8:14, arrives 8:23", false), (8, "3 at 8:16, arrives 8:25", true))
  other_bus = timetable("8", "8:04", "Bridge", "Market", minutes_to_market)
  var practice = practice_in(ely_with_choice_of_changes("8:00").with_bus(other_bus).town())
  for _ in 0..2 { practice.act(:walk(:east)) }
  practice.wait_for_bus()
  practice.act(:board(bus(practice.trip.day, "8 to Market", "8:04"), 0))
  expect practice.is_setback == is_later and practice.journey() == "8 at 8:04, {expected}"
}

test "she can use up her change minutes, and the hints keep to their way" {
  var practice = at_market(ely_with_walk_between_buses(2))
  for _ in 0..2 {
    practice.act(:wait)
    expect not practice.is_setback
  }

  expect practice.journey() == "7 at 8:05, 5 at 8:14, arrives 8:21"
}

test "a quick change is better than no way, even after a missed bus" {
  ely = ely_with_choice_of_changes("8:00", 15)
  var practice = practice_in(ely.town())
  expect practice.plan?.end.time == time("8:40")
  follow_hints_to(edit practice, "Get on")
  practice.act(:wait)
  expect practice.journey() == "7 at 8:25, 5 at 8:34, arrives 8:43"

  no_later_buses = Ely { ..ely, buses: [seven("8:05, 8:25"), three("8:11, 8:16"), five("8:14")] }
  expect journey_in(no_later_buses) == by_the_second_three
}

test "a quick change is better than being late, but not if she's late anyway" {
  (due, expected) = each(
    ("8:23", by_the_five),
    ("8:22", by_the_first_three),
    ("8:20", by_the_first_three),
    ("8:19", by_the_five),
  )
  expect journey_in(ely_with_choice_of_changes("8:00 by {due}")) == expected
}

test "time to change may add 30 to the sum, and no more" {
  (five_at, expected) = each(
    ("17:14", "3 at 8:12, arrives 8:21"),
    ("8:43", "3 at 8:12, arrives 8:21"),
    ("8:42", "5 at 8:42, arrives 8:51"),
  )
  ely = Ely {
    times: each("8:00", "8:00 by 18:00"),
    buses: [seven("8:05"), three("8:12"), five(five_at)],
  }

  expect journey_in(ely) == "7 at 8:05, {expected}"
}

test "asking for more change minutes than can be had gives her the most that can" {
  (change, expected) = each(
    (4, by_the_five),
    (5, by_the_five),
    (15, by_the_five),
    (0, "7 at 8:05, 3 at 8:10, arrives 8:19"),
  )
  ely = Ely {
    times: "8:00 by 9:00",
    buses: [seven("8:05"), three("8:10"), five("8:14")],
    change_minutes: change,
  }

  expect journey_in(ely) == expected
}

test "a quick change that can't be helped doesn't bring a needless one" {
  expect journey_in(ely_with_two_changes()) == "7 at 8:05, 3 at 8:12, 5 at 8:20, arrives 8:29"
}

const quick_warning = "Your next change is quick."

// The buses on which the hints warn her, as she follows them to the end.
fn warned_on(ely: Ely) -> Text {
  var practice = practice_in(ely.town()), buses = List<Text>()
  for step in steps_by_hints(edit practice).filter(step => step.advice().contains(quick_warning)) {
    :aboard(seat) = step.trip.position else panic("she's warned on foot")
    _ = buses.push_unique(step.trip.day.sign(seat.bus).number)
  }

  buses.join(", ")
}

test "she's warned as she rides to a quick change" {
  (five_at, expected) = each(("17:14", "7"), ("8:43", "7"), ("8:42", ""))
  expect warned_on(Ely { buses: [seven("8:05"), three("8:12"), five(five_at)] }) == expected
  expect warned_on(ely_with_two_changes()) == "7"
}

test "she's warned of a quick change even while she's asked to phone ahead" {
  var practice =
    practice_in(Ely { times: "8:00 by 8:20", buses: [seven("8:05"), three("8:12")] }.town())
  for _ in 0..2 { practice.act(:walk(:east)) }
  practice.wait_for_bus()
  practice.act(:board(bus(practice.trip.day, "7 to Market", "8:05"), 0))
  expect practice.advice().starts_with("Press P to tell Jo")
    and practice.advice().ends_with(quick_warning)
}

test "the hint's warning of a quick change goes by the times that the buses really keep" {
  (number, start, three_at, is_quick) =
    each(("7 to Market", "8:05", "8:14", true), ("3 to Church", "8:12", "8:12", false))
  var day = Day { town: Ely { buses: [seven("8:05"), three(three_at)] }.town() }
  day.troubles[bus(day, number, start)] = :late(2)
  var practice = Practice(day, trip_in(day.town).outing, 1)
  follow_hints_to(edit practice, "Ring")
  expect practice.advice().ends_with(quick_warning) == is_quick
}

test "time to change doesn't earn a fresh longest walk" {
  ely = Ely { ..ely_with_backup_bus(), change_minutes: 3, market: "P1" }
    .with_bus(timetable("1", "8:10", "Bridge", "Market", 5))
    .with_bus(timetable("2", "8:16", "Market", "Church", 5))
  var practice = after_missing_the_nine(ely)
  expect practice.walked == 4 and practice.journey() == "1 at 8:10, 2 at 8:16, arrives 8:22"
}

// The minutes that the hints' way should have at each change, if they choose here, and its sum.
fn Practice.way_to_choose(self) -> (Size, Int?) {
  for deadline in [@trip.outing.due, none] {
    change = minutes_to_get(@trip.day.town.change_minutes, each_change => {
      least_sum(@trip, @walked, deadline, each_change)
    }) else continue

    return (change, least_sum(@trip, @walked, deadline, change))
  }

  (0, none)
}

// How long she stands at the stop at each change of the hints' way.
fn Practice.waits_at_changes(self) -> List<Int> {
  legs = @plan?.legs else return []
  boardings = legs.filter(leg => leg.move is :board(_, _))
  changes = if @trip.position is :aboard(_) { boardings.size } else { max(boardings.size - 1, 0) }
  boardings.last_items(changes).map(leg => leg.to.time - leg.from.time)
}

fn Practice.expect_the_right_choice(self) {
  (change, sum) = @way_to_choose()
  expect sum_of_way(@plan) == sum and @waits_at_changes().all(wait => wait >= change)
}

test "whatever happens, the hints are late only if every way is" (
  seed: u32,
  allowed: List<Surprise>,
  has_change: Bool,
) {
  set_time_limit(120s)
  var rng = random.new(seed)
  start = random_trip_with_due_time(edit rng, allowed, has_change)
  due = start.outing.due
  var practice = practice_of(start, seed), has_called = false
  practice.expect_the_right_choice()
  for _ in 0..25 {
    if practice.trip.has_arrived() { break }
    before = copy practice
    action = hint_or_slip(practice, edit rng, one_in: 3)
    practice.act(action)

    on_time = least_sum(practice.trip, practice.walked, due)
    expect practice.is_on_time() == (on_time is not none)
    if before.is_on_time() and not practice.is_on_time() {
      expect practice.is_setback and least_sum(practice.trip, 0, due) is none
    }

    // After a wait, the count starts again only if that gives her a way, or one that's on time.
    if action is :wait and practice.walked != before.walked {
      expect practice.is_setback and least_sum(practice.trip, before.walked, due) is none
      expect practice.is_on_time() or least_sum(practice.trip, before.walked, none) is none
    }

    // A way that has just been chosen is the easiest.
    if practice.is_setback and not practice.is_display_broken() {
      practice.expect_the_right_choice()
    }

    is_asked = practice.hint().instruction.starts_with("Press P to tell")
    expect is_asked
      == (on_time is none
        and practice.plan is not none
        and not has_called
        and not practice.trip.has_arrived())
    if is_asked and rng.below(2) == 0 {
      practice.phone_ahead()
      has_called = true
    }
  }
}

test "wherever the hints choose, the change minutes cost her at most 30, and never being on time" (
  seed: u32,
) {
  set_time_limit(120s)
  var rng = random.new(seed)
  start = random_trip_with_waits(edit rng)
  var practice = practice_of(start, seed)
  for turn in 0..25 {
    if turn == 0 or practice.is_setback {
      on_time = least_sum(practice.trip, practice.walked, start.outing.due)
      least = on_time else least_sum(practice.trip, practice.walked, none) else return
      expect sum_of_way(practice.plan) is some(sum) and sum <= least + 30
      expect practice.is_on_time() == (on_time is not none)
    }

    practice.act(hint_or_slip(practice, edit rng, one_in: 4))
  }
}

test "wherever the hints choose, it's the easiest way with the most change minutes to be had" (
  seed: u32,
) {
  set_time_limit(120s)
  var rng = random.new(seed)
  start = random_trip_with_waits(edit rng)
  var practice = practice_of(start, seed)
  practice.expect_the_right_choice()
  for _ in 0..15 {
    practice.act(hint_or_slip(practice, edit rng, one_in: 4))
    if practice.is_setback { practice.expect_the_right_choice() }
  }
}

// How long she'd stand at her next bus's stop, by following the hints with no surprise to come.
fn minutes_at_next_stop(take practice: Practice) -> Int? {
  practice.waiting.clear()
  practice.phone_ahead()
  var stood = 0
  follow_hints_until(edit practice, now => {
    action = now.hint().action
    if action is some(:board(_, _)) { return true }
    stood = if action is some(:wait) { stood + 1 } else { 0 }
    false
  })

  practice.hint().action.map(_ => stood)
}

test "whatever happens, she's warned just while she rides to a change with too few minutes" (
  seed: u32,
  allowed: List<Surprise>,
) {
  set_time_limit(120s)
  var rng = random.new(seed)
  start = random_trip_with_waits(edit rng)
  town = allowing(start.day.town, allowed)
  var practice = Practice(Day { town }, start.outing, seed)
  for _ in 0..40 {
    is_quick = practice.trip.position is :aboard(_)
      and minutes_at_next_stop(practice) is some(stood)
      and stood < town.change_minutes
    expect practice.advice().contains(quick_warning) == is_quick

    practice.act(hint_or_slip(practice, edit rng, one_in: 8))
  }
}

test "a long wait comes with the offer of the phone" {
  day = maple_bay()
  practice = Practice(day, Outing { ..trip_in(day.town).outing, start: time("5:00") }, 1)
  expect practice.advice().ends_with("You can press P to call Sam.")
  expect not to_the_pool().advice().contains("call Sam")
}

test "W waits for the next bus, whatever its sign, and takes no time if none is coming" {
  day = maple_bay()
  (from, until) = each(("8:44", "9:03"), ("9:02", "9:03"), ("9:03", "9:23"), ("21:03", "21:03"))
  trip = from_bakery(day, from)
  var practice = Practice(day, Outing { ..trip.outing, to: day.town.trip_lines[1].to }, 1)
  practice.wait_for_bus()
  expect practice.trip.clock == time(until)
  expect practice.news.starts_with("No bus is coming") == (from == until)
}

// At 8:10 two buses at the bridge say "9 to Mill", and one of them has been to the church already.
const town_with_a_loop = """
  street Fore Hill: A1 Z1
  stop Bridge: B1 south
  stop Church: P1 south
  stop Mill: Z1 south
  place Home: A1 south
  place Choir: Q1 south
  bus 9: 8:00 to 9:00 every 10
  +0 Bridge
  +5 Church
  +10 Bridge
  +15 Mill
  trip Home to Choir: 8:08
  """

test "of two buses with the hint's sign, the first is hers" {
  town = town_from(town_with_a_loop)
  var practice = practice_in(town, u32(each(0..10)))
  follow_hints_to(edit practice, "Get on")
  [first, second] = practice.buses_in_view(3) else panic("there aren't two buses")
  expect first.sign == second.sign
  advice = practice.advice()
  practice.act(:board(first.bus, first.call))
  expect not practice.is_setback
  expect advice == "Get on the 9 to Mill. More than one bus has this sign. Take the first of them."
}

test "after any mistakes, the hints get her there or say to call" (seed: u32, in_maple_bay: Bool) {
  var rng = random.new(seed)
  start = if in_maple_bay { trip_in(maple_bay().town, rng.below(6)) } else { random_trip(edit rng) }
  var practice = practice_of(start, seed), walked = 0
  for _ in 0..rng.below(50) {
    hinted = practice.hint().action
    action = hint_or_slip(practice, edit rng, one_in: 3)
    before = practice.trip.position
    practice.act(action)
    if practice.trip.position != before {
      walked = if action is :walk(_) and action == hinted { walked + 1 } else { 0 }
    } else if hinted is not none and planner.search(practice.trip, walked) is none {
      walked = 0
    }

    expect practice.walked == walked and walked <= start.day.town.longest_walk
  }

  has_way = planner.search(practice.trip) is not none
  expect practice.hint().instruction.starts_with("Press P") == not has_way
  promised = practice.plan?.end.time
  follow_hints(edit practice)
  expect practice.trip.has_arrived() == has_way
  if has_way { expect practice.trip.clock == promised }
}

// The fewest arrow keys that get her to a spot by this time, found by trying them all.
fn steps_by_playing(first: Trip, spot: Spot, time: Int) -> Int? {
  var seen = Set.of([first.position]), to_try = Deque<Trip>()
  to_try.push_back(first)
  while to_try.pop_front() is some(trip) and trip.clock <= time {
    if trip.position == :on_foot(spot) { return trip.clock - first.clock }
    for direction in Direction.all {
      var next = trip
      _ = next.act(:walk(direction)) catch _ { continue }
      if seen.has(next.position) { continue }
      seen.add(next.position)
      to_try.push_back(next)
    }
  }

  none
}

// Takes a step or waits, and judges the news by the stop and the time that the hints had named.
fn Practice.expect_true_news(edit self, action: Action) {
  before = @plan else return
  leg = before.next_boarding() else return
  :on_foot(stop) = leg.from.place else panic("she boards on foot")
  @act(action)

  // A trip to that stop, since hers would end if she walked past where she's going.
  :on_foot(here) = @trip.position else panic("she's still on foot")
  errand = Outing {
    from: Site { ..@trip.outing.from, spot: here },
    to: Site { ..@trip.outing.to, spot: stop },
    start: @trip.clock,
  }

  steps = steps_by_playing(Trip(@trip.day, errand), stop, leg.to.time)
  says_too_late = @news.starts_with("There isn't time") or @news.starts_with("Your bus has left")
  expect says_too_late == (@is_setback and steps is none)
  if steps is some(count) and count <= @trip.day.town.longest_walk {
    expect not @is_setback
  } else if (@plan?.end.time else Int.max_value()) > before.end.time {
    expect @is_setback
  }
}

test "she's told that she has lost her bus only if she has, wherever she steps" (seed: u32) {
  set_time_limit(120s)
  var rng = random.new(seed)
  start = random_trip(edit rng)
  var practice = practice_of(start, seed)
  for _ in 0..20 {
    for action in choices(practice.trip).filter(option => option is :walk(_) | :wait) {
      var trial = copy practice
      trial.expect_true_news(action)
    }

    practice.act(hint_or_slip(practice, edit rng, one_in: 3))
  }
}
