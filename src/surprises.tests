import ./ely {
  Ely, ely_with_backup_bus, ely_with_harder_way, five, from_mill, seven, three, timetable,
}
import ./play { follow_hints, follow_hints_until, practice_in, practice_of, random_slip }
import ./practice { Practice }
import ./samples { allowing, maple_bay, random_town, time, town_from, trip_in }

fn in_maple_bay(allowed: [Surprise], trip: Size, seed: u32 = 1) -> Practice {
  practice_of(trip_in(allowing(maple_bay().town, allowed), trip), seed)
}

// Follows the hints until there's a surprise, and returns its news.
fn Practice.meet_surprise(edit self) -> Text {
  follow_hints_until(edit self, now => now.news.starts_with("Surprise!"))
  @news.strip_prefix("Surprise! ") else "no surprise"
}

test "a late bus is waited for" {
  var practice = in_maple_bay([:late_bus], 0)
  expect practice.meet_surprise().starts_with("The 12 to Hospital at 9:03 will be")
  late =
    practice.trip.buses_to_come().first_where(arrival => arrival.sign.destination == "Hospital")
  expect late is some(arrival) and time("9:07") <= arrival.time <= time("9:15")
}

test "after a canceled bus, the hint has the next" {
  var practice = in_maple_bay([:canceled_bus], 0)
  expect practice.meet_surprise() == "The 12 to Hospital at 9:03 is canceled. It won't come."
  expect practice.hint().reason.contains("It comes at 9:23")
}

test "a bus is seen to be full only when it pulls in" {
  var practice = in_maple_bay([:full_bus], 0)
  expect practice.meet_surprise() == "The 12 to Hospital is here, but it's full."
  expect practice.trip.clock == time("9:03") and practice.hint().action == :wait
}

test "traffic brings other buses with hers" {
  var practice = in_maple_bay([:buses_together], 4)
  expect practice.meet_surprise() == "Traffic is slow. 2 buses will come together at 10:48."
  practice.wait_for_bus()
  expect practice.trip.buses_here().map(arrival => arrival.sign.words())
    == ["12 to Hospital", "7 to Harbor"]
}

test "a closed stop sends her to the next one" {
  var practice = in_maple_bay([:closed_stop], 0)
  expect practice.meet_surprise().contains("the Bakery stop is closed")
  expect practice.hint().reason.starts_with("Go to the Library stop on the south side")
}

// Home is four minutes from the Bridge stop, and Church is four more.
const town_with_one_bus = """
  street Fore Hill: A1 Z1
  stop Bridge: E1 south
  stop Church: I1 south
  stop Mill: Z1 south
  place Home: A1 south
  place Work: Y1 south
  bus 9: 8:05
  +0 Bridge
  +5 Church
  +10 Mill
  bus 10: 8:20
  +0 Church
  +5 Mill
  trip Home to Work: 8:00
  """

test "a surprise starts the count of her walk again only if she has no other way" {
  (surprise, longest) = (each(Surprise.canceled_bus, :full_bus, :closed_stop), each(3, 7, 8))
  text = town_with_one_bus.replace("Home: A1", if longest == 3 { "Home: B1" } else { "Home: A1" })
  town = allowing(town_from("{text}\nlongest walk: {longest}"), [surprise])
  var practice = practice_in(town), steps = 0
  follow_hints_until(edit practice, now => {
    if now.hint().action is some(:walk(_)) { steps += 1 }
    now.trip.position is :aboard(_)
  })

  // Bridge closes only if Church is within the old count.
  stays_open = surprise is :closed_stop and longest < 8
  expect practice.trip.day.closed.size
    == if surprise is :closed_stop and longest == 8 { 1 } else { 0 }
  expect steps == if longest == 3 { 3 } else if stays_open { 4 } else { 8 }
  practice.act(:wait)
  expect practice.hint().instruction.starts_with("Press P") == (longest == 3 and not stays_open)
}

test "a wait isn't a rest, but a step of her own is" {
  text = town_with_one_bus.replace("bus 9: 8:05", "bus 9: 8:05, 9:05")
  town = allowing(town_from("{text}\nlongest walk: 7"), [])
  var practice = practice_in(town)
  for _ in 0..4 { practice.act(:walk(:east)) }
  for _ in 0..2 { practice.act(:wait) }
  expect practice.is_setback and practice.hint().reason.contains("It comes at 9:05")
  practice.act(:walk(:east))
  expect practice.hint().reason.starts_with("Go to the Church stop")
}

test "after a canceled or full bus, a fresh longest walk gets her to another" {
  town = allowing(ely_with_backup_bus().town(), [each(Surprise.canceled_bus, :full_bus)])
  var practice = practice_in(town)
  expect practice.meet_surprise().starts_with("The 9 to Church")
  expect practice.hint().reason.starts_with("Go to the Mill stop")
}

test "when a late bus would miss her connection, a fresh longest walk gets her to another" {
  buses: List<Text> = [
    timetable("9", "8:05", "Bridge", "Market", 6),
    timetable("5", "8:12", "Market", "Church", 2),
    from_mill("7", "8:30", 6),
  ]
  town = allowing(Ely { ..ely_with_backup_bus(), buses, market: "P1" }.town(), [:late_bus])
  var heard = Set<Text>()
  for seed in 0..10 {
    var practice = practice_in(town, u32(seed))
    if practice.meet_surprise().starts_with("The 9 to Market") { heard.add(practice.hint().reason) }
  }

  expect heard.keys()
    == ["Go to the Mill stop on the south side of Fore Hill, for the 7 to Church at 8:30."]
}

test "after a canceled bus, the hints take the way that's on time" {
  town = allowing(ely_with_harder_way("8:26 by 9:00").town(), [:canceled_bus])
  var practice = practice_in(town)
  expect practice.meet_surprise().starts_with("The 9 to Church at 8:35 is canceled.")
  follow_hints(edit practice)
  expect practice.trip.rides.map(ride => practice.trip.day.sign(ride.bus).number) == ["7", "3"]
  expect practice.trip.has_arrived() and practice.trip.clock == time("9:00")
}

test "after a late bus, the hints leave her time to change from when it really comes" {
  ely = Ely {
    buses: [seven("8:05, 8:25"), three("8:11, 8:16, 8:31"), five("8:14 to 8:34 every 1")],
  }

  town = allowing(ely.town(), [:late_bus])
  var late_sevens = 0
  for seed in 0..20 {
    var practice = practice_in(town, u32(seed))
    if not practice.meet_surprise().starts_with("The 7") { continue }
    late_sevens += 1
    follow_hints(edit practice)
    [first, second] = practice.trip.rides else panic("she didn't change buses")
    today = practice.trip.day
    expect today.time_at(second.bus, second.on) == today.time_at(first.bus, first.off) + 3
  }

  expect late_sevens > 0
}

test "a stop may close even if that makes her late" {
  text = town_with_one_bus.replace("8:00", "8:00 by 8:16").replace("+5 Church\n+10", "+10")
  town = allowing(town_from(text), [:closed_stop])
  var practice = practice_in(town)
  expect practice.is_on_time() and practice.meet_surprise().contains("the Bridge stop is closed")
  expect practice.plan?.end.time == time("8:26")
}

test "a surprise that can't happen makes way for another" (seed: u32) {
  // Three buses already come together on this trip.
  var practice = in_maple_bay([:buses_together, :canceled_bus], 0, seed)
  expect practice.meet_surprise().contains("canceled")
}

test "a surprise that fits just one of a trip's two buses comes every time" {
  (surprise, outing) = each((Surprise.buses_together, Size(4)), (Surprise.closed_stop, Size(5)))
  var practice = in_maple_bay([surprise], outing, u32(each(0..10)))
  expect practice.meet_surprise() != "no surprise"
}

test "whether a trip has a surprise isn't left to chance" (
  seed: u32,
  one: Surprise,
  other: Surprise?,
) {
  set_time_limit(120s)
  var rng = random.new(seed)
  allowed = Surprise.all.filter(surprise => surprise == one or surprise == other)
  for _ in 0..20 {
    town = allowing(random_town(edit rng), allowed)
    var outcomes = Set<Bool>(), takes_a_bus = false
    for _ in 0..6 {
      var practice = practice_in(town, u32.wrap(rng.next()))
      outcomes.add(practice.meet_surprise() != "no surprise")
      takes_a_bus = not practice.trip.rides.is_empty()
    }

    expect outcomes.size == 1

    // These fit any bus.
    if takes_a_bus and one is not :buses_together | :closed_stop { expect outcomes.has(true) }
  }
}

test "a broken display lasts for one ride" {
  var practice = in_maple_bay([:broken_display], 0)
  expect practice.meet_surprise().starts_with("The display") and practice.is_display_broken()
  follow_hints_until(edit practice, now => now.trip.position is :on_foot(_))
  expect not practice.is_display_broken()
}

test "every allowed surprise gets its turn" {
  var heard = Set<Text>()
  for seed in 0..100 {
    var practice = in_maple_bay(Surprise.all, 4, u32(seed))
    news = practice.meet_surprise()
    heard.extend(
      ["late", "canceled", "full", "together", "closed", "display"]
        .filter(word => news.contains(word))
        .map(word => "{word}")
    )
  }

  expect heard.size == Surprise.all.size
}

test "only what's allowed goes wrong, once, and the hints still end well" (
  seed: u32,
  allowed: List<Surprise>,
) {
  var rng = random.new(seed)
  drawn = if seed % 2 == 0 { random_town(edit rng) } else { maple_bay().town.into_owned() }
  town = allowing(drawn, allowed)
  var practice = practice_of(trip_in(town, rng.below(town.trip_lines.size)), seed)
  var count = if practice.is_setback { 1 } else { 0 }
  for turn in 0..1000 {
    if practice.arrival_to_report() is not none { practice.phone_ahead() }
    slips = turn < 40 and rng.below(8) == 0
    action = if slips {
      random_slip(practice.trip, edit rng)
    } else {
      practice.hint().action else break
    }

    before = copy practice.trip
    practice.act(action)
    if practice.news.starts_with("Surprise!") { count += 1 }
    expect practice.trip.clock >= before.clock
    expect slips or practice.trip.position != before.position or practice.trip.clock > before.clock
    expect allowed.has(:broken_display) or not practice.is_display_broken()
  }

  today = practice.trip.day
  expect count <= 1 and (allowed.has(:closed_stop) or today.closed.is_empty())
  expect today.troubles.all((_, trouble) => match trouble {
    :late(_) => allowed.has(:late_bus) or allowed.has(:buses_together)
    :canceled => allowed.has(:canceled_bus)
    :full => allowed.has(:full_bus)
  })

  expect practice.trip.has_arrived() or planner.search(practice.trip) is none
}
