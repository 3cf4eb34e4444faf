import ./day { Day }
import ./ely {
  Ely, ely_with_backup_bus, ely_with_harder_way, five, from_mill, seven, three, timetable,
}
import ./play { random_slip }
import ./practice { Practice }
import ./samples { maple_bay, random_town, ready_outings, time, town_from }
import ./town { Town }

fn allowing(take town: Town, allowed: [Surprise]) -> Day {
  Day { town: Frozen.of(Town { ..town, surprises: copy allowed }) }
}

fn in_maple_bay(allowed: [Surprise], outing: Size, seed: u32 = 1) -> Practice {
  day = allowing(maple_bay().town.into_owned(), allowed)
  Practice(day, day.town.outings[outing], seed)
}

// Follows the hints until there's a surprise, and returns its news.
fn Practice.meet_surprise(edit self) -> Text {
  while not @news.starts_with("Surprise!") { @act(@hint().action else return "no surprise") }
  @news.trim_prefix("Surprise! ")
}

test "a late bus is waited for" {
  var practice = in_maple_bay([:late_bus], 0)
  expect practice.meet_surprise().starts_with("The 12 to Hospital at 9:03 will be")
  late =
    practice.trip.buses_to_come().first_where(arrival => arrival.sign.destination == "Hospital")
  expect late is some(arrival) and time("9:07") <= arrival.time <= time("9:15")
}

test "after a canceled bus, the hint has the next" {
  var practice = in_maple_bay([:canceled_bus], 0)
  expect practice.meet_surprise() == "The 12 to Hospital at 9:03 is canceled. It won't come."
  expect practice.hint().reason.contains("It comes at 9:23")
}

test "a bus is seen to be full only when it pulls in" {
  var practice = in_maple_bay([:full_bus], 0)
  expect practice.meet_surprise() == "The 12 to Hospital is here, but it's full."
  expect practice.trip.clock == time("9:03") and practice.hint().action == :wait
}

test "traffic brings other buses with hers" {
  var practice = in_maple_bay([:buses_together], 4)
  expect practice.meet_surprise() == "Traffic is slow. 2 buses will come together at 10:48."
  practice.wait_for_bus()
  expect practice.trip.buses_here().map(arrival => arrival.sign.words())
    == ["12 to Hospital", "7 to Harbor"]
}

test "a closed stop sends her to the next one" {
  var practice = in_maple_bay([:closed_stop], 0)
  expect practice.meet_surprise().contains("the Bakery stop is closed")
  expect practice.hint().reason.starts_with("Go to the Library stop on the south side")
}

// Home is four minutes from the Bridge stop, and Church is four more.
const town_with_one_bus = """
  street Fore Hill: A1 Z1
  stop Bridge: E1 south
  stop Church: I1 south
  stop Mill: Z1 south
  place Home: A1 south
  place Work: Y1 south
  bus 9: 8:05
  +0 Bridge
  +5 Church
  +10 Mill
  bus 10: 8:20
  +0 Church
  +5 Mill
  trip Home to Work: 8:00
  """

test "a surprise starts the count of her walk again only if she has no other way" {
  (surprise, longest) = (each(Surprise.canceled_bus, :full_bus, :closed_stop), each(3, 7, 8))
  text = town_with_one_bus.replace("Home: A1", if longest == 3 { "Home: B1" } else { "Home: A1" })
  day = allowing(town_from("{text}\nlongest walk: {longest}").into_owned(), [surprise])
  var practice = Practice(day, day.town.outings[0], 1), steps = 0
  while practice.trip.position is :on_foot(_) and practice.hint().action is some(action) {
    if action is :walk(_) { steps += 1 }
    practice.act(action)
  }

  // Bridge closes only if Church is within the old count.
  stays_open = surprise is :closed_stop and longest < 8
  expect practice.trip.day.closed.size
    == if surprise is :closed_stop and longest == 8 { 1 } else { 0 }
  expect steps == if longest == 3 { 3 } else if stays_open { 4 } else { 8 }
  practice.act(:wait)
  expect practice.hint().instruction.starts_with("Press P") == (longest == 3 and not stays_open)
}

test "a wait isn't a rest, but a step of her own is" {
  text = town_with_one_bus.replace("bus 9: 8:05", "bus 9: 8:05, 9:05")
  day = allowing(town_from("{text}\nlongest walk: 7").into_owned(), [])
  var practice = Practice(day, day.town.outings[0], 1)
  for _ in 0..4 { practice.act(:walk(:east)) }
  for _ in 0..2 { practice.act(:wait) }
  expect practice.is_setback and practice.hint().reason.contains("It comes at 9:05")
  practice.act(:walk(:east))
  expect practice.hint().reason.starts_with("Go to the Church stop")
}

test "after a canceled or full bus, a fresh longest walk gets her to another" {
  day = allowing(ely_with_backup_bus().town().into_owned(), [
    each(Surprise.canceled_bus, :full_bus),
  ])
  var practice = Practice(day, day.town.outings[0], 1)
  expect practice.meet_surprise().starts_with("The 9 to Church")
  expect practice.hint().reason.starts_with("Go to the Mill stop")
}

test "so does one when a late bus would miss her connection" {
  buses: List<Text> = [
    timetable("9", "8:05", "Bridge", "Market", 6),
    timetable("5", "8:12", "Market", "Church", 2),
    from_mill("7", "8:30", 6),
  ]
  day = allowing(Ely { ..ely_with_backup_bus(), buses, market: "P1" }.town().into_owned(), [
    :late_bus,
  ])
  var heard = Set<Text>()
  for seed in 0..10 {
    var practice = Practice(day, day.town.outings[0], u32(seed))
    if practice.meet_surprise().starts_with("The 9 to Market") { heard.add(practice.hint().reason) }
  }

  expect heard.keys()
    == ["Go to the Mill stop on the south side of Fore Hill, for the 7 to Church at 8:30."]
}

test "after a canceled bus, the hints take the way that's on time" {
  day = allowing(ely_with_harder_way("8:26 by 9:00").town().into_owned(), [:canceled_bus])
  var practice = Practice(day, day.town.outings[0], 1)
  expect practice.meet_surprise().starts_with("The 9 to Church at 8:35 is canceled.")
  while practice.hint().action is some(action) { practice.act(action) }
  expect practice.trip.rides.map(ride => day.sign(ride.bus).number) == ["7", "3"]
  expect practice.trip.has_arrived() and practice.trip.clock == time("9:00")
}

test "after a late bus, the hints leave her time to change from when it really comes" {
  ely = Ely {
    buses: [seven("8:05, 8:25"), three("8:11, 8:16, 8:31"), five("8:14 to 8:34 every 1")],
  }

  day = allowing(ely.town().into_owned(), [:late_bus])
  var late_sevens = 0
  for seed in 0..20 {
    var practice = Practice(day, day.town.outings[0], u32(seed))
    if not practice.meet_surprise().starts_with("The 7") { continue }
    late_sevens += 1
    while practice.hint().action is some(action) { practice.act(action) }
    [first, second] = practice.trip.rides else panic("she didn't change buses")
    today = practice.trip.day
    expect today.time_at(second.bus, second.on) == today.time_at(first.bus, first.off) + 3
  }

  expect late_sevens > 0
}

test "a stop may close even if that makes her late" {
  text = town_with_one_bus.replace("8:00", "8:00 by 8:16").replace("+5 Church\n+10", "+10")
  day = allowing(town_from(text).into_owned(), [:closed_stop])
  var practice = Practice(day, day.town.outings[0], 1)
  expect practice.is_on_time() and practice.meet_surprise().contains("the Bridge stop is closed")
  expect practice.plan?.end.time == time("8:26")
}

test "a surprise that can't happen makes way for another" (seed: u32) {
  // Three buses already come together on this trip.
  var practice = in_maple_bay([:buses_together, :canceled_bus], 0, seed)
  expect practice.meet_surprise().contains("canceled")
}

test "a surprise that fits just one of a trip's two buses comes every time" {
  (surprise, outing) = each((Surprise.buses_together, Size(4)), (Surprise.closed_stop, Size(5)))
  var practice = in_maple_bay([surprise], outing, u32(each(0..10)))
  expect practice.meet_surprise() != "no surprise"
}

test "whether a trip has a surprise isn't left to chance" (
  seed: u32,
  one: Surprise,
  other: Surprise?,
) {
  set_time_limit(120s)
  var rng = random.new(seed)
  allowed = Surprise.all.filter(surprise => surprise == one or surprise == other)
  for _ in 0..20 {
    day = allowing(random_town(edit rng), allowed)
    var outcomes = Set<Bool>(), takes_a_bus = false
    for _ in 0..6 {
      var practice = Practice(day, day.town.outings[0], u32.wrap(rng.next()))
      outcomes.add(practice.meet_surprise() != "no surprise")
      takes_a_bus = not practice.trip.rides.is_empty()
    }

    expect outcomes.size == 1

    // These fit any bus.
    if takes_a_bus and one is not :buses_together | :closed_stop { expect outcomes.has(true) }
  }
}

test "a broken display lasts for one ride" {
  var practice = in_maple_bay([:broken_display], 0)
  expect practice.meet_surprise().starts_with("The display") and practice.is_display_broken()
  while practice.trip.position is :aboard(_) { practice.act(practice.hint().action else break) }
  expect not practice.is_display_broken()
}

test "every allowed surprise gets its turn" {
  var heard = Set<Text>()
  for seed in 0..100 {
    var practice = in_maple_bay(Surprise.all, 4, u32(seed))
    news = practice.meet_surprise()
    heard.extend(
      ["late", "canceled", "full", "together", "closed", "display"]
        .filter(word => news.contains(word))
        .map(word => "{word}")
    )
  }

  expect heard.size == Surprise.all.size
}

test "only what's allowed goes wrong, once, and the hints still end well" (
  seed: u32,
  allowed: List<Surprise>,
) {
  var rng = random.new(seed)
  day = allowing(
    if seed % 2 == 0 { random_town(edit rng) } else { maple_bay().town.into_owned() },
    allowed,
  )
  var practice = Practice(day, ready_outings(day.town)[rng.below(day.town.outings.size)], seed)
  var count = if practice.is_setback { 1 } else { 0 }
  for turn in 0..1000 {
    if practice.arrival_to_report() is not none { practice.phone_ahead() }
    slips = turn < 40 and rng.below(8) == 0
    action = if slips {
      random_slip(practice.trip, edit rng)
    } else {
      practice.hint().action else break
    }

    before = copy practice.trip
    practice.act(action)
    if practice.news.starts_with("Surprise!") { count += 1 }
    expect practice.trip.clock >= before.clock
    expect slips or practice.trip.position != before.position or practice.trip.clock > before.clock
    expect allowed.has(:broken_display) or not practice.is_display_broken()
  }

  today = practice.trip.day
  expect count <= 1 and (allowed.has(:closed_stop) or today.closed.is_empty())
  expect today.troubles.all((_, trouble) => match trouble {
    :late(_) => allowed.has(:late_bus) or allowed.has(:buses_together)
    :canceled => allowed.has(:canceled_bus)
    :full => allowed.has(:full_bus)
  })

  expect practice.trip.has_arrived() or planner.search(practice.trip) is none
}
