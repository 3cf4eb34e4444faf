import random
import ./ely { Ely, ely_with_choice_of_changes, ely_with_harder_way, five, seven, three }
import ./minutes
import ./model { least_sum, sum_of_way }
import ./play { practice_of, random_slip }
import ./samples {
  act_all, bus, from_bakery, maple_bay, random_trip, random_trip_with_change, stop, trip_in,
}

// The buses of the way that's found, as in "9:03 12 to Hospital > Sports Field".
fn buses(trip: Trip) -> Text {
  way = search(trip, 0, trip.outing.due, trip.day.town.change_minutes) else return "no way"
  var words = List<Text>()
  for leg in way.legs {
    if leg.move is :board(bus, _) {
      words.push("{minutes.clock(leg.to.time)} {trip.day.sign(bus).words()}")
    }

    if leg.move is :get_off(call) and leg.from.place is :aboard(bus, _) {
      words.push(trip.day.stop(bus, call).name)
    }
  }

  words.join(" > ")
}

test "every trip in the invented town has a way" {
  town = maple_bay().town
  expect List.filled_by(town.trip_lines.size, index => buses(trip_in(town, index))) == [
    "9:03 12 to Hospital > Sports Field",
    "11:12 12 to Old Mill > Bakery",
    "13:43 21 to College > College",
    "16:17 21 to Old Mill > Bakery",
    "10:23 12 to Hospital > Market > 10:33 7 to Harbor > Fish Dock",
    "21:09 7 to Market > Market > 21:16 12 to Old Mill > Bakery",
    "18:43 12 to Hospital > Market > 18:53 7 to Harbor > Theater",
  ]
}

test "a bus that comes this minute is in time, and one that has gone isn't" {
  expect buses(from_bakery(maple_bay(), "9:03")) == "9:03 12 to Hospital > Sports Field"
  expect buses(from_bakery(maple_bay(), "9:04")) == "9:23 12 to Hospital > Sports Field"
  expect buses(from_bakery(maple_bay(), "21:04")) == "no way"
}

test "a late bus can still be caught, and a full or canceled one is left out" {
  var day = maple_bay()
  twelve = bus(day, "12 to Hospital", "9:00")
  day.troubles[twelve] = :late(5)
  expect buses(from_bakery(day, "9:04")) == "9:08 12 to Hospital > Sports Field"
  day.troubles[twelve] = each(:full, :canceled)
  expect buses(from_bakery(day, "9:03")) == "9:23 12 to Hospital > Sports Field"
}

test "on the wrong bus, the way begins by getting off" {
  day = maple_bay()
  var trip = from_bakery(day, "9:03")
  act_all(edit trip, [:board(bus(day, "21 to College", "9:00"), 1)])
  expect buses(trip) == "Library > 9:25 12 to Hospital > Sports Field"
}

test "a closed stop isn't used" {
  var day = maple_bay()
  day.closed.add(stop(day, "Bakery", :south).spot)
  day.closed.add(stop(day, "Sports Field", :south).spot)
  expect buses(from_bakery(day, "9:00")) == "9:05 12 to Hospital > Hospital"
}

test "a harder way is taken if the easiest would miss the deadline" {
  (times, expected) = each(
    ("8:32", "8:45 9 to Church > Church"),
    ("8:32 by 9:06", "8:45 9 to Church > Church"),
    ("8:32 by 9:05", "8:40 7 to Market > Market > 8:46 3 to Church > Church"),
    ("8:32 by 9:00", "8:40 7 to Market > Market > 8:46 3 to Church > Church"),
    ("8:32 by 8:59", "no way"),
  )
  expect buses(trip_in(ely_with_harder_way(times).town())) == expected
}

test "a change leaves her the minutes that are asked for, and the first bus needs none" {
  (change_minutes, expected) = each(
    (1, "8:05 7 to Market > Market > 8:11 3 to Church > Church"),
    (2, "8:05 7 to Market > Market > 8:14 5 to Church > Church"),
    (4, "8:05 7 to Market > Market > 8:14 5 to Church > Church"),
    (5, "8:05 7 to Market > Market > 8:16 3 to Church > Church"),
    (15, "8:05 7 to Market > Market > 8:31 3 to Church > Church"),
  )
  expect buses(trip_in(ely_with_choice_of_changes("8:03", change_minutes).town())) == expected
}

test "a long walk to a bus isn't given up for a ride that's sooner, but makes it a change" {
  ely = Ely {
    times: "7:59",
    buses: [seven("8:01", 8), three("8:11, 8:16, 8:31"), five("8:14, 8:34")],
    longest_walk: 12,
  }

  expect buses(trip_in(ely.town())) == "8:11 3 to Church > Church"
}

test "from anywhere on a trip with a change, the way is the easiest that has the minutes" (
  seed: u32,
) {
  set_time_limit(120s)
  var rng = random.new(seed)
  start = random_trip_with_change(edit rng)
  var practice = practice_of(start, seed)
  for _ in 0..4 {
    change_minutes = Size(1 + rng.below(15))
    deadline = if rng.below(2) == 0 { none } else { some(practice.trip.clock + rng.below(40)) }
    expect sum_of_way(search(practice.trip, 0, deadline, change_minutes))
      == least_sum(practice.trip, 0, deadline, change_minutes)
    for _ in 0..rng.below(10) { practice.act(practice.hint().action else return) }
  }
}

test "after any wandering, a way is found if there is one, and it's the easiest" (seed: u32) {
  set_time_limit(120s)
  var rng = random.new(seed)
  var trip = random_trip(edit rng)
  for _ in 0..rng.below(20) {
    _ = trip.act(random_slip(trip, edit rng)) catch _ { continue }
  }

  longest = trip.day.town.longest_walk
  walked = if trip.position is :on_foot(_) { each(0, Size(rng.below(longest + 1))) } else { 0 }
  deadline = each<Int?>(none, trip.clock + rng.below(30))
  expect sum_of_way(search(trip, walked, deadline)) == least_sum(trip, walked, deadline)
}

test "random trips need no bus, one bus or several, or have no way" {
  var tally = Map<Int?, Int>()
  for seed in 0..500 {
    var rng = random.new(seed)
    tally.increment(search(random_trip(edit rng)).map(way => min(way.bus_count(), 2)))
  }

  expect tally.size == 4 and tally.all((_, count) => count >= 10)
}
