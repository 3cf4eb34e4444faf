import random
import ./ely { Ely, ely_with_choice_of_changes, ely_with_harder_way, nine, seven, three }
import ./minutes
import ./model { minutes_to_get, ways_by_playing }
import ./samples {
  random_town, random_trip_with_change, random_trip_with_waits, time, town_from, trip_in,
}

fn sets_out(ely: Ely, setting: Str = "") -> Text {
  town = town_from("{ely.text()}\n{setting}")
  minutes.clock(outings_in(town)[0]?.leaves() else return "no way in time")
}

// When she leaves on the town's trip, if it has only this due time.
fn leaves_for(town: Frozen<Town>, due: Int) -> Int? {
  outing_for(town, TripLine { ..town.trip_lines[0], times: :due(due) })?.leaves()
}

test "she sets out for the easiest way, and not for the last" {
  (times, setting, expected) = each(
    ("by 9:00", "", "8:26"),
    ("by 9:00", "spare minutes: 0", "8:31"),
    ("by 9:00", "spare minutes: 60", "7:31"),
    ("by 8:56", "", "8:26"),
    ("by 8:55", "", "7:56"),
    ("by 8:26", "", "7:56"),
    ("by 8:25", "", "no way in time"),
    ("by 0:00", "", "no way in time"),
    ("8:36 by 9:00", "spare minutes: 60", "8:36"),
    ("8:37 by 9:00", "", "no way in time"),
  )
  expect sets_out(ely_with_harder_way(times), setting) == expected
}

test "of two starts that are as easy, she's given the later" {
  // The 7 and the 3 then sum to 44 as the 9 does, or to 45.
  (seven_at, expected) = each(("8:45", "8:36"), ("8:44", "8:26"))
  buses: List<Text> = [nine("8:05, 8:35", 20), seven(seven_at, 1), three("8:46", 13)]
  expect sets_out(Ely { ..ely_with_harder_way("by 9:00"), buses }) == expected
}

test "she never sets out before 0:00" {
  (first_bus, expected) =
    each(("0:10", "0:01"), ("0:08", "0:00"), ("0:04", "0:00"), ("0:03", "no way in time"))
  expect sets_out(ely_with_harder_way("by 1:00").with_bus(nine(first_bus, 20))) == expected
}

test "her start may be for a way that's all on foot" {
  expect sets_out(Ely { ..ely_with_harder_way("by 9:00"), work: "F1" }) == "8:50"
}

test "she sets out for a way that leaves her time to change, if one is on time" {
  (times, change_minutes, expected) = each(
    ("by 9:00", 3, "8:18"),
    ("by 9:00", 4, "8:18"),
    ("by 9:00", 5, "7:58"),
    ("by 8:42", 0, "8:18"),
    ("by 8:42", 3, "7:58"),
    ("by 8:20", 3, "7:58"),
    ("by 8:19", 3, "no way in time"),
    ("8:00 by 8:20", 3, "8:00"),
  )
  expect sets_out(ely_with_choice_of_changes(times, change_minutes)) == expected
}

test "she sets out up to 30 minutes sooner for time to change, and no more" {
  (sevens, threes, expected) = each(
    ("8:05, 17:05", "8:12, 17:12", "16:58"),
    ("16:34, 17:05", "17:12", "16:58"),
    ("16:35, 17:05", "17:12", "16:28"),
  )
  expect sets_out(Ely { times: "by 18:00", buses: [seven(sevens), three(threes)] }) == expected
}

test "she sets out for the most change minutes that can be had" {
  ely = Ely {
    times: "by 9:00",
    buses: [seven("8:01, 8:03, 8:05"), three("8:10")],
    change_minutes: each(4, 5, 15),
  }

  expect sets_out(ely) == "7:54"
}

fn start_with(town: Frozen<Town>, due: Int, change_minutes: Size) -> Int? {
  easiest_start(town, town.trip_lines[0], due, change_minutes)?.latest
}

test "a long last walk isn't given up for a bus that's easier, but is too quick a change" {
  // Market is too far to walk to. From there, Work is 12 minutes on foot, or 11 by the 3 at 8:11.
  town = Ely { ..ely_with_choice_of_changes("by 8:22"), longest_walk: 12, market: "N1" }.town()
  expect start_with(town, time("8:22"), 3) == time("8:03")
}

// The rule for her start, by playing every way from every start. Returns its sum and the start.
fn start_by_trying_all(town: Frozen<Town>, due: Int, change_minutes: Size) -> (Int, Int)? {
  var sums = List<(Int, Int)>()
  for start in 0..=due {
    trip = Trip.at(Day { town }, trip_in(town).outing, start)
    efforts = ways_by_playing(trip, 0, due, change_minutes).map(way => way.effort)

    // Waiting is one of the keys, so no later start can have a way if this one has none.
    effort = efforts.min() else break
    sums.push((due - start + effort, -start))
  }

  sums.min().map(((sum, negated)) => (sum, -negated))
}

test "her start is the best of every start and every way" (seed: u32) {
  set_time_limit(120s)
  var rng = random.new(seed)
  for _ in 0..3 {
    town = Frozen.of(random_town(edit rng))
    due = rng.below(45)
    expect start_with(town, due, 0) == start_by_trying_all(town, due, 0)?.1
  }
}

test "her start is the best of those with the change minutes that she should get" (seed: u32) {
  set_time_limit(120s)
  var rng = random.new(seed)
  town = random_trip_with_change(edit rng).day.town
  due = 15 + rng.below(35)
  var starts = Map<Size, Int>()
  change = minutes_to_get(town.change_minutes, each_change => {
    (sum, start) = try start_by_trying_all(town, due, each_change)
    starts[each_change] = start
    sum
  })

  expect leaves_for(town, due)
    == change.map(each_change => max(starts[each_change] - town.spare_minutes, 0))
}

// The least that setting out then can add up to, with no change minutes.
fn least_sum_from(town: Frozen<Town>, start: Int, due: Int) -> Int {
  trip = Trip.at(Day { town }, trip_in(town).outing, start)
  ways_by_playing(trip, 0, due).map(way => due - start + way.effort).min() else panic("she's late")
}

test "the change minutes cost her start at most 30, and never leave her without one" (seed: u32) {
  set_time_limit(120s)
  var rng = random.new(seed)
  for _ in 0..5 {
    town = Frozen.of(Town { ..random_trip_with_waits(edit rng).day.town.value, spare_minutes: 0 })
    without = Frozen.of(Town { ..town.value, change_minutes: 0 })
    due = 60 + rng.below(30)
    (hers, best) = (leaves_for(town, due), leaves_for(without, due))
    expect (hers is none) == (best is none)
    (some(start), some(easiest)) = (hers, best) else continue
    expect least_sum_from(town, start, due) <= least_sum_from(town, easiest, due) + 30
  }
}

// The search for one number of minutes is tested above, so this can try every number.
test "her start has the most change minutes that can be had within the limit of 30" (seed: u32) {
  set_time_limit(120s)
  var rng = random.new(seed)
  for _ in 0..10 {
    town = Frozen.of(Town { ..random_trip_with_waits(edit rng).day.town.value, spare_minutes: 0 })
    due = 25 + rng.below(60)
    change = minutes_to_get(town.change_minutes, each_change => {
      easiest_start(town, town.trip_lines[0], due, each_change)
        .map(way => due - way.latest + way.effort)
    }) else continue

    expect leaves_for(town, due) == start_with(town, due, change)
  }
}
