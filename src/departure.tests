import random
import ./minutes
import ./samples { ely_with_trip, random_town, town_from, ways_by_playing }

fn sets_out(town_text: Str) -> Text {
  town = town_from(town_text)
  minutes.clock(times_in(town).get(town.outings[0]) else return "no way in time")
}

test "she sets out for the easiest way, and not for the last" {
  (times, setting, expected) = each(
    ("by 9:00", "", "8:26"),
    ("by 9:00", "spare minutes: 0", "8:31"),
    ("by 9:00", "spare minutes: 60", "7:31"),
    ("by 8:56", "", "8:26"),
    ("by 8:55", "", "7:56"),
    ("by 8:26", "", "7:56"),
    ("by 8:25", "", "no way in time"),
    ("by 0:00", "", "no way in time"),
    ("8:36 by 9:00", "spare minutes: 60", "8:36"),
    ("8:37 by 9:00", "", "no way in time"),
  )
  expect sets_out("{ely_with_trip(times)}\n{setting}") == expected
}

test "a tie goes to the later start" {
  // The 7 and the 3 then sum to 44 as the 9 does, or to 45.
  (seven, expected) = each(("8:45", "8:36"), ("8:44", "8:26"))
  text = ely_with_trip("by 9:00").replace("8:35, 8:45", "8:35").replace("8:40", seven)
  expect sets_out(text.replace("+4 Market", "+1 Market")) == expected
}

test "she never sets out before 0:00" {
  (first_bus, expected) =
    each(("0:10", "0:01"), ("0:08", "0:00"), ("0:04", "0:00"), ("0:03", "no way in time"))
  expect sets_out(ely_with_trip("by 1:00").replace("8:05", first_bus)) == expected
}

test "a way may be all on foot" {
  expect sets_out(ely_with_trip("by 9:00").replace("Work: Z1", "Work: F1")) == "8:50"
}

// The rule for her start, by playing every way from every start.
fn start_by_trying_all(town: Frozen<Town>, due: Int) -> Int? {
  var sums = List<(Int, Int)>()
  for start in 0..=due {
    trip = Trip(Day { town }, Outing { ..town.outings[0], leaves: start })
    efforts = ways_by_playing(trip, 0, due).map(way => way.effort)
    if efforts.min() is some(effort) { sums.push((due - start + effort, -start)) }
  }

  sums.min().map(((_, negated)) => -negated)
}

test "her start is the best of every start and every way" (seed: u32) {
  set_time_limit(120s)
  var rng = random.new(seed)
  for _ in 0..3 {
    town = Frozen.of(random_town(edit rng))
    due = rng.below(45)
    expect easiest_start(town, town.outings[0], due) == start_by_trying_all(town, due)
  }
}
