// When she sets out on a trip that has a due time.
import ./day { Day }
import ./planner
import ./town { Outing, Town }
import ./trip { Trip }

// A trip with no way in time is left out, and so is one with no due time.
pub fn times_in(town: Frozen<Town>) -> Map<Outing, Int> {
  var times = Map<Outing, Int>()
  for outing in town.outings {
    due = outing.due else continue
    if time_for(town, outing, due) is some(leaves) { times[outing] = leaves }
  }

  times
}

fn time_for(town: Frozen<Town>, outing: Outing, due: Int) -> Int? {
  planner.search(Trip(Day { town }, outing), deadline: due).map(_ => outing.leaves)
}
