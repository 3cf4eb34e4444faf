// When she sets out on a trip that has a due time.
import ./day { Day }
import ./planner { Cost, admit, boarding_effort }
import ./routes { Route }
import ./streets { Spot }
import ./town { Outing, Town }
import ./trip { Trip }

// She `leaves` with this many minutes to `spare`. She has none if the helper gave her start.
pub data Start { leaves: Int, spare: Size = 0 }

// A trip with no way in time is left out, and so is one with no due time.
pub fn times_in(town: Frozen<Town>) -> Map<Outing, Start> {
  var times = Map<Outing, Start>()
  for outing in town.outings {
    due = outing.due else continue
    if time_for(town, outing, due) is some(start) { times[outing] = start }
  }

  times
}

// Whether she can make the trip if nothing goes wrong, and by its due time if it has one.
pub fn has_way(town: Frozen<Town>, outing: Outing) -> Bool {
  planner.search(Trip(Day { town }, outing), deadline: outing.due) is not none
}

fn time_for(town: Frozen<Town>, outing: Outing, due: Int) -> Start? {
  if outing.leaves is some(leaves) {
    return if has_way(town, outing) { Start { leaves } } else { none }
  }

  home = try planner.with_time_to_change(
    town.change_minutes,
    change_minutes => easiest_start(town, outing, due, change_minutes),
    cost => cost.time + cost.effort,
  )

  worked_out = due - home.time
  leaves = max(worked_out - town.spare_minutes, 0)
  Start { leaves, spare: worked_out - leaves }
}

// A spot from which she can be on time. Its cost's time is the minutes before the due time that she
// has to be there, and its walk is the one that's then ahead of her. If a bus is ahead too, another
// has to get her here its margin sooner.
data Lead { spot: Spot, cost: Cost }

// Ties go to the later start.
fn comes_first(one: Lead, other: Lead) -> Bool {
  (one.cost.time + one.cost.effort, one.cost.time)
    < (other.cost.time + other.cost.effort, other.cost.time)
}

// This is the planner's search run backward from the due time, which covers every start at once.
// It returns the cost from where she sets out.
fn easiest_start(town: Town, outing: Outing, due: Int, change_minutes: Size) -> Cost? {
  drop_offs = drop_offs_by_spot(town)
  var costs = Map<Spot, List<Cost>>(), leads = Heap<Lead>()
  leads.push(
    Lead { spot: outing.to.spot, cost: Cost { time: 0, effort: 0, walked: 0 } },
    comes_first,
  )
  while leads.pop(comes_first) is some(lead) {
    if lead.spot == outing.from.spot { return lead.cost }

    var earlier = walks_to(town, lead)
    if drop_offs.get(lead.spot) is some(here) {
      for (route, call) in here {
        earlier.append(rides_to(town.network.routes[route], call, lead, due, change_minutes))
      }
    }

    for next in earlier {
      if next.cost.time <= due and admit(edit costs.get_or_insert(next.spot, []), next.cost) {
        leads.push(next, comes_first)
      }
    }
  }

  none
}

fn walks_to(town: Town, lead: Lead) -> List<Lead> {
  if lead.cost.walked == town.longest_walk { return [] }
  cost = Cost {
    time: lead.cost.time + 1,
    effort: lead.cost.effort + 1,
    walked: lead.cost.walked + 1,
    margin: lead.cost.margin,
  }

  town.streets.one_step_before(lead.spot).map(spot => Lead { spot, cost })
}

// Each earlier stop of the last bus that gets to this call in time.
fn rides_to(route: Route, off: Size, lead: Lead, due: Int, change_minutes: Size) -> List<Lead> {
  latest = due - lead.cost.time - lead.cost.margin - route.calls[off].offset
  start = route.starts.filter(start => start <= latest).max() else return []
  route.calls[..off].map(call => Lead {
    spot: call.stop.spot,
    cost: Cost {
      time: due - start - call.offset,
      effort: lead.cost.effort + boarding_effort,
      walked: 0,
      margin: change_minutes,
    },
  })
}

// Each route that sets down at a spot, with that call.
fn drop_offs_by_spot(town: Town) -> Map<Spot, List<(Size, Size)>> {
  var drop_offs = Map<Spot, List<(Size, Size)>>()
  for index, route in town.network.routes {
    for call in 1..route.calls.size {
      drop_offs.get_or_insert(route.calls[call].stop.spot, []).push((index, call))
    }
  }

  drop_offs
}
