// When she sets out, and whether she can make a trip at all.
import ./day { Day }
import ./planner { admit, boarding_effort }
import ./routes { Route }
import ./streets { Spot }
import ./town { Town, TripLine }
import ./trip { Outing, Trip }

// Each of the town's trips, ready to begin, or none if it has no way in time.
pub fn outings_in(town: Frozen<Town>) -> List<Outing?> {
  claim are_outings_for(result, town.trip_lines)

  town.trip_lines.map(line => outing_for(town, line))
}

pub spec fn are_outings_for(outings: [Outing?], lines: [TripLine]) -> Bool {
  outings.size == lines.size and every index, line in lines { is_outing_for(outings[index], line) }
}

// It has the line's places and times. Only a trip with a due time may be left without one.
pub spec fn is_outing_for(ready: Outing?, line: TripLine) -> Bool {
  outing = ready else return line.times is not :start(_)
  outing.from == line.from and outing.to == line.to and match line.times {
    :start(start) => outing.start == start and outing.spare == 0 and outing.due is none
    :start_and_due(start, due) => outing.start == start and outing.spare == 0 and outing.due == due
    :due(due) => outing.due == due
  }
}

pub fn outing_for(town: Frozen<Town>, line: TripLine) -> Outing? {
  claim is_outing_for(result, line)

  (from, to) = (line.from, line.to)
  match line.times {
    :start(start) => Outing { from, to, start }
    :start_and_due(start, due) => {
      outing = Outing { from, to, start, due }
      if has_way(town, outing) { outing } else { none }
    }
    :due(due) => {
      start = try start_for(town, line, due)

      // She never leaves before 0:00.
      Outing { from, to, start, spare: min(town.spare_minutes, start), due }
    }
  }
}

// Whether she can make the trip if nothing goes wrong, and by its due time if it has one.
pub fn has_way(town: Frozen<Town>, outing: Outing) -> Bool {
  planner.search(Trip(Day { town }, outing), deadline: outing.due) is not none
}

fn start_for(town: Town, line: TripLine, due: Int) -> Int? {
  easiest = planner.with_time_to_change(
    town.change_minutes,
    change_minutes => easiest_start(town, line, due, change_minutes),
    rest => rest.sum(due),
  )

  easiest?.latest
}

// The rest of a way that's on time, from some spot.
data Rest {
  // The last minute in which she can be there, by the clock.
  latest: Int,
  effort: Int = 0,
  // The minutes that she then walks at a stretch.
  walk_ahead: Size = 0,
  // If a bus is ahead, another has to get her there this much sooner.
  margin: Size = 0,
}

// Its time up to the due time, plus its effort.
fn Rest.sum(self, due: Int) -> Int { due - @latest + @effort }

fn Rest.is_as_good_as(self, other: Rest) -> Bool {
  @latest >= other.latest
    and @effort <= other.effort
    and @walk_ahead <= other.walk_ahead
    and @margin <= other.margin
}

data Lead { spot: Spot, rest: Rest }

// The lower sum comes first, which is the same whatever the due time. Ties go to the later start,
// so the two `latest` are compared the other way round.
fn comes_first(one: Lead, other: Lead) -> Bool {
  (one.rest.effort - one.rest.latest, other.rest.latest)
    < (other.rest.effort - other.rest.latest, one.rest.latest)
}

// This is the planner's search run backward from the due time, which covers every start at once.
// It returns the whole way, from where she sets out.
fn easiest_start(town: Town, line: TripLine, due: Int, change_minutes: Size) -> Rest? {
  drop_offs = drop_offs_by_spot(town)
  var known = Map<Spot, List<Rest>>(), leads = Heap<Lead>()
  leads.push(Lead { spot: line.to.spot, rest: Rest { latest: due } }, comes_first)
  while leads.pop(comes_first) is some(lead) {
    if lead.spot == line.from.spot { return lead.rest }

    var earlier = walks_to(town, lead)
    if drop_offs.get(lead.spot) is some(here) {
      for (route, call) in here {
        earlier.append(rides_to(town.network.routes[route], call, lead.rest, change_minutes))
      }
    }

    for next in earlier {
      if next.rest.latest < 0 { continue }
      if admit(edit known.get_or_insert(next.spot, []), next.rest, Rest.is_as_good_as) {
        leads.push(next, comes_first)
      }
    }
  }

  none
}

fn walks_to(town: Town, lead: Lead) -> List<Lead> {
  if lead.rest.walk_ahead == town.longest_walk { return [] }
  rest = Rest {
    latest: lead.rest.latest - 1,
    effort: lead.rest.effort + 1,
    walk_ahead: lead.rest.walk_ahead + 1,
    margin: lead.rest.margin,
  }

  town.streets.one_step_before(lead.spot).map(spot => Lead { spot, rest })
}

// Each earlier stop of the last bus that gets to this call in time for the rest of the way.
fn rides_to(route: Route, off: Size, rest: Rest, change_minutes: Size) -> List<Lead> {
  last_start = rest.latest - rest.margin - route.calls[off].offset
  start = route.starts.filter(start => start <= last_start).max() else return []
  route.calls[..off].map(call => Lead {
    spot: call.stop.spot,
    rest: Rest {
      latest: start + call.offset,
      effort: rest.effort + boarding_effort,
      margin: change_minutes,
    },
  })
}

// Each route that sets down at a spot, with that call.
fn drop_offs_by_spot(town: Town) -> Map<Spot, List<(Size, Size)>> {
  var drop_offs = Map<Spot, List<(Size, Size)>>()
  for index, route in town.network.routes {
    for call in 1..route.calls.size {
      drop_offs.get_or_insert(route.calls[call].stop.spot, []).push((index, call))
    }
  }

  drop_offs
}
