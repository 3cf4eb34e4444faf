// The slow models that the searches are compared with. They mustn't use the planner's code, or one
// slip would change both.
import ./day { Bus, Day }
import ./plan { Plan }
import ./play { choices }
import ./trip { Position, Trip }

// A way's time of arrival, plus its minutes of walking and ten for each bus.
pub fn sum_of_way(plan: Plan?) -> Int? {
  way = try plan
  way.end.time + way.legs.count(leg => leg.move is :walk(_)) + 10 * way.bus_count()
}

// When the day's last bus gets to the end of its route.
fn end_of_service(day: Day) -> Int {
  var end = 0
  for index, route in day.town.network.routes {
    for start in route.starts {
      end = max(end, day.time_at(Bus { route: index, start }, route.last_call()))
    }
  }

  end
}

pub data Played { arrives: Int, effort: Int }

// The ways to arrive, with the least effort for each time among them, found by trying every key in
// every situation. It knows nothing of plans, and asks only the rules of a trip. After a ride,
// she has to stand at a stop for `change_minutes` before she gets on there.
pub fn ways_by_playing(
  first: Trip,
  already_walked: Size,
  deadline: Int?,
  change_minutes: Size = 0,
) -> List<Played> {
  last_minute = max(first.clock, end_of_service(first.day)) + first.day.town.longest_walk + 1
  var ways = List<Played>()
  var efforts = Map<(Position, Int, Int, Int, Bool), Int>(), to_try = Deque<(Trip, Int, Int, Int)>()
  to_try.push_back((first, already_walked, 0, 0))
  while to_try.pop_front() is some((trip, walked, stood, effort)) {
    if trip.clock > last_minute or walked > trip.day.town.longest_walk { continue }
    if deadline is some(last) and trip.clock > last { continue }
    needed = if trip.rides.size > first.rides.size { change_minutes } else { 0 }
    situation = (trip.position, trip.clock, walked, min(stood, needed), needed > 0)
    if efforts.get(situation) is some(known) and known <= effort { continue }
    efforts[situation] = effort
    if trip.has_arrived() { ways.push(Played { arrives: trip.clock, effort }) }
    for action in choices(trip) {
      if action is :board(_, _) and stood < needed { continue }
      var next = trip
      _ = next.act(action) catch _ { continue }
      to_try.push_back(match action {
        :walk(_) => (next, walked + 1, 0, effort + 1)
        :board(_, _) => (next, 0, 0, effort + 10)
        :wait => (next, walked, stood + 1, effort)
        else => (next, walked, stood, effort)
      })
    }
  }

  ways
}

// The least time plus effort of any way that she could play, within this count and by a deadline.
pub fn least_sum(trip: Trip, walked: Size, deadline: Int?, change_minutes: Size = 0) -> Int? {
  ways_by_playing(trip, walked, deadline, change_minutes).map(way => way.arrives + way.effort).min()
}

// The minutes that she should get at each change, or none if there's no way. `sum_with` gives the
// least sum of any way that has so many.
pub fn minutes_to_get(setting: Size, sum_with: fn(Size) -> Int?) -> Size? {
  with_no_setting = try sum_with(0)
  for change in reverse 1..=setting {
    if sum_with(change) is some(sum) and sum - with_no_setting <= 30 { return change }
  }

  0
}
