// Bus routes, their timetables and their signs.
import ./streets { Direction, Spot }

// A stop, or a place that a trip starts or ends at. The stops on the two sides of a road are
// different sites, even if they have one name.
pub data Site { name: Text, street: Text, side: Direction, spot: Spot }

pub fn Site.address(self) -> Text { "the {@side.name} side of {@street}" }

// A bus gets to `stop` this many minutes after it starts.
pub data Call { stop: Site, offset: Size }

pub data Sign { number: Text, destination: Text }

pub fn Sign.words(self) -> Text { "{@number} to {@destination}" }

// One direction of a bus line. `starts` has the times at which its buses leave the first stop.
pub data Route { number: Text, calls: List<Call>, starts: List<Size> }
  where calls.size >= 2
    and every index in 1..calls.size { calls[index - 1].offset <= calls[index].offset }

pub fn Route.last_call(self) -> Size { @calls.size - 1 }

// A sign is never stored or typed in, so it can't disagree with its route.
pub fn Route.sign(self) -> Sign {
  Sign { number: @number, destination: @calls[@last_call()].stop.name }
}

pub fn Route.stops(self) -> List<Site> { @calls.map(call => call.stop) }

// At its last stop a bus only sets down, so ending where it began doesn't count.
pub fn Route.picks_up_more_than_once(self, spot: Spot) -> Bool {
  @calls[..@last_call()].count(call => call.stop.spot == spot) > 1
}

// Whether its timetable has a bus that takes people on at this stop in this minute.
pub fn Route.picks_up_at(self, spot: Spot, time: Int) -> Bool {
  @calls[..@last_call()].any(call => {
    call.stop.spot == spot and @starts.any(start => start + call.offset == time)
  })
}

pub type Network { pub readonly routes: List<Route> = [] }
  // Buses with the same sign go to the same stops in the same order, so the sign is all that she
  // needs to read.
  claim every one in @routes {
    every other in @routes {
      if one.sign() == other.sign() { one.stops() == other.stops() }
    }
  }

pub data SignInUse { sign: Sign }

pub fn Network.new() -> Network { Network {} }

// Two routes can share a sign if only their times differ, as they might in the rush hour.
pub fn Network.add(edit self, take route: Route) {
  claim if succeeds { @routes == old @routes + [old route] }

  if @routes.any(other => other.sign() == route.sign() and other.stops() != route.stops()) {
    fail SignInUse { sign: route.sign() }
  }

  @routes.push(route)
}
