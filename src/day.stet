// Where the buses really are today: the timetable, and whatever has gone wrong with it.
import ./routes { Route, Sign, Site }
import ./streets { Spot }
import ./town { Town }

// One run of a route, known by the time at which the timetable starts it.
pub data Bus { route: Size, start: Size }

pub type Trouble = late(Size) | canceled | full

pub data Day { town: Frozen<Town>, troubles: Map<Bus, Trouble> = Map(), closed: Set<Spot> = Set() }

pub type Disruption = delays(List<(Bus, Size)>) | cancellation(Bus) | crowding(Bus) | closure(Spot)

// The day is an earlier one with this change, and no other.
pub spec fn Day.results_from(self, before: Day, change: Disruption) -> Bool {
  identical(@town, before.town)
    and every spot: Spot {
      @closed.has(spot) == (before.closed.has(spot) or change == :closure(spot))
    }
    and every bus: Bus {
      match change {
        :cancellation(named) if named == bus => @troubles.get(bus) is some(:canceled)
        :crowding(named) if named == bus => @troubles.get(bus) is some(:full)
        :delays(delays) if delays.any(delay => delay.0 == bus) => @troubles.get(bus)
            is some(:late(late))
          and late
            == before.lateness(bus) + delays.sum(delay => if delay.0 == bus { delay.1 } else { 0 })
        else => @troubles.get(bus) == before.troubles.get(bus)
      }
    }
}

pub fn Day.disrupt(edit self, change: Disruption) {
  claim @results_from(old self, change)

  match change {
    :delays(delays) => for index, (bus, delay) in delays {
      invariant every other: Bus {
        if delays[..index].any(done => done.0 == other) {
          @troubles.get(other) is some(:late(late))
            and late
              == (old self).lateness(other)
                + delays[..index].sum(done => if done.0 == other { done.1 } else { 0 })
        } else {
          @troubles.get(other) == (old @troubles).get(other)
            and delays[..index].sum(done => if done.0 == other { done.1 } else { 0 }) == 0
        }
      }

      @troubles[bus] = :late(@delay(bus) + delay)
    }
    :cancellation(bus) => @troubles[bus] = :canceled
    :crowding(bus) => @troubles[bus] = :full
    :closure(spot) => @closed.add(spot)
  }
}

pub fn Day.route(self, bus: Bus) -> read Route { @town.network.routes[bus.route] }

pub fn Day.sign(self, bus: Bus) -> Sign { @route(bus).sign() }

pub fn Day.stop(self, bus: Bus, call: Size) -> read Site { @route(bus).calls[call].stop }

pub fn Day.delay(self, bus: Bus) -> Size {
  if @troubles.get(bus) is some(:late(delay)) { delay } else { 0 }
}

// A bus is at each stop for just this one minute.
pub fn Day.time_at(self, bus: Bus, call: Size) -> Int {
  bus.start + @route(bus).calls[call].offset + @delay(bus)
}

pub fn Day.is_running(self, bus: Bus) -> Bool {
  bus.route < @town.network.routes.size
    and @route(bus).starts.has(bus.start)
    and not @is_canceled(bus)
}

pub fn Day.is_canceled(self, bus: Bus) -> Bool { @troubles.get(bus) is some(:canceled) }

pub fn Day.is_full(self, bus: Bus) -> Bool { @troubles.get(bus) is some(:full) }

// Whether the bus pulls in here for people who are waiting. At its last stop it only sets down.
pub fn Day.picks_up(self, bus: Bus, call: Size, spot: Spot) -> Bool {
  @is_running(bus)
    and call < @route(bus).last_call()
    and @stop(bus, call).spot == spot
    and not @closed.has(spot)
}

// Nobody is kept on a bus at the end of its route, even if that stop is closed.
pub fn Day.sets_down(self, bus: Bus, call: Size) -> Bool {
  last = @route(bus).last_call()
  call == last or (call < last and not @closed.has(@stop(bus, call).spot))
}

// A bus as she sees it from a stop.
pub data Arrival { bus: Bus, call: Size, time: Int, sign: Sign }

// The buses that pull in at a spot at this time or later, the earliest first.
pub fn Day.arrivals(self, spot: Spot, from: Int) -> List<Arrival> {
  claim @lists_buses(result, spot, from)

  var found = List<Arrival>()
  for index, route in @town.network.routes {
    invariant @has_found(found, spot, from, index, 0, [])

    for call, each_call in route.calls {
      invariant @has_found(found, spot, from, index, call, [])

      if each_call.stop.spot != spot { continue }
      for run, start in route.starts {
        invariant @has_found(found, spot, from, index, call, route.starts[..run])

        bus = Bus { route: index, start }
        time = @time_at(bus, call)
        if time >= from and @picks_up(bus, call, spot) {
          found.push(Arrival { bus, call, time, sign: route.sign() })
        }
      }
    }
  }

  found.sort_by(arrival => arrival.time)
  found
}

// What `arrivals` has once it has got as far as these starts, at this call of this route.
spec fn Day.has_found(
  self,
  found: [Arrival],
  spot: Spot,
  from: Int,
  route: Int,
  call: Int,
  starts: [Size],
) -> Bool {
  every arrival in found { @is_truthful(arrival, spot) and arrival.time >= from }
    and every arrival: Arrival {
      is_done = arrival.bus.route < route
        or (arrival.bus.route == route and arrival.call < call)
        or (arrival.bus.route == route and arrival.call == call and starts.has(arrival.bus.start))
      if is_done and @is_truthful(arrival, spot) and arrival.time >= from { found.has(arrival) }
    }
}

// The list has every bus that pulls in from this time on, and no other, the earliest first.
pub spec fn Day.lists_buses(self, arrivals: [Arrival], spot: Spot, from: Int) -> Bool {
  every arrival in arrivals { @is_truthful(arrival, spot) and arrival.time >= from }
    and every arrival: Arrival {
      if @is_truthful(arrival, spot) and arrival.time >= from { arrivals.has(arrival) }
    }
    and every later in 0..arrivals.size {
      every earlier in 0..later { arrivals[earlier].time <= arrivals[later].time }
    }
}

// The bus is really there in that minute. Its sign has its own number, and names the end of its
// route, which is still ahead of it.
pub spec fn Day.is_truthful(self, arrival: Arrival, spot: Spot) -> Bool {
  route = @town.network.routes.get(arrival.bus.route) else return false
  @pulls_in(arrival.bus, arrival.call, spot, arrival.time)
    and arrival.sign.number == route.number
    and arrival.sign.destination == route.calls[route.calls.size - 1].stop.name
}

// The rule for where a bus is. It reads the timetable and the day's troubles for itself.
pub spec fn Day.pulls_in(self, bus: Bus, call: Size, spot: Spot, time: Int) -> Bool {
  route = @town.network.routes.get(bus.route) else return false
  route.starts.has(bus.start)
    and @troubles.get(bus) is not some(:canceled)
    and call + 1 < route.calls.size
    and route.calls[call].stop.spot == spot
    and not @closed.has(spot)
    and time == bus.start + route.calls[call].offset + @lateness(bus)
}

pub spec fn Day.lateness(self, bus: Bus) -> Int {
  if @troubles.get(bus) is some(:late(delay)) { delay } else { 0 }
}
