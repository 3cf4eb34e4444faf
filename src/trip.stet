// One trip through the town: where she is, what she can do, and what comes of it. The clock moves
// only when she acts.
import ./day { Arrival, Bus, Day, Disruption }
import ./routes { Site }
import ./streets { Direction, Spot, Stride }
import ./town { trip_title }

// A trip that's ready to begin. Her way is chosen from `start`, and she leaves `spare` minutes
// before that. She has none to spare if the helper gave her start.
pub data Outing { from: Site, to: Site, start: Int, spare: Size = 0, due: Int? = none }

pub fn Outing.leaves(self) -> Int { @start - @spare }

pub fn Outing.title(self) -> Text { trip_title(@from, @to) }

// With no due time, any time will do.
pub fn Outing.is_on_time(self, arrival: Int) -> Bool { arrival <= (@due else arrival) }

// A ride from one call of a bus to a later one.
pub data Ride { bus: Bus, on: Size, off: Size }

// She got on at call `on`, and `call` is the latest that the bus has reached.
pub data Seat {
  bus: Bus,
  on: Size,
  call: Size,
  are_doors_open: Bool = false,
  has_rung: Bool = false,
}

pub type Position = on_foot(Spot) | aboard(Seat)

pub type Action = walk(Direction) | wait | board(bus: Bus, call: Size) | ring | ride | get_off

pub type Outcome = walked(Stride) | waited | boarded | rang | passed_stop | stopped | got_off

pub type Refusal =
  | no_sidewalk
  | no_crossing
  | on_a_bus
  | not_on_a_bus
  | no_such_bus
  | bus_is_full
  | doors_are_shut
  | end_of_route
  | trip_is_over

pub type Trip {
  pub readonly day: Day,
  pub readonly outing: Outing,
  pub readonly clock: Int,
  pub readonly position: Position,
  // The rides that she has finished, in the order that she took them.
  pub readonly rides: List<Ride> = [],
}
  // A passenger's clock is the bus's clock.
  claim if @position is :aboard(seat) {
    seat.bus.route < @day.town.network.routes.size
      and seat.on <= seat.call < @day.route(seat.bus).calls.size
      and @clock
        == seat.bus.start + @day.route(seat.bus).calls[seat.call].offset + @day.delay(seat.bus)
  }

pub fn Trip.new(take day: Day, take outing: Outing) -> Trip {
  Trip.at(day, outing, outing.leaves())
}

// The trip as it would be if she set out at this time.
pub fn Trip.at(take day: Day, take outing: Outing, clock: Int) -> Trip {
  Trip { day, clock, position: :on_foot(outing.from.spot), outing }
}

pub fn Trip.has_arrived(self) -> Bool {
  claim result == (@position is :on_foot(spot) and spot == @outing.to.spot)

  @position == :on_foot(@outing.to.spot)
}

// The day can't change under a passenger, whose clock would jump with her bus's.
pub fn Trip.disrupt(edit self, change: Disruption) {
  proved require @position is :on_foot(_)

  // A surprise doesn't move her, take any time or rewrite her card.
  claim @position == old @position and @clock == old @clock and @rides == old @rides
  claim @outing == old @outing and @day.results_from(old @day, change)

  @day.disrupt(change)
}

// The buses that are still to pull in where she's standing, including any that are there now.
pub fn Trip.buses_to_come(self) -> List<Arrival> {
  claim if @position is :on_foot(spot) {
    @day.lists_buses(result, spot, @clock)
  } else {
    result.is_empty()
  }

  :on_foot(spot) = @position else return []
  @day.arrivals(spot, @clock)
}

// The bus is at her stop in this minute, with this sign.
pub spec fn Trip.is_here(self, arrival: Arrival) -> Bool {
  arrival.time == @clock and @position is :on_foot(spot) and @day.is_truthful(arrival, spot)
}

// The bus will be at her stop in a later minute.
pub spec fn Trip.is_coming(self, arrival: Arrival) -> Bool {
  arrival.time > @clock and @position is :on_foot(spot) and @day.is_truthful(arrival, spot)
}

pub fn Trip.buses_here(self) -> List<Arrival> {
  claim every arrival in result { @is_here(arrival) }
  claim every arrival: Arrival {
    if @is_here(arrival) { result.has(arrival) }
  }

  @buses_to_come().filter(arrival => arrival.time == @clock)
}

// The rule for what she can do next.
pub spec fn Trip.allows(self, action: Action) -> Bool {
  match (@position, action) {
    (:on_foot(spot), _) if spot == @outing.to.spot => false
    (:on_foot(spot), :walk(direction)) => @day.town.streets.neighbor(spot, direction) is not none
    (:on_foot(spot), :board(bus, call)) =>
      @day.pulls_in(bus, call, spot, @clock) and @day.troubles.get(bus) is not some(:full)
    (:on_foot(_), :wait) | (:aboard(_), :ring) => true
    (:aboard(seat), :ride) => seat.call + 1 < @day.route(seat.bus).calls.size
    (:aboard(seat), :get_off) => seat.are_doors_open
    else => false
  }
}

// The rule for how long each thing takes.
pub spec fn Trip.clock_after(self, action: Action) -> Int {
  if not @allows(action) { return @clock }
  match (@position, action) {
    (_, :walk(_) | :wait) => @clock + 1
    (:aboard(seat), :ride) =>
      seat.bus.start + @day.route(seat.bus).calls[seat.call + 1].offset + @day.lateness(seat.bus)
    else => @clock
  }
}

// The rule for where each thing that she's allowed to do leaves her.
pub spec fn Trip.leads_to(self, action: Action, after: Position) -> Bool {
  match (@position, action, after) {
    (:on_foot(spot), :walk(direction), :on_foot(next)) =>
      @day.town.streets.neighbor(spot, direction) == next
    (:on_foot(spot), :wait, :on_foot(same)) => same == spot
    (:on_foot(_), :board(bus, call), :aboard(seat)) => seat == Seat { bus, on: call, call }
    (:aboard(before), :ring, :aboard(seat)) => seat == Seat { ..before, has_rung: true }

    // The doors open at the end of the route, or else at the first open stop after she has rung.
    (:aboard(before), :ride, :aboard(seat)) => {
      calls = @day.route(before.bus).calls
      call = before.call + 1
      opens =
        call + 1 == calls.size or (before.has_rung and not @day.closed.has(calls[call].stop.spot))
      seat
        == Seat { ..before, call, are_doors_open: opens, has_rung: before.has_rung and not opens }
    }

    (:aboard(seat), :get_off, :on_foot(spot)) =>
      spot == @day.route(seat.bus).calls[seat.call].stop.spot
    else => false
  }
}

pub fn Trip.act(edit self, action: Action) -> Outcome fails Refusal {
  claim succeeds == (old self).allows(action)
  claim if succeeds { (old self).leads_to(action, @position) }
  claim identical(@day, old @day) and @outing == old @outing

  // Time never runs backward, and a key that's refused costs nothing.
  claim @clock >= old @clock
  claim @clock == (old self).clock_after(action)
  claim if fails { identical(self, old self) }

  // She never finds herself on a bus that's canceled, or that was too full to take her.
  claim if old @position is :on_foot(_) and @position is :aboard(seat) {
    @day.troubles.get(seat.bus) is not some(:canceled | :full)
  }

  // She gets on the bus that she chose, at the stop where she's standing and while it's there.
  claim if old @position is :on_foot(spot) and @position is :aboard(seat) {
    action == :board(seat.bus, seat.on)
      and seat.call == seat.on
      and @day.stop(seat.bus, seat.on).spot == spot
      and @clock == old @clock
  }

  // She stays on that bus, which reaches its stops one at a time and in order.
  claim if old @position is :aboard(before) and @position is :aboard(after) {
    after.bus == before.bus
      and after.on == before.on
      and after.call == before.call + if succeeds and action is :ride { 1 } else { 0 }
  }

  // A ride is recorded as she steps off, and nothing else changes the record.
  claim if old @position is :aboard(seat) and @position is :on_foot(spot) {
    @rides == old @rides + [Ride { bus: seat.bus, on: seat.on, off: seat.call }]
      and spot == @day.stop(seat.bus, seat.call).spot
  } else {
    @rides == old @rides
  }

  if @has_arrived() { fail Refusal.trip_is_over }
  match (@position, action) {
    (:on_foot(spot), :walk(direction)) => @walk(spot, direction)
    (:on_foot(_), :wait) => {
      @clock += 1
      :waited
    }
    (:on_foot(spot), :board(bus, call)) => @board(spot, bus, call)
    (:on_foot(_), :ring | :ride | :get_off) => fail Refusal.not_on_a_bus
    (:aboard(seat), :ring) => {
      @position = :aboard(Seat { ..seat, has_rung: true })
      :rang
    }
    (:aboard(seat), :ride) => @ride(seat)
    (:aboard(seat), :get_off) => @get_off(seat)
    (:aboard(_), :walk(_) | :wait | :board(_, _)) => fail Refusal.on_a_bus
  }
}

fn Trip.walk(edit self, from: Spot, direction: Direction) -> Outcome {
  step = @day.town.streets.step(from, direction) catch obstacle {
    fail match obstacle {
      :no_sidewalk => Refusal.no_sidewalk
      :no_crossing => Refusal.no_crossing
    }
  }

  @position = :on_foot(step.to)
  @clock += 1
  :walked(step.stride)
}

fn Trip.board(edit self, spot: Spot, bus: Bus, call: Size) -> Outcome {
  if not @day.picks_up(bus, call, spot) or @day.time_at(bus, call) != @clock {
    fail Refusal.no_such_bus
  }

  if @day.is_full(bus) { fail Refusal.bus_is_full }
  @position = :aboard(Seat { bus, on: call, call })
  :boarded
}

// The bus goes on to its next stop, and stops there only if she has rung or it's the last.
fn Trip.ride(edit self, seat: Seat) -> Outcome {
  proved require @position == :aboard(seat)

  last = @day.route(seat.bus).last_call()
  if seat.call == last { fail Refusal.end_of_route }
  call = seat.call + 1
  stops = call == last or (seat.has_rung and @day.sets_down(seat.bus, call))
  @clock = @day.time_at(seat.bus, call)
  @position =
    :aboard(Seat { ..seat, call, are_doors_open: stops, has_rung: seat.has_rung and not stops })
  if stops { :stopped } else { :passed_stop }
}

fn Trip.get_off(edit self, seat: Seat) -> Outcome {
  if not seat.are_doors_open { fail Refusal.doors_are_shut }
  @rides.push(Ride { bus: seat.bus, on: seat.on, off: seat.call })
  @position = :on_foot(@day.stop(seat.bus, seat.call).spot)
  :got_off
}
