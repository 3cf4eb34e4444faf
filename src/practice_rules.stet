// The rules that practice's claims name, and its lemmas. None of this runs, and it's kept apart
// from the code that it judges.
part of practice

spec fn is_whole_trip(day: Day, outing: Outing, way: Plan) -> Bool {
  start = way.start()
  start.place == :on_foot(outing.from.spot)
    and start.time == outing.start
    and start.walked == 0
    and is_way(day, start, way.legs, way.end)
    and way.end.place == :on_foot(outing.to.spot)
    and not (outing.due is some(due) and way.end.time > due)
}

// The card has just the way's buses, each with the stop and the minute at which the way boards it.
spec fn has_times_of(shown: Card, way: Plan) -> Bool {
  shown.parts.size == boardings_before(way.legs, way.legs.size) and every index, leg in way.legs {
    if leg.move is :board(_, _) {
      shown.parts.get(boardings_before(way.legs, index)) is some(part)
        and part.time == leg.to.time
        and part.stops.first() is some(stop)
        and leg.from.place == :on_foot(stop.spot)
    }
  }
}

// No way is on time, even with a fresh longest walk from where she stands.
pub spec fn Practice.is_out_of_time(self) -> Bool {
  has_no_way_by(@trip, point_of(@trip, 0), @trip.outing.due)
}

// The action is the next step on the hints' way.
pub spec fn Practice.calls_for(self, action: Action) -> Bool {
  way = @plan else return false
  leg = way.legs.first() else return false
  not @trip.has_arrived() and match (leg.move, @trip.position) {
    (:walk(direction), _) => action == :walk(direction)
    (:board(bus, call), _) if leg.to.time == @trip.clock => action == :board(bus, call)
    (:board(_, _), _) => action is :wait
    (:get_off(call), :aboard(seat)) if call == seat.call => action is :get_off
    (:get_off(call), :aboard(seat)) if call == seat.call + 1 and not seat.has_rung =>
      action is :ring
    (:get_off(_), _) => action is :ride
  }
}

// The trainer only watches. She's where and when her own move leaves her, and her rides are as she
// took them. A move that's refused changes nothing.
pub spec fn is_her_own_move(before: Trip, action: Action, after: Trip) -> Bool {
  has_moved = if before.allows(action) {
    before.leads_to(action, after.position)
  } else {
    identical(after, before)
  }

  rides = if action is :get_off and before.position is :aboard(seat) and seat.are_doors_open {
    before.rides + [Ride { bus: seat.bus, on: seat.on, off: seat.call }]
  } else {
    before.rides[..]
  }

  has_moved and after.clock == before.clock_after(action) and after.rides == rides
}

// Each step that a hint asks for counts toward the longest walk. A step of her own or a bus starts
// the count again.
pub spec fn Practice.count_after(self, action: Action) -> Int {
  if action is :wait or not @trip.allows(action) { return @walked }
  if action is :walk(_) and @calls_for(action) { @walked + 1 } else { 0 }
}

// A wait or a surprise starts the count again only if it takes her way from her, and the count
// would leave no other, or none that's on time.
pub spec fn counts_her_walk(before: Practice, action: Action, after: Practice) -> Bool {
  count = before.count_after(action)
  if after.walked == count { return true }
  way = before.plan else return false
  if not after.has_fresh_walk(count) { return false }
  if after.met != before.met { return true }

  // If she was late already, a wait does so only if she can no longer keep to her way.
  action is :wait and (before.is_on_time() or retrace(after.trip, before.walked, way, 0) is none)
}

// The count has started again at a setback, because these minutes of walking would leave no way, or
// would make her late when a fresh walk doesn't.
spec fn Practice.has_fresh_walk(self, walked: Int) -> Bool {
  @walked == 0
    and @is_setback
    and Size.of(walked) is some(count)
    and needs_fresh_walk(@trip, count, @plan)
}

// The hints give up being on time only when they have to, and she's always told.
pub spec fn stays_on_time_if_she_can(before: Practice, after: Practice) -> Bool {
  not before.is_on_time()
    or after.is_on_time()
    or (after.is_out_of_time() and after.is_setback and after.shows_hints)
}

// The hints keep to the rest of their way, or else choose one that leaves her time to change.
pub spec fn keeps_way_or_chooses_well(before: Practice, action: Action, after: Practice) -> Bool {
  has_most_change_minutes(after.trip, after.walked, after.plan)
    or (before.plan is not none
      and after.plan == choice.carry_on(after.trip, after.walked, before.plan, action))
}

// Doing as the hint says is no setback. She'll arrive when the hints had her arrive, and she's
// nearer to it.
pub spec fn has_come_nearer(before: Practice, after: Practice) -> Bool {
  (some(earlier), some(now)) = (before.plan, after.plan) else return false
  not after.is_setback
    and now.end == earlier.end
    and (now.legs.size < earlier.legs.size
      or (now.legs.size == earlier.legs.size
        and 0 <= keys_left(after.trip, now) < keys_left(before.trip, earlier)))
}

// No more keys than this are left before the one that ends the first leg of her way.
spec fn keys_left(trip: Trip, way: Plan) -> Int {
  leg = way.legs.first() else return 0
  match (leg.move, trip.position) {
    (:board(_, _), _) => leg.to.time - trip.clock
    (:get_off(call), :aboard(seat)) => 2 * (call - seat.call) + if seat.has_rung { 0 } else { 1 }
    else => 0
  }
}

// After the hint's own step, what's left of its way can still be followed.
proof fn hinted_step_keeps_way(before: Practice, action: Action, after: Trip, walked: Size) {
  require is_her_own_move(before.trip, action, after),
    identical(after.day, before.trip.day),
    walked == before.count_after(action)

  claim if before.calls_for(action) and before.plan is some(way) {
    done = if action is :wait | :ring | :ride { 0 } else { 1 }
    can_rejoin(after.day, point_of(after, walked), way.legs[done..], way.end)
  } by {
    // A wait, the bell and riding on leave the way whole. The other moves finish its first leg.
    cases action
  }
}

// However she plays, nothing goes wrong that the helper hasn't allowed.
pub proof fn meets_only_what_is_allowed(practice: Practice, bus: Bus, spot: Spot) {
  require practice.day_at_start.troubles.is_empty() and practice.day_at_start.closed.is_empty()

  spec day = practice.trip.day
  spec allowed = practice.day_at_start.town.surprises
  claim if allowed.is_empty() { identical(day, practice.day_at_start) }
  claim if practice.is_display_broken() { allowed.has(:broken_display) }
  claim if day.closed.has(spot) { allowed.has(:closed_stop) }
  claim match day.troubles.get(bus) {
    some(:late(_)) => allowed.has(:late_bus) or allowed.has(:buses_together)
    some(:canceled) => allowed.has(:canceled_bus)
    some(:full) => allowed.has(:full_bus)
    none => true
  }
}
