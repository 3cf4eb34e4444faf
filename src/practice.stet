// A trip with a trainer beside it, who says what has just happened. The terms in its claims are
// defined in practice_rules.
import random
import ./card { Card }
import ./choice { arrives_on_time, has_most_change_minutes, needs_fresh_walk }
import ./day { Arrival, Bus, Day }
import ./hints { Hint }
import ./lineup
import ./mistakes
import ./narration
import ./plan {
  Plan, Point, boardings_before, is_way, can_rejoin, has_no_way_by, is_stranded, point_of, retrace,
}
import ./streets { Spot }
import ./surprises
import ./town { Surprise }
import ./trip { Action, Outing, Ride, Trip }

part practice_rules

// A surprise that she has met, after finishing this many rides.
data Met { surprise: Surprise, ride: Size }

pub type Practice {
  pub readonly trip: Trip,
  // The way that the hints follow, or none if there's no way left.
  pub readonly plan: Plan?,
  // The steps that the hints have led her since she last took one of her own, took a bus, or was
  // given a fresh walk.
  pub readonly walked: Size = 0,
  pub readonly news: Text = narration.at_start,
  // Whether the news is of something that has set her back.
  pub readonly is_setback: Bool = false,
  pub shows_hints: Bool = true,
  pub readonly has_phoned_ahead: Bool = false,
  // The way that was chosen first, before any mistake or surprise, or none if none was on time.
  usual_way: Plan?,
  // The surprises that may still happen. The last has the first chance.
  waiting: List<Surprise>,
  rides_before_surprise: Int,
  met: Met? = none,
  pub readonly day_at_start: ProofOnly<Day>,
  // Decides all that's left to chance.
  seed: u32,
  // How many times she has looked further along a line of buses that's too long for the screen.
  looks: Size = 0,
}
  // Whatever she has done, the hints' way can be followed from where she is now.
  claim if @plan is some(way) { way.finishes(@trip, point_of(@trip, @walked)) }

  // The hints give up only when no way is left, even with all of her longest walk to spend.
  claim if @plan is none { is_stranded(@trip, point_of(@trip, 0)) }

  // Nothing that the screen can ask for turns the clock back, or changes where she's going.
  claim every method {
    @trip.clock >= old @trip.clock and @trip.outing == old @trip.outing
  }

  // She never has to say twice that she'll be late.
  claim every method { @has_phoned_ahead or not old @has_phoned_ahead }

  // The usual way starts when her spare minutes are up, and is on time, on the day as it began.
  claim if @usual_way is some(way) { is_whole_trip(@day_at_start, @trip.outing, way) }

  // No mistake or surprise changes the usual way.
  claim every method { @usual_way == old @usual_way }

  // She only meets a surprise that her helper has allowed.
  claim every surprise in @waiting { @trip.day.town.surprises.has(surprise) }
  claim if @met is some(met) { @trip.day.town.surprises.has(met.surprise) }

  // The day stays as it began, but for the work of that one surprise.
  claim match @met {
    none => identical(@trip.day, @day_at_start)
    some(met) => surprises.explains(met.surprise, @day_at_start, @trip.day) and @waiting.is_empty()
  }

  claim every method {
    identical(@day_at_start, old @day_at_start) and (old @met is none or @met == old @met)
  }

// Each trip has one surprise, if any is allowed, and it may come at any of its buses that one fits.
pub fn Practice.new(take day: Day, take outing: Outing, seed: u32) -> Practice {
  claim identical(result.day_at_start, old day) and result.trip.outing == old outing
  claim result.walked == 0
  claim result.is_on_time() or result.is_out_of_time()
  claim has_most_change_minutes(result.trip, 0, result.plan)
    or (result.usual_way is some(way) and result.plan == retrace(result.trip, 0, way, 0))
  claim has_most_change_minutes(
    Trip.at(old day, old outing, (old outing).start),
    0,
    result.usual_way,
  )
  claim result.trip.clock == (old outing).start - (old outing).spare
    and result.trip.position == :on_foot((old outing).from.spot)
    and result.trip.rides.is_empty()

  // The spare minutes are for being slow, and not for catching an earlier bus.
  chosen = choice.choose(Trip.at(day, outing, outing.start), 0)
  trip = Trip(day, outing)
  usual_way = if arrives_on_time(trip, chosen) { chosen } else { none }
  plan = if trip.outing.spare == 0 {
    chosen
  } else {
    retrace(trip, 0, usual_way else panic("her start was worked out for a way that's on time"), 0)
  }

  var waiting = copy trip.day.town.surprises, rng = random.new(seed)
  rng.shuffle(edit waiting)
  fitting = plan.map(way => surprises.rides_that_fit(trip, way)) else []
  rides_before_surprise = rng.choice(fitting) else 0
  var practice = Practice {
    trip,
    plan,
    usual_way,
    waiting,
    rides_before_surprise,
    day_at_start: proof_only(old day),
    seed,
  }

  practice.spring_surprise()
  practice
}

pub fn Practice.cards(self) -> List<Card> {
  claim card.are_cards_of(result, @trip, @usual_way.map(way => way.rides()))

  // If she keeps to a card's times and nothing goes wrong, she catches each bus and is on time,
  // even if she leaves her spare minutes late.
  claim every shown in result {
    if shown.shows_times and @day_at_start.troubles.is_empty() {
      @usual_way is some(way)
        and is_whole_trip(@day_at_start, shown.outing, way)
        and has_times_of(shown, way)
    }
  }

  card.all_of(@trip, @usual_way)
}

// There's a way, and it isn't late.
pub fn Practice.is_on_time(self) -> Bool { arrives_on_time(@trip, @plan) }

// When the hints' way arrives, if that's late and she has yet to say so.
pub fn Practice.arrival_to_report(self) -> Int? {
  claim (result is not none)
    == (@plan is some(way)
      and @trip.outing.due is some(due)
      and way.end.time > due
      and not @has_phoned_ahead
      and not @trip.has_arrived())
  claim if result is some(arrival) { arrival == @plan?.end.time }

  if @has_phoned_ahead or @is_on_time() or @trip.has_arrived() { return none }
  @plan?.end.time
}

pub fn Practice.phone_ahead(edit self) {
  // The call takes no time, and the trip goes on as it was.
  claim identical(@trip, old @trip) and @plan == old @plan and @walked == old @walked
  claim @has_phoned_ahead

  @has_phoned_ahead = true
  @news = narration.of_phoning_ahead(@trip)
  @is_setback = false
}

pub fn Practice.hint(self) -> Hint {
  // She has a next step unless she has arrived, the hints have no way and say to phone, or she's to
  // say first that she'll be late.
  claim (result.action is none)
    == (@plan is none or @trip.has_arrived() or @arrival_to_report() is not none)
  claim if @arrival_to_report() is not none {
    result.instruction == "Press P to tell {@trip.day.town.helper.name} that you will be late."
  }

  claim if @plan is none and not @trip.has_arrived() {
    result.instruction == "Press P to call {@trip.day.town.helper.name}."
  }

  // The step is the next on their way, and never one that would be refused.
  claim if result.action is some(action) { @calls_for(action) and @trip.allows(action) }

  // She's never asked to walk further than her helper allows.
  claim if result.action is some(:walk(_)) { @walked < @trip.day.town.longest_walk }

  // If she's told to get on a bus, it's at her stop this minute and will take her.
  claim if result.action is some(:board(bus, call)) {
    @trip.position is :on_foot(spot)
      and @trip.day.picks_up(bus, call, spot)
      and @trip.day.time_at(bus, call) == @trip.clock
      and not @trip.day.is_full(bus)
  }

  // In the line that she's shown, it's the first with the sign that the hint tells her to look for.
  claim if result.action is some(:board(bus, call)) {
    sign = @trip.day.sign(bus)
    @line_of_buses().first_where(arrival => arrival.sign == sign)
        == Arrival { bus, call, time: @trip.clock, sign }
      and result.instruction == "Get on the {sign.words()}."
  }

  hints.next(@trip, @plan, @arrival_to_report())
}

// Makes her move, brings the hints' way up to date, and says what has happened.
pub fn Practice.act(edit self, action: Action) uses nothing {
  claim is_her_own_move(old @trip, action, @trip)
  claim counts_her_walk(old self, action, self)
  claim stays_on_time_if_she_can(old self, self)
  claim if (old @trip).allows(action) { keeps_way_or_chooses_well(old self, action, self) }
  claim if action is :wait and old @plan is none { @plan is none }
  claim if (old self).calls_for(action) and @met == old @met { has_come_nearer(old self, self) }

  // The day never changes without her being told.
  claim @is_setback or identical(@trip.day, old @trip.day)

  @is_setback = false
  outcome = @trip.act(action) catch refusal {
    @news = narration.of_refusal(refusal)
    return
  }

  @news = narration.of_move(@trip, outcome)
  @looks = 0

  // The hints keep to one way for as long as she does, so that they don't change their mind.
  earlier = @plan
  walked = choice.count_walk(@walked, earlier, action)
  proof hinted_step_keeps_way(old self, action, @trip, walked)
  (@plan, @walked) = (choice.carry_on(@trip, walked, earlier, action), walked)

  // Waiting can't open a way where there was none, and W may wait for hours.
  if @plan is none and not (earlier is none and action is :wait) {
    (@plan, @walked) = choice.replan(@trip, walked)
    if mistakes.judge(@trip, outcome, earlier, @plan, @walked != walked) is some(mistake) {
      @news = narration.of_mistake(mistake)
      @is_setback = true
      @shows_hints = true
    }
  }

  // One setback at a time is enough.
  if not @is_setback { @spring_surprise() }
}

// Springs the first of the waiting surprises that can happen here, if its moment has come.
fn Practice.spring_surprise(edit self) {
  claim @trip.clock == old @trip.clock
    and @trip.position == old @trip.position
    and @trip.rides == old @trip.rides
  claim @is_setback or identical(@trip.day, old @trip.day)
  claim @walked == old @walked
    or (@has_fresh_walk(old @walked) and old @plan is not none and @met != old @met)
  claim stays_on_time_if_she_can(old self, self)
  claim if @walked != old @walked and not (old self).is_on_time() {
    old @plan is some(way) and retrace(@trip, old @walked, way, 0) is none
  }

  claim has_most_change_minutes(@trip, @walked, @plan)
    or (@plan == old @plan and @walked == old @walked and identical(@trip, old @trip))

  claim if old @walked == 0 and (old self).is_out_of_time() { @is_on_time() or @is_out_of_time() }
  claim if @met == old @met {
    @plan == old @plan and @is_setback == old @is_setback and identical(@trip, old @trip)
  }

  if @trip.rides.size < @rides_before_surprise { return }
  way = @plan else return
  surprise = @waiting.last() else return
  var rng = random.new(@seed)
  match surprises.consider(surprise, @trip, @walked, way, edit rng) {
    :not_yet => {}
    :impossible => {
      _ = @waiting.pop()
      @spring_surprise()
    }
    :now(change, news) => {
      @waiting.clear()
      @met = Met { surprise, ride: @trip.rides.size }
      @news = narration.of_surprise(news)
      @is_setback = true
      if change is some(disruption) {
        @trip.disrupt(disruption)
        @shows_hints = true

        // If she was late already and still has her buses, she has lost nothing that would allow a
        // longer walk.
        if not arrives_on_time(@trip, way) and retrace(@trip, @walked, way, 0) is not none {
          @plan = choice.choose(@trip, @walked)
        } else {
          (@plan, @walked) = choice.replan(@trip, @walked)
        }
      }
    }
  }
}

pub fn Practice.is_display_broken(self) -> Bool {
  @met == Met { surprise: :broken_display, ride: @trip.rides.size }
}

// Waits until the next bus pulls in, whatever its sign, so that she can't wait too long.
pub fn Practice.wait_for_bus(edit self) {
  claim @trip.position == old @trip.position and @trip.rides == old @trip.rides
  claim @walked == old @walked or (@has_fresh_walk(old @walked) and old @plan is not none)

  // No bus comes and goes while she waits.
  claim every arrival: Arrival {
    if (old @trip).is_coming(arrival) { @trip.clock <= arrival.time }
  }

  // If one is coming, time passes until a bus is here or there's news. Otherwise none passes.
  claim if (any arrival: Arrival { (old @trip).is_coming(arrival) })
      and not (old @trip).has_arrived() {
    @trip.clock > old @trip.clock
      and (@is_setback or any arrival: Arrival { @trip.is_here(arrival) })
  } else {
    identical(@trip, old @trip)
  }

  next = @trip.buses_to_come().first_where(arrival => arrival.time > @trip.clock) else {
    @news = narration.no_bus_coming
    @is_setback = false
    return
  }

  // The wait also ends at a setback, so that she sees the news.
  prove @trip.is_coming(next)
  for minute in 0..next.time - @trip.clock {
    invariant @trip.position == old @trip.position and @trip.rides == old @trip.rides
    invariant identical(@trip.day, old @trip.day) and @walked == old @walked
    invariant old @plan is not none or @plan is none
    invariant if (old @trip).has_arrived() {
      identical(@trip, old @trip)
    } else {
      @trip.clock == old @trip.clock + minute
    }

    @act(:wait)
    if @is_setback { break }
  }
}

fn Practice.line_of_buses(self) -> List<Arrival> { lineup.of(@trip, @plan, @seed) }

// She sees the line `count` buses at a time.
pub fn Practice.buses_in_view(self, count: Size) -> List<Arrival> {
  require count > 0

  claim result.size <= count and every arrival in result { @trip.is_here(arrival) }

  // A line that fits is shown whole. Of a longer one, each look shows the next part, and the first
  // comes again after the last.
  spec line = @line_of_buses()
  claim if line.size <= count { result == line }
  claim every index, arrival in line {
    if index / count == @looks % line.size.ceil_div(count) { result.has(arrival) }
  }

  lineup.in_view(@line_of_buses(), count, @looks)
}

pub fn Practice.look_further(edit self) {
  claim identical(self, Practice { ..old self, looks: old @looks + 1 })
  claim @line_of_buses() == (old self).line_of_buses()

  @looks += 1
}
