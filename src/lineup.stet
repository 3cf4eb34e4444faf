// The order in which the buses at her stop pull up, and which of them she sees at once.
import random
import ./day { Arrival }
import ./plan { Plan }
import ./trip { Trip }

// The buses that are here. They pull up in a new order on each trip, so that she learns to read the
// signs and not to pick the first.
pub fn of(trip: Trip, plan: Plan?, seed: u32) -> List<Arrival> {
  claim every arrival in result { trip.is_here(arrival) }
  claim every arrival: Arrival {
    if trip.is_here(arrival) { result.has(arrival) }
  }

  // A route that passes a stop twice can bring two buses with one sign. Hers comes first.
  claim if bus_to_catch(trip, plan) is some(hers) and trip.is_here(hers) {
    result.first_where(arrival => arrival.sign == hers.sign) == hers
  }

  var buses = trip.buses_here(), rng = random.stream(seed, trip.clock)
  rng.shuffle(edit buses)
  if bus_to_catch(trip, plan) is some(hers) { put_first_of_its_sign(edit buses, hers) }
  buses
}

pub fn bus_to_catch(trip: Trip, plan: Plan?) -> Arrival? {
  leg = try (try plan).legs.first()
  :board(bus, call) = leg.move else return none
  Arrival { bus, call, time: leg.to.time, sign: trip.day.sign(bus) }
}

fn put_first_of_its_sign(edit buses: [Arrival], hers: Arrival) {
  claim is_permutation(buses, old buses)
  claim if (old buses).has(hers) {
    buses.first_where(arrival => arrival.sign == hers.sign) == hers
  }

  place = buses.find(hers) else return
  first = buses[..place].find_where(arrival => arrival.sign == hers.sign) else return
  buses.swap(first, place)
}

// The part of a line that she sees `count` buses at a time, after looking further so many times.
pub fn in_view(take line: List<Arrival>, count: Size, looks: Size) -> List<Arrival> {
  require count > 0

  if line.size <= count { return line }
  part = looks % line.size.ceil_div(count)
  copy line[part * count..].first_items(count)
}
