import ./samples { act_all, bus, from_bakery, maple_bay, stop, time }

fn signs_here(trip: Trip) -> List<Text> { trip.buses_here().map(arrival => arrival.sign.words()) }

fn on_the_twelve(day: Day) -> Trip {
  var trip = from_bakery(day, "9:03")
  act_all(edit trip, [:board(bus(day, "12 to Hospital", "9:00"), 1)])
  trip
}

test "three buses come together, and stay for a minute" {
  var trip = from_bakery(maple_bay(), "9:02")
  expect signs_here(trip).is_empty()
  act_all(edit trip, [:wait])
  expect signs_here(trip) == ["12 to Hospital", "12 to Market", "21 to College"]
  act_all(edit trip, [:wait])
  expect signs_here(trip).is_empty()
}

test "the other side of the road has the buses that go the other way" {
  var trip = from_bakery(maple_bay(), "8:58")
  act_all(edit trip, [:walk(:east), :walk(:north), :walk(:west)])
  expect trip.clock == time("9:01") and signs_here(trip) == ["12 to Old Mill"]
}

test "a bus can't be boarded early, late or from another stop" {
  day = maple_bay()
  (at, call) = each(("9:02", 1), ("9:04", 1), ("9:05", 2), ("9:03", 99))
  var trip = from_bakery(day, at)
  expect trip.act(:board(bus(day, "12 to Hospital", "9:00"), call)) fails :no_such_bus
}

test "the bus stops only after the bell" {
  var trip = on_the_twelve(maple_bay())
  expect trip.act(:ride) == :passed_stop and trip.clock == time("9:05")
  expect trip.act(:get_off) fails :doors_are_shut
  expect trip.act(:ring) == :rang and trip.act(:ride) == :stopped
  expect trip.act(:ride) == :passed_stop
}

test "everyone gets off at the end, where the bus takes nobody on" {
  var trip = on_the_twelve(maple_bay())
  act_all(edit trip, [:ride, :ride, :ride, :ride])
  expect trip.act(:ride) == :stopped
  expect trip.act(:ride) fails :end_of_route
  expect trip.act(:get_off) == :got_off and trip.buses_to_come().is_empty()
}

test "a whole trip ends at the door" {
  var trip = on_the_twelve(maple_bay())
  act_all(edit trip, [:ride, :ride, :ride, :ring, :ride, :get_off])
  act_all(edit trip, [:walk(:east), :walk(:east), :walk(:south), :walk(:south)])
  expect trip.has_arrived() and trip.clock == time("9:16")
  expect trip.rides.map(ride => (ride.on, ride.off)) == [(1, 5)]
  expect trip.act(:wait) fails :trip_is_over
}

test "a late bus comes late, a canceled one never comes, and a full one can't be boarded" {
  var day = maple_bay()
  full = bus(day, "21 to College", "9:00")
  day.troubles[bus(day, "12 to Hospital", "9:00")] = :late(1)
  day.troubles[bus(day, "12 to Market", "9:00")] = :canceled
  day.troubles[full] = :full
  var trip = from_bakery(day, "9:03")
  expect signs_here(trip) == ["21 to College"]
  expect trip.act(:board(full, 1)) fails :bus_is_full
  expect trip.act(:board(bus(day, "12 to Market", "9:00"), 1)) fails :no_such_bus
  act_all(edit trip, [:wait])
  expect signs_here(trip) == ["12 to Hospital"]
}

test "buses pass a closed stop, and remember the bell" {
  var day = maple_bay()
  day.closed.add(stop(day, "Library", :south).spot)
  var trip = on_the_twelve(day)
  expect trip.act(:ring) == :rang and trip.act(:ride) == :passed_stop
  expect trip.act(:ride) == :stopped

  day.closed.add(stop(day, "Bakery", :south).spot)
  expect from_bakery(day, "9:00").buses_to_come().is_empty()
}
