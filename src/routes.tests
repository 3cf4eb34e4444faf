import ./streets { Square }

// A route through stops that are named by letters.
fn line(number: Str, letters: Str, gap: Int = 2) -> Route {
  var calls = List<Call>()
  for index, letter in letters.bytes {
    spot = Spot { square: Square { column: Int(letter), row: 0 } }
    stop = Site { name: "{Char(letter)}", street: "High Street", side: :north, spot }
    calls.push(Call { stop, offset: index * gap })
  }

  Route { number, calls, starts: [480] }
}

test "a sign has the number and the last stop" {
  expect line("12", "ABC").sign().words() == "12 to C"
  expect line("12", "CBA").sign().words() == "12 to A"
}

test "a sign can't stand for two ways" {
  var network = Network.new()
  network.add(line("12", "ABC"))
  expect network.add(line("12", each("AC", "BAC", "ADC"))) fails SignInUse { .. }
  expect network.routes.size == 1
}

test "a sign can have two timetables, and a number can have several signs" {
  var network = Network.new()
  network.add(line("12", "ABC"))
  network.add(line("12", "ABC", gap: 5))
  network.add(line("12", "AB"))
  network.add(line("21", "AC"))
  expect network.routes.size == 4
}
