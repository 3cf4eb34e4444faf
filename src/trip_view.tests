import ./keys { down, left, right, up }
import ./player { Player, key_below, screen_after, to_bakery }
import ./samples { maple_bay_allowing }
import ./town_file

test "the arrows walk, a minute at a time" {
  screen = screen_after(to_bakery)
  expect screen.contains("You are at the Bakery stop, on the south side of High Street.")
  expect screen.contains("Time 8:59")
}

test "a step that isn't safe is explained, and takes no time" {
  screen = screen_after("{to_bakery}{up}")
  expect screen.contains("It isn't safe to cross here") and screen.contains("Time 8:59")
}

test "time passes only when a key is pressed" {
  var player = Player()
  before = player.press("\r{left}")
  player.session.advance(3h)
  expect player.press("") == before and player.session.next_timeout() is none
}

test "a stop shows its next buses" {
  screen = screen_after(to_bakery)
  expect screen.contains("9:03 12 to Hospital") and screen.contains("9:23 21 to College")
  expect not screen.contains("to Old Mill")
}

test "the key below a sign boards that bus, in whatever order they come" {
  (number, destination) = each(("12", "Hospital"), ("12", "Market"), ("21", "College"))
  var keys = Set<Text>()
  for seed in 0..20 {
    var player = Player(seed: seed)
    screen = player.press("{to_bakery}w")
    expect screen.contains("3 buses are here together")
    key = key_below(screen, destination)
    keys.add(key)
    expect player.press(key).contains("You are on the {number} to {destination}.")
  }

  expect keys.size == 3
}

test "Tab shows the buses that don't fit" {
  extra = "bus 99: 9:03\n+0 Bakery, south\n+9 Harbor, west"
  var player = Player("{town_file.invented}\n{extra}")
  first = player.press("{to_bakery}w")
  second = player.press("\t")
  expect first.contains("4 buses are here. Press Tab") and player.press("\t") == first
  destination = each("Hospital", "Market", "College", "Harbor")

  // The hint below the picture names her bus either way.
  expect first.cut_text("Hint").0.contains(destination)
    != second.cut_text("Hint").0.contains(destination)
}

test "however many buses come, Tab brings each on the screen once, and its key boards it" {
  (count, seed) = (each(4..=10), each(1..=2))
  var town = "{town_file.invented}"
  for number in 4..=count {
    town.add("\nbus X{number}: 9:03\n+0 Bakery, south\n+9 Harbor, west")
  }

  var player = Player(town, seed), boarded = List<Text>()
  _ = player.press("{to_bakery}w")
  for _ in 0..count.ceil_div(3) {
    screen = player.press("")
    for index in 0..screen.count("get on this bus") {
      // A sign's two lines are just below the top edge of its bus.
      top = screen.lines().find_where(line => line.contains("─")) else panic("no bus")
      [number, destination] = screen.lines()[top + 1..top + 3]
          .map(line => { line.split_text("│").list()[2 * index + 1].trim() })
        else panic("no sign")

      var rider = Player(town, seed)
      rider.app = player.app
      expect rider.press("{Char('a' + u8(index))}").contains("on the {number} to {destination}.")
      boarded.push("{number} {destination}")
    }

    _ = player.press("\t")
  }

  expect boarded.size == count and Set.of(boarded).size == count
}

test "a long sign is shown whole" {
  name =
    "Saint Bartholomew and All Angels University Teaching Hospital Outpatients North Entrance Loop"
  var player = Player(town_file.invented.replace("Hospital", name))
  picture = player.press("{to_bakery}w").cut_text("Hint").0
  for word in name.words() { expect picture.contains(word) }
  expect picture.count("get on this bus") == 3
}

test "she rings for her stop, and gets off there" {
  var player = Player()
  expect player.take_bus_to("Hospital").contains("Next stop: Library")
  expect player.press("   g").contains("The doors are shut")
  expect player.press("R").contains("STOPPING")
  expect player.press(" ").contains("This stop: Sports Field")
  expect player.press("g").contains("You are at the Sports Field stop")
}

test "hints can be put away, and come back after a mistake" {
  var player = Player()
  expect player.press("\r").contains("Walk south: press Down")
  expect player.press("h").contains("Press H for a hint.")
  screen = player.press("     ")
  expect screen.contains("There isn't time") and screen.contains("Walk south: press Down")
}

test "a closed stop and a broken display are shown" {
  var player = Player(maple_bay_allowing([:closed_stop]))
  expect player.press(to_bakery).contains("STOP CLOSED") and player.press("{right}").contains("XXX")

  player = Player(maple_bay_allowing([:broken_display]))
  screen = player.take_bus_to("Hospital")
  expect screen.contains("The last stop that you saw") and not screen.contains("Next stop")
}

test "a trip waits while the window is too small" {
  var player = Player()
  before = player.press("\r")
  player.session.resize(each((79, 24), (80, 23)))
  expect player.press("").contains("make this window bigger")
  _ = player.press("{down} ")
  player.session.resize((80, 24))
  expect player.press("") == before
}
