// Keys that go from screen to screen. Each screen's own tests are beside its module.
import system { FakeDisk }
import ./keys { ctrl_s, down, escape, left, right, up }
import ./player { Player, screen_after, to_bakery }
import ./samples { maple_bay_allowing }
import ./storage
import ./town { Surprise }
import ./town_file

with Fs, Disk, FileInfo, FileControl = FakeDisk.new()

test "outside the editor, Esc and a quick second key are two keys" {
  expect screen_after("h{escape}\r").contains("Going to Swimming Pool")
  expect screen_after("\rp{escape}{down}").contains("Time 8:55")
}

const some_keys: List<Text> = [
  up,
  down,
  down,
  right,
  right,
  left,
  " ",
  "w",
  "a",
  "b",
  "c",
  "r",
  "g",
  "h",
  "p",
  "q",
  "e",
  "s",
  "t",
  "y",
  "\r",
  "\t",
  escape,
  ctrl_s,
]

test "any keys can be pressed on a screen of any size" (keys: List<u8>, size: (u8, u8), seed: u8) {
  set_time_limit(120s)
  var player = Player(maple_bay_allowing(Surprise.all), seed)
  _ = player.press(["", to_bakery, "{to_bakery}wa", "he"][seed % 4])
  player.session.resize((size.0, size.1))
  for key in keys.first_items(40) {
    expect player.press(some_keys[key % some_keys.size]).lines().size <= size.1
  }

  // Nothing that's saved can keep the program from starting again.
  expect town_file.parse(storage.read_town_text("town.txt", town_file.invented)) succeeds
}

test "random play on a trip's screen never turns the clock back" (keys: List<u8>, seed: u8) {
  set_time_limit(120s)
  var player = Player(maple_bay_allowing(Surprise.all), seed), clock = 0
  _ = player.press(to_bakery)
  for key in keys.first_items(40) {
    // The first fourteen keys are those that don't leave the trip.
    _ = player.press(some_keys[key % 14])
    :practicing(practice) = player.app.screen else panic("she left the trip")
    expect practice.trip.clock >= clock
    clock = practice.trip.clock
  }
}
