import ./ely { ely_with_harder_way }
import ./keys { down, right }
import ./player { Player, screen_after }

test "a trip is chosen from a list" {
  expect screen_after("").contains("▶  8:54  Home to Swimming Pool")
  screen = screen_after("{down}\r")
  expect screen.contains("Going to Home") and screen.contains("Time 11:04")
  expect screen.contains("You are at Swimming Pool, on the east side of Pool Lane.")
}

test "a due time is in the list, and stays beside the clock" {
  name = each("Work", "Work{" and Play".repeat(9)}")
  var player = Player(ely_with_harder_way("8:26 by 9:00").text().replace("Work", name))
  expect player.press("").contains("▶  8:26  Home to Work") and player.press("").contains("by 9:00")
  for (keys, now) in [
    ("\r", "8:26"),
    ("{right.repeat(4)}w", "8:35"),
    ("a", "8:35"),
    ("p", "8:35"),
  ] {
    expect player.press(keys).lines()[0].contains("Time {now}   Be there by 9:00")
  }
}

test "a trip with no way in time says so, and doesn't start, but the others do" {
  var player =
    Player("{ely_with_harder_way("8:37 by 9:00").text()}\ntrip Home to Work: 8:36 by 9:00")
  rows = player.press("")
    .lines()
    .filter(line => line.contains("Home to Work"))
    .map(line => "{line.trim()}")
  expect rows == ["▶  8:37  Home to Work, by 9:00 (no way in time)", "8:36  Home to Work, by 9:00"]
  screen = player.press("\r")
  expect screen.contains("Which trip")
    and screen.contains("no way to get from Home to Work by 9:00.")
  expect player.press("{down}\r").contains("Time 8:36")
}

test "with only a due time, the list says when she sets out, and the trip starts then" {
  var player = Player("{ely_with_harder_way("by 8:25").text()}\ntrip Home to Work: by 9:00")
  screen = player.press("\r")
  expect screen.contains("▶        Home to Work, by 8:25 (no way in time)")
  expect screen.contains("no way to get from Home to Work by 8:25.")
  expect player.press(down).contains("▶  8:26  Home to Work, by 9:00\n")
  expect player.press("\r").contains("Time 8:26   Be there by 9:00")
}

test "a trip with no due time shows none" {
  var player = Player(ely_with_harder_way("8:26").text())
  expect not player.press("").contains("by") and not player.press("\r").contains("Be there")
}

test "a town may have no trips yet" {
  var player = Player("town: Ely")
  expect player.press("\r").contains("There are no trips yet")
}
