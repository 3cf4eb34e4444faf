// The worked examples of the owner and the README, each played by its keys from the list of trips.
import system { FakeDisk }
import ./ely { Ely, nine, seven, three }
import ./keys { ctrl_s, down, escape, page_down, right }
import ./player { Player, in_editor, tell_jo, to_bridge }

with Fs, Disk, FileInfo, FileControl = FakeDisk.new()

// The words of a screen or a card on one line, with no borders.
fn words_of(text: Str) -> Text {
  text.replace("│", " ").replace("|", " ").words().list().join(" ")
}

const long_wait = "It's a long wait for your next bus. You can press P to call Jo."

test "the hint offers the phone while her wait is over 30 minutes" {
  var player = Player(Ely { buses: [nine("8:33")] }.text())
  expect words_of(player.press("\r")).contains("{long_wait} ╰")
  at_bridge = words_of(player.press("{right}{right}"))
  expect at_bridge.contains("Time 8:02") and at_bridge.contains("{long_wait} ╰")
  expect not words_of(player.press(" ")).contains("long wait")
}

test "no hint offers the phone for a wait of 30 minutes" {
  var player = Player(Ely { buses: [nine("8:32")] }.text())
  for key in ["\r", right, right, " ", "w", "a", "r", " ", "g"] {
    expect not words_of(player.press(key)).contains("long wait")
  }

  expect player.press(right).contains("You made it to Work!")
}

test "she can be late past midnight" {
  var player = Player(Ely { times: "23:40 by 23:59", buses: [nine("23:45, 23:55")] }.text())
  expect player.press("{to_bridge}w ").contains(tell_jo)
  expect words_of(player.press("p")).contains("I will get to Work at 0:06.\"")
  card = player.first_card_after("\r")
  expect player.press("").contains("You arrived at 0:06, 7 minutes late.")
  expect card.contains("Take the 9 to Church at 23:45.")
}

test "she can use up her spare minutes at home, and no more" {
  var player = Player(Ely { times: "by 9:00", buses: [nine("8:35, 8:55")] }.text())
  expect player.press("\r").contains("Time 8:28")
  for _ in 0..5 {
    screen = words_of(player.press(" "))
    expect screen.contains("You wait.") and screen.contains("9 to Church at 8:35.")
  }

  screen = words_of(player.press(" "))
  expect screen.contains("There isn't time to catch your bus now.") and screen.contains(tell_jo)
  expect screen.contains("You can still get to Work, at 9:06.")
}

test "a quick change after a missed bus is in the hint, but not on the usual way's card" {
  ely = Ely { times: "8:00 by 9:00", buses: [seven("8:05, 8:25"), three("8:14, 8:31")] }
  var player = Player(ely.text())
  expect words_of(player.press("{to_bridge}w wa")).contains("Your next change is quick.")
  card = player.first_card_after("")
  screen = player.press("")
  expect screen.contains("You arrived at 8:40") and not screen.contains("Tab")
  expect card.contains("Take the 7 to Market at 8:05.")
  expect card.contains("Take the 3 to Church at 8:14.") and not card.contains("quick")
}

test "a trip that's all on foot has a card with times, and no bus" {
  var player = Player(Ely { times: "by 9:00", work: "E1" }.text())
  expect player.press("\r").contains("Time 8:51")
  card = words_of(player.first_card_after(""))
  expect player.press("").contains("You arrived at 8:55")
  expect card.contains(
    "Leave at 8:51. Walk to Work, on the south side of Fore Hill. Be there by 9:00."
  )
  expect not card.contains("Take the")
}

test "traffic brings another bus with hers only if it's due within 20 minutes" {
  (seven_at, is_near) = each(("8:25", true), ("8:26", false))
  var player = Player(Ely { surprises: "together", buses: [nine("8:05"), seven(seven_at)] }.text())
  screen = words_of(player.press(to_bridge))
  if is_near {
    expect screen.contains("Surprise! Traffic is slow. 2 buses will come together at 8:25.")
  } else {
    expect not screen.contains("Surprise!") and screen.contains("It comes at 8:05")
    expect player.press("w").contains("Time 8:05") and player.press("").contains("Get on the 9")
  }
}

test "with no helper's line, the phone and the card say \"your helper\"" {
  var player = Player(Ely { buses: [nine("8:05")] }.text().replace("helper: Jo, 555-0100\n", ""))
  screen = player.press("\rp")
  expect screen.contains("Call your helper") and not screen.contains("The number is")
  expect words_of(player.first_card_after(escape)).contains("Need help? Call your helper. +-")
}

test "if the chosen trip is edited out of the town, the first is chosen" {
  var player = in_editor("{Ely { buses: [nine("8:05")] }.text()}\ntrip Home to Work: 7:30")
  player.leave_editor()
  expect player.press("{escape}{down}").contains("▶  7:30  Home to Work")
  _ = player.press("h")
  expect player.edit_town("{page_down}#{ctrl_s}")
  screen = player.press(escape)
  expect screen.count("Home to Work") == 1 and screen.contains("▶  8:00  Home to Work")
}

const readme: Str = embed "../README.md"

fn in_readme(after: Str, before: Str) -> Text {
  (readme.cut_text(after).1 else panic("the README has no {after}")).cut_text(before).0
}

table key_called(name: Str) -> Str {
  "Enter" => "\r"
  "Right" => right
  "Space" => " "
  else    => name
}

test "the README's town and keys save the README's card" {
  var player = Player(in_readme("<<'END'\n", "END\n"))

  // The keys to press are in bold.
  for index, name in in_readme("\n1. ", "\n\n").split_text("**").list() {
    if index % 2 == 1 { _ = player.press(key_called(name)) }
  }

  expect Fs.files["pocket-cards/card-1.txt"] == in_readme("```text\n", "```")
}
