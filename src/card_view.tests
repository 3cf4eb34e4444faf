import random
import system { FakeDisk }
import ./ely {
  Ely, ely_with_backup_bus, ely_with_harder_way, ely_with_harder_way_and_far_bus,
  ely_with_two_changes, nine, timetable,
}
import ./keys { down, right }
import ./play { hint_or_slip }
import ./player { Player, miss_the_nine, tell_jo, to_bridge }
import ./samples { maple_bay, random_town }
import ./town { Surprise, Town }

with Fs, Disk, FileInfo, FileControl = FakeDisk.new()

fn Player.finish_first_trip(edit self) -> Text {
  _ = @take_bus_to("Hospital")
  @press("   r g{right}{right}{down}{down}")
}

test "arriving shows the card, and she can go again" {
  var player = Player()
  screen = player.finish_first_trip()
  expect screen.contains("You made it to Swimming Pool!")
    and screen.contains("4. Town Hall - then RING")
  expect not screen.contains("usual way") and not screen.contains("Press Down")
  expect not screen.contains("You arrived")
  expect player.press("t").contains("You are at Home")
}

test "the last screen says that she's on time, even in the very minute" {
  (keys, arrives) = each(("\r"[..], "8:56"), (miss_the_nine, "9:00"))
  var player = Player(ely_with_harder_way("by 9:00").text())
  _ = player.press(keys)
  screen = player.follow_hints()
  expect screen.contains("You arrived at {arrives}, on time.") and not screen.contains("phone")
}

test "if she's late, the last screen still praises her, and her call too" {
  var player = Player(ely_with_harder_way("by 9:00").text())
  _ = player.press("{miss_the_nine}w p\r")
  screen = player.follow_hints()
  expect screen.contains("You arrived at 9:06, 6 minutes late.") and screen.contains("Well done!")
  expect screen.contains("You phoned ahead to tell Jo.") and not screen.contains("Next time")

  // The next try starts afresh.
  again = player.press("t{right.repeat(4)}wa g{right}")
  expect again.contains("You arrived at 8:56, on time.") and not again.contains("phone")
}

test "if she's late and didn't phone, the last screen reminds her" {
  var player = Player(ely_with_harder_way("by 9:00").text())
  expect player.press("\r{right.repeat(4)}war g").contains("Time 8:55")
  expect player.press("    ").contains("Walk east")
  expect player.press(" ").contains(tell_jo)
  screen = player.press(right)
  expect screen.contains("You arrived at 9:01, 1 minute late.") and screen.contains("1. Bridge")
  expect screen.contains("Next time, phone Jo") and screen.contains("Well done!")
}

test "her call is praised even if she's on time after all" {
  // Mill is a step beyond a fresh walk from Bridge, until she takes that step herself.
  var player = Player(Ely { ..ely_with_harder_way_and_far_bus("by 9:00"), mill: "K1" }.text())
  expect player.press("{miss_the_nine}w ").contains(tell_jo)
  _ = player.press("p\r{right}")
  screen = player.follow_hints()
  expect screen.contains("You arrived at 8:59, on time.") and screen.contains("You phoned ahead")
}

fn Player.finish_by_wrong_bus(edit self) -> Text {
  _ = @take_bus_to("College")
  @follow_hints()
}

test "after a wrong bus, the usual card comes first, and she can save both" {
  var player = Player()
  var screen = player.finish_by_wrong_bus()
  expect screen.count("Take the") == 1 and screen.contains("Take the 12 to Hospital.")
  for index, stop in ["Bakery", "Library", "Market", "Town Hall", "Sports Field"] {
    expect screen.contains("{index + 1}. {stop}")
  }

  expect screen.contains("Showing: the usual way") and screen.contains("Tab today's way")
  expect player.press("s").contains("card-1.txt")

  screen = player.press("\t")
  expect screen.contains("Showing: today's way") and screen.contains("Tab the usual way")
  expect screen.contains("Take the 21 to College.") and not screen.contains("Saved as")
  expect player.press("s").contains("card-2.txt")
  today = Fs.files["pocket-cards/card-2.txt"].utf8_lossy()
  (wrong_bus, some(rest)) = today.cut_text("Take the 12 to Hospital.") else panic("there's no 12")
  expect wrong_bus.contains("1. Bakery") and wrong_bus.contains("2. Library - GET OFF")
  expect rest.contains("This isn't the usual way.")
  expect player.press("\t").contains("Showing: the usual way")

  player = Player()
  expect not player.finish_first_trip().contains("Tab")
  _ = player.press("\ts")
  expect Fs.files["pocket-cards/card-3.txt"] == Fs.files["pocket-cards/card-1.txt"]
}

test "each card is shown from its top, and the next trip's usual card comes first again" {
  var player = Player()
  first = player.finish_by_wrong_bus()
  today = player.press("\t")
  expect player.press("{down}{down}") != today
  expect player.press("\t") == first and player.press("\t") == today
  _ = player.press("\r")
  expect player.finish_by_wrong_bus() == first
}

test "if the first hint was to phone, there's only today's card" {
  var player = Player(Ely { ..ely_with_backup_bus(), longest_walk: 2 }.text())
  expect player.press("\r").contains("Press P to call Jo.")
  _ = player.press("{right}{right}")
  screen = player.follow_hints()
  expect screen.contains("Take the 9 to Church.") and screen.contains("This isn't the usual way.")
  expect screen.contains("1. Bridge") and screen.contains("2. Church")
  expect not screen.contains("Tab") and player.press("\t") == screen
  expect not screen.contains("Try")
}

fn card_after(town: Str, keys: Str, seed: Int = 1) -> Text {
  var player = Player(town, seed)
  player.first_card_after(keys)
}

test "the usual card has its times, and a detour's has none" {
  town = ely_with_harder_way("by 9:00").text()
  usual = card_after(town, "\r")
  for line in ["Leave at 8:26.", "Take the 9 to Church at 8:35.", "Be there by 9:00."] {
    expect usual.contains(line)
  }

  var player = Player(town)
  expect player.first_card_after(miss_the_nine) == usual
  screen = player.press("\t")
  expect screen.contains("Take the 7 to Market.") and screen.contains("Take the 3 to Church.")
  expect player.save_card() is some(today) and not today.contains(":")

  untimed = card_after(ely_with_harder_way("8:26").text(), miss_the_nine)
  expect untimed.contains("Take the 9 to Church.") and not untimed.contains(":")
}

test "a quick change is on the screen as she rides, and on the card that's saved" {
  var player = Player(ely_with_two_changes().text())
  expect player.press("\r{right}{right}wa").contains("Your next change is quick.")
  card = player.first_card_after("")
  expect card.contains("| This change is quick.                  |\n| Take the 3 to Mill at 8:12.")
}

// From Bridge, which is two minutes from Home, the 9 is a little ahead of a 7 that's just as fast.
fn ely_with_earlier_bus(times: Str, nine_at: Str = "8:30", seven_at: Str = "8:35") -> Ely {
  Ely { times, buses: [nine(nine_at, 15), timetable("7", seven_at, "Bridge", "Church", 15)] }
}

test "the spare minutes don't put an earlier bus in the hints, or on her card" {
  var player = Player(ely_with_earlier_bus("by 9:00").text())
  expect player.press("").contains("▶  8:28  Home to Work")
  screen = player.press(to_bridge)
  expect screen.contains("Don't get on yet") and screen.contains("7 to Church. It comes at 8:35")
  card = player.first_card_after("")
  expect card.contains("Leave at 8:28.") and card.contains("Take the 7 to Church at 8:35.")
  expect player.press("").contains("You arrived at 8:51")
}

test "she may use her spare minutes to take an earlier bus, and her card stays the same" {
  var player = Player(ely_with_earlier_bus("by 9:00").text())
  screen = player.press("{to_bridge}a")
  expect screen.contains("You are on the 9") and not screen.contains("That's okay")
  expect player.first_card_after("").contains("Take the 7 to Church at 8:35.")
  expect player.press("").contains("You arrived at 8:46")
}

test "with a given start, the hints and the card have the first bus that she can catch" {
  var player = Player(ely_with_earlier_bus("8:28 by 9:00").text())
  expect player.press(to_bridge).contains("Get on the 9 to Church.")
  expect player.first_card_after("").contains("Take the 9 to Church at 8:30.")
}

test "a start that's held at 0:00 is still for the bus that it was worked out for" {
  town = ely_with_earlier_bus("by 1:00", "0:02", "0:04").text()
  card = card_after(town, "\r")
  expect card.contains("Leave at 0:00.") and card.contains("Take the 7 to Church at 0:04.")
}

test "Maple Bay's last trip has a due time" {
  var player = Player()
  expect player.press(down.repeat(7)).contains("▶ 18:33  Home to Movies, by 19:00")
  card = player.first_card_after("\r")
  expect player.press("").contains("You arrived at 18:58, on time.")
  expect card.contains("Take the 12 to Hospital at 18:43.")
    and card.contains("Take the 7 to Harbor at 18:53.")
}

test "a later, delayed or canceled bus doesn't change the usual card's times" {
  town = ely_with_harder_way("by 9:00").text()
  usual = card_after(town, "\r")
  var player = Player(town)
  expect player.first_card_after("{miss_the_nine}w ") == usual
    and not player.press("").contains("Tab")
  for seed in 0..12 {
    expect card_after(town.replace("none", if seed == 0 { "canceled" } else { "late" }), "\r", seed)
      == usual
  }
}

// Plays a trip to its end, with one slip in every few moves for so many turns.
fn after_playing(take town: Town, outing: Size, slips: Int, edit rng: random.Rng) -> Player {
  var player = Player("")
  player.app.use_saved_town("", Frozen.of(town))
  player.app.selected_trip = outing
  player.app.rng = random.new(rng.below(1000))
  player.app.start_trip()
  if edit player.app.screen is :practicing(practice) {
    for _ in 0..slips { practice.act(hint_or_slip(practice, edit rng, one_in: 4)) }
  }

  _ = player.follow_hints()
  player
}

test "whatever happens on a trip, its first card is never a detour if there's a usual way" (
  seed: u32,
  in_maple_bay: Bool,
  allowed: List<Surprise>,
) {
  set_time_limit(120s)
  var rng = random.new(seed)
  town = if in_maple_bay { maple_bay().town.into_owned() } else { random_town(edit rng) }
  outing = rng.below(town.trip_lines.size)
  var faultless = after_playing(town, outing, 0, edit rng)
  usual = faultless.save_card()

  var player = after_playing(Town { ..town, surprises: allowed }, outing, 40, edit rng)
  :practicing(practice) = copy player.app.screen else panic("she left the trip")
  first = player.save_card()
  expect (first is not none) == practice.trip.has_arrived()
  if first is none { return }

  offers_tab = player.press("\t").contains("Tab")
  today = player.save_card() else panic("Tab took the card away")
  has_two = usual is not none and today.contains("This isn't the usual way.")
  expect offers_tab == has_two
  expect first == if has_two { usual } else { some(today) }
}

test "a saved card never replaces another" {
  Fs.files["pocket-cards/card-1.txt"] = copy "an old card".bytes
  var player = Player()
  _ = player.finish_first_trip()
  expect player.press("s").contains("pocket-cards/card-2.txt")
  expect Fs.files["pocket-cards/card-1.txt"] == "an old card"
  expect Fs.files["pocket-cards/card-2.txt"].contains("5. Sports Field - GET OFF")
}

test "she's told if the card can't be saved" {
  Fs.free_bytes = 0
  var player = Player()
  _ = player.finish_first_trip()
  expect player.press("s").contains("The card wasn't saved")
}
