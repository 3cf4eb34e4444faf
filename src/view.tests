import io
import random
import system { FakeDisk }
import ./ely {
  Ely, ely_with_backup_bus, ely_with_choice_of_changes, ely_with_harder_way,
  ely_with_harder_way_and_far_bus, ely_with_two_changes, nine, timetable,
}
import ./keys {
  alt, backspace, ctrl_c, ctrl_g, ctrl_k, ctrl_s, ctrl_y, ctrl_z, delete, down, end_key, escape,
  left, page_down, page_up, right, up,
}
import ./play { hint_or_slip }
import ./player {
  Player, in_editor, key_below, miss_the_nine, screen_after, tell_jo, to_bakery, to_bridge,
}
import ./samples { maple_bay, maple_bay_allowing, random_town, surprises_line, town_from }
import ./storage
import ./town { Surprise, Town }
import ./town_file

with Fs, Disk, FileInfo, FileControl = FakeDisk.new()

test "a trip is chosen from a list" {
  expect screen_after("").contains("▶  8:54  Home to Swimming Pool")
  screen = screen_after("{down}\r")
  expect screen.contains("Going to Home") and screen.contains("Time 11:04")
  expect screen.contains("You are at Swimming Pool, on the east side of Pool Lane.")
}

test "a due time is in the list, and stays beside the clock" {
  name = each("Work", "Work{" and Play".repeat(9)}")
  var player = Player(ely_with_harder_way("8:26 by 9:00").text().replace("Work", name))
  expect player.press("").contains("▶  8:26  Home to Work") and player.press("").contains("by 9:00")
  for (keys, now) in [
    ("\r", "8:26"),
    ("{right.repeat(4)}w", "8:35"),
    ("a", "8:35"),
    ("p", "8:35"),
  ] {
    expect player.press(keys).lines()[0].contains("Time {now}   Be there by 9:00")
  }
}

test "a trip with no way in time says so, and doesn't start, but the others do" {
  var player =
    Player("{ely_with_harder_way("8:37 by 9:00").text()}\ntrip Home to Work: 8:36 by 9:00")
  rows = player.press("")
    .lines()
    .filter(line => line.contains("Home to Work"))
    .map(line => "{line.trim()}")
  expect rows == ["▶  8:37  Home to Work, by 9:00 (no way in time)", "8:36  Home to Work, by 9:00"]
  screen = player.press("\r")
  expect screen.contains("Which trip")
    and screen.contains("no way to get from Home to Work by 9:00.")
  expect player.press("{down}\r").contains("Time 8:36")
}

test "with only a due time, the list says when she sets out, and the trip starts then" {
  var player = Player("{ely_with_harder_way("by 8:25").text()}\ntrip Home to Work: by 9:00")
  screen = player.press("\r")
  expect screen.contains("▶        Home to Work, by 8:25 (no way in time)")
  expect screen.contains("no way to get from Home to Work by 8:25.")
  expect player.press(down).contains("▶  8:26  Home to Work, by 9:00\n")
  expect player.press("\r").contains("Time 8:26   Be there by 9:00")
}

test "a trip with no due time shows none" {
  var player = Player(ely_with_harder_way("8:26").text())
  expect not player.press("").contains("by") and not player.press("\r").contains("Be there")
}

test "the arrows walk, a minute at a time" {
  screen = screen_after(to_bakery)
  expect screen.contains("You are at the Bakery stop, on the south side of High Street.")
  expect screen.contains("Time 8:59")
}

test "a step that isn't safe is explained, and takes no time" {
  screen = screen_after("{to_bakery}{up}")
  expect screen.contains("It isn't safe to cross here") and screen.contains("Time 8:59")
}

test "time passes only when a key is pressed" {
  var player = Player()
  before = player.press("\r{left}")
  player.session.advance(3h)
  expect player.press("") == before and player.session.next_timeout() is none
}

test "a stop shows its next buses" {
  screen = screen_after(to_bakery)
  expect screen.contains("9:03 12 to Hospital") and screen.contains("9:23 21 to College")
  expect not screen.contains("to Old Mill")
}

test "the key below a sign boards that bus, in whatever order they come" {
  (number, destination) = each(("12", "Hospital"), ("12", "Market"), ("21", "College"))
  var keys = Set<Text>()
  for seed in 0..20 {
    var player = Player(seed: seed)
    screen = player.press("{to_bakery}w")
    expect screen.contains("3 buses are here together")
    key = key_below(screen, destination)
    keys.add(key)
    expect player.press(key).contains("You are on the {number} to {destination}.")
  }

  expect keys.size == 3
}

test "Tab shows the buses that don't fit" {
  extra = "bus 99: 9:03\n+0 Bakery, south\n+9 Harbor, west"
  var player = Player("{town_file.invented}\n{extra}")
  first = player.press("{to_bakery}w")
  second = player.press("\t")
  expect first.contains("4 buses are here. Press Tab") and player.press("\t") == first
  destination = each("Hospital", "Market", "College", "Harbor")

  // The hint below the picture names her bus either way.
  expect first.cut_text("Hint").0.contains(destination)
    != second.cut_text("Hint").0.contains(destination)
}

test "however many buses come, Tab brings each on the screen once, and its key boards it" {
  (count, seed) = (each(4..=10), each(1..=2))
  var town = "{town_file.invented}"
  for number in 4..=count {
    town.add("\nbus X{number}: 9:03\n+0 Bakery, south\n+9 Harbor, west")
  }

  var player = Player(town, seed), boarded = List<Text>()
  _ = player.press("{to_bakery}w")
  for _ in 0..count.ceil_div(3) {
    screen = player.press("")
    for index in 0..screen.count("get on this bus") {
      // A sign's two lines are just below the top edge of its bus.
      top = screen.lines().find_where(line => line.contains("─")) else panic("no bus")
      [number, destination] = screen.lines()[top + 1..top + 3]
          .map(line => { line.split_text("│").list()[2 * index + 1].trim() })
        else panic("no sign")

      var rider = Player(town, seed)
      rider.app = player.app
      expect rider.press("{Char('a' + u8(index))}").contains("on the {number} to {destination}.")
      boarded.push("{number} {destination}")
    }

    _ = player.press("\t")
  }

  expect boarded.size == count and Set.of(boarded).size == count
}

test "she rings for her stop, and gets off there" {
  var player = Player()
  expect player.take_bus_to("Hospital").contains("Next stop: Library")
  expect player.press("   g").contains("The doors are shut")
  expect player.press("R").contains("STOPPING")
  expect player.press(" ").contains("This stop: Sports Field")
  expect player.press("g").contains("You are at the Sports Field stop")
}

test "hints can be put away, and come back after a mistake" {
  var player = Player()
  expect player.press("\r").contains("Walk south: press Down")
  expect player.press("h").contains("Press H for a hint.")
  screen = player.press("     ")
  expect screen.contains("There isn't time") and screen.contains("Walk south: press Down")
}

test "the phone gives her the words, and takes no time" {
  var player = Player()
  before = player.take_bus_to("College")
  screen = player.press("p ")
  expect screen.contains("555-0142") and screen.contains("I am on the 21 to College.")
  expect player.press(escape) == before
  expect player.press("p\r").contains("You called Sam")
}

test "once she'll be late, she's asked to phone ahead, and the trip goes on" {
  var player = Player(ely_with_harder_way("by 9:00").text())
  expect player.press(miss_the_nine).contains("Your bus is the 7 to Market. It comes at 8:40")
  expect player.press("p").contains("I need some help")
  _ = player.press(escape)
  before = player.press("hw ")
  expect before.contains("Time 8:41") and before.contains(tell_jo)

  var screen = player.press("p ")
  expect screen.contains("555-0100") and screen.contains("I will be late. I am at the Bridge stop")
  expect screen.contains("9:06.\"") and player.press(escape) == before

  screen = player.press("p\r")
  expect screen.contains("Time 8:41") and screen.contains("You told Jo that you will be late.")
  expect screen.contains("Your bus is the 9 to Church. It comes at 8:45")
  expect player.press("p").contains("I need some help") and player.press(escape) == screen
}

test "with no way left, P is the call for help, whether or not she has phoned ahead" {
  var player = Player(ely_with_harder_way("by 9:00").text())
  expect player.press("{miss_the_nine}w {each("", "p\r")}w ").contains("Press P to call Jo.")
  expect player.press("p").contains("I need some help")
  expect player.press("\r").contains("You called Jo and said where you were.")
}

test "she can go on without phoning, and phone from the bus" {
  var player = Player(ely_with_harder_way("by 9:00").text())
  screen = player.press("{miss_the_nine}w wa")
  expect screen.contains("You are on the 9 to Church.") and screen.contains(tell_jo)
  expect player.press("p").contains("I will be late. I am on the 9 to Church.")
  expect player.press("\r").contains("Ring the bell")
}

test "she isn't asked to phone if a fresh walk keeps her on time" {
  var player = Player(ely_with_harder_way_and_far_bus("by 9:00").text())
  expect player.press(miss_the_nine).contains("Time 8:36")
  expect player.press("w ").contains("Go to the Mill stop")
  expect player.follow_hints().contains("You made it to Work!")
}

test "she's asked before she leaves a trip" {
  expect screen_after("\rqq{escape}").contains("Going to Swimming Pool")
  expect screen_after("\rq\r").contains("Which trip")
}

fn Player.finish_first_trip(edit self) -> Text {
  _ = @take_bus_to("Hospital")
  @press("   r g{right}{right}{down}{down}")
}

test "arriving shows the card, and she can go again" {
  var player = Player()
  screen = player.finish_first_trip()
  expect screen.contains("You made it to Swimming Pool!")
    and screen.contains("4. Town Hall - then RING")
  expect not screen.contains("usual way") and not screen.contains("Press Down")
  expect not screen.contains("You arrived")
  expect player.press("t").contains("You are at Home")
}

test "the last screen says that she's on time, even in the very minute" {
  (keys, arrives) = each(("\r"[..], "8:56"), (miss_the_nine, "9:00"))
  var player = Player(ely_with_harder_way("by 9:00").text())
  _ = player.press(keys)
  screen = player.follow_hints()
  expect screen.contains("You arrived at {arrives}, on time.") and not screen.contains("phone")
}

test "if she's late, the last screen still praises her, and her call too" {
  var player = Player(ely_with_harder_way("by 9:00").text())
  _ = player.press("{miss_the_nine}w p\r")
  screen = player.follow_hints()
  expect screen.contains("You arrived at 9:06, 6 minutes late.") and screen.contains("Well done!")
  expect screen.contains("You phoned ahead to tell Jo.") and not screen.contains("Next time")

  // The next try starts afresh.
  again = player.press("t{right.repeat(4)}wa g{right}")
  expect again.contains("You arrived at 8:56, on time.") and not again.contains("phone")
}

test "if she's late and didn't phone, the last screen reminds her" {
  var player = Player(ely_with_harder_way("by 9:00").text())
  expect player.press("\r{right.repeat(4)}war g").contains("Time 8:55")
  expect player.press("    ").contains("Walk east")
  expect player.press(" ").contains(tell_jo)
  screen = player.press(right)
  expect screen.contains("You arrived at 9:01, 1 minute late.") and screen.contains("1. Bridge")
  expect screen.contains("Next time, phone Jo") and screen.contains("Well done!")
}

test "her call is praised even if she's on time after all" {
  // Mill is a step beyond a fresh walk from Bridge, until she takes that step herself.
  var player = Player(Ely { ..ely_with_harder_way_and_far_bus("by 9:00"), mill: "K1" }.text())
  expect player.press("{miss_the_nine}w ").contains(tell_jo)
  _ = player.press("p\r{right}")
  screen = player.follow_hints()
  expect screen.contains("You arrived at 8:59, on time.") and screen.contains("You phoned ahead")
}

fn Player.finish_by_wrong_bus(edit self) -> Text {
  _ = @take_bus_to("College")
  @follow_hints()
}

test "after a wrong bus, the usual card comes first, and she can save both" {
  var player = Player()
  var screen = player.finish_by_wrong_bus()
  expect screen.count("Take the") == 1 and screen.contains("Take the 12 to Hospital.")
  for index, stop in ["Bakery", "Library", "Market", "Town Hall", "Sports Field"] {
    expect screen.contains("{index + 1}. {stop}")
  }

  expect screen.contains("Showing: the usual way") and screen.contains("Tab today's way")
  expect player.press("s").contains("card-1.txt")

  screen = player.press("\t")
  expect screen.contains("Showing: today's way") and screen.contains("Tab the usual way")
  expect screen.contains("Take the 21 to College.") and not screen.contains("Saved as")
  expect player.press("s").contains("card-2.txt")
  today = Fs.files["pocket-cards/card-2.txt"].utf8_lossy()
  (wrong_bus, some(rest)) = today.cut_text("Take the 12 to Hospital.") else panic("there's no 12")
  expect wrong_bus.contains("1. Bakery") and wrong_bus.contains("2. Library - GET OFF")
  expect rest.contains("This isn't the usual way.")
  expect player.press("\t").contains("Showing: the usual way")

  player = Player()
  expect not player.finish_first_trip().contains("Tab")
  _ = player.press("\ts")
  expect Fs.files["pocket-cards/card-3.txt"] == Fs.files["pocket-cards/card-1.txt"]
}

test "each card is shown from its top, and the next trip's usual card comes first again" {
  var player = Player()
  first = player.finish_by_wrong_bus()
  today = player.press("\t")
  expect player.press("{down}{down}") != today
  expect player.press("\t") == first and player.press("\t") == today
  _ = player.press("\r")
  expect player.finish_by_wrong_bus() == first
}

test "if the first hint was to phone, there's only today's card" {
  var player = Player(Ely { ..ely_with_backup_bus(), longest_walk: 2 }.text())
  expect player.press("\r").contains("Press P to call Jo.")
  _ = player.press("{right}{right}")
  screen = player.follow_hints()
  expect screen.contains("Take the 9 to Church.") and screen.contains("This isn't the usual way.")
  expect screen.contains("1. Bridge") and screen.contains("2. Church")
  expect not screen.contains("Tab") and player.press("\t") == screen
  expect not screen.contains("Try")
}

fn card_after(town: Str, keys: Str, seed: Int = 1) -> Text {
  var player = Player(town, seed)
  player.first_card_after(keys)
}

test "the usual card has its times, and a detour's has none" {
  town = ely_with_harder_way("by 9:00").text()
  usual = card_after(town, "\r")
  for line in ["Leave at 8:26.", "Take the 9 to Church at 8:35.", "Be there by 9:00."] {
    expect usual.contains(line)
  }

  var player = Player(town)
  expect player.first_card_after(miss_the_nine) == usual
  screen = player.press("\t")
  expect screen.contains("Take the 7 to Market.") and screen.contains("Take the 3 to Church.")
  expect player.save_card() is some(today) and not today.contains(":")

  untimed = card_after(ely_with_harder_way("8:26").text(), miss_the_nine)
  expect untimed.contains("Take the 9 to Church.") and not untimed.contains(":")
}

test "saving other change minutes changes her start and her card" {
  var player = Player(ely_with_choice_of_changes("by 9:00", none).text())
  expect player.press("").contains("▶  8:18  Home to Work")
  _ = player.press("h")
  expect player.edit_town("change minutes: 5\r{ctrl_s}")
  expect player.press(escape).contains("▶  7:58  Home to Work")
  expect player.first_card_after("\r").contains("Take the 3 to Church at 8:16.")
}

test "a quick change is on the screen as she rides, and on the card that's saved" {
  var player = Player(ely_with_two_changes().text())
  expect player.press("\r{right}{right}wa").contains("Your next change is quick.")
  card = player.first_card_after("")
  expect card.contains("| This change is quick.                  |\n| Take the 3 to Mill at 8:12.")
}

// From Bridge, which is two minutes from Home, the 9 is a little ahead of a 7 that's just as fast.
fn ely_with_earlier_bus(times: Str, nine_at: Str = "8:30", seven_at: Str = "8:35") -> Ely {
  Ely { times, buses: [nine(nine_at, 15), timetable("7", seven_at, "Bridge", "Church", 15)] }
}

test "the spare minutes don't put an earlier bus in the hints, or on her card" {
  var player = Player(ely_with_earlier_bus("by 9:00").text())
  expect player.press("").contains("▶  8:28  Home to Work")
  screen = player.press(to_bridge)
  expect screen.contains("Don't get on yet") and screen.contains("7 to Church. It comes at 8:35")
  card = player.first_card_after("")
  expect card.contains("Leave at 8:28.") and card.contains("Take the 7 to Church at 8:35.")
  expect player.press("").contains("You arrived at 8:51")
}

test "she may use her spare minutes to take an earlier bus, and her card stays the same" {
  var player = Player(ely_with_earlier_bus("by 9:00").text())
  screen = player.press("{to_bridge}a")
  expect screen.contains("You are on the 9") and not screen.contains("That's okay")
  expect player.first_card_after("").contains("Take the 7 to Church at 8:35.")
  expect player.press("").contains("You arrived at 8:46")
}

test "with a given start, the hints and the card have the first bus that she can catch" {
  var player = Player(ely_with_earlier_bus("8:28 by 9:00").text())
  expect player.press(to_bridge).contains("Get on the 9 to Church.")
  expect player.first_card_after("").contains("Take the 9 to Church at 8:30.")
}

test "a start that's held at 0:00 is still for the bus that it was worked out for" {
  town = ely_with_earlier_bus("by 1:00", "0:02", "0:04").text()
  card = card_after(town, "\r")
  expect card.contains("Leave at 0:00.") and card.contains("Take the 7 to Church at 0:04.")
}

test "Maple Bay's last trip has a due time" {
  var player = Player()
  expect player.press(down.repeat(7)).contains("▶ 18:33  Home to Movies, by 19:00")
  card = player.first_card_after("\r")
  expect player.press("").contains("You arrived at 18:58, on time.")
  expect card.contains("Take the 12 to Hospital at 18:43.")
    and card.contains("Take the 7 to Harbor at 18:53.")
}

test "a later, delayed or canceled bus doesn't change the usual card's times" {
  town = ely_with_harder_way("by 9:00").text()
  usual = card_after(town, "\r")
  var player = Player(town)
  expect player.first_card_after("{miss_the_nine}w ") == usual
    and not player.press("").contains("Tab")
  for seed in 0..12 {
    expect card_after(town.replace("none", if seed == 0 { "canceled" } else { "late" }), "\r", seed)
      == usual
  }
}

// Plays a trip to its end, with one slip in every few moves for so many turns.
fn after_playing(take town: Town, outing: Size, slips: Int, edit rng: random.Rng) -> Player {
  var player = Player("")
  player.app.use_saved_town("", Frozen.of(town))
  player.app.selected_trip = outing
  player.app.rng = random.new(rng.below(1000))
  player.app.start_trip()
  if edit player.app.screen is :practicing(practice) {
    for _ in 0..slips { practice.act(hint_or_slip(practice, edit rng, one_in: 4)) }
  }

  _ = player.follow_hints()
  player
}

test "whatever happens on a trip, its first card is never a detour if there's a usual way" (
  seed: u32,
  in_maple_bay: Bool,
  allowed: List<Surprise>,
) {
  set_time_limit(120s)
  var rng = random.new(seed)
  town = if in_maple_bay { maple_bay().town.into_owned() } else { random_town(edit rng) }
  outing = rng.below(town.outings.size)
  var faultless = after_playing(town, outing, 0, edit rng)
  usual = faultless.save_card()

  var player = after_playing(Town { ..town, surprises: allowed }, outing, 40, edit rng)
  :practicing(practice) = copy player.app.screen else panic("she left the trip")
  first = player.save_card()
  expect (first is not none) == practice.trip.has_arrived()
  if first is none { return }

  offers_tab = player.press("\t").contains("Tab")
  today = player.save_card() else panic("Tab took the card away")
  has_two = usual is not none and today.contains("This isn't the usual way.")
  expect offers_tab == has_two
  expect first == if has_two { usual } else { some(today) }
}

test "a saved card never replaces another" {
  Fs.files["pocket-cards/card-1.txt"] = copy "an old card".bytes
  var player = Player()
  _ = player.finish_first_trip()
  expect player.press("s").contains("pocket-cards/card-2.txt")
  expect Fs.files["pocket-cards/card-1.txt"] == "an old card"
  expect Fs.files["pocket-cards/card-2.txt"].contains("5. Sports Field - GET OFF")
}

test "she's told if the card can't be saved" {
  Fs.free_bytes = 0
  var player = Player()
  _ = player.finish_first_trip()
  expect player.press("s").contains("The card wasn't saved")
}

test "a helper's choice of surprises is saved, and used on the next trip" {
  var player = Player()
  expect player.press("h{down} ").contains("[x] Her bus doesn't come")
  expect Fs.files["town.txt"].contains("surprises: canceled\n")
  expect player.press(escape).contains("Which trip")
  expect player.press(to_bakery).contains("Surprise! The 12 to Hospital at 9:03 is canceled")
  expect not player.press("q\rh ").contains("[x]")
  expect Fs.files["town.txt"] == town_file.invented
}

test "choosing a surprise keeps what another program wrote" {
  var player = Player()
  Fs.files["town.txt"] = copy "town: Ely\n".bytes
  expect player.press("h ").contains("Ely")
  expect Fs.files["town.txt"] == "town: Ely\nsurprises: late\n"
}

test "choosing a surprise keeps the surprises that another program chose" {
  var player = Player("surprises: late")
  Fs.files["town.txt"] = copy "surprises: closed\n".bytes
  screen = player.press("h{down} ")
  expect Fs.files["town.txt"] == "surprises: closed, canceled\n"
  expect screen.contains("[ ] Her bus is late") and screen.contains("[x] Her stop is closed")
}

test "a box changes its own surprise, and nothing else that another program wrote" (
  at_start: List<Surprise>,
  theirs: List<Surprise>,
  chosen: Surprise,
) {
  var player = Player(surprises_line(at_start))
  _ = player.press("h")
  Fs.files["town.txt"] = copy "# Theirs\n{surprises_line(theirs)}\ntown: Ely\n".bytes
  player.toggle(chosen)

  text = io.read_text("town.txt")
  ["# Theirs", _, "town: Ely"] = text.lines() else panic("another line has changed")
  saved = town_from(text).surprises
  for surprise in Surprise.all {
    is_wanted = if surprise == chosen { not at_start.has(chosen) } else { theirs.has(surprise) }
    expect saved.has(surprise) == is_wanted and player.app.town.surprises.has(surprise) == is_wanted
  }
}

test "a choice that can't be saved still holds for now" {
  Fs.files["town.txt"] = copy "a shopping list".bytes
  screen = screen_after("h ")
  expect screen.contains("[x] Her bus is late") and screen.contains("wasn't saved")
  expect Fs.files["town.txt"] == "a shopping list"
}

test "a choice that couldn't be saved goes with the next save" {
  var player = Player()
  _ = player.press("h")
  room = replace(edit Fs.free_bytes, 0)
  player.toggle(:canceled_bus)
  Fs.free_bytes = room
  player.toggle(:full_bus)
  expect Fs.files["town.txt"] == maple_bay_allowing([:canceled_bus, :full_bus])
}

test "a file that isn't UTF-8 is never written over" {
  var player = in_editor(short_town)
  latin_1 = concat(["town: Mal", [0xe9]])
  Fs.files["town.txt"] = latin_1
  expect player.press("{ctrl_s}{ctrl_s}").contains("It wasn't saved")
  _ = player.press(escape)
  expect player.press(" ").contains("wasn't saved")
  expect player.press("e").contains("The town can't be read")
  expect Fs.files["town.txt"] == latin_1
}

test "a file from Notepad is saved with no false warning, and loses no line" {
  lines = "# Jo's notes\n{short_town}\n"
  file = "\u{feff}{lines}".replace("\n", "\r\n")
  var player = in_editor(file)
  expect player.press(ctrl_s).contains("Saved.") and Fs.files["town.txt"] == lines

  player = in_editor(file)
  _ = player.press(escape)
  _ = player.press(" ")
  expect Fs.files["town.txt"] == "{lines}surprises: late\n".replace("\n", "\r\n")
}

test "a new first line can be saved in a file from Notepad" {
  line = each("change minutes: 3", "# A note", "")
  var player = in_editor("\u{feff}{ely_with_backup_bus().text()}")
  expect player.press("{line}\r{ctrl_s}").contains("Saved.")
  expect town_from(io.read_text("town.txt")) == town_from("{line}\n{ely_with_backup_bus().text()}")
}

test "a closed stop and a broken display are shown" {
  var player = Player(maple_bay_allowing([:closed_stop]))
  expect player.press(to_bakery).contains("STOP CLOSED") and player.press("{right}").contains("XXX")

  player = Player(maple_bay_allowing([:broken_display]))
  screen = player.take_bus_to("Hospital")
  expect screen.contains("The last stop that you saw") and not screen.contains("Next stop")
}

test "a town may have no trips yet" {
  var player = Player("town: Ely")
  expect player.press("\r").contains("There are no trips yet")
}

// A whole town in nine lines, with no settings.
const short_town = """
  street Fore Hill: A1 Z1
  stop Bridge: A1 south
  stop Church: Z1 south
  place Home: B1 south
  place Work: Y1 south
  bus 9: 8:05
  +0 Bridge
  +6 Church
  trip Home to Work: 8:00
  """

test "a helper types in a town, and the learner practices in it" {
  var player = in_editor("")
  screen = player.press(short_town.replace("\n", "\r"))
  expect screen.contains("has 2 stops, 1 bus route and 1 trip.") and screen.contains("(not saved)")
  expect player.press(ctrl_s).contains("Saved.") and Fs.files["town.txt"] == short_town
  _ = player.press(escape)
  _ = player.press(escape)
  expect player.press("\r{left}wa g{left}").contains("You made it to Work!")
}

test "a town with a problem isn't saved, and Ctrl-G finds the line" {
  var player = in_editor(short_town)
  screen = player.press("{page_down}x{page_up}{ctrl_s}")
  expect screen.contains("It wasn't saved") and screen.contains("Line 9: Begin the line with")
  expect Fs.files["town.txt"] == short_town
  expect player.press("{ctrl_g}{delete}").contains("has 2 stops")
}

test "the editor won't save a setting that's given twice" {
  (typed, advice) = each(
    ("helper: Sam, 555-0142", `"helper" is on both line 2 and line 3.`),
    ("surprises: none", `"surprises" is on both line 3 and line 5.`),
  )
  var player = in_editor(ely_with_backup_bus().text())
  screen = player.press("{down}{down}{typed}\r{ctrl_s}")
  expect screen.contains("It wasn't saved") and screen.contains(advice)
  expect Fs.files["town.txt"] == ely_with_backup_bus().text()
}

test "Ctrl-Z undoes typing" {
  var player = in_editor(short_town)
  before = player.press("")
  expect player.press("xyz") != before and player.press(ctrl_z) == before
}

test "a surprise that was turned off stays off after the file is mended in the editor" {
  var player = Player("surprises: late")
  Fs.files["town.txt"] = copy "oops\nsurprises: late\n".bytes
  expect player.press("h ").contains("That holds until you quit")
  expect player.press("e#{ctrl_s}").contains("Saved.")
  expect player.press(escape).contains("[ ] Her bus is late")
  expect Fs.files["town.txt"] == "#oops\nsurprises: none\n"
}

type HelperStep = press_box(Surprise) | type_surprises(Surprise?) | type_note | throw_away_edit

const new_last_line = "{page_down}{end_key}\r"

test "the surprises are those that the helper last chose, whichever saves fail" (
  at_start: List<Surprise>,
  steps: [(HelperStep, Bool); 6],
) {
  set_time_limit(120s)
  var wanted = Set.of(at_start), player = in_editor(surprises_line(wanted.keys()))
  _ = player.press(escape)
  room = Fs.free_bytes
  for (step, is_disk_full) in steps {
    Fs.free_bytes = if is_disk_full { 0 } else { room }
    var is_saved = false
    match step {
      :press_box(surprise) => {
        player.toggle(surprise)
        if wanted.has(surprise) { _ = wanted.swap_remove(surprise) } else { wanted.add(surprise) }
        is_saved = not player.press("").contains("wasn't saved")
      }
      :type_surprises(typed) => {
        allowed = Surprise.all.filter(surprise => surprise == typed)
        is_saved = player.edit_town("{ctrl_k}{surprises_line(allowed)}{ctrl_s}")
        expect is_saved or is_disk_full
        if is_saved { wanted = Set.of(allowed) }
      }
      :type_note => is_saved = player.edit_town("{new_last_line}# A note{ctrl_s}")
      :throw_away_edit => _ = player.edit_town("{ctrl_k}surprises: late")
    }

    expect Set.of(player.app.town.surprises) == wanted
    if is_saved {
      expect Set.of(town_from(io.read_text("town.txt")).surprises) == wanted
    }
  }
}

fn with_file_moved_away(file: Str) -> Player {
  var player = in_editor(file)
  _ = player.press(escape)
  _ = Fs.files.swap_remove("town.txt")
  player
}

test "if the file has been moved away, a box saves the town that's running" {
  var player = with_file_moved_away(ely_with_backup_bus().text())
  expect player.press(" ").contains("[x] Her bus is late")
  expect Fs.files["town.txt"]
    == ely_with_backup_bus().text().replace("surprises: none", "surprises: late") + "\n"
  expect player.press(escape).contains("8:00  Home to Work")
}

test "if the file has been moved away, the editor opens on the town that's running, and saves it" {
  var player = with_file_moved_away(ely_with_backup_bus().text())
  expect player.press("e").contains("town: Ely")
  expect player.press(ctrl_s).contains("Saved.")
    and Fs.files["town.txt"] == ely_with_backup_bus().text()
}

type FileStep = move_away | write_another_town | press_box | save_a_note | only_look

// The lines of a town, but for the one that a box changes.
fn without_surprises(text: Str) -> List<Text> {
  text.lines().filter(line => not line.starts_with("surprises:")).map(line => "{line}")
}

test "a save starts from the file, or else from the town that's running, whichever saves fail" (
  steps: [(FileStep, Bool); 8],
) {
  set_time_limit(120s)
  first = "town: Ely\n"
  var player = in_editor(first), running = without_surprises(first)
  var file: List<Text>? = running
  _ = player.press(escape)
  room = Fs.free_bytes
  for index, (step, is_disk_full) in steps {
    Fs.free_bytes = if is_disk_full { 0 } else { room }
    start = copy file else running
    var saved: List<Text>? = none
    match step {
      :move_away => {
        _ = Fs.files.swap_remove("town.txt")
        file = none
      }
      :write_another_town => {
        Fs.files["town.txt"] = copy "town: Number {index}\n".bytes
        file = without_surprises("town: Number {index}")
      }
      :press_box => if not player.press(" ").contains("wasn't saved") { saved = start }
      :save_a_note => if player.edit_town("# Note {index}\r{ctrl_s}") {
        saved = ["# Note {index}"] + start
      }
      :only_look => {
        screen = player.press("e")
        expect start.all(line => screen.contains(line))
        player.leave_editor()
      }
    }

    if step is :press_box | :save_a_note { expect saved is not none or is_disk_full }
    if saved is some(lines) { (file, running) = (lines, lines) }
    expect Fs.files.get("town.txt").map(bytes => without_surprises(bytes.utf8_lossy())) == file
    expect running.has("town: {player.app.town.name}")
  }
}

test "the helper is told of a trip that can't be made" {
  var player = in_editor(short_town)
  expect player.press("trip Work to Home: 9:00\r{ctrl_s}").contains("Work to Home.")
}

test "the helper is told of a trip with no way in time, and the list shows it until it's mended" {
  var player = in_editor(ely_with_harder_way("8:37 by 9:00").text())
  expect player.press(ctrl_s).contains("Home to Work.")
  player.leave_editor()
  player.toggle(:late_bus)
  expect player.press(escape).contains("no way in time")

  // The trip's own line stays the same.
  extra_bus = "bus 9: 8:42\n+0 Bridge, south\n+10 Church, south\n"
  _ = player.press("h")
  if each(true, false) {
    expect player.edit_town("{extra_bus.replace("\n", "\r")}{ctrl_s}")
  } else {
    Fs.files["town.txt"].extend(extra_bus)
    player.toggle(:late_bus)
  }

  expect not player.press(escape).contains("no way in time")
  expect player.press("\r").contains("Time 8:37")
}

test "changes are thrown away only after a yes" {
  var player = in_editor(short_town)
  expect player.press("#{each(escape, ctrl_c)}").contains("Throw away your changes?")
  expect player.press(each("n", "\r", escape)).contains("#street Fore Hill")
  _ = player.press(escape)
  expect player.press("y").contains("Which surprises") and Fs.files["town.txt"] == short_town
}

test "Alt-Backspace doesn't throw away what's been typed" {
  var player = Player()
  _ = player.press("he\r{up}bus 9: 7:00 to 21:00 evry")
  _ = player.press(alt(backspace))
  screen = player.press("every 20")
  expect screen.contains("Editing") and screen.contains("bus 9: 7:00 to 21:00 every 20")
  expect Fs.files.is_empty()
}

test "Alt-B and Alt-Y ask nothing, lose nothing and don't leave the editor or its map" {
  var player = in_editor(short_town)
  _ = player.press("{each("", "# A note\r")}{each("", "\t")}")
  before = (player.editor_page(), player.typed_text())
  _ = player.press(alt(each("b", "y")))
  expect (player.editor_page(), player.typed_text()) == before
}

test "at the question about unsaved changes, any key but Y goes back to editing, and types nothing" {
  var player = in_editor(short_town)
  expect player.press("#{escape}").contains("Throw away your changes?")
  screen = player.press("every")
  expect screen.contains("#verystreet Fore Hill") and not screen.contains("Throw away")
}

test "outside the editor, Esc and a quick second key are two keys" {
  expect screen_after("h{escape}\r").contains("Going to Swimming Pool")
  expect screen_after("\rp{escape}{down}").contains("Time 8:55")
}

type EditorPage = text | map | question | closed

fn Player.editor_page(self) -> EditorPage {
  :editing(draft) = @app.screen else return :closed
  match draft.page {
    :text => :text
    :map(_, _) => :map
    :discard_question => :question
  }
}

fn Player.typed_text(self) -> Text? {
  if @app.screen is :editing(draft) { draft.editor.text() } else { none }
}

const keys_to_edit_with: List<Text> = [
  ctrl_c,
  "y",
  "Y",
  "#",
  " ",
  "\r",
  "\t",
  backspace,
  down,
  page_down,
  ctrl_s,
  ctrl_z,
  ctrl_y,
]

// Some terminals give Alt a code of its own. These are Esc, Y, Tab and Page Down.
const coded_alt_keys: List<Text> = ["\x1b[27;3u", "\x1b[121;3u", "\x1b[9;3u", "\x1b[6;3~"]

type EditorKey = esc | alone(u8) | with_alt(u8) | with_coded_alt(u8)

fn EditorKey.sent(self) -> Text {
  match self {
    :esc => escape
    :alone(index) => keys_to_edit_with[index % keys_to_edit_with.size]
    :with_alt(index) => alt(keys_to_edit_with[index % keys_to_edit_with.size])
    :with_coded_alt(index) => coded_alt_keys[index % coded_alt_keys.size]
  }
}

test "whatever is pressed, unsaved text is dropped only by asking to leave and then Y" (
  keys: [EditorKey; 12],
  starts_on_map: Bool,
) {
  set_time_limit(120s)
  var player = in_editor(short_town)
  _ = player.press("# A note\r{if starts_on_map { "\t" } else { "" }}")
  for key in keys {
    (page, file, screen) = (player.editor_page(), io.read_text("town.txt"), player.press(""))
    text = player.typed_text() else return
    sent = key.sent()
    after = player.press(sent)
    if page is :question {
      is_yes = sent == "y" or sent == "Y"
      expect player.editor_page() == if is_yes { :closed } else { :text }
      expect is_yes or player.typed_text() == text
    } else if page is :text and (sent == escape or sent == ctrl_c) {
      expect player.editor_page() == if text == file { :closed } else { :question }
    } else if key is :alone(_) | :esc {
      expect player.editor_page() is :text | :map
    } else if page is :text and sent == alt(backspace) {
      expect player.editor_page() is :text
    } else {
      expect after == screen
    }

    expect io.read_text("town.txt") == file or (page is :text and sent == ctrl_s)
  }
}

// What the editor shows after each key, and the lines of the file that it leaves.
fn editing_session(file: Str, keys: [Str]) -> (List<Text>, List<Text>) {
  var player = in_editor(file)
  shown = keys.map(key => player.press(key))
  (shown, io.read_text("town.txt").replace("\u{feff}", "").lines().map(line => "{line}"))
}

test "whatever is done at its start, a file from Notepad edits and saves just like a plain one" {
  set_time_limit(120s)
  file = each("\u{feff}{short_town}", "\u{feff}\u{feff}{short_town.replace("\n", "\r\n")}")
  edits: List<Str> = ["\r", "#", " ", right, backspace, delete, ctrl_k]
  keys = [each(edits), each(edits), escape, "n", ctrl_s]
  expect editing_session(file, keys) == editing_session(short_town, keys)
}

test "another program's change is replaced only after a warning" {
  var player = in_editor(short_town)
  Fs.files["town.txt"] = copy "town: Theirs".bytes
  expect player.press("town: Mine\r{ctrl_s}").contains("Something else has changed the file")
  expect Fs.files["town.txt"] == "town: Theirs"
  expect player.press(ctrl_s).contains("Saved.") and Fs.files["town.txt"].starts_with("town: Mine")
}

test "a save that fails keeps the draft" {
  var player = in_editor(short_town)
  Fs.free_bytes = 0
  screen = player.press("town: Mine\r{ctrl_s}")
  expect screen.contains("It wasn't saved") and screen.contains("(not saved)")
  expect Fs.files["town.txt"] == short_town
}

test "Tab shows the draft's map, at the square that's being edited" {
  var player = in_editor(short_town)
  expect player.press("stop Pond: M1\t").contains("To see the map, mend this")
  screen = player.press("\r{up}\t")
  expect screen.contains("Around M1") and screen.contains("Pond")
  expect screen.lines()[1].words().list().join("") == "IJKLMNOPQ"
  expect player.press("{up}{right}").contains("Around N1")
  expect player.press(ctrl_c).contains("stop Pond: M1") and not player.session.has_quit()
}

const some_keys: List<Text> = [
  up,
  down,
  down,
  right,
  right,
  left,
  " ",
  "w",
  "a",
  "b",
  "c",
  "r",
  "g",
  "h",
  "p",
  "q",
  "e",
  "s",
  "t",
  "y",
  "\r",
  "\t",
  escape,
  ctrl_s,
]

test "any keys can be pressed on a screen of any size" (keys: List<u8>, size: (u8, u8), seed: u8) {
  set_time_limit(120s)
  var player = Player(maple_bay_allowing(Surprise.all), seed)
  _ = player.press(["", to_bakery, "{to_bakery}wa", "he"][seed % 4])
  player.session.resize((size.0, size.1))
  for key in keys.first_items(40) {
    expect player.press(some_keys[key % some_keys.size]).lines().size <= size.1
  }

  // Nothing that's saved can keep the program from starting again.
  expect town_file.parse(storage.read_town_text("town.txt", town_file.invented)) succeeds
}

test "a long sign is shown whole" {
  name =
    "Saint Bartholomew and All Angels University Teaching Hospital Outpatients North Entrance Loop"
  var player = Player(town_file.invented.replace("Hospital", name))
  picture = player.press("{to_bakery}w").cut_text("Hint").0
  for word in name.words() { expect picture.contains(word) }
  expect picture.count("get on this bus") == 3
}

test "a trip waits while the window is too small" {
  var player = Player()
  before = player.press("\r")
  player.session.resize(each((79, 24), (80, 23)))
  expect player.press("").contains("make this window bigger")
  _ = player.press("{down} ")
  player.session.resize((80, 24))
  expect player.press("") == before
}

test "random play on a trip's screen never turns the clock back" (keys: List<u8>, seed: u8) {
  set_time_limit(120s)
  var player = Player(maple_bay_allowing(Surprise.all), seed), clock = 0
  _ = player.press(to_bakery)
  for key in keys.first_items(40) {
    // The first fourteen keys are those that don't leave the trip.
    _ = player.press(some_keys[key % 14])
    :practicing(practice) = player.app.screen else panic("she left the trip")
    expect practice.trip.clock >= clock
    clock = practice.trip.clock
  }
}
