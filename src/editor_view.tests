import io
import system { FakeDisk }
import ./ely { ely_with_backup_bus, ely_with_choice_of_changes, ely_with_harder_way }
import ./keys {
  backspace, ctrl_c, ctrl_g, ctrl_k, ctrl_s, delete, down, escape, left, page_down, page_up, right,
  up,
}
import ./player { Player, in_editor }
import ./samples { short_town, town_from }

with Fs, Disk, FileInfo, FileControl = FakeDisk.new()

test "a helper types in a town, and the learner practices in it" {
  var player = in_editor("")
  screen = player.press(short_town.replace("\n", "\r"))
  expect screen.contains("has 2 stops, 1 bus route and 1 trip.") and screen.contains("(not saved)")
  expect player.press(ctrl_s).contains("Saved.") and Fs.files["town.txt"] == short_town
  _ = player.press(escape)
  _ = player.press(escape)
  expect player.press("\r{left}wa g{left}").contains("You made it to Work!")
}

test "a town with a problem isn't saved, and Ctrl-G finds the line" {
  var player = in_editor(short_town)
  screen = player.press("{page_down}x{page_up}{ctrl_s}")
  expect screen.contains("It wasn't saved") and screen.contains("Line 9: Begin the line with")
  expect Fs.files["town.txt"] == short_town
  expect player.press("{ctrl_g}{delete}").contains("has 2 stops")
}

test "the editor won't save a setting that's given twice" {
  (typed, advice) = each(
    ("helper: Sam, 555-0142", `"helper" is on both line 2 and line 3.`),
    ("surprises: none", `"surprises" is on both line 3 and line 5.`),
  )
  var player = in_editor(ely_with_backup_bus().text())
  screen = player.press("{down}{down}{typed}\r{ctrl_s}")
  expect screen.contains("It wasn't saved") and screen.contains(advice)
  expect Fs.files["town.txt"] == ely_with_backup_bus().text()
}

test "saving other change minutes changes her start and her card" {
  var player = Player(ely_with_choice_of_changes("by 9:00", none).text())
  expect player.press("").contains("▶  8:18  Home to Work")
  _ = player.press("h")
  expect player.edit_town("change minutes: 5\r{ctrl_s}")
  expect player.press(escape).contains("▶  7:58  Home to Work")
  expect player.first_card_after("\r").contains("Take the 3 to Church at 8:16.")
}

test "the helper is told of a trip that can't be made" {
  var player = in_editor(short_town)
  expect player.press("trip Work to Home: 9:00\r{ctrl_s}").contains("Work to Home.")
}

test "the helper is told of a trip with no way in time, and the list shows it until it's mended" {
  var player = in_editor(ely_with_harder_way("8:37 by 9:00").text())
  expect player.press(ctrl_s).contains("Home to Work.")
  player.leave_editor()
  player.toggle(:late_bus)
  expect player.press(escape).contains("no way in time")

  // The trip's own line stays the same.
  extra_bus = "bus 9: 8:42\n+0 Bridge, south\n+10 Church, south\n"
  _ = player.press("h")
  if each(true, false) {
    expect player.edit_town("{extra_bus.replace("\n", "\r")}{ctrl_s}")
  } else {
    Fs.files["town.txt"].extend(extra_bus)
    player.toggle(:late_bus)
  }

  expect not player.press(escape).contains("no way in time")
  expect player.press("\r").contains("Time 8:37")
}

test "another program's change is replaced only after a warning" {
  var player = in_editor(short_town)
  Fs.files["town.txt"] = copy "town: Theirs".bytes
  expect player.press("town: Mine\r{ctrl_s}").contains("Something else has changed the file")
  expect Fs.files["town.txt"] == "town: Theirs"
  expect player.press(ctrl_s).contains("Saved.") and Fs.files["town.txt"].starts_with("town: Mine")
}

test "a save that fails keeps the draft" {
  var player = in_editor(short_town)
  Fs.free_bytes = 0
  screen = player.press("town: Mine\r{ctrl_s}")
  expect screen.contains("It wasn't saved") and screen.contains("(not saved)")
  expect Fs.files["town.txt"] == short_town
}

test "a file that isn't UTF-8 is never written over" {
  var player = in_editor(short_town)
  latin_1 = concat(["town: Mal", [0xe9]])
  Fs.files["town.txt"] = latin_1
  expect player.press("{ctrl_s}{ctrl_s}").contains("It wasn't saved")
  _ = player.press(escape)
  expect player.press(" ").contains("wasn't saved")
  expect player.press("e").contains("The town can't be read")
  expect Fs.files["town.txt"] == latin_1
}

test "a file from Notepad is saved with no false warning, and loses no line" {
  lines = "# Jo's notes\n{short_town}\n"
  file = "\u{feff}{lines}".replace("\n", "\r\n")
  var player = in_editor(file)
  expect player.press(ctrl_s).contains("Saved.") and Fs.files["town.txt"] == lines

  player = in_editor(file)
  _ = player.press(escape)
  _ = player.press(" ")
  expect Fs.files["town.txt"] == "{lines}surprises: late\n".replace("\n", "\r\n")
}

test "a new first line can be saved in a file from Notepad" {
  line = each("change minutes: 3", "# A note", "")
  var player = in_editor("\u{feff}{ely_with_backup_bus().text()}")
  expect player.press("{line}\r{ctrl_s}").contains("Saved.")
  expect town_from(io.read_text("town.txt")) == town_from("{line}\n{ely_with_backup_bus().text()}")
}

// What the editor shows after each key, and the lines of the file that it leaves.
fn editing_session(file: Str, keys: [Str]) -> (List<Text>, List<Text>) {
  var player = in_editor(file)
  shown = keys.map(key => player.press(key))
  (shown, io.read_text("town.txt").replace("\u{feff}", "").lines().map(line => "{line}"))
}

test "whatever is done at its start, a file from Notepad edits and saves just like a plain one" {
  set_time_limit(120s)
  file = each("\u{feff}{short_town}", "\u{feff}\u{feff}{short_town.replace("\n", "\r\n")}")
  edits: List<Str> = ["\r", "#", " ", right, backspace, delete, ctrl_k]
  keys = [each(edits), each(edits), escape, "n", ctrl_s]
  expect editing_session(file, keys) == editing_session(short_town, keys)
}

test "Tab shows the draft's map, at the square that's being edited" {
  var player = in_editor(short_town)
  expect player.press("stop Pond: M1\t").contains("To see the map, mend this")
  screen = player.press("\r{up}\t")
  expect screen.contains("Around M1") and screen.contains("Pond")
  expect screen.lines()[1].words().list().join("") == "IJKLMNOPQ"
  expect player.press("{up}{right}").contains("Around N1")
  expect player.press(ctrl_c).contains("stop Pond: M1") and not player.session.has_quit()
}
