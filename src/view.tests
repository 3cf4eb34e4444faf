import io
import system { FakeDisk }
import ./ely { Ely, ely_with_backup_bus, ely_with_choice_of_changes, ely_with_harder_way }
import ./keys {
  alt, backspace, ctrl_c, ctrl_g, ctrl_k, ctrl_s, ctrl_y, ctrl_z, delete, down, end_key, escape,
  left, page_down, page_up, right, up,
}
import ./player { Player, in_editor, screen_after, to_bakery }
import ./samples { maple_bay_allowing, surprises_line, town_from }
import ./storage
import ./town { Surprise, Town }
import ./town_file

with Fs, Disk, FileInfo, FileControl = FakeDisk.new()

test "saving other change minutes changes her start and her card" {
  var player = Player(ely_with_choice_of_changes("by 9:00", none).text())
  expect player.press("").contains("▶  8:18  Home to Work")
  _ = player.press("h")
  expect player.edit_town("change minutes: 5\r{ctrl_s}")
  expect player.press(escape).contains("▶  7:58  Home to Work")
  expect player.first_card_after("\r").contains("Take the 3 to Church at 8:16.")
}

test "a helper's choice of surprises is saved, and used on the next trip" {
  var player = Player()
  expect player.press("h{down} ").contains("[x] Her bus doesn't come")
  expect Fs.files["town.txt"].contains("surprises: canceled\n")
  expect player.press(escape).contains("Which trip")
  expect player.press(to_bakery).contains("Surprise! The 12 to Hospital at 9:03 is canceled")
  expect not player.press("q\rh ").contains("[x]")
  expect Fs.files["town.txt"] == town_file.invented
}

test "choosing a surprise keeps what another program wrote" {
  var player = Player()
  Fs.files["town.txt"] = copy "town: Ely\n".bytes
  expect player.press("h ").contains("Ely")
  expect Fs.files["town.txt"] == "town: Ely\nsurprises: late\n"
}

test "choosing a surprise keeps the surprises that another program chose" {
  var player = Player("surprises: late")
  Fs.files["town.txt"] = copy "surprises: closed\n".bytes
  screen = player.press("h{down} ")
  expect Fs.files["town.txt"] == "surprises: closed, canceled\n"
  expect screen.contains("[ ] Her bus is late") and screen.contains("[x] Her stop is closed")
}

test "a box changes its own surprise, and nothing else that another program wrote" (
  at_start: List<Surprise>,
  theirs: List<Surprise>,
  chosen: Surprise,
) {
  var player = Player(surprises_line(at_start))
  _ = player.press("h")
  Fs.files["town.txt"] = copy "# Theirs\n{surprises_line(theirs)}\ntown: Ely\n".bytes
  player.toggle(chosen)

  text = io.read_text("town.txt")
  ["# Theirs", _, "town: Ely"] = text.lines() else panic("another line has changed")
  saved = town_from(text).surprises
  for surprise in Surprise.all {
    is_wanted = if surprise == chosen { not at_start.has(chosen) } else { theirs.has(surprise) }
    expect saved.has(surprise) == is_wanted and player.app.town.surprises.has(surprise) == is_wanted
  }
}

test "a choice that can't be saved still holds for now" {
  Fs.files["town.txt"] = copy "a shopping list".bytes
  screen = screen_after("h ")
  expect screen.contains("[x] Her bus is late") and screen.contains("wasn't saved")
  expect Fs.files["town.txt"] == "a shopping list"
}

test "a choice that couldn't be saved goes with the next save" {
  var player = Player()
  _ = player.press("h")
  room = replace(edit Fs.free_bytes, 0)
  player.toggle(:canceled_bus)
  Fs.free_bytes = room
  player.toggle(:full_bus)
  expect Fs.files["town.txt"] == maple_bay_allowing([:canceled_bus, :full_bus])
}

test "a file that isn't UTF-8 is never written over" {
  var player = in_editor(short_town)
  latin_1 = concat(["town: Mal", [0xe9]])
  Fs.files["town.txt"] = latin_1
  expect player.press("{ctrl_s}{ctrl_s}").contains("It wasn't saved")
  _ = player.press(escape)
  expect player.press(" ").contains("wasn't saved")
  expect player.press("e").contains("The town can't be read")
  expect Fs.files["town.txt"] == latin_1
}

test "a file from Notepad is saved with no false warning, and loses no line" {
  lines = "# Jo's notes\n{short_town}\n"
  file = "\u{feff}{lines}".replace("\n", "\r\n")
  var player = in_editor(file)
  expect player.press(ctrl_s).contains("Saved.") and Fs.files["town.txt"] == lines

  player = in_editor(file)
  _ = player.press(escape)
  _ = player.press(" ")
  expect Fs.files["town.txt"] == "{lines}surprises: late\n".replace("\n", "\r\n")
}

test "a new first line can be saved in a file from Notepad" {
  line = each("change minutes: 3", "# A note", "")
  var player = in_editor("\u{feff}{ely_with_backup_bus().text()}")
  expect player.press("{line}\r{ctrl_s}").contains("Saved.")
  expect town_from(io.read_text("town.txt")) == town_from("{line}\n{ely_with_backup_bus().text()}")
}

// A whole town in nine lines, with no settings.
const short_town = """
  street Fore Hill: A1 Z1
  stop Bridge: A1 south
  stop Church: Z1 south
  place Home: B1 south
  place Work: Y1 south
  bus 9: 8:05
  +0 Bridge
  +6 Church
  trip Home to Work: 8:00
  """

test "a helper types in a town, and the learner practices in it" {
  var player = in_editor("")
  screen = player.press(short_town.replace("\n", "\r"))
  expect screen.contains("has 2 stops, 1 bus route and 1 trip.") and screen.contains("(not saved)")
  expect player.press(ctrl_s).contains("Saved.") and Fs.files["town.txt"] == short_town
  _ = player.press(escape)
  _ = player.press(escape)
  expect player.press("\r{left}wa g{left}").contains("You made it to Work!")
}

test "a town with a problem isn't saved, and Ctrl-G finds the line" {
  var player = in_editor(short_town)
  screen = player.press("{page_down}x{page_up}{ctrl_s}")
  expect screen.contains("It wasn't saved") and screen.contains("Line 9: Begin the line with")
  expect Fs.files["town.txt"] == short_town
  expect player.press("{ctrl_g}{delete}").contains("has 2 stops")
}

test "the editor won't save a setting that's given twice" {
  (typed, advice) = each(
    ("helper: Sam, 555-0142", `"helper" is on both line 2 and line 3.`),
    ("surprises: none", `"surprises" is on both line 3 and line 5.`),
  )
  var player = in_editor(ely_with_backup_bus().text())
  screen = player.press("{down}{down}{typed}\r{ctrl_s}")
  expect screen.contains("It wasn't saved") and screen.contains(advice)
  expect Fs.files["town.txt"] == ely_with_backup_bus().text()
}

test "Ctrl-Z undoes typing" {
  var player = in_editor(short_town)
  before = player.press("")
  expect player.press("xyz") != before and player.press(ctrl_z) == before
}

test "a surprise that was turned off stays off after the file is mended in the editor" {
  var player = Player("surprises: late")
  Fs.files["town.txt"] = copy "oops\nsurprises: late\n".bytes
  expect player.press("h ").contains("That holds until you quit")
  expect player.press("e#{ctrl_s}").contains("Saved.")
  expect player.press(escape).contains("[ ] Her bus is late")
  expect Fs.files["town.txt"] == "#oops\nsurprises: none\n"
}

type HelperStep = press_box(Surprise) | type_surprises(Surprise?) | type_note | throw_away_edit

const new_last_line = "{page_down}{end_key}\r"

test "the surprises are those that the helper last chose, whichever saves fail" (
  at_start: List<Surprise>,
  steps: [(HelperStep, Bool); 6],
) {
  set_time_limit(120s)
  var wanted = Set.of(at_start), player = in_editor(surprises_line(wanted.keys()))
  _ = player.press(escape)
  room = Fs.free_bytes
  for (step, is_disk_full) in steps {
    Fs.free_bytes = if is_disk_full { 0 } else { room }
    var is_saved = false
    match step {
      :press_box(surprise) => {
        player.toggle(surprise)
        if wanted.has(surprise) { _ = wanted.swap_remove(surprise) } else { wanted.add(surprise) }
        is_saved = not player.press("").contains("wasn't saved")
      }
      :type_surprises(typed) => {
        allowed = Surprise.all.filter(surprise => surprise == typed)
        is_saved = player.edit_town("{ctrl_k}{surprises_line(allowed)}{ctrl_s}")
        expect is_saved or is_disk_full
        if is_saved { wanted = Set.of(allowed) }
      }
      :type_note => is_saved = player.edit_town("{new_last_line}# A note{ctrl_s}")
      :throw_away_edit => _ = player.edit_town("{ctrl_k}surprises: late")
    }

    expect Set.of(player.app.town.surprises) == wanted
    if is_saved {
      expect Set.of(town_from(io.read_text("town.txt")).surprises) == wanted
    }
  }
}

fn with_file_moved_away(file: Str) -> Player {
  var player = in_editor(file)
  _ = player.press(escape)
  _ = Fs.files.swap_remove("town.txt")
  player
}

test "if the file has been moved away, a box saves the town that's running" {
  var player = with_file_moved_away(ely_with_backup_bus().text())
  expect player.press(" ").contains("[x] Her bus is late")
  expect Fs.files["town.txt"]
    == ely_with_backup_bus().text().replace("surprises: none", "surprises: late") + "\n"
  expect player.press(escape).contains("8:00  Home to Work")
}

test "if the file has been moved away, the editor opens on the town that's running, and saves it" {
  var player = with_file_moved_away(ely_with_backup_bus().text())
  expect player.press("e").contains("town: Ely")
  expect player.press(ctrl_s).contains("Saved.")
    and Fs.files["town.txt"] == ely_with_backup_bus().text()
}

type FileStep = move_away | write_another_town | press_box | save_a_note | only_look

// The lines of a town, but for the one that a box changes.
fn without_surprises(text: Str) -> List<Text> {
  text.lines().filter(line => not line.starts_with("surprises:")).map(line => "{line}")
}

test "a save starts from the file, or else from the town that's running, whichever saves fail" (
  steps: [(FileStep, Bool); 8],
) {
  set_time_limit(120s)
  first = "town: Ely\n"
  var player = in_editor(first), running = without_surprises(first)
  var file: List<Text>? = running
  _ = player.press(escape)
  room = Fs.free_bytes
  for index, (step, is_disk_full) in steps {
    Fs.free_bytes = if is_disk_full { 0 } else { room }
    start = copy file else running
    var saved: List<Text>? = none
    match step {
      :move_away => {
        _ = Fs.files.swap_remove("town.txt")
        file = none
      }
      :write_another_town => {
        Fs.files["town.txt"] = copy "town: Number {index}\n".bytes
        file = without_surprises("town: Number {index}")
      }
      :press_box => if not player.press(" ").contains("wasn't saved") { saved = start }
      :save_a_note => if player.edit_town("# Note {index}\r{ctrl_s}") {
        saved = ["# Note {index}"] + start
      }
      :only_look => {
        screen = player.press("e")
        expect start.all(line => screen.contains(line))
        player.leave_editor()
      }
    }

    if step is :press_box | :save_a_note { expect saved is not none or is_disk_full }
    if saved is some(lines) { (file, running) = (lines, lines) }
    expect Fs.files.get("town.txt").map(bytes => without_surprises(bytes.utf8_lossy())) == file
    expect running.has("town: {player.app.town.name}")
  }
}

test "the helper is told of a trip that can't be made" {
  var player = in_editor(short_town)
  expect player.press("trip Work to Home: 9:00\r{ctrl_s}").contains("Work to Home.")
}

test "the helper is told of a trip with no way in time, and the list shows it until it's mended" {
  var player = in_editor(ely_with_harder_way("8:37 by 9:00").text())
  expect player.press(ctrl_s).contains("Home to Work.")
  player.leave_editor()
  player.toggle(:late_bus)
  expect player.press(escape).contains("no way in time")

  // The trip's own line stays the same.
  extra_bus = "bus 9: 8:42\n+0 Bridge, south\n+10 Church, south\n"
  _ = player.press("h")
  if each(true, false) {
    expect player.edit_town("{extra_bus.replace("\n", "\r")}{ctrl_s}")
  } else {
    Fs.files["town.txt"].extend(extra_bus)
    player.toggle(:late_bus)
  }

  expect not player.press(escape).contains("no way in time")
  expect player.press("\r").contains("Time 8:37")
}

test "changes are thrown away only after a yes" {
  var player = in_editor(short_town)
  expect player.press("#{each(escape, ctrl_c)}").contains("Throw away your changes?")
  expect player.press(each("n", "\r", escape)).contains("#street Fore Hill")
  _ = player.press(escape)
  expect player.press("y").contains("Which surprises") and Fs.files["town.txt"] == short_town
}

test "Alt-Backspace doesn't throw away what's been typed" {
  var player = Player()
  _ = player.press("he\r{up}bus 9: 7:00 to 21:00 evry")
  _ = player.press(alt(backspace))
  screen = player.press("every 20")
  expect screen.contains("Editing") and screen.contains("bus 9: 7:00 to 21:00 every 20")
  expect Fs.files.is_empty()
}

test "Alt-B and Alt-Y ask nothing, lose nothing and don't leave the editor or its map" {
  var player = in_editor(short_town)
  _ = player.press("{each("", "# A note\r")}{each("", "\t")}")
  before = (player.editor_page(), player.typed_text())
  _ = player.press(alt(each("b", "y")))
  expect (player.editor_page(), player.typed_text()) == before
}

test "at the question about unsaved changes, any key but Y goes back to editing, and types nothing" {
  var player = in_editor(short_town)
  expect player.press("#{escape}").contains("Throw away your changes?")
  screen = player.press("every")
  expect screen.contains("#verystreet Fore Hill") and not screen.contains("Throw away")
}

test "outside the editor, Esc and a quick second key are two keys" {
  expect screen_after("h{escape}\r").contains("Going to Swimming Pool")
  expect screen_after("\rp{escape}{down}").contains("Time 8:55")
}

type EditorPage = text | map | question | closed

fn Player.editor_page(self) -> EditorPage {
  :editing(draft) = @app.screen else return :closed
  match draft.page {
    :text => :text
    :map(_, _) => :map
    :discard_question => :question
  }
}

fn Player.typed_text(self) -> Text? {
  if @app.screen is :editing(draft) { draft.editor.text() } else { none }
}

const keys_to_edit_with: List<Text> = [
  ctrl_c,
  "y",
  "Y",
  "#",
  " ",
  "\r",
  "\t",
  backspace,
  down,
  page_down,
  ctrl_s,
  ctrl_z,
  ctrl_y,
]

// Some terminals give Alt a code of its own. These are Esc, Y, Tab and Page Down.
const coded_alt_keys: List<Text> = ["\x1b[27;3u", "\x1b[121;3u", "\x1b[9;3u", "\x1b[6;3~"]

type EditorKey = esc | alone(u8) | with_alt(u8) | with_coded_alt(u8)

fn EditorKey.sent(self) -> Text {
  match self {
    :esc => escape
    :alone(index) => keys_to_edit_with[index % keys_to_edit_with.size]
    :with_alt(index) => alt(keys_to_edit_with[index % keys_to_edit_with.size])
    :with_coded_alt(index) => coded_alt_keys[index % coded_alt_keys.size]
  }
}

test "whatever is pressed, unsaved text is dropped only by asking to leave and then Y" (
  keys: [EditorKey; 12],
  starts_on_map: Bool,
) {
  set_time_limit(120s)
  var player = in_editor(short_town)
  _ = player.press("# A note\r{if starts_on_map { "\t" } else { "" }}")
  for key in keys {
    (page, file, screen) = (player.editor_page(), io.read_text("town.txt"), player.press(""))
    text = player.typed_text() else return
    sent = key.sent()
    after = player.press(sent)
    if page is :question {
      is_yes = sent == "y" or sent == "Y"
      expect player.editor_page() == if is_yes { :closed } else { :text }
      expect is_yes or player.typed_text() == text
    } else if page is :text and (sent == escape or sent == ctrl_c) {
      expect player.editor_page() == if text == file { :closed } else { :question }
    } else if key is :alone(_) | :esc {
      expect player.editor_page() is :text | :map
    } else if page is :text and sent == alt(backspace) {
      expect player.editor_page() is :text
    } else {
      expect after == screen
    }

    expect io.read_text("town.txt") == file or (page is :text and sent == ctrl_s)
  }
}

// What the editor shows after each key, and the lines of the file that it leaves.
fn editing_session(file: Str, keys: [Str]) -> (List<Text>, List<Text>) {
  var player = in_editor(file)
  shown = keys.map(key => player.press(key))
  (shown, io.read_text("town.txt").replace("\u{feff}", "").lines().map(line => "{line}"))
}

test "whatever is done at its start, a file from Notepad edits and saves just like a plain one" {
  set_time_limit(120s)
  file = each("\u{feff}{short_town}", "\u{feff}\u{feff}{short_town.replace("\n", "\r\n")}")
  edits: List<Str> = ["\r", "#", " ", right, backspace, delete, ctrl_k]
  keys = [each(edits), each(edits), escape, "n", ctrl_s]
  expect editing_session(file, keys) == editing_session(short_town, keys)
}

test "another program's change is replaced only after a warning" {
  var player = in_editor(short_town)
  Fs.files["town.txt"] = copy "town: Theirs".bytes
  expect player.press("town: Mine\r{ctrl_s}").contains("Something else has changed the file")
  expect Fs.files["town.txt"] == "town: Theirs"
  expect player.press(ctrl_s).contains("Saved.") and Fs.files["town.txt"].starts_with("town: Mine")
}

test "a save that fails keeps the draft" {
  var player = in_editor(short_town)
  Fs.free_bytes = 0
  screen = player.press("town: Mine\r{ctrl_s}")
  expect screen.contains("It wasn't saved") and screen.contains("(not saved)")
  expect Fs.files["town.txt"] == short_town
}

test "Tab shows the draft's map, at the square that's being edited" {
  var player = in_editor(short_town)
  expect player.press("stop Pond: M1\t").contains("To see the map, mend this")
  screen = player.press("\r{up}\t")
  expect screen.contains("Around M1") and screen.contains("Pond")
  expect screen.lines()[1].words().list().join("") == "IJKLMNOPQ"
  expect player.press("{up}{right}").contains("Around N1")
  expect player.press(ctrl_c).contains("stop Pond: M1") and not player.session.has_quit()
}

const some_keys: List<Text> = [
  up,
  down,
  down,
  right,
  right,
  left,
  " ",
  "w",
  "a",
  "b",
  "c",
  "r",
  "g",
  "h",
  "p",
  "q",
  "e",
  "s",
  "t",
  "y",
  "\r",
  "\t",
  escape,
  ctrl_s,
]

test "any keys can be pressed on a screen of any size" (keys: List<u8>, size: (u8, u8), seed: u8) {
  set_time_limit(120s)
  var player = Player(maple_bay_allowing(Surprise.all), seed)
  _ = player.press(["", to_bakery, "{to_bakery}wa", "he"][seed % 4])
  player.session.resize((size.0, size.1))
  for key in keys.first_items(40) {
    expect player.press(some_keys[key % some_keys.size]).lines().size <= size.1
  }

  // Nothing that's saved can keep the program from starting again.
  expect town_file.parse(storage.read_town_text("town.txt", town_file.invented)) succeeds
}

test "random play on a trip's screen never turns the clock back" (keys: List<u8>, seed: u8) {
  set_time_limit(120s)
  var player = Player(maple_bay_allowing(Surprise.all), seed), clock = 0
  _ = player.press(to_bakery)
  for key in keys.first_items(40) {
    // The first fourteen keys are those that don't leave the trip.
    _ = player.press(some_keys[key % 14])
    :practicing(practice) = player.app.screen else panic("she left the trip")
    expect practice.trip.clock >= clock
    clock = practice.trip.clock
  }
}
