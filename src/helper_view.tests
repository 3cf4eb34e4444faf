import system { FakeDisk }
import ./ely { Ely, ely_with_backup_bus }
import ./keys { ctrl_k, ctrl_s, down, end_key, escape, page_down }
import ./player { Player, in_editor, screen_after, to_bakery }
import ./samples { maple_bay_allowing, surprises_line, town_from }

with Fs, Disk, FileInfo, FileControl = FakeDisk.new()

test "a helper's choice of surprises is saved, and used on the next trip" {
  var player = Player()
  expect player.press("h{down} ").contains("[x] Her bus doesn't come")
  expect Fs.files["town.txt"].contains("surprises: canceled\n")
  expect player.press(escape).contains("Which trip")
  expect player.press(to_bakery).contains("Surprise! The 12 to Hospital at 9:03 is canceled")
  expect not player.press("q\rh ").contains("[x]")
  expect Fs.files["town.txt"] == town_file.invented
}

test "choosing a surprise keeps what another program wrote" {
  var player = Player()
  Fs.files["town.txt"] = copy "town: Ely\n".bytes
  expect player.press("h ").contains("Ely")
  expect Fs.files["town.txt"] == "town: Ely\nsurprises: late\n"
}

test "choosing a surprise keeps the surprises that another program chose" {
  var player = Player("surprises: late")
  Fs.files["town.txt"] = copy "surprises: closed\n".bytes
  screen = player.press("h{down} ")
  expect Fs.files["town.txt"] == "surprises: closed, canceled\n"
  expect screen.contains("[ ] Her bus is late") and screen.contains("[x] Her stop is closed")
}

test "a box changes its own surprise, and nothing else that another program wrote" (
  at_start: List<Surprise>,
  theirs: List<Surprise>,
  chosen: Surprise,
) {
  var player = Player(surprises_line(at_start))
  _ = player.press("h")
  Fs.files["town.txt"] = copy "# Theirs\n{surprises_line(theirs)}\ntown: Ely\n".bytes
  player.toggle(chosen)

  text = io.read_text("town.txt")
  ["# Theirs", _, "town: Ely"] = text.lines() else panic("another line has changed")
  saved = town_from(text).surprises
  for surprise in Surprise.all {
    is_wanted = if surprise == chosen { not at_start.has(chosen) } else { theirs.has(surprise) }
    expect saved.has(surprise) == is_wanted and player.app.town.surprises.has(surprise) == is_wanted
  }
}

test "a choice that can't be saved still holds for now" {
  Fs.files["town.txt"] = copy "a shopping list".bytes
  screen = screen_after("h ")
  expect screen.contains("[x] Her bus is late") and screen.contains("wasn't saved")
  expect Fs.files["town.txt"] == "a shopping list"
}

test "a choice that couldn't be saved goes with the next save" {
  var player = Player()
  _ = player.press("h")
  room = replace(edit Fs.free_bytes, 0)
  player.toggle(:canceled_bus)
  Fs.free_bytes = room
  player.toggle(:full_bus)
  expect Fs.files["town.txt"] == maple_bay_allowing([:canceled_bus, :full_bus])
}

test "a surprise that was turned off stays off after the file is mended in the editor" {
  var player = Player("surprises: late")
  Fs.files["town.txt"] = copy "oops\nsurprises: late\n".bytes
  expect player.press("h ").contains("That holds until you quit")
  expect player.press("e#{ctrl_s}").contains("Saved.")
  expect player.press(escape).contains("[ ] Her bus is late")
  expect Fs.files["town.txt"] == "#oops\nsurprises: none\n"
}

type HelperStep = press_box(Surprise) | type_surprises(Surprise?) | type_note | throw_away_edit

const new_last_line = "{page_down}{end_key}\r"

test "the surprises are those that the helper last chose, whichever saves fail" (
  at_start: List<Surprise>,
  steps: [(HelperStep, Bool); 6],
) {
  set_time_limit(120s)
  var wanted = Set.of(at_start), player = in_editor(surprises_line(wanted.keys()))
  _ = player.press(escape)
  room = Fs.free_bytes
  for (step, is_disk_full) in steps {
    Fs.free_bytes = if is_disk_full { 0 } else { room }
    var is_saved = false
    match step {
      :press_box(surprise) => {
        player.toggle(surprise)
        if wanted.has(surprise) { _ = wanted.swap_remove(surprise) } else { wanted.add(surprise) }
        is_saved = not player.press("").contains("wasn't saved")
      }
      :type_surprises(typed) => {
        allowed = Surprise.all.filter(surprise => surprise == typed)
        is_saved = player.edit_town("{ctrl_k}{surprises_line(allowed)}{ctrl_s}")
        expect is_saved or is_disk_full
        if is_saved { wanted = Set.of(allowed) }
      }
      :type_note => is_saved = player.edit_town("{new_last_line}# A note{ctrl_s}")
      :throw_away_edit => _ = player.edit_town("{ctrl_k}surprises: late")
    }

    expect Set.of(player.app.town.surprises) == wanted
    if is_saved {
      expect Set.of(town_from(io.read_text("town.txt")).surprises) == wanted
    }
  }
}

fn with_file_moved_away(file: Str) -> Player {
  var player = in_editor(file)
  _ = player.press(escape)
  _ = Fs.files.swap_remove("town.txt")
  player
}

test "if the file has been moved away, a box saves the town that's running" {
  var player = with_file_moved_away(ely_with_backup_bus().text())
  expect player.press(" ").contains("[x] Her bus is late")
  expect Fs.files["town.txt"]
    == ely_with_backup_bus().text().replace("surprises: none", "surprises: late") + "\n"
  expect player.press(escape).contains("8:00  Home to Work")
}

test "if the file has been moved away, the editor opens on the town that's running, and saves it" {
  var player = with_file_moved_away(ely_with_backup_bus().text())
  expect player.press("e").contains("town: Ely")
  expect player.press(ctrl_s).contains("Saved.")
    and Fs.files["town.txt"] == ely_with_backup_bus().text()
}

type FileStep = move_away | write_another_town | press_box | save_a_note | only_look

// The lines of a town, but for the one that a box changes.
fn without_surprises(text: Str) -> List<Text> {
  text.lines().filter(line => not line.starts_with("surprises:")).map(line => "{line}")
}

test "a save starts from the file, or else from the town that's running, whichever saves fail" (
  steps: [(FileStep, Bool); 8],
) {
  set_time_limit(120s)
  first = "town: Ely\n"
  var player = in_editor(first), running = without_surprises(first)
  var file: List<Text>? = running
  _ = player.press(escape)
  room = Fs.free_bytes
  for index, (step, is_disk_full) in steps {
    Fs.free_bytes = if is_disk_full { 0 } else { room }
    start = copy file else running
    var saved: List<Text>? = none
    match step {
      :move_away => {
        _ = Fs.files.swap_remove("town.txt")
        file = none
      }
      :write_another_town => {
        Fs.files["town.txt"] = copy "town: Number {index}\n".bytes
        file = without_surprises("town: Number {index}")
      }
      :press_box => if not player.press(" ").contains("wasn't saved") { saved = start }
      :save_a_note => if player.edit_town("# Note {index}\r{ctrl_s}") {
        saved = ["# Note {index}"] + start
      }
      :only_look => {
        screen = player.press("e")
        expect start.all(line => screen.contains(line))
        player.leave_editor()
      }
    }

    if step is :press_box | :save_a_note { expect saved is not none or is_disk_full }
    if saved is some(lines) { (file, running) = (lines, lines) }
    expect Fs.files.get("town.txt").map(bytes => without_surprises(bytes.utf8_lossy())) == file
    expect running.has("town: {player.app.town.name}")
  }
}
