import system { FakeDisk }
import ./keys { alt, backspace, ctrl_c, ctrl_s, ctrl_y, ctrl_z, down, escape, page_down, up }
import ./player { Player, in_editor }
import ./samples { short_town }

with Fs, Disk, FileInfo, FileControl = FakeDisk.new()

type EditorPage = text | map | question | closed

fn Player.editor_page(self) -> EditorPage {
  :editing(draft) = @app.screen else return :closed
  match draft.page {
    :text => :text
    :map(_, _) => :map
    :discard_question => :question
  }
}

fn Player.typed_text(self) -> Text? {
  if @app.screen is :editing(draft) { draft.editor.text() } else { none }
}

test "Ctrl-Z undoes typing" {
  var player = in_editor(short_town)
  before = player.press("")
  expect player.press("xyz") != before and player.press(ctrl_z) == before
}

test "changes are thrown away only after a yes" {
  var player = in_editor(short_town)
  expect player.press("#{each(escape, ctrl_c)}").contains("Throw away your changes?")
  expect player.press(each("n", "\r", escape)).contains("#street Fore Hill")
  _ = player.press(escape)
  expect player.press("y").contains("Which surprises") and Fs.files["town.txt"] == short_town
}

test "Alt-Backspace doesn't throw away what's been typed" {
  var player = Player()
  _ = player.press("he\r{up}bus 9: 7:00 to 21:00 evry")
  _ = player.press(alt(backspace))
  screen = player.press("every 20")
  expect screen.contains("Editing") and screen.contains("bus 9: 7:00 to 21:00 every 20")
  expect Fs.files.is_empty()
}

test "Alt-B and Alt-Y ask nothing, lose nothing and don't leave the editor or its map" {
  var player = in_editor(short_town)
  _ = player.press("{each("", "# A note\r")}{each("", "\t")}")
  before = (player.editor_page(), player.typed_text())
  _ = player.press(alt(each("b", "y")))
  expect (player.editor_page(), player.typed_text()) == before
}

test "at the question about unsaved changes, any key but Y goes back to editing, and types nothing" {
  var player = in_editor(short_town)
  expect player.press("#{escape}").contains("Throw away your changes?")
  screen = player.press("every")
  expect screen.contains("#verystreet Fore Hill") and not screen.contains("Throw away")
}

const keys_to_edit_with: List<Text> = [
  ctrl_c,
  "y",
  "Y",
  "#",
  " ",
  "\r",
  "\t",
  backspace,
  down,
  page_down,
  ctrl_s,
  ctrl_z,
  ctrl_y,
]

// Some terminals give Alt a code of its own. These are Esc, Y, Tab and Page Down.
const coded_alt_keys: List<Text> = ["\x1b[27;3u", "\x1b[121;3u", "\x1b[9;3u", "\x1b[6;3~"]

type EditorKey = esc | alone(u8) | with_alt(u8) | with_coded_alt(u8)

fn EditorKey.sent(self) -> Text {
  match self {
    :esc => escape
    :alone(index) => keys_to_edit_with[index % keys_to_edit_with.size]
    :with_alt(index) => alt(keys_to_edit_with[index % keys_to_edit_with.size])
    :with_coded_alt(index) => coded_alt_keys[index % coded_alt_keys.size]
  }
}

test "whatever is pressed, unsaved text is dropped only by asking to leave and then Y" (
  keys: [EditorKey; 12],
  starts_on_map: Bool,
) {
  set_time_limit(120s)
  var player = in_editor(short_town)
  _ = player.press("# A note\r{if starts_on_map { "\t" } else { "" }}")
  for key in keys {
    (page, file, screen) = (player.editor_page(), io.read_text("town.txt"), player.press(""))
    text = player.typed_text() else return
    sent = key.sent()
    after = player.press(sent)
    if page is :question {
      is_yes = sent == "y" or sent == "Y"
      expect player.editor_page() == if is_yes { :closed } else { :text }
      expect is_yes or player.typed_text() == text
    } else if page is :text and (sent == escape or sent == ctrl_c) {
      expect player.editor_page() == if text == file { :closed } else { :question }
    } else if key is :alone(_) | :esc {
      expect player.editor_page() is :text | :map
    } else if page is :text and sent == alt(backspace) {
      expect player.editor_page() is :text
    } else {
      expect after == screen
    }

    expect io.read_text("town.txt") == file or (page is :text and sent == ctrl_s)
  }
}
