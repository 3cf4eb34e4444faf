// The program's files. A town's file that's missing stands for the text `if_missing`.
import io
import ./card { Card }
import ./town { Choices, Town }
import ./town_file

fn text_of(path: Path, contents: [u8]?, if_missing: Str) -> Text {
  bytes = contents else return if_missing
  bytes.utf8() else fail io.error(path, :not_utf8)
}

pub fn read_town_text(path: Path, if_missing: Str) -> Text fails io.Error {
  io.read_text(path) catch io.Error { reason: :missing, .. } { if_missing }
}

// The file holds this, which isn't what was read from it.
pub data Changed { text: Text }

// Replaces the town, but only if the file still holds `expected`.
pub fn save_town(path: Path, if_missing: Str, expected: Str, text: Str) fails io.Error | Changed {
  claim never uses files except [io.update]
  claim before io.update(updated, _, _, _) { updated == path }

  io.update(path, contents => {
    current = text_of(path, contents, if_missing)
    if current != expected { fail Changed { text: current } }
    copy text.bytes
  })
}

// Changes the file as it is now, so that edits from another program are kept. Returns its new
// text and town.
pub fn save_surprises(path: Path, if_missing: Str, choices: Choices) -> (Text, Town)
    fails io.Error | town_file.Problem {
  claim never uses files except [io.update]
  claim before io.update(updated, _, _, _) { updated == path }

  var text = "", town = Town {}
  io.update(path, contents => {
    text = town_file.with_choices(text_of(path, contents, if_missing), choices)
    town = town_file.parse(text)
    copy text.bytes
  })

  (text, town)
}

// Saves a card under the first name that's free, and returns that name.
pub fn save_card(card: Card) -> Text fails io.Error {
  // It has no way to replace or remove a file, and she's told that it's saved only if it is.
  claim never uses files except [io.make_folders, io.save_new]
  claim if succeeds { io.save_new returned _ }

  text = card.lines().join("\n") + "\n"
  io.make_folders("pocket-cards")
  var number = 0
  loop {
    number += 1
    io.save_new("pocket-cards/card-{number}.txt", text) catch io.Error { reason: :exists, .. } {
      continue
    }

    return "pocket-cards/card-{number}.txt"
  }
}
