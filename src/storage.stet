// The program's files.
import io
import ./card { Card }

// Saves a card under the first name that's free, and returns that name.
pub fn save_card(card: Card) -> Text fails io.Error {
  text = card.lines().join("\n") + "\n"
  io.make_folders("pocket-cards")
  var number = 0
  loop {
    number += 1
    io.save_new("pocket-cards/card-{number}.txt", text) catch io.Error { reason: :exists, .. } {
      continue
    }

    return "pocket-cards/card-{number}.txt"
  }
}
