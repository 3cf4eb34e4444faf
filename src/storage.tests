import sim
import system { FakeDisk }
import tasks
import ./samples { maple_bay, trip_in }
import ./town { Surprise }

with Fs, Disk, FileInfo, FileControl = FakeDisk.new()

fn card_for(outing: Size) -> Card {
  town = maple_bay().town
  Card { outing: trip_in(town, outing).outing, parts: [], helper: town.helper, is_usual_way: true }
}

test "cards that are saved at once all get their own files" {
  cards = [card_for(0), card_for(1), card_for(2)]
  names = tasks.map(cards, card => save_card(card))
  for index, name in names { expect Fs.files[name].contains(cards[index].outing.title()) }
}

test "of two helpers who save at once, one is told of the other" {
  Fs.files["town.txt"] = copy "town: Old".bytes
  texts: List<Text> = ["town: One", "town: Two"]
  were_saved = tasks.map(texts, text => {
    save_town("town.txt", "", "town: Old", text) catch Changed(_) { return false }
    true
  })

  expect were_saved.count(was_saved => was_saved) == 1
  expect read_town_text("town.txt", "") == texts[if were_saved[0] { 0 } else { 1 }]
}

test "whatever fails, the file has the old town or the new one" {
  io.save("town.txt", "town: Old")
  was_saved = simulate(() => sim.with_crashes(() => {
    save_town("town.txt", "", "town: Old", "town: New") catch _ { return false }
    true
  }))

  Disk.restart(Sim.below(9))
  expect Fs.files["town.txt"] == "town: New"
    or (not was_saved and Fs.files["town.txt"] == "town: Old")
}

test "whatever fails, choosing a surprise keeps the rest of the town" {
  io.save("town.txt", "town: Old\n")
  was_saved = simulate(() => sim.with_crashes(() => {
    _ = save_surprises("town.txt", "", Map.of_pairs([(Surprise.late_bus, true)])) catch _ {
      return false
    }

    true
  }))

  Disk.restart(Sim.below(9))
  expect Fs.files["town.txt"] == "town: Old\nsurprises: late\n"
    or (not was_saved and Fs.files["town.txt"] == "town: Old\n")
}

test "whatever fails, an old card is kept, and a card that's said to be saved is whole" {
  old_name = save_card(card_for(0))
  old_text = Fs.files[old_name]
  card = card_for(1)
  saved: Text? = simulate(() => sim.with_crashes(() => save_card(card) catch _ { none }))
  Disk.restart(Sim.below(9))
  expect Fs.files[old_name] == old_text
  if saved is some(name) { expect Fs.files[name] == card.lines().join("\n") + "\n" }
}
