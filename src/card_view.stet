// The screen at the end of a trip, with its pocket cards.
import extra/term_ui as ui
import ./app { App }
import ./card { Card }
import ./palette
import ./storage
import ./widgets { is_letter_pressed }

pub fn show(edit app: App, cards: [Card], news: [Text]) {
  card = cards[app.selected_card]
  next = (app.selected_card + 1) % cards.size
  has_choice = cards.size > 1

  // Each card has its own list, so that it's shown from its top.
  list = "card {app.selected_card}"
  widgets.title_bar("You made it to {card.outing.to.name}!", app.town.name)
  for line in news {
    ui.column(padding: (1, 0), () => ui.text(line, palette.strong))
  }

  ui.row(height: :fill, gap: 2, padding: (1, 1), () => {
    lines = card.lines()
    ui.scroll_list(list, lines.size, width: :fixed(44), index => ui.label(lines[index]))
    ui.column(width: :fill, gap: 1, () => {
      ui.text("★ Well done! ★", palette.goal)
      if has_choice { ui.text("Showing: {way_of(card)}", palette.strong) }
      if has_choice and not card.is_usual_way {
        ui.text("This card shows how you got here today.")
      } else {
        ui.text("This is your pocket card. Save it, print it and take it with you.")
      }

      if has_choice or not card.is_usual_way { ui.text("You found another way today.") }
      if ui.visible_items(list).1 < lines.size { ui.text("Press Down to see the rest of it.") }
      ui.text(app.notice, palette.notice)
    })
  })

  var keys: List<(Str, Str)> = [
    ("S", "save the card"),
    ("T", "try again"),
    ("Enter", "choose a trip"),
  ]
  if has_choice { keys.insert(0, ("Tab", way_of(cards[next]))) }
  widgets.keys(keys)
  if has_choice and ui.is_pressed(:tab) {
    app.selected_card = next
    app.notice = ""
  }

  if is_letter_pressed('s') { app.notice = save(card) }
  if is_letter_pressed('t') { app.start_trip() }
  if ui.is_pressed(:enter) or is_letter_pressed('q') { app.go_to(:trips) }
}

fn way_of(card: Card) -> Str {
  if card.is_usual_way { "the usual way" } else { "today's way" }
}

// Returns what to tell her.
fn save(card: Card) -> Text {
  name = storage.save_card(card) catch e { return "The card wasn't saved: {e}" }
  "Saved as {name}"
}
