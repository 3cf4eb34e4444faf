// The screen at the end of a trip, with its pocket card.
import extra/term_ui as ui
import ./app { App }
import ./card { Card }
import ./palette
import ./storage
import ./widgets { is_letter_pressed }

pub fn show(edit app: App, card: Card) {
  widgets.title_bar("You made it to {card.outing.to.name}!", app.town.name)
  ui.row(height: :fill, gap: 2, padding: (1, 1), () => {
    lines = card.lines()
    ui.scroll_list("card", lines.size, width: :fixed(44), index => ui.label(lines[index]))
    ui.column(width: :fill, gap: 1, () => {
      ui.text("★ Well done! ★", palette.goal)
      ui.text("This is your pocket card. Save it, print it and take it with you.")
      if not card.is_usual_way {
        ui.text("You found another way today. Try again for a card of the usual way.")
      }

      if ui.visible_items("card").1 < lines.size { ui.text("Press Down to see the rest of it.") }
      ui.text(app.notice, palette.notice)
    })
  })

  widgets.keys([("S", "save the card"), ("T", "try again"), ("Enter", "choose a trip")])
  if is_letter_pressed('s') { app.notice = save(card) }
  if is_letter_pressed('t') { app.start_trip() }
  if ui.is_pressed(:enter) or is_letter_pressed('q') { app.go_to(:trips) }
}

// Returns what to tell her.
fn save(card: Card) -> Text {
  name = storage.save_card(card) catch e { return "The card wasn't saved: {e}" }
  "Saved as {name}"
}
