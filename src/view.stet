// The list of trips, and the way to each of the other screens.
import extra/term_ui as ui
import ./app { App }
import ./minutes
import ./palette
import ./trip_view
import ./widgets { is_letter_pressed }

// This runs again after every key, so the state may change only inside a handler.
pub fn show(edit app: App) {
  match edit app.screen {
    :trips => trip_list(edit app)
    :practicing(practice) => {
      trip_view.show(edit practice)
      if is_letter_pressed('q') { app.screen = :trips }
    }
  }
}

fn trip_list(edit app: App) {
  widgets.title_bar("Practice Taking the Bus", app.town.name)
  ui.column(height: :fill, gap: 1, padding: (2, 1), () => {
    ui.label("Which trip would you like to practice?", style: palette.strong)
    outings = app.town.outings
    app.selected_trip = ui.list("trips", outings.size, app.selected_trip, index => {
      marker = if index == app.selected_trip { "▶" } else { " " }
      time = minutes.clock(outings[index].leaves).pad_start(5)
      ui.label("{marker} {time}  {outings[index].title()}")
    })
  })

  widgets.keys([("↑ ↓", "choose"), ("Enter", "start"), ("Q", "quit")])
  if ui.is_pressed(:enter) { app.start_trip() }
  if is_letter_pressed('q') { ui.quit() }
}
