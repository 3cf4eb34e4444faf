// The list of trips.
import extra/term_ui as ui
import ./app { App }
import ./minutes
import ./palette
import ./town { TripLine }
import ./widgets { is_letter_pressed }

pub fn show(edit app: App) {
  widgets.title_bar("Practice Taking the Bus", app.town.name)
  ui.column(height: :fill, gap: 1, padding: (2, 1), () => {
    ui.label("Which trip would you like to practice?", style: palette.strong)
    if not app.notice.is_empty() { ui.text(app.notice, palette.goal) }
    lines = app.town.trip_lines
    if lines.is_empty() { ui.text("There are no trips yet. Your helper can add one.") }
    app.selected_trip = ui.list("trips", lines.size, app.selected_trip, index => {
      trip_row(lines[index], app.outings[index]?.leaves(), index == app.selected_trip)
    })
  })

  widgets.keys([("↑ ↓", "choose"), ("Enter", "start"), ("H", "helper's page"), ("Q", "quit")])
  if ui.is_pressed(:enter) { app.start_trip() }
  if is_letter_pressed('h') { app.go_to(:helper) }
  if is_letter_pressed('q') { ui.quit() }
}

fn trip_row(line: TripLine, sets_out: Int?, is_selected: Bool) {
  marker = if is_selected { "▶" } else { " " }
  start = sets_out else line.times.given_start()
  time = (start.map(leaves => minutes.clock(leaves)) else "").pad_start(5)
  var note = if line.times.due_time() is some(due) { ", by {minutes.clock(due)}" } else { "" }
  if sets_out is none { note.add(" (no way in time)") }
  ui.row(() => {
    ui.label("{marker} {time}  {line.title()}", width: :fit)
    ui.label(note, width: :fixed(note.size))  // A long title is cut short, and not this.
  })
}
