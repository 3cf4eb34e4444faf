// The list of trips, and the way to each of the other screens.
import extra/term_ui as ui
import ./app { App }
import ./card_view
import ./editor_view
import ./helper_view
import ./minutes
import ./palette
import ./town { Outing }
import ./trip { Trip }
import ./trip_view
import ./widgets { is_letter_pressed }

// This runs again after every key, so the state may change only inside a handler.
pub fn show(edit app: App) {
  // However often the screen is drawn, her trip and its clock stay as they are until a key is
  // pressed.
  claim if old app.screen is :practicing(before) {
    ui.is_pressed returned true
      or (app.screen is :practicing(after) and identical(after.trip, before.trip))
  }

  match edit app.screen {
    :trips => trip_list(edit app)
    :helper => helper_view.show(edit app)
    :editing(draft) => {
      // The editor changes the app too, so it works on a copy of the app's draft.
      var edited = draft
      is_done = editor_view.show(edit app, edit edited)
      if is_done { app.go_to(:helper) } else { app.screen = :editing(edited) }
    }
    :practicing(practice) => {
      cards = practice.cards()
      if not cards.is_empty() {
        return card_view.show(edit app, cards, practice.arrival_news())
      }

      trip_view.show(edit practice)
      trip_dialogs(edit app, practice.trip, practice.arrival_to_report())
    }
  }
}

fn trip_dialogs(edit app: App, trip: Trip, arrival_to_report: Int?) {
  if is_letter_pressed('p') {
    app.dialog = if arrival_to_report is some(arrival) { :phone_ahead(arrival) } else { :phone }
  }

  if is_letter_pressed('q') { app.dialog = :leave }
  helper = app.town.helper
  dialog = app.dialog else return
  match dialog {
    :phone => ui.dialog("phone", "Call {helper.name}", width: :fixed(64), gap: 1, () => {
      if not helper.phone.is_empty() { ui.text("The number is {helper.phone}.", palette.strong) }
      ui.text("Stay where you are, and say:")
      ui.text(trip_view.call_script(trip), palette.strong)
      widgets.keys([("Enter", "wait for {helper.name}"[..]), ("Esc", "keep going")])
      if ui.is_pressed(:escape) { app.dialog = none }
      if ui.is_pressed(:enter) {
        app.go_to(:trips, "You called {helper.name} and said where you were. Well done.")
      }
    })

    :phone_ahead(arrival) => ui.dialog(
      "late",
      "Call {helper.name}",
      width: :fixed(64),
      gap: 1,
      () => {
        if not helper.phone.is_empty() { ui.text("The number is {helper.phone}.", palette.strong) }
        ui.text("Say:")
        ui.text(trip_view.late_script(trip, arrival), palette.strong)
        widgets.keys([("Enter", "call, and keep going"), ("Esc", "don't call")])
        if ui.is_pressed(:escape) { app.dialog = none }
        if ui.is_pressed(:enter) {
          app.dialog = none
          if edit app.screen is :practicing(practice) { practice.phone_ahead() }
        }
      },
    )

    :leave => ui.dialog("leave", "Leave this trip?", () => {
      widgets.keys([("Enter", "leave"), ("Esc", "keep going")])
      if ui.is_pressed(:escape) { app.dialog = none }
      if ui.is_pressed(:enter) { app.go_to(:trips) }
    })
  }
}

fn trip_list(edit app: App) {
  widgets.title_bar("Practice Taking the Bus", app.town.name)
  ui.column(height: :fill, gap: 1, padding: (2, 1), () => {
    ui.label("Which trip would you like to practice?", style: palette.strong)
    if not app.notice.is_empty() { ui.text(app.notice, palette.goal) }
    outings = app.town.outings
    if outings.is_empty() { ui.text("There are no trips yet. Your helper can add one.") }
    app.selected_trip = ui.list("trips", outings.size, app.selected_trip, index => {
      trip_row(outings[index], app.sets_out(outings[index])?.leaves, index == app.selected_trip)
    })
  })

  widgets.keys([("↑ ↓", "choose"), ("Enter", "start"), ("H", "helper's page"), ("Q", "quit")])
  if ui.is_pressed(:enter) { app.start_trip() }
  if is_letter_pressed('h') { app.go_to(:helper) }
  if is_letter_pressed('q') { ui.quit() }
}

fn trip_row(outing: Outing, sets_out: Int?, is_selected: Bool) {
  marker = if is_selected { "▶" } else { " " }
  time = ((sets_out else outing.leaves).map(leaves => minutes.clock(leaves)) else "").pad_start(5)
  var note = if outing.due is some(due) { ", by {minutes.clock(due)}" } else { "" }
  if sets_out is none { note.add(" (no way in time)") }
  ui.row(() => {
    ui.label("{marker} {time}  {outing.title()}", width: :fit)
    ui.label(note, width: :fixed(note.size))  // A long title is cut short, and not this.
  })
}
