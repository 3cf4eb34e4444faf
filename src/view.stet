// The way to each of the screens.
import extra/term_ui as ui
import ./app { App }
import ./card_view
import ./editor_keys
import ./editor_view
import ./helper_view
import ./list_view
import ./narration
import ./trip_dialog_view
import ./trip_view

// This runs again after every key, so the state may change only inside a handler.
pub fn show(edit app: App) {
  // However often the screen is drawn, her trip and its clock stay as they are until a key is
  // pressed.
  claim if old app.screen is :practicing(before) {
    ui.is_pressed returned true
      or (app.screen is :practicing(after) and identical(after.trip, before.trip))
  }

  match edit app.screen {
    :trips => list_view.show(edit app)
    :helper => helper_view.show(edit app)
    :editing(draft) => {
      // The editor changes the app too, so it works on a copy of the app's draft.
      var edited = draft
      editor_view.show(edit app, edit edited)
      is_done = editor_keys.handle(edit app, edit edited)
      if is_done { app.go_to(:helper) } else { app.screen = :editing(edited) }
    }
    :practicing(practice) => {
      cards = practice.cards()
      if not cards.is_empty() {
        news = narration.of_arrival(practice.trip, practice.has_phoned_ahead)
        return card_view.show(edit app, cards, news)
      }

      trip_view.show(edit practice)
      trip_dialog_view.show(edit app, practice.trip, practice.arrival_to_report())
    }
  }
}
