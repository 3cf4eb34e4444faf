// What the editor's keys do, on each of its pages.
import io
import extra/term_ui as ui
import extra/tui { Event }
import ./app { App }
import ./draft { Draft }
import ./storage
import ./widgets

const page_lines = 15

// Returns true when the helper has finished.
pub fn handle(edit app: App, edit draft: Draft) -> Bool {
  match draft.page {
    :text => in_text(edit app, edit draft)
    :discard_question => at_question(edit draft)
    :map(_, _) => {
      on_map(edit draft)
      false
    }
  }
}

// Returns true if the helper leaves, with no changes to lose.
fn in_text(edit app: App, edit draft: Draft) -> Bool {
  // The input has its own uses for some of these keys.
  var wants_to_leave = false
  take_keys(edit draft, (edit current, event) => {
    match event {
      // These move or delete by a word.
      :key(:left | :right | :char('b' | 'f') | :backspace, :alt) =>
        _ = current.editor.handle_event(event)
      :key(_, :alt) => {}
      :key(:char('s'), :ctrl) => app.notice = save(edit app, edit current)
      :key(:char('g'), :ctrl) => if current.review is :bad(problem) {
        current.go_to_line(problem.line_number)
      }
      :key(:char('z'), :ctrl) => _ = current.editor.undo()
      :key(:tab, _) => if not current.open_map() { app.notice = "To see the map, mend this:" }
      :key(:page_up, _) => current.go_to_line(current.line_number() - page_lines)
      :key(:page_down, _) => current.go_to_line(current.line_number() + page_lines)
      :key(:escape, _) | :key(:char('c'), :ctrl) => wants_to_leave = true
      :key(:char('r'), :ctrl) => {}  // There's no history to search.
      else => return false
    }

    true
  })

  if wants_to_leave and draft.has_changes() { draft.page = :discard_question }
  wants_to_leave and not draft.has_changes()
}

fn on_map(edit draft: Draft) {
  if widgets.pressed_arrow() is some(direction) { draft.move_map(direction) }

  // Ctrl-C mustn't end the program while there's a draft to lose.
  take_keys(edit draft, (edit current, event) => {
    is_back =
      event is not :key(_, :alt) and event is :key(:tab | :escape, _) | :key(:char('c'), :ctrl)
    if is_back { current.page = :text }
    is_back
  })
}

// Returns true at Y. Any other key goes back to editing, so that a y in later typing can't answer
// the question.
fn at_question(edit draft: Draft) -> Bool {
  var is_confirmed = false
  take_keys(edit draft, (edit current, event) => {
    is_confirmed = event is :key(:char('y' | 'Y'), :plain)
    current.page = :text
    true
  })

  is_confirmed
}

// Like `ui.intercept_keys`, but a key with Alt comes as `:key(key, :alt)`, and goes no further.
//
// A terminal sends Alt as an Esc before the key, and the program reads those as two keys. So an Esc
// is held until the next tick, which comes after all the keys that were read with it.
fn take_keys(edit draft: Draft, handler: fn(edit Draft, Event) -> Bool) {
  ui.intercept_keys(event => {
    follows_escape = replace(edit draft.holds_escape, false)
    match event {
      :key(key, mods) if follows_escape or mods.has_alt => _ = handler(edit draft, :key(key, :alt))
      :key(:escape, _) => draft.holds_escape = true
      else => return handler(edit draft, event)
    }

    true
  })

  if draft.holds_escape and ui.every("escape", 1ms) {
    draft.holds_escape = false
    _ = handler(edit draft, :key(:escape, :plain))
  }
}

// Returns what to tell the helper.
fn save(edit app: App, edit draft: Draft) -> Text {
  _ = draft.refresh()
  :good(town) = draft.review else return "It wasn't saved. Please mend this first:"
  text = draft.editor.text()
  storage.save_town(app.path, app.town_text, draft.saved, text) catch e {
    match e {
      io.Error(error) => return "It wasn't saved: {error}"
      storage.Changed(changed) => {
        draft.saved = changed.text
        return "Something else has changed the file. To replace that, press Ctrl-S again."
      }
    }
  }

  draft.saved = text
  app.use_saved_town(text, town)
  stuck = app.trips_with_no_way()
  if stuck.is_empty() { return "Saved." }
  titles = stuck.map(line => line.title()).join(", ")
  "Saved, but check the times, crossings and longest walk. There's no way to make: {titles}."
}
