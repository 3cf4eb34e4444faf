// The screen on which a helper types in streets, stops and timetables.
import io
import extra/term_ui as ui
import extra/tui { Event, StyledRange }
import ./app { App }
import ./day { Day }
import ./draft { Draft, Review }
import ./map_view
import ./palette
import ./planner
import ./storage
import ./streets { Square }
import ./town { Town }
import ./trip { Trip }
import ./widgets

const page_lines = 15

// Returns true when the helper has finished.
pub fn show(edit app: App, edit draft: Draft) -> Bool {
  if draft.page is :map(town, center) {
    map_page(edit draft, copy town, center)
    return false
  }

  unsaved = if draft.has_changes() { " (not saved)" } else { "" }
  widgets.title_bar("Editing {app.path.display()}{unsaved}", "Line {draft.line_number()}")
  ui.with_size((_, rows) => ui.column(height: :fill, padding: (1, 0), () => {
    _ = ui.command_input(
      "town",
      edit draft.editor,
      max_rows: rows,
      validate: (_, _) => :incomplete(""),
      highlight: (before, after) => highlights("{before}{after}", draft.review),
    )
  }))

  if draft.refresh() { app.notice = "" }
  ui.panel("", height: :fixed(5), padding: (1, 0), () => status(app, draft))
  widgets.keys([
    ("Ctrl-S", "save"),
    ("Tab", "map"),
    ("Ctrl-Z", "undo"),
    ("Ctrl-G", "find problem"),
    ("Esc", "back"),
  ])
  if draft.page is :discard_question { return confirm_leaving(edit draft) }

  // The input has its own uses for some of these keys.
  var wants_to_leave = false
  take_keys(edit draft, (edit current, event) => {
    match event {
      // These move or delete by a word.
      :key(:left | :right | :char('b' | 'f') | :backspace, :alt) =>
        _ = current.editor.handle_event(event)
      :key(_, :alt) => {}
      :key(:char('s'), :ctrl) => app.notice = save(edit app, edit current)
      :key(:char('g'), :ctrl) => if current.review is :bad(problem) {
        current.go_to_line(problem.line_number)
      }
      :key(:char('z'), :ctrl) => _ = current.editor.undo()
      :key(:tab, _) => if not current.open_map() { app.notice = "To see the map, mend this:" }
      :key(:page_up, _) => current.go_to_line(current.line_number() - page_lines)
      :key(:page_down, _) => current.go_to_line(current.line_number() + page_lines)
      :key(:escape, _) | :key(:char('c'), :ctrl) => wants_to_leave = true
      :key(:char('r'), :ctrl) => {}  // There's no history to search.
      else => return false
    }

    true
  })

  if wants_to_leave and draft.has_changes() { draft.page = :discard_question }
  wants_to_leave and not draft.has_changes()
}

fn map_page(edit draft: Draft, town: Frozen<Town>, center: Square) {
  widgets.title_bar("Map of {town.name}", "Around {center.name()}")
  ui.canvas((edit frame) => map_view.draw_with_grid(edit frame, town, center))
  widgets.keys([("Arrows", "look around"), ("Tab", "back to the text")])
  if widgets.pressed_arrow() is some(direction) { draft.move_map(direction) }

  // Ctrl-C mustn't end the program while there's a draft to lose.
  take_keys(edit draft, (edit current, event) => {
    is_back =
      event is not :key(_, :alt) and event is :key(:tab | :escape, _) | :key(:char('c'), :ctrl)
    if is_back { current.page = :text }
    is_back
  })
}

// Any key but Y goes back to editing, so that a y in later typing can't answer the question.
fn confirm_leaving(edit draft: Draft) -> Bool {
  ui.dialog("discard", "Throw away your changes?", () => {
    widgets.keys([("Y", "throw them away"), ("Esc", "keep editing")])
  })

  var is_confirmed = false
  take_keys(edit draft, (edit current, event) => {
    is_confirmed = event is :key(:char('y' | 'Y'), :plain)
    current.page = :text
    true
  })

  is_confirmed
}

// Like `ui.intercept_keys`, but a key with Alt comes as `:key(key, :alt)`, and goes no further.
//
// A terminal sends Alt as an Esc before the key, and the program reads those as two keys. So an Esc
// is held until the next tick, which comes after all the keys that were read with it.
fn take_keys(edit draft: Draft, handler: fn(edit Draft, Event) -> Bool) {
  ui.intercept_keys(event => {
    follows_escape = replace(edit draft.holds_escape, false)
    match event {
      :key(key, mods) if follows_escape or mods.has_alt => _ = handler(edit draft, :key(key, :alt))
      :key(:escape, _) => draft.holds_escape = true
      else => return handler(edit draft, event)
    }

    true
  })

  if draft.holds_escape and ui.every("escape", 1ms) {
    draft.holds_escape = false
    _ = handler(edit draft, :key(:escape, :plain))
  }
}

// Fades the notes, and marks the line that has a problem.
fn highlights(text: Str, review: Review) -> List<StyledRange> {
  var ranges = List<StyledRange>(), start = 0
  for index, line in text.split('\n').list() {
    end = start + line.size
    if review is :bad(problem) and problem.line_number == index + 1 {
      ranges.push(StyledRange { start, end, style: palette.alert })
    } else if line.trim().starts_with("#") {
      ranges.push(StyledRange { start, end, style: palette.faint })
    }

    start = end + 1
  }

  ranges
}

fn status(app: App, draft: Draft) {
  if not app.notice.is_empty() { ui.text(app.notice, palette.notice) }
  match draft.review {
    :bad(problem) => ui.text("Line {problem.line_number}: {problem.advice}", palette.alert)
    :good(town) => if app.notice.is_empty() {
      stops = town.stops.size.with_noun("stop", "stops")
      routes = town.network.routes.size.with_noun("bus route", "bus routes")
      trips = town.outings.size.with_noun("trip", "trips")
      ui.text("{town.name} has {stops}, {routes} and {trips}.", palette.goal)
    }
  }
}

// Returns what to tell the helper.
fn save(edit app: App, edit draft: Draft) -> Text {
  _ = draft.refresh()
  :good(town) = draft.review else return "It wasn't saved. Please mend this first:"
  text = draft.editor.text()
  storage.save_town(app.path, app.town_text, draft.saved, text) catch e {
    match e {
      io.Error(error) => return "It wasn't saved: {error}"
      storage.Changed(changed) => {
        draft.saved = changed.text
        return "Something else has changed the file. To replace that, press Ctrl-S again."
      }
    }
  }

  draft.saved = text
  app.use_saved_town(text, town)
  stuck = town.outings.filter(outing => match outing.due {
    some(_) => app.sets_out(outing) is none
    none => planner.search(Trip(Day { town }, outing)) is none
  })

  if stuck.is_empty() { return "Saved." }
  titles = stuck.map(outing => outing.title()).join(", ")
  "Saved, but check the times, crossings and longest walk. There's no way to make: {titles}."
}
