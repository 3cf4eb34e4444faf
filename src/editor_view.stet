// Draws the screen on which a helper types in streets, stops and timetables. Its input takes the
// typing, and editor_keys has the other keys.
import extra/term_ui as ui
import extra/tui { StyledRange }
import ./app { App }
import ./draft { Draft, Review }
import ./map_view
import ./palette
import ./streets { Square }
import ./town { Town }
import ./widgets

pub fn show(edit app: App, edit draft: Draft) {
  if draft.page is :map(town, center) { return map_page(town, center) }
  text_page(edit app, edit draft)
  if draft.page is :discard_question {
    ui.dialog("discard", "Throw away your changes?", () => {
      widgets.keys([("Y", "throw them away"), ("Esc", "keep editing")])
    })
  }
}

fn text_page(edit app: App, edit draft: Draft) {
  unsaved = if draft.has_changes() { " (not saved)" } else { "" }
  widgets.title_bar("Editing {app.path.display()}{unsaved}", "Line {draft.line_number()}")
  ui.with_size((_, rows) => ui.column(height: :fill, padding: (1, 0), () => {
    _ = ui.command_input(
      "town",
      edit draft.editor,
      max_rows: rows,
      validate: (_, _) => :incomplete(""),
      highlight: (before, after) => highlights("{before}{after}", draft.review),
    )
  }))

  if draft.refresh() { app.notice = "" }
  ui.panel("", height: :fixed(5), padding: (1, 0), () => status(app, draft))
  widgets.keys([
    ("Ctrl-S", "save"),
    ("Tab", "map"),
    ("Ctrl-Z", "undo"),
    ("Ctrl-G", "find problem"),
    ("Esc", "back"),
  ])
}

fn map_page(town: Town, center: Square) {
  widgets.title_bar("Map of {town.name}", "Around {center.name()}")
  ui.canvas((edit frame) => map_view.draw_with_grid(edit frame, town, center))
  widgets.keys([("Arrows", "look around"), ("Tab", "back to the text")])
}

// Fades the notes, and marks the line that has a problem.
fn highlights(text: Str, review: Review) -> List<StyledRange> {
  var ranges = List<StyledRange>(), start = 0
  for index, line in text.split('\n').list() {
    end = start + line.size
    if review is :bad(problem) and problem.line_number == index + 1 {
      ranges.push(StyledRange { start, end, style: palette.alert })
    } else if line.trim().starts_with("#") {
      ranges.push(StyledRange { start, end, style: palette.faint })
    }

    start = end + 1
  }

  ranges
}

fn status(app: App, draft: Draft) {
  if not app.notice.is_empty() { ui.text(app.notice, palette.notice) }
  match draft.review {
    :bad(problem) => ui.text("Line {problem.line_number}: {problem.advice}", palette.alert)
    :good(town) => if app.notice.is_empty() {
      stops = town.stops.size.with_noun("stop", "stops")
      routes = town.network.routes.size.with_noun("bus route", "bus routes")
      trips = town.trip_lines.size.with_noun("trip", "trips")
      ui.text("{town.name} has {stops}, {routes} and {trips}.", palette.goal)
    }
  }
}
