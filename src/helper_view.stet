// The helper's page, for choosing the surprises.
import io
import extra/term_ui as ui
import ./app { App }
import ./draft { Draft }
import ./palette
import ./storage
import ./town { Surprise, Town }
import ./town_file
import ./widgets { is_letter_pressed }

pub fn show(edit app: App) {
  widgets.title_bar("Helper's page", app.town.name)
  ui.column(height: :fill, gap: 1, padding: (2, 1), () => {
    ui.label("Which surprises may happen?", style: palette.strong)
    ui.text("Each trip has one of those that you check, if it fits the trip.")
    count = Surprise.all.size
    app.selected_surprise = ui.list(
      "surprises",
      count,
      app.selected_surprise,
      height: :fixed(count),
      index => {
        surprise = Surprise.all[index]
        marker = if index == app.selected_surprise { "▶" } else { " " }
        box = if app.town.surprises.has(surprise) { "[x]" } else { "[ ]" }
        ui.label("{marker} {box} {surprise.description}")
      },
    )

    ui.text("Press E to enter your own streets, stops and timetables.")
    ui.text("Your changes are kept in {app.path.display()}.")
    ui.text(app.notice, palette.notice)
  })

  widgets.keys([
    ("↑ ↓", "choose"),
    ("Space", "check or uncheck"),
    ("E", "edit the town"),
    ("Esc", "back"),
  ])
  if ui.is_pressed(:char(' ')) or ui.is_pressed(:enter) {
    toggle(edit app, Surprise.all[app.selected_surprise])
  }

  if is_letter_pressed('e') { open_editor(edit app) }
  if ui.is_pressed(:escape) or is_letter_pressed('q') { app.go_to(:trips) }
}

// The file is read again, in case another program has changed it.
fn open_editor(edit app: App) {
  text = storage.read_town_text(app.path, app.town_text) catch e {
    app.notice = "The town can't be read: {e}"
    return
  }

  app.go_to(:editing(Draft(text, app.unsaved_choices)))
}

fn toggle(edit app: App, chosen: Surprise) {
  app.unsaved_choices[chosen] = not app.town.surprises.has(chosen)
  (text, town) = storage.save_surprises(app.path, app.town_text, app.unsaved_choices) catch e {
    reason = match e {
      io.Error(error) => "{error}"
      town_file.Problem(problem) => problem.words()
    }

    app.notice = "That holds until you quit, but it wasn't saved. {reason}"
    allowed =
      Surprise.all.filter(surprise => app.town.surprises.has(surprise) != (surprise == chosen))
    app.allow_surprises(allowed)
    return
  }

  app.notice = ""
  app.use_saved_town(text, Frozen.of(town))
}
