// practice-bus [TOWN]
//
// Runs the trainer on the terminal until the user quits.
import cli
import io
import screen_io { ScreenIo }
import system
import terminal
import extra/term_ui as ui
import ./app { App }
import ./storage
import ./town_file
import ./view

// Only these three change a file, and each has a claim about how it does.
claim never uses files except [
  files.read,
  storage.save_town,
  storage.save_surprises,
  storage.save_card,
]

// Practice a bus trip, one key at a time.
// TOWN is the helper's file, or else my-town.txt. Until it exists, an invented town is used.
data Options { town: cli.File? }

Options is cli.Cli { town as "TOWN" }

// How long the program has to finish after a signal such as SIGTERM.
const time_to_stop = 5s

// Every key counts by itself, and a stray click does nothing. Only the editor tells Alt from Esc.
const screen_options = ui.Options { uses_mouse: false, uses_alt: false }

// Takes over the terminal, runs the view until it ends, and then puts the terminal back.
fn run_on_screen(edit app: App) -> ui.Ending {
  (ending, received) = terminal.full_screen(time_to_stop, screen => with ScreenIo = screen.io() {
    ui.run(edit app, screen_options, (edit draft, edit provider) => with ui.View = edit provider {
      view.show(edit draft)
    })
  })

  // If a signal stopped the program, it exits by that signal once main has returned.
  if received is some(signal) { Signals.exit_with_signal(signal) }
  ending
}

fn main() -> u8 {
  options = cli.read<Options>("practice-bus") catch e { return cli.report(e) }
  path: Path = if options.town is some(file) { file.path() } else { "my-town.txt" }
  text = storage.read_town_text(path, town_file.invented) catch e {
    return io.report(1, "practice-bus: {e}")
  }

  town = town_file.parse(text) catch problem {
    return io.report(1, "practice-bus: {path.display()}: {system.unquoted_line(problem.words())}")
  }

  var app = App(path, text, Frozen.of(town), Random.below(1 << 32))
  ending = run_on_screen(edit app) catch e {
    return io.report(1, "practice-bus: can't use the terminal: {e}")
  }

  match ending {
    :quit => 0
    :interrupted => 130  // as a shell reports Ctrl-C
  }
}
