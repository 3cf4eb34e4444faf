// A Session runs the view with no terminal.
import ./samples { maple_bay }

const up = "\x1b[A"
const down = "\x1b[B"
const right = "\x1b[C"
const left = "\x1b[D"

// Starts the first trip, and walks to the right stop for it.
const to_bakery = "\r{down}{down}{down}{right}{right}"

type Player { app: App, session: ui.Session }

fn Player.new() -> Player {
  Player { app: App { town: maple_bay().town }, session: ui.Session.new((80, 24)) }
}

// Types the keys, and returns what's then on the screen.
fn Player.press(edit self, keys: Str) -> Text {
  @session.send_keys(keys, uses_alt: false)
  @session.render((edit provider) => with ui.View = edit provider { show(edit @app) }).text()
}

fn screen_after(keys: Str) -> Text {
  var player = Player()
  player.press(keys)
}

test "a trip is chosen from a list" {
  expect screen_after("").contains("▶  8:54  Home to Swimming Pool")
  screen = screen_after("{down}\r")
  expect screen.contains("Going to Home") and screen.contains("Time 11:04")
  expect screen.contains("You are at Swimming Pool, on the east side of Pool Lane.")
}

test "the arrows walk, a minute at a time" {
  screen = screen_after(to_bakery)
  expect screen.contains("You are at the Bakery stop, on the south side of High Street.")
  expect screen.contains("Time 8:59")
}

test "a step that isn't safe is explained, and takes no time" {
  screen = screen_after("{to_bakery}{up}")
  expect screen.contains("It isn't safe to cross here") and screen.contains("Time 8:59")
}

test "time passes only when a key is pressed" {
  var player = Player()
  before = player.press("\r{left}")
  player.session.advance(3h)
  expect player.press("") == before and player.session.next_timeout() is none
}
