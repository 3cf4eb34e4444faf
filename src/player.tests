// Someone at the keyboard, for the tests of the screens. A test that saves needs a FakeDisk.
import io
import extra/term_ui as ui
import ./app { App }
import ./keys { down, escape, right }
import ./play { follow_hints }
import ./samples { town_from }
import ./town { Surprise }
import ./town_file
import ./view

// A Session runs the view with no terminal.
pub data Player { app: App, session: ui.Session }

pub fn Player.new(town: Str = town_file.invented, seed: Int = 1) -> Player {
  Player { app: App("town.txt", town, town_from(town), seed), session: ui.Session.new((80, 24)) }
}

// Types the keys, and returns what's then on the screen.
pub fn Player.press(edit self, keys: Str) -> Text {
  @session.send_keys(keys, uses_alt: false)
  screen = @draw()

  // The editor waits a moment after Esc, in case it's Alt.
  @session.advance(@session.next_timeout() else return screen)
  @draw()
}

fn Player.draw(edit self) -> Text {
  @session.render((edit provider) => with ui.View = edit provider { view.show(edit @app) }).text()
}

pub fn screen_after(keys: Str) -> Text {
  var player = Player()
  player.press(keys)
}

// Starts the first trip, and walks to the right stop for it.
pub const to_bakery = "\r{down}{down}{down}{right}{right}"

// The key that's drawn below this destination, read from the screen as a learner would.
pub fn key_below(screen: Str, destination: Str) -> Text {
  row = screen.lines()[2..].first_where(line => line.contains("│") and line.contains(destination))
  (before, _) = (row else panic("no such sign")).cut_text(destination)
  "{Char('a' + u8(before.char_count() / 26))}"
}

// Walks to the stop, and gets on one of the three buses that come together.
pub fn Player.take_bus_to(edit self, destination: Str) -> Text {
  @press(key_below(@press("{to_bakery}w"), destination))
}

// Starts the trip in the plain Ely, and walks to its first stop.
pub const to_bridge = "\r{right}{right}"

// Starts the trip in `ely_with_harder_way`, walks to Bridge, and lets the 9 at 8:35 go.
pub const miss_the_nine = "\r{right}{right}{right}{right}w "

pub const tell_jo = "Press P to tell Jo that you will be late."

pub fn Player.follow_hints(edit self) -> Text {
  if edit @app.screen is :practicing(practice) { follow_hints(edit practice) }
  @press("")
}

// Presses S, and returns the text that was saved, if any was.
pub fn Player.save_card(edit self) -> Text? {
  screen = @press("s")
  name = try screen.words().filter_map(word => word.strip_prefix("pocket-cards/")).first()
  io.read_text("pocket-cards/{name}")
}

// Makes the trip in Ely, by the hints once these keys are pressed, and saves the first card.
pub fn Player.first_card_after(edit self, keys: Str) -> Text {
  _ = @press(keys)
  if @follow_hints().contains(tell_jo) { _ = @press("p\r") }
  _ = @follow_hints()
  @save_card() else panic("she didn't arrive")
}

// Presses Space on a surprise's box, on the helper's page.
pub fn Player.toggle(edit self, surprise: Surprise) {
  @app.selected_surprise = Int(surprise)
  _ = @press(" ")
}

pub fn in_editor(file: Str) -> Player {
  io.save("town.txt", file)
  var player = Player(file)
  _ = player.press("he")
  player
}

pub fn Player.leave_editor(edit self) {
  if @press(escape).contains("Throw away") { _ = @press("y") }
  expect @app.screen is :helper
}

// Types at the top of the town in the editor, goes back, and says whether the town was saved.
pub fn Player.edit_town(edit self, keys: Str) -> Bool {
  screen = @press("e{keys}")
  @leave_editor()
  screen.contains("Saved.")
}
