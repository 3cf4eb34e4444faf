// Small pieces that every screen uses.
import extra/term_ui as ui
import extra/tui { Run }
import ./palette
import ./streets { Direction }

pub fn title_bar(left: Str, right: Str) {
  ui.row(padding: (1, 0), style: palette.title, () => {
    ui.label(left, width: :fill)
    ui.label(right)
  })
}

// A row of keys, each with what it does.
pub fn keys(pairs: [(Str, Str)]) {
  var runs = List<Run>()
  for (key, meaning) in pairs {
    runs.push(Run { text: " {key}", style: palette.key })
    runs.push(Run { text: " {meaning} " })
  }

  ui.styled_text(runs)
}

// A letter works with Caps Lock on, too.
pub fn is_letter_pressed(letter: u8) -> Bool {
  ui.is_pressed(:char(Char(letter))) or ui.is_pressed(:char(Char(letter.upper_ascii())))
}

table arrow_key(direction: Direction) -> tui.Key {
  :north => :up
  :east  => :right
  :south => :down
  :west  => :left
}

pub fn pressed_arrow() -> Direction? {
  for direction in Direction.all {
    if ui.is_pressed(arrow_key(direction)) { return direction }
  }

  none
}
