// A town that a helper is typing in, and what's wrong with it so far.
import extra/tui { Editor }
import ./streets { Direction, Square }
import ./town { Choices, Town }
import ./town_file { Problem }

pub type Review = good(Frozen<Town>) | bad(Problem)

// The map is drawn in place of the text, and the question before changes are thrown away is over
// it.
pub type Page = text | map(town: Frozen<Town>, center: Square) | discard_question

pub type Draft {
  pub editor: Editor,
  // What the file held when it was last read or saved.
  pub saved: Text,
  pub readonly review: Review,
  pub page: Page = :text,
  // An Esc has come, which may yet turn out to be Alt.
  pub holds_escape: Bool = false,
  // The text that `review` is about.
  reviewed: Text,
}

fn review_of(text: Str) -> Review {
  :good(Frozen.of(town_file.parse(text) catch problem { return :bad(problem) }))
}

// Choices that the file lacks are written into the text, where the helper can see and change them.
pub fn Draft.new(saved: Str, unsaved: Choices) -> Draft {
  var text = town_file.plain_text(saved)
  if not unsaved.is_empty() { text = town_file.with_choices(text, unsaved) }
  var editor = Editor.with_text(text, [])
  editor.set_cursor(0)
  Draft { editor, saved, review: review_of(text), reviewed: text }
}

// Reviews the text again if it has been edited, and says whether it has.
pub fn Draft.refresh(edit self) -> Bool {
  text = @editor.text()
  if text == @reviewed { return false }
  @review = review_of(text)
  @reviewed = text
  true
}

pub fn Draft.has_changes(self) -> Bool { @editor.text() != town_file.plain_text(@saved) }

pub fn Draft.line_number(self) -> Int { @editor.before_cursor.count("\n") + 1 }

// Moves to the start of a line, or of the nearest line that there is.
pub fn Draft.go_to_line(edit self, number: Int) {
  text = @editor.text()
  lines = text.split('\n').list()
  @editor.set_cursor(lines[..(number - 1).clamp(0, lines.size - 1)].sum(line => line.size + 1))
}

// Opens the map at the first square that the cursor's line names, or else near the top left.
// Returns false if the text has a mistake, and so has no map.
pub fn Draft.open_map(edit self) -> Bool {
  _ = @refresh()
  :good(town) = @review else return false
  text = @editor.text()
  (_, value) = (text.split('\n').get(@line_number() - 1) else "").cut(':')
  named = (value else "").words().filter_map(word => Square.parse(word))
  @page = :map(town, named.first() else Square { column: 4, row: 3 })
  true
}

// There are no squares to the north or west of A1.
pub fn Draft.move_map(edit self, direction: Direction) {
  :map(town, center) = @page else return
  next = center.next(direction)
  if next.column >= 0 and next.row >= 0 { @page = :map(town, next) }
}
