// A town that a helper is typing in, and what's wrong with it so far.
import extra/tui { Editor }
import ./town { Town }
import ./town_file { Problem }

pub type Review = good(Frozen<Town>) | bad(Problem)

pub type Draft {
  pub editor: Editor,
  // What the file held when it was last read or saved.
  pub saved: Text,
  pub readonly review: Review,
  // The text that `review` is about.
  reviewed: Text,
}

fn review_of(text: Str) -> Review {
  :good(Frozen.of(town_file.parse(text) catch problem { return :bad(problem) }))
}

fn with_plain_endings(text: Str) -> Text { text.replace("\r\n", "\n") }

pub fn Draft.new(saved: Str) -> Draft {
  text = with_plain_endings(saved)
  var editor = Editor.with_text(text, [])
  editor.set_cursor(0)
  Draft { editor, saved, review: review_of(text), reviewed: text }
}

// Reviews the text again if it has been edited, and says whether it has.
pub fn Draft.refresh(edit self) -> Bool {
  text = @editor.text()
  if text == @reviewed { return false }
  @review = review_of(text)
  @reviewed = text
  true
}

pub fn Draft.has_changes(self) -> Bool { @editor.text() != with_plain_endings(@saved) }

pub fn Draft.line_number(self) -> Int { @editor.before_cursor.count("\n") + 1 }

// Moves to the start of a line, or of the nearest line that there is.
pub fn Draft.go_to_line(edit self, number: Int) {
  text = @editor.text()
  lines = text.split('\n').list()
  @editor.set_cursor(lines[..(number - 1).clamp(0, lines.size - 1)].sum(line => line.size + 1))
}
