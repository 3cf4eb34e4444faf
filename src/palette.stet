// The program's styles. Words or shapes always say the same thing, for a terminal with no color.
import extra/tui { Style }

pub const plain = Style {}
pub const strong = Style { bold: true }
pub const faint = Style { dim: true }
pub const title = Style { color: :white, background: :blue, bold: true }
pub const learner = Style { color: :black, background: :yellow, bold: true }
pub const stop = Style { color: :white, background: :blue }
pub const place = Style { color: :magenta }
pub const goal = Style { color: :green, bold: true }
pub const key = Style { color: :cyan, bold: true }
pub const sign = Style { color: :yellow, background: :black, bold: true }
pub const alert = Style { color: :red, bold: true }
pub const notice = Style { color: :magenta, bold: true }
pub const hint = Style { color: :green }
