// What a terminal sends for each key that has no letter.

pub const up = "\x1b[A"
pub const down = "\x1b[B"
pub const right = "\x1b[C"
pub const left = "\x1b[D"
pub const page_up = "\x1b[5~"
pub const page_down = "\x1b[6~"
pub const end_key = "\x1b[F"
pub const escape = "\x1b"
pub const backspace = "\x7f"
pub const delete = "\x1b[3~"
pub const ctrl_c = "\x03"
pub const ctrl_g = "\x07"
pub const ctrl_k = "\x0b"
pub const ctrl_s = "\x13"
pub const ctrl_y = "\x19"
pub const ctrl_z = "\x1a"

// A terminal sends Alt and a key as Esc and that key, together.
pub fn alt(key: Str) -> Text { "{escape}{key}" }
