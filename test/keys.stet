// What a terminal sends for each key. The scripts here and the tests in src/ both type these.

pub const tab = "\t"
pub const enter = "\r"
pub const space = " "
pub const escape = "\x1b"
pub const backspace = "\x7f"
pub const delete = "\x1b[3~"
pub const up = "\x1b[A"
pub const down = "\x1b[B"
pub const page_up = "\x1b[5~"
pub const page_down = "\x1b[6~"
pub const f1 = "\x1bOP"
pub const ctrl_end = "\x1b[1;5F"
pub const ctrl_c = "\x03"
pub const ctrl_e = "\x05"
pub const ctrl_k = "\x0b"
pub const ctrl_o = "\x0f"
pub const ctrl_q = "\x11"
pub const ctrl_r = "\x12"
pub const ctrl_s = "\x13"
pub const ctrl_u = "\x15"
pub const ctrl_w = "\x17"
pub const ctrl_z = "\x1a"

// Returns the text between the marks that a terminal puts around a paste.
pub fn pasted(text: Str) -> Text { "\x1b[200~{text}\x1b[201~" }
