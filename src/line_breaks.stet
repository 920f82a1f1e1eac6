// The ways that a line may end. Text is converted on its way in, so the editor has only LF.

// Word processors write these, and the screen begins a new row after each.
const soft: [Char] = ['\x0b', '\x0c', '\u{85}', '\u{2028}', '\u{2029}']

pub fn is_break(char: Char) -> Bool { char is '\n' | '\r' or soft.has(char) }

// Makes each soft break a CR LF, which is one break whatever is beside it. An LF would be lost
// after a CR.
pub fn hardened(take text: Text) -> Text {
  for char in soft { text = text.replace("{char}", "\r\n") }
  text
}

pub fn as_lf(text: Str) -> Text { hardened(text).replace("\r\n", "\n").replace("\r", "\n") }
