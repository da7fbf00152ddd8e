// Stretches of the text that's being checked.

// The bytes from `start` up to, but not including, `end`.
pub data Span { start: Size, end: Size }

// Returns where the line after the one that holds `at` begins, or the end of the text.
pub fn next_line_start(text: [u8], at: Size) -> Size {
  require at <= text.size

  if text[at..].find('\n') is some(offset) { at + offset + 1 } else { text.size }
}

// Returns where the line that holds `at` begins.
pub fn line_start(text: [u8], at: Size) -> Size {
  require at <= text.size

  if text[..at].find_last('\n') is some(line_break) { line_break + 1 } else { 0 }
}
