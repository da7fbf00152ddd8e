// Stretches of the text that's being checked.

// The bytes from `start` up to, but not including, `end`.
pub data Span { start: Size, end: Size }

// The line that holds a position, counted from 0. A line break is on the line that it ends.
pub spec fn line_of(text: [u8], at: Int) -> Int {
  text[..max(0, min(at, text.size))].count(byte => byte == '\n')
}

// Returns where the line after the one that holds `at` begins, or the end of the text.
pub fn next_line_start(text: [u8], at: Size) -> Size {
  require at <= text.size

  claim at <= result <= text.size
  claim every place in 0..text.size {
    (place < result) == (line_of(text, place) <= line_of(text, at))
  }

  claim if result < text.size { line_of(text, result) == line_of(text, at) + 1 }

  if text[at..].find('\n') is some(offset) { at + offset + 1 } else { text.size }
}

// Returns where the line that holds `at` begins.
pub fn line_start(text: [u8], at: Size) -> Size {
  require at <= text.size

  claim every place in 0..=text.size {
    (place < result) == (line_of(text, place) < line_of(text, at))
  }

  if text[..at].find_last('\n') is some(line_break) { line_break + 1 } else { 0 }
}

// Whether `at` is on the line below that of a match which ends at `end`.
pub spec fn is_line_below(text: [u8], end: Int, at: Int) -> Bool {
  line_of(text, at) == line_of(text, end - 1) + 1
}

// Returns the line below a match, given the region that follows the match.
pub fn line_below(text: [u8], region: Span) -> Span {
  // It has all of that line that's in the region, and nothing else.
  claim every at in 0..text.size {
    (result.start <= at < result.end) == (at < region.end and is_line_below(text, region.start, at))
  }

  start = next_line_start(text, region.start - 1)
  Span { start, end: min(next_line_start(text, start), region.end) }
}
