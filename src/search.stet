// Finds a pattern in a region of the text. A match never continues onto another line.
import ./pattern { Pattern, Piece, blank }
import ./span { Span }

pub data Match { start: Size, end: Size } where start < end

// Returns the leftmost match that lies wholly inside the region.
pub fn first_match(pattern: Pattern, text: [u8], region: Span) -> Match? {
  var from = region.start
  while next_start(pattern, text, from, region.end) is some(start) {
    if match_pieces(pattern.pieces, text, start) is some(end) and end <= region.end {
      return Match { start, end }
    }

    from = start + 1
  }

  none
}

// Skips the positions at which the pattern's first piece can't match.
fn next_start(pattern: Pattern, text: [u8], from: Size, end: Size) -> Size? {
  if from >= end { return none }

  match pattern.pieces[0] {
    :literal(literal) => from + try text[from..end].find_bytes(literal)
    :blanks => from
  }
}

// Returns where the pieces end, if they match at `start`.
fn match_pieces(pieces: [Piece], text: [u8], start: Size) -> Size? {
  var at = start
  for piece in pieces {
    match piece {
      :literal(literal) => {
        if not text[at..].starts_with(literal) { return none }
        at += literal.size
      }
      :blanks => {
        if not blank.has(try text.get(at)) { return none }
        at = text.skip(at, blank)
      }
    }
  }

  at
}
