// What a check looks for, and how that's read from a line of a script.

pub const blank = ascii_set(" \t")

pub type Piece =
  | literal(Text)
  | blanks  // A whole run of spaces and tabs.

// A pattern has at least one piece that takes some text, so none of its matches is empty.
pub type Pattern { pub readonly pieces: List<Piece> }

pub data BadPattern { reason: Text }

pub fn parse(source: Str) -> Pattern fails BadPattern {
  var pieces = List<Piece>()
  add_plain_text(edit pieces, source.trim())
  if pieces.is_empty() { fail BadPattern { reason: "there's nothing to look for" } }

  Pattern { pieces }
}

fn add_plain_text(edit pieces: List<Piece>, text: Str) {
  for index, part in text.split_in(blank) {
    if index > 0 and pieces.last() is not some(:blanks) { pieces.push(:blanks) }
    if not part.is_empty() { pieces.push(:literal(part)) }
  }
}
