// What a check looks for, and how that's read from a line of a script.
import big { Integer }
import scan { Scanner }

import ./names { Name, Scope, Slot }
import ./token { Kind }

pub const blank = ascii_set(" \t")

const name_byte = ascii_set_where(c => c is 'a'..='z' | 'A'..='Z' | '0'..='9' | '_')

pub type Piece =
  | literal(Text)
  | blanks  // A whole run of spaces and tabs.
  | token(Kind, Role)

pub type Role = anything | capture(Slot) | reuse(Slot, offset: Integer)

// A pattern has at least one piece that takes some text, so none of its matches is empty.
pub type Pattern { pub readonly pieces: List<Piece> }

pub data BadPattern { reason: Text }

// Reads a pattern that's on the given line of a script, and declares the names that it captures.
pub fn parse(source: Str, line: Int, edit scope: Scope) -> Pattern fails BadPattern {
  var pieces = List<Piece>(), input = scan.new(source.trim())
  while not input.is_at_end() {
    add_plain_text(edit pieces, input.eat_until_text("[["))
    if input.is_at_end() { break }

    // In `[[[base]], 8]`, it's the last two brackets that open the placeholder.
    add_plain_text(edit pieces, input.eat_while("[")[2..])
    add(edit pieces, parse_placeholder(edit input, line, edit scope))
  }

  if pieces.is_empty() { fail BadPattern { reason: "there's nothing to look for" } }

  Pattern { pieces }
}

fn add_plain_text(edit pieces: List<Piece>, text: Str) fails BadPattern {
  for index, part in text.split_in(blank) {
    if index > 0 and pieces.last() is not some(:blanks) { add(edit pieces, :blanks) }
    if not part.is_empty() { add(edit pieces, :literal(part)) }
  }
}

fn add(edit pieces: List<Piece>, take piece: Piece) fails BadPattern {
  // Such a pattern could never match as it was meant to, and in a `not:` nobody would notice.
  if pieces.last() is some(last) and runs_into(last, piece) {
    fail BadPattern { reason: "there's no telling where one part ends and the next begins" }
  }

  if piece is :literal(more) and edit pieces.last() is some(:literal(text)) {
    text.add(more)
  } else {
    pieces.push(piece)
  }
}

// Whether the first piece would take the text that the second is meant for.
fn runs_into(first: Piece, second: Piece) -> Bool {
  match (first, second) {
    (:token(kind, _), :literal(text)) => kind.has_digit(text[0])
    (:token(kind, _), :token(next_kind, _)) => kind == :word or next_kind != :word
    else => false
  }
}

// Reads what follows a `[[`.
fn parse_placeholder(edit input: Scanner, line: Int, edit scope: Scope) -> Piece fails BadPattern {
  body = input.eat_until_text("]]").trim()
  if not input.eat("]]") { fail BadPattern { reason: "a [[ isn't closed" } }

  name = body[..body.skip(0, name_byte)]
  if name.is_empty() or name[0].is_digit() {
    fail BadPattern { reason: "[[{body}]] isn't a placeholder" }
  }

  rest = body[name.size..].trim()
  kind_name = rest.strip_prefix(":") else return parse_reuse(name, rest, scope)
  kind = Kind.from_name(kind_name.trim())
    else fail BadPattern { reason: "in [[{body}]], the kind has to be word, int or hex" }

  if name == "_" { return :token(kind, :anything) }
  :token(kind, :capture(scope.declare(Name { text: name, kind, line })))
}

fn parse_reuse(name: Str, suffix: Str, scope: Scope) -> Piece fails BadPattern {
  slot = scope.visible.get(name) else fail BadPattern { reason: "`{name}` hasn't been captured" }
  kind = scope.names[slot].kind
  if suffix.is_empty() { return :token(kind, :reuse(slot, Integer.from_int(0))) }

  offset = parse_offset(suffix)
    else fail BadPattern { reason: "`{suffix}` isn't an offset, such as +4 or -0x10" }

  if kind == :word {
    fail BadPattern { reason: "`{name}` is a word, so it can't have an offset" }
  }

  :token(kind, :reuse(slot, offset))
}

fn parse_offset(text: Str) -> Integer? {
  if text[0] is not '+' | '-' { return none }

  amount = text[1..].trim()
  (digits, radix) = if amount.strip_prefix("0x") is some(hex) { (hex, 16) } else { (amount, 10) }
  Integer.from_sign_and_magnitude(
    text[0] == '-',
    try big.Nat.parse_radix(digits, radix, digits.size),
  )
}
