// Reads a pattern from a line of a script.
import scan { Scanner }

import ./formula_parser { parse_reuse }
import ./names { Name, Scope, is_name }
import ./pattern { BadPattern, Pattern, Piece, blank, captures_come_first }
import ./token { Kind }
import ./word { ascii_word }

// Reads a pattern that's on the given line of a script, and declares the names that it captures.
pub fn parse(source: Str, line: Int, edit scope: Scope, has_whole_words: Bool = false) -> Pattern
    fails BadPattern {
  require not source.has('\n')
  proved require scope.is_sound()

  claim scope.is_sound() and scope.names.size >= (old scope).names.size
  claim if succeeds { result.keeps_to((old scope).names.size, scope.names.size) }

  var pieces = List<Piece>(), input = scan.new(source.trim()), begins_with_gap = false
  while not input.is_at_end() {
    invariant every piece in pieces { piece.keeps_to((old scope).names.size, scope.names.size) }
    invariant captures_come_first(pieces)

    add_plain_text(edit pieces, input.eat_until_text("[["))
    if input.is_at_end() { break }

    // In `[[[base]], 8]`, it's the last two brackets that open the placeholder.
    add_plain_text(edit pieces, input.eat_while("[")[2..])
    placeholder = parse_placeholder(edit input, line, edit scope)
    if placeholder is :gap and pieces.is_empty() { begins_with_gap = true }
    add(edit pieces, placeholder)
  }

  has_content = pieces.any(piece => piece is :literal(_) | :token(_, _))
  if not has_content and not (pieces.has(:line_start) and pieces.has(:line_end)) {
    fail BadPattern { reason: "there's nothing to look for" }
  }

  if spells_out_more_of_an_amount(pieces) {
    fail BadPattern { reason: "an amount takes all of its digits, so no more can follow it" }
  }

  // A placeholder at either end already takes a whole word.
  if has_whole_words {
    if pieces.last() is some(:literal(_)) { pieces.push(:word_edge) }
    if pieces.first() is some(:literal(_)) and not begins_with_gap { pieces.insert(0, :word_edge) }
  }

  Pattern(pieces)
}

// Returns the stretches of a pattern's source that are outside `[["…"]]`.
pub fn outside_quotes(source: Str) -> List<Str> {
  claim if not source.contains(`[["`) { result == [source] }

  var stretches = List<Str>(), rest = source
  loop {
    (before, quoted) = rest.cut_text(`[["`)
    stretches.push(before)
    rest = quoted?.cut_text(`"]]`).1 else return stretches
  }
}

fn add_plain_text(edit pieces: List<Piece>, text: Str) fails BadPattern {
  claim pieces.size >= (old pieces).size and every i, piece in pieces {
    piece.slot() is none or (i < (old pieces).size and piece == (old pieces)[i])
  }

  for index, part in text.split_in(blank) {
    if index > 0 and pieces.last() is not some(:blanks) { add(edit pieces, :blanks) }
    if not part.is_empty() { add(edit pieces, :literal(part)) }
  }
}

fn add(edit pieces: List<Piece>, take piece: Piece) fails BadPattern {
  // A search passes over any text anyway, so a gap adds nothing at the front or after another.
  if piece is :gap and pieces.last() is none | some(:gap) { return }

  // Such a pattern could never match as it was meant to, and in a `not:` nobody would notice.
  if pieces.last() is some(last) and clash(last, piece) is some(reason) {
    fail BadPattern { reason }
  }

  if piece is :literal(more) and edit pieces.last() is some(:literal(text)) {
    text.add(more)
  } else {
    pieces.push(piece)
  }
}

// Says why the second piece can't follow the first, if it can't.
fn clash(first: Piece, second: Piece) -> Str? {
  run_together = "there's no telling where one part ends and the next begins"
  match (first, second) {
    (:line_end, _) => "[[$]] has to come last"
    (_, :line_start) => "[[^]] has to come first"
    (:blanks, :literal(text)) if blank.has(text[0]) => run_together
    (:token(kind, _), :literal(text)) if kind.has_digit(text[0]) => run_together
    (:token(kind, _), :token(next_kind, _)) if kind == :word or next_kind != :word => run_together
    else => none
  }
}

// This isn't a `clash`, since the mark and the digit may only have been joined up later.
fn spells_out_more_of_an_amount(pieces: [Piece]) -> Bool {
  for index, piece in pieces {
    if piece is :token(:amount, _)
        and pieces.get(index + 1) is some(:literal(text))
        and text.bytes is [',' | '.', '0'..='9', ..] {
      return true
    }
  }

  false
}

// Reads what follows a `[[`.
fn parse_placeholder(edit input: Scanner, line: Int, edit scope: Scope) -> Piece fails BadPattern {
  proved require scope.is_sound()

  claim scope.is_sound() and scope.names.size >= (old scope).names.size
  claim if succeeds { result.keeps_to((old scope).names.size, scope.names.size) }

  if input.eat(`"`) { return parse_quoted(edit input) }

  body = input.eat_until_text("]]").trim()
  if not input.eat("]]") { fail BadPattern { reason: "a [[ isn't closed" } }

  match body {
    ".." => :gap
    "^" => :line_start
    "$" => :line_end
    else => parse_token(body, line, edit scope)
  }
}

// Reads what follows a `[["`.
fn parse_quoted(edit input: Scanner) -> Piece fails BadPattern {
  text = input.eat_until_text(`"]]`)
  if not input.eat(`"]]`) { fail BadPattern { reason: `a [[" isn't closed` } }
  if text.is_empty() {
    fail BadPattern { reason: "there's nothing between the quotes" }
  }

  :literal(text)
}

fn parse_token(body: Str, line: Int, edit scope: Scope) -> Piece fails BadPattern {
  name = body[..body.skip(0, ascii_word)]
  if not is_name(name) {
    fail BadPattern { reason: "[[{body}]] isn't a placeholder (for a plain [[, write [[\"[[\"]])" }
  }

  rest = body[name.size..].trim()
  kind_name = rest.strip_prefix(":") else return parse_reuse(body, line, edit scope)
  kind = Kind.from_name(kind_name.trim())
    else fail BadPattern { reason: "in [[{body}]], the kind has to be word, int, hex or amount" }

  if name == "_" { return :token(kind, :anything) }
  :token(kind, :capture(scope.declare(Name { text: name, kind, line })))
}
