// What a check looks for, and how that's read from a line of a script.
import big
import scan { Scanner }

import ./formula { Formula, Term }
import ./names { Name, Scope, Slot, Values }
import ./number { Number }
import ./token { Kind }
import ./value { Value }

pub const blank = ascii_set(" \t")

const name_byte = ascii_set_where(c => c is 'a'..='z' | 'A'..='Z' | '0'..='9' | '_')

pub type Piece =
  | literal(Text)
  | blanks  // A whole run of spaces and tabs.
  | token(Kind, Role)
  | gap  // Any text within the line, and as little as will do.
  | line_start
  | line_end   // This takes the line break too, so that even an empty line has text to claim.
  | word_edge  // Anywhere but inside a word. It takes no text.

// `source` is how an offset or a formula was written, for reports.
pub type Role =
  | anything
  | capture(Slot)
  | reuse(Slot, offset: Number, source: Text?)
  | formula(Slot, Formula, source: Text)  // It captures what it matches, in a slot of its own.

// Returns the value that a reuse or a formula has to match, if its names are known.
pub fn Role.wanted(self, known: Values) -> Value? {
  match self {
    :anything | :capture(_) => none
    :reuse(slot, offset, _) => known.get(slot)?.plus(offset)
    :formula(_, formula, _) => :number(try formula.value_in([], known))
  }
}

// A pattern has at least one piece that takes some text, so none of its matches is empty.
pub type Pattern {
  pub readonly pieces: List<Piece>,

  // The slots that it captures or reuses, once for each time that it does.
  pub readonly slots: List<Slot>,
} where every i in 0..pieces.size - 1 { not pieces[i].takes_line_break() }
  claim @slots == @pieces.flat_map(piece => piece.slot_list())
  claim captures_come_first(@pieces)

pub fn Piece.takes_line_break(self) -> Bool {
  self is :line_end or self is :literal(text) and text.has('\n')
}

// No slot is captured twice, or reused before it's captured.
spec fn captures_come_first(pieces: [Piece]) -> Bool {
  every j, piece in pieces {
    (if piece is :token(_, :capture(slot) | :formula(slot, ..)) {
      every i in 0..j { not pieces[i].mentions(slot) }
    }) and if piece is :token(_, :formula(slot, formula, _)) { not formula.mentions(slot) }
  }
}

pub spec fn Pattern.mentions(self, slot: Slot) -> Bool {
  any piece in @pieces { piece.mentions(slot) }
}

pub spec fn Piece.mentions(self, slot: Slot) -> Bool {
  @slot() == slot or self is :token(_, :formula(_, formula, _)) and formula.mentions(slot)
}

pub spec fn Pattern.captures(self, slot: Slot) -> Bool {
  any piece in @pieces { piece.captures(slot) }
}

pub spec fn Piece.captures(self, slot: Slot) -> Bool {
  self is :token(_, :capture(own) | :formula(own, ..)) and own == slot
}

// It mentions only slots below `end`, and captures none below `first_new`.
pub spec fn Piece.keeps_to(self, first_new: Int, end: Int) -> Bool {
  (if @slot() is some(slot) { slot < end and (first_new <= slot or not @captures(slot)) })
    and if self is :token(_, :formula(own, formula, _)) { formula.is_below(own) }
}

pub spec fn Pattern.keeps_to(self, first_new: Int, end: Int) -> Bool {
  every piece in @pieces { piece.keeps_to(first_new, end) }
}

pub spec fn Pattern.has_twice(self, slot: Slot) -> Bool {
  any j, piece in @pieces {
    piece.mentions(slot) and any i in 0..j { @pieces[i].mentions(slot) }
  }
}

pub fn Pattern.repeats(self, slot: Slot) -> Bool {
  claim if @has_twice(slot) { result }

  prove every j, piece in @pieces {
    every i in 0..j {
      if piece.mentions(slot) and @pieces[i].mentions(slot) {
        @slots.count(other => other == slot) > 1
      }
    }
  } by {
    has_mentioned_slot(@pieces[j..], 0, slot)
    has_mentioned_slot(@pieces[..j], i, slot)
  }

  @slots.count(other => other == slot) > 1
}

proof fn has_mentioned_slot(pieces: [Piece], index: Size, slot: Slot) {
  require index < pieces.size

  claim if pieces[index].mentions(slot) {
    pieces.flat_map(each => each.slot_list()).count(other => other == slot) > 0
  }
}

pub fn Pattern.repeats_a_slot(self) -> Bool { @slots.any(slot => @repeats(slot)) }

pub fn Piece.slot(self) -> Slot? {
  if self is :token(_, :capture(slot) | :reuse(slot, ..) | :formula(slot, ..)) {
    slot
  } else {
    none
  }
}

spec fn Piece.slot_list(self) -> [Slot] {
  claim every slot: Slot { result.has(slot) == @mentions(slot) }

  if self is :token(_, :formula(slot, formula, _)) {
    return formula.terms.flat_map(term => term.slots) + [slot]
  }

  if @slot() is some(slot) { [slot] } else { [] }
}

fn Piece.slots(self) -> List<Slot> {
  claim result == @slot_list()

  if self is :token(_, :formula(slot, formula, _)) { return formula.slots() + [slot] }
  if @slot() is some(slot) { [slot] } else { [] }
}

// A search for the pattern may have no value for one of the formula's names.
pub spec fn Pattern.is_open(self, formula: Formula, known: Values) -> Bool {
  any slot: Slot {
    formula.mentions(slot) and not known.has(slot) and not @captures(slot)
  }
}

pub fn Pattern.leaves_open(self, formula: Formula, known: Values) -> Bool {
  claim result == @is_open(formula, known)

  formula.terms.any(term => term.slots.any(slot => not known.has(slot) and not @has_capture(slot)))
}

fn Pattern.has_capture(self, slot: Slot) -> Bool {
  @pieces.any(piece => piece is :token(_, :capture(own) | :formula(own, ..)) and own == slot)
}

pub data BadPattern { reason: Text }

// Reads a pattern that's on the given line of a script, and declares the names that it captures.
pub fn parse(source: Str, line: Int, edit scope: Scope, has_whole_words: Bool = false) -> Pattern
    fails BadPattern {
  require not source.has('\n')
  proved require scope.is_sound()

  claim scope.is_sound() and scope.names.size >= (old scope).names.size
  claim if succeeds { result.keeps_to((old scope).names.size, scope.names.size) }

  var pieces = List<Piece>(), input = scan.new(source.trim()), begins_with_gap = false
  while not input.is_at_end() {
    invariant every piece in pieces { piece.keeps_to((old scope).names.size, scope.names.size) }
    invariant captures_come_first(pieces)

    add_plain_text(edit pieces, input.eat_until_text("[["))
    if input.is_at_end() { break }

    // In `[[[base]], 8]`, it's the last two brackets that open the placeholder.
    add_plain_text(edit pieces, input.eat_while("[")[2..])
    placeholder = parse_placeholder(edit input, line, edit scope)
    if placeholder is :gap and pieces.is_empty() { begins_with_gap = true }
    add(edit pieces, placeholder)
  }

  has_content = pieces.any(piece => piece is :literal(_) | :token(_, _))
  if not has_content and not (pieces.has(:line_start) and pieces.has(:line_end)) {
    fail BadPattern { reason: "there's nothing to look for" }
  }

  if spells_out_more_of_an_amount(pieces) {
    fail BadPattern { reason: "an amount takes all of its digits, so no more can follow it" }
  }

  // A placeholder at either end already takes a whole word.
  if has_whole_words {
    if pieces.last() is some(:literal(_)) { pieces.push(:word_edge) }
    if pieces.first() is some(:literal(_)) and not begins_with_gap { pieces.insert(0, :word_edge) }
  }

  Pattern { pieces, slots: pieces.flat_map(piece => piece.slots()) }
}

// Returns the stretches of a pattern's source that are outside `[["…"]]`.
pub fn outside_quotes(source: Str) -> List<Str> {
  claim if not source.contains(`[["`) { result == [source] }

  var stretches = List<Str>(), rest = source
  loop {
    (before, quoted) = rest.cut_text(`[["`)
    stretches.push(before)
    rest = quoted?.cut_text(`"]]`).1 else return stretches
  }
}

fn add_plain_text(edit pieces: List<Piece>, text: Str) fails BadPattern {
  claim pieces.size >= (old pieces).size and every i, piece in pieces {
    piece.slot() is none or (i < (old pieces).size and piece == (old pieces)[i])
  }

  for index, part in text.split_in(blank) {
    if index > 0 and pieces.last() is not some(:blanks) { add(edit pieces, :blanks) }
    if not part.is_empty() { add(edit pieces, :literal(part)) }
  }
}

fn add(edit pieces: List<Piece>, take piece: Piece) fails BadPattern {
  // A search passes over any text anyway, so a gap adds nothing at the front or after another.
  if piece is :gap and pieces.last() is none | some(:gap) { return }

  // Such a pattern could never match as it was meant to, and in a `not:` nobody would notice.
  if pieces.last() is some(last) and clash(last, piece) is some(reason) {
    fail BadPattern { reason }
  }

  if piece is :literal(more) and edit pieces.last() is some(:literal(text)) {
    text.add(more)
  } else {
    pieces.push(piece)
  }
}

// Says why the second piece can't follow the first, if it can't.
fn clash(first: Piece, second: Piece) -> Str? {
  run_together = "there's no telling where one part ends and the next begins"
  match (first, second) {
    (:line_end, _) => "[[$]] has to come last"
    (_, :line_start) => "[[^]] has to come first"
    (:blanks, :literal(text)) if blank.has(text[0]) => run_together
    (:token(kind, _), :literal(text)) if kind.has_digit(text[0]) => run_together
    (:token(kind, _), :token(next_kind, _)) if kind == :word or next_kind != :word => run_together
    else => none
  }
}

// This isn't a `clash`, since the mark and the digit may only have been joined up later.
fn spells_out_more_of_an_amount(pieces: [Piece]) -> Bool {
  for index, piece in pieces {
    if piece is :token(:amount, _)
        and pieces.get(index + 1) is some(:literal(text))
        and text.bytes is [',' | '.', '0'..='9', ..] {
      return true
    }
  }

  false
}

// Reads what follows a `[[`.
fn parse_placeholder(edit input: Scanner, line: Int, edit scope: Scope) -> Piece fails BadPattern {
  proved require scope.is_sound()

  claim scope.is_sound() and scope.names.size >= (old scope).names.size
  claim if succeeds { result.keeps_to((old scope).names.size, scope.names.size) }

  if input.eat(`"`) { return parse_quoted(edit input) }

  body = input.eat_until_text("]]").trim()
  if not input.eat("]]") { fail BadPattern { reason: "a [[ isn't closed" } }

  match body {
    ".." => :gap
    "^" => :line_start
    "$" => :line_end
    else => parse_token(body, line, edit scope)
  }
}

// Reads what follows a `[["`.
fn parse_quoted(edit input: Scanner) -> Piece fails BadPattern {
  text = input.eat_until_text(`"]]`)
  if not input.eat(`"]]`) { fail BadPattern { reason: `a [[" isn't closed` } }
  if text.is_empty() {
    fail BadPattern { reason: "there's nothing between the quotes" }
  }

  :literal(text)
}

fn parse_token(body: Str, line: Int, edit scope: Scope) -> Piece fails BadPattern {
  name = body[..body.skip(0, name_byte)]
  if name.is_empty() or name[0].is_digit() {
    fail BadPattern { reason: "[[{body}]] isn't a placeholder (for a plain [[, write [[\"[[\"]])" }
  }

  rest = body[name.size..].trim()
  kind_name = rest.strip_prefix(":") else return parse_reuse(body, line, edit scope)
  kind = Kind.from_name(kind_name.trim())
    else fail BadPattern { reason: "in [[{body}]], the kind has to be word, int, hex or amount" }

  if name == "_" { return :token(kind, :anything) }
  :token(kind, :capture(scope.declare(Name { text: name, kind, line })))
}

const operators = ascii_set("+-*")

// Reads a name by itself, or a formula that begins with one. Either may be rounded.
fn parse_reuse(body: Str, line: Int, edit scope: Scope) -> Piece fails BadPattern {
  formula = parse_formula(body, scope)
  slots = formula.slots()
  first = scope.names[slots[0]]
  if body == first.text {
    return :token(first.kind, :reuse(slots[0], Number.from_int(0), none))
  }

  offset = formula.offset()
  if slots.first_where(slot => scope.names[slot].kind == :word) is some(word) {
    use = if offset is none { "be in a formula" } else { "have an offset" }
    fail BadPattern { reason: "`{scope.names[word].text}` is a word, so it can't {use}" }
  }

  kind: Kind = if slots.any(slot => scope.names[slot].kind == :amount) {
    :amount
  } else {
    first.kind
  }

  if kind != :amount and body.has('.') {
    fail BadPattern { reason: "[[{body}]] can't have a fraction, since it names no amount" }
  }

  if kind != :amount and formula.places is not none {
    fail BadPattern { reason: "[[{body}]] can't be rounded, since it names no amount" }
  }

  if offset is some(constant) { return :token(kind, :reuse(slots[0], constant, body)) }
  slot = scope.declare(Name { text: body, kind, line, is_formula: true })
  :token(kind, :formula(slot, formula, body))
}

fn parse_formula(body: Str, scope: Scope) -> Formula fails BadPattern {
  claim if succeeds and scope.is_sound() { result.is_below(scope.names.size) }

  (sum, places) = cut_rounding(body)
  var terms = List<Term>(), input = scan.new(sum), operator: Char? = '+'
  while operator is some(mark) {
    if mark != '*' {
      terms.push(Term { coefficient: Number.from_int(if mark == '-' { -1 } else { 1 }) })
    }

    edit term = terms[terms.size - 1]
    operand = input.eat_until_one_of(operators).trim()
    if is_name(operand) {
      slot = scope.visible.get(operand)
        else fail BadPattern { reason: "`{operand}` hasn't been captured" }
      term.slots.push(slot)
    } else if operand.words().has("round") {
      fail BadPattern {
        reason: "in [[{body}]], `round` has to come once, at the end, with one digit after it",
      }
    } else {
      constant = parse_constant(operand) else fail BadPattern {
        reason: "[[{body}]] isn't a formula, such as [[at+4]], [[at-0x10]] or [[qty*price-0.50]]",
      }

      term.coefficient = term.coefficient.mul(constant)
    }

    operator = input.next()
  }

  Formula { terms, places }
}

// Takes a final `round 2` off a formula. Any other `round` may be a name, as in `a + round -1`.
fn cut_rounding(body: Str) -> (Str, Size?) {
  if body.bytes is [.., ' ', digit]
      and digit.to_digit(10) is some(places)
      and body[..body.size - 1].trim_chars(" ").strip_suffix(" round") is some(sum) {
    (sum, places)
  } else {
    (body, none)
  }
}

fn is_name(text: Str) -> Bool {
  not text.is_empty() and not text[0].is_digit() and text.skip(0, name_byte) == text.size
}

fn parse_constant(text: Str) -> Number? {
  if text.strip_prefix("0x") is some(hex) {
    return Number.whole((try big.Nat.parse_radix(hex, 16, hex.size)).to_integer())
  }

  (whole, fraction) = text.cut('.')
  if whole.is_empty() or fraction == "" { return none }
  digits = whole + (fraction else "")
  Number.new((try big.Nat.parse_decimal(digits, digits.size)).to_integer(), fraction?.size else 0)
}
