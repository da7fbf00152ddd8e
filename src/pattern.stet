// What a check looks for. pattern_parser.stet reads one, and meaning.stet says what it matches.
part pattern_proof

import ./formula { Formula }
import ./names { Slot, Values }
import ./number { Number }
import ./token { Kind }
import ./value { Value }

pub const blank = ascii_set(" \t")

pub type Piece =
  | literal(Text)
  | blanks  // A whole run of spaces and tabs.
  | token(Kind, Role)
  | gap  // Any text within the line, and as little as will do.
  | line_start
  | line_end   // This takes the line break too, so that even an empty line has text to claim.
  | word_edge  // Anywhere but inside a word. It takes no text.

// `source` is how an offset or a formula was written, for reports.
pub type Role =
  | anything
  | capture(Slot)
  | reuse(Slot, offset: Number, source: Text?)
  | formula(Slot, Formula, source: Text)  // It captures what it matches, in a slot of its own.

// Returns the value that a reuse or a formula has to match, if its names are known.
pub fn Role.wanted(self, known: Values) -> Value? {
  match self {
    :anything | :capture(_) => none
    :reuse(slot, offset, _) => known.get(slot)?.plus(offset)
    :formula(_, formula, _) => :number(try formula.value_in([], known))
  }
}

pub fn Piece.takes_line_break(self) -> Bool {
  self is :line_end or self is :literal(text) and text.has('\n')
}

pub fn Piece.slot(self) -> Slot? {
  if self is :token(_, :capture(slot) | :reuse(slot, ..) | :formula(slot, ..)) {
    slot
  } else {
    none
  }
}

fn Piece.slots(self) -> List<Slot> {
  claim result == @slot_list()

  if self is :token(_, :formula(slot, formula, _)) { return formula.slots() + [slot] }
  if @slot() is some(slot) { [slot] } else { [] }
}

// A pattern has at least one piece that takes some text, so none of its matches is empty.
pub type Pattern {
  pub readonly pieces: List<Piece>,

  // The slots that it captures or reuses, once for each time that it does.
  pub readonly slots: List<Slot>,
} where every i in 0..pieces.size - 1 { not pieces[i].takes_line_break() }
  claim @slots == @pieces.flat_map(piece => piece.slot_list())
  claim captures_come_first(@pieces)

// Why a pattern's source was refused.
pub data BadPattern { reason: Text }

pub fn Pattern.new(take pieces: List<Piece>) -> Pattern {
  proved require captures_come_first(pieces)

  slots = pieces.flat_map(piece => piece.slots())
  Pattern { pieces, slots }
}

pub fn Pattern.repeats(self, slot: Slot) -> Bool {
  claim if @has_twice(slot) { result } by { counts_a_slot_twice(self, slot) }

  @slots.count(other => other == slot) > 1
}

pub fn Pattern.repeats_a_slot(self) -> Bool { @slots.any(slot => @repeats(slot)) }

pub fn Pattern.leaves_open(self, formula: Formula, known: Values) -> Bool {
  claim result == @is_open(formula, known)

  formula.terms.any(term => term.slots.any(slot => not known.has(slot) and not @has_capture(slot)))
}

fn Pattern.has_capture(self, slot: Slot) -> Bool {
  @pieces.any(piece => piece is :token(_, :capture(own) | :formula(own, ..)) and own == slot)
}
