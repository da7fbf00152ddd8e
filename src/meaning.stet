// What it means for a pattern to match. Only claims use this, and the search is proved against it.
part meaning_proof

import ./minus { has_signed_prefix, skips_minus, spells_out_minus }
import ./names { Slot, Values }
import ./pattern { Pattern, Piece, Role }
import ./span { Span }
import ./token { Kind }
import ./value { Value }
import ./word { is_inside_word }

// The pattern matches just this stretch of the text, if each name stands for its entry in `values`.
pub spec fn matches_at(pattern: Pattern, text: [u8], start: Int, end: Int, values: Values) -> Bool {
  start < end and rest_matches(pattern.pieces, 0, text, start, end, values)
}

// The stretch can be cut into a part for each of the pieces from `index` on.
pub spec fn rest_matches(
  pieces: [Piece],
  index: Int,
  text: [u8],
  start: Int,
  end: Int,
  values: Values,
) -> Bool {
  decreases pieces.size - index

  claim if result { start <= end }

  if not (0 <= index < pieces.size) { return start == end }
  any cut in start..=end {
    piece_matches(pieces, index, text, start, cut, values)
      and rest_matches(pieces, index + 1, text, cut, end, values)
  }
}

pub spec fn piece_matches(
  pieces: [Piece],
  index: Int,
  text: [u8],
  start: Int,
  end: Int,
  values: Values,
) -> Bool {
  0 <= index < pieces.size and 0 <= start <= end <= text.size and match pieces[index] {
    :literal(literal) => end == start + literal.size and appears_at(text, literal, start)
    :gap => every at in start..end { text[at] != '\n' }
    :line_start => start == end and (start == 0 or text[start - 1] == '\n')
    :line_end => start == text.size or text[start..end] == "\n" or text[start..end] == "\r\n"
    :word_edge => start == end and not is_inside_word(text, start)
    :blanks => (every at in start..end { is_blank_at(text, at) })
      and not is_blank_at(text, end)
      and (is_blank_at(text, end - 1)
        or pieces.get(index - 1) is some(:line_start)
        or pieces.get(index + 1) is some(:line_end))
    :token(kind, role) => is_token(kind, pieces, index, text, start, end)
      and plays(role, value_of(kind, pieces, index, text, start, end), values)
  }
}

spec fn is_blank_at(text: [u8], at: Int) -> Bool { 0 <= at < text.size and text[at] is ' ' | '\t' }

// The stretch is a whole word or number, except on a side where the pattern spells out what it
// touches. Even there, only a word can end early, and a number keeps a minus that isn't spelled
// out.
pub spec fn is_token(
  kind: Kind,
  pieces: [Piece],
  index: Int,
  text: [u8],
  start: Int,
  end: Int,
) -> Bool {
  0 <= start < end <= text.size
    and (is_spelled_out(pieces, index - 1) or not kind.is_tail(text, start))
    and (is_spelled_out(pieces, index - 1) or not skips_minus(kind, text, start, 0))
    and not (pieces.get(index - 1) is some(:literal(spelled))
      and skips_minus(kind, text, start, spelled.size))
    and kind.end_from(text, start) is some(longest)
    and longest <= text.size
    and (goes_on(pieces, index + 1) or not kind.is_head(text, longest))
    and (end == longest
      or end < longest and kind == :word and pieces.get(index + 1) is some(:literal(_)))
}

spec fn is_spelled_out(pieces: [Piece], index: Int) -> Bool {
  pieces.get(index) is some(:literal(_) | :token(_, _))
}

// A dot with nothing spelled out after it is a full stop, and doesn't carry a number on.
spec fn goes_on(pieces: [Piece], index: Int) -> Bool {
  is_spelled_out(pieces, index)
    and (pieces[index] is not :literal(".") or is_spelled_out(pieces, index + 1))
}

// A capture has its name's value, a reuse has that value plus its offset, and a formula has the
// value that it comes to.
pub spec fn plays(role: Role, own: Value?, values: Values) -> Bool {
  match role {
    :anything => true
    :capture(slot) => values.has(slot) and values.get(slot) == own
    :reuse(slot, offset, _) => own is some(value)
      and values.get(slot) is some(captured)
      and value.is_offset_from(captured, offset)
    :formula(slot, formula, _) =>
      own is some(:number(number)) and formula.comes_to(number, values) and values.get(slot) == own
  }
}

// A number is negative if it has a minus before its prefix, and the pattern doesn't spell that out.
pub spec fn value_of(
  kind: Kind,
  pieces: [Piece],
  index: Int,
  text: [u8],
  start: Int,
  end: Int,
) -> Value? {
  opaque

  if not (0 <= index <= pieces.size and 0 <= start <= end <= text.size) { return none }
  token = text[start..end]
  is_one =
    kind == :word or kind.end_from(token, 0) returns _ and kind.end_from(token, 0) == token.size
  if not (is_one and kind.value_of(token) returns _) { return none }

  if has_signed_prefix(kind, text, start) and not spells_out_minus(pieces, index) {
    kind.value_of(token).made_negative()
  } else {
    kind.value_of(token)
  }
}

// `values` has what's known about each name that the pattern takes from earlier checks.
pub spec fn respects(values: Values, known: Values, pattern: Pattern) -> Bool {
  every slot: Slot {
    if pattern.mentions(slot) and known.has(slot) and not pattern.captures(slot) {
      values.get(slot) == known.get(slot)
    }
  }
}

// Each formula that a search can't work out from what's known comes to the number that it matched.
pub spec fn balances(values: Values, known: Values, pattern: Pattern) -> Bool {
  every piece in pattern.pieces {
    if piece is :token(_, :formula(slot, formula, _)) and pattern.is_open(formula, known) {
      values.get(slot) is some(:number(number)) and formula.comes_to(number, values)
    }
  }
}

// Some match of the pattern begins at `start` and ends by `limit`, for some values of the names
// that it captures or that aren't known yet.
pub spec fn occurs_at(pattern: Pattern, text: [u8], start: Int, limit: Int, known: Values) -> Bool {
  any values: Values {
    respects(values, known, pattern)
      and any end in start..=limit { matches_at(pattern, text, start, end, values) }
  }
}

pub spec fn occurs_in(pattern: Pattern, text: [u8], region: Span, known: Values) -> Bool {
  any start in region.start..region.end { occurs_at(pattern, text, start, region.end, known) }
}
