// What it means for a pattern to match. Only claims use this, and the search is proved against it.
import unicode

import ./minus { has_signed_prefix, skips_minus, spells_out_minus }
import ./names { Slot, Values }
import ./pattern { Pattern, Piece, Role }
import ./span { Span }
import ./token { Kind }
import ./value { Value }
import ./word { ends_in_word, is_inside_word, is_word_byte_at, last_char }

// The pattern matches just this stretch of the text, if each name stands for its entry in `values`.
pub spec fn matches_at(pattern: Pattern, text: [u8], start: Int, end: Int, values: Values) -> Bool {
  start < end and rest_matches(pattern.pieces, 0, text, start, end, values)
}

// The stretch can be cut into a part for each of the pieces from `index` on.
pub spec fn rest_matches(
  pieces: [Piece],
  index: Int,
  text: [u8],
  start: Int,
  end: Int,
  values: Values,
) -> Bool {
  decreases pieces.size - index

  claim if result { start <= end }

  if not (0 <= index < pieces.size) { return start == end }
  any cut in start..=end {
    piece_matches(pieces, index, text, start, cut, values)
      and rest_matches(pieces, index + 1, text, cut, end, values)
  }
}

pub spec fn piece_matches(
  pieces: [Piece],
  index: Int,
  text: [u8],
  start: Int,
  end: Int,
  values: Values,
) -> Bool {
  0 <= index < pieces.size and 0 <= start <= end <= text.size and match pieces[index] {
    :literal(literal) => end == start + literal.size and appears_at(text, literal, start)
    :gap => every at in start..end { text[at] != '\n' }
    :line_start => start == end and (start == 0 or text[start - 1] == '\n')
    :line_end => start == text.size or text[start..end] == "\n" or text[start..end] == "\r\n"
    :word_edge => start == end and not is_inside_word(text, start)
    :blanks => (every at in start..end { is_blank_at(text, at) })
      and not is_blank_at(text, end)
      and (is_blank_at(text, end - 1)
        or pieces.get(index - 1) is some(:line_start)
        or pieces.get(index + 1) is some(:line_end))
    :token(kind, role) => is_token(kind, pieces, index, text, start, end)
      and plays(role, value_of(kind, pieces, index, text, start, end), values)
  }
}

spec fn is_blank_at(text: [u8], at: Int) -> Bool { 0 <= at < text.size and text[at] is ' ' | '\t' }

// The stretch is a whole word or number, except on a side where the pattern spells out what it
// touches. Even there, only a word can end early, and a number keeps a minus that isn't spelled
// out.
pub spec fn is_token(
  kind: Kind,
  pieces: [Piece],
  index: Int,
  text: [u8],
  start: Int,
  end: Int,
) -> Bool {
  0 <= start < end <= text.size
    and (is_spelled_out(pieces, index - 1) or not kind.is_tail(text, start))
    and (is_spelled_out(pieces, index - 1) or not skips_minus(kind, text, start, 0))
    and not (pieces.get(index - 1) is some(:literal(spelled))
      and skips_minus(kind, text, start, spelled.size))
    and kind.end_from(text, start) is some(longest)
    and longest <= text.size
    and (goes_on(pieces, index + 1) or not kind.is_head(text, longest))
    and (end == longest
      or end < longest and kind == :word and pieces.get(index + 1) is some(:literal(_)))
}

spec fn is_spelled_out(pieces: [Piece], index: Int) -> Bool {
  pieces.get(index) is some(:literal(_) | :token(_, _))
}

// A dot with nothing spelled out after it is a full stop, and doesn't carry a number on.
spec fn goes_on(pieces: [Piece], index: Int) -> Bool {
  is_spelled_out(pieces, index)
    and (pieces[index] is not :literal(".") or is_spelled_out(pieces, index + 1))
}

// A capture has its name's value, a reuse has that value plus its offset, and a formula has the
// value that it comes to.
pub spec fn plays(role: Role, own: Value?, values: Values) -> Bool {
  match role {
    :anything => true
    :capture(slot) => values.has(slot) and values.get(slot) == own
    :reuse(slot, offset, _) => own is some(value)
      and values.get(slot) is some(captured)
      and value.is_offset_from(captured, offset)
    :formula(slot, formula, _) =>
      own is some(:number(number)) and formula.comes_to(number, values) and values.get(slot) == own
  }
}

// A number is negative if it has a minus before its prefix, and the pattern doesn't spell that out.
pub spec fn value_of(
  kind: Kind,
  pieces: [Piece],
  index: Int,
  text: [u8],
  start: Int,
  end: Int,
) -> Value? {
  opaque

  if not (0 <= index <= pieces.size and 0 <= start <= end <= text.size) { return none }
  token = text[start..end]
  is_one =
    kind == :word or kind.end_from(token, 0) returns _ and kind.end_from(token, 0) == token.size
  if not (is_one and kind.value_of(token) returns _) { return none }

  if has_signed_prefix(kind, text, start) and not spells_out_minus(pieces, index) {
    kind.value_of(token).made_negative()
  } else {
    kind.value_of(token)
  }
}

// `values` has what's known about each name that the pattern takes from earlier checks.
pub spec fn respects(values: Values, known: Values, pattern: Pattern) -> Bool {
  every slot: Slot {
    if pattern.mentions(slot) and known.has(slot) and not pattern.captures(slot) {
      values.get(slot) == known.get(slot)
    }
  }
}

// Each formula that a search can't work out from what's known comes to the number that it matched.
pub spec fn balances(values: Values, known: Values, pattern: Pattern) -> Bool {
  every piece in pattern.pieces {
    if piece is :token(_, :formula(slot, formula, _)) and pattern.is_open(formula, known) {
      values.get(slot) is some(:number(number)) and formula.comes_to(number, values)
    }
  }
}

// Some match of the pattern begins at `start` and ends by `limit`, for some values of the names
// that it captures or that aren't known yet.
pub spec fn occurs_at(pattern: Pattern, text: [u8], start: Int, limit: Int, known: Values) -> Bool {
  any values: Values {
    respects(values, known, pattern)
      and any end in start..=limit { matches_at(pattern, text, start, end, values) }
  }
}

pub spec fn occurs_in(pattern: Pattern, text: [u8], region: Span, known: Values) -> Bool {
  any start in region.start..region.end { occurs_at(pattern, text, start, region.end, known) }
}

// The literal lies between `start` and `end`, with no line break before it.
pub spec fn is_later_on_line(text: [u8], literal: [u8], start: Int, end: Int) -> Bool {
  any at in start..=end - literal.size {
    appears_at(text, literal, at) and every between in start..at { text.get(between) != '\n' }
  }
}

// This is why a search may skip the lines that lack one.
pub proof fn a_match_has_each_literal(
  pattern: Pattern,
  index: Size,
  text: [u8],
  start: Int,
  limit: Int,
  known: Values,
) {
  claim if pattern.pieces.get(index) is some(:literal(literal))
      and occurs_at(pattern, text, start, limit, known) {
    is_later_on_line(text, literal, start, limit)
  }

  if pattern.pieces.get(index) is some(:literal(literal)) {
    prove every values: Values {
      every end in start..=limit {
        if rest_matches(pattern.pieces, 0, text, start, end, values) {
          is_later_on_line(text, literal, start, end)
        }
      }
    } by {
      the_rest_has_each_literal(pattern, 0, index, text, start, end, values)
    }
  }
}

proof fn the_rest_has_each_literal(
  pattern: Pattern,
  first: Int,
  index: Size,
  text: [u8],
  start: Int,
  end: Int,
  values: Values,
) {
  require 0 <= first <= index < pattern.pieces.size

  decreases index - first

  claim if pattern.pieces[index] is :literal(literal)
      and rest_matches(pattern.pieces, first, text, start, end, values) {
    is_later_on_line(text, literal, start, end)
  }

  if first < index and pattern.pieces[index] is :literal(literal) {
    prove every cut in start..=end {
      if piece_matches(pattern.pieces, first, text, start, cut, values)
          and rest_matches(pattern.pieces, first + 1, text, cut, end, values) {
        is_later_on_line(text, literal, start, end)
      }
    } by {
      the_rest_has_each_literal(pattern, first + 1, index, text, cut, end, values)
    }
  }
}

// Unless the pattern spells out what it touches, a reused word is that word, and isn't part of a
// longer one. This guards against a slip in `is_token` or in what that calls.
pub proof fn a_reused_word_is_exact(
  pieces: [Piece],
  index: Size,
  text: [u8],
  start: Size,
  end: Size,
  values: Values,
) {
  require piece_matches(pieces, index, text, start, end, values)

  claim if pieces[index] is :token(:word, :reuse(slot, ..)) {
    values.get(slot) is some(:word(word)) and word.bytes == text[start..end]
  }

  claim if pieces[index] is :token(_, _) {
    (is_spelled_out(pieces, index - 1) or not is_word_byte_at(text, start - 1))
      and (is_spelled_out(pieces, index + 1) or not is_word_byte_at(text, end))
  }
}

// An amount has all of its digits, whatever the pattern spells out beside it.
pub proof fn an_amount_is_never_part_of_a_number(
  pieces: [Piece],
  index: Size,
  text: [u8],
  start: Size,
  end: Size,
  values: Values,
) {
  require piece_matches(pieces, index, text, start, end, values)
  require pieces[index] is :token(:amount, _)

  claim is_digit_at(text, end - 1) and not is_digit_at(text, end)
  claim not (text.get(end) is some(',' | '.') and is_digit_at(text, end + 1))
  claim if text[start] is '0'..='9' | '.' { not is_digit_at(text, start - 1) }
  claim if is_digit_at(text, start) and text.get(start - 1) is some(',' | '.') {
    not is_digit_at(text, start - 2)
  }

  // Nor is it the 05 of .05.
  claim if is_digit_at(text, start) and text.get(start - 1) == '.' {
    text.get(start - 2) is not none | some(' ' | '\t' | '\n' | '-' | '$' | '(')
      and (text[start - 2] == '.' or ends_in_word(text[..start - 1]))
  }
}

spec fn is_digit_at(text: [u8], at: Int) -> Bool { text.get(at) is some('0'..='9') }

// If an amount begins after its minus, the pattern spells out all the text from that minus on.
pub proof fn an_amount_keeps_its_minus(
  pieces: [Piece],
  index: Size,
  text: [u8],
  minus_at: Size,
  minus: [u8],
  currency: [u8],
  start: Size,
  end: Size,
  values: Values,
) {
  require piece_matches(pieces, index, text, start, end, values)
  require pieces[index] is :token(:amount, _)
  require minus == "-" or minus == "−"
  require currency == "" or currency == "$" or currency == "€" or currency == "£" or currency == "¥"

  // The minus isn't a dash, and has the number after it, or a currency sign and then the number.
  spec body = minus_at + minus.size + currency.size

  require appears_at(text, minus, minus_at) and appears_at(text, currency, minus_at + minus.size)
  require text.get(body) is some('0'..='9' | '.') and not ends_in_word(text[..minus_at])

  claim if start == minus_at + minus.size or start == body {
    is_spelled_out(pieces, index - 1)
      and if pieces[index - 1] is :literal(spelled) { start - spelled.size < minus_at + minus.size }
  }
}

// An amount with a minus before its currency isn't taken as positive, unless that's spelled out.
pub proof fn a_minus_reaches_across_a_currency(
  pieces: [Piece],
  index: Size,
  text: [u8],
  minus_at: Size,
  minus: [u8],
  currency_at: Size,
  body: Size,
  start: Size,
  end: Size,
  values: Values,
) {
  require piece_matches(pieces, index, text, start, end, values)
  require pieces[index] is :token(:amount, _) and (start == currency_at or start == body)
  require minus == "-" or minus == "−"
  require appears_at(text, minus, minus_at) and not ends_in_word(text[..minus_at])
  require minus_at + minus.size <= currency_at <= minus_at + minus.size + 3
  require every at in minus_at + minus.size..currency_at { text.get(at) is some('A'..='Z') }
  require text.get(body) is some('0'..='9' | '.')
  require text[..body].decode_char(currency_at) is some((sign, size))
    and unicode.category(sign) == :currency_symbol
    and body == currency_at + size

  claim has_minus_before(pieces, index) or not stands_for_positive(pieces[index], values)

  prove last_char(text[..body]) is some((_, at)) and at == currency_at
  prove has_signed_prefix(:amount, text, start)

  a_signed_prefix_counts(:amount, pieces, index, text, start, end, values)
}

// Nor is a hex number whose placeholder begins after its -0x.
pub proof fn a_minus_reaches_across_0x(
  pieces: [Piece],
  index: Size,
  text: [u8],
  minus_at: Size,
  start: Size,
  end: Size,
  values: Values,
) {
  require piece_matches(pieces, index, text, start, end, values)
  require pieces[index] is :token(:hex, _) and start >= minus_at + 3
  require text[minus_at..end] is ['-', '0', 'x' | 'X', _, ..] and not ends_in_word(text[..minus_at])
  require every at in minus_at + 3..end { text[at] is '0'..='9' | 'a'..='f' | 'A'..='F' }

  claim has_minus_before(pieces, index) or not stands_for_positive(pieces[index], values)

  a_signed_prefix_counts(:hex, pieces, index, text, start, end, values)
}

proof fn a_signed_prefix_counts(
  kind: Kind,
  pieces: [Piece],
  index: Size,
  text: [u8],
  start: Size,
  end: Size,
  values: Values,
) {
  require piece_matches(pieces, index, text, start, end, values)
  require pieces[index] is :token(own, _) and own == kind and has_signed_prefix(kind, text, start)

  claim has_minus_before(pieces, index) or not stands_for_positive(pieces[index], values)

  prove if spells_out_minus(pieces, index) { has_minus_before(pieces, index) }
  prove if not spells_out_minus(pieces, index)
      and value_of(kind, pieces, index, text, start, end) is some(:number(number)) {
    number.fraction().top <= 0
  } by {
    unfold value_of(kind, pieces, index, text, start, end) 1
  }
}

// The pattern has a minus, and then only text and words up to this piece.
spec fn has_minus_before(pieces: [Piece], index: Int) -> Bool {
  any i, piece in pieces {
    i < index
      and piece is :literal(spelled)
      and (spelled.contains("-") or spelled.contains("−"))
      and every j in i..index { pieces.get(j) is some(:literal(_) | :token(:word, _)) }
  }
}

spec fn stands_for_positive(piece: Piece, values: Values) -> Bool {
  slot = piece.slot() else return false
  some(:number(number)) = values.get(slot) else return false
  if piece is :token(_, :reuse(_, offset, _)) {
    number.fraction().plus(offset.fraction()).top > 0
  } else {
    number.fraction().top > 0
  }
}

// If a number's placeholder takes the front of a fraction, the pattern goes on to spell out the dot
// and something after it.
pub proof fn a_fraction_has_to_be_spelled_out(
  pieces: [Piece],
  index: Size,
  text: [u8],
  start: Size,
  end: Size,
  match_end: Size,
  values: Values,
) {
  require piece_matches(pieces, index, text, start, end, values)
  require rest_matches(pieces, index + 1, text, end, match_end, values)

  claim if pieces[index] is :token(:int | :hex, _) and text[end..] is ['.', '0'..='9', ..] {
    pieces.get(index + 1) is some(:literal(spelled))
      and appears_at(text, spelled, end)
      and (spelled.size != 1 or pieces.get(index + 2) is some(:literal(_) | :token(_, _)))
  }
}
