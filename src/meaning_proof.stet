// What follows from the meaning of a match, for words, amounts, minuses and fractions. These are
// README.md's promises, and they would catch a slip in the definitions or in the code that those
// call.
part of meaning

import unicode

import ./word { ends_in_word, is_word_byte_at, last_char }

// Unless the pattern spells out what it touches, a reused word is that word, and isn't part of a
// longer one.
pub proof fn a_reused_word_is_exact(
  pieces: [Piece],
  index: Size,
  text: [u8],
  start: Size,
  end: Size,
  values: Values,
) {
  require piece_matches(pieces, index, text, start, end, values)

  claim if pieces[index] is :token(:word, :reuse(slot, ..)) {
    values.get(slot) is some(:word(word)) and word.bytes == text[start..end]
  }

  claim if pieces[index] is :token(_, _) {
    (is_spelled_out(pieces, index - 1) or not is_word_byte_at(text, start - 1))
      and (is_spelled_out(pieces, index + 1) or not is_word_byte_at(text, end))
  }
}

// An amount has all of its digits, whatever the pattern spells out beside it.
pub proof fn an_amount_is_never_part_of_a_number(
  pieces: [Piece],
  index: Size,
  text: [u8],
  start: Size,
  end: Size,
  values: Values,
) {
  require piece_matches(pieces, index, text, start, end, values)
  require pieces[index] is :token(:amount, _)

  claim is_digit_at(text, end - 1) and not is_digit_at(text, end)
  claim not (text.get(end) is some(',' | '.') and is_digit_at(text, end + 1))
  claim if text[start] is '0'..='9' | '.' { not is_digit_at(text, start - 1) }
  claim if is_digit_at(text, start) and text.get(start - 1) is some(',' | '.') {
    not is_digit_at(text, start - 2)
  }

  // Nor is it the 05 of .05.
  claim if is_digit_at(text, start) and text.get(start - 1) == '.' {
    text.get(start - 2) is not none | some(' ' | '\t' | '\n' | '-' | '$' | '(')
      and (text[start - 2] == '.' or ends_in_word(text[..start - 1]))
  }
}

spec fn is_digit_at(text: [u8], at: Int) -> Bool { text.get(at) is some('0'..='9') }

// If an amount begins after its minus, the pattern spells out all the text from that minus on.
pub proof fn an_amount_keeps_its_minus(
  pieces: [Piece],
  index: Size,
  text: [u8],
  minus_at: Size,
  minus: [u8],
  currency: [u8],
  start: Size,
  end: Size,
  values: Values,
) {
  require piece_matches(pieces, index, text, start, end, values)
  require pieces[index] is :token(:amount, _)
  require minus == "-" or minus == "−"
  require currency == "" or currency == "$" or currency == "€" or currency == "£" or currency == "¥"

  // The minus isn't a dash, and has the number after it, or a currency sign and then the number.
  spec body = minus_at + minus.size + currency.size

  require appears_at(text, minus, minus_at) and appears_at(text, currency, minus_at + minus.size)
  require text.get(body) is some('0'..='9' | '.') and not ends_in_word(text[..minus_at])

  claim if start == minus_at + minus.size or start == body {
    is_spelled_out(pieces, index - 1)
      and if pieces[index - 1] is :literal(spelled) { start - spelled.size < minus_at + minus.size }
  }
}

// An amount with a minus before its currency isn't taken as positive, unless that's spelled out.
pub proof fn a_minus_reaches_across_a_currency(
  pieces: [Piece],
  index: Size,
  text: [u8],
  minus_at: Size,
  minus: [u8],
  currency_at: Size,
  body: Size,
  start: Size,
  end: Size,
  values: Values,
) {
  require piece_matches(pieces, index, text, start, end, values)
  require pieces[index] is :token(:amount, _) and (start == currency_at or start == body)
  require minus == "-" or minus == "−"
  require appears_at(text, minus, minus_at) and not ends_in_word(text[..minus_at])
  require minus_at + minus.size <= currency_at <= minus_at + minus.size + 3
  require every at in minus_at + minus.size..currency_at { text.get(at) is some('A'..='Z') }
  require text.get(body) is some('0'..='9' | '.')
  require text[..body].decode_char(currency_at) is some((sign, size))
    and unicode.category(sign) == :currency_symbol
    and body == currency_at + size

  claim has_minus_before(pieces, index) or not stands_for_positive(pieces[index], values)

  prove last_char(text[..body]) is some((_, at)) and at == currency_at
  prove has_signed_prefix(:amount, text, start)

  a_signed_prefix_counts(:amount, pieces, index, text, start, end, values)
}

// Nor is a hex number whose placeholder begins after its -0x.
pub proof fn a_minus_reaches_across_0x(
  pieces: [Piece],
  index: Size,
  text: [u8],
  minus_at: Size,
  start: Size,
  end: Size,
  values: Values,
) {
  require piece_matches(pieces, index, text, start, end, values)
  require pieces[index] is :token(:hex, _) and start >= minus_at + 3
  require text[minus_at..end] is ['-', '0', 'x' | 'X', _, ..] and not ends_in_word(text[..minus_at])
  require every at in minus_at + 3..end { text[at] is '0'..='9' | 'a'..='f' | 'A'..='F' }

  claim has_minus_before(pieces, index) or not stands_for_positive(pieces[index], values)

  a_signed_prefix_counts(:hex, pieces, index, text, start, end, values)
}

proof fn a_signed_prefix_counts(
  kind: Kind,
  pieces: [Piece],
  index: Size,
  text: [u8],
  start: Size,
  end: Size,
  values: Values,
) {
  require piece_matches(pieces, index, text, start, end, values)
  require pieces[index] is :token(own, _) and own == kind and has_signed_prefix(kind, text, start)

  claim has_minus_before(pieces, index) or not stands_for_positive(pieces[index], values)

  prove if spells_out_minus(pieces, index) { has_minus_before(pieces, index) }
  prove if not spells_out_minus(pieces, index)
      and value_of(kind, pieces, index, text, start, end) is some(:number(number)) {
    number.fraction().top <= 0
  } by {
    unfold value_of(kind, pieces, index, text, start, end) 1
  }
}

// The pattern has a minus, and then only text and words up to this piece.
spec fn has_minus_before(pieces: [Piece], index: Int) -> Bool {
  any i, piece in pieces {
    i < index
      and piece is :literal(spelled)
      and (spelled.contains("-") or spelled.contains("−"))
      and every j in i..index { pieces.get(j) is some(:literal(_) | :token(:word, _)) }
  }
}

spec fn stands_for_positive(piece: Piece, values: Values) -> Bool {
  slot = piece.slot() else return false
  some(:number(number)) = values.get(slot) else return false
  if piece is :token(_, :reuse(_, offset, _)) {
    number.fraction().plus(offset.fraction()).top > 0
  } else {
    number.fraction().top > 0
  }
}

// If a number's placeholder takes the front of a fraction, the pattern goes on to spell out the dot
// and something after it.
pub proof fn a_fraction_has_to_be_spelled_out(
  pieces: [Piece],
  index: Size,
  text: [u8],
  start: Size,
  end: Size,
  match_end: Size,
  values: Values,
) {
  require piece_matches(pieces, index, text, start, end, values)
  require rest_matches(pieces, index + 1, text, end, match_end, values)

  claim if pieces[index] is :token(:int | :hex, _) and text[end..] is ['.', '0'..='9', ..] {
    pieces.get(index + 1) is some(:literal(spelled))
      and appears_at(text, spelled, end)
      and (spelled.size != 1 or pieces.get(index + 2) is some(:literal(_) | :token(_, _)))
  }
}
