// When a minus in front of a token is the sign of its number. One that's inside the token always
// is, and `Kind.value_of` reads that. One that's outside it is never just passed over:
// - If it's right before the number, as in -5 or -$5, the token can't begin after it.
// - If it's before a prefix, as in -US$5 or -0x10, the token can, but its value is negative.
// Neither applies to a minus that follows a word, or that the pattern spells out.
import unicode

import ./amount { signs_of, trailing_currency, trailing_minus }
import ./pattern { Piece }
import ./span { Span }
import ./token { Kind, hex_digit }
import ./value { Value }
import ./word { ends_in_word, is_space_or_edge_at, last_char }

// After a word, as in 3-5, a minus is a dash and not a sign.
fn ends_in_sign(text: [u8]) -> Bool {
  minus = trailing_minus(text)
  minus > 0 and not ends_in_word(text[..text.size - minus])
}

// Whether the piece at `index` can't begin at `start`, because its number would lose its minus.
pub fn would_lose_minus(kind: Kind, pieces: [Piece], index: Size, text: [u8], start: Size) -> Bool {
  require start <= text.size

  spelled_size = match pieces.get(index - 1) {
    some(:literal(spelled)) => spelled.size
    some(:token(_, _)) => return false
    else => 0
  }

  skips_minus(kind, text, start, spelled_size)
}

// Whether a token that begins here would leave out the minus that's right before its number, and
// that minus isn't among the bytes before it that the pattern spells out.
pub fn skips_minus(kind: Kind, text: [u8], start: Size, spelled_size: Size) -> Bool {
  require start <= text.size

  claim if kind is :int | :hex and text[..start] is [.., ' ', '-'] and text.get(start) != '-' {
    result == (spelled_size == 0)
  }

  claim if is_space_or_edge_at(text, start - 1) { not result }

  before = text[..start]
  match kind {
    :word => false
    :int | :hex =>
      spelled_size == 0 and before is [.., '-'] and text.get(start) != '-' and ends_in_sign(before)
    :amount => {
      signs = signs_of(text[start..])
      currency = if signs.has_currency { 0 } else { trailing_currency(before) }
      not signs.has_minus and spelled_size <= currency and ends_in_sign(before[..start - currency])
    }
  }
}

// Returns the value of the token that the piece at `index` took, with any minus before its prefix.
pub fn signed_value(kind: Kind, pieces: [Piece], index: Size, text: [u8], token: Span) -> Value {
  value = kind.value_of(text[token.start..token.end])
  if has_signed_prefix(kind, text, token.start) and not spells_out_minus(pieces, index) {
    value.made_negative()
  } else {
    value
  }
}

// Whether the token that begins here is in a number that has a minus before its prefix. That's 0x
// for a hex, and up to three capitals and any currency sign for an amount.
pub fn has_signed_prefix(kind: Kind, text: [u8], start: Size) -> Bool {
  require start <= text.size

  match kind {
    :word | :int => false
    :hex => {
      body = start + kind.size_before_digits(text[start..])
      x = text[..body].find_last_where(byte => not hex_digit.has(byte)) else return false
      text[..x + 1] is [.., '-', '0', 'x' | 'X'] and ends_in_sign(text[..x - 1])
    }
    :amount => {
      body = start + signs_of(text[start..]).size
      currency_at = currency_start(text[..body]) else return false
      ends_in_sign(text[..currency_at - trailing_capitals(text[..currency_at])])
    }
  }
}

// Whether the pattern has a minus in the text and the words that lead up to this piece. If the
// piece is a number with a minus before its prefix, they then cover that minus, since a prefix has
// none.
pub fn spells_out_minus(pieces: [Piece], index: Size) -> Bool {
  require index <= pieces.size

  for piece in reverse pieces[..index] {
    match piece {
      :literal(text) => if text.contains("-") or text.contains("−") { return true }
      :token(:word, _) => {}
      else => break
    }
  }

  false
}

// Returns the size of the 0x, or of the capitals and the currency sign, that a text ends with. It
// needn't have both of those.
pub fn trailing_prefix(kind: Kind, text: [u8]) -> Size {
  match kind {
    :word | :int => 0
    :hex => if text is [.., '0', 'x' | 'X'] { 2 } else { 0 }
    :amount => {
      end = currency_start(text) else text.size
      text.size - end + trailing_capitals(text[..end])
    }
  }
}

// Returns where the text's last character begins, if that's any of Unicode's currency signs.
fn currency_start(text: [u8]) -> Size? {
  (last, start) = try last_char(text)
  if unicode.category(last) == :currency_symbol { start } else { none }
}

table trailing_capitals(text: [u8]) -> Size {
  [.., 'A'..='Z', 'A'..='Z', 'A'..='Z'] => 3
  [.., 'A'..='Z', 'A'..='Z']            => 2
  [.., 'A'..='Z']                       => 1
  else                                  => 0
}
