// The words and numbers that placeholders stand for.
import big { Integer }

import ./amount
import ./number { Number, decimal_digit }
import ./value { Value }
import ./word {
  ascii_word, continues_word, ends_in_word, is_between_marks, is_space_or_edge_at, is_word_byte_at,
  word_end,
}

pub type Kind = word | int | hex | amount

pub const hex_digit = ascii_set("0123456789abcdefABCDEF")

// Returns where the longest token of this kind that begins at `start` ends.
pub fn Kind.end_from(self, text: [u8], start: Size) -> Size? {
  require start <= text.size

  claim if self == :word and is_word_byte_at(text, start) {
    result is some(end) and not is_word_byte_at(text, end)
  }

  claim if self is :int | :hex and text.get(start) is some('0'..='9') {
    result is some(end) and text.get(end) is not some('0'..='9')
  }

  claim if result is some(end) {
    every at in start..end { text.get(at) != '\n' }
  }

  body = start + @size_before_digits(text[start..])
  end = match self {
    :word => word_end(text, body)
    :int => text.skip(body, decimal_digit)
    :hex => text.skip(body, hex_digit)
    :amount => return amount.end_from(text, start)
  }

  if end > body { end } else { none }
}

// Whether a token that begins here would be the tail of a longer one, like the 5 of r5, 1.5 or $5.
// Whether it would lose a minus depends on the pattern, and is left to minus.stet.
pub fn Kind.is_tail(self, text: [u8], start: Size) -> Bool {
  require start <= text.size

  claim if is_word_byte_at(text, start - 1) { result }
  claim if self is :int | :hex and text[..start] is [.., '0'..='9', '.'] { result }
  claim if is_space_or_edge_at(text, start - 1) { not result }

  before = text[..start]

  // Nothing begins between two marks, and looking back from each of many would take quadratic time.
  if is_between_marks(text, start) or ends_in_word(before) { return true }

  match self {
    :word => false
    :int | :hex =>
      before is [.., digit, '.'] and (digit.is_digit() or ends_in_0x_number(before[..start - 1]))
    :amount => amount.skips_currency(text, start)
  }
}

// Whether a token that ends here would be the head of a longer one, like the 1 of 1st or 1.5.
pub fn Kind.is_head(self, text: [u8], end: Size) -> Bool {
  require end <= text.size

  claim if is_word_byte_at(text, end) { result }
  claim if self != :word and text[end..] is ['.', '0'..='9', ..] { result }
  claim if is_space_or_edge_at(text, end) { not result }

  if continues_word(text[end..]) { return true }
  self != :word and text[end..] is ['.', digit, ..] and digit.is_digit()
}

// Whether this byte would be read as one more digit of a number of this kind.
pub fn Kind.has_digit(self, byte: u8) -> Bool {
  match self {
    :word => false
    :int | :amount => decimal_digit.has(byte)
    :hex => hex_digit.has(byte)
  }
}

// Whether this byte looks like part of a token. It's a rough test, for finding near matches.
pub fn Kind.may_hold(self, byte: u8) -> Bool {
  match self {
    :word => ascii_word.has(byte) or byte >= 0x80
    :int => decimal_digit.has(byte) or byte == '-'
    :hex => hex_digit.has(byte) or byte is 'x' | '-'
    :amount => decimal_digit.has(byte) or byte is ',' | '.' | '-' | '$' | 0x80..=0xff
  }
}

// Returns the usual spelling of a value.
pub fn Kind.spell(self, value: Value) -> Text {
  match value {
    :word(word) => word
    :number(number) if self == :hex => {
      "{if number.units.negative { "-" } else { "" }}0x{number.units.abs().to_radix(16)}"
    }
    :number(number) => number.decimal()
  }
}

// Returns the value of a token that `end_from` found.
pub fn Kind.value_of(self, token: [u8]) -> Value {
  require self == :word or @end_from(token, 0) == token.size

  claim if self == :word {
    result is :word(word) and word.bytes == token
  } else {
    result is :number(_)
  }

  spelling = token.utf8() else panic("a token is made of whole characters")
  radix = match self {
    :word => return :word(spelling)
    :int => 10
    :hex => 16
    :amount => return :number(amount.value_of(spelling))
  }

  magnitude = big.Nat.parse_radix(spelling[@size_before_digits(token)..], radix, spelling.size)
    else panic("a number's token is made of digits")
  :number(Number.whole(Integer.from_sign_and_magnitude(token[0] == '-', magnitude)))
}

// Returns the size of a leading -, 0x or -0x.
pub fn Kind.size_before_digits(self, text: [u8]) -> Size {
  sign = Int(self != :word and text is ['-', ..])
  has_0x = self == :hex and text[sign..] is ['0', 'x' | 'X', digit, ..] and hex_digit.has(digit)
  if has_0x { sign + 2 } else { sign }
}

// Without its 0x, a hex number can't be told from the end of a word such as file.
fn ends_in_0x_number(text: [u8]) -> Bool {
  x = text.find_last_where(byte => not hex_digit.has(byte)) else return false
  x + 1 < text.size and text[..x + 1] is [.., '0', 'x' | 'X']
}
