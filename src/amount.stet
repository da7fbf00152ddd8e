// How an amount is written, as in -$1,200.50.
import big { Integer }

import ./number { Number, decimal_digit }
import ./word { ends_in_word }

// These give the size of the $, £, ¥ or €, or of the - or −, at one end of a text, or 0 if there's
// none.
table leading_currency(text: [u8]) -> Size {
  ['$', ..]               => 1
  [0xc2, 0xa3 | 0xa5, ..] => 2
  [0xe2, 0x82, 0xac, ..]  => 3
  else                    => 0
}

pub table trailing_currency(text: [u8]) -> Size {
  [.., '$']               => 1
  [.., 0xc2, 0xa3 | 0xa5] => 2
  [.., 0xe2, 0x82, 0xac]  => 3
  else                    => 0
}

table leading_minus(text: [u8]) -> Size {
  ['-', ..]              => 1
  [0xe2, 0x88, 0x92, ..] => 3
  else                   => 0
}

pub table trailing_minus(text: [u8]) -> Size {
  [.., '-']              => 1
  [.., 0xe2, 0x88, 0x92] => 3
  else                   => 0
}

pub const currency_bytes: [u8] = "$£¥€"
pub const minus_bytes: [u8] = "-−"

// What's in front of an amount's number.
pub data Signs { size: Size, has_currency: Bool, has_minus: Bool }

pub fn signs_of(text: [u8]) -> Signs {
  before = leading_minus(text)
  currency = leading_currency(text[before..])
  minus = if before > 0 { before } else { leading_minus(text[currency..]) }
  Signs { size: currency + minus, has_currency: currency > 0, has_minus: minus > 0 }
}

// Returns where the amount that begins at `start` ends. It has all of its number, or there's none.
pub fn end_from(text: [u8], start: Size) -> Size? {
  require start <= text.size

  // A search tries nearly every byte of the text, so most have to be ruled out quickly.
  if text.get(start) is not some('0'..='9' | '.' | '-' | '$' | 0xc2 | 0xe2) { return none }

  body = start + signs_of(text[start..]).size
  if not begins_number(text, body) { return none }

  var end = text.skip(body, decimal_digit)
  while text[end..] is [',' | '.', '0'..='9', ..] { end = text.skip(end + 1, decimal_digit) }
  if is_well_formed(text[body..end]) { end } else { none }
}

fn begins_number(text: [u8], at: Size) -> Bool {
  match (text[..at], text[at..]) {
    (_, ['.', '0'..='9', ..]) => may_begin_at_dot(text[..at])
    ([.., '0'..='9'] | [.., '0'..='9', ',' | '.'], _) => false
    ([.., '.'], ['0'..='9', ..]) => not may_begin_at_dot(text[..at - 1])
    (_, ['0'..='9', ..]) => true
    else => false
  }
}

// The dot in No.5 or in Total....500 isn't a decimal point.
fn may_begin_at_dot(before: [u8]) -> Bool { before is not [.., '.'] and not ends_in_word(before) }

// The number is made of digits, and of single commas or dots that join them.
fn is_well_formed(number: [u8]) -> Bool {
  (whole, fraction) = number.cut('.')
  if fraction is some(digits) and digits.skip(0, decimal_digit) < digits.size { return false }

  first_comma = whole.find(',') else return true
  if first_comma > 3 or (whole.size - first_comma) % 4 != 0 { return false }
  for offset, byte in whole[first_comma..] {
    if (byte == ',') != (offset % 4 == 0) { return false }
  }

  true
}

// Whether an amount that begins here would leave out its currency sign.
pub fn skips_currency(text: [u8], start: Size) -> Bool {
  trailing_currency(text[..start]) > 0 and not signs_of(text[start..]).has_currency
}

// Returns the value of an amount that `end_from` found.
pub fn value_of(token: Str) -> Number {
  signs = signs_of(token)
  var digits = ""
  for byte in token.bytes[signs.size..] {
    if byte is '0'..='9' { digits.push(byte) }
  }

  magnitude = big.Nat.parse_decimal(digits, digits.size) else panic("an amount has digits")
  places = token.cut('.').1?.size else 0
  Number.new(Integer.from_sign_and_magnitude(signs.has_minus, magnitude), places)
}
