// The model's amounts and formulas, written from the rules in README.md and NOTES.md. It reads a
// text's numbers from left to right, where the package looks back from a position.
import big { Integer }

import ./model { Names, begins_in_word, ends_in_word }

const currencies: List<Text> = ["", "$", "€", "£", "¥"]
const minuses: List<Text> = ["", "-", "−"]
const fronts = currencies.flat_map(sign => minuses.flat_map(minus => [minus + sign, sign + minus]))

// Returns the size of the amount that a placeholder can take at `start`, given the text that the
// pattern spells out just before it.
pub fn amount_size(text: [u8], start: Int, spelled: [u8], may_touch_word: Bool) -> Int? {
  (body, end) = try numbers_in(text).first_where(((_, end)) => end > start)
  if body < start or not fronts.any(front => front.bytes == text[start..body]) { return none }
  if not is_well_formed(text[body..end]) { return none }
  if begins_in_word(text[end..]) and not may_touch_word { return none }
  if spelled.is_empty() and ends_in_word(text[..start]) { return none }

  for front in fronts {
    before = text[..body].strip_suffix(front) else continue
    is_dash = has_minus_at(front, 0) and ends_in_word(before)
    if before.size >= start or is_dash { continue }
    if spelled.is_empty() { return none }
    for at in before.size..start - spelled.size {
      if has_minus_at(text, at) { return none }
    }
  }

  end - start
}

// These are the other currency signs that are drawn. A placeholder doesn't take them.
const other_currencies: List<Text> = ["¢", "₹", "\u{1e2ff}"]

// Whether it's up to three capitals, a currency sign and a number.
pub fn is_prefixed_amount(text: [u8]) -> Bool {
  capitals = text.find_where(byte => byte is not 'A'..='Z') else return false
  capitals <= 3 and (currencies[1..] + other_currencies).any(sign => {
    text[capitals..].strip_prefix(sign) is some(number) and numbers_in(number) == [(0, number.size)]
  })
}

fn has_minus_at(text: [u8], at: Int) -> Bool {
  text[at..].starts_with("-") or text[at..].starts_with("−")
}

// Returns where each number begins and ends, whether or not it's well formed.
fn numbers_in(text: [u8]) -> List<(Int, Int)> {
  var numbers = List<(Int, Int)>()
  for at, byte in text {
    if not byte.is_digit() { continue }

    mark = text.get(at - 1)
    if edit numbers.last() is some(last)
        and (last.1 == at or last.1 == at - 1 and mark is some(',' | '.')) {
      last.1 = at + 1
    } else {
      has_dot = mark == '.' and text.get(at - 2) != '.' and not ends_in_word(text[..at - 1])
      numbers.push((at - Int(has_dot), at + 1))
    }
  }

  numbers
}

fn is_well_formed(number: [u8]) -> Bool {
  parts = number.split('.').list()
  groups = parts[0].split(',').list()
  parts.size <= 2
    and not parts[1..].any(fraction => fraction.has(','))
    and (groups.size == 1 or groups[0].size <= 3 and groups[1..].all(group => group.size == 3))
}

// A value is a whole number of these parts of one, which is fine enough for all that's drawn.
const places = 60

pub fn parts_of(amount: Str) -> Integer {
  (whole, fraction) = amount.cut('.')
  var parts = Integer.from_int(0)
  for byte in concat([whole, (fraction else "").pad_end(places, '0')]) {
    if byte.to_digit(10) is some(digit) { parts = parts.mul_int(10).add_int(digit) }
  }

  if amount.contains("-") or amount.contains("−") { parts.neg() } else { parts }
}

pub fn shown(parts: Integer) -> Text {
  var digits = parts.abs().decimal().pad_start(places + 1, '0')
  digits.insert(digits.size - places, ".")
  while digits.ends_with("0") { _ = digits.pop() }
  "{if parts.negative { "-" } else { "" }}{digits.trim_suffix(".")}"
}

// It cuts the digits short, and adds one to the last if the next was 5 or more.
fn rounded(parts: Integer, kept: Int) -> Integer {
  digits = parts.abs().decimal().pad_start(places + 1, '0')
  cut = digits.size - places + kept
  front = Integer.parse_decimal(digits[..cut]) else panic("it has digits")
  unit = Integer.from_int(10).pow(places - kept)
  front.add_int(Int(digits[cut] >= '5')).mul(unit).mul_int(parts.sign())
}

// The operator that's applied last is `round`, or else the last + or -, or else the last *.
pub fn work_out(words: [Text], names: Names) -> Integer {
  if words is [.., "round", kept] {
    return rounded(work_out(words[..words.size - 2], names), kept.to_int() else panic("a digit"))
  }

  at = words.find_last_where(word => word is "+" | "-") else words.find_last("*") else {
    if words[0].strip_prefix("0x") is some(hex) {
      return parts_of("{hex.parse_digits(16) else panic("a constant has hex digits")}")
    }

    return parts_of(names.get(words[0]) else words[0])
  }

  (left, right) = (work_out(words[..at], names), work_out(words[at + 1..], names))
  if words[at] == "+" { return left.add(right) }
  if words[at] == "-" { return left.sub(right) }

  product = left.mul(right).div_rem_floor(parts_of("1")) else panic("one isn't zero")
  expect product.remainder.is_zero()
  product.quotient
}
