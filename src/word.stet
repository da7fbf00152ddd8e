// Where a word begins and ends. It's made of Unicode's letters and digits, of underscores, and of
// the marks on those.
import unicode

pub const ascii_word = ascii_set_where(c => c is 'a'..='z' | 'A'..='Z' | '0'..='9' | '_')

// An ASCII letter, digit or underscore is at this position.
pub spec fn is_word_byte_at(text: [u8], at: Int) -> Bool {
  0 <= at < text.size and text[at] is 'a'..='z' | 'A'..='Z' | '0'..='9' | '_'
}

pub spec fn is_space_or_edge_at(text: [u8], at: Int) -> Bool {
  text.get(at) is none | some(' ' | '\t' | '\r' | '\n')
}

// Returns `start` if no word begins or goes on there.
pub fn word_end(text: [u8], start: Size) -> Size {
  if begins_with_mark(text[start..]) and not ends_in_word(text[..start]) { return start }

  var at = text.skip(start, ascii_word)
  while text.decode_char(at) is some((next, size)) and (is_word_char(next) or is_mark(next)) {
    at += size
  }

  at
}

// Whether there's part of a word on both sides of this position.
pub fn is_inside_word(text: [u8], at: Size) -> Bool {
  require at <= text.size

  claim if is_word_byte_at(text, at - 1) and is_word_byte_at(text, at) { result }
  claim if is_space_or_edge_at(text, at - 1) or is_space_or_edge_at(text, at) { not result }

  ends_in_word(text[..at]) and continues_word(text[at..])
}

// Whether a word that came just before this text would go on into it.
pub fn continues_word(text: [u8]) -> Bool {
  text.decode_char(0) is some((first, _)) and (is_word_char(first) or is_mark(first))
}

pub fn ends_in_word(text: [u8]) -> Bool {
  claim if text is [] | [.., 0..=0x7f] { result == is_word_byte_at(text, text.size - 1) }

  // A search asks this at nearly every byte of the text.
  if text is [.., byte] and byte < 0x80 { return ascii_word.has(byte) }

  var end = text.size
  while last_char(text[..end]) is some((last, start)) {
    if not is_mark(last) { return is_word_char(last) }
    end = start
  }

  false
}

pub fn is_between_marks(text: [u8], at: Size) -> Bool {
  begins_with_mark(text[at..]) and last_char(text[..at]) is some((last, _)) and is_mark(last)
}

fn begins_with_mark(text: [u8]) -> Bool {
  text.decode_char(0) is some((first, _)) and is_mark(first)
}

// Returns the text's last character, and where that begins.
pub fn last_char(text: [u8]) -> (Char, Size)? {
  // Bytes from 0x80 to 0xbf continue a character.
  start = try text.find_last_where(byte => byte is not 0x80..=0xbf)
  ((try text.decode_char(start)).0, start)
}

fn is_word_char(c: Char) -> Bool {
  if Int(c) < 0x80 { return ascii_word.has(u8(Int(c))) }

  // Unicode calls this emoji a letter.
  c != 'ℹ' and (unicode.is_letter(c) or unicode.category(c) == :decimal_number)
}

// Such a mark is part of a word just if the character that it's on is. One that encloses its
// character, as a keycap does, never is.
fn is_mark(c: Char) -> Bool {
  Int(c) >= 0x80 and unicode.category(c) is :nonspacing_mark | :spacing_mark
}
