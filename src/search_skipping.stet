// Where a search needn't try, and why it misses nothing there.
part of search

// Skips the positions at which the text that the pattern begins with can't match.
fn next_start(pattern: Pattern, text: [u8], from: Size, end: Size) -> Size? {
  claim if result is some(start) { from <= start <= end }
  claim every at in from..(result else end) {
    every known: Values { not occurs_at(pattern, text, at, end, known) }
  }

  if from >= end { return none }
  first = Int(pattern.pieces[0] is :word_edge)
  :literal(literal) = pattern.pieces[first] else return from
  from + try text[from..end].find_bytes(literal)
}

// Skips lines that lack some of the text that the pattern spells out after its first piece. Returns
// where to go on from, and how far it had to look.
fn skip_lines(pattern: Pattern, text: [u8], from: Size, end: Size) -> (Size, Size)? {
  require from <= end <= text.size

  claim if result is some((start, _)) { from <= start <= end }
  claim every at in from..(result?.0 else end) {
    every known: Values { not occurs_at(pattern, text, at, end, known) }
  }

  var start = from, seen_to: Size? = none
  for index in 1..pattern.pieces.size {
    invariant from <= start <= end and every at in from..start {
      every known: Values { not occurs_at(pattern, text, at, end, known) }
    }

    :literal(literal) = pattern.pieces[index] else continue
    prove every at in start..end {
      every known: Values {
        if occurs_at(pattern, text, at, end, known) { is_later_on_line(text, literal, at, end) }
      }
    } by {
      a_match_has_each_literal(pattern, index, text, at, end, known)
    }

    found = start + try text[start..end].find_bytes(literal)
    if text[start..found].find_last('\n') is some(line_break) { start += line_break + 1 }
    seen_to = max(found, seen_to else found)
  }

  (start, seen_to else end)
}

// The literal lies between `start` and `end`, with no line break before it.
spec fn is_later_on_line(text: [u8], literal: [u8], start: Int, end: Int) -> Bool {
  any at in start..=end - literal.size {
    appears_at(text, literal, at) and every between in start..at { text.get(between) != '\n' }
  }
}

// This is why a search may skip the lines that lack one.
proof fn a_match_has_each_literal(
  pattern: Pattern,
  index: Size,
  text: [u8],
  start: Int,
  limit: Int,
  known: Values,
) {
  claim if pattern.pieces.get(index) is some(:literal(literal))
      and occurs_at(pattern, text, start, limit, known) {
    is_later_on_line(text, literal, start, limit)
  }

  if pattern.pieces.get(index) is some(:literal(literal)) {
    prove every values: Values {
      every end in start..=limit {
        if rest_matches(pattern.pieces, 0, text, start, end, values) {
          is_later_on_line(text, literal, start, end)
        }
      }
    } by {
      the_rest_has_each_literal(pattern, 0, index, text, start, end, values)
    }
  }
}

proof fn the_rest_has_each_literal(
  pattern: Pattern,
  first: Int,
  index: Size,
  text: [u8],
  start: Int,
  end: Int,
  values: Values,
) {
  require 0 <= first <= index < pattern.pieces.size

  decreases index - first

  claim if pattern.pieces[index] is :literal(literal)
      and rest_matches(pattern.pieces, first, text, start, end, values) {
    is_later_on_line(text, literal, start, end)
  }

  if first < index and pattern.pieces[index] is :literal(literal) {
    prove every cut in start..=end {
      if piece_matches(pattern.pieces, first, text, start, cut, values)
          and rest_matches(pattern.pieces, first + 1, text, cut, end, values) {
        is_later_on_line(text, literal, start, end)
      }
    } by {
      the_rest_has_each_literal(pattern, first + 1, index, text, cut, end, values)
    }
  }
}
