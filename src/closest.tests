import random { Rng }

import ./names { Name, Scope }
import ./number { Number }
import ./pattern as patterns
import ./span { line_start }

// The pattern can use `r`, which is r7, and the hex number `at`, which is 0xf8.
fn closest_line(
  source: Str,
  text: Str,
  region_start: Size = 0,
  max_steps: Size = steps_per_report,
) -> Text? {
  var scope = Scope {}, known = Values()
  known[scope.declare(Name { text: "r", kind: :word, line: 1 })] = :word("r7")
  known[scope.declare(Name { text: "at", kind: :hex, line: 1 })] = :number(Number.from_int(0xf8))

  pattern = patterns.parse(source, 2, edit scope)
  whole = Span { start: 0, end: text.size }
  at = try closest(pattern, known, text, [whole], Span { ..whole, start: region_start }, max_steps)
  text[line_start(text, at)..next_line_start(text, at)].trim_end()
}

test "the closest line is the one with the smallest typo, however long it is" {
  expect closest_line("store", "stop\na long line, with a stre in it\nshare")
    == "a long line, with a stre in it"
}

test "placeholders, gaps and spaces cost nothing where they fit" {
  expect closest_line("mov [[_:word]], 1", "mov , 2\nmov \t a_long_name, 2")
    == "mov \t a_long_name, 2"
  expect closest_line("f([[..]]) ok", "g() no\nf(a, b, c, d) on") == "f(a, b, c, d) on"
}

test "a reused name counts as the value that it should have" {
  expect closest_line("push [[r]]", "push ab\npush r8") == "push r8"
  expect closest_line("[[at+2]]: ret", "0xf8: nop\n0x00FA: nop") == "0x00FA: nop"
  expect closest_line("[[at-0x100]]: ret", "0x8: nop\n-0x8: nop") == "-0x8: nop"
}

test "a tie goes to the region, and then to the first line" {
  expect closest_line("abc", "abx\naby\nabz", 4, each(0, steps_per_report)) == "aby"
}

test "a blank text has no closest line" { expect closest_line("a", each("", " \n\n")) is none }

// The textbook edit distance between two whole texts.
fn edit_distance(a: [u8], b: [u8]) -> Int {
  if a.is_empty() or b.is_empty() { return a.size + b.size }
  replaced = edit_distance(a[1..], b[1..]) + Int(a[0] != b[0])
  min(replaced, 1 + min(edit_distance(a[1..], b), edit_distance(a, b[1..])))
}

type Letter = u8 where it < 3
type Letters = List<Letter> where it.size <= 5

test "a near match is the best part of the line" (wanted: Letters, letters: Letters) {
  fragment = wanted.map(letter => u8(letter))
  line = letters.map(letter => u8(letter))
  var least = fragment.size, costs = List.filled(fragment.size, 0)
  for end in 0..=line.size {
    for start in 0..end {
      least = min(least, edit_distance(fragment, line[start..end]))
    }
  }

  expect near_match(exactly(fragment), line, edit costs).0 == least
}

test "the one line that's within a character is shown, however few the steps or wide the character" {
  near = each("pay 5 to r7", "pay $5 to r7", "pay €5 t😀 r7", "pay €5 t😀o r7")
  text = "pay €5 xx r7 to r7\n{near}\npay €6 to r8"
  expect closest_line("pay €5 to [[r]]", text, max_steps: each(0, steps_per_report)) == near
}

test "a rough pick is the line that has most of the pattern" {
  text = "load r1, [sp+8]\nstore store store store\nstore r2, [sp+9]\nret"
  expect closest_line("store r1, [fp+16]", text, max_steps: 0) == "store r2, [sp+9]"
}

fn draw_char(edit rng: Rng) -> Text { ["a", "b", "c", " ", "1", "é", "è", "€", "😀"][rng.below(9)] }

// Tries leaving out each piece, and letting each character of the line come before it or replace
// it.
fn is_near_by_brute_force(pieces: [Piece], line: Str) -> Bool {
  cells = pieces.map(piece => cells_for(piece, Values()))
  others = [List<Cell>()] + Set.of(line.char_list()).map(c => exactly("{c}"))
  for at in 0..pieces.size {
    for other in others {
      // A piece that repeats can also have the character in its middle.
      again = if cells[at][0].repeats { at + 1 } else { at }
      for (end, start) in [(at, at), (at, at + 1), (again, at)] {
        if holds(cells[..end].join([]) + other + cells[start..].join([]), line) { return true }
      }
    }
  }

  false
}

fn holds(cells: [Cell], line: [u8]) -> Bool {
  for start in 0..=line.size {
    if begins(cells, line[start..]) { return true }
  }

  false
}

fn begins(cells: [Cell], line: [u8]) -> Bool {
  if cells.is_empty() or cells[0].is_optional and begins(cells[1..], line) { return true }
  if line.is_empty() or cells[0].costs[line[0]] != 0 { return false }
  begins(cells[1..], line[1..]) or cells[0].repeats and begins(cells, line[1..])
}

test "a line is near just if changing one character gives a match" (seed: u64) {
  var rng = random.new(seed), pieces = List<Piece>(), parts = List<Text>()
  for _ in 0..1 + rng.below(6) {
    c = draw_char(edit rng)
    (piece, part): (Piece, Text) = match rng.below(8) {
      0 => (:gap, c.repeat(rng.below(3)))
      1 => (:blanks, "  ")
      2 => (:token(:int, :anything), "11")
      else => (:literal(c), c)
    }

    pieces.push(piece)
    parts.push(part)
  }

  // The padding moves the drawn pieces across the edge between two blocks.
  padding = "~".repeat(50 + rng.below(15) + 64 * rng.below(2))
  cells = pieces.flat_map(piece => cells_for(piece, Values()))
  var search = NearSearch(cells), padded = NearSearch(exactly("{padding}<>") + cells)
  for _ in 0..4 {
    var line = ""
    for c in parts.join("").chars {
      if rng.below(5) == 0 { line.add(draw_char(edit rng)) }
      if rng.below(5) > 0 { line.push_char(c) }
    }

    expect (pieces, line, search.is_near(line))
      == (pieces, line, is_near_by_brute_force(pieces, line))
    expect (pieces, line, padded.is_near("{padding}<>{line}"))
      == (
        pieces,
        line,
        is_near_by_brute_force([Piece.literal("<"), :literal(">")] + pieces, "<>{line}"),
      )
  }
}
