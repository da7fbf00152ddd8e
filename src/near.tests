import random { Rng }

import ./cells { cells_for, exactly }
import ./names { Values }
import ./pattern { Piece }

fn draw_char(edit rng: Rng) -> Text { ["a", "b", "c", " ", "1", "é", "è", "€", "😀"][rng.below(9)] }

// Tries leaving out each piece, and letting each character of the line come before it or replace
// it.
fn is_near_by_brute_force(pieces: [Piece], line: Str) -> Bool {
  cells = pieces.map(piece => cells_for([piece], Values()))
  others = [List<Cell>()] + Set.of(line.char_list()).map(c => exactly("{c}"))
  for at in 0..pieces.size {
    for other in others {
      // A piece that repeats can also have the character in its middle.
      again = if cells[at][0].repeats { at + 1 } else { at }
      for (end, start) in [(at, at), (at, at + 1), (again, at)] {
        if holds(cells[..end].join([]) + other + cells[start..].join([]), line) { return true }
      }
    }
  }

  false
}

fn holds(cells: [Cell], line: [u8]) -> Bool {
  for start in 0..=line.size {
    if begins(cells, line[start..]) { return true }
  }

  false
}

fn begins(cells: [Cell], line: [u8]) -> Bool {
  if cells.is_empty() or cells[0].is_optional and begins(cells[1..], line) { return true }
  if line.is_empty() or cells[0].costs[line[0]] != 0 { return false }
  begins(cells[1..], line[1..]) or cells[0].repeats and begins(cells, line[1..])
}

test "a line is near just if changing one character gives a match" (seed: u64) {
  var rng = random.new(seed), pieces = List<Piece>(), parts = List<Text>()
  for _ in 0..1 + rng.below(6) {
    c = draw_char(edit rng)
    (piece, part): (Piece, Text) = match rng.below(8) {
      0 => (:gap, c.repeat(rng.below(3)))
      1 => (:blanks, "  ")
      2 => (:token(:int, :anything), "11")
      else => (:literal(c), c)
    }

    pieces.push(piece)
    parts.push(part)
  }

  // The padding moves the drawn pieces across the edge between two blocks.
  padding = "~".repeat(50 + rng.below(15) + 64 * rng.below(2))
  cells = cells_for(pieces, Values())
  var search = NearSearch(cells), padded = NearSearch(exactly("{padding}<>") + cells)
  for _ in 0..4 {
    var line = ""
    for c in parts.join("").chars {
      if rng.below(5) == 0 { line.add(draw_char(edit rng)) }
      if rng.below(5) > 0 { line.push_char(c) }
    }

    expect (pieces, line, search.is_near(line))
      == (pieces, line, is_near_by_brute_force(pieces, line))
    expect (pieces, line, padded.is_near("{padding}<>{line}"))
      == (
        pieces,
        line,
        is_near_by_brute_force([Piece.literal("<"), :literal(">")] + pieces, "<>{line}"),
      )
  }
}
