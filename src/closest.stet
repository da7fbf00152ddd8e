// Finds the line that comes closest to matching a pattern, by edit distance.
import ./amount { currency_bytes, minus_bytes }
import ./names { Values }
import ./pattern { Pattern, Piece, blank }
import ./span { Span, next_line_start }
import ./token { Kind, Value }

// Returns a position in the line that needs the fewest bytes changed to hold a match, at the end of
// that near match. Only the given stretches are compared, and a tie goes to the line that's nearest
// to the region. Returns none if they're all blank.
pub fn closest(
  pattern: Pattern,
  known: Values,
  text: [u8],
  stretches: [Span],
  region: Span,
) -> Size? {
  require stretches.all(stretch => stretch.end <= text.size)

  cells = pattern.pieces.flat_map(piece => cells_for(piece, known))
  var costs = List.filled(cells.size, 0)
  var best: Size? = none, best_rank = (Int.max_value(), 0)
  for stretch in stretches {
    var start = stretch.start
    while start < stretch.end {
      end = min(next_line_start(text, start), stretch.end)
      line = text[start..end].trim_end()
      if not line.is_empty() {
        (distance, offset) = near_match(cells, line, edit costs)
        rank = (distance, max(0, max(region.start - start, start + 1 - region.end)))
        if rank < best_rank { (best, best_rank) = (start + offset, rank) }
      }

      start = end
    }
  }

  best
}

// What a pattern wants at one position. For each byte, `costs` has 0 if it will do, or else 1.
type Cell { costs: [u8; 256], repeats: Bool, is_optional: Bool }

fn Cell.new(accepts: fn(u8) -> Bool, repeats: Bool = false, is_optional: Bool = false) -> Cell {
  var costs = [u8(1); 256]
  for byte in 0..256 {
    if accepts(u8(byte)) { costs[byte] = 0 }
  }

  Cell { costs, repeats, is_optional }
}

fn cells_for(piece: Piece, known: Values) -> List<Cell> {
  match piece {
    :literal(text) => exactly(text)
    :blanks => [Cell(byte => blank.has(byte), repeats: true)]
    :gap => [Cell(_ => true, repeats: true, is_optional: true)]
    :line_start | :line_end | :word_edge => []
    :token(kind, role) if role.wanted(known) is some(value) => spelled(kind, value)
    :token(kind, _) => [Cell(byte => kind.may_hold(byte), repeats: true)]
  }
}

fn exactly(text: [u8]) -> List<Cell> { text.map(wanted => Cell(byte => byte == wanted)) }

// The time grows with the number of cells, and a captured word can be as long as the text.
const max_compared_bytes = 64

fn spelled(kind: Kind, value: Value) -> List<Cell> {
  spelling = Text(kind.spell(value).first_bytes(max_compared_bytes))
  if kind == :amount { return spelled_amount(spelling) }
  if kind != :hex { return exactly(spelling) }

  (sign, some(digits)) = spelling.cut_text("0x") else panic("hex is spelled with 0x")
  exactly(sign)
    + [Cell(byte => byte is '0' | 'x' | 'X', repeats: true, is_optional: true)]
    + digits.bytes.map(digit => Cell(byte => byte.lower_ascii() == digit))
}

// A currency sign, commas and zeros at the end cost nothing.
fn spelled_amount(spelling: [u8]) -> List<Cell> {
  currency = Cell(byte => currency_bytes.has(byte), repeats: true, is_optional: true)
  var cells: List<Cell> = [currency]
  if spelling[0] == '-' {
    cells.extend([Cell(byte => minus_bytes.has(byte), repeats: true), currency])
  }

  digits = spelling.strip_prefix("-") else spelling
  dot = digits.find_or_end('.')
  for index, wanted in digits {
    if 0 < index < dot and (dot - index) % 3 == 0 {
      cells.push(Cell(byte => byte == ',', is_optional: true))
    }

    cells.push(Cell(byte => byte == wanted))
  }

  cells + [Cell(byte => byte is '.' | '0', repeats: true, is_optional: true)]
}

// Returns the least edit distance from the cells to any part of the line, and the offset of that
// part's last byte. This is Sellers's algorithm: `costs[i]` is the distance from the cells up to i
// to the best part that ends at the current byte.
fn near_match(cells: [Cell], line: [u8], edit costs: [Int]) -> (Int, Size) {
  require costs.size == cells.size

  var skipped = 0
  for index, cell in cells {
    skipped += Int(not cell.is_optional)
    costs[index] = skipped
  }

  var best = (skipped, Size(0))
  for offset, byte in line {
    var diagonal = 0, cost = 0
    for index, cell in cells {
      mismatch = Int(cell.costs[byte])
      replaced = diagonal + mismatch
      inserted = costs[index] + if cell.repeats { mismatch } else { 1 }
      deleted = cost + Int(not cell.is_optional)
      diagonal = costs[index]
      cost = min(min(replaced, inserted), deleted)
      costs[index] = cost
    }

    if cost < best.0 { best = (cost, offset) }
  }

  best
}
