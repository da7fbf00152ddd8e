// Finds the line that comes closest to matching a pattern, by edit distance.
import ./amount { currency_bytes, minus_bytes }
import ./minus { trailing_prefix }
import ./names { Values }
import ./near { NearSearch }
import ./pattern { Pattern, Piece, blank }
import ./span { Span, next_line_start }
import ./token { Kind }
import ./value { Value }

// A step compares one byte of a line with one cell of a pattern. This many take under a second.
pub const steps_per_report = 400_000_000

// Returns a position in the line that needs the fewest bytes changed to hold a match, at the end of
// that near match. If any lines are within a character of matching, it's one of those. If comparing
// the lines would take more than `max_steps`, it's the best of the likeliest ones.
//
// Only the given stretches are compared, and a tie goes to the line that's nearest to the region.
// Returns none if they're all blank.
pub fn closest(
  pattern: Pattern,
  known: Values,
  text: [u8],
  stretches: [Span],
  region: Span,
  max_steps: Size,
) -> Size? {
  require stretches.all(stretch => stretch.end <= text.size)

  var spellings: List<List<Cell>> = [pattern.pieces.flat_map(piece => cells_for(piece, known))]
  spellings.push_unique(cells_with_minus_first(pattern, known))
  picks = spellings.filter_map(
    cells => pick_for(cells, text, stretches, region, max_steps / spellings.size)
  )
  picks.min_by(pick => (not pick.is_near, pick.rank))?.at
}

// The rank is the line's edit distance, and then how far it is from the region.
type Pick { at: Size, is_near: Bool, rank: (Int, Int) }

fn pick_for(cells: [Cell], text: [u8], stretches: [Span], region: Span, max_steps: Size) -> Pick? {
  var lines = lines_in(text, stretches), search = NearSearch(cells)
  near = lines.filter(line => search.is_near(text[line.start..line.end]))
  is_near = not near.is_empty()
  if is_near { lines = near }

  max_bytes = max_steps / max(1, cells.size)
  if lines.sum(line => line.end - line.start) > max_bytes {
    // Ranking takes time too, and the closest line is seldom far from the top.
    lines = likeliest(cells, text, lines, region, max_bytes / 8)
  }

  var costs = List.filled(cells.size, 0)
  var best: Pick? = none
  for line in lines {
    (distance, offset) = near_match(cells, text[line.start..line.end], edit costs)
    rank = (distance, bytes_between(line, region))
    if best is some(pick) and pick.rank <= rank { continue }
    best = Pick { at: line.start + offset, is_near, rank }
  }

  best
}

fn bytes_between(line: Span, region: Span) -> Int {
  max(0, max(region.start - line.start, line.start + 1 - region.end))
}

// Leaves out blank lines, and the spaces at the end of the others.
fn lines_in(text: [u8], stretches: [Span]) -> List<Span> {
  var lines = List<Span>()
  for stretch in stretches {
    var start = stretch.start
    while start < stretch.end {
      end = next_line_start(text[..stretch.end], start)
      size = text[start..end].trim_end().size
      if size > 0 { lines.push(Span { start, end: start + size }) }
      start = end
    }
  }

  lines
}

// One line can be as long as the text, so a rough pick takes it in parts.
const max_part_bytes = 4096

// Returns the lines that have most of the pattern's triples of bytes, up to about `max_bytes`.
fn likeliest(
  cells: [Cell],
  text: [u8],
  lines: [Span],
  region: Span,
  max_bytes: Size,
) -> List<Span> {
  // For each triple of the pattern, this has the end of the last part that it was counted in. No
  // other triple is ever counted.
  var counted_to = List.filled(triple_hashes, text.size), hash = 0
  for cell in cells {
    if cell.is_optional { continue }
    hash = next_hash(hash, cell.example())
    counted_to[hash] = 0
  }

  var scored = List<(Int, Span)>()
  for line in lines {
    for start in line.start..line.end by max_part_bytes {
      end = min(start + max_part_bytes, line.end)
      var score = 0
      for byte in text[start..end] {
        hash = next_hash(hash, byte)
        if counted_to[hash] <= start {
          counted_to[hash] = end
          score += 1
        }
      }

      scored.push((score, Span { start, end }))
    }
  }

  scored.sort_by_int(((_, part)) => bytes_between(part, region))
  scored.sort_by_int(((score, _)) => -score)
  var parts = List<Span>(), size = 0
  for (_, part) in scored {
    parts.push(part)
    size += part.end - part.start
    if size >= max_bytes { break }
  }

  parts
}

const triple_hashes = 16 * 16 * 16

// A byte drops out of the hash once three more have been added.
inline fn next_hash(hash: Size, byte: u8) -> Size { ((hash * 16) ^ Int(byte)) % triple_hashes }

// What a pattern wants at one position. For each byte, `costs` has 0 if it will do, or else 1.
pub data Cell { costs: [u8; 256], repeats: Bool, is_optional: Bool }

fn Cell.new(accepts: fn(u8) -> Bool, repeats: Bool = false, is_optional: Bool = false) -> Cell {
  var costs = [u8(1); 256]
  for byte in 0..256 {
    if accepts(u8(byte)) { costs[byte] = 0 }
  }

  Cell { costs, repeats, is_optional }
}

// Returns the highest byte that will do.
pub fn Cell.example(self) -> u8 {
  u8(@costs.find_last(0) else panic("a cell accepts some byte"))
}

fn cells_for(piece: Piece, known: Values) -> List<Cell> {
  match piece {
    :literal(text) => exactly(text)
    :blanks => [Cell(byte => blank.has(byte), repeats: true)]
    :gap => [Cell(_ => true, repeats: true, is_optional: true)]
    :line_start | :line_end | :word_edge => []
    :token(kind, role) if role.wanted(known) is some(value) => spelled(kind, value)
    :token(kind, _) => [Cell(byte => kind.may_hold(byte), repeats: true)]
  }
}

// Puts a reused number's minus before the prefix that the pattern spells out, as in -0x10.
fn cells_with_minus_first(pattern: Pattern, known: Values) -> List<Cell> {
  var cells = List<Cell>()
  for index, piece in pattern.pieces {
    if piece is :token(kind, role)
        and role.wanted(known) is some(:number(number))
        and number.units.negative
        and pattern.pieces.get(index - 1) is some(:literal(text))
        and trailing_prefix(kind, text) > 0 {
      prefix = cells.split_off(cells.size - trailing_prefix(kind, text))
      cells.push(Cell(byte => minus_bytes.has(byte), repeats: true))
      if kind == :amount {
        cells.push(Cell(byte => byte is 'A'..='Z', repeats: true, is_optional: true))
      }

      cells.extend(prefix + spelled(kind, :number(number.neg())))
    } else {
      cells.extend(cells_for(piece, known))
    }
  }

  cells
}

fn exactly(text: [u8]) -> List<Cell> { text.map(wanted => Cell(byte => byte == wanted)) }

// The time grows with the number of cells, and a captured word can be as long as the text.
const max_compared_bytes = 64

fn spelled(kind: Kind, value: Value) -> List<Cell> {
  spelling = Text(kind.spell(value).first_bytes(max_compared_bytes))
  if kind == :amount { return spelled_amount(spelling) }
  if kind != :hex { return exactly(spelling) }

  (sign, some(digits)) = spelling.cut_text("0x") else panic("hex is spelled with 0x")
  exactly(sign)
    + [Cell(byte => byte is '0' | 'x' | 'X', repeats: true, is_optional: true)]
    + digits.bytes.map(digit => Cell(byte => byte.lower_ascii() == digit))
}

// A currency sign, commas and zeros at the end cost nothing.
fn spelled_amount(spelling: [u8]) -> List<Cell> {
  currency = Cell(byte => currency_bytes.has(byte), repeats: true, is_optional: true)
  var cells: List<Cell> = [currency]
  if spelling[0] == '-' {
    cells.extend([Cell(byte => minus_bytes.has(byte), repeats: true), currency])
  }

  digits = spelling.strip_prefix("-") else spelling
  dot = digits.find_or_end('.')
  for index, wanted in digits {
    if 0 < index < dot and (dot - index) % 3 == 0 {
      cells.push(Cell(byte => byte == ',', is_optional: true))
    }

    cells.push(Cell(byte => byte == wanted))
  }

  cells + [Cell(byte => byte is '.' | '0', repeats: true, is_optional: true)]
}

// Returns the least edit distance from the cells to any part of the line, and the offset of that
// part's last byte. This is Sellers's algorithm: `costs[i]` is the distance from the cells up to i
// to the best part that ends at the current byte.
fn near_match(cells: [Cell], line: [u8], edit costs: [Int]) -> (Int, Size) {
  require costs.size == cells.size

  var skipped = 0
  for index, cell in cells {
    skipped += Int(not cell.is_optional)
    costs[index] = skipped
  }

  var best = (skipped, Size(0))
  for offset, byte in line {
    var diagonal = 0, cost = 0
    for index, cell in cells {
      mismatch = Int(cell.costs[byte])
      replaced = diagonal + mismatch
      inserted = costs[index] + if cell.repeats { mismatch } else { 1 }
      deleted = cost + Int(not cell.is_optional)
      diagonal = costs[index]
      cost = min(min(replaced, inserted), deleted)
      costs[index] = cost
    }

    if cost < best.0 { best = (cost, offset) }
  }

  best
}
