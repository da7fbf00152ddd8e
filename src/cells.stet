// Spells a pattern as a row of cells, which a line can be compared with a byte at a time.
import ./amount { currency_bytes, minus_bytes }
import ./minus { trailing_prefix }
import ./names { Values }
import ./pattern { Pattern, Piece, blank }
import ./token { Kind }
import ./value { Value }

// What a pattern wants at one position. For each byte, `costs` has 0 if it will do, or else 1.
pub data Cell { costs: [u8; 256], repeats: Bool, is_optional: Bool }

fn Cell.new(accepts: fn(u8) -> Bool, repeats: Bool = false, is_optional: Bool = false) -> Cell {
  var costs = [u8(1); 256]
  for byte in 0..256 {
    if accepts(u8(byte)) { costs[byte] = 0 }
  }

  Cell { costs, repeats, is_optional }
}

// Returns the highest byte that will do.
pub fn Cell.example(self) -> u8 {
  u8(@costs.find_last(0) else panic("a cell accepts some byte"))
}

// A text may have a reused number's minus on either side of a prefix that the pattern spells out,
// as in 0x-10 and -0x10.
pub type MinusPlace = after_prefix | before_prefix

// Returns each way to spell the pattern. There's just one unless it has such a number.
pub fn spellings_of(pattern: Pattern, known: Values) -> List<List<Cell>> {
  var spellings = List<List<Cell>>()
  for place in MinusPlace.all {
    spellings.push_unique(cells_for(pattern.pieces, known, place))
  }

  spellings
}

pub fn cells_for(pieces: [Piece], known: Values, place: MinusPlace = :after_prefix) -> List<Cell> {
  var cells = List<Cell>()
  for index, piece in pieces {
    match piece {
      :literal(text) => cells.extend(exactly(text))
      :blanks => cells.push(Cell(byte => blank.has(byte), repeats: true))
      :gap => cells.push(Cell(_ => true, repeats: true, is_optional: true))
      :line_start | :line_end | :word_edge => {}
      :token(kind, role) if role.wanted(known) is some(value) => {
        var prefix = List<Cell>()
        if place == :before_prefix and pieces.get(index - 1) is some(:literal(text)) {
          prefix = cells.split_off(cells.size - trailing_prefix(kind, text))
        }

        cells.extend(spelled_with(prefix, kind, value))
      }
      :token(kind, _) => cells.push(Cell(byte => kind.may_hold(byte), repeats: true))
    }
  }

  cells
}

pub fn exactly(text: [u8]) -> List<Cell> { text.map(wanted => Cell(byte => byte == wanted)) }

// Spells a value with a prefix, which goes between a negative number's minus and its digits.
fn spelled_with(prefix: [Cell], kind: Kind, value: Value) -> List<Cell> {
  if not prefix.is_empty() and value is :number(number) and number.units.negative {
    var front: List<Cell> = [Cell(byte => minus_bytes.has(byte), repeats: true)]
    if kind == :amount {
      front.push(Cell(byte => byte is 'A'..='Z', repeats: true, is_optional: true))
    }

    return front + prefix + spelled(kind, :number(number.neg()))
  }

  prefix + spelled(kind, value)
}

// The time grows with the number of cells, and a captured word can be as long as the text.
const max_compared_bytes = 64

fn spelled(kind: Kind, value: Value) -> List<Cell> {
  spelling = Text(kind.spell(value).first_bytes(max_compared_bytes))
  if kind == :amount { return spelled_amount(spelling) }
  if kind != :hex { return exactly(spelling) }

  (sign, some(digits)) = spelling.cut_text("0x") else panic("hex is spelled with 0x")
  exactly(sign)
    + [Cell(byte => byte is '0' | 'x' | 'X', repeats: true, is_optional: true)]
    + digits.bytes.map(digit => Cell(byte => byte.lower_ascii() == digit))
}

// A currency sign, commas and zeros at the end cost nothing.
fn spelled_amount(spelling: [u8]) -> List<Cell> {
  currency = Cell(byte => currency_bytes.has(byte), repeats: true, is_optional: true)
  var cells: List<Cell> = [currency]
  if spelling[0] == '-' {
    cells.extend([Cell(byte => minus_bytes.has(byte), repeats: true), currency])
  }

  digits = spelling.strip_prefix("-") else spelling
  dot = digits.find_or_end('.')
  for index, wanted in digits {
    if 0 < index < dot and (dot - index) % 3 == 0 {
      cells.push(Cell(byte => byte == ',', is_optional: true))
    }

    cells.push(Cell(byte => byte == wanted))
  }

  cells + [Cell(byte => byte is '.' | '0', repeats: true, is_optional: true)]
}
