// Tells whether a line is within one character of holding a match, in far less time than it takes
// to work out an edit distance. This is Wu and Manber's search, with a bit for each cell.
import ./cells { Cell }

const max_char_bytes = 4

pub type NearSearch {
  blocks: List<Block>,
  last_cell: u64,
  min_line_bytes: Int,

  // What each block after the first has reached, up to the last that has reached anything.
  later: List<Reached> = [],
}

// Up to 64 cells.
type Block {
  accepts: [u64; 256] = [0; 256],
  repeats: u64 = 0,
  optional: u64 = 0,
  continues_char: u64 = 0,
}

// A cell's bit is set if the cells up to it match the end of what's been read.
type Reached {
  exact: u64 = 0,
  changed: u64 = 0,  // With one character added, left out or replaced.
  pending: u64 = 0,  // The same, once the line's next character has been passed over.
}

pub fn NearSearch.new(cells: [Cell]) -> NearSearch {
  var blocks = List.filled(cells.size.ceil_div(64), Block {}), bit = u64(0)
  for index, cell in cells {
    edit block = blocks[index / 64]
    bit = u64(1) << (index % 64)
    for byte, cost in cell.costs {
      if cost == 0 { block.accepts[byte] |= bit }
    }

    if cell.repeats { block.repeats |= bit }
    if cell.is_optional { block.optional |= bit }
    if cell.example() is 0x80..=0xbf { block.continues_char |= bit }
  }

  min_line_bytes = cells.count(cell => not cell.is_optional) - max_char_bytes
  NearSearch { blocks, last_cell: bit, min_line_bytes }
}

pub fn NearSearch.is_near(edit self, line: [u8]) -> Bool {
  last_start = line.size - @min_line_bytes
  if last_start < 0 { return false }
  if @blocks.is_empty() { return true }

  // Few lines get past the first block, so what that has reached is kept apart, in registers.
  // Reading any byte with nothing under way gives what's reached before the line begins.
  var first = @blocks[0].advance(Reached {}, 0, true, start_if(false), start_if(true))
  @later.clear()
  @advance_later(0, true, Reached {}, first)
  for at, byte in line {
    if @has_matched(first) { return true }
    if at > last_start and first.cells() == 0 and @later.is_empty() { return false }

    ends_char = line.get(at + 1) is not some(0x80..=0xbf)
    before = first
    first = @blocks[0].advance(
      first,
      byte,
      ends_char,
      start_if(at <= last_start),
      start_if(at < last_start),
    )
    if before.is_at_edge() or first.is_at_edge() or not @later.is_empty() {
      @advance_later(byte, ends_char, before, first)
    }
  }

  @has_matched(first)
}

fn NearSearch.advance_later(
  edit self,
  byte: u8,
  ends_char: Bool,
  first_before: Reached,
  first_after: Reached,
) {
  var before = first_before, after = first_after
  for index, block in @blocks[1..] {
    is_entered = before.is_at_edge() or after.is_at_edge()
    if index == @later.size {
      if not is_entered { break }
      @later.push(Reached {})
    }

    own = @later[index]
    if not is_entered and own.cells() == 0 { continue }
    (before, after) = (own, block.advance(own, byte, ends_char, before, after))
    @later[index] = after
  }

  while @later.last()?.cells() == 0 { _ = @later.pop() }
}

inline fn NearSearch.has_matched(self, first: Reached) -> Bool {
  @later.size == @blocks.size - 1 and ((@later.last() else first).cells() & @last_cell) != 0
}

// What a block in front of the first would have reached.
inline fn start_if(may_start: Bool) -> Reached {
  Reached { exact: if may_start { u64(1) << 63 } else { 0 } }
}

inline fn Reached.cells(self) -> u64 { @exact | @changed | @pending }

inline fn Reached.is_at_edge(self) -> Bool { (@cells() >> 63) != 0 }

// Reads a byte, given what the previous block had reached before and after reading it.
inline fn Block.advance(
  self,
  own: Reached,
  byte: u8,
  ends_char: Bool,
  before: Reached,
  after: Reached,
) -> Reached {
  exact = pass_over(@optional, @step(own.exact, before.exact, byte), after.exact)
  changed = pass_over(@optional, @step(own.changed, before.changed, byte), after.changed)
  if not ends_char { return Reached { ..own, exact, changed } }

  left_out = pass_over(@optional | @continues_char, next_cells(exact, after.exact), after.pending)
  Reached { exact, changed: changed | own.pending | left_out, pending: exact | left_out }
}

inline fn Block.step(self, cells: u64, previous_block: u64, byte: u8) -> u64 {
  (next_cells(cells, previous_block) | (cells & @repeats)) & @accepts[byte]
}

inline fn next_cells(cells: u64, previous_block: u64) -> u64 {
  (cells <<% 1) | (previous_block >> 63)
}

// Adds each run of free cells that follows one of the cells. The sum carries through such a run.
inline fn pass_over(free: u64, cells: u64, previous_block: u64) -> u64 {
  if free == 0 { return cells }
  entered = next_cells(cells, previous_block) & free
  cells | entered | (free & ~(free +% entered))
}
