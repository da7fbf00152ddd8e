// Measures how far a line is from holding a match.
import ./cells { Cell }

// Returns the least edit distance from the cells to any part of the line, and the offset of that
// part's last byte. This is Sellers's algorithm: `costs[i]` is the distance from the cells up to i
// to the best part that ends at the current byte.
pub fn near_match(cells: [Cell], line: [u8], edit costs: [Int]) -> (Int, Size) {
  require costs.size == cells.size

  var skipped = 0
  for index, cell in cells {
    skipped += Int(not cell.is_optional)
    costs[index] = skipped
  }

  var best = (skipped, Size(0))
  for offset, byte in line {
    var diagonal = 0, cost = 0
    for index, cell in cells {
      mismatch = Int(cell.costs[byte])
      replaced = diagonal + mismatch
      inserted = costs[index] + if cell.repeats { mismatch } else { 1 }
      deleted = cost + Int(not cell.is_optional)
      diagonal = costs[index]
      cost = min(min(replaced, inserted), deleted)
      costs[index] = cost
    }

    if cost < best.0 { best = (cost, offset) }
  }

  best
}
