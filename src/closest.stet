// Ranks lines by how close they come to matching a pattern, and picks the closest.
import ./cells { Cell, spellings_of }
import ./distance { near_match }
import ./names { Values }
import ./near { NearSearch }
import ./pattern { Pattern }
import ./span { Span, next_line_start }
import ./triples { Triples }

// A step compares one byte of a line with one cell of a pattern. This many take under a second.
pub const steps_per_report = 400_000_000

// Returns a position in the line that needs the fewest bytes changed to hold a match, at the end of
// that near match. If any lines are within a character of matching, it's one of those. If comparing
// the lines would take more than `max_steps`, it's the best of the likeliest ones.
//
// Only the given stretches are compared, and a tie goes to the line that's nearest to the region.
// Returns none if they're all blank.
pub fn closest(
  pattern: Pattern,
  known: Values,
  text: [u8],
  stretches: [Span],
  region: Span,
  max_steps: Size,
) -> Size? {
  require stretches.all(stretch => stretch.end <= text.size)

  spellings = spellings_of(pattern, known)
  picks = spellings.filter_map(
    cells => pick_for(cells, text, stretches, region, max_steps / spellings.size)
  )
  picks.min_by(pick => (not pick.is_near, pick.rank))?.at
}

// The rank is the line's edit distance, and then how far it is from the region.
type Pick { at: Size, is_near: Bool, rank: (Int, Int) }

fn pick_for(cells: [Cell], text: [u8], stretches: [Span], region: Span, max_steps: Size) -> Pick? {
  var lines = lines_in(text, stretches), search = NearSearch(cells)
  near = lines.filter(line => search.is_near(text[line.start..line.end]))
  is_near = not near.is_empty()
  if is_near { lines = near }

  max_bytes = max_steps / max(1, cells.size)
  if lines.sum(line => line.end - line.start) > max_bytes {
    // Ranking takes time too, and the closest line is seldom far from the top.
    lines = likeliest(cells, text, lines, region, max_bytes / 8)
  }

  var costs = List.filled(cells.size, 0)
  var best: Pick? = none
  for line in lines {
    (distance, offset) = near_match(cells, text[line.start..line.end], edit costs)
    rank = (distance, bytes_between(line, region))
    if best is some(pick) and pick.rank <= rank { continue }
    best = Pick { at: line.start + offset, is_near, rank }
  }

  best
}

fn bytes_between(line: Span, region: Span) -> Int {
  max(0, max(region.start - line.start, line.start + 1 - region.end))
}

// Leaves out blank lines, and the spaces at the end of the others.
fn lines_in(text: [u8], stretches: [Span]) -> List<Span> {
  var lines = List<Span>()
  for stretch in stretches {
    var start = stretch.start
    while start < stretch.end {
      end = next_line_start(text[..stretch.end], start)
      size = text[start..end].trim_end().size
      if size > 0 { lines.push(Span { start, end: start + size }) }
      start = end
    }
  }

  lines
}

// One line can be as long as the text, so a rough pick takes it in parts.
const max_part_bytes = 4096

// Returns the lines that have most of the pattern's triples of bytes, up to about `max_bytes`.
fn likeliest(
  cells: [Cell],
  text: [u8],
  lines: [Span],
  region: Span,
  max_bytes: Size,
) -> List<Span> {
  var triples = Triples(cells), scored = List<(Int, Span)>()
  for line in lines {
    for start in line.start..line.end by max_part_bytes {
      end = min(start + max_part_bytes, line.end)
      scored.push((triples.score(text[start..end]), Span { start, end }))
    }
  }

  scored.sort_by_int(((_, part)) => bytes_between(part, region))
  scored.sort_by_int(((score, _)) => -score)
  var parts = List<Span>(), size = 0
  for (_, part) in scored {
    parts.push(part)
    size += part.end - part.start
    if size >= max_bytes { break }
  }

  parts
}
