// Divides a text at its headings, and judges each labeled section by itself.
import ./judge { Fault, Outcome }
import ./names { Values }
import ./pattern { Pattern }
import ./script { Section }
import ./search { first_match }
import ./span { Span, line_start, next_line_start }

// Returns the lines that match any of the patterns, in order. Labels have no part in this, or one
// that's missing would make the section above it longer.
pub fn find_headings(patterns: [Pattern], text: [u8]) -> List<Span> {
  var headings = List<Span>()
  for pattern in patterns {
    var rest = Span { start: 0, end: text.size }
    while first_match(pattern, text, rest, Values()) is some(found) {
      rest.start = next_line_start(text, found.start)
      headings.push(Span { start: line_start(text, found.start), end: rest.start })
    }
  }

  headings.sort_by(heading => heading.start)
  headings.dedup()
  headings
}

// The section's first expected check is its label, which has to match exactly one heading.
pub fn judge_labeled(
  section: Section,
  text: [u8],
  headings: [Span],
  max_group_steps: Size,
) -> Outcome {
  label = section.expected[0]
  whole = Span { start: 0, end: text.size }
  var matching = List<Size>()
  for index, heading in headings {
    if first_match(label.pattern, text, heading, Values()) is not none { matching.push(index) }
  }

  [index] = matching else {
    problem: judge.Problem = if matching.is_empty() { :no_such_heading } else { :several_headings }
    return Outcome { fault: Fault { check: label, problem, region: whole } }
  }

  extent = Span { start: headings[index].start, end: headings.get(index + 1)?.start else text.size }
  judge.judge(section, text, extent, max_group_steps)
}
