// Turns an outcome, which is in byte offsets, into a verdict that a person can act on.
import scan { LineIndex }

import ./closest { closest, steps_per_report }
import ./fault { Fault }
import ./judge { Outcome }
import ./names { Name, Values }
import ./report { Capture, Failure, FormulaValue, Line, Region, Verdict }
import ./script { Check, Section }
import ./search { Match }
import ./span { Span, line_start, next_line_start }

// A region is shown by this many lines from each end, and a long line by this many bytes on each
// side of the place that matters.
const edge_lines = 3
const excerpt_radius = 80

// The caller's text has `skipped` bytes in front of this one, which the positions of matches count.
pub type Explainer {
  text: Str,
  pub readonly skipped: Size,
  lines: LineIndex,
  headings: [Span],
  names: [Name],
  max_closest_steps: Size,
}

pub fn Explainer.new(
  text: Str,
  skipped: Size,
  headings: [Span],
  names: [Name],
  section_count: Size,
) -> Explainer {
  // Each verdict has an equal share, so that its closest line doesn't depend on which others fail.
  max_closest_steps = steps_per_report / (1 + section_count)
  Explainer { text, skipped, lines: LineIndex.new(text), headings, names, max_closest_steps }
}

// The verdict has the outcome's matches, and blames the same check for the same reason, if any.
pub spec fn is_faithful(verdict: Verdict, outcome: Outcome, skipped: Int) -> Bool {
  verdict.failure?.problem == outcome.fault?.problem
    and verdict.failure?.check.number == outcome.fault?.check.line
    and verdict.matches.size == outcome.matches.size
    and every i, span in verdict.matches {
      span.start == skipped + outcome.matches[i].start
        and span.end == skipped + outcome.matches[i].end
    }
}

pub fn Explainer.verdict(self, section: Section, outcome: Outcome) -> Verdict {
  claim is_faithful(result, outcome, @skipped)

  label = section.expected.first_where(check => check.keyword == :section)
  Verdict {
    label: label.map(check => quote(check)),
    matches: outcome.matches.map(found => Span {
      start: @skipped + found.start,
      end: @skipped + found.end,
    }),
    captures: @captures(outcome.values, outcome.fault?.check.line else Int.max_value()),
    failure: outcome.fault.map(fault => @failure(fault, outcome)),
  }
}

fn quote(check: Check) -> Line { Line { number: check.line, text: check.source } }

// Returns the value that each name had, just above a line of the script.
fn Explainer.captures(self, values: Values, line: Int) -> List<Capture> {
  var latest = Map<Text, Capture>()
  for slot in values.keys().sorted() {
    name = @names[slot]
    if name.line >= line or name.is_formula { continue }
    latest[name.text] = Capture {
      name: name.text,
      value: name.kind.spell(values[slot]),
      line: name.line,
    }
  }

  latest.values()
}

fn Explainer.failure(self, fault: Fault, outcome: Outcome) -> Failure {
  Failure {
    problem: fault.problem,
    check: quote(fault.check),
    region: Region {
      start: @lines.position(fault.region.start),
      end: @lines.position(fault.region.end),
      preview: @preview(fault.region),
    },
    closest: @closest_place(fault, outcome).map(at => @excerpt(at)),
    formulas: @formulas(fault.check, outcome.values),
  }
}

fn Explainer.formulas(self, check: Check, values: Values) -> List<FormulaValue> {
  // A run that gave up has left the values that it was trying.
  var known = copy values
  known.retain((slot, _) => @names[slot].line < check.line)

  var formulas = List<FormulaValue>()
  for piece in check.pattern.pieces {
    if piece is :token(kind, role)
        and role is :reuse(_, _, some(source)) | :formula(_, _, source)
        and role.wanted(known) is some(value) {
      formulas.push_unique(FormulaValue { formula: source, value: kind.spell(value) })
    }
  }

  formulas
}

fn Explainer.closest_place(self, fault: Fault, outcome: Outcome) -> Size? {
  if fault.found_at is some(at) { return at }

  // The whole section is compared, since a line is often there but in the wrong place.
  stretches = match fault.problem {
    :not_found | :not_on_next_line => unclaimed(outcome.extent, outcome.matches + fault.partners)
    :no_such_heading => copy @headings
    :forbidden | :already_claimed | :several_headings | :gave_up | :never_captured => return none
  }

  closest(fault.check.pattern, outcome.values, @text, stretches, fault.region, @max_closest_steps)
}

fn unclaimed(extent: Span, matches: [Match]) -> List<Span> {
  var stretches = List<Span>(), start = extent.start
  for found in matches.sorted_by(found => found.start) {
    stretches.push(Span { start, end: found.start })
    start = found.end
  }

  stretches.push(Span { start, end: extent.end })
  stretches
}

fn Explainer.preview(self, region: Span) -> List<Line> {
  var first = List<Line>(), last = List<Line>(), rest = region
  while rest.start < rest.end and first.size < edge_lines {
    first.push(@excerpt(rest.start))
    rest.start = next_line_start(@text, rest.start)
  }

  while rest.start < rest.end and last.size < edge_lines {
    rest.end = line_start(@text, rest.end - 1)
    last.push(@excerpt(rest.end))
  }

  first + last.reversed()
}

// Returns the line that holds a position, or the part around that position if it's long.
fn Explainer.excerpt(self, at: Size) -> Line {
  start = line_start(@text, at)
  line = @text[start..next_line_start(@text, at)].trim_end()
  from =
    line.first_bytes(max(0, min(at - start - excerpt_radius, line.size - 2 * excerpt_radius))).size
  shown = line[from..].first_bytes(2 * excerpt_radius)
  before = if from > 0 { "…" } else { "" }
  after = if from + shown.size < line.size { "…" } else { "" }
  Line { number: @lines.line_at(at), text: "{before}{shown}{after}" }
}
