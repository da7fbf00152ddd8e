// Decides whether a stretch of text meets a section's checks.
import ./names { Values }
import ./script { Check, Section }
import ./search { Match, first_match }
import ./span { Span, next_line_start }

// Why a check wasn't met.
pub type Problem = not_found | not_on_next_line | forbidden

pub data Fault { check: Check, problem: Problem, region: Span }

pub data Outcome {
  // Where each expected check matched, in the script's order, up to the step that didn't fit.
  matches: List<Match> = [],
  values: Values = Map(),
  fault: Fault? = none,
}

pub fn judge(section: Section, text: [u8], extent: Span) -> Outcome {
  var outcome = place_expected(section, text, extent)
  for ban in section.forbidden {
    // If the check after a ban didn't match, there's no saying how far the ban reaches.
    if outcome.fault is not none and ban.after >= outcome.matches.size { break }

    region = between_neighbors(outcome.matches, ban.after, extent)
    if first_match(ban.check.pattern, text, region, outcome.values) is not none {
      outcome.fault = Fault { check: ban.check, problem: :forbidden, region }
      break
    }
  }

  outcome
}

// Returns the text between the first `count` matches and the others.
fn between_neighbors(matches: [Match], count: Size, extent: Span) -> Span {
  var region = extent
  for found in matches[..count] { region.start = max(region.start, found.end) }
  for found in matches[count..] { region.end = min(region.end, found.start) }
  region
}

// Bans have no say in where the expected checks match, so that a match can't be moved to hide one.
fn place_expected(section: Section, text: [u8], extent: Span) -> Outcome {
  var outcome = Outcome {}, rest = extent
  while outcome.matches.size < section.expected.size {
    checks = section.expected[outcome.matches.size..]
    step = place_run(checks[..step_size(checks)], text, rest, edit outcome.values) catch fault {
      outcome.fault = fault
      break
    }

    for found in step { rest.start = max(rest.start, found.end) }
    outcome.matches.extend(step)
  }

  outcome
}

// Returns how many checks at the front of the list are placed together.
fn step_size(checks: [Check]) -> Size {
  1 + (checks[1..].find_where(check => check.keyword != :next) else checks.size - 1)
}

// Places a check and the adjacent checks that follow it, at the first line where they all fit. If
// there's no such line, the fault is that of the earliest attempt that got furthest.
fn place_run(checks: [Check], text: [u8], region: Span, edit values: Values) -> List<Match>
    fails Fault {
  var best = List<Match>(), rest = region
  while first_match(checks[0].pattern, text, rest, values) is some(found) {
    remember(found, edit values)
    attempt = [found]
      + place_adjacent(checks[1..], text, Span { start: found.end, end: region.end }, edit values)
    if attempt.size == checks.size { return attempt }
    if attempt.size > best.size { best = attempt }
    rest.start = next_line_start(text, found.start)
  }

  last = best.last() else fail Fault { check: checks[0], problem: :not_found, region }
  line = line_below(text, Span { start: last.end, end: region.end })
  fail Fault { check: checks[best.size], problem: :not_on_next_line, region: line }
}

// Places checks on consecutive lines, and stops at the first that doesn't match. The region begins
// where the previous match ended.
fn place_adjacent(checks: [Check], text: [u8], region: Span, edit values: Values) -> List<Match> {
  var matches = List<Match>(), rest = region
  for check in checks {
    found = first_match(check.pattern, text, line_below(text, rest), values) else break
    remember(found, edit values)
    rest.start = found.end
    matches.push(found)
  }

  matches
}

// Returns the line below a match, given the region that follows the match.
fn line_below(text: [u8], region: Span) -> Span {
  start = next_line_start(text, region.start - 1)
  Span { start, end: min(next_line_start(text, start), region.end) }
}

fn remember(found: Match, edit values: Values) {
  for binding in found.bindings { values[binding.slot] = binding.value }
}
