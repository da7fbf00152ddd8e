// Decides whether a stretch of text meets a section's checks.
import ./fitting { Budget }
import ./group
import ./names { Values }
import ./script { Check, Section }
import ./search { Match, first_match }
import ./span { Span, next_line_start }

// Why a check wasn't met.
pub type Problem =
  | not_found
  | not_on_next_line
  | forbidden
  | already_claimed  // It's there, but the rest of its unordered group needs that text.
  | gave_up  // Its unordered group ran out of steps, so it isn't known whether that can be placed.
  | no_such_heading
  | several_headings
  | never_captured  // It reuses a name from above the first label, whose check didn't match.

pub data Fault {
  check: Check,
  problem: Problem,
  region: Span,
  found_at: Size? = none,      // Where the pattern matched, if it did so in a place that won't do.
  partners: List<Match> = [],  // The matches of the checks before it in its run or group.
}

pub data Outcome {
  extent: Span,

  // Where each expected check matched, in the script's order, up to the step that didn't fit.
  matches: List<Match> = [],
  values: Values = Map(),
  fault: Fault? = none,
}

pub fn judge(
  section: Section,
  text: [u8],
  extent: Span,
  known: Values,
  max_group_steps: Size,
) -> Outcome {
  var outcome = place_expected(section, text, extent, known, max_group_steps)
  for ban in section.forbidden {
    // If the check after a ban didn't match, there's no saying how far the ban reaches.
    if outcome.fault is not none and ban.after >= outcome.matches.size { break }

    region = between_neighbors(outcome.matches, ban.after, extent)
    if first_match(ban.check.pattern, text, region, outcome.values) is some(found) {
      outcome.fault = Fault { check: ban.check, problem: :forbidden, region, found_at: found.start }
      break
    }
  }

  outcome
}

// Returns the text between the first `count` matches and the others.
fn between_neighbors(matches: [Match], count: Size, extent: Span) -> Span {
  var region = extent
  for found in matches[..count] { region.start = max(region.start, found.end) }
  for found in matches[count..] { region.end = min(region.end, found.start) }
  region
}

// Bans have no say in where the expected checks match, so that a match can't be moved to hide one.
fn place_expected(
  section: Section,
  text: [u8],
  extent: Span,
  known: Values,
  max_group_steps: Size,
) -> Outcome {
  var outcome = Outcome { extent, values: known }, rest = extent
  while outcome.matches.size < section.expected.size {
    checks = section.expected[outcome.matches.size..]
    step = place_step(
      first_step(checks),
      text,
      rest,
      edit outcome.values,
      max_group_steps,
    ) catch fault {
      outcome.fault = fault
      break
    }

    for found in step { rest.start = max(rest.start, found.end) }
    outcome.matches.extend(step)
  }

  outcome
}

// Returns the checks at the front of the list that are placed together.
fn first_step(checks: [Check]) -> [Check] {
  checks[..1 + (checks[1..].find_where(check => not check.is_joined) else checks.size - 1)]
}

fn place_step(
  checks: [Check],
  text: [u8],
  region: Span,
  edit values: Values,
  max_group_steps: Size,
) -> List<Match> fails Fault {
  match checks[0].keyword {
    :check | :section => place_run(checks, text, region, edit values)
    :next => place_below(checks[0], text, region, edit values)
    :unordered => place_group(checks, text, region, edit values, max_group_steps)
    :forbid | :heading => panic("bans and headings aren't expected checks")
  }
}

fn place_group(
  checks: [Check],
  text: [u8],
  region: Span,
  edit values: Values,
  max_steps: Size,
) -> List<Match> fails Fault {
  var budget = Budget { steps_left: max_steps }
  matches = group.place_most(checks, text, region, values, edit budget) catch _ {
    fail Fault { check: checks[0], problem: :gave_up, region }
  }

  for found in matches { remember(found, edit values) }
  left_out = checks.get(matches.size) else return matches
  found_at = first_match(left_out.pattern, text, region, values)?.start
  problem: Problem = if found_at is none { :not_found } else { :already_claimed }
  fail Fault { check: left_out, problem, region, found_at, partners: matches }
}

// Places an adjacent check that isn't part of a run, because what it follows can't be moved.
fn place_below(check: Check, text: [u8], region: Span, edit values: Values) -> List<Match>
    fails Fault {
  matches = place_adjacent([check], text, region, edit values)
  if matches.is_empty() {
    fail Fault { check, problem: :not_on_next_line, region: line_below(text, region) }
  }

  matches
}

// Places a check and the adjacent checks that follow it, at the first line where they all fit. If
// there's no such line, the fault is that of the earliest attempt that got furthest.
fn place_run(checks: [Check], text: [u8], region: Span, edit values: Values) -> List<Match>
    fails Fault {
  var best = List<Match>(), rest = region
  while first_match(checks[0].pattern, text, rest, values) is some(found) {
    remember(found, edit values)
    attempt = [found]
      + place_adjacent(checks[1..], text, Span { start: found.end, end: region.end }, edit values)
    if attempt.size == checks.size { return attempt }
    if attempt.size > best.size { best = attempt }
    rest.start = next_line_start(text, found.start)
  }

  // The values are those of the last attempt, but it's the best one that's reported.
  for found in best { remember(found, edit values) }
  last = best.last() else fail Fault { check: checks[0], problem: :not_found, region }
  line = line_below(text, Span { start: last.end, end: region.end })
  fail Fault { check: checks[best.size], problem: :not_on_next_line, region: line, partners: best }
}

// Places checks on consecutive lines, and stops at the first that doesn't match. The region begins
// where the previous match ended.
fn place_adjacent(checks: [Check], text: [u8], region: Span, edit values: Values) -> List<Match> {
  var matches = List<Match>(), rest = region
  for check in checks {
    found = first_match(check.pattern, text, line_below(text, rest), values) else break
    remember(found, edit values)
    rest.start = found.end
    matches.push(found)
  }

  matches
}

// Returns the line below a match, given the region that follows the match.
fn line_below(text: [u8], region: Span) -> Span {
  start = next_line_start(text, region.start - 1)
  Span { start, end: min(next_line_start(text, start), region.end) }
}

pub fn remember(found: Match, edit values: Values) {
  for binding in found.bindings { values[binding.slot] = binding.value }
}
