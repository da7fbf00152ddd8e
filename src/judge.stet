// Decides whether a stretch of text meets a section's checks.
import ./candidates { go_together, shares_a_new_name }
import ./fault { Fault }
import ./group { place_group }
import ./meaning { balances, occurs_in }
import ./names { Values }
import ./reuse {
  are_met, are_updated, bind_own_names, capture_apart, confirm_formulas, confirm_names, leaves_room,
  remember, remember_all, stay_met,
}
import ./run
import ./script { Check, Section }
import ./search { Match, all_inside, first_match }
import ./span { Span, line_of, next_line_start }

pub data Outcome {
  extent: Span,

  // Where each expected check matched, in the script's order, up to the step that didn't fit.
  matches: List<Match> = [],
  values: Values = Map(),
  fault: Fault? = none,
}

// All that it takes for a stretch of text to meet a section's checks.
pub spec fn Outcome.meets(self, section: Section, text: [u8]) -> Bool {
  @matches.size == section.expected.size
    and all_inside(@matches, @extent)
    and are_met(@matches, section.expected, text, @values)
    and follows_script(@matches, section.expected)
    and keeps_adjacency(@matches, section.expected, text)
    and @heeds_bans(section, text)
}

spec fn Outcome.heeds_bans(self, section: Section, text: [u8]) -> Bool {
  every ban in section.forbidden {
    ban.after <= @matches.size
      and not occurs_in(
        ban.check.pattern,
        text,
        between_neighbors(@matches, ban.after, @extent),
        @values,
      )
  }
}

// Each match ends before every later check's match begins. Two checks of one unordered group may be
// the other way round, but they still don't overlap.
pub spec fn follows_script(matches: [Match], checks: [Check]) -> Bool {
  matches.size <= checks.size and every j in 0..matches.size {
    every i in 0..j {
      matches[i].end <= matches[j].start
        or (matches[j].end <= matches[i].start and are_in_one_group(checks, i, j))
    }
  }
}

spec fn are_in_one_group(checks: [Check], first: Int, last: Int) -> Bool {
  0 <= first and last < checks.size and every k in first..=last {
    checks[k].keyword == :unordered and (k == first or checks[k].is_joined)
  }
}

// Each adjacent check matches on the line below the one where the matches before it end.
pub spec fn keeps_adjacency(matches: [Match], checks: [Check], text: [u8]) -> Bool {
  matches.size <= checks.size and every j, found in matches {
    if checks[j].keyword == :next {
      any i in 0..j {
        is_line_below(text, matches[i].end, found.start)
          and every k in 0..j { matches[k].end <= matches[i].end }
      }
    }
  }
}

// Whether `at` is on the line below that of a match which ends at `end`.
spec fn is_line_below(text: [u8], end: Int, at: Int) -> Bool {
  line_of(text, at) == line_of(text, end - 1) + 1
}

// Each match is on the line below the one before it, and the first is below what ends at `start`.
spec fn go_down(matches: [Match], text: [u8], start: Int) -> Bool {
  every j, found in matches {
    is_line_below(text, if j == 0 { start } else { matches[j - 1].end }, found.start)
  }
}

spec fn advances(matches: [Match]) -> Bool {
  every j in 0..matches.size {
    every i in 0..j { matches[i].end <= matches[j].start }
  }
}

// The region has all of the extent that's after the first `count` matches and before the others,
// and nothing else.
pub spec fn is_between(region: Span, matches: [Match], count: Int, extent: Span) -> Bool {
  region.start >= extent.start
    and region.end <= extent.end
    and (every i, found in matches {
      if i < count { found.end <= region.start } else { region.end <= found.start }
    })
    and (region.start == extent.start
      or any i, found in matches { i < count and found.end == region.start })
    and (region.end == extent.end
      or any i, found in matches { i >= count and found.start == region.end })
}

pub fn judge(
  section: Section,
  text: [u8],
  extent: Span,
  known: Values,
  max_group_steps: Size,
) -> Outcome {
  claim follows_script(result.matches, section.expected) and all_inside(result.matches, extent)
  claim keeps_adjacency(result.matches, section.expected, text)
  claim result.extent == extent

  // A section passes only if every check matched, and no ban occurs between its neighbors.
  claim if result.fault is none {
    result.matches.size == section.expected.size and result.heeds_bans(section, text)
  }

  // Its checks then all match with the one set of values, which keeps what was known.
  claim if result.fault is none and leaves_room(known, section.expected) {
    are_met(result.matches, section.expected, text, result.values)
      and are_updated(known, result.values, section.expected)
  }

  claim if leaves_room(known, section.expected) { bind_own_names(result.matches, section.expected) }

  // A `check:` that's reported as missing is nowhere after the matches before it.
  claim if result.fault is some(fault)
      and fault.problem == :not_found
      and fault.check.keyword == :check {
    is_between(fault.region, result.matches, result.matches.size, extent)
      and not occurs_in(fault.check.pattern, text, fault.region, result.values)
  }

  // A fragment that's reported as forbidden is really there, wholly between its ban's neighbors.
  claim if result.fault is some(fault) and fault.problem == :forbidden {
    any ban in section.forbidden {
      ban.check.line == fault.check.line
        and is_between(fault.region, result.matches, ban.after, extent)
        and any found: Match {
          found.start == fault.found_at
            and found.is_inside(fault.region)
            and found.is_of(ban.check.pattern, text, result.values)
        }
    }
  }

  var outcome = place_expected(section, text, extent, known, max_group_steps)
  for ban in section.forbidden {
    // If the check after a ban didn't match, there's no saying how far the ban reaches.
    if outcome.fault is not none and ban.after >= outcome.matches.size { break }

    region = between_neighbors(outcome.matches, ban.after, extent)
    if first_match(ban.check.pattern, text, region, outcome.values) is some(found) {
      outcome.fault = Fault { check: ban.check, problem: :forbidden, region, found_at: found.start }
      break
    }
  }

  outcome
}

// Returns the text between the first `count` matches and the others.
fn between_neighbors(matches: [Match], count: Size, extent: Span) -> Span {
  claim is_between(result, matches, count, extent)

  var region = extent
  for found in matches[..count] { region.start = max(region.start, found.end) }
  for found in matches[count..] { region.end = min(region.end, found.start) }
  region
}

// Bans have no say in where the expected checks match, so that a match can't be moved to hide one.
fn place_expected(
  section: Section,
  text: [u8],
  extent: Span,
  known: Values,
  max_group_steps: Size,
) -> Outcome {
  claim follows_script(result.matches, section.expected) and all_inside(result.matches, extent)
  claim keeps_adjacency(result.matches, section.expected, text)
  claim (result.fault is none) == (result.matches.size == section.expected.size)
  claim result.fault?.problem != :forbidden and result.extent == extent
  claim if result.fault is some(fault)
      and fault.problem == :not_found
      and fault.check.keyword == :check {
    is_between(fault.region, result.matches, result.matches.size, extent)
      and not occurs_in(fault.check.pattern, text, fault.region, result.values)
  }

  claim if leaves_room(known, section.expected) { bind_own_names(result.matches, section.expected) }
  claim if result.fault is none and leaves_room(known, section.expected) {
    are_met(result.matches, section.expected, text, result.values)
      and are_updated(known, result.values, section.expected)
  }

  var outcome = Outcome { extent, values: known }, rest = extent
  while outcome.matches.size < section.expected.size {
    invariant rest.start >= extent.start
      and rest.end == extent.end
      and all_inside(outcome.matches, extent)
    invariant every found in outcome.matches { found.end <= rest.start }
    invariant outcome.matches.is_empty() or any found in outcome.matches { found.end == rest.start }
    invariant keeps_adjacency(outcome.matches, section.expected, text)
    invariant if leaves_room(known, section.expected) {
      are_met(outcome.matches, section.expected, text, outcome.values)
        and are_updated(known, outcome.values, section.expected[..outcome.matches.size])
    }

    checks = section.expected[outcome.matches.size..]
    spec before = outcome.values
    step = place_step(
      first_step(checks),
      text,
      rest,
      edit outcome.values,
      max_group_steps,
    ) catch fault {
      outcome.fault = fault
      break
    }

    proof if leaves_room(known, section.expected) {
      prove leaves_room(before, checks[..step.size])
      stay_met(outcome.matches, section.expected, checks[..step.size], text, before, outcome.values)
    }

    rest.start = last_end(step)
    outcome.matches.extend(step)
  }

  outcome
}

fn last_end(matches: [Match]) -> Size {
  require not matches.is_empty()

  claim every found in matches { found.end <= result }
  claim any found in matches { found.end == result }

  var end = matches[0].end
  for found in matches { end = max(end, found.end) }
  end
}

// Returns the checks at the front of the list that are placed together.
fn first_step(checks: [Check]) -> [Check] {
  claim 0 < result.size <= checks.size and identical(result, checks[..result.size])
  claim every k in 1..result.size { checks[k].is_joined }

  checks[..1 + (checks[1..].find_where(check => not check.is_joined) else checks.size - 1)]
}

fn place_step(
  checks: [Check],
  text: [u8],
  region: Span,
  edit values: Values,
  max_group_steps: Size,
) -> List<Match> fails Fault {
  proved require every k in 1..checks.size { checks[k].is_joined }
  proved require capture_apart(checks)

  claim if succeeds and leaves_room(old values, checks) {
    are_met(result, checks, text, values) and are_updated(old values, values, checks)
  }

  claim if succeeds {
    result.size == checks.size and all_inside(result, region) and follows_script(result, checks)
  }

  claim if succeeds {
    every j, found in result {
      if checks[j].keyword == :next {
        advances(result)
          and is_line_below(
            text,
            if j == 0 { region.start } else { result[j - 1].end },
            found.start,
          )
      }
    }
  }

  claim if fails fault and fault.problem == :not_found and fault.check.keyword == :check {
    fault.region == region and not occurs_in(fault.check.pattern, text, region, values)
  }

  claim never (fails Fault { problem: :forbidden, .. })

  match checks[0].keyword {
    :check | :section | :next => place_run(checks, text, region, edit values, max_group_steps)
    // allow(slow-guard): it's one pass over the checks, which is nothing beside placing them.
    :unordered => place_group(checks, text, region, edit values, max_group_steps)
    :forbid | :heading => panic("bans and headings aren't expected checks")
  }
}

// Places a check and the adjacent checks that follow it, at the first line where they all fit. If
// there's no such line, the fault is that of the earliest attempt that got furthest. A run that
// begins with an adjacent check is below a label or a group, and has just one line to try.
fn place_run(
  checks: [Check],
  text: [u8],
  region: Span,
  edit values: Values,
  max_steps: Size,
) -> List<Match> fails Fault {
  proved require capture_apart(checks)

  claim if succeeds and leaves_room(old values, checks) {
    are_met(result, checks, text, values) and are_updated(old values, values, checks)
  }

  claim if succeeds {
    result.size == checks.size and all_inside(result, region) and advances(result)
  }

  claim if succeeds {
    every j in 1..result.size { is_line_below(text, result[j - 1].end, result[j].start) }
  }

  claim if succeeds and checks[0].keyword == :next {
    is_line_below(text, region.start, result[0].start)
  }

  claim if fails fault and fault.problem == :not_found {
    fault.region == region and not occurs_in(fault.check.pattern, text, region, values)
  }

  confirm_names(checks[0].pattern, values)
  known = copy values
  is_anchored = checks[0].keyword == :next
  starts = if is_anchored { line_below(text, region) } else { region }
  var best = List<Match>(), rest = starts
  while first_match(checks[0].pattern, text, rest, values) is some(found) {
    invariant rest.start >= starts.start and rest.end == starts.end
    invariant are_updated(old values, values, checks)
    invariant if best.is_empty() { rest == starts }

    remember(found, edit values)
    spec before = values
    prove are_met([found], checks, text, values)
    attempt = [found]
      + place_adjacent(checks[1..], text, Span { start: found.end, end: region.end }, edit values)
    proof stay_met([found], checks, checks[1..], text, before, values)
    if attempt.size == checks.size { return attempt }
    if attempt.size > best.size { best = attempt }

    // The check that's missing may yet match, if the lines above can give its names other values.
    // Trying those is slow, so it's only done if the run could get further here than it has yet.
    if shares_a_new_name(checks[attempt.size], checks[..attempt.size], known)
        and furthest_reach(checks, attempt, text, region, known) > best.size {
      from_here = Span { ..region, start: found.start }
      other = run.place_most(checks, text, from_here, known, max_steps) catch _ {
        fail Fault { check: checks[0], problem: :gave_up, region }
      }

      if other.size == checks.size {
        values = known
        remember_all(other, edit values)
        confirm_formulas(checks, values)
        proof if leaves_room(old values, checks) {
          go_together_and_are_met(other, checks, text, old values, values)
        }

        return other
      }

      if other.size > best.size { best = other }
    }

    rest.start = next_line_start(text, found.start)
  }

  // The values are those of the last attempt, but it's the best one that's reported.
  remember_all(best, edit values)
  if best.is_empty() and not is_anchored {
    fail Fault { check: checks[0], problem: :not_found, region }
  }

  fail not_adjacent(checks, best, text, region)
}

// Counts the checks of a run that could match where an attempt began, if each line were free to
// give the run's own names any values.
fn furthest_reach(
  checks: [Check],
  attempt: [Match],
  text: [u8],
  region: Span,
  known: Values,
) -> Size {
  var rest = Span { ..region, start: last_end(attempt) }
  for index in attempt.size..checks.size {
    found =
      first_match(checks[index].pattern, text, line_below(text, rest), known) else return index
    rest.start = found.end
  }

  checks.size
}

// Matches that go together are all met once their values have been remembered.
proof fn go_together_and_are_met(
  matches: [Match],
  checks: [Check],
  text: [u8],
  before: Values,
  after: Values,
) {
  require go_together(matches, checks, text, before), leaves_room(before, checks)
  require reuse.are_remembered(matches, before, after)
  require every check in checks { balances(after, before, check.pattern) }

  claim are_met(matches, checks, text, after) and are_updated(before, after, checks)
}

// Blames the first check that has no match.
fn not_adjacent(checks: [Check], matches: [Match], text: [u8], region: Span) -> Fault {
  line = line_below(text, Span { ..region, start: matches.last()?.end else region.start })
  Fault { check: checks[matches.size], problem: :not_on_next_line, region: line, partners: matches }
}

// Places checks on consecutive lines, and stops at the first that doesn't match. The region begins
// where the previous match ended.
fn place_adjacent(checks: [Check], text: [u8], region: Span, edit values: Values) -> List<Match> {
  proved require capture_apart(checks)

  claim are_met(result, checks, text, values) and are_updated(old values, values, checks)
  claim result.size <= checks.size and all_inside(result, region) and advances(result)
  claim go_down(result, text, region.start)

  // It only stops at a check that isn't anywhere on its line.
  claim if checks.get(result.size) is some(missing) {
    rest = Span { start: result.last()?.end else region.start, end: region.end }
    not occurs_in(missing.pattern, text, line_below(text, rest), values)
  }

  var matches = List<Match>(), rest = region
  for check in checks {
    invariant every found in matches { found.end <= rest.start }
    invariant go_down(matches, text, region.start)
      and rest.start == (matches.last()?.end else region.start)

    // The matches so far stay true as later lines capture more.
    invariant are_met(matches, checks, text, values) and are_updated(old values, values, checks)

    confirm_names(check.pattern, values)
    found = first_match(check.pattern, text, line_below(text, rest), values) else break
    spec before = values
    remember(found, edit values)
    proof stay_met(matches, checks, [check], text, before, values)
    rest.start = found.end
    matches.push(found)
  }

  matches
}

// Returns the line below a match, given the region that follows the match.
fn line_below(text: [u8], region: Span) -> Span {
  // It has all of that line that's in the region, and nothing else.
  claim every at in 0..text.size {
    (result.start <= at < result.end) == (at < region.end and is_line_below(text, region.start, at))
  }

  start = next_line_start(text, region.start - 1)
  Span { start, end: min(next_line_start(text, start), region.end) }
}
