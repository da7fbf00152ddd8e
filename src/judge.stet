// Decides whether a stretch of text meets a section's checks.
import ./fault { Fault }
import ./group { place_group }
import ./meaning { occurs_in }
import ./names { Values }
import ./reuse { are_met, are_updated, bind_own_names, capture_apart, leaves_room, stay_met }
import ./run { advances, place_run }
import ./script { Check, Section }
import ./search { Match, all_inside, first_match }
import ./span { Span, is_line_below }

pub data Outcome {
  extent: Span,

  // Where each expected check matched, in the script's order, up to the step that didn't fit.
  matches: List<Match> = [],
  values: Values = Map(),
  fault: Fault? = none,
}

// All that it takes for a stretch of text to meet a section's checks.
pub spec fn Outcome.meets(self, section: Section, text: [u8]) -> Bool {
  @matches.size == section.expected.size
    and all_inside(@matches, @extent)
    and are_met(@matches, section.expected, text, @values)
    and follows_script(@matches, section.expected)
    and keeps_adjacency(@matches, section.expected, text)
    and @heeds_bans(section, text)
}

spec fn Outcome.heeds_bans(self, section: Section, text: [u8]) -> Bool {
  every ban in section.forbidden {
    ban.after <= @matches.size
      and not occurs_in(
        ban.check.pattern,
        text,
        between_neighbors(@matches, ban.after, @extent),
        @values,
      )
  }
}

// Each match ends before every later check's match begins. Two checks of one unordered group may be
// the other way round, but they still don't overlap.
pub spec fn follows_script(matches: [Match], checks: [Check]) -> Bool {
  matches.size <= checks.size and every j in 0..matches.size {
    every i in 0..j {
      matches[i].end <= matches[j].start
        or (matches[j].end <= matches[i].start and are_in_one_group(checks, i, j))
    }
  }
}

spec fn are_in_one_group(checks: [Check], first: Int, last: Int) -> Bool {
  0 <= first and last < checks.size and every k in first..=last {
    checks[k].keyword == :unordered and (k == first or checks[k].is_joined)
  }
}

// Each adjacent check matches on the line below the one where the matches before it end.
pub spec fn keeps_adjacency(matches: [Match], checks: [Check], text: [u8]) -> Bool {
  matches.size <= checks.size and every j, found in matches {
    if checks[j].keyword == :next {
      any i in 0..j {
        is_line_below(text, matches[i].end, found.start)
          and every k in 0..j { matches[k].end <= matches[i].end }
      }
    }
  }
}

// The region has all of the extent that's after the first `count` matches and before the others,
// and nothing else.
pub spec fn is_between(region: Span, matches: [Match], count: Int, extent: Span) -> Bool {
  region.start >= extent.start
    and region.end <= extent.end
    and (every i, found in matches {
      if i < count { found.end <= region.start } else { region.end <= found.start }
    })
    and (region.start == extent.start
      or any i, found in matches { i < count and found.end == region.start })
    and (region.end == extent.end
      or any i, found in matches { i >= count and found.start == region.end })
}

pub fn judge(
  section: Section,
  text: [u8],
  extent: Span,
  known: Values,
  max_group_steps: Size,
) -> Outcome {
  claim follows_script(result.matches, section.expected) and all_inside(result.matches, extent)
  claim keeps_adjacency(result.matches, section.expected, text)
  claim result.extent == extent

  // A section passes only if every check matched, and no ban occurs between its neighbors.
  claim if result.fault is none {
    result.matches.size == section.expected.size and result.heeds_bans(section, text)
  }

  // Its checks then all match with the one set of values, which keeps what was known.
  claim if result.fault is none and leaves_room(known, section.expected) {
    are_met(result.matches, section.expected, text, result.values)
      and are_updated(known, result.values, section.expected)
  }

  claim if leaves_room(known, section.expected) { bind_own_names(result.matches, section.expected) }

  // A `check:` that's reported as missing is nowhere after the matches before it.
  claim if result.fault is some(fault)
      and fault.problem == :not_found
      and fault.check.keyword == :check {
    is_between(fault.region, result.matches, result.matches.size, extent)
      and not occurs_in(fault.check.pattern, text, fault.region, result.values)
  }

  // A fragment that's reported as forbidden is really there, wholly between its ban's neighbors.
  claim if result.fault is some(fault) and fault.problem == :forbidden {
    any ban in section.forbidden {
      ban.check.line == fault.check.line
        and is_between(fault.region, result.matches, ban.after, extent)
        and any found: Match {
          found.start == fault.found_at
            and found.is_inside(fault.region)
            and found.is_of(ban.check.pattern, text, result.values)
        }
    }
  }

  var outcome = place_expected(section, text, extent, known, max_group_steps)
  for ban in section.forbidden {
    // If the check after a ban didn't match, there's no saying how far the ban reaches.
    if outcome.fault is not none and ban.after >= outcome.matches.size { break }

    region = between_neighbors(outcome.matches, ban.after, extent)
    if first_match(ban.check.pattern, text, region, outcome.values) is some(found) {
      outcome.fault = Fault { check: ban.check, problem: :forbidden, region, found_at: found.start }
      break
    }
  }

  outcome
}

// Returns the text between the first `count` matches and the others.
fn between_neighbors(matches: [Match], count: Size, extent: Span) -> Span {
  claim is_between(result, matches, count, extent)

  var region = extent
  for found in matches[..count] { region.start = max(region.start, found.end) }
  for found in matches[count..] { region.end = min(region.end, found.start) }
  region
}

// Bans have no say in where the expected checks match, so that a match can't be moved to hide one.
fn place_expected(
  section: Section,
  text: [u8],
  extent: Span,
  known: Values,
  max_group_steps: Size,
) -> Outcome {
  claim follows_script(result.matches, section.expected) and all_inside(result.matches, extent)
  claim keeps_adjacency(result.matches, section.expected, text)
  claim (result.fault is none) == (result.matches.size == section.expected.size)
  claim result.fault?.problem != :forbidden and result.extent == extent
  claim if result.fault is some(fault)
      and fault.problem == :not_found
      and fault.check.keyword == :check {
    is_between(fault.region, result.matches, result.matches.size, extent)
      and not occurs_in(fault.check.pattern, text, fault.region, result.values)
  }

  claim if leaves_room(known, section.expected) { bind_own_names(result.matches, section.expected) }
  claim if result.fault is none and leaves_room(known, section.expected) {
    are_met(result.matches, section.expected, text, result.values)
      and are_updated(known, result.values, section.expected)
  }

  var outcome = Outcome { extent, values: known }, rest = extent
  while outcome.matches.size < section.expected.size {
    invariant rest.start >= extent.start
      and rest.end == extent.end
      and all_inside(outcome.matches, extent)
    invariant every found in outcome.matches { found.end <= rest.start }
    invariant outcome.matches.is_empty() or any found in outcome.matches { found.end == rest.start }
    invariant keeps_adjacency(outcome.matches, section.expected, text)
    invariant if leaves_room(known, section.expected) {
      are_met(outcome.matches, section.expected, text, outcome.values)
        and are_updated(known, outcome.values, section.expected[..outcome.matches.size])
    }

    checks = section.expected[outcome.matches.size..]
    spec before = outcome.values
    step = place_step(
      first_step(checks),
      text,
      rest,
      edit outcome.values,
      max_group_steps,
    ) catch fault {
      outcome.fault = fault
      break
    }

    proof if leaves_room(known, section.expected) {
      prove leaves_room(before, checks[..step.size])
      stay_met(outcome.matches, section.expected, checks[..step.size], text, before, outcome.values)
    }

    rest.start = last_end(step)
    outcome.matches.extend(step)
  }

  outcome
}

fn last_end(matches: [Match]) -> Size {
  require not matches.is_empty()

  claim every found in matches { found.end <= result }
  claim any found in matches { found.end == result }

  var end = matches[0].end
  for found in matches { end = max(end, found.end) }
  end
}

// Returns the checks at the front of the list that are placed together.
fn first_step(checks: [Check]) -> [Check] {
  claim 0 < result.size <= checks.size and identical(result, checks[..result.size])
  claim every k in 1..result.size { checks[k].is_joined }

  checks[..1 + (checks[1..].find_where(check => not check.is_joined) else checks.size - 1)]
}

fn place_step(
  checks: [Check],
  text: [u8],
  region: Span,
  edit values: Values,
  max_group_steps: Size,
) -> List<Match> fails Fault {
  proved require every k in 1..checks.size { checks[k].is_joined }
  proved require capture_apart(checks)

  claim if succeeds and leaves_room(old values, checks) {
    are_met(result, checks, text, values) and are_updated(old values, values, checks)
  }

  claim if succeeds {
    result.size == checks.size and all_inside(result, region) and follows_script(result, checks)
  }

  claim if succeeds {
    every j, found in result {
      if checks[j].keyword == :next {
        advances(result)
          and is_line_below(
            text,
            if j == 0 { region.start } else { result[j - 1].end },
            found.start,
          )
      }
    }
  }

  claim if fails fault and fault.problem == :not_found and fault.check.keyword == :check {
    fault.region == region and not occurs_in(fault.check.pattern, text, region, values)
  }

  claim never (fails Fault { problem: :forbidden, .. })

  match checks[0].keyword {
    :check | :section | :next => place_run(checks, text, region, edit values, max_group_steps)
    // allow(slow-guard): it's one pass over the checks, which is nothing beside placing them.
    :unordered => place_group(checks, text, region, edit values, max_group_steps)
    :forbid | :heading => panic("bans and headings aren't expected checks")
  }
}
