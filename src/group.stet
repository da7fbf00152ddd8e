// Places the checks of an unordered group in a region of the text.
import ./budget { Budget, OutOfSteps, steps_to_keep }
import ./candidates { every_match, go_together, shares_a_new_name }
import ./equations { Equations }
import ./fault { Fault, Problem }
import ./fitting { choose, none_overlap }
import ./names { Values }
import ./reuse { are_met, are_updated, confirm_formulas, leaves_room, remember_all }
import ./script { Check }
import ./search { Match, all_inside, all_of, first_match }
import ./span { Span, next_line_start }

// Returns a match for each check, and remembers what those capture. If they can't all be placed, it
// blames the first that doesn't fit with those before it.
pub fn place_group(
  checks: [Check],
  text: [u8],
  region: Span,
  edit values: Values,
  max_steps: Size,
) -> List<Match> fails Fault {
  require checks.all(check => check.keyword == :unordered)

  claim if succeeds and leaves_room(old values, checks) {
    are_met(result, checks, text, values) and are_updated(old values, values, checks)
  }

  claim if succeeds {
    result.size == checks.size and all_inside(result, region) and none_overlap(result)
  }

  var budget = Budget { steps_left: max_steps }
  matches = match_longest_front(checks, text, region, values, edit budget) catch _ {
    fail Fault { check: checks[0], problem: :gave_up, region }
  }

  remember_all(matches, edit values)
  confirm_formulas(checks[..matches.size], values)
  left_out = checks.get(matches.size) else return matches
  found_at = first_match(left_out.pattern, text, region, values)?.start
  problem: Problem = if found_at is none { :not_found } else { :already_claimed }
  fail Fault { check: left_out, problem, region, found_at, partners: matches }
}

// Returns a match for each check, or if they can't all be placed, for as many of the first as can.
fn match_longest_front(
  checks: [Check],
  text: [u8],
  region: Span,
  known: Values,
  edit budget: Budget,
) -> List<Match> fails OutOfSteps {
  claim if succeeds {
    result.size <= checks.size and all_inside(result, region) and none_overlap(result)
  }

  claim if succeeds { go_together(result, checks, text, known) }

  if match_all(checks, text, region, known, edit budget) is some(all) { return all }

  var placed = List<Match>(), too_many = checks.size
  while placed.size + 1 < too_many {
    count = (placed.size + too_many) / 2
    match match_all(checks[..count], text, region, known, edit budget) {
      some(matches) => placed = matches
      none => too_many = count
    }
  }

  placed
}

// Returns a match for each check, or none if there's no way to place them all.
fn match_all(
  checks: [Check],
  text: [u8],
  region: Span,
  known: Values,
  edit budget: Budget,
) -> List<Match>? fails OutOfSteps {
  claim if succeeds and result is some(matches) {
    matches.size == checks.size and all_inside(matches, region) and none_overlap(matches)
  }

  claim if succeeds and result is some(matches) { go_together(matches, checks, text, known) }

  // A group usually ends near where it begins, so it's sought in a window that doubles. The best
  // placement is one that ends earliest, so the first window that holds any holds that one.
  var window = Span { start: region.start, end: region.start }
  for check in checks {
    window.end = max(window.end, (try first_match(check.pattern, text, region, known)).end)
  }

  equations = Equations.of(checks, known)
  loop {
    invariant window.start == region.start and (window.end <= region.end or checks.is_empty())

    var candidates = List<List<Match>>()
    for check in checks {
      candidates.push(candidates_for(check, checks, text, window, known, edit budget))
    }

    if choose(candidates, edit budget, equations) is some(chosen) { return chosen }
    if window.end == region.end { return none }
    window.end = min(region.end, window.end + (window.end - window.start))
  }
}

// Returns the matches that a check might claim, from left to right. A name that the group itself
// captures can have any value here, and it's left to the fitting to make them agree.
fn candidates_for(
  check: Check,
  group: [Check],
  text: [u8],
  window: Span,
  known: Values,
  edit budget: Budget,
) -> List<Match> fails OutOfSteps {
  claim if succeeds {
    all_inside(result, window) and all_of(result, check.pattern, text, known)
  }

  // If a pattern repeats a name, the first match at a position may not be the shortest.
  if shares_a_new_name(check, group, known) or check.pattern.repeats_a_slot() {
    return every_match(check, text, window, known, edit budget)
  }

  // Each of the other checks takes up part of just one line, so they can't block this many.
  matches = matches_on_first_lines(check, text, window, known, group.size)
  budget.spend(matches.size * steps_to_keep)
  matches
}

// Returns the shortest match at each position, on the first few lines that have any.
fn matches_on_first_lines(
  check: Check,
  text: [u8],
  window: Span,
  known: Values,
  line_count: Size,
) -> List<Match> {
  claim all_inside(result, window) and all_of(result, check.pattern, text, known)

  var matches = List<Match>(), rest = window
  for _ in 0..line_count {
    first = first_match(check.pattern, text, rest, known) else break
    var line = Span { start: first.start, end: min(next_line_start(text, first.start), window.end) }
    while first_match(check.pattern, text, line, known) is some(found) {
      invariant all_inside(matches, window)
        and all_of(matches, check.pattern, text, known)
        and line.start >= window.start
        and line.end <= window.end

      line.start = found.start + 1
      matches.push(found)
    }

    rest.start = line.end
  }

  matches
}
