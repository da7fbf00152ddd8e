// Places a run, which is a check and the adjacent checks that follow it. At each line where it
// could begin, a quick attempt takes each check's first match. If that falls short, a slow retry
// may try the other values that those lines offer.
part run_proof

import ./budget { Budget, OutOfSteps }
import ./candidates { every_match, go_together, shares_a_new_name }
import ./equations { Equations }
import ./fault { Fault }
import ./fitting { choose_most, none_overlap }
import ./meaning { balances, occurs_in }
import ./names { Values }
import ./reuse {
  are_met, are_remembered, are_updated, capture_apart, confirm_formulas, confirm_names, leaves_room,
  remember, remember_all, stay_met,
}
import ./script { Check }
import ./search { Match, all_inside, all_matches, all_of, first_match }
import ./span { Span, is_line_below, line_below, line_of, next_line_start }

// Places the checks at the first line where they all fit. If there's no such line, the fault is
// that of the earliest attempt that got furthest. A run that begins with an adjacent check is below
// a label or a group, and has just one line to try.
pub fn place_run(
  checks: [Check],
  text: [u8],
  region: Span,
  edit values: Values,
  max_steps: Size,
) -> List<Match> fails Fault {
  proved require capture_apart(checks)

  claim if succeeds and leaves_room(old values, checks) {
    are_met(result, checks, text, values) and are_updated(old values, values, checks)
  }

  claim if succeeds {
    result.size == checks.size and all_inside(result, region) and advances(result)
  }

  claim if succeeds {
    every j in 1..result.size { is_line_below(text, result[j - 1].end, result[j].start) }
  }

  claim if succeeds and checks[0].keyword == :next {
    is_line_below(text, region.start, result[0].start)
  }

  claim if fails fault and fault.problem == :not_found {
    fault.region == region and not occurs_in(fault.check.pattern, text, region, values)
  }

  confirm_names(checks[0].pattern, values)
  known = copy values
  starts = if checks[0].keyword == :next { line_below(text, region) } else { region }
  var best = List<Match>(), rest = starts
  while first_match(checks[0].pattern, text, rest, values) is some(found) {
    invariant rest.start >= starts.start and rest.end == starts.end
    invariant are_updated(old values, values, checks)
    invariant if best.is_empty() { rest == starts }

    attempt = attempt_quickly(found, checks, text, region, edit values)
    if attempt.size == checks.size { return attempt }
    if attempt.size > best.size { best = attempt }

    if is_worth_retrying(attempt, best.size, checks, text, region, known) {
      from_here = Span { ..region, start: found.start }
      other = retry(checks, text, from_here, known, edit values, max_steps) catch _ {
        fail Fault { check: checks[0], problem: :gave_up, region }
      }

      if other.size == checks.size { return other }
      if other.size > best.size { best = other }
    }

    rest.start = next_line_start(text, found.start)
  }

  // The values are those of the last attempt, but it's the best one that's reported.
  remember_all(best, edit values)
  fail blame(checks, best, text, region)
}

// Goes on from a match of the first check, with the first match on each line below it.
fn attempt_quickly(
  first: Match,
  checks: [Check],
  text: [u8],
  region: Span,
  edit values: Values,
) -> List<Match> {
  proved require capture_apart(checks) and first.is_inside(region)

  claim result.first() == first and all_inside(result, region) and advances(result)
  claim every j in 1..result.size { is_line_below(text, result[j - 1].end, result[j].start) }

  remember(first, edit values)
  spec before = values
  below = place_adjacent(checks[1..], text, Span { ..region, start: first.end }, edit values)
  proof if are_met([first], checks, text, before) {
    stay_met([first], checks, checks[1..], text, before, values)
  }

  [first] + below
}

// Places checks on consecutive lines, and stops at the first that doesn't match. The region begins
// where the previous match ended.
fn place_adjacent(checks: [Check], text: [u8], region: Span, edit values: Values) -> List<Match> {
  proved require capture_apart(checks)

  claim are_met(result, checks, text, values) and are_updated(old values, values, checks)
  claim result.size <= checks.size and all_inside(result, region) and advances(result)
  claim go_down(result, text, region.start)

  // It only stops at a check that isn't anywhere on its line.
  claim if checks.get(result.size) is some(missing) {
    rest = Span { start: result.last()?.end else region.start, end: region.end }
    not occurs_in(missing.pattern, text, line_below(text, rest), values)
  }

  var matches = List<Match>(), rest = region
  for check in checks {
    invariant every found in matches { found.end <= rest.start }
    invariant go_down(matches, text, region.start)
      and rest.start == (matches.last()?.end else region.start)

    // The matches so far stay true as later lines capture more.
    invariant are_met(matches, checks, text, values) and are_updated(old values, values, checks)

    confirm_names(check.pattern, values)
    found = first_match(check.pattern, text, line_below(text, rest), values) else break
    spec before = values
    remember(found, edit values)
    proof stay_met(matches, checks, [check], text, before, values)
    rest.start = found.end
    matches.push(found)
  }

  matches
}

// The check that an attempt is missing may yet match, if the lines above can give its names other
// values. Trying those is slow, so it's only done if the run could get further than it has yet.
fn is_worth_retrying(
  attempt: [Match],
  best_size: Size,
  checks: [Check],
  text: [u8],
  region: Span,
  known: Values,
) -> Bool {
  shares_a_new_name(checks[attempt.size], checks[..attempt.size], known)
    and furthest_reach(attempt, checks, text, region, known) > best_size
}

// Counts the checks of a run that could match where an attempt began, if each line were free to
// give the run's own names any values.
fn furthest_reach(
  attempt: [Match],
  checks: [Check],
  text: [u8],
  region: Span,
  known: Values,
) -> Size {
  var rest = Span { ..region, start: attempt[attempt.size - 1].end }
  for index in attempt.size..checks.size {
    found =
      first_match(checks[index].pattern, text, line_below(text, rest), known) else return index
    rest.start = found.end
  }

  checks.size
}

// Tries every value that the lines offer, from the line where the region begins. If all the checks
// then fit, what they capture replaces the values that the quick attempts left.
fn retry(
  checks: [Check],
  text: [u8],
  region: Span,
  known: Values,
  edit values: Values,
  max_steps: Size,
) -> List<Match> fails OutOfSteps {
  claim if succeeds {
    all_inside(result, region)
      and advances(result)
      and every j, found in result { is_on_line(found, text, line_of(text, region.start) + j) }
  }

  claim if succeeds and result.size == checks.size {
    if leaves_room(known, checks) {
      are_met(result, checks, text, values) and are_updated(known, values, checks)
    }
  } else {
    identical(values, old values)
  }

  matches = fit_lines(checks, text, region, known, max_steps)
  if matches.size < checks.size { return matches }

  values = known
  remember_all(matches, edit values)
  confirm_formulas(checks, values)
  proof if leaves_room(known, checks) {
    go_together_and_are_met(matches, checks, text, known, values)
  }

  matches
}

// Chooses among all the matches on consecutive lines, from the line where the region begins.
// Returns one for as many of the first checks as can agree.
fn fit_lines(
  checks: [Check],
  text: [u8],
  region: Span,
  known: Values,
  max_steps: Size,
) -> List<Match> fails OutOfSteps {
  require region.end <= text.size

  claim if succeeds {
    all_inside(result, region) and none_overlap(result) and go_together(result, checks, text, known)
  }

  claim if succeeds {
    every j, found in result { is_on_line(found, text, line_of(text, region.start) + j) }
  }

  // Each place has a budget of its own, or a long text would use it up before the run was reached.
  var budget = Budget { steps_left: max_steps }
  var candidates = List<List<Match>>(), start = region.start
  for index, check in checks {
    invariant candidates.size == index and region.start <= start
    invariant if start < region.end { line_of(text, start) == line_of(text, region.start) + index }
    invariant every j, matches in candidates {
      all_inside(matches, region)
        and all_of(matches, checks[j].pattern, text, known)
        and every found in matches { is_on_line(found, text, line_of(text, region.start) + j) }
    }

    line = Span { start, end: min(next_line_start(text, start), region.end) }
    matches = if shares_a_new_name(check, checks, known) {
      every_match(check, text, line, known, edit budget)
    } else {
      all_matches(check.pattern, text, line, known, 1)
    }

    if matches.is_empty() { break }
    candidates.push(matches)
    start = line.end
  }

  choose_most(candidates, edit budget, Equations.of(checks, known))
}

// Blames the first check that the best attempt has no match for.
fn blame(checks: [Check], best: [Match], text: [u8], region: Span) -> Fault {
  if best.is_empty() and checks[0].keyword != :next {
    return Fault { check: checks[0], problem: :not_found, region }
  }

  line = line_below(text, Span { ..region, start: best.last()?.end else region.start })
  Fault { check: checks[best.size], problem: :not_on_next_line, region: line, partners: best }
}
