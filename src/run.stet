// Places a run of adjacent checks that share names, where a line's first match may not be the one
// that the lines below it need.
import ./candidates { every_match, go_together, shares_a_new_name }
import ./equations { Equations }
import ./fitting { Budget, OutOfSteps, none_overlap }
import ./names { Values }
import ./script { Check }
import ./search { Match, all_inside, all_matches, all_of }
import ./span { Span, line_of, next_line_start }

// Returns a match for as many of the first checks as can be placed on consecutive lines, from the
// line where the region begins.
pub fn place_most(
  checks: [Check],
  text: [u8],
  region: Span,
  known: Values,
  max_steps: Size,
) -> List<Match> fails OutOfSteps {
  require region.end <= text.size

  claim if succeeds {
    all_inside(result, region) and none_overlap(result) and go_together(result, checks, text, known)
  }

  claim if succeeds {
    every j, found in result { is_on_line(found, text, line_of(text, region.start) + j) }
  }

  // Each place has a budget of its own, or a long text would use it up before the run was reached.
  var budget = Budget { steps_left: max_steps }
  var candidates = List<List<Match>>(), start = region.start
  for index, check in checks {
    invariant candidates.size == index and region.start <= start
    invariant if start < region.end { line_of(text, start) == line_of(text, region.start) + index }
    invariant every j, matches in candidates {
      all_inside(matches, region)
        and all_of(matches, checks[j].pattern, text, known)
        and every found in matches { is_on_line(found, text, line_of(text, region.start) + j) }
    }

    line = Span { start, end: min(next_line_start(text, start), region.end) }
    matches = if shares_a_new_name(check, checks, known) {
      every_match(check, text, line, known, edit budget)
    } else {
      all_matches(check.pattern, text, line, known, 1)
    }

    if matches.is_empty() { break }
    candidates.push(matches)
    start = line.end
  }

  fitting.choose_most(candidates, edit budget, Equations.of(checks, known))
}

pub spec fn is_on_line(found: Match, text: [u8], line: Int) -> Bool {
  line_of(text, found.start) == line and line_of(text, found.end - 1) == line
}
