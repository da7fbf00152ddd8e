// What groups and runs share: the matches that they offer to the fitting, and what's true of those
// that it chooses.
import ./budget { Budget, OutOfSteps, steps_to_keep }
import ./fitting { all_agree }
import ./names { Values }
import ./script { Check }
import ./search { Match, all_inside, all_matches, all_of }
import ./span { Span }

// Whether the check has a name that isn't known yet, and that another of these checks has too. Its
// first match may then not be the one that they need.
pub fn shares_a_new_name(check: Check, checks: [Check], known: Values) -> Bool {
  check.pattern.slots.any(
    slot => not known.has(slot)
      and checks.any(other => other.line != check.line and other.pattern.slots.has(slot))
  )
}

pub fn every_match(
  check: Check,
  text: [u8],
  window: Span,
  known: Values,
  edit budget: Budget,
) -> List<Match> fails OutOfSteps {
  claim if succeeds {
    all_inside(result, window) and all_of(result, check.pattern, text, known)
  }

  matches = all_matches(check.pattern, text, window, known, budget.steps_left / steps_to_keep + 1)
  budget.spend(matches.size * steps_to_keep)
  matches
}

// Each match is of its own check, and no two give a name different values.
pub spec fn go_together(matches: [Match], checks: [Check], text: [u8], known: Values) -> Bool {
  matches.size <= checks.size
    and all_agree(matches)
    and every i, found in matches { found.is_of(checks[i].pattern, text, known) }
}
