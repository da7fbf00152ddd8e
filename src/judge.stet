// Decides whether a stretch of text meets a section's checks.
import ./script { Check, Section }
import ./search { Match, first_match }
import ./span { Span }

// Why a check wasn't met.
pub type Problem = not_found

pub data Fault { check: Check, problem: Problem, region: Span }

pub data Outcome {
  // Where each expected check matched, in the script's order, up to the one that didn't.
  matches: List<Match> = [],
  fault: Fault? = none,
}

pub fn judge(section: Section, text: [u8], extent: Span) -> Outcome {
  var outcome = Outcome {}, rest = extent
  for check in section.expected {
    found = first_match(check.pattern, text, rest) else {
      outcome.fault = Fault { check, problem: :not_found, region: rest }
      break
    }

    rest.start = found.end
    outcome.matches.push(found)
  }

  outcome
}
