// Which check wasn't met, and why.
import ./script { Check }
import ./search { Match }
import ./span { Span }

// Why a check wasn't met.
pub type Problem =
  | not_found
  | not_on_next_line
  | forbidden
  | already_claimed  // It's there, but the rest of its unordered group needs that text.
  | gave_up  // Its group or run ran out of steps, so it isn't known whether that can be placed.
  | no_such_heading
  | several_headings
  | never_captured  // It reuses a name from above the first label, whose check didn't match.

pub data Fault {
  check: Check,
  problem: Problem,
  region: Span,
  found_at: Size? = none,      // Where the pattern matched, if it did so in a place that won't do.
  partners: List<Match> = [],  // The matches of the checks before it in its run or group.
}
