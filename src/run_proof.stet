// The terms in which a run's matches are described, and why a retry's matches are met.
part of run

pub spec fn advances(matches: [Match]) -> Bool {
  every j in 0..matches.size {
    every i in 0..j { matches[i].end <= matches[j].start }
  }
}

// Each match is on the line below the one before it, and the first is below what ends at `start`.
spec fn go_down(matches: [Match], text: [u8], start: Int) -> Bool {
  every j, found in matches {
    is_line_below(text, if j == 0 { start } else { matches[j - 1].end }, found.start)
  }
}

spec fn is_on_line(found: Match, text: [u8], line: Int) -> Bool {
  line_of(text, found.start) == line and line_of(text, found.end - 1) == line
}

// Matches that go together are all met once their values have been remembered.
proof fn go_together_and_are_met(
  matches: [Match],
  checks: [Check],
  text: [u8],
  before: Values,
  after: Values,
) {
  require go_together(matches, checks, text, before), leaves_room(before, checks)
  require are_remembered(matches, before, after)
  require every check in checks { balances(after, before, check.pattern) }

  claim are_met(matches, checks, text, after) and are_updated(before, after, checks)
}
