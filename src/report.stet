// What a caller is told about a text, as data and in words.
import scan { Position }

import ./judge { Problem }
import ./span { Span }

pub data Verdict {
  // The bytes that each expected check matched, in the script's order. After a failure, only the
  // checks that were placed are here.
  matches: List<Span>,
  failure: Failure?,
}

// The first check that wasn't met.
pub data Failure { problem: Problem, check: Line, region: Region }

// A line of the script or of the text. Lines and columns are counted from 1.
pub data Line { number: Int, text: Text }

// The part of the text that was searched, from `start` up to, but not including, `end`.
pub data Region { start: Position, end: Position }

Failure is Shown {
  fn text(self) -> Text {
    Region { start, end } = @region
    [
      "script line {@check.number}: {describe(@problem)}",
      "  {@check.text}",
      "searched from {start.line}:{start.column} to {end.line}:{end.column}",
    ].join("\n")
  }
}

table describe(problem: Problem) -> Str {
  :not_found        => "this wasn't found"
  :not_on_next_line => "this isn't on the line after the previous match"
  :forbidden        => "this is forbidden here, but was found"
  :already_claimed  => "this is only found in text that the rest of its group needs"
  :gave_up          => "gave up placing this group, after max_group_steps steps"
}
