// What a caller is told about a text, as data and in words.
import scan { Position }

import ./judge { Problem }
import ./span { Span }

pub data Report {
  // The verdict on the checks before the first label, which is all of them if there are no labels.
  top: Verdict,
  sections: List<Verdict>,
}

pub fn Report.passed(self) -> Bool {
  @top.failure is none and @sections.all(section => section.failure is none)
}

pub fn Report.failures(self) -> List<Failure> {
  ([@top] + @sections).filter_map(verdict => verdict.failure)
}

pub data Verdict {
  label: Line?,

  // The bytes that each expected check matched, in the script's order. After a failure, only the
  // checks that were placed are here.
  matches: List<Span>,
  failure: Failure?,
}

// The first check that wasn't met.
pub data Failure { problem: Problem, check: Line, region: Region }

// A line of the script or of the text. Lines and columns are counted from 1.
pub data Line { number: Int, text: Text }

// The part of the text that was searched, from `start` up to, but not including, `end`.
pub data Region { start: Position, end: Position }

Failure is Shown {
  fn text(self) -> Text {
    Region { start, end } = @region
    [
      "script line {@check.number}: {describe(@problem)}",
      "  {@check.text}",
      "searched from {start.line}:{start.column} to {end.line}:{end.column}",
    ].join("\n")
  }
}

table describe(problem: Problem) -> Str {
  :not_found        => "this wasn't found"
  :not_on_next_line => "this isn't on the line after the previous match"
  :forbidden        => "this is forbidden here, but was found"
  :already_claimed  => "this is only found in text that the rest of its group needs"
  :gave_up          => "gave up placing this group, after max_group_steps steps"
  :no_such_heading  => "no heading matches this label"
  :several_headings => "more than one heading matches this label"
  :never_captured   => "this reuses a name whose own check didn't match"
}
