// Turns an outcome, which is in byte offsets, into a verdict that a person can act on.
import scan { LineIndex }

import ./judge { Fault, Outcome }
import ./report { Failure, Line, Region, Verdict }
import ./script { Check, Section }
import ./span { Span }

pub fn verdict(section: Section, outcome: Outcome, lines: LineIndex) -> Verdict {
  Verdict {
    label: section.expected
      .first_where(check => check.keyword == :section)
      .map(label => quote(label)),
    matches: outcome.matches.map(found => Span { start: found.start, end: found.end }),
    failure: outcome.fault.map(fault => failure(fault, lines)),
  }
}

fn failure(fault: Fault, lines: LineIndex) -> Failure {
  Failure {
    problem: fault.problem,
    check: quote(fault.check),
    region: Region {
      start: lines.position(fault.region.start),
      end: lines.position(fault.region.end),
    },
  }
}

fn quote(check: Check) -> Line { Line { number: check.line, text: check.source } }
