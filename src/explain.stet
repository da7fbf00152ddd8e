// Turns an outcome, which is in byte offsets, into a verdict that a person can act on.
import scan { LineIndex }

import ./judge { Fault, Outcome }
import ./report { Failure, Line, Region, Verdict }
import ./span { Span }

pub fn verdict(outcome: Outcome, lines: LineIndex) -> Verdict {
  Verdict {
    matches: outcome.matches.map(found => Span { start: found.start, end: found.end }),
    failure: outcome.fault.map(fault => failure(fault, lines)),
  }
}

fn failure(fault: Fault, lines: LineIndex) -> Failure {
  Failure {
    problem: fault.problem,
    check: Line { number: fault.check.line, text: fault.check.source },
    region: Region {
      start: lines.position(fault.region.start),
      end: lines.position(fault.region.end),
    },
  }
}
