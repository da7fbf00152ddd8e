// Checks long text against a short script of expected, adjacent, unordered and forbidden lines.

pub module

import ./src/explain
import ./src/fault
import ./src/report
import ./src/script as scripts
import ./src/sections
import ./src/span

pub type ScriptError = scripts.ScriptError
pub type Report = report.Report
pub type Verdict = report.Verdict
pub type Capture = report.Capture
pub type Failure = report.Failure
pub type FormulaValue = report.FormulaValue
pub type Problem = fault.Problem
pub type Line = report.Line
pub type Region = report.Region
pub type Span = span.Span

// How hard to look for a way to place one unordered group, or to fit a run at one place. This is a
// few seconds' work.
pub const default_group_steps = 500_000_000

// Checks a text against a script, and fails with the report unless every check is met.
pub fn verify(script: Str, text: Str) fails ScriptError | Report {
  claim succeeds == (Script.parse(script) returns parsed and parsed.check(text).passed())

  found = Script.parse(script).check(text)
  if not found.passed() { fail found }
}

// A script that has been read, and can check any number of texts.
pub type Script { parsed: scripts.Script }
  claim @parsed.sections_leave_top_alone()

pub fn Script.parse(source: Str) -> Script fails ScriptError {
  claim succeeds == (scripts.parse(source) returns _)
  claim if succeeds { identical(result.parsed, scripts.parse(source)) }

  Script { parsed: scripts.parse(source) }
}

// At the very start of a text, it isn't part of the first line.
const byte_order_mark = "\u{feff}"

// Returns a verdict on each section. To fail unless they all pass, call `verify` instead.
pub fn Script.check(self, text: Str, max_group_steps: Size = default_group_steps) -> Report {
  spec checked = text.trim_prefix(byte_order_mark)
  spec skipped = text.size - checked.size
  spec judged = sections.judge_script(@parsed, checked, max_group_steps)

  claim explain.is_faithful(result.top, judged.top, skipped)
  claim result.sections.size == @parsed.sections.size and every i, verdict in result.sections {
    explain.is_faithful(verdict, judged.sections[i], skipped)
  }

  // A text never passes unless the top and every section meet all of their checks.
  claim if result.passed() {
    judged.top.meets(@parsed.top, checked)
      and every i, section in @parsed.sections { judged.sections[i].meets(section, checked) }
  }

  body = text.trim_prefix(byte_order_mark)
  outcomes = sections.judge_script(@parsed, body, max_group_steps)
  explainer = explain.Explainer.new(
    body,
    text.size - body.size,
    outcomes.headings,
    @parsed.names,
    @parsed.sections.size,
  )
  Report {
    top: explainer.verdict(@parsed.top, outcomes.top),
    sections: List.filled_by(@parsed.sections.size, index => {
      explainer.verdict(@parsed.sections[index], outcomes.sections[index])
    }),
  }
}
