// Checks long text against a short script of expected, adjacent, unordered and forbidden lines.

pub module

import ./src/explain
import ./src/judge
import ./src/report
import ./src/script as scripts
import ./src/sections
import ./src/span

pub type ScriptError = scripts.ScriptError
pub type Report = report.Report
pub type Verdict = report.Verdict
pub type Capture = report.Capture
pub type Failure = report.Failure
pub type Problem = judge.Problem
pub type Line = report.Line
pub type Region = report.Region
pub type Span = span.Span

// How hard to look for a way to place one unordered group. This is a few seconds' work.
pub const default_group_steps = 500_000_000

// Checks a text against a script, and fails with the report unless every check is met.
pub fn verify(script: Str, text: Str) fails ScriptError | Report {
  found = Script.parse(script).check(text)
  if not found.passed() { fail found }
}

// A script that has been read, and can check any number of texts.
pub type Script { parsed: scripts.Script }

pub fn Script.parse(source: Str) -> Script fails ScriptError {
  Script { parsed: scripts.parse(source) }
}

// Returns a verdict on each section. To fail unless they all pass, call `verify` instead.
pub fn Script.check(self, text: Str, max_group_steps: Size = default_group_steps) -> Report {
  headings = sections.find_headings(@parsed.headings, text)
  above_headings = Span { start: 0, end: headings.first()?.start else text.size }
  top = judge.judge(@parsed.top, text, above_headings, Map(), max_group_steps)
  inherited = sections.Inherited.new(@parsed.shared_slots, top)
  explainer = explain.Explainer.new(text, headings, @parsed.names)
  Report {
    top: explainer.verdict(@parsed.top, top),
    sections: @parsed.sections.map(section => {
      outcome = sections.judge_labeled(section, text, headings, inherited, max_group_steps)
      explainer.verdict(section, outcome)
    }),
  }
}
