// What a caller is told about a text, as data and in words.
import printf
import scan { Position }

import ./fault { Problem }
import ./span { Span }

pub data Report {
  // The verdict on the checks before the first label, which is all of them if there are no labels.
  top: Verdict,
  sections: List<Verdict>,
}

pub fn Report.passed(self) -> Bool {
  claim result == (@top.failure is none and every section in @sections { section.failure is none })

  @top.failure is none and @sections.all(section => section.failure is none)
}

pub fn Report.failures(self) -> List<Failure> {
  claim result.is_empty() == @passed()
  claim every verdict in [@top] + @sections {
    if verdict.failure is some(failure) { result.has(failure) }
  }

  ([@top] + @sections).filter_map(verdict => verdict.failure)
}

pub data Verdict {
  label: Line?,

  // The bytes that each expected check matched, in the script's order. After a failure, only the
  // checks that were placed are here.
  matches: List<Span>,

  // What each name stood for at the end of the section, or at the check that failed.
  captures: List<Capture>,
  failure: Failure?,
}

// A number's value is in its usual spelling, such as -7 or 0xff. `line` is in the script.
pub data Capture { name: Text, value: Text, line: Int }

// The first check that wasn't met.
pub data Failure {
  problem: Problem,
  check: Line,
  region: Region,

  // The line that comes closest to matching, or that matches where it shouldn't.
  closest: Line?,

  // The check's formulas and offsets, apart from any whose names don't all have values.
  formulas: List<FormulaValue> = [],
}

// A formula or an offset as it was written, and what it came to, in a capture's spelling.
pub data FormulaValue { formula: Text, value: Text }

// A line of the script or of the text. Lines and columns are counted from 1. A long line of the
// text is cut down, with … where something was left out.
pub data Line { number: Int, text: Text }

// The part of the text that was searched, from `start` up to, but not including, `end`.
pub data Region {
  start: Position,
  end: Position,
  preview: List<Line>,  // Its first and last few lines.
}

Report is Shown {
  fn text(self) -> Text {
    if @passed() { return "all checks passed" }
    ([@top] + @sections).filter_map(verdict => verdict.explanation()).join("\n\n")
  }
}

fn Verdict.explanation(self) -> Text? {
  failure = try @failure
  var lines: List<Text> = ["script line {failure.check.number}: {describe(failure.problem)}"]
  if @label is some(label) and label != failure.check { lines.push(numbered(label)) }
  lines.push(numbered(failure.check))

  Region { start, end, preview } = failure.region
  span = "from {start.line}:{start.column} to {end.line}:{end.column}"
  lines.push(
    if preview.is_empty() { "searched {span}, which is empty" } else { "searched {span}:" }
  )
  for index, line in preview {
    if index > 0 and line.number > preview[index - 1].number + 1 { lines.push("     ...") }
    lines.push(numbered(line))
  }

  if not @captures.is_empty() { lines.push("captures:") }
  for capture in @captures {
    lines.push("  {capture.name} = {capture.value} (script line {capture.line})")
  }

  if not failure.formulas.is_empty() { lines.push("formulas:") }
  for each in failure.formulas { lines.push("  {printable(each.formula)} = {each.value}") }

  if failure.closest is some(closest) {
    is_inside = preview.first() is some(first)
      and preview.last() is some(last)
      and first.number <= closest.number <= last.number
    lines.push(if is_inside { "closest line:" } else { "closest line, outside that region:" })
    lines.push(numbered(closest))
  }

  lines.join("\n")
}

fn numbered(line: Line) -> Text {
  "{line.number.text().pad_start(8)} | {printable(line.text)}".trim_end()
}

// The text is another program's output, so it mustn't be able to control the reader's terminal.
fn printable(text: Str) -> Text { printf.replace_control_chars(text.replace("\t", "    ")) }

table describe(problem: Problem) -> Str {
  :not_found        => "this wasn't found"
  :not_on_next_line => "this isn't on the line after the previous match"
  :forbidden        => "this is forbidden here, but was found"
  :already_claimed  => "this is only found in text that the rest of its group needs"
  :gave_up          => "gave up placing this group or run, after max_group_steps steps"
  :no_such_heading  => "no heading matches this label"
  :several_headings => "more than one heading matches this label"
  :never_captured   => "this reuses a name whose own check didn't match"
}
