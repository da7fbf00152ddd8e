// Helpers for comparing the package with the model.
import big { Integer }
import textcheck { Capture, Script, Verdict, default_group_steps }

import ../model/model { Part, Result, Rule, sort_of }

pub fn source_of(rules: [Rule]) -> Text {
  rules
    .map(rule => {
      keyword = match rule.kind {
        :label => "section"
        :forbid => "not"
        else => rule.kind.name
      }

      "{keyword}: {rule.parts.map(part => spelling_of(part)).join("")}\n"
    })
    .join("")
}

fn spelling_of(part: Part) -> Text {
  match part {
    :text(text) => text
    :quoted(text) => "[[\"{text}\"]]"
    :space => " "
    :gap => "[[..]]"
    :line_start => "[[^]]"
    :line_end => "[[$]]"
    :any_token(sort) => "[[_:{sort.name}]]"
    :capture(name) => "[[{name}:{sort_of(name).name}]]"
    :formula(words) if words.size > 3 or words.has("round") => "[[{words.join(" ")}]]"
    :formula(words) => "[[{words.join("")}]]"
    :reuse(name, 0) => "[[{name}]]"
    :reuse(name, offset) => {
      // Even offsets are written in hex, whichever radix the name has.
      amount = if offset % 2 == 0 { "0x{offset.abs().to_radix(16)}" } else { "{offset.abs()}" }
      "[[{name}{if offset > 0 { "+" } else { "-" }}{amount}]]"
    }
  }
}

pub fn result_of(verdict: Verdict) -> Result {
  Result {
    spans: verdict.matches.map(span => (Int(span.start), Int(span.end))),
    failure: verdict.failure.map(failure => "{failure.check.number} {failure.problem.name}"),
    captures: if verdict.failure is none {
      Map.of(verdict.captures, capture => (capture.name, in_decimal(capture)))
    } else {
      Map()
    },
  }
}

fn in_decimal(capture: Capture) -> Text {
  if sort_of(capture.name) != :hex { return capture.value }
  (sign, unsigned) = capture.value.cut_text("0x")
  digits = sign + (unsigned else panic("a hex number is shown with 0x"))
  (Integer.parse_radix(digits, 16, digits.size) else panic("it has hex digits")).decimal()
}

// Expects the model's verdict, and returns whether the text passed.
pub fn compare(rules: [Rule], text: Str, max_group_steps: Size = default_group_steps) -> Bool {
  source = source_of(rules)
  report = Script.parse(source).check(text, max_group_steps)
  expect_result(report.top, model.judge(rules, text, 0, text.size), source, text)
  expect "{report}".starts_with(if report.passed() { "all checks passed" } else { "script line" })
  report.passed()
}

// A label and its checks, and the part of the text that's under its heading, unless that's missing.
pub data Section { rules: List<Rule>, extent: (Int, Int)? }

// Expects the top to pass, and each section to have the model's verdict on its own text. The
// script's first line is the heading.
pub fn compare_sections(heading: Str, top: [Rule], sections: [Section], text: Str) {
  source = "heading: {heading}\n{source_of(top + sections.flat_map(section => section.rules))}"
  report = Script.parse(source).check(text)
  top_end = sections.filter_map(section => section.extent?.0).min() else text.size
  above = model.judge(top, text, 0, top_end)
  expect_result(report.top, above, source, text)
  expect above.failure is none and report.sections.size == sections.size

  for index, section in sections {
    wanted = match section.extent {
      some((start, end)) => model.judge(section.rules, text, start, end, above.captures)
      none => Result { spans: [], failure: "{section.rules[0].line} no_such_heading" }
    }

    expect_result(report.sections[index], wanted, source, text)
  }
}

// The script and the text are only compared so that a failure shows them.
fn expect_result(verdict: Verdict, wanted: Result, source: Str, text: Str) {
  expect (source, text, result_of(verdict)) == (source, text, wanted)
}
