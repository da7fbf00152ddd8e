import sim
import tasks
import textcheck { Report, Script, ScriptError, verify }

test "verify fails for a text that doesn't meet the script, and for a bad script" {
  expect verify("check: a", "a") succeeds
  expect verify("check: a", "b") fails Report { .. }
  expect verify("chek: a", "a") fails ScriptError { line: 1, .. }
}

const section_count = 40

// A script with a check at the top and in each section, and a text that meets it.
fn many_sections() -> (Text, Text) {
  var script = "heading: fn\ncheck: value 0;\n", text = "value 0;\n"
  for n in 1..=section_count {
    script.add("section: f{n}(\ncheck: value {n};\n")
    text.add("fn f{n}()\nvalue {n};\n")
  }

  (script, text)
}

test "a failure at the top or in any one section fails the text, and is the only one reported" {
  (script, good) = many_sections()
  expect verify(script, good) succeeds

  for n in 0..=section_count {
    bad = good.replace("value {n};", "")
    expect verify(script, bad) fails Report { .. }

    report = Script.parse(script).check(bad)
    expect not report.passed()
    expect report.failures().map(failure => failure.check.number) == [2 * n + 2]
    expect "{report}".starts_with("script line {2 * n + 2}: this wasn't found")
  }
}

test "if every section fails, every one is reported" {
  (script, good) = many_sections()
  report = Script.parse(script).check(good.replace("value", "other"))
  expect report.failures().size == section_count + 1
  expect "{report}".count("this wasn't found") == section_count + 1
}

fn is_stopped_by_assert(script: Str, text: Str) -> Bool {
  tasks.isolated(() => textcheck.assert(script, text)) catch _ { return true }
  false
}

test "assert stops a test for a failure anywhere, and for a bad script" {
  sim.allow_panics(2)
  (script, good) = many_sections()
  expect not is_stopped_by_assert(script, good)
  expect is_stopped_by_assert(script, good.replace("value {each(0, section_count)};", ""))
  expect is_stopped_by_assert("chek: a", "a")
}
