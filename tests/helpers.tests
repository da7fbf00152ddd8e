import textcheck { Script }

// Returns "ok", or each script line that failed and why, as in "2 not_found, 5 forbidden".
pub fn outcome(script: Str, text: Str) -> Text {
  report = Script.parse(script).check(text)
  if report.passed() { return "ok" }
  report.failures().map(failure => "{failure.check.number} {failure.problem.name}").join(", ")
}

// Returns the offset at which each expected check matched.
pub fn starts(script: Str, text: Str) -> List<Int> {
  Script.parse(script).check(text).top.matches.map(found => Int(found.start))
}

// Returns what the pattern's first match captures.
pub fn captured(pattern: Str, text: Str) -> Text {
  report = Script.parse("check: {pattern}").check(text)
  if not report.passed() { return "not found" }
  report.top.captures.map(capture => capture.value).join(" ")
}
