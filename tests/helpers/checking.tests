// Checks a text, and boils the report down to what a test compares.
import textcheck { Script, Verdict }

// Returns "ok", or each script line that failed and why, as in "2 not_found, 5 forbidden".
pub fn outcome(script: Str, text: Str) -> Text {
  report = Script.parse(script).check(text)
  if report.passed() { return "ok" }
  report.failures().map(failure => "{failure.check.number} {failure.problem.name}").join(", ")
}

// Returns the verdict on the checks before the first label, which is all of them if there's none.
pub fn top_verdict(script: Str, text: Str) -> Verdict { Script.parse(script).check(text).top }

// Returns the offset at which each expected check matched.
pub fn starts(script: Str, text: Str) -> List<Int> {
  top_verdict(script, text).matches.map(found => Int(found.start))
}

// Returns what the pattern's first match captures.
pub fn captured(pattern: Str, text: Str) -> Text {
  top = top_verdict("check: {pattern}", text)
  if top.failure is not none { return "not found" }
  top.captures.map(capture => capture.value).join(" ")
}
