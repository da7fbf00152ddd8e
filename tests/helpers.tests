import textcheck { Script }

// Returns "ok", or the script line that failed and why, as in "2 not_found".
pub fn outcome(script: Str, text: Str) -> Text {
  failure = Script.parse(script).check(text).failure else return "ok"
  "{failure.check.number} {failure.problem.name}"
}

// Returns the offset at which each expected check matched.
pub fn starts(script: Str, text: Str) -> List<Int> {
  Script.parse(script).check(text).matches.map(found => Int(found.start))
}
