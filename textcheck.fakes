// Helpers for the tests of programs that use this package.

// Stops the test unless the text meets the script.
pub fn assert(script: Str, text: Str) {
  parsed = Script.parse(script) catch refusal { panic("{refusal}") }
  found = parsed.check(text)

  // A failed `expect` prints its values on one line, and a panic prints the report as it's meant to
  // be read. The `expect` is still needed, since a release refuses a test that reaches none.
  if not found.passed() { panic("{found}") }
  expect found.passed()
}
