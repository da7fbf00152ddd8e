// Helpers for the tests of programs that use this package.

// Stops the test unless the text meets the script. A test prints a failure's fields on one line, so
// this panics instead, to have the report printed as it's meant to be read.
pub fn assert(script: Str, text: Str) {
  verify(script, text) catch problem { panic("{problem}") }
}
