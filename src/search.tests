import ./pattern as patterns

// Returns the text with its first match between angle brackets.
fn marked(source: Str, text: Str) -> Text {
  region = Span { start: 0, end: text.size }
  found = first_match(patterns.parse(source), text, region) else return "no match"
  "{text[..found.start]}<{text[found.start..found.end]}>{text[found.end..]}"
}

test "a fragment matches at the first place that it appears" {
  expect marked("add", "mul\nfadd add") == "mul\nf<add> add"
  expect marked("a.c", "abc") == "no match"
  expect marked("é", "café") == "caf<é>"
  expect marked("a", "") == "no match"
}

test "a space stands for any run of spaces and tabs, but not for none or a line break" {
  expect marked("add  r1", "add r2, add \t r1") == "add r2, <add \t r1>"
  expect marked("add r1", each("addr1", "add\nr1", "add")) == "no match"
}

test "a match has to lie wholly inside the region" {
  pattern = patterns.parse("a b")
  expect first_match(pattern, "-a b-", Span { start: 1, end: 4 }) == Match { start: 1, end: 4 }
  expect first_match(pattern, "-a b-", Span { start: 2, end: 5 }) is none
  expect first_match(pattern, "-a b-", Span { start: 0, end: 3 }) is none
}
