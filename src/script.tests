fn refusal(script: Str) -> Text {
  _ = parse(script) catch e { return "{e}" }
  "accepted"
}

test "blank lines, comments and indentation are allowed" {
  expect refusal("# The prologue\r\n\r\n  check: push\r\n") == "accepted"
}

test "a line that isn't a check is refused, and not skipped" {
  expect refusal("check: a\n{each("chek: b", "CHECK: b", "check b", "b")}")
    .starts_with("script line 2: a line has to begin with # or one of check:")
  expect refusal("check") == "script line 1: `check` needs a colon after it"
  expect refusal("\ncheck:") == "script line 2: there's nothing to look for"
}

test "a carriage return without a line feed is refused, since it would hide the checks after it" {
  reason = "there's a carriage return with no line feed after it: end each line with LF or CR LF"
  expect refusal("not: call\rcheck: ret") == "script line 1: {reason}"
  expect refusal("check: a\n# note\rcheck: ret") == "script line 2: {reason}"
  expect refusal("check: a\n{each("\r", "\r\r\n", "not: b\r", "# [[\"\r\"]]")}")
    == "script line 2: {reason}"
}

test "a script with no checks is refused, since any text would pass" {
  expect refusal(each("", "# check: a")) == "script line 1: there are no checks"
}

test "an adjacent check needs something to be adjacent to" {
  expect refusal("next: a") == "script line 1: `next:` needs a match before it"
  expect refusal("not: a\nnext: b") == "script line 2: `next:` needs a match before it"
}

test "a name that's captured in a ban can't be used after it" {
  expect refusal("not: [[r:word]], [[r]]\ncheck: [[r]]")
    == "script line 2: `r` hasn't been captured"
}

test "headings come first, and go together with sections" {
  expect refusal("section: a").starts_with("script line 1: `section:` needs the script to begin")
  expect refusal("check: a\nheading: b") == "script line 2: `heading:` has to come before any check"
  expect refusal("heading: a\ncheck: b") == "script line 2: there's a `heading:`, but no `section:`"
}

test "a section can't use what another one captures" {
  expect refusal("heading: fn\nsection: a\ncheck: [[r:word]]\nsection: b\ncheck: [[r]]")
    == "script line 5: `r` hasn't been captured"
}
