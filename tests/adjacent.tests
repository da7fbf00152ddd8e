import textcheck { Script }

import ./helpers { outcome, starts }

test "an adjacent check matches on the very next line, and on no other" {
  script = "check: cmp\nnext: jne"
  expect outcome(script, each("cmp a\n  jne b", "cmp\r\njne\r\n")) == "ok"
  expect outcome(script, each("cmp jne", "cmp\n\njne", "cmp\nnop\njne", "jne\ncmp\n"))
    == "2 not_on_next_line"
}

test "a run of adjacent checks matches at the first place where all of it fits" {
  expect starts("check: a\nnext: b\nnext: c", "a\nb\na\nb\nc\na\nb\nc") == [4, 6, 8]
}

test "a run that fits nowhere is blamed where it first got furthest" {
  script = "check: a\nnext: b\nnext: c"
  text = "a\nx\na\nb\nx\na\nb\na"
  expect outcome(script, text) == "3 not_on_next_line"
  expect (try Script.parse(script).check(text).top.failure).region.start.line == 5
}

test "the check after a run comes after all of it" {
  expect outcome("check: a\nnext: b\ncheck: c", "a c\nb") == "3 not_found"
}

test "a match that ends at a line break is still on its own line" {
  script = "check: a[[$]]\nnext: [[^]][[$]]\nnext: b"
  expect outcome(script, "a\n\nb") == "ok"
  expect outcome(script, "a\n\n\nb") == "3 not_on_next_line"
}

test "lines are adjacent however long they are" {
  long = "~".repeat(100_000)
  script = each("check: a\nnext: b", "unordered: a\nnext: b")
  expect outcome(script, "{long}a{long}\n{long}b{long}") == "ok"
  expect outcome(script, "a{long}b\n{long}\nb") == "2 not_on_next_line"
}

test "a carriage return by itself doesn't end a line" {
  expect outcome("check: a\nnext: b", "a\rb") == "2 not_on_next_line"
}

test "a run tries each value that a line offers, and so can't slip past a ban" {
  script = "check: [[r:word]] =\nnext: use [[r]]\nnot: spill"
  expect starts(script, "a = 1; b = 2\nuse b") == [7, 13]
  expect outcome(script, "a = 1; b = 2\nuse b\nspill\nc = 3\nuse c") == "3 forbidden"
  expect outcome("check: f\nnext: [[r:word]] =\nnext: use [[r]]", "f\na = 1; b = 2\nuse b") == "ok"
}
