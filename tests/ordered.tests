import ./helpers/checking { outcome, starts }

test "checks have to match in the script's order, with anything in between" {
  script = "check: load\ncheck: store"
  expect outcome(script, "load a\nnop\nstore a\n") == "ok"
  expect outcome(script, "store a\nload a\n") == "2 not_found"
  expect outcome(script, "") == "1 not_found"
}

test "two checks may share a line, but not any of its text" {
  expect starts("check: ab\ncheck: c", "abc") == [0, 2]
  expect outcome("check: ab\ncheck: bc", "abc") == "2 not_found"
}

test "a check that's repeated needs a new match each time" {
  script = "check: aa\ncheck: aa"
  expect outcome(script, "aaa") == "2 not_found"
  expect starts(script, "aaaa") == [0, 2]
}

test "all of a long pattern counts, down to its last character" {
  start = List.filled_by(300, n => "a_long_word_{n} ").join("")
  script = "check: {start}end"
  expect outcome(script, "{start}end") == "ok"
  expect outcome(script, "{start}enx") == "1 not_found"
}
