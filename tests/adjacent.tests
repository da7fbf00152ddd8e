import textcheck { Capture, Script }

import ./helpers/checking { outcome, starts }

test "an adjacent check matches on the very next line, and on no other" {
  script = "check: cmp\nnext: jne"
  expect outcome(script, each("cmp a\n  jne b", "cmp\r\njne\r\n")) == "ok"
  expect outcome(script, each("cmp jne", "cmp\n\njne", "cmp\nnop\njne", "jne\ncmp\n"))
    == "2 not_on_next_line"
}

test "a run of adjacent checks matches at the first place where all of it fits" {
  expect starts("check: a\nnext: b\nnext: c", "a\nb\na\nb\nc\na\nb\nc") == [4, 6, 8]
}

test "a run that fits nowhere is blamed where it first got furthest" {
  script = "check: a\nnext: b\nnext: c"
  text = "a\nx\na\nb\nx\na\nb\na"
  expect outcome(script, text) == "3 not_on_next_line"
  expect (try Script.parse(script).check(text).top.failure).region.start.line == 5
}

test "the check after a run comes after all of it" {
  expect outcome("check: a\nnext: b\ncheck: c", "a c\nb") == "3 not_found"
}

test "a match that ends at a line break is still on its own line" {
  script = "check: a[[$]]\nnext: [[^]][[$]]\nnext: b"
  expect outcome(script, "a\n\nb") == "ok"
  expect outcome(script, "a\n\n\nb") == "3 not_on_next_line"
}

test "lines are adjacent however long they are" {
  long = "~".repeat(100_000)
  script = each("check: a\nnext: b", "unordered: a\nnext: b")
  expect outcome(script, "{long}a{long}\n{long}b{long}") == "ok"
  expect outcome(script, "a{long}b\n{long}\nb") == "2 not_on_next_line"
}

test "a carriage return by itself doesn't end a line" {
  expect outcome("check: a\nnext: b", "a\rb") == "2 not_on_next_line"
}

test "a script can end its lines with CR LF, and can look for a carriage return in quotes" {
  expect outcome("check: a\r\nnot: b\r\n", "a") == "ok"
  expect outcome("check: a\r\nnot: [[\"\r\"]]b\r\n", "a\rb") == "2 forbidden"
}

test "a run tries each value that a line offers, and so can't slip past a ban" {
  script = "check: [[r:word]] =\nnext: use [[r]]\nnot: spill"
  expect starts(script, "a = 1; b = 2\nuse b") == [7, 13]
  expect outcome(script, "a = 1; b = 2\nuse b\nspill\nc = 3\nuse c") == "3 forbidden"
  expect outcome("check: f\nnext: [[r:word]] =\nnext: use [[r]]", "f\na = 1; b = 2\nuse b") == "ok"
}

test "a run that shares names is also blamed where it first got furthest" {
  script = Script.parse("check: [[r:word]] =\nnext: use [[r]]\nnext: ret")
  top = script.check("a = 1; b = 2\nuse b\nnop\nc = 3; d = 4\nuse d\nnop").top
  expect top.failure?.check.number == 3 and top.failure?.region.start.line == 3
  expect top.captures.map(capture => capture.value) == ["b"]
}

test "a run doesn't try every mix of values before it blames a line that none of them suits" {
  count = 40
  captures = List.filled_by(count, n => "next: [[v{n}:int]]\n").join("")
  reuses = List.filled_by(count, n => "[[v{n}]]").join(" ")
  script = "check: begin\n{captures}next: {reuses}"
  rows = "begin\n{"1 2 3 4 5\n".repeat(count)}"
  expect outcome(script, rows + "5 ".repeat(count)) == "ok"
  expect outcome(script, rows + "5 ".repeat(count - 1) + "6") == "{count + 2} not_on_next_line"
}

test "a run that runs out of steps fails, and isn't moved on to a later place" {
  script = Script.parse("check: [[r:word]] =\nnext: use [[r]]")
  text = "a = 1; b = 2\nuse b\nc = 3\nuse c"
  expect script.check(text, max_group_steps: 10).top.failure?.problem == :gave_up
}

test "a run doesn't run out of steps on the places that it passes over, however many there are" {
  script = Script.parse("check: [[a:int]],[[..]],[[b:int]]\nnext: [[a]]")
  rows = List.filled_by(each(1, 30, 1_000), n => "{n}1,{n}2,{n}3,{n}4\n").join("")
  expect script.check("{rows}7,8,9\n7", max_group_steps: 10_000).passed()
}

const def_and_use = "next: [[r:word]] =\nnext: use [[r]]"

test "adjacent checks below a label try each value that a line offers" {
  script = "heading: [[^]]fn\nsection: fn f\n{def_and_use}"
  verdict = Script.parse(script).check("fn f\na = 1; b = 2\nuse b").sections[0]
  expect verdict.failure is none
  expect verdict.captures == [Capture { name: "r", value: "b", line: 3 }]
  expect outcome(script, "fn f\na = 1; b = 2\nuse c") == "4 not_on_next_line"
}

test "so do those below a group" {
  expect starts("unordered: x\nunordered: y\n{def_and_use}", "y\nx\na = 1; b = 2\nuse b")
    == [2, 0, 11, 17]
}

test "a label or a group keeps its match and its captures, whatever the checks below it need" {
  above = each("heading: fn\nsection: [[f:word]](", "\nunordered: [[f:word]](")
  expect outcome("{above}\nnext: call [[f]]", "fn a( b(\ncall b") == "3 not_on_next_line"
  expect outcome("{above}\n{def_and_use}", "fn a(\nnop b(\nc = 1\nuse c") == "3 not_on_next_line"
}

test "adjacent checks below a group are blamed where they got furthest, as a run is" {
  script = Script.parse("{each("check", "unordered")}: x\n{def_and_use}\nnext: ret")
  top = script.check("x\na = 1; b = 2\nuse b\nnop").top
  expect top.failure?.check.number == 4 and top.failure?.region.start.line == 4
  expect top.captures.map(capture => capture.value) == ["b"]
}

test "adjacent checks below a label that run out of steps fail at the first of them" {
  script = Script.parse("heading: fn\nsection: f\n{def_and_use}")
  [failure] = script.check("fn f\na = 1; b = 2\nuse b", max_group_steps: 10).failures() else {
    panic("the section fails")
  }

  expect failure.problem == :gave_up and failure.check.number == 3
}
