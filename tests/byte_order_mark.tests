import textcheck { Script, Span }

import ./helpers/checking { outcome }

const mark = "\u{feff}"

test "a byte order mark doesn't hide the start of the first line" {
  expect outcome("not: [[^]]error", "{mark}error") == "1 forbidden"
  expect outcome("heading: [[^]]fn\nsection: fn a\ncheck: ret", "{mark}fn a\nret") == "ok"
  expect Script.parse("check: [[^]]a").check("{mark}a").top.matches == [Span { start: 3, end: 4 }]
  expect outcome("check: {mark}", mark) == "1 not_found"
}

test "anywhere else it's an ordinary character" {
  text = each("a\n{mark}b", "{mark}a\n{mark}b", "{mark}{mark}b")
  expect outcome("check: [[^]]b", text) == "1 not_found"
  expect outcome("check: [[^]]{mark}b", text) == "ok"
}
