import textcheck { Capture, Failure, Line, Script }

fn shown(script: Str, text: Str) -> Text { "{Script.parse(script).check(text)}" }

fn failure(script: Str, text: Str) -> Failure {
  Script.parse(script).check(text).failures().first() else panic("the text passed")
}

test "a failure shows the check, the region, the captures and the closest line" {
  script = `
    heading: fn
    section: main
    check: load [[r:word]], [[at:hex]]
    check: store [[r]], [[at+8]]
    `
  text = "fn main\nload r1, 0x10\na\nb\nc\n\tstore r1, 0x14\nd\ne\nret\nfn other\nstore r1, 0x18\n"
  expect shown(script, text) == `
    script line 4: this wasn't found
           2 | section: main
           4 | check: store [[r]], [[at+8]]
    searched from 2:14 to 10:1:
           2 | load r1, 0x10
           3 | a
           4 | b
         ...
           7 | d
           8 | e
           9 | ret
    captures:
      r = r1 (script line 3)
      at = 0x10 (script line 3)
    closest line:
           6 |     store r1, 0x14
    `
}

test "a line that's in the wrong place is pointed out" {
  expect shown("check: b\ncheck: a", "a\nb") == `
    script line 2: this wasn't found
           2 | check: a
    searched from 2:2 to 2:2, which is empty
    closest line, outside that region:
           1 | a
    `
  expect failure("check: cmp\nnext: jne", "cmp\nnop\njne").closest?.number == 3
}

test "text that an earlier check matched isn't offered as the closest line" {
  expect failure("check: push\ncheck: push", "push\npop\npusj").closest?.text == "pusj"
  expect failure("check: push\nnext: push", "push\npop\npusj").closest?.text == "pusj"
  expect failure("unordered: ld [[n:int]]\nunordered: ld [[n+1]]", "ld 1\nld 3").closest?.number
    == 2
}

test "a fragment that's found where it can't be is shown where it was found" {
  expect failure("check: a\nnot: x", "x\na\nb\nx").closest == Line { number: 4, text: "x" }
  expect failure("unordered: a\nunordered: a", "b\na").closest?.number == 2
  expect failure("heading: fn\nsection: a", "fn a\nfn b\nfn a").closest?.number == 3
}

test "a missing label is shown the closest heading, or its line if that isn't a heading" {
  script = "heading: fn\nsection: main("
  expect failure(script, "fn exit(\nmain (\nfn maim(").closest?.text == "fn maim("
  expect failure(script, "fn maim(\ndef main(").closest?.text == "def main("
}

test "the captures are those that the failed check saw" {
  banned = Script.parse("check: [[r:word]]=\nnot: x\ncheck: [[r:word]]=").check("a= x b=")
  expect banned.top.captures == [Capture { name: "r", value: "a", line: 1 }]

  run = Script.parse("check: [[r:word]]=\nnext: b\nnext: c").check("p=\nb\nq=\nz")
  expect run.top.captures.map(capture => capture.value) == ["p"]
}

test "a text that passes gives its captures too" {
  report = Script.parse("check: [[n:int]]\ncheck: [[n:int]]").check("1 -007")
  expect report.top.captures == [Capture { name: "n", value: "-7", line: 2 }]
  expect "{report}" == "all checks passed"
}

test "a long line is cut down to the part that matters" {
  padding = "é".repeat(5_000)
  closest = try failure("not: needle", "{padding}needle{padding}").closest
  expect closest.text == "…{"é".repeat(40)}needle{"é".repeat(37)}…"
}

test "control characters aren't passed on to the terminal" {
  expect not shown("not: x", "\u{1b}[2J x").contains("\u{1b}")
}
