import textcheck { Capture, Failure, Line, Script }

fn shown(script: Str, text: Str) -> Text { "{Script.parse(script).check(text)}" }

fn failure(script: Str, text: Str) -> Failure {
  Script.parse(script).check(text).failures().first() else panic("the text passed")
}

test "a failure shows the check, the region, the captures and the closest line" {
  script = `
    heading: fn
    section: main
    check: load [[r:word]], [[at:hex]]
    check: store [[r]], [[at+8]]
    `
  text = "fn main\nload r1, 0x10\na\nb\nc\n\tstore r1, 0x14\nd\ne\nret\nfn other\nstore r1, 0x18\n"
  expect shown(script, text) == `
    script line 4: this wasn't found
           2 | section: main
           4 | check: store [[r]], [[at+8]]
    searched from 2:14 to 10:1:
           2 | load r1, 0x10
           3 | a
           4 | b
         ...
           7 | d
           8 | e
           9 | ret
    captures:
      r = r1 (script line 3)
      at = 0x10 (script line 3)
    formulas:
      at+8 = 0x18
    closest line:
           6 |     store r1, 0x14
    `
}

test "a line that's in the wrong place is pointed out" {
  expect shown("check: b\ncheck: a", "a\nb") == `
    script line 2: this wasn't found
           2 | check: a
    searched from 2:2 to 2:2, which is empty
    closest line, outside that region:
           1 | a
    `
  expect failure("check: cmp\nnext: jne", "cmp\nnop\njne").closest?.number == 3
}

test "text that an earlier check matched isn't offered as the closest line" {
  expect failure("check: push\ncheck: push", "push\npop\npusj").closest?.text == "pusj"
  expect failure("check: push\nnext: push", "push\npop\npusj").closest?.text == "pusj"
  expect failure("unordered: ld [[n:int]]\nunordered: ld [[n+1]]", "ld 1\nld 3").closest?.number
    == 2
}

test "a fragment that's found where it can't be is shown where it was found" {
  expect failure("check: a\nnot: x", "x\na\nb\nx").closest == Line { number: 4, text: "x" }
  expect failure("unordered: a\nunordered: a", "b\na").closest?.number == 2
  expect failure("heading: fn\nsection: a", "fn a\nfn b\nfn a").closest?.number == 3
}

test "a missing label is shown the closest heading, or its line if that isn't a heading" {
  script = "heading: fn\nsection: main("
  expect failure(script, "fn exit(\nmain (\nfn maim(").closest?.text == "fn maim("
  expect failure(script, "fn maim(\ndef main(").closest?.text == "def main("
}

test "the captures are those that the failed check saw" {
  banned = Script.parse("check: [[r:word]]=\nnot: x\ncheck: [[r:word]]=").check("a= x b=")
  expect banned.top.captures == [Capture { name: "r", value: "a", line: 1 }]

  run = Script.parse("check: [[r:word]]=\nnext: b\nnext: c").check("p=\nb\nq=\nz")
  expect run.top.captures.map(capture => capture.value) == ["p"]
}

fn formulas(script: Str, text: Str) -> List<Text> {
  failure(script, text).formulas.map(each => "{each.formula} = {each.value}")
}

test "a wrong total is shown what it should have been" {
  script = "check: Net [[net:amount]]\nnext: Tax [[tax:amount]]\ncheck: Total [[net+tax]]"
  total = each("$1,333.27", "$1,333.265", "-$1,333.26")
  expect shown(script, "Net $1,234.50\nTax $98.76\nTotal {total}").ends_with("""
    captures:
      net = 1234.5 (script line 1)
      tax = 98.76 (script line 2)
    formulas:
      net+tax = 1333.26
    closest line:
           3 | Total {total}
    """)
}

test "the first example in README.md passes, and is reported as it shows" {
  script = `
    check: load [[r:word]], [sp+[[at:int]]]
    not: call
    check: store [[r]], [sp+[[at+8]]]
    next: ret
    `
  text = "load r1, [sp+16]\nnop\nstore r1, [sp+24]\nret\n"
  textcheck.assert(script, text)
  expect shown(script, text.replace("24", "20")) == `
    script line 3: this wasn't found
           3 | check: store [[r]], [sp+[[at+8]]]
    searched from 1:17 to 5:1:
           1 | load r1, [sp+16]
           2 | nop
           3 | store r1, [sp+20]
           4 | ret
    captures:
      r = r1 (script line 1)
      at = 16 (script line 1)
    formulas:
      at+8 = 24
    closest line:
           3 | store r1, [sp+20]
    `
}

test "the invoice in README.md passes, and is reported as it shows" {
  invoice = `
    check: [[qty:int]] x [[price:amount]] = [[qty*price]]
    check: Net [[net:amount]]
    next: Tax [[net*0.0825 round 2]]
    next: Total [[net+net*0.0825 round 2]]
    `
  text = "Chairs 3 x $411.50 = $1,234.50\nNet $1,234.50\nTax $101.85\nTotal $1,336.35\n"
  textcheck.assert(invoice, text)
  expect shown(invoice, text.replace("101.85", "101.84")).ends_with(`
    captures:
      qty = 3 (script line 1)
      price = 411.5 (script line 1)
      net = 1234.5 (script line 2)
    formulas:
      net*0.0825 round 2 = 101.85
    closest line:
           3 | Tax $101.84
    `)
}

test "each formula and offset is given once, as it was written, in the kind that it matches" {
  above = "check: base [[b:hex]], slot [[i:int]]"
  expect formulas("{above}\nnext: at [[b+i*8]]", "base 0x10, slot 3\nat 40") == ["b+i*8 = 0x28"]
  expect formulas("{above}\nnext: [[ i - b ]] [[b]] [[i+0]] [[i+0]]", "base 0x10, slot 3")
    == ["i - b = -13", "i+0 = 3"]
}

test "a ban's formula is given, and a group's has the values that were placed" {
  expect formulas("check: [[a:amount]]\nnot: [[a*2]]\ncheck: [[a:amount]];", "0.25 .5 7;")
    == ["a*2 = 0.5"]
  expect formulas(
    "unordered: i [[a:int]]\nunordered: i [[b:int]]\nunordered: s [[a+b]]",
    "s 2 i 1 i 3",
  ) == ["a+b = 4"]
}

test "a formula is left out unless all of its names have values" {
  expect formulas("check: [[a:int]]\ncheck: [[a*2]] [[a:int]] [[a*3]] [[a+1]]", "4") == ["a*2 = 8"]
  expect formulas("not: [[a:int]] [[a*2]]", "4 8").is_empty()

  script = "heading: h\ncheck: a [[a:int]]\ncheck: b [[b:int]]\nsection: h\ncheck: [[a+b]] [[a*2]]"
  expect Script.parse(script)
      .check("a 4\nh").sections[0].failure?.formulas
      .map(each => each.formula)
    == ["a*2"]

  run = Script.parse("check: [[a:int]] [[a*2]]\nnext: [[a*3]]").check("1 2\n4", max_group_steps: 0)
  expect run.top.failure is some(Failure { problem: :gave_up, formulas: [], .. })
}

test "a text that passes gives its captures too" {
  report = Script.parse("check: [[n:int]]\ncheck: [[n:int]]").check("1 -007")
  expect report.top.captures == [Capture { name: "n", value: "-7", line: 2 }]
  expect "{report}" == "all checks passed"
}

test "a long line is cut down to the part that matters" {
  padding = "é".repeat(5_000)
  closest = try failure("not: needle", "{padding}needle{padding}").closest
  expect closest.text == "…{"é".repeat(40)}needle{"é".repeat(37)}…"
}

test "control characters aren't passed on to the terminal" {
  expect not shown("not: x", "\u{1b}[2J x").contains("\u{1b}")
}
