import ./names { Scope }
import ./pattern_parser

fn find(source: Str, text: Str, region: Span) -> Span? {
  var scope = Scope {}
  found = try first_match(pattern_parser.parse(source, 1, edit scope), text, region, Map())
  Span { start: found.start, end: found.end }
}

// Returns the text with its first match between angle brackets.
fn marked(source: Str, text: Str) -> Text {
  region = Span { start: 0, end: text.size }
  found = find(source, text, region) else return "no match"
  "{text[..found.start]}<{text[found.start..found.end]}>{text[found.end..]}"
}

test "a fragment matches at the first place that it appears" {
  expect marked("add", "mul\nfadd add") == "mul\nf<add> add"
  expect marked("a.c", "abc") == "no match"
  expect marked("é", "café") == "caf<é>"
  expect marked("a", "") == "no match"
}

test "a space stands for any run of spaces and tabs, but not for none or a line break" {
  expect marked("add  r1", "add r2, add \t r1") == "add r2, <add \t r1>"
  expect marked("add r1", each("addr1", "add\nr1", "add")) == "no match"
}

test "a match has to lie wholly inside the region" {
  expect find("a b", "-a b-", Span { start: 1, end: 4 }) == Span { start: 1, end: 4 }
  expect find("a b", "-a b-", Span { start: 2, end: 5 }) is none
  expect find("a b", "-a b-", Span { start: 0, end: 3 }) is none
}

test "the region's edge doesn't make a word out of part of one" {
  expect find("[[_:word]]", "abc", each(Span { start: 1, end: 3 }, Span { start: 0, end: 2 }))
    is none
}

test "a placeholder takes a whole word or number" {
  expect marked("[[_:word]],", "add r10, r2") == "add <r10,> r2"
  expect marked("[[_:int]]", "r1 2nd 1.5 -30") == "r1 2nd 1.5 <-30>"
  expect marked("[[[_:word]], [[_:hex]]]", "ld [sp, 0x1c]") == "ld <[sp, 0x1c]>"
}

test "a placeholder can be part of a word whose other parts are spelled out" {
  expect marked("r[[_:int]]", "ret r12") == "ret <r12>"
  expect marked("[[_:int]][[_:word]]", "in 12ms") == "in <12ms>"
  expect marked("[[f:word]]_end [[f]]", "a_end_end a_end") == "<a_end_end a_end>"
}

test "punctuation that a pattern spells out can also cut a number, or leave it a sign" {
  expect marked("is [[_:int]].5", "is 1.50") == "<is 1.5>0"
  expect marked("is [[_:int]]. [[$]]", "is 1.5") == "no match"
  expect marked("-[[_:int]]", "-5") == "<-5>"
  expect marked("sp[[_:int]]", "sp-8") == "<sp-8>"
}

test "a name can be reused on the line that captures it" {
  expect marked("[[r:word]], [[r]]", "r1, r10; xr2, r2; r3, r3") == "r1, r10; xr2, r2; <r3, r3>"
}

test "a gap takes as little as it can, and stays on its line" {
  expect marked("f([[..]])", "f(a) g(b)") == "<f(a)> g(b)"
  expect marked("f([[..]])", "f(a\n) f()") == "f(a\n) <f()>"
  expect marked("[[..]]b[[..]]", "abc") == "a<b>c"
}

test "a gap between two spaces may be empty" {
  expect marked("call [[..]] f", "call f") == "<call f>"
  expect marked("call [[..]] f", "call fast f") == "<call f>ast f"
  expect marked("call [[..]] f", "call xf") == "no match"
}

test "a gap goes further if that lets a name be reused" {
  expect marked("[[a:word]] [[..]] [[a]];", "x y z y;") == "x <y z y;>"
  expect marked("([[..]][[a:int]][[..]]=[[a]]", "(1 2 3)=2") == "<(1 2 3)=2>"
}

test "gaps don't make a long line slow" {
  expect marked("a[[..]]a[[..]]a[[..]]b", "a".repeat(100_000)) == "no match"
}

test "anchors tie a pattern to the ends of a line" {
  expect marked("[[^]]ret", " ret\nret") == " ret\n<ret>"
  expect marked("ret 1[[$]]", "ret 10\nret 1") == "ret 10\n<ret 1>"
  expect marked("ret[[$]]", "ret\r\n") == "<ret\r\n>"
  expect marked("[[^]][[$]]", "a\n\nb") == "a\n<\n>b"
  expect marked("[[^]][[$]]", each("", "a\n")) == "no match"
}

test "beside an anchor, a space may stand for nothing" {
  line = each("ret", "\tret", "ret ")
  expect marked("[[^]] ret [[$]]", "a ret\n{line}") == "a ret\n<{line}>"
}

test "after quoted text that ends in a space, another space may stand for nothing" {
  expect marked(`[["a "]] b`, "a b") == "<a b>"
}

test "quoted text is matched exactly" {
  expect marked(`[["[[nodiscard]]"]] int`, "[[nodiscard]] int f") == "<[[nodiscard]] int> f"
  expect marked(`[[^]][["  "]]x`, " x\n   x\n  x") == " x\n   x\n<  x>"
}

test "gaps and split words don't make a short line slow, even if a name is reused" {
  row = List.filled_by(60, n => "{n}").join(",")
  expect marked("[[^]][[id:int]],{"[[..]],".repeat(12)}[[id]][[$]]", row) == "no match"
  expect marked("{"[[{each("_", "w")}:word]]_".repeat(12)}x", "_".repeat(80)) == "no match"
}
