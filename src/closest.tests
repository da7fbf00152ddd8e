import ./names { Name, Scope }
import ./number { Number }
import ./pattern_parser
import ./span { line_start }

// The pattern can use `r`, which is r7, and the hex number `at`, which is 0xf8.
fn closest_line(
  source: Str,
  text: Str,
  region_start: Size = 0,
  max_steps: Size = steps_per_report,
) -> Text? {
  var scope = Scope {}, known = Values()
  known[scope.declare(Name { text: "r", kind: :word, line: 1 })] = :word("r7")
  known[scope.declare(Name { text: "at", kind: :hex, line: 1 })] = :number(Number.from_int(0xf8))

  pattern = pattern_parser.parse(source, 2, edit scope)
  whole = Span { start: 0, end: text.size }
  at = try closest(pattern, known, text, [whole], Span { ..whole, start: region_start }, max_steps)
  text[line_start(text, at)..next_line_start(text, at)].trim_end()
}

test "the closest line is the one with the smallest typo, however long it is" {
  expect closest_line("store", "stop\na long line, with a stre in it\nshare")
    == "a long line, with a stre in it"
}

test "placeholders, gaps and spaces cost nothing where they fit" {
  expect closest_line("mov [[_:word]], 1", "mov , 2\nmov \t a_long_name, 2")
    == "mov \t a_long_name, 2"
  expect closest_line("f([[..]]) ok", "g() no\nf(a, b, c, d) on") == "f(a, b, c, d) on"
}

test "a reused name counts as the value that it should have" {
  expect closest_line("push [[r]]", "push ab\npush r8") == "push r8"
  expect closest_line("[[at+2]]: ret", "0xf8: nop\n0x00FA: nop") == "0x00FA: nop"
  expect closest_line("[[at-0x100]]: ret", "0x8: nop\n-0x8: nop") == "-0x8: nop"
}

test "a tie goes to the region, and then to the first line" {
  expect closest_line("abc", "abx\naby\nabz", 4, each(0, steps_per_report)) == "aby"
}

test "a blank text has no closest line" { expect closest_line("a", each("", " \n\n")) is none }

test "the one line that's within a character is shown, however few the steps or wide the character" {
  near = each("pay 5 to r7", "pay $5 to r7", "pay €5 t😀 r7", "pay €5 t😀o r7")
  text = "pay €5 xx r7 to r7\n{near}\npay €6 to r8"
  expect closest_line("pay €5 to [[r]]", text, max_steps: each(0, steps_per_report)) == near
}

test "a rough pick is the line that has most of the pattern" {
  text = "load r1, [sp+8]\nstore store store store\nstore r2, [sp+9]\nret"
  expect closest_line("store r1, [fp+16]", text, max_steps: 0) == "store r2, [sp+9]"
}
