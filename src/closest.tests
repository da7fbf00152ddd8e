import ./names { Name, Scope }
import ./number { Number }
import ./pattern as patterns
import ./span { line_start }

// The pattern can use `r`, which is r7, and the hex number `at`, which is 0xf8.
fn closest_line(source: Str, text: Str, region_start: Size = 0) -> Text? {
  var scope = Scope {}, known = Values()
  known[scope.declare(Name { text: "r", kind: :word, line: 1 })] = :word("r7")
  known[scope.declare(Name { text: "at", kind: :hex, line: 1 })] = :number(Number.from_int(0xf8))

  pattern = patterns.parse(source, 2, edit scope)
  whole = Span { start: 0, end: text.size }
  at = try closest(pattern, known, text, [whole], Span { ..whole, start: region_start })
  text[line_start(text, at)..next_line_start(text, at)].trim_end()
}

test "the closest line is the one with the smallest typo, however long it is" {
  expect closest_line("store", "stop\na long line, with a stre in it\nshare")
    == "a long line, with a stre in it"
}

test "placeholders, gaps and spaces cost nothing where they fit" {
  expect closest_line("mov [[_:word]], 1", "mov , 2\nmov \t a_long_name, 2")
    == "mov \t a_long_name, 2"
  expect closest_line("f([[..]]) ok", "g() no\nf(a, b, c, d) on") == "f(a, b, c, d) on"
}

test "a reused name counts as the value that it should have" {
  expect closest_line("push [[r]]", "push ab\npush r8") == "push r8"
  expect closest_line("[[at+2]]: ret", "0xf8: nop\n0x00FA: nop") == "0x00FA: nop"
  expect closest_line("[[at-0x100]]: ret", "0x8: nop\n-0x8: nop") == "-0x8: nop"
}

test "a tie goes to the region, and then to the first line" {
  expect closest_line("abc", "abx\naby\nabz", 4) == "aby"
}

test "a blank text has no closest line" { expect closest_line("a", each("", " \n\n")) is none }

// The textbook edit distance between two whole texts.
fn edit_distance(a: [u8], b: [u8]) -> Int {
  if a.is_empty() or b.is_empty() { return a.size + b.size }
  replaced = edit_distance(a[1..], b[1..]) + Int(a[0] != b[0])
  min(replaced, 1 + min(edit_distance(a[1..], b), edit_distance(a, b[1..])))
}

type Letter = u8 where it < 3
type Letters = List<Letter> where it.size <= 5

test "a near match is the best part of the line" (wanted: Letters, letters: Letters) {
  fragment = wanted.map(letter => u8(letter))
  line = letters.map(letter => u8(letter))
  var least = fragment.size, costs = List.filled(fragment.size, 0)
  for end in 0..=line.size {
    for start in 0..end {
      least = min(least, edit_distance(fragment, line[start..end]))
    }
  }

  expect near_match(exactly(fragment), line, edit costs).0 == least
}
