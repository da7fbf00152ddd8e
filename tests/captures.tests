import ./helpers/checking { outcome, starts }

test "a later check demands the same word, and not one that contains it" {
  script = "check: load [[r:word]]\ncheck: use [[r]]"
  expect outcome(script, "load r1\nuse r2\nuse r1") == "ok"
  expect outcome(script, "load r1\nuse {each("r10", "r", "R1", "r1é")}") == "2 not_found"
}

test "a later check demands the same number, or an offset from it" {
  script = "check: at [[n:int]]\ncheck: [[n]]\ncheck: [[n+4]]\ncheck: [[ n - 0x10 ]]"
  expect outcome(script, "at 8 008 12 -8") == "ok"
  expect outcome(script, "at 8 8 {each("120", "112", "-12", "12.5", "1.12")} -8") == "3 not_found"
  expect outcome(script, "at 8 8 12 8") == "4 not_found"
}

test "a number of any size is exact, and doesn't wrap" {
  script = "check: [[a:hex]]:\nnext: [[a+8]]:"
  expect outcome(script, "0xfffffffffffffff8:\n0x10000000000000000:") == "ok"
  expect outcome(script, "0xfffffffffffffff8:\n0x0:") == "2 not_on_next_line"

  nines = "9".repeat(60)
  expect outcome("check: [[n:int]] [[n+1]]", "{nines} 1{"0".repeat(60)}") == "ok"
}

test "capturing a name again replaces it from there on" {
  script = "check: i=[[i:int]]\ncheck: [[i+1]] i=[[i:int]]\ncheck: end [[i]]"
  expect outcome(script, "i=1, 2 i=7, end 7") == "ok"
  expect outcome(script, "i=1, 2 i=7, end 1") == "3 not_found"
}

test "a ban uses the value that a name had on its own line of the script" {
  script = "check: def [[r:word]]\nnot: kill [[r]]\ncheck: def [[r:word]]"
  expect outcome(script, "def a, kill b, def b") == "ok"
  expect outcome(script, "def a, kill a, def b") == "2 forbidden"
}

test "a run that moves on captures afresh" {
  script = "check: load [[r:word]]\nnext: use [[r]]\ncheck: free [[r]]"
  expect starts(script, "load a\nload b\nuse b\nfree a\nfree b") == [7, 14, 27]
}

test "every character of a long word or number counts" {
  script = "check: [[v:{each("word", "int", "hex")}]]\nnext: [[v]]"
  long = "7".repeat(3_000)
  expect outcome(script, "{long}\n{long}") == "ok"
  for other in ["{long[1..]}8", "8{long[1..]}", "{long}7", Text(long[1..])] {
    expect outcome(script, "{long}\n{other}") == "2 not_on_next_line"
  }
}

test "a hex number keeps its sign, and isn't part of a fraction" {
  script = "check: [[at:hex]](%rbp)\nnext: [[at+4]](%rbp)"
  expect outcome(script, "mov %edi,-0x14(%rbp)\nmov %esi,0x18(%rbp)") == "2 not_on_next_line"
  expect outcome(script, "mov %edi,-0x14(%rbp)\nmov %esi,-0x10(%rbp)") == "ok"
  expect outcome("check: a=[[h:hex]]\nnext: b=[[h]]", "a=1\nb=1.5") == "2 not_on_next_line"
}

test "a full stop after a number doesn't match a decimal point" {
  script = "check: Paid [[n:int]].\ncheck: Due [[n]]."
  expect outcome(script, "Paid 12.50\nDue 12.99") == "1 not_found"
  expect outcome(script, "Paid 12.\nDue 12.99") == "2 not_found"

  text = "Paid 12.\nDue 12.99\nDue 12. Thanks"
  expect outcome(script, text) == "ok" and starts(script, text) == [0, 19]
}

test "nor does a full stop that comes just before a gap" {
  script = "check: n=[[n:int]]\nnot: total [[n]].[[..]]"
  expect outcome(script, "n=1\ntotal 1.5") == "ok"
  expect outcome(script, "n=1\ntotal 1. Done") == "2 forbidden"
}

test "a pattern can match a fraction by spelling out what follows the dot" {
  expect outcome("check: v[[a:int]].[[b:int]]\ncheck: v[[a]].[[b+1]]", "v1.5\nv1.6") == "ok"
  expect outcome("check: [[n:int]]\ncheck: [[n]].50", "12\n12.50") == "ok"
}

test "a comma ends a number, even if it separates thousands" {
  script = "check: subtotal [[n:int]]\n{each("next", "check")}: total [[n]]"
  expect outcome(script, "subtotal 1,200\ntotal 1,999") == "ok"
}

fn written(number: Int, kind: Str) -> Text {
  if kind == "int" { return "{number}" }
  "{if number < 0 { "-" } else { "" }}0x{number.abs().to_radix(16)}"
}

test "in either radix, a number is reused as its value plus the offset, and as nothing else" (
  captured: i8,
  offset: u8,
) {
  kind = each("int", "hex")
  script = "check: [[n:{kind}]]\nnext: [[n+{offset}]]"
  right = Int(captured) + Int(offset)
  for other in [right, -right, Int(captured).abs() + Int(offset)] {
    start = "({written(captured, kind)})\n"
    spelling = written(other, kind)
    expect (outcome(script, "{start}({spelling})") == "ok") == (other == right)
    expect outcome(script, "{start}({spelling}.5) (1000.{spelling})") != "ok"
  }
}
