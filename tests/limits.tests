// Answers that could surprise a user, and that README.md therefore lists among its limits.
import ./helpers/checking { captured, outcome, top_verdict }

test "a Unicode minus isn't a sign for a hex, and an en dash isn't one for an amount" {
  expect captured(each("0x[[a:hex]]", "[[a:hex]]"), "−0x10") == "0x10"
  expect captured("[[a:amount]]", "–$5") == "5"
}

test "a color code ends in a letter, so it hides the minus or the number after it" {
  red = "\u{1b}[31m"
  expect captured("[[a:amount]]", "{red}-$5.00") == "5"
  expect outcome("not: [[_:int]] errors", "{red}3 errors") == "ok"
}

const paid_and_due = "check: Paid [[a:amount]]\nnext: Due [[a]]"

test "a space or an apostrophe between thousands ends an amount" {
  separator = each(" ", "'")
  top = top_verdict(paid_and_due, "Paid 1{separator}200.00\nDue 1{separator}999.00")
  expect top.failure is none and top.captures.map(capture => capture.value) == ["1"]
}

test "two ints lose a fraction's zeros and sign, which an amount keeps" {
  text = each("Paid 12.05\nDue 12.5", "Paid 0.50\nDue -0.50")
  expect outcome("check: Paid [[a:int]].[[b:int]]\nnext: Due [[a]].[[b]]", text) == "ok"
  expect outcome(paid_and_due, text) == "2 not_on_next_line"
}

test "a dot ends a word, in a capture and in a label" {
  top = top_verdict("check: def %[[r:word]]\ncheck: use %[[r]]", "def %x.1\nuse %x.2")
  expect top.failure is none and top.captures.map(capture => capture.value) == ["x"]

  labeled = "heading: [[^]]fn\nsection: fn sum"
  expect outcome(labeled, "fn sum.cold") == "ok"
  expect outcome(labeled, "fn sum.cold\nfn sum") == "2 several_headings"
}

test "other kinds of comment, FileCheck's braces and a no-break space are part of a ban" {
  ban = each("call // no calls", `{{call|jmp}}`, "call\u{a0}")
  expect outcome("not: {ban}", "call f") == "ok"
}

test "a ban above the first label doesn't cover the sections" {
  script = "heading: [[^]]fn\nnot: panic\nsection: fn a\ncheck: ret"
  expect outcome(script, "fn a\npanic\nret") == "ok"
  expect outcome(script, "panic\nfn a\nret") == "2 forbidden"
}

test "two labels may pick one heading, and are judged separately" {
  script = "heading: [[^]]fn\nsection: fn a\ncheck: ret\nsection: fn a\nnot: ret"
  expect outcome(script, "fn a\nret") == "5 forbidden"
}

test "a run passes over a wrong invoice to a right one, and two checks don't" {
  script = "check: Net [[n:amount]]\nnext: Tax [[n*0.1 round 2]]"
  text = "Net 100\nTax 99\nNet 50\nTax 5"
  run = top_verdict(script, text)
  expect run.failure is none and run.captures.map(capture => capture.value) == ["50"]

  checks = top_verdict(script.replace("next:", "check:"), text)
  expect checks.failure?.check.number == 2
  expect checks.captures.map(capture => capture.value) == ["100"]
}

test "leading zeros on a reused number can hide the line that's within a character" {
  script = "check: at [[n:int]]\ncheck: store r1, [[n+8]]"
  failure = top_verdict(script, "at 16\nstore r1, 00000999\nstore r2, 00000024").failure
  expect failure?.check.number == 2 and failure?.closest?.number == 2
}
