import textcheck { Line, Script }

import ./helpers/checking { outcome }

const script = `
  heading: [[^]]fn
  section: fn first(
  check: one
  not: two
  section: fn second(
  check: two
  `

test "each section is checked from its heading to the next, in whatever order they come" {
  expect outcome(script, "fn first()\n one\nfn second()\n two") == "ok"
  expect outcome(script, "fn second()\n two\nfn first()\n one") == "ok"
  expect outcome(script, "fn first()\n two\nfn second()\n one") == "3 not_found, 6 not_found"
}

test "a check doesn't borrow from a section that has no label" {
  expect outcome(script, "fn first()\nfn other()\n one\nfn second()\n two") == "3 not_found"
}

test "a missing label doesn't lend its text to the section above" {
  expect outcome(script, "fn first()\n one\nfn renamed()\n two") == "5 no_such_heading"
  expect outcome(script, "fn first()\nfn renamed()\n one") == "3 not_found, 5 no_such_heading"
}

test "a heading that matches no `heading:` joins the section above it" {
  expect outcome(script, "fn first()\n one\nfun second()\n two") == "4 forbidden, 5 no_such_heading"
}

test "a label is sought only in headings, and has to pick out one" {
  expect outcome(script, "fn first()\n one = fn second(\nfn second()\n two") == "ok"
  expect outcome(script, "fn first()\nfn first()\n one\nfn second()\n two") == "2 several_headings"
}

test "a label doesn't pick a heading by the end of a word, unless it begins with a gap" {
  labeled = "heading: [[^]][[_:word]]:\nsection: sum:\nnot: call"
  expect outcome(labeled, "checksum:\nret") == "2 no_such_heading"
  expect outcome(labeled, "checksum:\ncall f\nsum:\nret") == "ok"
  expect outcome(labeled.replace("sum:", "[[..]]sum:"), "checksum:\nret") == "ok"
}

test "a label doesn't pick a heading by the front of a word, unless it ends with a gap" {
  labeled = "heading: [[^]]fn\nsection: fn sum\nnext: ret 0"
  expect outcome(labeled, "fn sum2\nret 0") == "2 no_such_heading"
  expect outcome(labeled, "fn sum2\nret 1\nfn sum(x)\nret 0") == "ok"
  expect outcome(labeled, "fn sum2, fn sum\nret 0") == "ok"
  expect outcome(labeled.replace("sum", "sum[[..]]"), "fn sum2\nret 0") == "ok"
  expect outcome("heading: fn\nsection: fn sum(", "fn sum2()") == "2 no_such_heading"
}

test "every kind of line but a label matches part of a word" {
  expect outcome("{each("check", "unordered")}: fn sum", "fn sum2") == "ok"
  expect outcome("check: a\nnext: sum", "a\nchecksums") == "ok"
  expect outcome("not: sum", "checksums") == "1 forbidden"
  expect outcome("heading: sum\nsection: checksums", "checksums") == "ok"
}

test "a label can capture, and be followed by an adjacent check" {
  labeled = "heading: fn\nsection: id([[x:word]])\nnext: ret [[x]]"
  expect outcome(labeled, "fn id(a)\n ret a") == "ok"
  expect outcome(
    labeled,
    each("fn id(a)\n ret b", "fn id(a)\n id(a)\n ret a", "fn id(a)\nfn ret a"),
  ) == "3 not_on_next_line"
}

test "the checks before the first label cover the text above the first heading" {
  with_top = "heading: fn\ncheck: target\nnot: ret\nsection: f"
  expect outcome(with_top, "target\nfn f\n ret") == "ok"
  expect outcome(with_top, "fn f\n target") == "2 not_found"
}

test "there can be several kinds of heading" {
  report = "heading: Summary\nheading: Details\nheading: Sum\nsection: Summary\nnot: row"
  expect outcome(report, "Details\nrow\nSummary\nDetails\nrow") == "ok"
}

test "each section has its own verdict" {
  [first, second] = Script.parse(script).check("fn first()\nfn second()\n two").sections else {
    panic("there are two sections")
  }

  expect first.label == Line { number: 2, text: "section: fn first(" }
  expect first.failure is not none and second.failure is none
}

const sharing = `
  heading: fn
  check: const [[name:word]]
  next: size
  section: a(
  check: use [[name]] as [[name:word]]
  section: b(
  not: drop [[name]]
  section: c(
  `

test "every section can use what's captured at the top, and none can change it for another" {
  start = "const k\nsize\nfn c()\nfn a() use k as j\n"
  expect outcome(sharing, "{start}fn b() drop j") == "ok"
  expect outcome(sharing, "{start}fn b() drop k") == "7 forbidden"
}

test "if the top didn't capture a name, just the sections that need it fail" {
  expect outcome(sharing, "const k\nfn a() use k as j\nfn b()\nfn c()")
    == "3 not_on_next_line, 5 never_captured, 7 never_captured"
}

test "whichever of the top's names are missing, a section never matches without one" {
  count = 12
  top = List.filled_by(count, n => "check: v{n}=[[v{n}:word]]\n").join("")
  users = List.filled_by(count, n => "section: f{n}(\ncheck: use [[v{n}]]\n").join("")
  bodies = List.filled_by(count, n => "fn f{n}() use a\n").join("")

  captured = each(0..=count)
  text = List.filled_by(captured, n => "v{n}=a\n").join("") + bodies
  for n, verdict in Script.parse("heading: fn\n{top}{users}").check(text).sections {
    expect verdict.failure?.problem == if n < captured { none } else { some(:never_captured) }
  }
}
