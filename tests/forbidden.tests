import textcheck { Script, ScriptError }

import ./helpers/checking { outcome }

test "a forbidden fragment counts only between its neighbors" {
  script = "check: begin\nnot: spill\ncheck: end"
  expect outcome(script, "spill\nbegin\nend\nspill") == "ok"
  expect outcome(script, "spill begin end spill") == "ok"
  expect outcome(script, each("begin\nspill\nend", "beginspillend")) == "2 forbidden"
}

test "a forbidden fragment that overlaps a neighbor isn't between them" {
  expect outcome("check: ab\nnot: {each("bc", "cd")}\ncheck: de", "abcde") == "ok"
}

test "where it has no neighbor, a ban reaches the edge of the text" {
  expect outcome("not: x\ncheck: a", "x\na") == "1 forbidden"
  expect outcome("not: x\ncheck: a", "a\nx") == "ok"
  expect outcome("check: a\nnot: x", "a\n\nx") == "2 forbidden"
  expect outcome("not: x", "a\nx") == "1 forbidden"
  expect outcome("not: x", "") == "ok"
}

test "a # after a check is part of its pattern, and not a comment" {
  expect outcome("not: mov #1", "mov #2") == "ok"
  expect outcome("not: mov #1", "mov #1") == "1 forbidden"
}

test "a comment after a ban or a heading is refused, since it would turn that off" {
  reason = `a comment can't follow a pattern: move it to its own line, or write [["#"]] for a #`
  expect Script.parse("check: push\nnot: call  # no calls") fails ScriptError { line: 2, reason: r }
    and r == reason
  expect Script.parse("heading: fn # functions\nsection: fn f") fails ScriptError { line: 1, .. }
}

test "a # that's first, quoted or without a space on each side is part of a ban" {
  expect outcome("not: mov r0, #1", "mov r0, #1") == "1 forbidden"
  expect outcome("not: # TODO", "# TODO") == "1 forbidden"
  expect outcome(`not: call [["#"]] x`, "call # x") == "1 forbidden"
  expect outcome("not: call #no calls", "call f") == "ok"
}

test "a # between spaces is part of any other kind of line" {
  expect outcome("check: ret # done", "ret # done") == "ok"
  expect outcome("check: ret # done", "ret") == "1 not_found"
}

test "every one of several bans counts" {
  expect outcome("check: a\nnot: x\nnot: y\ncheck: b", "a y b") == "3 forbidden"
}

test "a match isn't moved to get past a forbidden fragment" {
  expect outcome("check: a\nnot: x\ncheck: b", "a x a b") == "2 forbidden"
}

test "a ban between adjacent checks leaves them adjacent" {
  script = "check: a\nnot: x\nnext: b"
  expect outcome(script, "x a\nb x") == "ok"
  expect outcome(script, each("a x\nb", "a\nx b")) == "2 forbidden"
}

test "a ban is judged only if both of its neighbors matched" {
  expect outcome("check: a\nnot: x\ncheck: b", "a x") == "3 not_found"
  expect outcome("not: x\ncheck: a\ncheck: b", "x a") == "1 forbidden"
}

test "the start of a run that didn't fit isn't a neighbor" {
  expect outcome("not: x\ncheck: a\nnext: b", "x a") == "3 not_on_next_line"
}

test "a ban covers just its own place, wherever that is in a long script" {
  count = 30
  for ban_place in 0..=count {
    var checks = List.filled_by(count, n => "check: <{n}>\n")
    checks.insert(ban_place, "not: x\n")

    for place in 0..=count {
      var lines = List.filled_by(count, n => "<{n}>\n")
      lines.insert(place, "x\n")
      expect outcome(checks.join(""), lines.join(""))
        == if place == ban_place { "{ban_place + 1} forbidden" } else { "ok" }
    }
  }
}

test "a ban reaches across any amount of text" {
  filler = each("~", "~\n").repeat(100_000)
  expect outcome("check: a\nnot: x\ncheck: b", "a{filler}x{filler}b") == "2 forbidden"
  expect outcome("not: [[n:int]][[..]]=[[n]]", "{filler}1{"~".repeat(100_000)}=1") == "1 forbidden"
}
