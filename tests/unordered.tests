import random
import textcheck { Script }

import ./helpers/checking { outcome, starts }

test "a group's checks match in any order, between the checks around it" {
  script = "check: begin\nunordered: x\nunordered: y\ncheck: end"
  expect outcome(script, each("begin x y end", "begin\ny\nx\nend")) == "ok"
  expect outcome(script, "y begin x end") == "3 not_found"
  expect outcome(script, "begin x end y") == "4 not_found"
}

test "no two checks claim the same text" {
  expect outcome("unordered: ab\nunordered: bc", "abc") == "2 already_claimed"
  expect outcome("unordered: a\nunordered: a\nunordered: a\nunordered: b", "a b a")
    == "3 already_claimed"
  expect starts("unordered: aa\nunordered: aa", "aaaa") == [0, 2]
}

test "a loose check doesn't take the only match of an exact one" {
  script = each("unordered: add\nunordered: add r1", "unordered: add r1\nunordered: add")
  expect outcome("{script}\ncheck: ret", "add r1\nadd r2\nret\nadd r1") == "ok"
}

test "a capture is chosen so that the rest of its group fits" {
  script =
    "unordered: load [[r:word]] [[at:int]]\nunordered: store [[r]] [[at+4]]\ncheck: free [[r]]"
  expect outcome(script, "load a 0\nstore b 12\nstore a 8\nload b 8\nfree b") == "ok"
  expect outcome(script, "load a 0\nstore b 4\nstore a 8") == "2 not_found"
}

test "a capture after a gap can be any that's on the line" {
  expect outcome("unordered: f([[..]][[r:word]]\nunordered: use [[r]]", "use b; f(a, b)") == "ok"
}

test "a check that repeats a name takes its shortest match, if that leaves room" {
  script = "unordered: ([[..]][[w:word]][[..]][[w]]\ncheck: stop"
  expect outcome(script, "(a b b stop a") == "ok"
  expect outcome("unordered: go\nunordered: z\n{script}", "go (a b b z a stop") == "ok"
  expect outcome("unordered: z\nunordered: ([[..]][[w:word]][[..]][[w]]", "(a b b z a") == "ok"
}

test "checks that are alike capture in the order of the text" {
  script = "unordered: load [[a:word]]\nunordered: load [[b:word]]\ncheck: sub [[a]], [[b]]"
  expect outcome(script, "load x\nload y\nsub x, y") == "ok"
}

test "a ban divides a group, and doesn't reach inside either half" {
  script = "unordered: a\nunordered: b\nnot: x\nunordered: c\nunordered: d"
  expect outcome(script, "b x a d x c") == "ok"
  expect outcome(script, "b a x d c") == "3 forbidden"
  expect outcome(script, "c a b d") == "4 not_found"
}

test "an adjacent check follows whichever of a group's matches is last" {
  script = "unordered: a\nunordered: b\nnext: c\nnext: d"
  expect outcome(script, "b\na\nc\nd") == "ok"
  expect outcome(script, "b\nc\na\nd") == "3 not_on_next_line"
}

test "checks that never agree are noticed without comparing every pair of their matches" {
  var text = ""
  for n in 0..2_000 { text.add("def a{n}\nuse b{n}\n") }
  script = Script.parse("unordered: def [[r:word]]\nunordered: use [[r]]")
  expect script.check(text, max_group_steps: 1_000_000).top.failure?.problem == :not_found
}

test "a value that's used twice among many similar pairs is diagnosed" {
  var script = "", loads = "", uses = ""
  for n in 0..20 {
    script.add("unordered: load [[r{n}:word]]\nunordered: use [[r{n}]]\n")
    loads.add("load x{n}\n")
    uses.add("use x{19 - n}\n")
  }

  expect outcome(script, loads + uses) == "ok"
  expect outcome(script, loads + uses.replace("x7", "x8")) == "40 not_found"
}

test "a group that runs out of steps fails, and says so" {
  script = Script.parse("unordered: a\nunordered: b")
  expect script.check("a b", max_group_steps: 10).top.failure?.problem == :gave_up
}

// Each check is a prefix of the longer lines too, so there's only one way to place them all.
test "a large group is placed in any order, and not if a line is missing" (seed: u64) {
  var rng = random.new(seed)
  var lines = List.filled_by(24, n => "<{"a".repeat(n + 1)}\n")
  rng.shuffle(edit lines)
  script = lines.map(line => "unordered: {line}").join("")
  rng.shuffle(edit lines)
  filler = "~\n".repeat(rng.below(40))
  expect outcome(script, lines.join(filler)) == "ok"
  expect outcome(script, lines[1..].join(filler)) != "ok"
}

test "a group finds the one pair that agrees, however many matches and lines come first" {
  separator = each(" ", "\n")
  decoys = List.filled_by(3_000, n => "def a{n}{separator}").join("")
  script = "unordered: def [[r:word]]\nunordered: use [[r]]"
  expect outcome(script, "use z\n{decoys}def z") == "ok"
}

test "a check gives way to another, however far off its own next match is" {
  filler = each("~", "~\n").repeat(100_000)
  expect outcome("unordered: a\nunordered: ab", "ab{filler}a") == "ok"
}

test "a group doesn't give up because its gaps can skip columns in many ways" {
  script = "unordered: [[^]][[id:int]],{"[[..]],".repeat(6)}\nunordered: seen [[id]]"
  rows = List.filled_by(200, id => "{id},{"a,".repeat(24)}\n").join("")
  expect Script.parse(script).check("{rows}seen 199", max_group_steps: 1_000_000).passed()
}

test "a pair that agrees on two names is found without comparing every pair of lines" {
  script = "unordered: load [[r:word]] [[at:int]]\nunordered: store [[r]] [[at+4]]"

  // Each register and each address is both loaded and stored, but never the two together.
  lines = List.filled_by(2_000, n => "load r{n % 8} {8 * n}\nstore r{(n + 1) % 8} {8 * n + 4}\n")
  text = lines.join("") + "load r1 -8\nstore r1 -4"
  expect Script.parse(script).check(text, max_group_steps: 10_000_000).passed()
}
