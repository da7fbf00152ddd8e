import random { Rng }
import textcheck { Script }

import ./helpers/comparing { compare }
import ./helpers/drawing { pick }
import ./helpers/checking { captured, outcome }
import ./model/model { Kind, Part, Rule, run_together }

test "an amount with a minus before its currency isn't the positive one" {
  (spelled, prefix) = each<(Str, Str)>(("US", "US$"), ("$", "US$"), ("₹", "₹"), ("", "₹"))
  script = "check: {spelled}[[a:amount]]\nnext: {spelled}[[a]]"
  expect outcome(script, "Billed {prefix}5.00\nPaid -{prefix}5.00") == "2 not_on_next_line"
  expect outcome(script, "Billed -{prefix}5.00\nPaid -{prefix}5.00") == "ok"
  expect captured("{spelled}[[a:amount]]", "Billed -{prefix}5.00") == "-5"
}

test "a hex number with a minus before its 0x isn't the positive one" {
  script = "check: 0x[[a:hex]](%rbp)\nnext: 0x[[a]](%rbp)"
  expect outcome(script, "mov %edi,0x10(%rbp)\nmov -0x10(%rbp),%eax") == "2 not_on_next_line"
  expect outcome(script, "mov %edi,-0x10(%rbp)\nmov -0x10(%rbp),%eax") == "ok"
  expect captured(each("0x[[a:hex]]", "x[[a:hex]]", "0x00[[a:hex]]"), "-0x0010") == "-0x10"
}

test "a minus is a sign across just one prefix, and a second minus doesn't cancel it" {
  expect captured("$[[a:amount]]", each("-R$5", "−AUD$5", "-US$-5")) == "-5"
  expect captured("$[[a:amount]]", each("-ABCD$5", "-us$5", "-₹$5", "- US$5")) == "5"
  expect captured("CHF[[a:amount]]", "-CHF5") == "5"
  expect captured("0x[[a:hex]]", "-0x0x10") == "0x10"
}

test "a minus before a prefix isn't a sign if it's spelled out, or follows a word" {
  expect captured(each("-US[[a:amount]]", "-[[_:word]]$[[a:amount]]"), "-US$5.00") == "5"
  expect captured("US[[a:amount]][[$]]", "US$5-US$9") == "9"
  expect captured("-0x[[a:hex]]", "-0x10") == "0x10"
  expect captured("0x[[a:hex]]", "[rbp-0x10]") == "0x10"
}

test "a ban on any number still catches one with a minus before its prefix" {
  expect outcome("not: US[[_:amount]]", "-US$5") == "1 forbidden"
  expect outcome("not: 0x[[_:hex]](%rbp)", "mov -0x10(%rbp),%eax") == "1 forbidden"
}

test "the closest line allows for a minus before a prefix" {
  (spelled, prefix, kind) = each<(Str, Str, Str)>(
    ("0x", "0x", "hex"),
    ("US", "US$", "amount"),
    ("$", "US$", "amount"),
    ("₹", "₹", "amount"),
  )
  script = Script.parse("check: {spelled}[[a:{kind}]]\ncheck: {spelled}[[a]] paid")
  text = "-{prefix}12\n{prefix}32 paid\n-{prefix}18 paid"
  expect script.check(text).top.failure?.closest?.number == 3
}

// Draws what's in front of a number, in the pieces that a pattern may spell out.
fn draw_front(edit rng: Rng, is_hex: Bool) -> List<Text> {
  var front = List<Text>()
  if rng.below(3) == 0 { front.push(pick(edit rng, ["x", "é", "1", "(", "-", "$"])) }
  if rng.below(4) > 0 { front.push(pick(edit rng, ["-", "-", "−"])) }
  for _ in 0..pick(edit rng, [0, 1, 1, 1, 1, 2]) {
    if is_hex {
      front.extend(["0", pick(edit rng, ["x", "X"])])
    } else {
      for _ in 0..rng.below(5) { front.push(pick(edit rng, ["A", "U", "S", "Z", "s"])) }
      front.push(pick(edit rng, ["$", "$", "€", "¢", "₹", "\u{1e2ff}", "→"]))
    }
  }

  if rng.below(5) == 0 { front.push(pick(edit rng, ["-", "0", "."])) }
  front
}

fn draw_spelling(edit rng: Rng, front: [Text]) -> List<Part> {
  var parts = List<Part>()
  for piece in front[rng.below(front.size + 1)..] {
    parts.push(match rng.below(12) {
      0 => :gap
      1 => :any_token(:word)
      else => :text(piece)
    })
  }

  parts
}

test "a number has the model's sign, whatever is in front of it or spelled out" (seed: u64) {
  var rng = random.new(seed)
  for _ in 0..30 {
    name = pick(edit rng, ["a", "h"])
    later = pick<Part>(edit rng, [:reuse(name, 0), :reuse(name, -10), :formula([name, "*", "1"])])
    var rules = List<Rule>(), text = ""
    for (kind, part) in [(Kind.check, Part.capture(name)), (pick(edit rng, Kind.all[1..]), later)] {
      front = draw_front(edit rng, name == "h")
      text.add("{front.join("")}5\n")
      rules.push(Rule {
        line: rules.size + 1,
        kind,
        parts: draw_spelling(edit rng, front) + [part],
      })
    }

    if rules.any(rule => run_together(rule.parts)) { continue }
    _ = compare(rules[..1], text)
    _ = compare(rules, text)
  }
}
