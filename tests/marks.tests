import random { Rng }
import textcheck { Script }

import ./helpers/comparing { source_of }
import ./helpers/drawing { pick }
import ./helpers/checking { captured, outcome }
import ./model/model { Kind, Rule }
import ./helpers/planting { Planter, draw_noise, draw_parts }

// Puts the invisible U+FE0F after each symbol, as an emoji usually has.
fn emoji(text: Str) -> Text {
  text.char_list().map(c => if Int(c) < 0x80 { "{c}" } else { "{c}\u{fe0f}" }).join("")
}

test "part of an emoji isn't captured as a word" {
  script = Script.parse("check: [[job:word]] [[..]] started\nnext: [[job]] [[..]] done")
  (start, end) = each(("▶", "✔"), ("ℹ", "ℹ"))
  wrong = script.check(emoji("{start} build started\n{end} deploy done")).top
  expect wrong.failure?.check.number == 2 and wrong.captures[0].value == "build"

  right = script.check(emoji("{start} build started\n{end} build done")).top
  expect right.failure is none and right.captures[0].value == "build"
}

test "an emoji doesn't hide the number, the minus or the label that it touches" {
  symbol = emoji(each("⚠", "ℹ"))
  expect outcome("not: [[_:int]] errors", "{symbol}3 errors") == "1 forbidden"
  expect captured("[[a:amount]]", "{symbol}-{each("$", "₹")}5.00") == "-5"
  expect outcome("heading: build\nsection: build", "{symbol}build{symbol}") == "ok"
}

test "a mark on a letter or a digit is part of its word" {
  word = each("हिन्दी", "cafe\u{301}")
  expect captured("[[w:word]]", word) == word
  expect captured("[[w:word]]", "1\u{fe0f}\u{20e3}") == "1\u{fe0f}"
  expect captured("cafe[[w:word]]", "cafe\u{301}s") == "\u{301}s"
  expect outcome(
    "heading: e\nsection: {each("cafe", "s", "\u{301}s", "[[..]]\u{301}")}",
    "cafe\u{301}s",
  ) == "2 no_such_heading"
}

test "a long run of marks isn't slow" {
  expect captured("[[n:int]]", "{each("a", "▶")}{"\u{301}".repeat(50_000)} 7") == "7"
}

// Each mark has a letter and a symbol of its own size, which no drawn pattern spells out.
const marks = [('\u{301}', 'ñ', '¶'), ('\u{fe0f}', '東', '←'), ('\u{93f}', '京', '←')]

// Scatters symbols and marks over a text. Returns that, and a twin that has a letter for each mark
// that's on a word, and a symbol for any other.
fn scatter(edit rng: Rng, text: Str) -> (Text, Text) {
  var marked = "", twin = "", is_on_word = false
  for c in text.chars {
    if rng.below(10) == 0 {
      marked.add(pick(edit rng, ["⚠", "ℹ"]))
      twin.add("←")
      is_on_word = false
    }

    while rng.below(if twin.ends_with("←") { 2 } else { 8 }) == 0 {
      (mark, letter, symbol) = pick(edit rng, marks)
      marked.push_char(mark)
      twin.push_char(if is_on_word { letter } else { symbol })
    }

    marked.push_char(c)
    twin.push_char(c)
    is_on_word = c is 'a'..='z' | 'A'..='Z' | '0'..='9' | '_' | 'é'
  }

  (marked, twin)
}

test "every kind of line takes a mark as it would the character that it's on" (seed: u64) {
  var rng = random.new(seed)
  for _ in 0..30 {
    var names = List<Text>(), planter = Planter {}, text = ""
    rule = Rule {
      line: 1,
      kind: pick<Kind>(edit rng, [:check, :unordered, :forbid, :label]),
      parts: draw_parts(edit rng, edit names),
    }

    for _ in 0..3 {
      text.add(draw_noise(edit rng) + planter.write(edit rng, rule.parts, 12))
    }

    source =
      (if rule.kind == :label { "heading: [[^]][[..]][[$]]\n" } else { "" }) + source_of([rule])
    (marked, twin) = scatter(edit rng, text + "\n")
    expect (source, marked, outcome(source, marked), matches(source, marked))
      == (source, marked, outcome(source, twin), matches(source, twin))
  }
}

fn matches(script: Str, text: Str) -> List<textcheck.Span> {
  report = Script.parse(script).check(text)
  ([report.top] + report.sections).flat_map(verdict => verdict.matches)
}
