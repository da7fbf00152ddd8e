import textcheck { Script }

import ./helpers { captured, outcome }

// Puts the invisible U+FE0F after each symbol, as an emoji usually has.
fn emoji(text: Str) -> Text {
  text.char_list().map(c => if Int(c) < 0x80 { "{c}" } else { "{c}\u{fe0f}" }).join("")
}

test "part of an emoji isn't captured as a word" {
  script = Script.parse("check: [[job:word]] [[..]] started\nnext: [[job]] [[..]] done")
  (start, end) = each(("▶", "✔"), ("ℹ", "ℹ"))
  wrong = script.check(emoji("{start} build started\n{end} deploy done")).top
  expect wrong.failure?.check.number == 2 and wrong.captures[0].value == "build"

  right = script.check(emoji("{start} build started\n{end} build done")).top
  expect right.failure is none and right.captures[0].value == "build"
}

test "an emoji doesn't hide the number, the minus or the label that it touches" {
  symbol = emoji(each("⚠", "ℹ"))
  expect outcome("not: [[_:int]] errors", "{symbol}3 errors") == "1 forbidden"
  expect captured("[[a:amount]]", "{symbol}-{each("$", "₹")}5.00") == "-5"
  expect outcome("heading: build\nsection: build", "{symbol}build{symbol}") == "ok"
}

test "a mark on a letter or a digit is part of its word" {
  word = each("हिन्दी", "cafe\u{301}")
  expect captured("[[w:word]]", word) == word
  expect captured("[[w:word]]", "1\u{fe0f}\u{20e3}") == "1\u{fe0f}"
  expect captured("cafe[[w:word]]", "cafe\u{301}s") == "\u{301}s"
  expect outcome(
    "heading: e\nsection: {each("cafe", "s", "\u{301}s", "[[..]]\u{301}")}",
    "cafe\u{301}s",
  ) == "2 no_such_heading"
}

test "a long run of marks isn't slow" {
  expect captured("[[n:int]]", "{each("a", "▶")}{"\u{301}".repeat(50_000)} 7") == "7"
}
