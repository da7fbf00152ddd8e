fn refusal(source: Str) -> Text {
  var scope = Scope {}
  _ = parse(source, 1, edit scope) catch e { return e.reason }
  "accepted"
}

test "an empty pattern is refused, since it would match anywhere" {
  expect refusal(each("", " \t", "[[..]]", "[[^]]", "[[$]]", "[[^]] [[..]]", "[[..]] [[$]]"))
    == "there's nothing to look for"
}

test "a placeholder that makes no sense is refused, and not taken as plain text" {
  expect refusal("[[a:word") == "a [[ isn't closed"
  expect refusal("[[1]]") == `[[1]] isn't a placeholder (for a plain [[, write [["[["]])`
  expect refusal(`[["a]]`) == `a [[" isn't closed`
  expect refusal(`a[[""]]`) == "there's nothing between the quotes"
  expect refusal("[[a:float]]") == "in [[a:float]], the kind has to be word, int, hex or amount"
  expect refusal("[[a]] [[a:word]]") == "`a` hasn't been captured"
  expect refusal("[[a:word]] [[a+1]]") == "`a` is a word, so it can't have an offset"
  expect refusal("[[a:word]] [[n:int]] [[n*a]]") == "`a` is a word, so it can't be in a formula"
  expect refusal("[[a:int]] [[a+b]]") == "`b` hasn't been captured"
  expect refusal("[[a:int]] [[a+0.5]]")
    == "[[a+0.5]] can't have a fraction, since it names no amount"

  suffix = each("/2", "+", "+-1", "é")
  expect refusal("[[a:int]] [[a{suffix}]]")
    == "[[a{suffix}]] isn't a formula, such as [[at+4]], [[at-0x10]] or [[qty*price-0.50]]"
}

test "parts that would run into each other are refused" {
  source =
    each("[[a:word]][[b:int]]", "[[a:int]][[b:hex]]", "[[a:int]]0", "[[a:hex]]f", `a [[" "]]`)
  expect refusal(source) == "there's no telling where one part ends and the next begins"
}

test "an anchor has to be at its own end of the pattern" {
  expect refusal("a[[^]]b") == "[[^]] has to come first"
  expect refusal("a[[$]]b") == "[[$]] has to come last"
}

test "a refusal says what's wrong with a `round`" {
  expect refusal("[[n:int]] [[n*3 round 2]]")
    == "[[n*3 round 2]] can't be rounded, since it names no amount"

  suffix = each("", " 10", " -1", " a", " 2+1", " 2 round 1")
  expect refusal("[[a:amount]] [[a round{suffix}]]")
    == "in [[a round{suffix}]], `round` has to come once, at the end, with one digit after it"
}
