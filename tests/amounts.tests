import textcheck { Script, ScriptError }

import ./helpers/checking { captured, outcome }

fn amount_in(text: Str) -> Text { captured("[[a:amount]]", text) }

test "an amount is shown without its currency sign, commas or needless zeros" {
  expect amount_in("{each("", "$", "€", "£", "¥")}1,234,567.80") == "1234567.8"
  expect amount_in("-01200.50") == "-1200.5" and amount_in("-0.00") == "0"
}

test "a minus may be on either side of the currency sign, but is a dash after a word" {
  expect amount_in(each("-$5", "$-5", "−5", "−€5", "£−5", "--5", "-$-5")) == "-5"
  expect amount_in(each("x-5", "x−5", "x-$5", "é-€5", "- 5", "5-")) == "5"
  expect amount_in("(7)") == "7"
}

test "a minus isn't a sign if a space comes between it and the digits" {
  expect amount_in(each("-$ 5", "$- 5", "- $5", "−€ 5")) == "5"
  expect amount_in("$ -5") == "-5"
}

test "an amount may begin at its dot, unless that follows a word or a dot" {
  expect amount_in("€.05") == "0.05" and amount_in("-.05") == "-0.05"
  expect amount_in("Total....500") == "500" and amount_in("No.5") == "5"
}

test "a comma or a dot that joins no digits isn't part of an amount" {
  expect amount_in(each("1,200, and", "1,200.", "1,200,,300", "1,200..5")) == "1200"
}

test "there's no amount in a number that isn't well formed, or that touches a word" {
  expect amount_in(each("1,23", "1234,567", "1.234,56", "1.2.3", "1,2345", ".5.5", "1,2,3"))
    == "not found"
  expect amount_in(each("12.5kg", "r1,200", "US$5")) == "not found"
}

test "a pattern can spell out a word that an amount touches" {
  expect captured("[[a:amount]]kg", "12.5kg") == "12.5"
  expect captured("[[a:amount]][[unit:word]]", "12.5kg") == "12.5 kg"
  expect captured(each("US[[a:amount]]", "$[[a:amount]]"), "US$5") == "5"
  expect captured("sp[[a:amount]]", "sp-8") == "-8"
}

test "a minus is only left out of an amount if the pattern spells it out" {
  expect captured(each("$[[a:amount]]", "-[[..]]$[[a:amount]]", "-[[..]][[a:amount]]"), "-$5")
    == "not found"
  expect captured(each("-$[[a:amount]]", "-[[a:amount]]"), "-$5") == "5"
  expect captured("$[[a:amount]]", "$-5") == "-5" and captured("-[[a:amount]]", "$-5") == "5"
  expect captured("€[[a:amount]]", "−€5 x−€6") == "6"
  expect outcome("check: {each("-", "-$")}\ncheck: [[_:amount]]", "-$5") == "2 not_found"
}

test "a pattern can't take part of a number by spelling out the rest" {
  expect captured(each("1,[[a:amount]]", "[[a:amount]],[[b:amount]]", "1,2[[a:amount]]"), "1,200")
    == "not found"
  expect captured(".[[a:amount]]", each(" .05", "1.05")) == "not found"
  expect captured(each("[[a:amount]].", "[[a:amount]].[[b:int]]"), "12.50") == "not found"
}

test "a pattern is refused if it spells out more digits just after an amount" {
  placeholder = each("[[a]]", "[[_:amount]]", "[[a+1]]")
  rest = each("0", ".50", ",000", `[[".5"]]`, `.[["5"]]`, `[[","]]0`)
  expect Script.parse("check: [[a:amount]]\ncheck: {placeholder}{rest}") fails ScriptError {
    line: 2,
    ..,
  }
}

test "an amount is reused by its exact value, at any size" {
  script = "check: Total [[t:amount]]\ncheck: Due [[t]]"
  expect outcome(script, "Total $1,333.26\nDue {each("€1333.26", "01333.2600.")}") == "ok"
  expect outcome(script, "Total $1,333.26\nDue {each("$1,999.00", "1333.261", "-1333.26")}")
    == "2 not_found"

  long = "7{",777".repeat(2_000)}.{"7".repeat(6_000)}"
  expect outcome(script, "Total {long}\nDue {long.replace(",", "")}00") == "ok"
  expect outcome(script, "Total {long}\nDue {long}1") == "2 not_found"
}

test "the closest line allows for an amount's currency sign, commas and zeros" {
  script = Script.parse("check: [[a:amount]]\ncheck: Due [[a]] now")
  text = "-1234567.5\nDue -1234567.4 no\nDue 1234567.5 no\nDue −€1,234,567.500 no"
  expect script.check(text).top.failure?.closest?.number == 4
}
