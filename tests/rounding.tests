import textcheck { Script, ScriptError }

import ./helpers/checking { outcome, starts }

const taxed = "check: Net [[net:amount]]\nnext: Tax [[net*0.0825 round 2]]"

test "a rounded formula matches its rounded value, however that's spelled" {
  expect outcome(taxed, "Net $2,444.38\nTax {each("$201.66", "201.660")}") == "ok"
}

test "it matches nothing else, and a report gives it as written, with its rounded value" {
  text = "Net $2,444.38\nTax {each("$201.67", "$201.66135", "-$201.66")}"
  expect outcome(taxed, text) == "2 not_on_next_line"
  expect "{Script.parse(taxed).check(text)}".contains("\n  net*0.0825 round 2 = 201.66\n")
}

const to_the_cent = "check: [[a:amount]] is [[a round 2]]"

test "a lone name can be rounded, and a half goes away from zero" {
  text = each(
    "0.125 is 0.13",
    "-0.125 is -0.13",
    "1.005 is 1.01",
    "0.1249 is .12",
    "999.995 is 1,000",
    "7 is 7.00",
    "-0.004 is 0.00",
  )
  expect outcome(to_the_cent, text) == "ok"
}

test "the number in the text isn't rounded" {
  expect outcome(to_the_cent, "0.125 is {each("0.12", "0.125", "0.131")}") == "1 not_found"
}

test "the whole is worked out exactly, and rounded once" {
  script = "check: [[a:amount]] [[b:amount]] [[a + b round 0]]"
  large = "99,999,999,999,999,999,999 .5 100000000000000000000"
  expect outcome(script, each("0.4 0.4 1", "¥2 ¥0.5 ¥3", large, "0.4 0.049 0")) == "ok"
  expect outcome(script, "0.4 0.4 0") == "1 not_found"

  discount = "check: [[q:int]] x [[p:amount]] less [[d:int]]% = [[q*p-q*p*d*0.01 round 2]]"
  expect outcome(discount, "3 x $19.99 less 15% = $50.97") == "ok"
  expect outcome(discount, "3 x $19.99 less 15% = $50.98") == "1 not_found"
}

test "an offset can be rounded, to as many as nine places" {
  script = "check: [[a:amount]] [[ a+1   round   9 ]]"
  expect outcome(script, "0.1234567895 1.12345679") == "ok"
  expect outcome(script, "0.1234567895 1.1234567895") == "1 not_found"
}

test "a rounded formula can be forbidden" {
  script = "check: Fee [[f:amount]]\nnot: [[f*0.5 round 2]]"
  expect outcome(script, "Fee 0.25\n0.125 and 0.12") == "ok"
  expect outcome(script, "Fee 0.25\nrefund $0.13") == "2 forbidden"
}

test "a section can round a name from the top" {
  script = `
    heading: [[^]]Account
    check: Rate [[r:amount]]%
    section: Account A
    check: Open [[o:amount]]
    check: Interest [[o*r*0.01 round 2]]
    `
  expect outcome(script, "Rate 1.5%\nAccount A\nOpen -£333.00\nInterest -£5.00") == "ok"
}

test "a heading and a label can have rounded formulas" {
  script = `
    heading: [[a:amount]] [[a round 0]]:
    check: n=[[n:amount]]
    section: [[n round 0]]:
    check: x
    `
  expect outcome(script, "n=1.5\n2.4 2:\n2.5 2:\nx") == "ok"
  expect outcome(script, "n=1.5\n2.4 2:\n2.5 3:\nx") == "4 not_found"
}

test "a group and a run choose the captures that round to what they match" {
  group = "unordered: Net [[net:amount]]\nunordered: Tax [[net*0.0825 round 2]]"
  expect starts(group, "Tax 0.83\nNet 9.99\nNet 10.01") == [18, 0]
  expect outcome(group, "Tax 0.825\nNet 10") == "2 not_found"

  run = "check: [[a:amount]]\nnext: [[a round 1]]"
  expect starts(run, "0.24 0.35 0.25\n0.3") == [10, 15]
  expect outcome(run, "0.24 0.35 0.25\n0.25") == "2 not_on_next_line"
}

test "a group finds the net for a rounded tax without trying every pair" {
  script = Script.parse("unordered: Net [[net:amount]]\nunordered: Tax [[net*0.0825 round 2]]")
  text = List.filled_by(1_000, n => "Net {n + 1}\nTax 0.0{n % 7 + 1}\n").join("") + "Net 0\nNet 0\n"
  expect script.check("{text}Tax 82.42", max_group_steps: 30_000_000).passed()
  expect script.check("{text}Tax 82.43", max_group_steps: 30_000_000).top.failure?.problem
    == :not_found
}

test "so it does for two names, even at the edge of what rounds to the sum" {
  (formula, sum) = each(("a+b", "2,001"), ("a-b", "-1,000"), ("a*b*0.001", "1,001"))
  script =
    "unordered: x [[a:amount]]\nunordered: y [[b:amount]]\nunordered: = [[{formula} round 0]]"
  text = List.filled_by(1_000, n => "x {1_000 - n}\ny {n * 7 % 1_000}\n").join("")
  expect Script.parse(script).check("= {sum}\n{text}y 1000.5", max_group_steps: 30_000_000).passed()
}

test "any other use of `round` is refused" {
  pattern = each(
    "[[a round]]",
    "[[a round 10]]",
    "[[a round -1]]",
    "[[a round n]]",
    "[[a round2]]",
    "[[a round 2+1]]",
    "[[a round 2 round 1]]",
    "[[n*3 round 2]]",
    "[[b:amount round 2]]",
    "[[_:amount round 2]]",
    "[[n round 0]]",
    "[[n*0.5 round 2]]",
    "[[a round 02]]",
    "[[a round 2.0]]",
    "[[a round ٢]]",
    "[[a*2round 2]]",
    "[[a + round 2]]",
    "[[a\tround 2]]",
    "[[a round\t2]]",
    "[[a ROUND 2]]",
    "[[round 2]]",
    "[[a round 2]].50",
  )
  expect Script.parse("check: [[n:int]] [[a:amount]]\ncheck: {pattern}") fails ScriptError {
    line: 2,
    ..,
  }
}

test "`round` is still allowed as a name" {
  above = "check: [[round:amount]]"
  expect outcome("{above} [[round]] [[round + 2]] [[round round 0]]", "1.5 1.5 3.5 2") == "ok"
  expect outcome("{above} [[round + round -1]] [[round * round round 1]]", "1.5 2 2.3") == "ok"
}
