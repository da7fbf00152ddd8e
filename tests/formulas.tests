import textcheck { Capture, Script, ScriptError }

import ./helpers/checking { outcome, top_verdict }

const invoice = "check: Net [[net:amount]]\nnext: Tax [[tax:amount]]\ncheck: Total [[net+tax]]"

test "a total has to be exactly the sum of what was captured" {
  above = "Net $1,234.50\nTax $98.76"
  expect outcome(invoice, "{above}\nTotal {each("$1,333.26", "1333.260.")}") == "ok"

  wrong = "{above}\nTotal {each("$1,333.27", "$1,333.265", "-$1,333.26")}"
  expect outcome(invoice, wrong) == "3 not_found"
  expect top_verdict(invoice, wrong).captures == [
    Capture { name: "net", value: "1234.5", line: 1 },
    Capture { name: "tax", value: "98.76", line: 2 },
  ]
}

test "a formula can use names from its own line, and is exact at any size" {
  script = "check: [[a:amount]] [[b:amount]] [[a + b]]"
  expect outcome(script, "0.1 0.2 0.3") == "ok"
  expect outcome(script, "99,999,999,999,999,999,999.99 .01 100000000000000000000") == "ok"
  expect outcome(script, "0.1 0.2 0.30000000000000004") == "1 not_found"
  expect outcome("check: [[a:int]] [[..]] [[b:int]] [[..]] =[[a*b]]", "2 3 4 5 =20") == "ok"
}

test "multiplying comes first, the rest goes from left to right, and nothing is rounded" {
  expect outcome("check: [[q:int]] x [[p:amount]] = [[q*p-0.50]]", "3 x $19.99 = $59.47") == "ok"
  expect outcome("check: [[a:int]] [[b:int]] [[a - b - 2*b*0x10 + a*a]]", "10 3 11") == "ok"
  expect outcome("check: [[a:amount]] [[a*0.075]]", "19.99 1.49925") == "ok"
  expect outcome("check: [[a:amount]] [[a*0.075]]", "19.99 1.50") == "1 not_found"
  expect outcome("check: [[a:amount]] [[a-0.50]]", "0.25 -0.25") == "ok"
}

test "a formula matches an amount if it names one, and otherwise the kind of its first name" {
  above = "check: base [[b:hex]], slot [[i:int]]"
  expect outcome("{above}\nnext: at [[b+i*8]]", "base 0x10, slot 3\nat 0x28") == "ok"
  expect outcome("{above}\nnext: at [[b+i*8]]", "base 0x10, slot 3\nat 40") == "2 not_on_next_line"
  expect outcome("{above}\nnext: at [[i*8+b]]", "base 0x10, slot 3\nat 40") == "ok"
  expect outcome("check: [[b:hex]] [[a:amount]] [[b+a]]", "0x10 984 $1,000") == "ok"
}

test "a group chooses the captures that make a formula fit" {
  script = "unordered: item [[a:amount]]\nunordered: item [[b:amount]]\nunordered: sum [[a+b]]"
  text = "sum 5.50\nitem 1\nitem 2.25\nitem 3.25"
  expect outcome(script, text) == "ok"
  expect top_verdict(script, text).captures == [
    Capture { name: "a", value: "2.25", line: 1 },
    Capture { name: "b", value: "3.25", line: 2 },
  ]
  expect outcome(script, "sum 2\nitem 1\nitem 3") == "3 not_found"
}

test "so does a run" {
  script = "check: [[a:amount]] [[..]] [[b:amount]]\nnext: diff [[b-a]]"
  text = "1.5 2 4.25\ndiff 2.25"
  expect outcome(script, text) == "ok"
  expect top_verdict(script, text).captures
    == [Capture { name: "a", value: "2", line: 1 }, Capture { name: "b", value: "4.25", line: 1 }]
  expect outcome(script, "1.5 2 4.25\ndiff 2.26") == "2 not_on_next_line"
}

test "a group with a formula gives up if it runs out of steps" {
  script = Script.parse("unordered: [[a:int]]\nunordered: [[b:int]]\nunordered: =[[a*a+b*b]]")
  text = List.filled_by(40, n => "{n} ").join("") + "=-1"
  expect script.check(text, max_group_steps: 50_000).top.failure?.problem == :gave_up
  expect script.check(text).top.failure?.problem == :not_found
}

test "a group finds the values that fit a formula without trying every pair" {
  (formula, sum) = each(("a+b", "2,999.25"), ("a*0.5-b", "-1,499.25"), ("a*b", "0"))
  script = "unordered: x [[a:amount]]\nunordered: y [[b:amount]]\nunordered: sum [[{formula}]]"
  text = List.filled_by(1_500, n => "x {n + 1}\ny {n + 1}\n").join("")
  last = if sum == "0" { "x 0" } else { "y 1499.75\nx 1499.5\nx 1" }
  report = Script.parse(script).check("sum {sum}\n{text}{last}", max_group_steps: 30_000_000)
  expect report.passed()
}

test "a formula can be forbidden" {
  script = "check: limit [[a:amount]]\nnot: [[a*2]]"
  expect outcome(script, "limit 100\n1,200 and 200.5 and -$200") == "ok"
  expect outcome(script, "limit 100\npaid $200.00") == "2 forbidden"
}

test "a section's formula can use a name from the top, if that was captured" {
  script = `
    heading: [[^]]Account
    check: Fee [[fee:amount]]
    section: Account A
    check: Open [[o:amount]]
    check: Close [[o-fee]]
    section: Account B
    check: Close 0
    `
  accounts = "Account A\nOpen £1.00\nClose -£1.50\nAccount B\nClose 0"
  expect outcome(script, "Fee £2.50\n{accounts}") == "ok"
  expect outcome(script, accounts) == "2 not_found, 5 never_captured"
}

test "a heading and a label can have formulas" {
  script = "heading: [[a:int]] [[a*2]]:\ncheck: n=[[n:int]]\nsection: [[n*n]]:\ncheck: x"
  expect outcome(script, "n=4\n8 16:\n3 5:\nx") == "ok"
  expect outcome(script, "n=4\n8 16:\n3 6:\nx") == "4 not_found"
}

test "any other formula is refused" {
  pattern = each(
    "[[n+w]]",
    "[[n+m]]",
    "[[n+0.5]]",
    "[[n*]]",
    "[[n/2]]",
    "[[2*n]]",
    "[[a+1,000]]",
    "[[a]].50",
    "[[w*2]]",
    "[[n+1.0]]",
    "[[a+.5]]",
    "[[a+5.]]",
    "[[a+0x1.8]]",
    "[[a*-1]]",
    "[[a*(n+1)]]",
    "[[-a]]",
    "[[a n]]",
    "[[a+1 0]]",
    "[[a+$1]]",
    "[[a−1]]",
    "[[a+_]]",
    "[[a+n]],5",
    "[[a+1.2.3]]",
  )
  expect Script.parse(
    "check: [[w:word]] [[n:int]] [[a:amount]]\ncheck: {pattern}"
  ) fails ScriptError { line: 2, .. }
}
