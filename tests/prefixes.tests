import ./helpers { captured, outcome }

test "an amount with a minus before its currency isn't the positive one" {
  (spelled, prefix) = each<(Str, Str)>(("US", "US$"), ("$", "US$"), ("₹", "₹"), ("", "₹"))
  script = "check: {spelled}[[a:amount]]\nnext: {spelled}[[a]]"
  expect outcome(script, "Billed {prefix}5.00\nPaid -{prefix}5.00") == "2 not_on_next_line"
  expect outcome(script, "Billed -{prefix}5.00\nPaid -{prefix}5.00") == "ok"
  expect captured("{spelled}[[a:amount]]", "Billed -{prefix}5.00") == "-5"
}

test "a hex number with a minus before its 0x isn't the positive one" {
  script = "check: 0x[[a:hex]](%rbp)\nnext: 0x[[a]](%rbp)"
  expect outcome(script, "mov %edi,0x10(%rbp)\nmov -0x10(%rbp),%eax") == "2 not_on_next_line"
  expect outcome(script, "mov %edi,-0x10(%rbp)\nmov -0x10(%rbp),%eax") == "ok"
  expect captured(each("0x[[a:hex]]", "x[[a:hex]]", "0x00[[a:hex]]"), "-0x0010") == "-0x10"
}

test "a minus is a sign across just one prefix, and a second minus doesn't cancel it" {
  expect captured("$[[a:amount]]", each("-R$5", "−AUD$5", "-US$-5")) == "-5"
  expect captured("$[[a:amount]]", each("-ABCD$5", "-us$5", "-₹$5", "- US$5")) == "5"
  expect captured("CHF[[a:amount]]", "-CHF5") == "5"
  expect captured("0x[[a:hex]]", "-0x0x10") == "0x10"
}

test "a minus before a prefix isn't a sign if it's spelled out, or follows a word" {
  expect captured(each("-US[[a:amount]]", "-[[_:word]]$[[a:amount]]"), "-US$5.00") == "5"
  expect captured("US[[a:amount]][[$]]", "US$5-US$9") == "9"
  expect captured("-0x[[a:hex]]", "-0x10") == "0x10"
  expect captured("0x[[a:hex]]", "[rbp-0x10]") == "0x10"
}

test "a ban on any number still catches one with a minus before its prefix" {
  expect outcome("not: US[[_:amount]]", "-US$5") == "1 forbidden"
  expect outcome("not: 0x[[_:hex]](%rbp)", "mov -0x10(%rbp),%eax") == "1 forbidden"
}
