import ./minus { skips_minus }

// Returns every token of the kind that stands by itself in the text.
fn tokens(kind: Kind, text: Str) -> List<Text> {
  var found = List<Text>()
  for start in 0..text.size {
    end = kind.end_from(text, start) else continue
    is_cut = kind.is_tail(text, start) or kind.is_head(text, end)
    if not is_cut and not skips_minus(kind, text, start, 0) { found.push(text[start..end]) }
  }

  found
}

fn number(n: Int) -> Value { :number(Number.from_int(n)) }

test "a word is letters, digits and underscores, in any script" {
  expect tokens(:word, "%r_1, 42 “Zoë”→東京 e\u{301}t") == ["r_1", "42", "Zoë", "東京", "e\u{301}t"]
}

test "a whole number isn't part of a word or a fraction" {
  expect tokens(:int, "7 r1 2nd 1.5 0x10 é3 (8) 9.") == ["7", "8", "9"]
}

test "a minus is a sign unless it follows a word" {
  expect tokens(:int, "-5 (-6) 3-4 x-7 --8 -") == ["-5", "-6", "3", "4", "7", "-8"]
}

test "a hex number may begin with a sign and with 0x" {
  expect tokens(:hex, "0xFF 00ff 0x beefy -a -0x1c ab-cd 1.5")
    == ["0xFF", "00ff", "-a", "-0x1c", "ab", "cd"]
}

test "the fraction of a hex number isn't a number by itself, whatever digit is before the dot" {
  expect tokens(each(Kind.int, Kind.hex), "0xff.5 -0X1A.8 0x19.5 file.7") == ["7"]
}

test "numbers are compared by value" {
  expect Kind.int.value_of("-007") == number(-7) and Kind.int.value_of("-0") == number(0)
  expect Kind.hex.value_of(each("0xff", "0XFF", "00fF")) == number(255)
  expect Kind.hex.value_of("10000000000000000") == Kind.int.value_of("18446744073709551616")
}
