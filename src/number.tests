fn number(units: Int, places: Size) -> Number { Number.new(Integer.from_int(units), places) }

type Places = Size where it <= 6

test "needless zeros don't count" (units: i32, places: Places, zeros: Places) {
  expect number(Int(units) * 10.pow(zeros), places + zeros) == number(units, places)
  expect number(0, places) == Number.from_int(0)
}

test "a number is spelled without needless zeros, and with a digit before its dot" {
  expect number(-120_050, 2).decimal() == "-1200.5" and number(1_200, 0).decimal() == "1200"
  expect number(5, 2).decimal() == "0.05" and number(-500, 3).decimal() == "-0.5"
}

test "a sum is exact" (a: i32, a_places: Places, b: i32, b_places: Places) {
  expect number(a, a_places).sub(number(b, b_places))
    == number(Int(a) * 10.pow(b_places) - Int(b) * 10.pow(a_places), a_places + b_places)
}

test "a long number loses all of its needless zeros" {
  zeros = each(1, 63, 64, 2_000)
  expect Number.new(power_of_ten(zeros).mul_int(-12), zeros + 3_000) == number(-12, 3_000)
}

test "a product is exact" (a: i32, a_places: Places, b: i32, b_places: Places) {
  expect number(a, a_places).mul(number(b, b_places)) == number(Int(a) * b, a_places + b_places)
}

test "dividing undoes multiplying" (a: i32, a_places: Places, b: i32, b_places: Places) {
  (quotient, divisor) = (number(a, a_places), number(b, b_places))
  expect quotient.mul(divisor).div(divisor) == if b == 0 { none } else { some(quotient) }
}

test "a quotient has as many places as it needs, unless they never end" {
  expect number(1, 0).div(number(-1_024, 0)) == number(-9_765_625, 10)
  expect number(1, 0).div(number(3, 1)) is none
}

test "rounding goes by the first digit that's dropped" (units: i32, dropped: Places, kept: Places) {
  size = Int(units).abs()
  goes_up = dropped > 0 and size / 10.pow(dropped - 1) % 10 >= 5
  expect number(units, kept + dropped).round(kept)
    == number(Int(units).sign() * (size / 10.pow(dropped) + Int(goes_up)), kept)
}

test "a half goes away from zero, and a hair less doesn't" {
  (sign, hair) = (each(1, -1), number(1, each(4, 19, 2_000)))
  expect number(125 * sign, 3).round(2) == number(13 * sign, 2)
  expect number(125, 3).sub(hair).mul(number(sign, 0)).round(2) == number(12 * sign, 2)
  expect number(4 * sign, 3).round(2).decimal() == "0"
}
