// Exact decimal numbers of any size.
import big { Integer }

import ./fraction { Fraction, equals_in_turn, rounds_one_way, sums_of_equals }

pub const decimal_digit = ascii_set("0123456789")

// It stands for `units` divided by ten to the power `places`. It has no needless zeros, so `==`
// compares values.
pub type Number { pub readonly units: Integer, pub readonly places: Size }
  claim @places == 0 or @units.value() % 10 != 0

pub spec fn Number.fraction(self) -> Fraction {
  Fraction { top: @units.value(), bottom: 10.power(@places) }
}

pub proof fn Number.equals_by_value(self, other: Number) {
  claim (self == other) == @fraction().equals(other.fraction())

  @units.equals_by_value(other.units)

  // Whichever has more places ends in a digit that the other lacks.
  differs_if_longer(self, other)
  differs_if_longer(other, self)
}

proof fn differs_if_longer(short: Number, long: Number) {
  claim if short.places < long.places { not short.fraction().equals(long.fraction()) }

  if short.places < long.places {
    spec extra = 10.power(long.places - short.places - 1)
    power_of_sum(10, long.places - short.places - 1, short.places + 1)
    prove long.units.value() != 10 * (short.units.value() * extra)
  }
}

pub fn Number.whole(take units: Integer) -> Number { Number { units, places: 0 } }

pub fn Number.from_int(n: Int) -> Number { Number.whole(Integer.from_int(n)) }

pub fn Number.new(take units: Integer, places: Size) -> Number {
  claim result.fraction().equals(Fraction { top: (old units).value(), bottom: 10.power(places) })
  claim result.places <= places

  if places == 0 or units.to_int() is some(small) and small % 10 != 0 {
    return Number { units, places }
  }

  // Dropping one zero at a time would take quadratic time on a long number.
  var kept = units, kept_places = places, stride = places
  while stride > 0 {
    invariant kept.value() * 10.power(places - kept_places) == (old units).value()

    // The stride only runs out once there's no zero left to drop.
    invariant stride > 0 or kept_places == 0 or kept.value() % 10 != 0

    division = kept.div_rem_floor(power_of_ten(stride)) else panic("a power of ten isn't zero")
    if division.remainder.is_zero() {
      proof power_of_sum(10, places - kept_places, stride)
      kept = division.quotient
      kept_places -= stride
      stride = min(stride, kept_places)
    } else {
      stride /= 2
    }
  }

  proof power_of_sum(10, places - kept_places, kept_places)
  Number { units: kept, places: kept_places }
}

fn power_of_ten(exponent: Size) -> Integer {
  claim result.value() == 10.power(exponent) by { powers_agree(exponent) }

  if exponent <= 18 {
    Integer.from_int(10.pow(exponent))
  } else {
    Integer.from_int(10).pow(exponent)
  }
}

proof fn powers_agree(exponent: Int) {
  decreases exponent

  claim big.power(10, exponent) == 10.power(exponent)

  if exponent > 0 { powers_agree(exponent - 1) }
}

pub fn Number.neg(self) -> Number {
  claim result.units.value() == -@units.value() and result.places == @places

  Number { units: @units.neg(), places: @places }
}

pub fn Number.add(self, other: Number) -> Number {
  claim result.fraction().equals(@fraction().plus(other.fraction()))

  if other.units.is_zero() { return self }
  if @units.is_zero() { return other }

  places = max(@places, other.places)
  units = if @places == other.places {
    @units.add(other.units)
  } else if @places < other.places {
    @units_at(places).add(other.units)
  } else {
    @units.add(other.units_at(places))
  }

  spec (one, mine, theirs) = (
    10.power(places),
    @units.value() * 10.power(places - @places),
    other.units.value() * 10.power(places - other.places),
  )
  spec total = Fraction { top: units.value(), bottom: one }
  prove units.value() == mine + theirs
  sum = Number.new(units, places)
  proof {
    power_of_sum(10, places - @places, @places)
    power_of_sum(10, places - other.places, other.places)
    spec a = Fraction { top: mine, bottom: one }
    spec b = Fraction { top: theirs, bottom: one }
    equals_in_turn(total, a.plus(b), @fraction().plus(other.fraction()))
  }

  sum
}

fn Number.units_at(self, places: Size) -> Integer { @units.mul(power_of_ten(places - @places)) }

pub fn Number.sub(self, other: Number) -> Number {
  claim every rest: Number {
    (result == rest) == @fraction().equals(rest.fraction().plus(other.fraction()))
  } by {
    spec exact =
      @fraction().plus(Fraction { top: -other.units.value(), bottom: 10.power(other.places) })
    result.equals_by_value(rest)
    prove exact.equals(rest.fraction())
      == @fraction().equals(rest.fraction().plus(other.fraction()))
  }

  @add(other.neg())
}

pub fn Number.mul(self, other: Number) -> Number {
  claim result.fraction().equals(@fraction().times(other.fraction()))

  proof power_of_sum(10, @places, other.places)
  Number.new(@units.mul(other.units), @places + other.places)
}

// Returns none if the divisor is zero, or if the quotient's digits never end.
pub fn Number.div(self, divisor: Number) -> Number? {
  // Each extra place is for a factor of 2 or 5, and the divisor has fewer of those than bits.
  extra = divisor.units.magnitude.bit_length()
  division = try @units_at(@places + extra + divisor.places).div_rem_floor(divisor.units)
  if division.remainder.is_zero() { Number.new(division.quotient, @places + extra) } else { none }
}

// It has no more than these places, and is what the fraction rounds to.
pub spec fn Number.is_rounded_from(self, exact: Fraction, places: Size) -> Bool {
  @places <= places
    and exact.rounds_to(@units.value() * 10.power(places - @places), 10.power(places))
}

pub proof fn Number.is_only_rounding(self, other: Number, exact: Fraction, places: Size) {
  require @is_rounded_from(exact, places), other.is_rounded_from(exact, places)

  claim self == other

  spec mine = @units.value() * 10.power(places - @places)
  spec theirs = other.units.value() * 10.power(places - other.places)
  rounds_one_way(exact, mine, theirs, 10.power(places))
  power_of_sum(10, places - @places, @places)
  power_of_sum(10, places - other.places, other.places)
  equals_in_turn(@fraction(), Fraction { top: mine, bottom: 10.power(places) }, other.fraction())
  @equals_by_value(other)
}

// A half goes away from zero.
pub fn Number.round(self, places: Size) -> Number {
  claim result.is_rounded_from(@fraction(), places)

  if @places <= places {
    proof power_of_sum(10, places - @places, @places)
    return self
  }

  units = @units.div_rounded(power_of_ten(@places - places), :half_up)
    else panic("a power of ten isn't zero")
  spec count = units.value()
  spec shifted = Fraction { top: @units.value(), bottom: 10.power(@places - places) }
  prove shifted.rounds_to(count, 1)
  prove @fraction().rounds_to(count, 10.power(places)) by {
    power_of_sum(10, @places - places, places)
  }

  rounded = Number.new(units, places)
  prove rounded.units.value() * 10.power(places - rounded.places) == count by {
    power_of_sum(10, places - rounded.places, rounded.places)
  }

  rounded
}

// Roughly how many 64-bit words arithmetic on it has to handle.
pub fn Number.size_in_words(self) -> Size { 1 + @units.magnitude.limbs.size + @places / 19 }

// Returns its shortest spelling that has a digit before the dot, such as -1200.5 or 0.05.
pub fn Number.decimal(self) -> Text {
  if @places == 0 { return @units.decimal() }

  digits = @units.magnitude.decimal().pad_start(@places + 1, '0')
  dot = digits.size - @places
  "{if @units.negative { "-" } else { "" }}{digits[..dot]}.{digits[dot..]}"
}
