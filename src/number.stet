// Exact decimal numbers of any size.
import big { Integer }

// It stands for `units` divided by ten to the power `places`. It has no needless zeros, so `==`
// compares values.
pub type Number { pub readonly units: Integer, pub readonly places: Size }
  claim @places == 0 or @units.value() % 10 != 0

// What claims take a number to mean.
pub spec data Fraction { top: Int, bottom: Int } where bottom > 0

pub spec fn Fraction.equals(self, other: Fraction) -> Bool {
  @top * other.bottom == other.top * @bottom
}

pub spec fn Fraction.plus(self, other: Fraction) -> Fraction {
  Fraction { top: @top * other.bottom + other.top * @bottom, bottom: @bottom * other.bottom }
}

pub spec fn Fraction.times(self, other: Fraction) -> Fraction {
  Fraction { top: @top * other.top, bottom: @bottom * other.bottom }
}

pub spec fn Number.fraction(self) -> Fraction {
  Fraction { top: @units.value(), bottom: 10.power(@places) }
}

pub proof fn Number.equals_by_value(self, other: Number) {
  claim (self == other) == @fraction().equals(other.fraction())
}

pub fn Number.whole(take units: Integer) -> Number { Number { units, places: 0 } }

pub fn Number.from_int(n: Int) -> Number { Number.whole(Integer.from_int(n)) }

pub fn Number.new(take units: Integer, places: Size) -> Number {
  if places == 0 or units.to_int() is some(small) and small % 10 != 0 {
    return Number { units, places }
  }

  // Dropping one zero at a time would take quadratic time on a long number.
  var kept = units, kept_places = places, stride = places
  while stride > 0 {
    division = kept.div_rem_floor(power_of_ten(stride)) else panic("a power of ten isn't zero")
    if division.remainder.is_zero() {
      kept = division.quotient
      kept_places -= stride
      stride = min(stride, kept_places)
    } else {
      stride /= 2
    }
  }

  Number { units: kept, places: kept_places }
}

fn power_of_ten(exponent: Size) -> Integer {
  if exponent <= 18 {
    Integer.from_int(10.pow(exponent))
  } else {
    Integer.from_int(10).pow(exponent)
  }
}

pub fn Number.neg(self) -> Number { Number { units: @units.neg(), places: @places } }

pub fn Number.add(self, other: Number) -> Number {
  if other.units.is_zero() { return self }
  if @units.is_zero() { return other }

  places = max(@places, other.places)
  units = if @places == other.places {
    @units.add(other.units)
  } else if @places < other.places {
    @units_at(places).add(other.units)
  } else {
    @units.add(other.units_at(places))
  }

  Number.new(units, places)
}

fn Number.units_at(self, places: Size) -> Integer { @units.mul(power_of_ten(places - @places)) }

pub fn Number.mul(self, other: Number) -> Number {
  Number.new(@units.mul(other.units), @places + other.places)
}

// Returns none if the divisor is zero, or if the quotient's digits never end.
pub fn Number.div(self, divisor: Number) -> Number? {
  // Each extra place is for a factor of 2 or 5, and the divisor has fewer of those than bits.
  extra = divisor.units.magnitude.bit_length()
  division = try @units_at(@places + extra + divisor.places).div_rem_floor(divisor.units)
  if division.remainder.is_zero() { Number.new(division.quotient, @places + extra) } else { none }
}

// Roughly how many 64-bit words arithmetic on it has to handle.
pub fn Number.size_in_words(self) -> Size { 1 + @units.magnitude.limbs.size + @places / 19 }

// Returns its shortest spelling that has a digit before the dot, such as -1200.5 or 0.05.
pub fn Number.decimal(self) -> Text {
  if @places == 0 { return @units.decimal() }

  digits = @units.magnitude.decimal().pad_start(@places + 1, '0')
  dot = digits.size - @places
  "{if @units.negative { "-" } else { "" }}{digits[..dot]}.{digits[dot..]}"
}
