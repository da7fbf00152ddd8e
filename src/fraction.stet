// What claims take a number to mean, and the laws that proofs need. No code runs here.

pub spec data Fraction { top: Int, bottom: Int } where bottom > 0

pub spec fn Fraction.equals(self, other: Fraction) -> Bool {
  @top * other.bottom == other.top * @bottom
}

pub spec fn Fraction.plus(self, other: Fraction) -> Fraction {
  Fraction { top: @top * other.bottom + other.top * @bottom, bottom: @bottom * other.bottom }
}

pub spec fn Fraction.times(self, other: Fraction) -> Fraction {
  Fraction { top: @top * other.top, bottom: @bottom * other.bottom }
}

pub proof fn equals_in_turn(a: Fraction, b: Fraction, c: Fraction) {
  require a.equals(b), b.equals(c)

  claim a.equals(c)
}

pub proof fn sums_of_equals(a: Fraction, same_a: Fraction, b: Fraction, same_b: Fraction) {
  require a.equals(same_a), b.equals(same_b)

  claim a.plus(b).equals(same_a.plus(same_b))
}

pub proof fn products_of_equals(a: Fraction, same_a: Fraction, b: Fraction, same_b: Fraction) {
  require a.equals(same_a), b.equals(same_b)

  claim a.times(b).equals(same_a.times(same_b))
}
