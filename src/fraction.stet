// What claims take a number to mean, and the laws that proofs need. No code runs here.

pub spec data Fraction { top: Int, bottom: Int } where bottom > 0

pub spec fn Fraction.equals(self, other: Fraction) -> Bool {
  @top * other.bottom == other.top * @bottom
}

pub spec fn Fraction.plus(self, other: Fraction) -> Fraction {
  Fraction { top: @top * other.bottom + other.top * @bottom, bottom: @bottom * other.bottom }
}

pub spec fn Fraction.times(self, other: Fraction) -> Fraction {
  Fraction { top: @top * other.top, bottom: @bottom * other.bottom }
}

// It's within half a part of `count` parts, where `parts` make one. If it's just half a part away,
// then `count` is the one that's further from zero.
pub spec fn Fraction.rounds_to(self, count: Int, parts: Int) -> Bool {
  error = count * @bottom - @top * parts
  outward = if @top < 0 { -error } else { error }
  -@bottom < 2 * outward <= @bottom
}

pub proof fn rounds_one_way(a: Fraction, count: Int, other: Int, parts: Int) {
  require a.rounds_to(count, parts), a.rounds_to(other, parts)

  claim count == other
}

pub proof fn equals_round_alike(a: Fraction, b: Fraction, count: Int, parts: Int) {
  require a.equals(b), a.rounds_to(count, parts)

  claim b.rounds_to(count, parts)

  prove (a.top < 0) == (b.top < 0)
  prove (count * a.bottom - a.top * parts) * b.bottom
    == (count * b.bottom - b.top * parts) * a.bottom
}

pub proof fn equals_in_turn(a: Fraction, b: Fraction, c: Fraction) {
  require a.equals(b), b.equals(c)

  claim a.equals(c)
}

pub proof fn sums_of_equals(a: Fraction, same_a: Fraction, b: Fraction, same_b: Fraction) {
  require a.equals(same_a), b.equals(same_b)

  claim a.plus(b).equals(same_a.plus(same_b))
}

pub proof fn products_of_equals(a: Fraction, same_a: Fraction, b: Fraction, same_b: Fraction) {
  require a.equals(same_a), b.equals(same_b)

  claim a.times(b).equals(same_a.times(same_b))
}
