// Sums and products of captured numbers, as in [[qty*price-0.50]].
part formula_proof

import ./fraction {
  Fraction, equals_in_turn, equals_round_alike, products_of_equals, sums_of_equals,
}
import ./names { Binding, Slot, Values, look_up }
import ./number { Number }
import ./value { Value }

// It's the sum of its terms, which is then rounded if it has a number of `places`.
pub data Formula { terms: List<Term>, places: Size? = none }

// It's the product of its names and its coefficient, which has its sign and all of its constants.
pub data Term { coefficient: Number, slots: List<Slot> = [] }

pub fn Formula.slots(self) -> List<Slot> { @terms.flat_map(term => term.slots) }

pub spec fn Formula.is_below(self, end: Int) -> Bool {
  every term in @terms {
    every slot in term.slots { slot < end }
  }
}

pub spec fn Formula.mentions(self, slot: Slot) -> Bool {
  any term in @terms { term.slots.has(slot) }
}

// Returns none unless each of its names is bound or known.
pub fn Formula.value_in(self, bindings: [Binding], known: Values) -> Number? {
  claim if result is none {
    any slot: Slot { @mentions(slot) and look_up(slot, bindings, known) is none }
  }

  // It's what the formula comes to, and no other number is.
  claim every values: Values {
    if result is some(value)
        and every term in @terms { agrees_on(term.slots, values, bindings, known) } {
      every number: Number { @comes_to(number, values) == (number == value) }
    }
  } by {
    if result is some(value) { is_only_value(self, value, values) }
  }

  var sum = Number.from_int(0)
  for index, term in @terms {
    invariant every values: Values {
      if every done in @terms[..index] { agrees_on(done.slots, values, bindings, known) } {
        is_exactly(sum, sum_of(@terms[..index], values))
      }
    }

    product = try term.value_in(bindings, known)
    next = sum.add(product)
    prove every values: Values {
      if is_exactly(sum, sum_of(@terms[..index], values))
          and is_exactly(product, product_of(term.coefficient, term.slots, values)) {
        is_exactly(next, sum_of(@terms[..index + 1], values))
      }
    } by {
      add_a_term(@terms[..index + 1], values, sum, product, next)
    }

    sum = next
  }

  places = @places else return sum
  rounded = sum.round(places)
  prove every values: Values {
    if is_exactly(sum, sum_of(@terms, values)) { @comes_to(rounded, values) }
  } by {
    round_the_sum(self, values, sum, rounded, places)
  }

  rounded
}

fn Term.value_in(self, bindings: [Binding], known: Values) -> Number? {
  claim if result is none {
    any slot in @slots { look_up(slot, bindings, known) is none }
  }

  claim every values: Values {
    if result is some(value) and agrees_on(@slots, values, bindings, known) {
      is_exactly(value, product_of(@coefficient, @slots, values))
    }
  }

  var product = copy @coefficient
  for index, slot in @slots {
    // The product so far is exact.
    invariant every values: Values {
      if agrees_on(@slots[..index], values, bindings, known) {
        is_exactly(product, product_of(@coefficient, @slots[..index], values))
      }
    }

    factor = (try look_up(slot, bindings, known)).as_number()
    next = product.mul(factor)
    prove every values: Values {
      if is_exactly(product, product_of(@coefficient, @slots[..index], values))
          and values.get(slot) == Value.number(factor) {
        is_exactly(next, product_of(@coefficient, @slots[..index + 1], values))
      }
    } by {
      add_a_factor(@coefficient, @slots[..index + 1], values, product, factor, next)
    }

    product = next
  }

  product
}

// Returns the same formula, with each name that has a value multiplied into its term.
pub fn Formula.with_values(self, bindings: [Binding], known: Values) -> Formula {
  var terms = List<Term>()
  for term in @terms {
    var left = Term { coefficient: term.coefficient }
    for slot in term.slots {
      match look_up(slot, bindings, known) {
        some(value) => left.coefficient = left.coefficient.mul(value.as_number())
        none => left.slots.push(slot)
      }
    }

    terms.push(left)
  }

  Formula { terms, places: @places }
}

// Returns the constant, if the formula is just a name plus a constant.
pub fn Formula.offset(self) -> Number? {
  if @places is not none { return none }

  [name, constant] = @terms else return none
  is_offset =
    name.slots.size == 1 and name.coefficient == Number.from_int(1) and constant.slots.is_empty()
  if is_offset { constant.coefficient } else { none }
}

// Each of its names stands for a number, and its exact value is this one, or rounds to this one.
pub spec fn Formula.comes_to(self, number: Number, values: Values) -> Bool {
  places = @places else return is_exactly(number, sum_of(@terms, values))
  is_rounded(number, sum_of(@terms, values), places)
}

spec fn is_rounded(number: Number, exact: Fraction?, places: Size) -> Bool {
  opaque

  exact is some(fraction) and number.is_rounded_from(fraction, places)
}

spec fn is_exactly(number: Number, exact: Fraction?) -> Bool {
  opaque

  exact is some(fraction) and number.fraction().equals(fraction)
}

spec fn sum_of(terms: [Term], values: Values) -> Fraction? {
  last = terms.last() else return Fraction { top: 0, bottom: 1 }
  before = try sum_of(terms[..terms.size - 1], values)
  before.plus(try product_of(last.coefficient, last.slots, values))
}

spec fn product_of(coefficient: Number, slots: [Slot], values: Values) -> Fraction? {
  last = slots.last() else return coefficient.fraction()
  some(:number(number)) = values.get(last) else return none
  (try product_of(coefficient, slots[..slots.size - 1], values)).times(number.fraction())
}
