// Why a formula is worked out exactly, and keeps its value.
part of formula

// `values` has whatever is bound or known for these slots.
pub spec fn agrees_on(slots: [Slot], values: Values, bindings: [Binding], known: Values) -> Bool {
  every slot in slots {
    if look_up(slot, bindings, known) is some(value) { values.get(slot) == value }
  }
}

proof fn is_only_value(formula: Formula, value: Number, values: Values) {
  claim every number: Number {
    if formula.comes_to(value, values) and formula.comes_to(number, values) { number == value }
  } by {
    if sum_of(formula.terms, values) is some(sum) {
      match formula.places {
        some(places) => number.is_only_rounding(value, sum, places)
        none => number.equals_by_value(value)
      }
    }
  }
}

proof fn round_the_sum(
  formula: Formula,
  values: Values,
  sum: Number,
  rounded: Number,
  places: Size,
) {
  require formula.places == places and rounded.is_rounded_from(sum.fraction(), places)
  require is_exactly(sum, sum_of(formula.terms, values))

  claim formula.comes_to(rounded, values)

  if sum_of(formula.terms, values) is some(exact) {
    spec count = rounded.units.value() * 10.power(places - rounded.places)
    equals_round_alike(sum.fraction(), exact, count, 10.power(places))
  }
}

proof fn add_a_term(terms: [Term], values: Values, sum: Number, product: Number, next: Number) {
  require not terms.is_empty() and next.fraction().equals(sum.fraction().plus(product.fraction()))

  spec last = terms[terms.size - 1]

  require is_exactly(sum, sum_of(terms[..terms.size - 1], values))
  require is_exactly(product, product_of(last.coefficient, last.slots, values))

  claim is_exactly(next, sum_of(terms, values))

  if sum_of(terms[..terms.size - 1], values) is some(a)
      and product_of(last.coefficient, last.slots, values) is some(b) {
    sums_of_equals(sum.fraction(), a, product.fraction(), b)
  }
}

proof fn add_a_factor(
  coefficient: Number,
  slots: [Slot],
  values: Values,
  product: Number,
  factor: Number,
  next: Number,
) {
  require not slots.is_empty()
    and next.fraction().equals(product.fraction().times(factor.fraction()))
  require is_exactly(product, product_of(coefficient, slots[..slots.size - 1], values))
  require values.get(slots[slots.size - 1]) == Value.number(factor)

  claim is_exactly(next, product_of(coefficient, slots, values))

  if product_of(coefficient, slots[..slots.size - 1], values) is some(a) {
    products_of_equals(product.fraction(), a, factor.fraction(), factor.fraction())
  }
}

// A formula's value stays the same while its own names do.
pub proof fn keeps_its_value(formula: Formula, before: Values, after: Values) {
  require every slot: Slot {
    if formula.mentions(slot) and before.has(slot) { after.get(slot) == before.get(slot) }
  }

  claim every number: Number {
    if formula.comes_to(number, before) { formula.comes_to(number, after) }
  }

  same_sum(formula.terms, before, after)
}

proof fn same_sum(terms: [Term], before: Values, after: Values) {
  require every term in terms { keeps(term.slots, before, after) }

  decreases terms.size

  claim if sum_of(terms, before) is not none { sum_of(terms, after) == sum_of(terms, before) }

  if terms.last() is some(last) {
    same_sum(terms[..terms.size - 1], before, after)
    same_product(last.coefficient, last.slots, before, after)
  }
}

proof fn same_product(coefficient: Number, slots: [Slot], before: Values, after: Values) {
  require keeps(slots, before, after)

  decreases slots.size

  claim if product_of(coefficient, slots, before) is not none {
    product_of(coefficient, slots, after) == product_of(coefficient, slots, before)
  }

  if not slots.is_empty() {
    same_product(coefficient, slots[..slots.size - 1], before, after)
  }
}

spec fn keeps(slots: [Slot], before: Values, after: Values) -> Bool {
  every slot in slots {
    if before.has(slot) { after.get(slot) == before.get(slot) }
  }
}
