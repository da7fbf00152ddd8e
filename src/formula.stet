// Sums and products of captured numbers, as in [[qty*price-0.50]].
import ./names { Binding, Slot, Values, look_up }
import ./number { Fraction, Number }

// It's the sum of its terms.
pub data Formula { terms: List<Term> }

// It's the product of its names and its coefficient, which has its sign and all of its constants.
pub data Term { coefficient: Number, slots: List<Slot> = [] }

pub fn Formula.slots(self) -> List<Slot> { @terms.flat_map(term => term.slots) }

// Returns none unless each of its names is bound or known.
pub fn Formula.value_in(self, bindings: [Binding], known: Values) -> Number? {
  var sum = Number.from_int(0)
  for term in @terms { sum = sum.add(try term.value_in(bindings, known)) }
  sum
}

fn Term.value_in(self, bindings: [Binding], known: Values) -> Number? {
  var product = copy @coefficient
  for slot in @slots {
    product = product.mul((try look_up(slot, bindings, known)).as_number())
  }

  product
}

// Returns the same formula, with each name that has a value multiplied into its term.
pub fn Formula.with_values(self, bindings: [Binding], known: Values) -> Formula {
  var terms = List<Term>()
  for term in @terms {
    var left = Term { coefficient: term.coefficient }
    for slot in term.slots {
      match look_up(slot, bindings, known) {
        some(value) => left.coefficient = left.coefficient.mul(value.as_number())
        none => left.slots.push(slot)
      }
    }

    terms.push(left)
  }

  Formula { terms }
}

// Returns the constant, if the formula is just a name plus a constant.
pub fn Formula.offset(self) -> Number? {
  [name, constant] = @terms else return none
  is_offset =
    name.slots.size == 1 and name.coefficient == Number.from_int(1) and constant.slots.is_empty()
  if is_offset { constant.coefficient } else { none }
}

// Each of its names stands for a number, and its exact value is this one.
pub spec fn Formula.comes_to(self, number: Number, values: Values) -> Bool {
  sum_of(@terms, values) is some(sum) and number.fraction().equals(sum)
}

spec fn sum_of(terms: [Term], values: Values) -> Fraction? {
  last = terms.last() else return Fraction { top: 0, bottom: 1 }
  before = try sum_of(terms[..terms.size - 1], values)
  before.plus(try product_of(last.coefficient, last.slots, values))
}

spec fn product_of(coefficient: Number, slots: [Slot], values: Values) -> Fraction? {
  last = slots.last() else return coefficient.fraction()
  some(:number(number)) = values.get(last) else return none
  (try product_of(coefficient, slots[..slots.size - 1], values)).times(number.fraction())
}
