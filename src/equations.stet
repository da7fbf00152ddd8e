// A formula may have names that another check of its group or run captures. A search then lets it
// match any number, and binds that to the formula's own slot. It's here that the two have to agree.
import ./budget { Budget, OutOfSteps, steps_to_compare, steps_to_look_up, steps_to_solve }
import ./formula { Formula, Term }
import ./names { Binding, Slot, Values, look_up }
import ./number { Number }
import ./script { Check }

// The formula has to come to the number that it matched, which is in the slot `own`. Unless it's
// rounded, that's been subtracted from it, so that it has to come to zero.
pub type Equation { formula: Formula, own: Slot, pub readonly slots: List<Slot> }

pub type Equations {
  pub readonly all: List<Equation> = [],

  // The values of their slots in the matches that have been chosen so far, and those that follow.
  assumed: List<Binding> = [],
}

pub fn Equations.empty() -> Equations { Equations {} }

pub fn Equations.of(checks: [Check], known: Values) -> Equations {
  var all = List<Equation>()
  for check in checks {
    for piece in check.pattern.pieces {
      :token(_, :formula(slot, written, _)) = piece else continue
      if not check.pattern.leaves_open(written, known) { continue }

      var formula = written.with_values([], known)
      slots = formula.slots() + [slot]
      if formula.places is none {
        formula.terms.push(Term { coefficient: Number.from_int(-1), slots: [slot] })
      }

      all.push(Equation { formula, own: slot, slots })
    }
  }

  Equations { all }
}

// Returns a mark that `undo` can go back to.
pub fn Equations.mark(self) -> Size { @assumed.size }

pub fn Equations.undo(edit self, mark: Size) { @assumed.truncate(mark) }

// Takes on a match's values. Returns those that other slots then have to have, or none if an
// equation can't hold.
pub fn Equations.assume(edit self, bindings: [Binding], edit budget: Budget) -> List<Binding>?
    fails OutOfSteps {
  var touched = List<Size>(), implied = List<Binding>()
  for binding in bindings { @add(binding, edit touched) }

  while touched.last() is some(index) {
    match @all[index].solve(@assumed, edit budget) {
      :may_hold | :within(_) => {}
      :cannot_hold => return none
      :needs(binding) => {
        @add(binding, edit touched)
        implied.push(binding)
      }
    }

    touched.retain(other => other != index)
  }

  implied
}

// Returns these slots, and those whose values usually follow once theirs are assumed.
pub fn Equations.with_implied(self, take slots: List<Slot>) -> List<Slot> {
  loop {
    count = slots.size
    for equation in @all {
      slot = @last_unknown(equation, slots) else continue
      if equation.formula.places is none or slot == equation.own { slots.push(slot) }
    }

    if slots.size == count { return slots }
  }
}

// Whether it's one of a rounded formula's names, and so may come to be kept to a range.
pub fn Equations.may_limit(self, slot: Slot) -> Bool {
  @all.any(each => each.formula.places is not none and slot != each.own and each.slots.has(slot))
}

// Returns the equation's one slot that's neither assumed nor among these, if there's just one.
fn Equations.last_unknown(self, equation: Equation, slots: [Slot]) -> Slot? {
  unknown = equation.unknown(@assumed).filter(slot => not slots.has(slot))
  if are_one_slot(unknown) { unknown.first() } else { none }
}

// Returns a range that the slot has to be in, if one follows from what's been assumed.
pub fn Equations.range_of(self, slot: Slot, edit budget: Budget) -> Range? fails OutOfSteps {
  for equation in @all {
    if @last_unknown(equation, []) == slot
        and equation.solve(@assumed, edit budget) is :within(range) {
      return range
    }
  }

  none
}

// The values for which `factor * value + constant` rounds to what was matched. The factor isn't
// zero.
pub type Range { factor: Number, constant: Number, places: Size, matched: Number }

// Returns -1, 0 or 1, as the value is below the range, in it or above it.
pub fn Range.side_of(self, value: Number, edit budget: Budget) -> Int fails OutOfSteps {
  words = value.size_in_words() + @factor.size_in_words() + @constant.size_in_words()
  budget.spend(steps_to_compare(words + @matched.size_in_words()))
  rounded = @factor.mul(value).add(@constant).round(@places)
  rounded.sub(@matched).units.sign() * @factor.units.sign()
}

fn Equation.unknown(self, assumed: [Binding]) -> List<Slot> {
  @slots.filter(slot => not assumed.any(binding => binding.slot == slot))
}

fn are_one_slot(slots: [Slot]) -> Bool { slots.all(slot => slot == slots[0]) }

// Adds to `touched` the index of each equation that learns something from the binding.
fn Equations.add(edit self, binding: Binding, edit touched: List<Size>) {
  if @assumed.any(other => other.slot == binding.slot) { return }

  var is_needed = false
  for index, equation in @all {
    if not equation.slots.has(binding.slot) { continue }
    touched.push_unique(index)
    is_needed = true
  }

  if is_needed { @assumed.push(binding) }
}

type Solution = may_hold | cannot_hold | needs(Binding) | within(Range)

// Solving for the last slot lets the fitting look its value up, and not try each one in turn.
fn Equation.solve(self, assumed: [Binding], edit budget: Budget) -> Solution fails OutOfSteps {
  budget.spend(@slots.size * steps_to_look_up)
  unknown = @unknown(assumed)
  if not are_one_slot(unknown) { return :may_hold }

  // What's left is `factor * unknown + constant`, unless the unknown is multiplied by itself.
  words = @size_in_words(assumed)
  budget.spend(steps_to_solve(words))
  var factor = Number.from_int(0), constant = Number.from_int(0)
  for term in @formula.with_values(assumed, Values()).terms {
    match term.slots {
      [] => constant = constant.add(term.coefficient)
      [_] => factor = factor.add(term.coefficient)
      else => return :may_hold
    }
  }

  if @formula.places is some(places) {
    matched = look_up(@own, assumed, Values())?.as_number()
      else return :needs(Binding { slot: @own, value: :number(constant.round(places)) })

    // Many values of a name round alike, so no one of them follows.
    if not factor.units.is_zero() { return :within(Range { factor, constant, places, matched }) }
    return if matched == constant.round(places) { :may_hold } else { :cannot_hold }
  }

  if factor.units.is_zero() {
    return if constant.units.is_zero() { :may_hold } else { :cannot_hold }
  }

  value = constant.neg().div(factor) else return :cannot_hold
  :needs(Binding { slot: unknown[0], value: :number(value) })
}

fn Equation.size_in_words(self, assumed: [Binding]) -> Size {
  @formula.terms.sum(term => term.coefficient.size_in_words())
    + @slots.sum(slot => look_up(slot, assumed, Values())?.as_number().size_in_words() else 0)
}
