// A formula may have names that another check of its group or run captures. A search then lets it
// match any number, and binds that to the formula's own slot. It's here that the two have to agree.
import ./fitting { Budget, OutOfSteps }
import ./formula { Formula, Term }
import ./names { Binding, Slot, Values, look_up }
import ./number { Number }
import ./script { Check }

// The formula has to come to zero.
type Equation { formula: Formula, slots: List<Slot> }

pub type Equations {
  all: List<Equation> = [],

  // The values of their slots in the matches that have been chosen so far.
  assumed: List<Binding> = [],
}

pub fn Equations.empty() -> Equations { Equations {} }

pub fn Equations.of(checks: [Check], known: Values) -> Equations {
  var all = List<Equation>()
  for check in checks {
    for piece in check.pattern.pieces {
      :token(_, :formula(slot, written, _)) = piece else continue
      if not check.pattern.leaves_open(written, known) { continue }

      var formula = written.with_values([], known)
      formula.terms.push(Term { coefficient: Number.from_int(-1), slots: [slot] })
      all.push(Equation { slots: formula.slots(), formula })
    }
  }

  Equations { all }
}

// Returns a mark that `undo` can go back to.
pub fn Equations.mark(self) -> Size { @assumed.size }

pub fn Equations.undo(edit self, mark: Size) { @assumed.truncate(mark) }

// Takes on a match's values, and returns whether the equations that now have all of theirs hold.
pub fn Equations.assume(edit self, bindings: [Binding], edit budget: Budget) -> Bool
    fails OutOfSteps {
  var touched = List<Size>()
  for binding in bindings { @add(binding, edit touched) }

  for index in touched {
    equation = @all[index]
    budget.spend(equation.cost(@assumed))
    if equation.formula.value_in(@assumed, Values()) is some(sum) and not sum.units.is_zero() {
      return false
    }
  }

  true
}

// Adds to `touched` the index of each equation that learns something from the binding.
fn Equations.add(edit self, binding: Binding, edit touched: List<Size>) {
  if @assumed.any(other => other.slot == binding.slot) { return }

  var is_needed = false
  for index, equation in @all {
    if not equation.slots.has(binding.slot) { continue }
    touched.push_unique(index)
    is_needed = true
  }

  if is_needed { @assumed.push(binding) }
}

// Working out an equation costs about this many steps for each 64 bits of its numbers.
const steps_per_word = 8

fn Equation.cost(self, assumed: [Binding]) -> Size {
  constants = @formula.terms.sum(term => term.coefficient.size_in_words())
  names = @slots.sum(slot => look_up(slot, assumed, Values())?.as_number().size_in_words() else 1)
  (constants + names) * steps_per_word
}
