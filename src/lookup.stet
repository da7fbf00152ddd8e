// Finds the matches that can agree with one that's been claimed, without comparing it with them
// all. Where a slot has to have one value, they're looked up by that value. Where a rounded formula
// only keeps it to a range, they're sorted by it, and the range is found by bisection.
import ./budget { Budget, OutOfSteps, steps_to_compare, steps_to_file }
import ./equations { Equations }
import ./names { Binding, Slot }
import ./number { Number }
import ./options { Options }
import ./search { Match }

// It's made for one check, and has a file for each of those that are open.
pub type Lookup { files: List<File> }

// One check's matches, by the values that they give to `slots`. Those are the slots that the
// lookup's own check settles, either directly or through an equation.
type File {
  slots: List<Slot>,
  by_key: Map<List<Binding>, Options>,
  empty: Options,  // What any other key finds.
}

// A lookup only pays if the check has more matches to look up than filing one costs in steps.
const max_matches_without_lookup = 32

// Returns a lookup for the matches of the check at `index`, if it would pay.
pub fn lookup_for(
  open: [Options],
  index: Size,
  equations: Equations,
  edit budget: Budget,
) -> Lookup? fails OutOfSteps {
  from open

  own_slots = open[index].slots()
  if own_slots.is_empty() or open[index].matches.size <= max_matches_without_lookup { return none }

  settled = equations.with_implied(own_slots)
  var files = List<File>()
  for options in open {
    budget.spend(options.matches.size * steps_to_file)
    slots = options.slots().filter(slot => settled.has(slot))
    ranged =
      options.slots().first_where(slot => not settled.has(slot) and equations.may_limit(slot))
    empty = Options { check: options.check, matches: [], sorted_by: ranged }

    var by_key = Map<List<Binding>, Options>()
    if options.check != open[index].check {
      for found in options.matches {
        by_key.get_or_insert(key_of(found.bindings, slots), empty).matches.push(found)
      }
    }

    // Filing keeps the matches' order, so an earlier lookup may have sorted them already.
    if ranged is some(slot) and ranged != options.sorted_by {
      for _, edit filed in by_key { sort_by_value(edit filed.matches, slot, edit budget) }
    }

    files.push(File { slots, by_key, empty })
  }

  Lookup { files }
}

// Returns each check's matches that have these values. It only copies those that are also in range,
// since there may be nearly as many under one key as in the whole file.
pub fn Lookup.agreeing_with(
  self,
  values: [Binding],
  open: [Options],
  equations: Equations,
  edit budget: Budget,
) -> List<Options> fails OutOfSteps {
  from self, open

  var agreeing = List<Options>()
  for index, file in @files {
    // The key is short if a name is multiplied by zero or by itself, since no value follows for it.
    key = key_of(values, file.slots)
    if key.size < file.slots.size {
      agreeing.push(open[index])
    } else {
      filed = file.by_key.get(key) else file.empty
      agreeing.push(Options { ..file.empty, matches: in_range(filed, equations, edit budget) })
    }
  }

  agreeing
}

fn key_of(bindings: [Binding], slots: [Slot]) -> List<Binding> {
  bindings.filter(binding => slots.has(binding.slot)).sorted_by(binding => binding.slot)
}

// A range often isn't known until more checks have claimed matches, as for the b of `a+b round 0`
// when only a has a value. So what a lookup has sorted is cut down again after each later claim,
// whether or not that has a lookup of its own.
pub fn keep_to_ranges(edit open: [Options], equations: Equations, edit budget: Budget)
    fails OutOfSteps {
  for edit options in open {
    if options.sorted_by is none { continue }
    options.matches = in_range(options, equations, edit budget)
  }
}

// Leaves out the matches that are too low or too high for a rounded formula, if they're sorted.
fn in_range(options: Options, equations: Equations, edit budget: Budget) -> [read Match]
    fails OutOfSteps {
  from options

  matches = options.matches[..]
  slot = options.sorted_by else return matches
  range = equations.range_of(slot, edit budget) else return matches
  start = matches.partition_point(found => range.side_of(number_in(found, slot), edit budget) < 0)
  end = matches.partition_point(found => range.side_of(number_in(found, slot), edit budget) <= 0)
  matches[start..end]
}

fn sort_by_value(edit matches: [read Match], slot: Slot, edit budget: Budget) fails OutOfSteps {
  matches.sort_with((a, b) => {
    first = number_in(a, slot)
    second = number_in(b, slot)
    budget.spend(steps_to_compare(first.size_in_words() + second.size_in_words()))
    first.sub(second).units.negative
  })
}

fn number_in(found: Match, slot: Slot) -> read Number {
  binding = found.bindings.first_where(each => each.slot == slot)
    else panic("all of a check's matches bind the same names")
  binding.value.as_number()
}
