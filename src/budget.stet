// Limits the work of placing a group or a run. A step is one comparison of two matches, and the
// costs here keep every other kind of work to about that long for each step. Changing one changes
// which scripts give up.

pub data Budget { steps_left: Int }
pub data OutOfSteps {}

pub fn Budget.spend(edit self, steps: Size) fails OutOfSteps {
  if steps > @steps_left { fail OutOfSteps {} }
  @steps_left -= steps
}

// Keeping a match as a candidate. The budget therefore limits memory as well as time.
pub const steps_to_keep = 50

// Filing a match under its values, for a lookup.
pub const steps_to_file = 32

// Sorting a match into a place, to see whether there are enough of those.
pub const steps_to_place = 16

// Looking up whether one of an equation's slots has a value.
pub const steps_to_look_up = 4

// Arithmetic costs more on larger numbers, whose size is counted in 64-bit words.
const steps_per_word = 12
const products_per_step = 16

pub fn steps_to_solve(words: Size) -> Size {
  words * steps_per_word + words * words / products_per_step
}

// Comparing numbers takes about a quarter as long as solving for one.
pub fn steps_to_compare(words: Size) -> Size {
  words * steps_per_word / 4 + words * words / products_per_step
}
