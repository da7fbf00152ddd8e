// Chooses a match for each check of a group or a run, so that no two overlap or disagree about a
// name, and each formula holds. That's NP-hard in general, so the search runs on a budget.
import graph { Network }

import ./budget { Budget, OutOfSteps, steps_to_compare, steps_to_file, steps_to_place }
import ./equations { Equations }
import ./names { Binding, Slot }
import ./number { Number }
import ./search { Match, agree }

pub spec fn are_apart(a: Match, b: Match) -> Bool { max(a.start, b.start) >= min(a.end, b.end) }

pub spec fn none_overlap(matches: [Match]) -> Bool {
  every j in 0..matches.size {
    every i in 0..j { are_apart(matches[i], matches[j]) }
  }
}

pub spec fn all_agree(matches: [Match]) -> Bool {
  every j in 0..matches.size {
    every i in 0..j { agree(matches[i].bindings, matches[j].bindings) }
  }
}

// Chooses one match from each list, or returns none if they can't be made to fit. Of the choices
// that end earliest, it takes the one that comes first in the first list, and then in the second,
// and so on. So the order of the lists doesn't change how much text is left for later checks.
pub fn choose(
  candidates: [List<Match>],
  edit budget: Budget,
  take equations: Equations = Equations.empty(),
) -> List<Match>? fails OutOfSteps {
  claim if succeeds and result is some(chosen) {
    chosen.size == candidates.size
      and none_overlap(chosen)
      and all_agree(chosen)
      and every i, found in chosen { candidates[i].has(found) }
  }

  var solver = Solver.new(candidates, budget, equations)
  end = solver.earliest_end(candidates)
  chosen = if end is some(limit) {
    some(solver.first_fit(ending_by(candidates, limit)))
  } else {
    none
  }

  budget = solver.budget
  chosen
}

// Chooses one match from each of the first lists, for as many of them as can be made to fit. It
// takes the choice that comes first in the first list, and then in the second, and so on.
pub fn choose_most(
  candidates: [List<Match>],
  edit budget: Budget,
  take equations: Equations = Equations.empty(),
) -> List<Match> fails OutOfSteps {
  claim if succeeds {
    result.size <= candidates.size
      and none_overlap(result)
      and all_agree(result)
      and every i, found in result { candidates[i].has(found) }
  }

  var solver = Solver.new(candidates, budget, equations)
  var count = 0, too_many = candidates.size + 1
  while count + 1 < too_many {
    middle = (count + too_many) / 2
    fits = solver.can_fit(ending_by(candidates[..middle], Size.largest()))
    if fits { count = middle } else { too_many = middle }
  }

  chosen = solver.first_fit(ending_by(candidates[..count], Size.largest()))
  budget = solver.budget
  chosen
}

// The matches that are still open to one check. A lookup may have sorted them by a slot's value.
type Options { check: Size, matches: List<read Match>, sorted_by: Slot? = none }

type Solver {
  budget: Budget,
  equations: Equations,

  // How often each check has been part of a dead end. Those with the most are tried first, or else
  // one pair that can't fit would be tried again for every placement of the unrelated checks.
  conflicts: List<Int>,

  // Where each check's conflicts are counted. Those that equations link share a count, or else a
  // total with one match would be tried after every pair of the items that failed to add up to it.
  teams: List<Size>,
}

fn Solver.new(candidates: [List<Match>], budget: Budget, take equations: Equations) -> Solver {
  var teams = List.filled_by(candidates.size, check => Size(check))
  for equation in equations.all {
    var linked = List<Size>()
    for check, matches in candidates {
      if matches.first()?.bindings.any(binding => equation.slots.has(binding.slot)) == true {
        linked.push(teams[check])
      }
    }

    for edit team in teams {
      if linked.has(team) { team = linked[0] }
    }
  }

  Solver { budget, equations, conflicts: List.filled(candidates.size, 0), teams }
}

fn ending_by(candidates: [List<Match>], limit: Size) -> List<Options> {
  claim result.size == candidates.size
  claim every i, options in result {
    every found in options.matches { candidates[i].has(found) }
  }

  var all = List<Options>()
  for check, matches in candidates {
    var options = Options { check, matches: [] }
    for found in matches {
      if found.end <= limit { options.matches.push(found) }
    }

    all.push(options)
  }

  if all.all(options => not options.matches.is_empty()) { drop_unshared_values(edit all) }
  all
}

// Drops each match that gives a name a value that some other check with that name never gives it.
// That's the usual reason for a group to fail, and the search would compare every pair to see it.
fn drop_unshared_values(edit open: [Options]) {
  claim open.size == (old open).size
  claim every i, options in open {
    every found in options.matches { (old open)[i].matches.has(found) }
  }

  var checks_with_slot = Map<Slot, Int>(), checks_with_value = Map<Binding, Int>()
  for options in open {
    for binding in options.matches[0].bindings { checks_with_slot.increment(binding.slot) }

    var seen = Set<Binding>()
    for found in options.matches { seen.extend(found.bindings) }
    for binding in seen { checks_with_value.increment(binding) }
  }

  for edit options in open {
    options.matches.retain(
      found => found.bindings.all(
        binding => checks_with_value[binding] == checks_with_slot[binding.slot]
      )
    )
  }
}

fn Solver.earliest_end(edit self, candidates: [List<Match>]) -> Size? fails OutOfSteps {
  var ends = candidates.flat_map(matches => matches.map(found => found.end))
  ends.sort()
  ends.dedup()
  if not @can_fit(ending_by(candidates, try ends.last())) { return none }

  var low = 0, high = ends.size - 1
  while low < high {
    middle = (low + high) / 2
    if @can_fit(ending_by(candidates, ends[middle])) { high = middle } else { low = middle + 1 }
  }

  ends[high]
}

// The checks have to be known to fit.
fn Solver.first_fit(edit self, take all: List<Options>) -> List<Match> fails OutOfSteps {
  claim if succeeds {
    result.size == (old all).size and none_overlap(result) and all_agree(result)
  }

  claim if succeeds {
    every i, found in result { (old all)[i].matches.has(found) }
  }

  var chosen = List<Match>(), open = all
  while not open.is_empty() {
    invariant every i, options in open {
      every found in options.matches {
        (old all)[chosen.size + i].matches.has(found) and every other in chosen {
          are_apart(other, found) and agree(other.bindings, found.bindings)
        }
      }
    }

    index = @first_that_leaves_room(open)
    found = copy open[0].matches[index]
    implied = @equations.assume(found.bindings, edit @budget) else panic("it was known to fit")
    open = @narrowed(open, 0, found, implied)
    chosen.push(found)
  }

  chosen
}

// Returns the index of the first check's first match that lets the other checks fit.
fn Solver.first_that_leaves_room(edit self, open: [Options]) -> Size fails OutOfSteps {
  last = open[0].matches.size - 1
  mark = @equations.mark()
  var lookup: Lookup? = none
  for index, found in open[0].matches[..last] {
    if index == 1 { lookup = @lookup_for(open, 0) }
    fits = @left_by(open, 0, found, lookup) is some(rest) and @can_fit(rest)
    @equations.undo(mark)
    if fits { return index }
  }

  last
}

fn Solver.can_fit(edit self, open: [Options]) -> Bool fails OutOfSteps {
  if open.any(options => options.matches.is_empty()) { return false }
  next = open.find_min_by(options => (-@conflicts[@teams[options.check]], options.matches.size))
    else return true

  mark = @equations.mark()
  var lookup: Lookup? = none
  for attempt, found in open[next].matches {
    // The first attempt usually works, so this costlier work waits until it hasn't.
    if attempt == 1 {
      if not @has_enough_places(open) { return false }
      lookup = @lookup_for(open, next)
    }

    // allow(may-not-terminate): each level of the recursion has one check fewer.
    fits = @can_fit_with(open, next, found, lookup)
    @equations.undo(mark)
    if fits { return true }
  }

  false
}

// Whether the other checks can fit, once the one at `index` has claimed a match.
fn Solver.can_fit_with(
  edit self,
  open: [Options],
  index: Size,
  found: Match,
  lookup: Lookup?,
) -> Bool fails OutOfSteps {
  rest = @left_by(open, index, found, lookup) else {
    @conflicts[@teams[open[index].check]] += 1
    return false
  }

  if rest.first_where(options => options.matches.is_empty()) is some(starved) {
    @conflicts[@teams[starved.check]] += 1
    @conflicts[@teams[open[index].check]] += 1
    return false
  }

  @can_fit(rest)
}

// Assumes a match's values, and returns what's then open to the other checks, unless those values
// break an equation.
fn Solver.left_by(
  edit self,
  open: [Options],
  index: Size,
  claimed: Match,
  lookup: Lookup?,
) -> List<Options>? fails OutOfSteps {
  from open, lookup

  implied = try @equations.assume(claimed.bindings, edit @budget)
  agreeing = lookup?.agreeing_with(claimed.bindings + implied, open, @equations, edit @budget)
  var rest = @narrowed(agreeing else open, index, claimed, implied)
  for edit options in rest {
    if options.sorted_by is none { continue }
    options.matches = in_range(options.matches, options.sorted_by, @equations, edit @budget)
  }

  rest
}

// Returns what's open to the other checks, once the one at `index` has claimed a match.
fn Solver.narrowed(
  edit self,
  take open: List<Options>,
  index: Size,
  claimed: Match,
  implied: [Binding],
) -> List<Options> fails OutOfSteps {
  from open

  claim if succeeds { result.size == (old open).size - 1 }
  claim if succeeds {
    every i, options in result {
      every found in options.matches {
        are_apart(claimed, found)
          and agree(claimed.bindings, found.bindings)
          and (old open)[if i < index { i } else { i + 1 }].matches.has(found)
      }
    }
  }

  _ = open.remove(index)
  for edit options in open {
    @budget.spend(options.matches.size)
    options.matches.retain(found => are_compatible(found, claimed))
    if not implied.is_empty() {
      options.matches.retain(found => have_same_values(found.bindings, implied))
    }
  }

  open
}

// Each check's matches, filed under the values that they give to one other check's names, and to
// the slots that follow from those. Without this, each of that check's matches would be compared
// with all of them.
type Lookup { files: List<File> }

type File {
  check: Size,
  slots: List<Slot>,
  matches: Map<List<Binding>, List<read Match>>,

  // A slot that a rounded formula may keep to a range. Each list is sorted by its value.
  sorted_by: Slot?,
}

// A lookup only pays if the check has more matches to look up than filing one costs in steps.
const max_matches_without_lookup = 32

fn Solver.lookup_for(edit self, open: [Options], index: Size) -> Lookup? fails OutOfSteps {
  from open

  own_slots = open[index].slots()
  if own_slots.is_empty() or open[index].matches.size <= max_matches_without_lookup { return none }

  settled = @equations.with_implied(own_slots)
  var files = List<File>()
  for options in open {
    @budget.spend(options.matches.size * steps_to_file)
    slots = options.slots().filter(slot => settled.has(slot))
    sorted_by =
      options.slots().first_where(slot => not settled.has(slot) and @equations.may_limit(slot))
    var file = File { check: options.check, slots, matches: Map(), sorted_by }
    if options.check != open[index].check {
      for found in options.matches {
        file.matches.get_or_insert(key_of(found.bindings, slots), []).push(found)
      }
    }

    if sorted_by is some(slot) and sorted_by != options.sorted_by {
      for _, edit matches in file.matches { sort_by_value(edit matches, slot, edit @budget) }
    }

    files.push(file)
  }

  Lookup { files }
}

fn sort_by_value(edit matches: [read Match], slot: Slot, edit budget: Budget) fails OutOfSteps {
  matches.sort_with((a, b) => {
    first = number_in(a, slot)
    second = number_in(b, slot)
    budget.spend(steps_to_compare(first.size_in_words() + second.size_in_words()))
    first.sub(second).units.negative
  })
}

fn number_in(found: Match, slot: Slot) -> read Number {
  binding = found.bindings.first_where(each => each.slot == slot)
    else panic("all of a check's matches bind the same names")
  binding.value.as_number()
}

fn Lookup.agreeing_with(
  self,
  values: [Binding],
  open: [Options],
  equations: Equations,
  edit budget: Budget,
) -> List<Options> fails OutOfSteps {
  from self, open

  var agreeing = List<Options>()
  for index, file in @files {
    // The key is short if a name is multiplied by zero or by itself, since no value follows for it.
    key = key_of(values, file.slots)
    if key.size < file.slots.size {
      agreeing.push(open[index])
    } else {
      filed = file.matches.get(key) else []
      matches = in_range(filed, file.sorted_by, equations, edit budget)
      agreeing.push(Options { check: file.check, matches, sorted_by: file.sorted_by })
    }
  }

  agreeing
}

// Leaves out the matches that are too low or too high for a rounded formula, if they're sorted.
fn in_range(
  matches: [read Match],
  sorted_by: Slot?,
  equations: Equations,
  edit budget: Budget,
) -> [read Match] fails OutOfSteps {
  from matches

  slot = sorted_by else return matches
  range = equations.range_of(slot, edit budget) else return matches
  start = matches.partition_point(found => range.side_of(number_in(found, slot), edit budget) < 0)
  end = matches.partition_point(found => range.side_of(number_in(found, slot), edit budget) <= 0)
  matches[start..end]
}

// All of a check's matches bind the same names.
fn Options.slots(self) -> List<Slot> { @matches[0].bindings.map(binding => binding.slot) }

fn key_of(bindings: [Binding], slots: [Slot]) -> List<Binding> {
  bindings.filter(binding => slots.has(binding.slot)).sorted_by(binding => binding.slot)
}

fn are_compatible(a: Match, b: Match) -> Bool {
  (a.end <= b.start or b.end <= a.start) and have_same_values(a.bindings, b.bindings)
}

fn have_same_values(a: [Binding], b: [Binding]) -> Bool {
  a.all(mine => b.all(theirs => mine.slot != theirs.slot or mine.value == theirs.value))
}

// Sorts the matches into places, such that all of a place's matches share a byte, and asks whether
// each check can have a place to itself. If not, they can't fit. Without this, finding that twenty
// similar checks have only nineteen matches would take 19! attempts.
fn Solver.has_enough_places(edit self, open: [Options]) -> Bool fails OutOfSteps {
  var spans = List<(Size, Size, Size)>()
  for index, options in open {
    @budget.spend(options.matches.size * steps_to_place)
    for found in options.matches { spans.push((found.end, found.start, index)) }
  }

  spans.sort()

  // The graph's nodes are the checks and then the places.
  var edges = List<(Int, Int)>(), nodes = open.size, place_end = 0
  for (end, start, index) in spans {
    if start >= place_end {
      place_end = end
      nodes += 1
    }

    edges.push((index, nodes - 1))
  }

  network = Network.undirected(nodes, edges) else panic("the budget keeps the graph small")
  network.maximum_matching()[..open.size].all(edge => edge is not none)
}
