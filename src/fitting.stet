// Chooses a match for each check of a group or a run, so that no two overlap or disagree about a
// name, and each formula holds. That's NP-hard in general, so the search runs on a budget.
import ./budget { Budget, OutOfSteps }
import ./equations { Equations }
import ./lookup { Lookup, keep_to_ranges, lookup_for }
import ./options { Options, ending_by, has_enough_places, narrowed }
import ./search { Match, agree, are_apart }

pub spec fn none_overlap(matches: [Match]) -> Bool {
  every j in 0..matches.size {
    every i in 0..j { are_apart(matches[i], matches[j]) }
  }
}

pub spec fn all_agree(matches: [Match]) -> Bool {
  every j in 0..matches.size {
    every i in 0..j { agree(matches[i].bindings, matches[j].bindings) }
  }
}

// Chooses one match from each list, or returns none if they can't be made to fit. Of the choices
// that end earliest, it takes the one that comes first in the first list, and then in the second,
// and so on. So the order of the lists doesn't change how much text is left for later checks.
pub fn choose(
  candidates: [List<Match>],
  edit budget: Budget,
  take equations: Equations = Equations.empty(),
) -> List<Match>? fails OutOfSteps {
  claim if succeeds and result is some(chosen) {
    chosen.size == candidates.size
      and none_overlap(chosen)
      and all_agree(chosen)
      and every i, found in chosen { candidates[i].has(found) }
  }

  var solver = Solver.new(candidates, budget, equations)
  end = solver.earliest_end(candidates)
  chosen = if end is some(limit) {
    some(solver.first_fit(ending_by(candidates, limit)))
  } else {
    none
  }

  budget = solver.budget
  chosen
}

// Chooses one match from each of the first lists, for as many of them as can be made to fit. It
// takes the choice that comes first in the first list, and then in the second, and so on.
pub fn choose_most(
  candidates: [List<Match>],
  edit budget: Budget,
  take equations: Equations = Equations.empty(),
) -> List<Match> fails OutOfSteps {
  claim if succeeds {
    result.size <= candidates.size
      and none_overlap(result)
      and all_agree(result)
      and every i, found in result { candidates[i].has(found) }
  }

  var solver = Solver.new(candidates, budget, equations)
  var count = 0, too_many = candidates.size + 1
  while count + 1 < too_many {
    middle = (count + too_many) / 2
    fits = solver.can_fit(ending_by(candidates[..middle], Size.largest()))
    if fits { count = middle } else { too_many = middle }
  }

  chosen = solver.first_fit(ending_by(candidates[..count], Size.largest()))
  budget = solver.budget
  chosen
}

type Solver {
  budget: Budget,
  equations: Equations,

  // How often each check has been part of a dead end. Those with the most are tried first, or else
  // one pair that can't fit would be tried again for every placement of the unrelated checks.
  conflicts: List<Int>,

  // Where each check's conflicts are counted. Those that equations link share a count, or else a
  // total with one match would be tried after every pair of the items that failed to add up to it.
  teams: List<Size>,
}

fn Solver.new(candidates: [List<Match>], budget: Budget, take equations: Equations) -> Solver {
  var teams = List.filled_by(candidates.size, check => Size(check))
  for equation in equations.all {
    var linked = List<Size>()
    for check, matches in candidates {
      if matches.first()?.bindings.any(binding => equation.slots.has(binding.slot)) == true {
        linked.push(teams[check])
      }
    }

    for edit team in teams {
      if linked.has(team) { team = linked[0] }
    }
  }

  Solver { budget, equations, conflicts: List.filled(candidates.size, 0), teams }
}

fn Solver.earliest_end(edit self, candidates: [List<Match>]) -> Size? fails OutOfSteps {
  var ends = candidates.flat_map(matches => matches.map(found => found.end))
  ends.sort()
  ends.dedup()
  if not @can_fit(ending_by(candidates, try ends.last())) { return none }

  var low = 0, high = ends.size - 1
  while low < high {
    middle = (low + high) / 2
    if @can_fit(ending_by(candidates, ends[middle])) { high = middle } else { low = middle + 1 }
  }

  ends[high]
}

// The checks have to be known to fit.
fn Solver.first_fit(edit self, take all: List<Options>) -> List<Match> fails OutOfSteps {
  claim if succeeds {
    result.size == (old all).size and none_overlap(result) and all_agree(result)
  }

  claim if succeeds {
    every i, found in result { (old all)[i].matches.has(found) }
  }

  var chosen = List<Match>(), open = all
  while not open.is_empty() {
    invariant every i, options in open {
      every found in options.matches {
        (old all)[chosen.size + i].matches.has(found) and every other in chosen {
          are_apart(other, found) and agree(other.bindings, found.bindings)
        }
      }
    }

    index = @first_that_leaves_room(open)
    found = copy open[0].matches[index]
    implied = @equations.assume(found.bindings, edit @budget) else panic("it was known to fit")
    open = narrowed(open, 0, found, implied, edit @budget)
    chosen.push(found)
  }

  chosen
}

// Returns the index of the first check's first match that lets the other checks fit.
fn Solver.first_that_leaves_room(edit self, open: [Options]) -> Size fails OutOfSteps {
  last = open[0].matches.size - 1
  mark = @equations.mark()
  var lookup: Lookup? = none
  for index, found in open[0].matches[..last] {
    if index == 1 { lookup = lookup_for(open, 0, @equations, edit @budget) }
    fits = @left_by(open, 0, found, lookup) is some(rest) and @can_fit(rest)
    @equations.undo(mark)
    if fits { return index }
  }

  last
}

fn Solver.can_fit(edit self, open: [Options]) -> Bool fails OutOfSteps {
  if open.any(options => options.matches.is_empty()) { return false }
  next = open.find_min_by(options => (-@conflicts[@teams[options.check]], options.matches.size))
    else return true

  mark = @equations.mark()
  var lookup: Lookup? = none
  for attempt, found in open[next].matches {
    // The first attempt usually works, so this costlier work waits until it hasn't.
    if attempt == 1 {
      if not has_enough_places(open, edit @budget) { return false }
      lookup = lookup_for(open, next, @equations, edit @budget)
    }

    // allow(may-not-terminate): each level of the recursion has one check fewer.
    fits = @can_fit_with(open, next, found, lookup)
    @equations.undo(mark)
    if fits { return true }
  }

  false
}

// Whether the other checks can fit, once the one at `index` has claimed a match.
fn Solver.can_fit_with(
  edit self,
  open: [Options],
  index: Size,
  found: Match,
  lookup: Lookup?,
) -> Bool fails OutOfSteps {
  rest = @left_by(open, index, found, lookup) else {
    @conflicts[@teams[open[index].check]] += 1
    return false
  }

  if rest.first_where(options => options.matches.is_empty()) is some(starved) {
    @conflicts[@teams[starved.check]] += 1
    @conflicts[@teams[open[index].check]] += 1
    return false
  }

  @can_fit(rest)
}

// Assumes a match's values, and returns what's then open to the other checks, unless those values
// break an equation.
fn Solver.left_by(
  edit self,
  open: [Options],
  index: Size,
  claimed: Match,
  lookup: Lookup?,
) -> List<Options>? fails OutOfSteps {
  from open, lookup

  implied = try @equations.assume(claimed.bindings, edit @budget)
  agreeing = lookup?.agreeing_with(claimed.bindings + implied, open, @equations, edit @budget)
  var rest = narrowed(agreeing else open, index, claimed, implied, edit @budget)
  keep_to_ranges(edit rest, @equations, edit @budget)
  rest
}
