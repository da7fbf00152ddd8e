// The matches that are still open to each check, and the ways to rule some out without a search.
import graph { Network }

import ./budget { Budget, OutOfSteps, steps_to_place }
import ./names { Binding, Slot }
import ./search { Match, agree, are_apart }

// One check's matches. They're in the text's order, unless a lookup has sorted them by the number
// in a slot. Narrowing them keeps their order.
pub data Options { check: Size, matches: List<read Match>, sorted_by: Slot? = none }

// All of a check's matches bind the same names.
pub fn Options.slots(self) -> List<Slot> { @matches[0].bindings.map(binding => binding.slot) }

pub fn ending_by(candidates: [List<Match>], limit: Size) -> List<Options> {
  claim result.size == candidates.size
  claim every i, options in result {
    every found in options.matches { candidates[i].has(found) }
  }

  var all = List<Options>()
  for check, matches in candidates {
    var options = Options { check, matches: [] }
    for found in matches {
      if found.end <= limit { options.matches.push(found) }
    }

    all.push(options)
  }

  if all.all(options => not options.matches.is_empty()) { drop_unshared_values(edit all) }
  all
}

// Drops each match that gives a name a value that some other check with that name never gives it.
// That's the usual reason for a group to fail, and the search would compare every pair to see it.
fn drop_unshared_values(edit open: [Options]) {
  claim open.size == (old open).size
  claim every i, options in open {
    every found in options.matches { (old open)[i].matches.has(found) }
  }

  var checks_with_slot = Map<Slot, Int>(), checks_with_value = Map<Binding, Int>()
  for options in open {
    for binding in options.matches[0].bindings { checks_with_slot.increment(binding.slot) }

    var seen = Set<Binding>()
    for found in options.matches { seen.extend(found.bindings) }
    for binding in seen { checks_with_value.increment(binding) }
  }

  for edit options in open {
    options.matches.retain(
      found => found.bindings.all(
        binding => checks_with_value[binding] == checks_with_slot[binding.slot]
      )
    )
  }
}

// Returns what's open to the other checks, once the one at `index` has claimed a match.
pub fn narrowed(
  take open: List<Options>,
  index: Size,
  claimed: Match,
  implied: [Binding],
  edit budget: Budget,
) -> List<Options> fails OutOfSteps {
  from open

  claim if succeeds { result.size == (old open).size - 1 }
  claim if succeeds {
    every i, options in result {
      every found in options.matches {
        are_apart(claimed, found)
          and agree(claimed.bindings, found.bindings)
          and (old open)[if i < index { i } else { i + 1 }].matches.has(found)
      }
    }
  }

  _ = open.remove(index)
  for edit options in open {
    budget.spend(options.matches.size)
    options.matches.retain(found => are_compatible(found, claimed))
    if not implied.is_empty() {
      options.matches.retain(found => have_same_values(found.bindings, implied))
    }
  }

  open
}

fn are_compatible(a: Match, b: Match) -> Bool {
  (a.end <= b.start or b.end <= a.start) and have_same_values(a.bindings, b.bindings)
}

fn have_same_values(a: [Binding], b: [Binding]) -> Bool {
  a.all(mine => b.all(theirs => mine.slot != theirs.slot or mine.value == theirs.value))
}

// Sorts the matches into places, such that all of a place's matches share a byte, and asks whether
// each check can have a place to itself. If not, they can't fit. Without this, finding that twenty
// similar checks have only nineteen matches would take 19! attempts.
pub fn has_enough_places(open: [Options], edit budget: Budget) -> Bool fails OutOfSteps {
  var spans = List<(Size, Size, Size)>()
  for index, options in open {
    budget.spend(options.matches.size * steps_to_place)
    for found in options.matches { spans.push((found.end, found.start, index)) }
  }

  spans.sort()

  // The graph's nodes are the checks and then the places.
  var edges = List<(Int, Int)>(), nodes = open.size, place_end = 0
  for (end, start, index) in spans {
    if start >= place_end {
      place_end = end
      nodes += 1
    }

    edges.push((index, nodes - 1))
  }

  network = Network.undirected(nodes, edges) else panic("the budget keeps the graph small")
  network.maximum_matching()[..open.size].all(edge => edge is not none)
}
