import random { Rng }

import ../tests/helpers/drawing { count_passes }
import ./names { Binding, Slot }

fn at(start: Size, end: Size) -> Match { Match { start, end, bindings: [] } }

fn naming(start: Size, word: Str) -> Match {
  Match { start, end: start + 1, bindings: [Binding { slot: 0, value: :word(word) }] }
}

fn chosen_starts(candidates: [List<Match>], steps: Int = 1_000_000) -> List<Size>? {
  var budget = Budget { steps_left: steps }
  (try choose(candidates, edit budget)).map(found => found.start)
}

test "a check gives up its first match if another check needs it" {
  expect chosen_starts([[at(0, 3), at(9, 12)], [at(2, 5)]]) == [9, 2]
  expect chosen_starts([[at(0, 3)], [at(2, 5)]]) is none
  expect chosen_starts([[at(0, 3)], []]) is none
}

test "the choice that ends earliest wins, and then the first lists get the first pick" {
  expect chosen_starts([[at(0, 1), at(2, 3)], [at(0, 1), at(8, 9)]]) == [2, 0]
  expect chosen_starts([[at(0, 1), at(2, 3)], [at(0, 1), at(2, 3)]]) == [0, 2]
}

test "matches have to agree about a name" {
  expect chosen_starts([[naming(0, "a"), naming(1, "b")], [naming(2, "b")]]) == [1, 2]
  expect chosen_starts([[naming(0, "a")], [naming(2, "b")]]) is none
}

test "too few matches for many similar checks are noticed quickly" {
  matches = List.filled_by(29, index => at(index, index + 1))
  expect chosen_starts(List.filled(30, matches)) is none
  expect chosen_starts(List.filled(29, matches)) == List.filled_by(29, index => Size(index))
}

test "a pair that can't agree isn't tried for every placement of the other checks" {
  var candidates =
    List.filled_by(40, index => List.filled_by(2, n => at(2 * index + n, 2 * index + n + 1)))
  candidates.push(List.filled_by(5, index => naming(100 + index, "a")))
  others = List.filled_by(5, index => naming(200 + index, "b"))
  expect chosen_starts(candidates + [others]) is none

  // These share their values, but each value only at the one place that both need.
  rivals = List.filled_by(5, index => naming(200 + index, "v{index}"))
  expect chosen_starts(candidates[..40] + [rivals, rivals]) is none
}

test "running out of steps isn't mistaken for an answer" {
  expect chosen_starts([[at(0, 1)], [at(1, 2)]], 0) fails OutOfSteps {}
}

// Every match of a check binds the same names, as those of a real pattern do.
fn draw_matches(edit rng: Rng) -> List<Match> {
  var slots = List<Slot>(), matches = List<Match>()
  for slot in 0..3 {
    if rng.below(4) == 0 { slots.push(slot) }
  }

  for _ in 0..1 + rng.below(6) {
    var bindings = List<Binding>()
    for slot in slots {
      bindings.push(Binding { slot, value: :word("v{rng.below(2)}") })
    }

    start = rng.below(20)
    matches.push(Match { start, end: start + 1 + rng.below(3), bindings })
  }

  matches.sorted_by(found => found.start)
}

fn clash(a: Match, b: Match) -> Bool {
  max(a.start, b.start) < min(a.end, b.end)
    or a.bindings.any(one => b.bindings.any(other => one.slot == other.slot and one != other))
}

// Lists every choice that fits, and returns the first of those that end earliest.
fn best_by_brute_force(candidates: [List<Match>]) -> List<Match>? {
  var choices: List<List<Match>> = [[]]
  for matches in candidates {
    choices = choices.flat_map(chosen => {
      matches
        .filter(found => not chosen.any(other => clash(found, other)))
        .map(found => chosen + [found])
    })
  }

  choices.sorted_by(chosen => chosen.map(found => found.end).max() else 0).first()
}

// Returns whether the checks could be placed.
fn compare_with_brute_force(edit rng: Rng) -> Bool {
  var candidates = List<List<Match>>(), budget = Budget { steps_left: 100_000_000 }
  for _ in 0..3 + rng.below(6) { candidates.push(draw_matches(edit rng)) }
  chosen = choose(candidates, edit budget)
  expect chosen == best_by_brute_force(candidates)
  chosen is not none
}

test "the choice is the best of all that fit, and there's one whenever any fits" (seed: u64) {
  var rng = random.new(seed)
  for _ in 0..10 { _ = compare_with_brute_force(edit rng) }
}

test "the drawn groups often fit, and often don't" {
  expect 40 < count_passes(200, compare_with_brute_force) < 160
}

fn with_values(start: Size, slots: [Slot], values: [Int]) -> Match {
  bindings = slots.map(slot => Binding { slot, value: :word("v{values[slot]}") })
  Match { start, end: start + 1, bindings }
}

// Every check has a match for each value of name 0. Those don't fit, because they disagree about
// name 1 or because two checks need the same text, until the last one.
test "the steps grow with the matches and not with their square, if a name tells them apart" {
  var rng = random.new(each(1, 2, 3)), candidates = List<List<Match>>()
  (count, checks, is_by_overlap) = (1_000, each(2..=4), each(true, false))
  for check in 0..checks {
    var slots: List<Slot> = if is_by_overlap { [0] } else { [0, 1] }
    rng.shuffle(edit slots)
    lane = if is_by_overlap { min(check, checks - 2) } else { check }
    candidates.push(
      List.filled_by(count, n => with_values(n * checks + lane, slots, [n, (n + check) % 8]))
        + [with_values(count * checks + check, slots, [count, 0])]
    )
  }

  rng.shuffle(edit candidates)
  expect chosen_starts(candidates, 1_000 * count * checks)?.min() == count * checks
}

test "the choice is also the best when each check has many matches" (seed: u64) {
  var rng = random.new(seed), candidates = List<List<Match>>()
  var budget = Budget { steps_left: 100_000_000 }
  for _ in 0..2 + rng.below(2) {
    var slots: List<Slot> = [0, 1, 2], matches = List<Match>()
    rng.shuffle(edit slots)
    slots.truncate(1 + rng.below(3))
    for _ in 0..40 {
      values = [rng.below(12), rng.below(12), rng.below(12)]
      matches.push(with_values(rng.below(4), slots, values))
    }

    candidates.push(matches.sorted_by(found => found.start))
  }

  expect choose(candidates, edit budget) == best_by_brute_force(candidates)
}
