// Draws scripts and texts at random.
import random { Rng }

import ../model/model { Kind, Part, Rule }

pub fn pick<T: Copy>(edit rng: Rng, choices: [T]) -> T { choices[rng.below(choices.size)] }

// Draws `count` checks for the lines from `first_line` on, which are below a label unless that's 1.
// `draw_parts` is given the names that it may reuse, and adds those that it captures.
pub fn draw_rules(
  edit rng: Rng,
  count: Int,
  kinds: [Kind],
  draw_parts: fn(edit Rng, edit List<Text>) -> List<Part>,
  first_line: Int = 1,
  take captured: List<Text> = [],
) -> List<Rule> {
  var rules = List<Rule>()
  for line in first_line..first_line + count {
    var kind = pick(edit rng, kinds)
    has_match_above = first_line > 1 or rules.any(rule => rule.kind != :forbid)
    if kind == :next and not has_match_above { kind = :check }

    known = captured.size
    rules.push(Rule { line, kind, parts: draw_parts(edit rng, edit captured) })

    // A ban's names end with its line.
    if kind == :forbid { captured.truncate(known) }
  }

  rules
}

// Draws `count` lines, each with up to four of the numbers.
pub fn draw_rows(edit rng: Rng, count: Int, numbers: [Text], min_width: Int = 1) -> Text {
  var text = ""
  for _ in 0..count {
    for _ in 0..min_width + rng.below(5 - min_width) { text.add("{pick(edit rng, numbers)} ") }
    text.add("\n")
  }

  text
}

// Counts the trials that return true, from a fixed seed. If nearly all of a generator's texts
// passed, or nearly none, comparing them would show little.
pub fn count_passes<E>(trials: Int, trial: fn(edit Rng) -> Bool fails E) -> Int {
  var rng = random.new(1), passes = 0
  for _ in 0..trials { passes += Int(trial(edit rng)) }
  passes
}
