import random { Rng }

import ./helpers/comparing { Section, compare, compare_sections }
import ./helpers/drawing { count_passes, draw_rows, draw_rules, pick }
import ./model/model { Kind, Part, Rule, sort_of }

// There are few numbers, so that a formula often comes to one of them, in several ways.
const numbers: List<Text> = ["0", "1", "1", "2", "2", "3", "4", "6", "-1", "-2", "0.5", "$1.50"]

// These often come to a half, or to a little more or less than one.
const fractions: List<Text> = ["0.5", "-.5", "0.25", "-0.25", "0.3", "-0.3", "1.45", "0.49", "1.5"]

fn draw_text(edit rng: Rng, rounds: Bool) -> Text {
  count = 2 + rng.below(3)
  draw_rows(edit rng, count, if rounds { numbers + fractions } else { numbers })
}

fn draw_formula(edit rng: Rng, captured: [Text], rounds: Bool) -> Part {
  var words: List<Text> = [pick(edit rng, captured)]
  for _ in 0..1 + rng.below(2) {
    words.push(pick(edit rng, ["+", "-", "*"]))
    has_amount = words.any(word => sort_of(word) == :amount)
    constants: List<Text> = ["0", "1", "2", "0x2", if has_amount { "0.50" } else { "3" }]
    words.push(if rng.below(3) == 0 { pick(edit rng, constants) } else { pick(edit rng, captured) })
  }

  if rounds and rng.below(4) > 0 {
    if sort_of(words[0]) == :amount and rng.below(3) == 0 { words.truncate(1) }
    if words.any(word => sort_of(word) == :amount) {
      words.extend(["round", pick<Text>(edit rng, ["0", "0", "1", "9"])])
    }
  }

  :formula(words)
}

fn draw_parts(edit rng: Rng, edit captured: List<Text>, rounds: Bool) -> List<Part> {
  var parts = List<Part>()
  for index in 0..pick(edit rng, [1, 1, 1, 2, 2, 3]) {
    if index > 0 {
      parts.extend(pick<List<Part>>(edit rng, [[:space], [:space, :gap]]))
    }

    if rng.below(captured.size + 1) == 0 {
      captured.push(pick(edit rng, ["a", "b", "n", "m", "h"]))
      parts.push(:capture(captured[captured.size - 1]))
    } else if rng.below(5) == 0 {
      parts.push(:reuse(pick(edit rng, captured), rng.below(2)))
    } else {
      parts.push(draw_formula(edit rng, captured, rounds))
    }
  }

  parts
}

// Most of the checks are of one kind, so that they make a run or a group.
fn draw_script(edit rng: Rng, first_line: Int, inherited: [Text], rounds: Bool) -> List<Rule> {
  usual = pick<Kind>(edit rng, [:next, :unordered])
  count = 2 + rng.below(3)
  draw_rules(
    edit rng,
    count,
    [usual, usual, usual, usual, usual, :check, :forbid],
    (edit source, edit captured) => draw_parts(edit source, edit captured, rounds),
    first_line,
    inherited,
  )
}

// Returns whether the text passed.
fn compare_one(edit rng: Rng, rounds: Bool) -> Bool {
  rules = draw_script(edit rng, 1, [], rounds)
  compare(rules, draw_text(edit rng, rounds))
}

test "formulas in runs, groups and bans have the model's verdicts" (seed: u64) {
  var rng = random.new(seed)
  for _ in 0..10 { _ = compare_one(edit rng, rounds: false) }
}

test "so do formulas that are rounded" (seed: u64) {
  var rng = random.new(seed)
  for _ in 0..10 { _ = compare_one(edit rng, rounds: true) }
}

test "the texts for formulas often pass, and often fail" {
  rounds = each(false, true)
  expect 40 < count_passes(300, (edit rng) => compare_one(edit rng, rounds)) < 260
}

test "so do formulas in a section, with names from the top and from its label" (seed: u64) {
  rounds = each(false, true)
  var rng = random.new(seed)
  for _ in 0..5 {
    top: List<Rule> = [Rule { line: 2, kind: :check, parts: [:capture("a")] }]
    label = Rule { line: 3, kind: :label, parts: [:text("="), :capture("n")] }
    rules = [label] + draw_script(edit rng, 4, ["a", "n"], rounds)
    above = "{pick(edit rng, numbers)}\n"
    text = "{above}={rng.below(3)} {draw_text(edit rng, rounds)}"
    compare_sections("=", top, [Section { rules, extent: (above.size, text.size) }], text)
  }
}

// A check's matches are only filed by value if another has more than 32.
test "so do formulas in a group whose checks have many matches" {
  var rng = random.new(each(1, 2, 3, 4)), text = ""
  for _ in 0..34 { text.add("x {rng.below(12) - 2} y {rng.below(12) - 2} ") }
  text = "z {rng.below(40)} {text}z {rng.below(4)}"

  words = each("a + n", "a * n", "a * a - n", "a * n + n", "n * n", "a * 0.5 * n").split(' ')
  formula: Part = :formula(words.map(word => Text(word)))
  rules: List<Rule> = [
    Rule { line: 1, kind: :unordered, parts: [:text("x"), :space, :capture("a")] },
    Rule { line: 2, kind: :unordered, parts: [:text("y"), :space, :capture("n")] },
    Rule { line: 3, kind: :unordered, parts: [:text("z"), :space, formula] },
  ]

  _ = compare(rules, text)
}

// In quarters, several values round alike, and some come to just a half.
fn draw_quarters(edit rng: Rng) -> Text { (F64(rng.below(41) - 20) / 4.0).to_fixed(2) }

test "so do rounded formulas in a group whose checks have many matches" {
  var rng = random.new(each(1, 2, 3)), text = ""
  for _ in 0..34 {
    text.add("x {draw_quarters(edit rng)} y {draw_quarters(edit rng)} ")
  }

  text = "z {rng.below(21) - 10} {text}z {rng.below(2)}"

  sum = each("a + b", "a - b * 0.5", "a * b", "a * a - b", "b * b", "a * 0 - b")
  formula: Part = :formula("{sum} round 0".split(' ').map(word => Text(word)))
  rules: List<Rule> = [
    Rule { line: 1, kind: :unordered, parts: [:text("x"), :space, :capture("a")] },
    Rule { line: 2, kind: :unordered, parts: [:text("y"), :space, :capture("b")] },
    Rule { line: 3, kind: :unordered, parts: [:text("z"), :space, formula] },
  ]

  _ = compare(rules, text)
}
