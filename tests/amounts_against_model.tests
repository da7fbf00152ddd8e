import random { Rng }
import textcheck { Script }

import ./helpers/comparing { compare, source_of }
import ./helpers/drawing { count_passes, pick }
import ./model/model { Kind, Part, Rule, run_together }

const digits: List<Text> = ["1", "1", "0", "10", "200", "000"]
const marks: List<Text> = [",", ",", ".", ".", "$", "$", "€", "£", "¥", "-", "-", "−", "x", "é"]

fn draw_text(edit rng: Rng) -> Text {
  var text = ""
  for _ in 0..2 + rng.below(5) {
    for _ in 0..rng.below(4) { text.add(pick(edit rng, marks)) }
    for index in 0..1 + rng.below(3) {
      if index > 0 { text.add(pick(edit rng, [",", "."])) }
      text.add(pick(edit rng, digits))
    }

    text.add(pick(edit rng, ["", " ", " ", "\n", ".", ","]))
  }

  text
}

// Draws what a pattern has on one side of an amount.
fn draw_neighbors(edit rng: Rng) -> List<Part> {
  var parts = List<Part>()
  for _ in 0..rng.below(3) {
    parts.push(match rng.below(10) {
      0 => :gap
      1 => :any_token(pick(edit rng, [:word, :int, :amount]))
      2 => :quoted(pick(edit rng, digits + marks))
      else => :text(pick(edit rng, marks))
    })
  }

  parts
}

// Returns whether the script was accepted and the text passed.
fn compare_one(edit rng: Rng) -> Bool {
  var rules = List<Rule>()
  for line in 1..=1 + rng.below(2) {
    kinds: List<Kind> = if line == 1 { [:check, :unordered] } else { Kind.all[1..] }
    amount: Part = if line > 1 and rng.below(2) == 0 { :reuse("a", 0) } else { :capture("a") }
    before = if rng.below(3) == 0 { [] } else { draw_neighbors(edit rng) }
    after = if rng.below(3) == 0 { draw_neighbors(edit rng) } else { [] }
    rules.push(Rule { line, kind: pick(edit rng, kinds), parts: before + [amount] + after })
  }

  if rules.any(rule => run_together(rule.parts)) {
    expect Script.parse(source_of(rules)) fails _
    return false
  }

  compare(rules, draw_text(edit rng))
}

test "amounts among signs, marks and words match where the model's do" (seed: u64) {
  var rng = random.new(seed)
  for _ in 0..50 { _ = compare_one(edit rng) }
}

test "the texts with amounts often pass, and often fail" {
  expect 50 < count_passes(500, compare_one) < 400
}

const front_marks: List<Text> = ["", "x", "1", ".", "-", "−", "$", "€"]

test "any three marks before a number are read as the model reads them, whichever are spelled out" {
  (first, second) = (each(front_marks), each(front_marks))
  for third in front_marks {
    for spelled in ["", third, second + third, first + second + third, first + second, second] {
      front: List<Part> = if spelled.is_empty() { [] } else { [:text(spelled)] }
      rule = Rule { line: 1, kind: :check, parts: front + [:capture("a"), :line_end] }
      _ = compare([rule], "{first}{second}{third}5")
    }
  }
}
