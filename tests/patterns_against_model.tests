import random { Rng }
import textcheck { Script, ScriptError }

import ./helpers/comparing { compare, source_of }
import ./helpers/drawing { count_passes, draw_rules, pick }
import ./model/model { Kind, Part, Rule, run_together }
import ./helpers/planting { Planter, draw_any_parts, draw_noise, draw_parts }

// Compares two or three checks that share names, and returns whether the text passed.
fn compare_one(edit rng: Rng) -> Bool {
  count = 2 + rng.below(2)
  rules = draw_rules(edit rng, count, [:check, :next, :unordered, :forbid], draw_parts)
  var planter = Planter {}, text = ""
  for rule in rules {
    for _ in 0..1 + rng.below(2) {
      text.add(draw_noise(edit rng))
      text.add(planter.write(edit rng, rule.parts, 6))
      text.add(pick(edit rng, ["", " ", "\t", ".5", "\n", "\n", "\r\n", "\r\n"]))
    }
  }

  compare(rules, text)
}

test "patterns of every kind match where the model's do" (seed: u64) {
  var rng = random.new(seed)
  for _ in 0..20 { _ = compare_one(edit rng) }
}

test "the planted texts often pass, and often fail" {
  expect 100 < count_passes(500, compare_one) < 400
}

test "a pattern is refused just if the model says that its parts run together" (seed: u64) {
  var rng = random.new(seed)
  for _ in 0..50 {
    var captured = List<Text>()
    parts = draw_any_parts(edit rng, edit captured)
    source = source_of([Rule { line: 1, kind: :check, parts }])
    if run_together(parts) {
      expect Script.parse(source) fails ScriptError { line: 1, .. }
    } else {
      expect Script.parse(source) succeeds
    }
  }
}

const placeholders: List<Part> = [
  :any_token(:int),
  :any_token(:hex),
  :any_token(:word),
  :capture("m"),
  :reuse("n", 0),
  :reuse("h", 1),
]

const after_dot: List<List<Part>> = [
  [],
  [:gap],
  [:gap, :text("5")],
  [:gap, :line_end],
  [:space, :line_end],
  [:text("5")],
  [:text(".")],
  [:any_token(:int)],
]

test "a placeholder and a dot match where the model's do, whatever follows them" {
  parts = [each(placeholders), each(Part.text("."), Part.quoted("."))] + each(after_dot)
  rules: List<Rule> = [
    Rule { line: 1, kind: :check, parts: [:capture("n"), :space, :capture("h")] },
    Rule { line: 2, kind: each(Kind.check, Kind.next, Kind.unordered, Kind.forbid), parts },
  ]

  for tail in ["", "5", "05 12. 5", " 5", "a", ".5"] { _ = compare(rules, "12 11\n12.{tail}") }
}
