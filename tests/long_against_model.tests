// The other drawn scripts and lines are short, and would miss a fault that needs a long one.
import random { Rng }

import ./helpers/comparing { Section, compare, compare_sections }
import ./helpers/drawing { count_passes, draw_rules, pick }
import ./model/model { Kind, Part, Rule }
import ./helpers/planting { Planter, draw_parts }

// Each pattern begins with a marker, so that the model has few ways to try. Some rules share one.
fn draw_script(edit rng: Rng, first_line: Int, count: Int, inherited: [Text]) -> List<Rule> {
  draw_rules(
    edit rng,
    count,
    [:check, :next, :next, :forbid, :unordered, :unordered],
    (edit source, edit captured) => {
      marker: Part = :text("<{source.below(count)}>")
      [marker] + draw_parts(edit source, edit captured).filter(part => part != :line_start)
    },
    first_line,
    inherited,
  )
}

// Writes a line for each expected check. A forbidden fragment is put anywhere, and so usually
// isn't between its own neighbors.
fn draw_text(edit rng: Rng, edit planter: Planter, rules: [Rule]) -> Text {
  var lines = List<Text>(), banned = List<Text>()
  for index, rule in rules {
    padding = if rng.below(12) == 0 { "~".repeat(rng.below(600)) } else { "" }
    var line = padding + planter.write(edit rng, rule.parts, 8 * rules.size)
    if not line.ends_with("\n") { line.add(pick(edit rng, ["\n", "\r\n", " {padding}\n"])) }

    if rule.kind == :forbid {
      banned.push(line)
      continue
    }

    is_grouped = rule.kind == :unordered and rules.get(index - 1)?.kind == :unordered
    lines.insert(lines.size - if is_grouped { rng.below(2) } else { 0 }, line)
  }

  for line in banned {
    at = rng.below(lines.size + 1)
    if edit lines.get(at) is some(other) {
      other.insert(0, line.trim_end())
    } else {
      lines.push(line)
    }
  }

  lines.join("")
}

// Returns whether the text passed.
fn compare_one(edit rng: Rng) -> Bool {
  var planter = Planter {}
  rules = draw_script(edit rng, 1, 6 + rng.below(14), [])
  compare(rules, draw_text(edit rng, edit planter, rules))
}

test "a long script has the model's verdict" (seed: u64) {
  var rng = random.new(seed)
  for _ in 0..3 { _ = compare_one(edit rng) }
}

test "the long texts often pass, and often fail" { expect 20 < count_passes(100, compare_one) < 80 }

test "many sections, in any order and with names from the top, have the model's verdicts" (
  seed: u64,
) {
  var rng = random.new(seed), planter = Planter {}
  shared: List<Text> = ["x", "n", "h"]
  top = List.filled_by(shared.size, index => {
    Rule { line: 2 + index, kind: :check, parts: [:text("="), :capture(shared[index])] }
  })

  var text = top.map(rule => planter.write(edit rng, rule.parts, Int.max_value()) + "\n").join("")
  var sections = List<Section>(), bodies = List<(Int, Text)>(), line = 2 + top.size
  for index in 0..8 {
    label = Rule { line, kind: :label, parts: [:text("f{index}(")] }
    rules = draw_script(edit rng, line + 1, 1 + rng.below(5), shared)
    sections.push(Section { rules: [label] + rules, extent: none })
    line += 1 + rules.size

    var own_planter = copy planter
    bodies.push((index, "fn f{index}()\n{draw_text(edit rng, edit own_planter, rules)}"))
  }

  rng.shuffle(edit bodies)
  for (index, body) in bodies {
    sections[index].extent = (text.size, text.size + body.size)
    text.add(body)
  }

  compare_sections("[[^]]fn", top, sections, text)
}
