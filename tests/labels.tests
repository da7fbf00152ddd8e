import random { Rng }
import textcheck { Script }

import ./helpers/comparing { result_of, source_of }
import ./helpers/drawing { pick }
import ./helpers/checking { outcome }
import ./model/model { Part, Result, Rule }
import ./helpers/planting { Planter, draw_noise, draw_parts }

const every_line_is_a_heading = "heading: [[^]][[..]][[$]]\n"

// Expects a drawn label to pick the heading that the model does, and returns how many it matches.
fn compare_one(edit rng: Rng) -> Int {
  var captured = List<Text>(), planter = Planter {}, text = ""
  var parts = draw_parts(edit rng, edit captured)
  if parts.first() != :line_start and rng.below(4) == 0 { parts.insert(0, :gap) }
  if parts.last() != :line_end and rng.below(4) == 0 { parts.push(:gap) }

  for _ in 0..1 + rng.below(3) {
    text.add(draw_noise(edit rng) + planter.write(edit rng, parts, 12) + draw_noise(edit rng))
    text.add(pick(edit rng, [" ", "\n"]))
  }

  label = Rule { line: 2, kind: :label, parts }
  var picked = List<Result>(), start = 0
  for line in text.split('\n') {
    end = min(start + line.size + 1, text.size)
    result = model.judge([label], text, start, end)
    if result.failure is none { picked.push(result) }
    start = end
  }

  source = every_line_is_a_heading + source_of([label])
  found = result_of(Script.parse(source).check(text).sections[0])
  match picked {
    [] => expect (source, text, found.failure) == (source, text, some("2 no_such_heading"))
    [result] => expect (source, text, found) == (source, text, result)
    else => expect (source, text, found.failure) == (source, text, some("2 several_headings"))
  }

  picked.size
}

test "a label of any form picks the heading that the model's does" (seed: u64) {
  var rng = random.new(seed)
  for _ in 0..20 { _ = compare_one(edit rng) }
}

test "the drawn labels often match no heading, one, and several" {
  var rng = random.new(1), counts = [0, 0, 0]
  for _ in 0..300 { counts[min(compare_one(edit rng), 2)] += 1 }
  expect counts.all(count => count > 30)
}

test "a label picks a heading just if a placeholder finds it there as a word" (other: Char) {
  name = each("sum", "Zoë", "東京", "_1")
  text = each("{other}{name}", "{name}{other}")
  is_a_word = outcome("check: [[w:word]]\nnext: [[w]]", "{name}\n{text}") == "ok"
  if other != '\n' {
    expect (outcome("{every_line_is_a_heading}section: {name}", text) == "ok") == is_a_word
  }
}
