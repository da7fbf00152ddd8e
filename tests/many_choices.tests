// A gap, or a word that the pattern splits, gives the search a choice. These patterns have many, on
// lines that repeat themselves, so that different choices keep leading to the same place.
import random { Rng }
import textcheck { Script }

import ./comparing { compare, pick, source_of }
import ./model { Kind, Part, Rule }

// Each of these can take any amount of a line that's made of `a_`.
const choices: List<List<Part>> = [
  [:gap, :text("_")],
  [:gap, :text("a"), :gap, :text("_")],
  [:any_token(:word), :text("_")],
]

fn draw_choices(edit rng: Rng, count: Int) -> List<Part> {
  var parts = List<Part>()
  for _ in 0..count { parts.extend(pick(edit rng, choices)) }
  parts
}

test "the work on a line doesn't double with each choice" (seed: u64) {
  var rng = random.new(seed)
  front: List<Part> = [:line_start, :capture("n"), :text("=")]
  back = pick<List<Part>>(edit rng, [[:text("=1")], [:text("="), :reuse("n", 0)]])
  kind = pick<Kind>(edit rng, [:check, :unordered])
  source = source_of([
    Rule { line: 1, kind, parts: front + draw_choices(edit rng, 16) + back },
    Rule {
      line: 2,
      kind: if kind == :check { :next } else { kind },
      parts: [:text("#"), :reuse("n", 0)],
    },
  ])

  script = Script.parse(source)
  row = "1={"a_".repeat(40)}"
  expect script.check("{row}=1\n#1", max_group_steps: 100_000).passed()
  expect script.check("{row}=2\n#1", max_group_steps: 100_000).top.failure?.problem == :not_found
  expect script.check("{row}=1\n#2", max_group_steps: 100_000).top.failure?.check.number == 2
}

test "no match is lost by skipping the places that have been tried" (seed: u64) {
  var rng = random.new(seed)
  for _ in 0..5 {
    var parts: List<Part> = [:text("a")], captured = List<Text>()
    for _ in 0..2 + rng.below(3) {
      match rng.below(4) {
        0 if not captured.is_empty() =>
          parts.extend([:reuse(pick(edit rng, captured), 0), :text("_")])
        1 | 2 => {
          captured.push(pick(edit rng, ["x", "y"]))
          parts.extend([:capture(captured[captured.size - 1]), :text("_")])
        }
        else => parts.extend(draw_choices(edit rng, 1))
      }
    }

    var text = ""
    for _ in 0..6 + rng.below(6) {
      text.add(pick(edit rng, ["a_", "a_", "aa_", "b_", "a", ","]))
    }

    text.add("\n#{pick(edit rng, ["a", "b", "aa", "a_a", "b_a"])}")

    wanted: Part = if captured.is_empty() {
      :text("a")
    } else {
      :reuse(pick(edit rng, captured), 0)
    }

    (first, second) = pick<(Kind, Kind)>(edit rng, [(:check, :next), (:unordered, :unordered)])
    _ = compare(
      [
        Rule { line: 1, kind: first, parts },
        Rule { line: 2, kind: second, parts: [:text("#"), wanted] },
      ],
      text,
    )
  }
}
