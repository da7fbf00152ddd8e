// A gap, or a word that the pattern splits, gives the search a choice. These patterns have many, on
// lines that repeat themselves, so that different choices keep leading to the same place.
import random { Rng }
import textcheck { Script }

import ./helpers/comparing { compare, source_of }
import ./helpers/drawing { draw_rows, pick }
import ./model/model { Kind, Part, Rule }

// Each of these can take any amount of a line that's made of `a_`.
const choices: List<List<Part>> = [
  [:gap, :text("_")],
  [:gap, :text("a"), :gap, :text("_")],
  [:any_token(:word), :text("_")],
]

fn draw_choices(edit rng: Rng, count: Int) -> List<Part> {
  var parts = List<Part>()
  for _ in 0..count { parts.extend(pick(edit rng, choices)) }
  parts
}

test "the work on a line doesn't double with each choice" (seed: u64) {
  var rng = random.new(seed)
  front: List<Part> = [:line_start, :capture("n"), :text("=")]
  back = pick<List<Part>>(edit rng, [[:text("=1")], [:text("="), :reuse("n", 0)]])
  kind = pick<Kind>(edit rng, [:check, :unordered])
  source = source_of([
    Rule { line: 1, kind, parts: front + draw_choices(edit rng, 16) + back },
    Rule {
      line: 2,
      kind: if kind == :check { :next } else { kind },
      parts: [:text("#"), :reuse("n", 0)],
    },
  ])

  script = Script.parse(source)
  row = "1={"a_".repeat(40)}"
  expect script.check("{row}=1\n#1", max_group_steps: 100_000).passed()
  expect script.check("{row}=2\n#1", max_group_steps: 100_000).top.failure?.problem == :not_found
  expect script.check("{row}=1\n#2", max_group_steps: 100_000).top.failure?.check.number == 2
}

test "no match is lost by skipping the places that have been tried" (seed: u64) {
  var rng = random.new(seed)
  for _ in 0..5 {
    var parts: List<Part> = [:text("a")], captured = List<Text>()
    for _ in 0..2 + rng.below(3) {
      match rng.below(4) {
        0 if not captured.is_empty() =>
          parts.extend([:reuse(pick(edit rng, captured), 0), :text("_")])
        1 | 2 => {
          captured.push(pick(edit rng, ["x", "y"]))
          parts.extend([:capture(captured[captured.size - 1]), :text("_")])
        }
        else => parts.extend(draw_choices(edit rng, 1))
      }
    }

    var text = ""
    for _ in 0..6 + rng.below(6) {
      text.add(pick(edit rng, ["a_", "a_", "aa_", "b_", "a", ","]))
    }

    text.add("\n#{pick(edit rng, ["a", "b", "aa", "a_a", "b_a"])}")

    wanted: Part = if captured.is_empty() {
      :text("a")
    } else {
      :reuse(pick(edit rng, captured), 0)
    }

    (first, second) = pick<(Kind, Kind)>(edit rng, [(:check, :next), (:unordered, :unordered)])
    _ = compare(
      [
        Rule { line: 1, kind: first, parts },
        Rule { line: 2, kind: second, parts: [:text("#"), wanted] },
      ],
      text,
    )
  }
}

// Returns a run with a line that captures several numbers between gaps, and a last line that reuses
// some of them after a mark. Any other lines match every row of numbers.
fn draw_run_over_rows(edit rng: Rng) -> List<Rule> {
  names = ["n", "m", "h"][..1 + rng.below(3)]
  var wide = List<Part>(), last: List<Part> = [:text("=")]
  for name in names {
    if not wide.is_empty() { wide.extend([:space, :gap]) }
    wide.push(:capture(name))
    if last.size == 1 or rng.below(2) == 0 { last.extend([:space, :reuse(name, 0)]) }
  }

  any_row: List<Part> = [:any_token(:int)]
  lines = List.filled(rng.below(2), any_row) + [wide] + List.filled(rng.below(2), any_row) + [last]
  List.filled_by(lines.size, index => {
    Rule { line: index + 1, kind: if index == 0 { :check } else { :next }, parts: lines[index] }
  })
}

fn draw_wide_rows(edit rng: Rng, count: Size) -> Text {
  draw_rows(edit rng, count, ["0", "1", "2"], min_width: 3)
}

test "a run spends no steps where a line couldn't match with any values" (seed: u64) {
  var rng = random.new(seed)
  for _ in 0..3 {
    rules = draw_run_over_rows(edit rng)

    // The only line with the mark fits the first values above it, so it needs no steps either.
    ending = pick(edit rng, ["", "{"7 7 7\n".repeat(3)}= 7 7 7"])
    text = draw_wide_rows(edit rng, 2 + rng.below(4)) + ending
    _ = compare(rules, text, max_group_steps: 0)
  }
}

test "no place is passed over where a run would fit, or get further" (seed: u64) {
  var rng = random.new(seed)
  for _ in 0..3 {
    var text = ""
    for _ in 0..1 + rng.below(3) {
      text.add("{draw_wide_rows(edit rng, 1 + rng.below(3))}= {draw_wide_rows(edit rng, 1)}")
    }

    _ = compare(draw_run_over_rows(edit rng), text)
  }
}
