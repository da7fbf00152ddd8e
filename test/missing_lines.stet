// Times the search for the closest line, where comparing every line would take minutes.
import random

import ./helpers/timing { call_with, run }

fn run_missing_lines() {
  lines =
    List.filled_by(1_000_000, n => "%v{n} = getelementptr inbounds i8, ptr %base, i64 {8 * n}\n")
  (above, below) = (lines[..700_000].join(""), lines[700_000..].join(""))
  for call in [call_with(3), call_with(30)] {
    script = "check: {call}"
    run("a missing line of {call.size} bytes", script, above + below, :not_found, limit: 5s)

    text = "{above}{call.replace("@f", "@g")}\n{below}"
    run("the same, with a near miss", script, text, :not_found, limit: 5s, closest: 700_001)
  }

  headings = List.filled_by(3_000, n => "@test_vector_shuffle_{n}(ptr %a, ptr %b, i64 %n)\n")
  run(
    "3,000 missing labels",
    "heading: [[^]]define\n" + headings.map(rest => "section: define i64 {rest}").join(""),
    headings.map(rest => "define i32 {rest}ret\n").join(""),
    :no_such_heading,
    limit: 25s,
  )
}

// Each text is 20 MB of the pattern with two typos, apart from one line that has one.
fn run_near_misses() {
  var rng = random.new(1)
  for size in [10, 100, 500] {
    for separator in ["\n", " "] {
      words = List.filled_by(size, _ => "w{rng.below(1_000)}")
      var pattern = copy words, near = copy words, misses = List<Text>()
      pattern[rng.below(size / 2)] = if rng.below(2) == 0 { "[[_:word]]" } else { "w[[_:int]]" }
      near[size / 2 + rng.below(size / 2)].insert(1, "€")
      for _ in 0..4_000_000 / size {
        var miss = copy words
        for _ in 0..2 { miss[size / 2 + rng.below(size / 2)].insert(1, "?") }
        misses.push(miss.join(" ") + ";")
      }

      at = rng.below(misses.size)
      above = misses[..at].join(separator) + "\n"
      run(
        "a near miss of {size} words, among {if separator == " " { "long" } else { "similar" }} lines",
        "check: {pattern.join(" ")};",
        "{above}{near.join(" ")};\n{misses[at..].join(separator)}",
        :not_found,
        limit: 20s,
        closest: above.count("\n") + 1,
      )
    }
  }
}

fn main() {
  run_missing_lines()
  run_near_misses()
}
