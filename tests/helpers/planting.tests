// Draws patterns with every kind of part, and texts that are written to match them, or nearly to.
// A text that was drawn by itself would seldom match such a pattern.
import random { Rng }

import ./drawing { pick }
import ../model/model { Part, Sort, run_together, sort_of }

const plain: List<Text> = ["a", "b", "ab", "r", "_", "é", "0", "1", "x", "-", ".", ",", "→"]
const quotable: List<Text> = [" ", "\t", "  ", "a b", "a ", "[[", "]]", "\"", "1"]
const noise = plain + quotable + ["0x", "0X1", "F", "-1", "1.", ".1", "\r", "\n", "\r\n"]

// What stands between two parts of a pattern. With nothing there, they touch.
const joints: List<List<Part>> = [
  [],
  [],
  [:space],
  [:space],
  [:gap],
  [:space, :gap],
  [:gap, :space],
  [:space, :gap, :space],
  [:text(",")],
  [:text("[")],
  [:text("-")],
  [:text(".")],
]

// The parts may run together. `captured` has the names that can be reused, and gains the new ones.
pub fn draw_any_parts(edit rng: Rng, edit captured: List<Text>) -> List<Part> {
  var parts = List<Part>()
  if rng.below(8) == 0 {
    parts.extend(pick<List<Part>>(edit rng, [[:line_start], [:line_start, :space]]))
  }

  for index in 0..1 + rng.below(3) {
    if index > 0 { parts.extend(pick(edit rng, joints)) }
    parts.push(draw_content(edit rng, edit captured))
  }

  if rng.below(8) == 0 {
    parts.extend(pick<List<Part>>(edit rng, [[:line_end], [:space, :line_end], [:gap, :line_end]]))
  }

  parts
}

pub fn draw_parts(edit rng: Rng, edit captured: List<Text>) -> List<Part> {
  count = captured.size
  loop {
    parts = draw_any_parts(edit rng, edit captured)
    if not run_together(parts) { return parts }
    captured.truncate(count)
  }
}

fn draw_content(edit rng: Rng, edit captured: List<Text>) -> Part {
  match rng.below(10) {
    0 => :quoted(pick(edit rng, quotable))
    1 => :any_token(pick(edit rng, Sort.all))
    2..=4 => {
      name = Text(pick(edit rng, ["x", "y", "n", "m", "h", "h", "a"]))
      captured.push(name)
      :capture(name)
    }
    5..=7 if not captured.is_empty() => {
      name = pick(edit rng, captured)
      offset = if sort_of(name) == :word { 0 } else { pick(edit rng, [0, 0, 1, -1, 11, 16, -16]) }
      :reuse(name, offset)
    }
    else => :text(pick(edit rng, plain))
  }
}

pub fn draw_noise(edit rng: Rng) -> Text {
  var text = ""
  for _ in 0..rng.below(3) { text.add(pick(edit rng, noise)) }
  text
}

const words: List<Text> = ["a", "ab", "r1", "r10", "R1", "a_b", "é", "aé", "1", "01"]
const numbers = [0, 1, 2, 10, 11, 16, 17, 171, -1, -5, -16]

// Remembers what it wrote for each capture, as a number or as an index into `words`.
pub data Planter { written: Map<Text, Int> = Map() }

// Returns text that matches the parts, apart from a slip in about one part out of `slip_rarity`.
pub fn Planter.write(edit self, edit rng: Rng, parts: [Part], slip_rarity: Int) -> Text {
  var text = ""
  for part in parts {
    slips = rng.below(slip_rarity) == 0
    if slips and rng.below(2) == 0 { text.add(draw_noise(edit rng)) }

    match part {
      :text(wanted) | :quoted(wanted) => text.add(wanted)
      :space => if not slips { text.add(pick(edit rng, [" ", " ", "\t", " \t "])) }
      :gap => text.add(pick(edit rng, ["", " ", ",a,", " 1 ", "→"]))
      :line_start => text.add("\n")
      :line_end => text.add(pick(edit rng, ["\n", "\r\n"]))
      :any_token(sort) => text.add(spell(edit rng, sort, pick(edit rng, numbers)))
      :capture(name) => {
        @written[name] = pick(edit rng, numbers)
        text.add(spell(edit rng, sort_of(name), @written[name]))
      }
      :reuse(name, offset) => {
        right = (@written.get(name) else 0) + offset
        wrong = pick(edit rng, [right + 1, -right, right * 10, right - 2 * offset])
        text.add(spell(edit rng, sort_of(name), if slips { wrong } else { right }))
      }
      :formula(_) => panic("formulas are only drawn over rows of numbers")
    }
  }

  text
}

fn spell(edit rng: Rng, sort: Sort, number: Int) -> Text {
  sign = if number < 0 { "-" } else { "" }
  zeros = pick(edit rng, ["", "", "0", "00"])
  match sort {
    :word => words[number.floor_mod(words.size)]
    :int => "{sign}{zeros}{number.abs()}"
    :amount => {
      front = pick<Text>(edit rng, [sign, "{sign}$", "€{sign.replace("-", "−")}"])
      "{front}{zeros}{number.abs().with_commas()}{pick(edit rng, ["", ".00"])}"
    }
    :hex => {
      spelling = "{sign}{pick(edit rng, ["", "0x"])}{zeros}{number.abs().to_radix(16)}"
      if rng.below(3) == 0 { spelling.upper_ascii() } else { spelling }
    }
  }
}
