import random { Rng }
import textcheck { Script }

import ./helpers/comparing { Section, compare, compare_sections, source_of }
import ./helpers/drawing { count_passes, draw_rows, draw_rules, pick }
import ./model/model { Kind, Part, Rule }

// There are few words, and some contain others, so that checks often compete for the same text.
const words: List<Text> = ["a", "a", "b", "ab", "1", "2", "12"]

fn draw_text(edit rng: Rng) -> Text {
  var text = ""
  for _ in 0..rng.below(24) {
    text.add(pick(edit rng, words))
    text.add(pick(edit rng, [" ", " ", "  ", ",", "\n", "\n", ""]))
  }

  text
}

// The names x and y are for words, and n is for numbers.
fn draw_parts(edit rng: Rng, edit captured: List<Text>) -> List<Part> {
  var parts = List<Part>()
  if rng.below(12) == 0 { parts.push(:line_start) }
  for index in 0..pick(edit rng, [1, 1, 1, 2, 2, 3]) {
    if index > 0 {
      parts.push(pick<Part>(edit rng, [:space, :gap, :gap, :text(",")]))
    }

    choice = rng.below(8)
    if choice < 2 {
      name = Text(pick(edit rng, ["x", "y", "n"]))
      parts.push(:capture(name))
      captured.push(name)
    } else if choice < 5 and not captured.is_empty() {
      name = pick(edit rng, captured)
      parts.push(:reuse(name, if name == "n" { rng.below(3) - 1 } else { 0 }))
    } else {
      parts.push(:text(pick(edit rng, words)))
    }
  }

  if rng.below(12) == 0 { parts.push(:line_end) }
  parts
}

fn draw_script(edit rng: Rng, first_line: Int) -> List<Rule> {
  kinds: List<Kind> = [:check, :next, :forbid, :unordered, :unordered, :unordered]
  count = 1 + rng.below(5)
  draw_rules(edit rng, count, kinds, draw_parts, first_line)
}

// Returns whether the text passed.
fn compare_one(edit rng: Rng) -> Bool {
  rules = draw_script(edit rng, 1)
  compare(rules, draw_text(edit rng))
}

test "the matches and the failed check are the model's" (seed: u64) {
  var rng = random.new(seed)
  for _ in 0..20 { _ = compare_one(edit rng) }
}

test "the drawn texts often pass, and often fail" {
  expect 75 < count_passes(500, compare_one) < 425
}

test "a byte order mark in front of the text changes no capture, and no word of the report" (
  seed: u64,
) {
  var rng = random.new(seed)
  for _ in 0..5 {
    script = Script.parse(source_of(draw_script(edit rng, 1)))
    text = draw_text(edit rng)
    (plain, marked) = (script.check(text), script.check("\u{feff}{text}"))
    expect "{marked}" == "{plain}" and marked.top.captures == plain.top.captures
  }
}

// Draws checks that share names, and that are mostly adjacent.
fn draw_linked_rules(edit rng: Rng, first_line: Int, first_kind: Kind) -> List<Rule> {
  var rules = List<Rule>(), captured = List<Text>()
  for line in first_line..first_line + 2 + rng.below(3) + Int(first_kind != :check) {
    var parts = List<Part>()
    for index in 0..1 + rng.below(2) {
      if index > 0 { parts.push(pick<Part>(edit rng, [:space, :gap])) }
      if captured.is_empty() or rng.below(3) == 0 {
        captured.push(pick(edit rng, ["x", "y", "n"]))
        parts.push(:capture(captured[captured.size - 1]))
      } else {
        parts.push(:reuse(pick(edit rng, captured), 0))
      }
    }

    later_kind: Kind = if rng.below(6) == 0 { :check } else { :next }
    rules.push(Rule { line, kind: if line == first_line { first_kind } else { later_kind }, parts })
  }

  rules
}

// Each line offers several values, so a run seldom fits with the first of them.
fn draw_digits(edit rng: Rng) -> Text {
  count = 2 + rng.below(5)
  draw_rows(edit rng, count, ["0", "1", "2", "3", "4"])
}

test "a run whose checks share names is placed or blamed where the model's is" (seed: u64) {
  var rng = random.new(seed)
  for _ in 0..10 {
    _ = compare(draw_linked_rules(edit rng, 1, :check), draw_digits(edit rng))
  }
}

test "so are adjacent checks below a group" (seed: u64) {
  var rng = random.new(seed)
  for _ in 0..10 {
    _ = compare(draw_linked_rules(edit rng, 1, :unordered), draw_digits(edit rng))
  }
}

test "so are adjacent checks below a label" (seed: u64) {
  var rng = random.new(seed)
  for _ in 0..10 {
    var rules = draw_linked_rules(edit rng, 2, :label)
    rules[0].parts = [:text("h"), :gap] + rules[0].parts
    text = "h 1 1 2 2 {draw_digits(edit rng)}"
    compare_sections("h", [], [Section { rules, extent: (0, text.size) }], text)
  }
}

test "a section's verdict is the model's for its own text, whatever becomes of the others" (
  seed: u64,
) {
  var rng = random.new(seed), sections = List<Section>(), text = "", line = 2
  for name in ["hp", "hq", "hr"] {
    rules = [Rule { line, kind: :label, parts: [:text(name)] }] + draw_script(edit rng, line + 1)
    line += rules.size

    start = text.size
    is_missing = rng.below(4) == 0
    text.add("{if is_missing { "hz" } else { name }} {draw_text(edit rng)}\n")
    sections.push(Section { rules, extent: if is_missing { none } else { (start, text.size) } })
  }

  compare_sections("[[^]]h", [], sections, text)
}

const fragments = `[[ ]] [ " .. ^ $ x :word :int :hex + - 0x 1 . é`.split(' ')
    .map(part => Text(part))
  + `[[x:hex]] [[x:word]] [[x]] [[x-1]] [[..]] [[^]] [[$]]`.split(' ').map(part => Text(part))
  + `:amount [[x:amount]] [[x:amount]] [[x*x-0.5]] * , € −`.split(' ').map(part => Text(part))
  + [" ", "\t", "\r", "\n", "\ncheck:", "\nnext:", "\nnot:", "\nunordered:", "\nsection:"]

fn jumble(edit rng: Rng, size: Int) -> Text {
  var text = ""
  for _ in 0..rng.below(size) { text.add(pick(edit rng, fragments)) }
  text
}

test "no script or text causes a panic" (seed: u64) {
  var rng = random.new(seed)
  for _ in 0..100 {
    start = pick(edit rng, ["check:", "not:", "unordered:", "heading: x\nsection:"])
    script = Script.parse("{start}{jumble(edit rng, 7)}") catch _ { continue }
    expect not "{script.check(jumble(edit rng, 60))}".is_empty()
  }
}
