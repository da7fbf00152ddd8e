// Tries lines with marks that could turn a check off, both inside quotes and outside them.
import random { Rng }
import textcheck { Script, ScriptError }

import ./helpers/drawing { pick }

// Each is a whole piece of a pattern's source, so a mark is outside quotes just if it's by itself.
const units: List<Text> = [" ", " ", "\t", "#", "#", "a", "\"]]", "[a", "[[..]]", "[[_:word]]"]
  + ["[[^]]", "[[$]]", `[["#"]]`, `[["a # b"]]`, `[[["a # "]]`, `[["]] # [[""]]`]

fn draw_units(edit rng: Rng) -> List<Text> {
  List.filled_by(1 + rng.below(7), _ => pick(edit rng, units))
}

// Returns a script whose second line is this one.
fn script_with(line: Str) -> Text { "heading: h\n{line}\nsection: h" }

// Returns why the second line is refused, if it is.
fn refusal(line: Str) -> Text? {
  _ = Script.parse(script_with(line)) catch e {
    expect e.line == 2
    return e.reason
  }

  none
}

fn has_comment(source: [Text]) -> Bool {
  for at in 1..source.size - 1 {
    (before, after) = (source[..at], source[at + 1..])
    is_spaced = source[at - 1].is_blank() and source[at] == "#" and source[at + 1].is_blank()
    if is_spaced and not before.join("").is_blank() and not after.join("").is_blank() {
      return true
    }
  }

  false
}

test "a ban or a heading is refused just if it has a comment, or would be as any check" (
  seed: u64,
) {
  var rng = random.new(seed)
  for _ in 0..50 {
    var source = draw_units(edit rng)
    if rng.below(3) == 0 {
      source.extend([pick(edit rng, [" ", "\t"]), "#", " "] + draw_units(edit rng))
    }

    pattern = source.join("")
    as_check = refusal("check:{pattern}")
    expect as_check?.contains("comment") != true
    expect refusal("{pick(edit rng, ["unordered", "section"])}:{pattern}") == as_check

    line = "{pick(edit rng, ["not", "heading"])}:{pattern}"
    if has_comment(source) {
      expect (line, refusal(line)?.contains("its own line")) == (line, some(true))
    } else {
      expect (line, refusal(line)) == (line, as_check)
    }
  }
}

test "a carriage return is refused at its line, anywhere but in quotes or before a line feed" {
  // The quotes that count have angle brackets just inside them.
  source = `
    # a [["comment"]]
    heading: [[^]]fn [["<a>"]] b

      check: [[ n : int ]] "]] [[[["<]] [["b>"]]] [["<c>"]]
    not: [[n + 1]] [[..]]
    section: f
    # the end
    `
  for at in 0..=source.size {
    (before, after) = (source[..at], source[at..])
    changed = "{before}\r{after}"
    is_quoted = before.count(`"<`) + Int(before.ends_with(`"`) and after.starts_with("<"))
      > before.count(`>"`)

    // Quotes whose end is broken run on to the next end on their line.
    runs_on = before.ends_with(`b>"`) or before.ends_with(`b>"]`)
    if is_quoted or runs_on or after.starts_with("\n") {
      expect Script.parse(changed) succeeds
    } else {
      expect Script.parse(changed) fails ScriptError { line, .. } and line == before.count("\n") + 1
    }
  }
}
