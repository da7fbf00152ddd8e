// A slow model of what a script means, which tries every possibility. It works on a script's
// structure, and uses nothing of the package's. Its texts are lower-case letters, digits, commas,
// spaces and line breaks, and its placeholders always stand apart from other words.

pub type Part =
  | text(Text)
  | space
  | gap
  | line_start
  | line_end
  | capture(name: Text, is_number: Bool)
  | reuse(name: Text, offset: Int)

pub type Kind = label | check | next | unordered | forbid
pub data Rule { line: Int, kind: Kind, parts: List<Part> }

pub data Result { spans: List<(Int, Int)> = [], failed_line: Int? = none }

type Names = Map<Text, Text>
data Way { start: Int, end: Int, names: Names }

pub fn judge(rules: [Rule], text: Str, start: Int, end: Int) -> Result {
  expected = rules.filter(rule => rule.kind != :forbid)
  var ways = List<Way>(), failed_line: Int? = none
  while ways.size < expected.size and failed_line is none {
    step = step_at(rules, expected[ways.size].line)
    from = ways.map(way => way.end).max() else start
    names = ways.last()?.names else Names()
    found = if step[0].kind == :unordered {
      longest_group(step, text, from, end, names)
    } else {
      longest_run(step, text, from, end, names)
    }

    if found.size == step.size { ways.extend(found) } else { failed_line = step[found.size].line }
  }

  spans = ways.map(way => (way.start, way.end))
  for ban in rules.filter(rule => rule.kind == :forbid) {
    count = expected.count(rule => rule.line < ban.line)
    if failed_line is not none and count >= ways.size { continue }

    from = ways[..count].map(way => way.end).max() else start
    to = ways[count..].map(way => way.start).min() else end
    if not ways_in(ban, text, from, to, ways[..count].last()?.names else Names()).is_empty() {
      return Result { spans, failed_line: ban.line }
    }
  }

  Result { spans, failed_line }
}

// Returns the rule at a line, with the rest of its run or group.
fn step_at(rules: [Rule], line: Int) -> List<Rule> {
  later = rules.filter(rule => rule.line >= line)
  var step = [later[0]] + List<Rule>()
  for rule in later[1..] {
    match (step[0].kind, rule.kind) {
      (:check, :next) | (:unordered, :unordered) => step.push(rule)
      (:check, :forbid) => {}
      else => break
    }
  }

  step
}

fn longest_run(step: [Rule], text: Str, from: Int, to: Int, names: Names) -> List<Way> {
  var best = List<Way>()
  for line in 0..=text.count("\n") {
    if step[0].kind == :next and line != line_of(text, from - 1) + 1 { continue }

    var run = List<Way>()
    for index, rule in step {
      ways = ways_in(rule, text, from, to, run.last()?.names else names)
      run.push(ways.first_where(way => line_of(text, way.start) == line + index) else break)
    }

    if run.size > best.size { best = run }
  }

  best
}

fn longest_group(step: [Rule], text: Str, from: Int, to: Int, names: Names) -> List<Way> {
  var placements: List<List<Way>> = [[]]
  for rule in step {
    var longer = List<List<Way>>()
    for placed in placements {
      for way in ways_in(rule, text, from, to, placed.last()?.names else names) {
        if placed.all(other => max(other.start, way.start) >= min(other.end, way.end)) {
          longer.push(placed + [way])
        }
      }
    }

    if longer.is_empty() { break }
    placements = longer
  }

  placements.sorted_by(placed => placed.map(way => way.end).max() else 0)[0]
}

fn line_of(text: Str, at: Int) -> Int { text[..at].count("\n") }

fn ways_in(rule: Rule, text: Str, from: Int, to: Int, names: Names) -> List<Way> {
  var ways = List<Way>()
  for start in from..to {
    ways.extend(
      extend(Way { start, end: start, names }, rule.parts, text).filter(way => way.end <= to)
    )
  }

  ways
}

fn extend(way: Way, parts: [Part], text: Str) -> List<Way> {
  part = parts.first() else return [way]
  rest = text[way.end..]
  previous = text.get(way.end - 1) else '\n'
  word = if previous is ',' | ' ' | '\n' { rest.cut_in(separator).0 } else { "" }

  var names = copy way.names, sizes = List<Int>()
  match part {
    :text(wanted) => if rest.starts_with(wanted) { sizes.push(wanted.size) }
    :space => if rest.starts_with(" ") { sizes.push(rest.skip(0, " ")) }
    :gap => for size in 0..=rest.cut('\n').0.size { sizes.push(size) }
    :line_start => if previous == '\n' { sizes.push(0) }
    :line_end => if rest.is_empty() or rest.starts_with("\n") { sizes.push(min(1, rest.size)) }
    :capture(name, is_number) => if word != "" and (not is_number or word.to_int() is not none) {
      names[name] = word
      sizes.push(word.size)
    }
    :reuse(name, offset) => {
      wanted = if offset == 0 {
        names[name]
      } else {
        "{(names[name].to_int() else panic("a number")) + offset}"
      }

      if word == wanted { sizes.push(word.size) }
    }
  }

  sizes.flat_map(
    size => extend(Way { start: way.start, end: way.end + size, names }, parts[1..], text)
  )
}

const separator = ascii_set(", \n")
