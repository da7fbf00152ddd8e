// A slow model of what a script means, which tries every possibility. It's written from README.md
// and NOTES.md, works on a script's structure, and uses nothing of the package's. The only letter
// that it knows outside ASCII is é.
import big { Integer }

import ./model_amounts { amount_size, is_prefixed_amount, parts_of, shown, work_out }

pub type Part =
  | text(Text)
  | quoted(Text)
  | space
  | gap
  | line_start
  | line_end
  | any_token(Sort)
  | capture(name: Text)
  | reuse(name: Text, offset: Int)
  | formula(List<Text>)  // Names or constants, with an operator between each two, as `round` is.

pub type Sort = word | int | hex | amount

// A name is always used for the same sort of token.
pub table sort_of(name: Str) -> Sort {
  "n" or "m" => :int
  "h"        => :hex
  "a" or "b" => :amount
  else       => :word
}

pub type Kind = label | check | next | unordered | forbid
pub data Rule { line: Int, kind: Kind, parts: List<Part> }

// The failure is a line of the script and a problem's name, as in "2 not_found". The captures are
// only given if there's none.
pub data Result { spans: List<(Int, Int)>, failure: Text?, captures: Names = Names() }

pub type Names = Map<Text, Text>  // Numbers are kept in decimal.

// From `spelled_from` to its end, a way has only matched spelled-out text and words.
data Way { start: Int, end: Int, spelled_from: Int, names: Names }

pub fn judge(rules: [Rule], text: Str, start: Int, end: Int, inherited: Names = Names()) -> Result {
  expected = rules.filter(rule => rule.kind != :forbid)
  var ways = List<Way>(), failure: Text? = none
  while ways.size < expected.size and failure is none {
    step = step_at(rules, expected[ways.size].line)
    from = ways.map(way => way.end).max() else start
    names = ways.last()?.names else inherited
    found = if step[0].kind == :unordered {
      longest_group(step, text, from, end, names)
    } else {
      longest_run(step, text, from, end, names)
    }

    if step.get(found.size) is some(left_out) {
      appears = not ways_in(left_out, text, from, end, found.last()?.names else names).is_empty()
      failure = "{left_out.line} {problem_of(left_out.kind, appears)}"
    } else {
      ways.extend(found)
    }
  }

  spans = ways.map(way => (way.start, way.end))
  for ban in rules.filter(rule => rule.kind == :forbid) {
    count = expected.count(rule => rule.line < ban.line)
    if failure is not none and count >= ways.size { continue }

    from = ways[..count].map(way => way.end).max() else start
    to = ways[count..].map(way => way.start).min() else end
    if not ways_in(ban, text, from, to, ways[..count].last()?.names else inherited).is_empty() {
      return Result { spans, failure: "{ban.line} forbidden" }
    }
  }

  if failure is not none { return Result { spans, failure } }
  Result { spans, failure, captures: ways.last()?.names else inherited }
}

table problem_of(kind: Kind, appears: Bool) -> Str {
  :next      | _    => "not_on_next_line"
  :unordered | true => "already_claimed"
  _          | _    => "not_found"
}

// Returns the rule at a line, with the rest of its run or group.
fn step_at(rules: [Rule], line: Int) -> List<Rule> {
  later = rules.filter(rule => rule.line >= line)
  var step = [later[0]] + List<Rule>()
  for rule in later[1..] {
    match (step[0].kind, rule.kind) {
      (:check | :next, :next) | (:unordered, :unordered) => step.push(rule)
      (:check | :next, :forbid) => {}
      else => break
    }
  }

  step
}

fn longest_run(step: [Rule], text: Str, from: Int, to: Int, names: Names) -> List<Way> {
  var best = List<Way>(), edges: List<Int> = [0]
  for line in text.split('\n') { edges.push(edges[edges.size - 1] + line.size + 1) }

  for line in 0..edges.size - 1 {
    if step[0].kind == :next and line != line_of(text, from - 1) + 1 { continue }

    var runs: List<List<Way>> = [[]]
    for index, rule in step {
      start = max(from, edges[line + index])
      end = min(to, edges.get(line + index + 1) else break)
      longer = runs.flat_map(
        run => ways_in(rule, text, start, end, run.last()?.names else names).map(way => run + [way])
      )
      if longer.is_empty() { break }
      runs = longer
    }

    if runs[0].size > best.size { best = runs[0] }
  }

  best
}

fn longest_group(step: [Rule], text: Str, from: Int, to: Int, names: Names) -> List<Way> {
  var placements: List<List<Way>> = [[]]
  for rule in step {
    var longer = List<List<Way>>()
    for placed in placements {
      for way in ways_in(rule, text, from, to, placed.last()?.names else names) {
        if placed.all(other => max(other.start, way.start) >= min(other.end, way.end)) {
          longer.push(placed + [way])
        }
      }
    }

    if longer.is_empty() { break }
    placements = longer
  }

  placements.sorted_by(placed => placed.map(way => way.end).max() else 0)[0]
}

fn line_of(text: [u8], at: Int) -> Int { text[..at].count(byte => byte == '\n') }

fn ways_in(rule: Rule, text: Str, from: Int, to: Int, names: Names) -> List<Way> {
  var ways = List<Way>()
  for start in from..to {
    ways.extend(
      extend(Way { start, end: start, spelled_from: start, names }, rule.parts, 0, text)
        .filter(way => way.end <= to)
    )
  }

  if rule.kind == :label { ways.retain(way => has_whole_words(rule.parts, way, text)) }
  ways
}

// Where a label begins or ends with part of a word, and not with a gap, that word ends there too.
fn has_whole_words(parts: [Part], way: Way, text: [u8]) -> Bool {
  (before, matched, after) = (text[..way.start], text[way.start..way.end], text[way.end..])
  (parts.first() == :gap or not (begins_in_word(matched) and ends_in_word(before)))
    and (parts.last() == :gap or not (ends_in_word(matched) and begins_in_word(after)))
}

// Returns each way to match the parts from `index` on, with shorter gaps and words first.
fn extend(way: Way, parts: [Part], index: Int, text: [u8]) -> List<Way> {
  part = parts.get(index) else return [way]
  (before, rest) = (text[..way.end], text[way.end..])
  (previous, next) = (parts.get(index - 1), parts.get(index + 1))

  var steps = List<(Int, Names)>()
  match part {
    :text(wanted) | :quoted(wanted) => {
      is_full_stop =
        wanted == "." and previous?.sort() is some(:int | :hex) and next is none | some(:gap)
      if rest.starts_with(wanted) and not (is_full_stop and rest is ['.', '0'..='9', ..]) {
        steps.push((wanted.size, way.names))
      }
    }
    :space => {
      size = rest.find_where(byte => byte is not ' ' | '\t') else rest.size
      may_be_empty =
        before.last() is some(' ' | '\t') or previous == :line_start or next == :line_end
      if size > 0 or may_be_empty { steps.push((size, way.names)) }
    }
    // As little as will do is none, at the front.
    :gap if parts[..index].all(earlier => earlier == :gap) => steps.push((0, way.names))
    :gap => for size in 0..=rest.cut('\n').0.size { steps.push((size, way.names)) }
    :line_start => if before.last() is none | some('\n') { steps.push((0, way.names)) }
    :line_end => if rest.is_empty() or rest.starts_with("\n") or rest.starts_with("\r\n") {
      steps.push((min(rest.size, rest.cut('\n').0.size + 1), way.names))
    }
    :any_token(_) | :capture(_) | :reuse(_, _) | :formula(_) => {
      sort = part.sort() else panic("a placeholder has a sort")
      sizes: List<Int> = if sort == :amount {
        size = amount_size(text, way.end, spelled_at_end(parts[..index]), is_spelled_out(next))
        if size is some(only) { [only] } else { [] }
      } else {
        token_sizes(sort, before, rest, previous, next)
      }

      for size in sizes {
        var names = copy way.names
        var value = value_of(sort, rest[..size])
        if ends_in_signed_prefix(sort, text[..way.end + size], way.spelled_from) {
          value = shown(parts_of(value).neg())
        }

        if part is :capture(name) { names[name] = value }
        if part is :reuse(name, offset) and value != plus(names[name], offset) { continue }
        if part is :formula(words) and value != shown(work_out(words, names)) { continue }
        steps.push((size, names))
      }
    }
  }

  is_spelled = part.spelling() is not none or part.sort() == :word
  steps.flat_map(((size, names)) => {
    end = way.end + size
    spelled_from = if is_spelled { way.spelled_from } else { end }
    extend(Way { ..way, end, spelled_from, names }, parts, index + 1, text)
  })
}

// Whether the text ends in a minus that's neither a dash nor spelled out, one prefix and a number.
fn ends_in_signed_prefix(sort: Sort, text: [u8], spelled_from: Int) -> Bool {
  for at in reverse 0..spelled_from {
    rest = text[at..].strip_prefix("-") else text[at..].strip_prefix("−") else continue
    return not ends_in_word(text[..at]) and match sort {
      :amount => is_prefixed_amount(rest)
      :hex => text[at..] is ['-', '0', 'x' | 'X', ..] and is_token(:hex, rest)
      :word | :int => false
    }
  }

  false
}

fn Part.sort(self) -> Sort? {
  match self {
    :any_token(sort) => sort
    :capture(name) | :reuse(name, _) => sort_of(name)
    :formula(words) if words.any(word => sort_of(word) == :amount) => :amount
    :formula(words) => sort_of(words[0])
    else => none
  }
}

fn Part.spelling(self) -> Text? {
  if self is :text(text) | :quoted(text) { text } else { none }
}

fn spelled_at_end(parts: [Part]) -> Text {
  start = (parts.find_last_where(part => part.spelling() is none) else -1) + 1
  parts[start..].filter_map(part => part.spelling()).join("")
}

fn is_spelled_out(part: Part?) -> Bool {
  part is some(neighbor) and (neighbor.spelling() is not none or neighbor.sort() is not none)
}

// Returns the size of each token that a placeholder can take from the front of `rest`.
fn token_sizes(sort: Sort, before: [u8], rest: [u8], previous: Part?, next: Part?) -> List<Int> {
  if not is_spelled_out(previous) {
    if ends_in_word(before) { return [] }

    is_fraction = before.strip_suffix(".") is some(whole) and ends_in_number(whole)
    has_lost_sign =
      before.strip_suffix("-") is some(left) and not ends_in_word(left) and rest.first() != '-'
    if sort != :word and (is_fraction or has_lost_sign) { return [] }
  }

  var sizes = List<Int>()
  for size in 1..=rest.size {
    if size > 1 and not is_word_byte(rest[size - 1]) { break }
    if is_token(sort, rest[..size]) { sizes.push(size) }
  }

  // A number always has all of its digits, but spelled-out text can end a word early.
  if sort == :word and is_spelled_out(next) { return sizes }
  size = sizes.last() else return []
  after = rest[size..]
  goes_on = begins_in_word(after) or sort != :word and after is ['.', '0'..='9', ..]
  if goes_on and not is_spelled_out(next) { [] } else { [size] }
}

fn is_word_byte(byte: u8) -> Bool {
  byte.is_letter() or byte.is_digit() or byte == '_' or "é".bytes.has(byte)
}

pub fn begins_in_word(text: [u8]) -> Bool { text.first() is some(byte) and is_word_byte(byte) }

pub fn ends_in_word(text: [u8]) -> Bool { text.last() is some(byte) and is_word_byte(byte) }

fn ends_in_number(text: [u8]) -> Bool {
  for at in 0..text.size {
    if text[at..] is ['0', 'x' | 'X', ..] and is_token(:hex, text[at..]) { return true }
  }

  text.last() is some('0'..='9')
}

fn is_token(sort: Sort, bytes: [u8]) -> Bool {
  if sort == :word { return bytes.all(is_word_byte) and bytes.utf8() is not none }
  digits = digits_of(sort, bytes)
  not digits.is_empty() and digits.all(digit => digit.to_digit(sort.radix()) is not none)
}

fn Sort.radix(self) -> Int {
  if self == :hex { 16 } else { 10 }
}

fn digits_of(sort: Sort, bytes: [u8]) -> [u8] {
  unsigned = bytes.strip_prefix("-") else bytes
  if sort == :int { return unsigned }
  unsigned.strip_prefix("0x") else unsigned.strip_prefix("0X") else unsigned
}

fn value_of(sort: Sort, token: [u8]) -> Text {
  if sort == :word { return token.utf8_lossy() }
  if sort == :amount { return shown(parts_of(token.utf8_lossy())) }

  var number = Integer.from_int(0)
  for digit in digits_of(sort, token) {
    number = number.mul_int(sort.radix()).add_int(digit.to_digit(16) else panic("a digit"))
  }

  number.mul_int(if token[0] == '-' { -1 } else { 1 }).decimal()
}

fn plus(value: Str, offset: Int) -> Text {
  if offset == 0 { return value }
  shown(parts_of(value).add(parts_of("{offset}")))
}

// Whether there's no telling where one of the parts ends and the next begins.
pub fn run_together(parts: [Part]) -> Bool {
  for index, next in parts[1..] {
    first_byte = next.spelling().map(text => text[0])
    if parts[index] == :space and first_byte is some(' ' | '\t') { return true }

    sort = parts[index].sort() else continue
    if next.sort() is some(next_sort) and (sort == :word or next_sort != :word) { return true }
    if sort != :word and first_byte is some(byte) and byte.to_digit(sort.radix()) is not none {
      return true
    }

    after = parts[index + 1..].map(part => part.spelling() else " ").join("")
    if sort == :amount and after.bytes is [',' | '.', '0'..='9', ..] { return true }
  }

  false
}
