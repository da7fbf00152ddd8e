// A script, and how it's read. Each line is blank, a comment or `keyword: pattern`.
import ./names { Scope }
import ./pattern as patterns { Pattern }

pub table Keyword | word: Str {
  check           | "check"
  next            | "next"
  unordered       | "unordered"
  forbid          | "not"
}

pub data Check {
  line: Int,
  source: Text,
  keyword: Keyword,
  pattern: Pattern,

  // Whether it's placed together with the expected check before it, in a run or a group.
  is_joined: Bool = false,
}

pub data Section {
  // The checks that have to match, in the script's order.
  expected: List<Check> = [],
  forbidden: List<Ban> = [],
}

// A `not:` check, and how many expected checks come before it.
pub data Ban { check: Check, after: Size }

// Why a script was refused, and at which of its lines, counted from 1.
pub data ScriptError { line: Int, reason: Text }

ScriptError is Shown {
  fn text(self) -> Text { "script line {@line}: {@reason}" }
}

pub fn parse(script: Str) -> Section fails ScriptError {
  var section = Section {}, scope = Scope {}
  for index, line in script.lines() {
    source = line.trim()
    if source.is_empty() or source.starts_with("#") { continue }
    section.add(parse_check(source, index + 1, edit scope))
  }

  if section.expected.is_empty() and section.forbidden.is_empty() {
    fail ScriptError { line: 1, reason: "there are no checks" }
  }

  section
}

fn Section.add(edit self, take check: Check) fails ScriptError {
  if check.keyword == :next and @expected.is_empty() {
    fail ScriptError { line: check.line, reason: "`next:` needs a match before it" }
  }

  if check.keyword == :forbid {
    @forbidden.push(Ban { check, after: @expected.size })
  } else {
    @expected.push(Check { ..check, is_joined: @would_join(check.keyword) })
  }
}

fn Section.would_join(self, keyword: Keyword) -> Bool {
  previous = @expected.last() else return false
  match (previous.keyword, keyword) {
    (:check, :next) => true
    (:next, :next) => previous.is_joined

    // A ban needs a neighbor on each side, so it divides a group in two.
    (:unordered, :unordered) => @forbidden.last()?.after != @expected.size
    else => false
  }
}

fn parse_check(source: Str, line: Int, edit scope: Scope) -> Check fails ScriptError {
  (word, rest) = source.cut(':')

  // If other lines were ignored, a mistyped keyword would turn its check off.
  keyword = Keyword.all.first_where(each => each.word == word) else {
    keywords = Keyword.all.map(each => "{each.word}:").join(" ")
    fail ScriptError { line, reason: "a line has to begin with # or one of {keywords}" }
  }

  pattern_source = rest else fail ScriptError { line, reason: "`{word}` needs a colon after it" }

  // A forbidden fragment has no match to capture from, so its names end with its line.
  outer_names = if keyword == :forbid { some(scope.visible) } else { none }
  pattern = patterns.parse(pattern_source, line, edit scope) catch e {
    fail ScriptError { line, reason: e.reason }
  }

  if outer_names is some(visible) { scope.visible = visible }
  Check { line, source, keyword, pattern }
}
