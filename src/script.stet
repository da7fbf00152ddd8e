// A script, and how it's read. Each line is blank, a comment or `keyword: pattern`.
import ./names { Name, Scope, Slot }
import ./pattern as patterns { Pattern }

pub table Keyword | word: Str {
  check           | "check"
  next            | "next"
  unordered       | "unordered"
  forbid          | "not"
  heading         | "heading"
  section         | "section"
}

pub data Check {
  line: Int,
  source: Text,
  keyword: Keyword,
  pattern: Pattern,

  // Whether it's placed together with the expected check before it, in a run or a group.
  is_joined: Bool = false,
}

pub data Script {
  headings: List<Pattern> = [],
  top: Section = Section {},        // The checks before the first label.
  sections: List<Section> = [],     // Each has its label as its first expected check.
  names: List<Name> = [],           // Indexed by slot.
  shared_slots: Set<Slot> = Set(),  // Those that the top captures for the sections.
}

pub data Section {
  // The checks that have to match, in the script's order.
  expected: List<Check> = [],
  forbidden: List<Ban> = [],
}

// A `not:` check, and how many expected checks come before it.
pub data Ban { check: Check, after: Size }

// Why a script was refused, and at which of its lines, counted from 1.
pub data ScriptError { line: Int, reason: Text }

ScriptError is Shown {
  fn text(self) -> Text { "script line {@line}: {@reason}" }
}

pub fn parse(source: Str) -> Script fails ScriptError {
  var script = Script {}, scope = Scope {}
  lines = source.lines()
  for index, line in lines {
    if line.is_blank() or line.trim().starts_with("#") { continue }
    script.add(parse_check(line.trim(), index + 1, edit scope))
  }

  if not script.has_checks() { fail ScriptError { line: 1, reason: "there are no checks" } }

  // Only the text above the first heading would be checked.
  if script.sections.is_empty() and not script.headings.is_empty() {
    fail ScriptError { line: lines.size, reason: "there's a `heading:`, but no `section:`" }
  }

  if scope.shared is some(shared) { script.shared_slots = Set.of(shared.values()) }
  script.names = scope.names
  script
}

fn Script.has_checks(self) -> Bool {
  not (@top.expected.is_empty() and @top.forbidden.is_empty() and @sections.is_empty())
}

fn Script.add(edit self, take check: Check) fails ScriptError {
  line = check.line
  match check.keyword {
    :heading => {
      if @has_checks() {
        fail ScriptError { line, reason: "`heading:` has to come before any check" }
      }

      @headings.push(check.pattern)
    }
    :section => {
      if @headings.is_empty() {
        fail ScriptError {
          line,
          reason: "`section:` needs the script to begin with a `heading:`, as in `heading: [[^]]fn`",
        }
      }

      @sections.push(Section { expected: [check] })
    }
    :check | :next | :unordered | :forbid => {
      if edit @sections.last() is some(section) { section.add(check) } else { @top.add(check) }
    }
  }
}

fn Section.add(edit self, take check: Check) fails ScriptError {
  if check.keyword == :next and @expected.is_empty() {
    fail ScriptError { line: check.line, reason: "`next:` needs a match before it" }
  }

  if check.keyword == :forbid {
    @forbidden.push(Ban { check, after: @expected.size })
  } else {
    @expected.push(Check { ..check, is_joined: @would_join(check.keyword) })
  }
}

fn Section.would_join(self, keyword: Keyword) -> Bool {
  previous = @expected.last() else return false
  match (previous.keyword, keyword) {
    (:check, :next) => true
    (:next, :next) => previous.is_joined

    // A ban needs a neighbor on each side, so it divides a group in two.
    (:unordered, :unordered) => @forbidden.last()?.after != @expected.size
    else => false
  }
}

fn parse_check(source: Str, line: Int, edit scope: Scope) -> Check fails ScriptError {
  (word, rest) = source.cut(':')

  // If other lines were ignored, a mistyped keyword would turn its check off.
  keyword = Keyword.all.first_where(each => each.word == word) else {
    keywords = Keyword.all.map(each => "{each.word}:").join(" ")
    fail ScriptError { line, reason: "a line has to begin with # or one of {keywords}" }
  }

  pattern_source = rest else fail ScriptError { line, reason: "`{word}` needs a colon after it" }

  if keyword == :section { scope.begin_section() }

  // A ban or a heading has no one match to capture from, so its names end with its line.
  outer_names = if keyword is :forbid | :heading { some(scope.visible) } else { none }
  pattern = patterns.parse(pattern_source, line, edit scope) catch e {
    fail ScriptError { line, reason: e.reason }
  }

  if outer_names is some(visible) { scope.visible = visible }
  Check { line, source, keyword, pattern }
}
