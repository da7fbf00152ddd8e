// A script, and how it's read. Each line is blank, a comment or `keyword: pattern`.
import ./names { Name, Scope, Slot }
import ./pattern { Pattern }
import ./pattern_parser

pub table Keyword | word: Str {
  check           | "check"
  next            | "next"
  unordered       | "unordered"
  forbid          | "not"
  heading         | "heading"
  section         | "section"
}

pub data Check {
  line: Int,
  source: Text,
  keyword: Keyword,
  pattern: Pattern,

  // Whether it's placed together with the expected check before it, in a run or a group.
  is_joined: Bool = false,
}

pub spec fn Check.leaves_alone(self, earlier: Check) -> Bool {
  every slot: Slot {
    not (@pattern.captures(slot) and earlier.pattern.mentions(slot))
  }
}

pub data Script {
  headings: List<Pattern> = [],
  top: Section = Section {},        // The checks before the first label.
  sections: List<Section> = [],     // Each has its label as its first expected check.
  names: List<Name> = [],           // Indexed by slot.
  shared_slots: Set<Slot> = Set(),  // Those that the top captures for the sections.
}

pub type Section {
  // The checks that have to match, in the script's order.
  pub readonly expected: List<Check> = [],
  pub readonly forbidden: List<Ban> = [],
}
  claim every j, check in @expected {
    every i in 0..j { @expected[i].line < check.line }
  }

  // A ban comes after just the expected checks that are above it in the script.
  claim every ban in @forbidden {
    ban.after <= @expected.size and every i, check in @expected {
      if i < ban.after { check.line < ban.check.line } else { ban.check.line < check.line }
    }
  }

  // A check never captures into a slot that an earlier one relies on.
  claim every j, check in @expected {
    every i in 0..j { check.leaves_alone(@expected[i]) }
  }

  // An adjacent check has something to be adjacent to, and no other check is put in a run.
  claim every i, check in @expected {
    if check.keyword == :next { i > 0 }
  }
  claim every i, check in @expected {
    if check.is_joined {
      i > 0 and match check.keyword {
        :next => @expected[i - 1].keyword is :check | :next
        :unordered => @expected[i - 1].keyword == :unordered
        else => false
      }
    }
  }

  // An adjacent check is placed together with a `check:` or a `next:` just before it.
  claim every i in 1..@expected.size {
    if @expected[i].keyword == :next and @expected[i - 1].keyword is :check | :next {
      @expected[i].is_joined
    }
  }

  // Consecutive unordered checks are one group, unless there's a ban between them.
  claim every i in 1..@expected.size {
    if @expected[i - 1].keyword == :unordered and @expected[i].keyword == :unordered {
      @expected[i].is_joined == every ban in @forbidden { ban.after != i }
    }
  }

  // The judge stops at the first ban that it can't reach.
  claim every j, ban in @forbidden {
    every i in 0..j { @forbidden[i].after <= ban.after }
  }

// A `not:` check, and how many expected checks come before it.
pub data Ban { check: Check, after: Size }

// Why a script was refused, and at which of its lines, counted from 1.
pub data ScriptError { line: Int, reason: Text }

ScriptError is Shown {
  fn text(self) -> Text { "script line {@line}: {@reason}" }
}

pub fn parse(source: Str) -> Script fails ScriptError {
  // No line is skipped or mistaken for another kind, and each check is in its own section.
  claim if succeeds {
    every index, line in source.lines() { result.heeds(line, index + 1) }
  }

  // No check hides behind a carriage return, in a comment or in a line that has no quotes.
  claim if succeeds {
    every line in source.lines() {
      if line.has('\r') { not is_comment_or_blank(line) and line.contains(`[["`) }
    }
  }

  claim if succeeds {
    result.headings.size == source.lines().count(line => is_heading(line))
  }

  claim if succeeds { result.has_labels() and result.sections_leave_top_alone() }

  var script = Script {}, scope = Scope {}
  lines = source.lines()
  for index, line in lines {
    invariant script.is_above(index + 1)
    invariant scope.is_sound() and script.has_slots_below(scope.names.size)

    if has_stray_return(line) {
      fail ScriptError {
        line: index + 1,
        reason: "there's a carriage return with no line feed after it: end each line with LF or CR LF",
      }
    }

    if line.is_blank() or line.trim().starts_with("#") { continue }
    script.add(parse_check(line.trim(), index + 1, edit scope))
  }

  if not script.has_checks() { fail ScriptError { line: 1, reason: "there are no checks" } }

  // Only the text above the first heading would be checked.
  if script.sections.is_empty() and not script.headings.is_empty() {
    fail ScriptError { line: lines.size, reason: "there's a `heading:`, but no `section:`" }
  }

  if scope.shared is some(shared) { script.shared_slots = Set.of(shared.values()) }
  script.names = scope.names
  script
}

// Such a CR may have been meant to end the line, and whatever follows it would go unchecked.
fn has_stray_return(line: Str) -> Bool {
  claim if line.has('\r') and (is_comment_or_blank(line) or not line.contains(`[["`)) { result }

  if line.is_blank() or line.trim().starts_with("#") { return line.has('\r') }
  pattern_parser.outside_quotes(line).any(text => text.has('\r'))
}

fn Script.has_checks(self) -> Bool {
  not (@top.expected.is_empty() and @top.forbidden.is_empty() and @sections.is_empty())
}

fn Script.add(edit self, take check: Check) fails ScriptError {
  proved require @is_above(check.line) and not check.is_joined
  proved require @top.is_left_alone_by(check)
    and every section in @sections { section.is_left_alone_by(check) }

  claim if (old self).has_labels() { @has_labels() }
  claim if (old self).sections_leave_top_alone() { @sections_leave_top_alone() }
  claim every end: Int {
    if (old self).has_slots_below(end) and (old check).pattern.keeps_to(0, end) {
      @has_slots_below(end)
    }
  }

  claim @is_above((old check).line + 1)
  claim if succeeds {
    @headings.size == (old @headings).size + Int((old check).keyword == :heading)
  }

  claim if succeeds and (old check).keyword != :heading {
    @has_line((old check).line, (old check).keyword)
  }

  claim every earlier: Int {
    every keyword: Keyword {
      if earlier < (old check).line and (old self).has_line(earlier, keyword) {
        @has_line(earlier, keyword)
      }
    }
  }

  line = check.line
  match check.keyword {
    :heading => {
      if @has_checks() {
        fail ScriptError { line, reason: "`heading:` has to come before any check" }
      }

      @headings.push(check.pattern)
    }
    :section => {
      if @headings.is_empty() {
        fail ScriptError {
          line,
          reason: "`section:` needs the script to begin with a `heading:`, as in `heading: [[^]]fn`",
        }
      }

      @sections.push(Section { expected: [check] })
    }
    :check | :next | :unordered | :forbid => {
      if edit @sections.last() is some(section) { section.add(check) } else { @top.add(check) }
    }
  }
}

fn Section.add(edit self, take check: Check) fails ScriptError {
  proved require @is_above(check.line) and @is_left_alone_by(check)

  claim every i, each in @expected {
    each.pattern
      == if i < (old @expected).size { (old @expected)[i].pattern } else { (old check).pattern }
  }

  claim @is_above((old check).line + 1)
  claim if not (old @expected).is_empty() {
    not @expected.is_empty() and identical(@expected[0], (old @expected)[0])
  }

  claim if succeeds { @has_line((old check).line, (old check).keyword) }
  claim every line: Int {
    every keyword: Keyword {
      if (old self).has_line(line, keyword) { @has_line(line, keyword) }
    }
  }

  if check.keyword == :next and @expected.is_empty() {
    fail ScriptError { line: check.line, reason: "`next:` needs a match before it" }
  }

  if check.keyword == :forbid {
    @forbidden.push(Ban { check, after: @expected.size })
  } else {
    @expected.push(Check { ..check, is_joined: @would_join(check.keyword) })
  }
}

fn Section.would_join(self, keyword: Keyword) -> Bool {
  previous = @expected.last() else return false
  match (previous.keyword, keyword) {
    (:check | :next, :next) => true

    // A ban needs a neighbor on each side, so it divides a group in two.
    (:unordered, :unordered) => @forbidden.last()?.after != @expected.size
    else => false
  }
}

fn parse_check(source: Str, line: Int, edit scope: Scope) -> Check fails ScriptError {
  proved require scope.is_sound()

  claim if succeeds {
    scope.is_sound()
      and scope.names.size >= (old scope).names.size
      and result.pattern.keeps_to((old scope).names.size, scope.names.size)
  }

  claim if succeeds {
    result.line == line and keyword_of(source) == result.keyword and not result.is_joined
  }

  (word, rest) = source.cut(':')

  // If other lines were ignored, a mistyped keyword would turn its check off.
  keyword = Keyword.all.first_where(each => each.word == word) else {
    keywords = Keyword.all.map(each => "{each.word}:").join(" ")
    fail ScriptError { line, reason: "a line has to begin with # or one of {keywords}" }
  }

  pattern_source = rest else fail ScriptError { line, reason: "`{word}` needs a colon after it" }

  // As part of the pattern, a comment would keep these from matching, and nobody would notice.
  if keyword is :forbid | :heading and has_comment(pattern_source) {
    fail ScriptError {
      line,
      reason: `a comment can't follow a pattern: move it to its own line, or write [["#"]] for a #`,
    }
  }

  if keyword == :section { scope.begin_section() }

  // A ban or a heading has no one match to capture from, so its names end with its line.
  outer_names = if keyword is :forbid | :heading { some(scope.visible) } else { none }
  has_whole_words = keyword == :section
  pattern = pattern_parser.parse(pattern_source, line, edit scope, has_whole_words) catch e {
    fail ScriptError { line, reason: e.reason }
  }

  if outer_names is some(visible) { scope.visible = visible }
  Check { line, source, keyword, pattern }
}

fn has_comment(pattern_source: Str) -> Bool {
  pattern_parser.outside_quotes(pattern_source.trim())
    .any(text => text.replace("\t", " ").contains(" # "))
}

// Whether the script has what this line of its source asks for. Headings are counted separately.
spec fn Script.heeds(self, line: Str, number: Int) -> Bool {
  is_comment_or_blank(line)
    or keyword_of(line.trim()) is some(keyword)
      and (keyword == :heading or @has_line(number, keyword))
}

spec fn is_comment_or_blank(line: Str) -> Bool { line.is_blank() or line.trim().starts_with("#") }

spec fn is_heading(line: Str) -> Bool {
  not is_comment_or_blank(line) and keyword_of(line.trim()) == :heading
}

// Returns the keyword that's before the line's first colon.
spec fn keyword_of(line: [u8]) -> Keyword? {
  word = line.cut(':').0
  if word == "check" { return :check }
  if word == "next" { return :next }
  if word == "unordered" { return :unordered }
  if word == "not" { return :forbid }
  if word == "heading" { return :heading }
  if word == "section" { return :section }
  none
}

// The line is a check of the section whose label is nearest above it, or else of the top. A label
// begins a section.
spec fn Script.has_line(self, line: Int, keyword: Keyword) -> Bool {
  (if @sections.is_empty() or line < @sections[0].label_line() { @top.has_line(line, keyword) })
    and (keyword != :section or any section in @sections { section.label_line() == line })
    and every i, section in @sections {
      is_last = i + 1 == @sections.size
      if section.label_line() <= line and (is_last or line < @sections[i + 1].label_line()) {
        section.has_line(line, keyword)
      }
    }
}

spec fn Section.has_line(self, line: Int, keyword: Keyword) -> Bool {
  if keyword == :forbid {
    any ban in @forbidden { ban.check.line == line }
  } else {
    any check in @expected { check.line == line and check.keyword == keyword }
  }
}

spec fn Script.has_labels(self) -> Bool {
  every section in @sections { section.expected.first()?.keyword == :section }
}

spec fn Section.label_line(self) -> Int { @expected.first()?.line else 0 }

// All of its checks come before this line.
spec fn Script.is_above(self, line: Int) -> Bool {
  @top.is_above(line)
    and every section in @sections { not section.expected.is_empty() and section.is_above(line) }
}

spec fn Section.is_above(self, line: Int) -> Bool {
  (every check in @expected { check.line < line })
    and every ban in @forbidden { ban.check.line < line }
}

// No section captures into a slot that it may have been handed by the top.
pub spec fn Script.sections_leave_top_alone(self) -> Bool {
  every section in @sections {
    every check in section.expected { @top.is_left_alone_by(check) }
  }
}

spec fn Section.is_left_alone_by(self, check: Check) -> Bool {
  every earlier in @expected { check.leaves_alone(earlier) }
}

spec fn Script.has_slots_below(self, end: Int) -> Bool {
  @top.has_slots_below(end) and every section in @sections { section.has_slots_below(end) }
}

spec fn Section.has_slots_below(self, end: Int) -> Bool {
  every check in @expected { check.pattern.keeps_to(0, end) }
}
