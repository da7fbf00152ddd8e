// Divides a text at its headings, and judges each labeled section by itself.
import ./fault { Fault }
import ./judge { Outcome }
import ./meaning { occurs_at, occurs_in }
import ./names { Slot, Values }
import ./pattern { Pattern }
import ./reuse { any_captures, any_mentions, are_updated, bind_own_names, leaves_room, remember }
import ./script { Check, Script, Section }
import ./search { Match, first_match, has_bindings }
import ./span { Span, line_of, line_start, next_line_start }

pub data Outcomes { headings: List<Span>, top: Outcome, sections: List<Outcome> }

pub fn judge_script(script: Script, text: [u8], max_group_steps: Size) -> Outcomes {
  claim result.sections.size == script.sections.size
  claim identical(result.headings, find_headings(script.headings, text))
  claim identical(result.top, judge_top(script.top, text, result.headings, max_group_steps))
  claim every index, outcome in result.sections {
    identical(
      outcome,
      judge_labeled(
        script.sections[index],
        text,
        result.headings,
        Inherited.new(script.shared_slots, result.top),
        max_group_steps,
      ),
    )
  }

  // The top covers all the text above the headings, and a section all that's under its own.
  claim result.top.extent.start == 0
    and result.top.extent.end == (result.headings.first()?.start else text.size)
  claim every index, outcome in result.sections {
    if outcome.fault is none {
      is_under_label(
        outcome.extent,
        script.sections[index],
        text,
        result.headings,
        Inherited.new(script.shared_slots, result.top).values,
      )
    }
  }

  // Whatever passes does meet its checks.
  claim if result.top.fault is none { result.top.meets(script.top, text) }
  claim if script.sections_leave_top_alone() {
    every index, outcome in result.sections {
      if outcome.fault is none { outcome.meets(script.sections[index], text) }
    }
  }

  // A name that's captured at the top has that same value in each section.
  claim if script.sections_leave_top_alone() and result.top.fault is none {
    every outcome in result.sections {
      every slot: Slot {
        if outcome.fault is none and any_captures(script.top.expected, slot) {
          outcome.values.get(slot) == result.top.values.get(slot)
        }
      }
    }
  }

  headings = find_headings(script.headings, text)
  top = judge_top(script.top, text, headings, max_group_steps)
  inherited = Inherited.new(script.shared_slots, top)
  prove if script.sections_leave_top_alone() {
    every section in script.sections { leaves_room(inherited.values, section.expected) }
  }

  sections = script.sections.map(
    section => judge_labeled(section, text, headings, inherited, max_group_steps)
  )
  Outcomes { headings, top, sections }
}

// Returns the lines that match any of the patterns, in order. Labels have no part in this, or one
// that's missing would make the section above it longer.
fn find_headings(patterns: [Pattern], text: [u8]) -> List<Span> {
  claim every pattern in patterns { covers(result, pattern, text, text.size) }
  claim every heading in result { is_heading(heading, patterns, text) }
  claim every j, heading in result {
    every i in 0..j { result[i].start <= heading.start }
  }

  var headings = List<Span>()
  for index, pattern in patterns {
    invariant every i in 0..index { covers(headings, patterns[i], text, text.size) }
    invariant every heading in headings { is_heading(heading, patterns, text) }

    var rest = Span { start: 0, end: text.size }
    while first_match(pattern, text, rest, Values()) is some(found) {
      invariant rest.end == text.size and covers(headings, pattern, text, rest.start)
      invariant every i in 0..index { covers(headings, patterns[i], text, text.size) }

      rest.start = next_line_start(text, found.start)
      headings.push(Span { start: line_start(text, found.start), end: rest.start })
    }
  }

  headings.sort_by(heading => heading.start)
  headings.dedup()
  headings
}

// Wherever the pattern occurs before `end`, that's in one of the headings.
spec fn covers(headings: [Span], pattern: Pattern, text: [u8], end: Int) -> Bool {
  every at in 0..end {
    if occurs_at(pattern, text, at, text.size, Values()) {
      any heading in headings { heading.start <= at < heading.end }
    }
  }
}

// It's the whole of a line on which one of the patterns matches.
spec fn is_heading(heading: Span, patterns: [Pattern], text: [u8]) -> Bool {
  any pattern in patterns {
    any found: Match {
      found.is_of(pattern, text, Values()) and every at in 0..text.size {
        (heading.start <= at < heading.end) == (line_of(text, at) == line_of(text, found.start))
      }
    }
  }
}

// The extent is all of the text from a heading to the next, and the label is in no other.
spec fn is_under_label(
  extent: Span,
  section: Section,
  text: [u8],
  headings: [Span],
  known: Values,
) -> Bool {
  label = section.expected.first() else return false
  any index, heading in headings {
    extent.start == heading.start
      and extent.end == (headings.get(index + 1)?.start else text.size)
      and (any found: Match {
        found.is_inside(heading) and found.is_of(label.pattern, text, known)
      })
      and every i, other in headings {
        i == index or not occurs_in(label.pattern, text, other, known)
      }
  }
}

fn judge_top(top: Section, text: [u8], headings: [Span], max_group_steps: Size) -> Outcome {
  above_headings = Span { start: 0, end: headings.first()?.start else text.size }
  judge.judge(top, text, above_headings, Values(), max_group_steps)
}

// What the checks above the first label hand down to every section.
type Inherited { values: Values, missing: Set<Slot> }

// A step that didn't fit may have tried some values, but it captured none.
fn Inherited.new(shared_slots: Set<Slot>, top: Outcome) -> Inherited {
  claim every slot: Slot {
    result.values.has(slot) == any found in top.matches { found.binds(slot) }
  }

  claim if every found in top.matches { has_bindings(top.values, found.bindings) } {
    every slot: Slot {
      if result.values.has(slot) { result.values.get(slot) == top.values.get(slot) }
    }
  }

  var values = Values()
  for found in top.matches { remember(found, edit values) }
  Inherited { values, missing: shared_slots.difference(Set.of(values.keys())) }
}

fn Inherited.lets_down(self, check: Check) -> Bool {
  check.pattern.slots.any(slot => @missing.has(slot))
}

// The section's first expected check is its label, which has to match exactly one heading.
fn judge_labeled(
  section: Section,
  text: [u8],
  headings: [Span],
  inherited: Inherited,
  max_group_steps: Size,
) -> Outcome {
  claim if result.fault is none and leaves_room(inherited.values, section.expected) {
    result.meets(section, text) and are_updated(inherited.values, result.values, section.expected)
  }

  claim if result.fault is none {
    is_under_label(result.extent, section, text, headings, inherited.values)
  }

  extent = locate(section, text, headings, inherited) catch fault {
    return Outcome { extent: fault.region, values: inherited.values, fault }
  }

  judge.judge(section, text, extent, inherited.values, max_group_steps)
}

fn locate(section: Section, text: [u8], headings: [Span], inherited: Inherited) -> Span
    fails Fault {
  claim if succeeds {
    is_under_label(result, section, text, headings, inherited.values)
  }

  whole = Span { start: 0, end: text.size }

  // A search would let a name that has no value match anything.
  checks = section.expected + section.forbidden.map(ban => ban.check)
  if checks.filter(check => inherited.lets_down(check)).min_by(check => check.line) is some(check) {
    fail Fault { check, problem: :never_captured, region: whole }
  }

  label = section.expected[0]
  var matching = List<Size>()
  for index, heading in headings {
    invariant every i in 0..index {
      matching.has(i) or not occurs_in(label.pattern, text, headings[i], inherited.values)
    }

    invariant every i in matching {
      i < index and any found: Match {
        found.is_inside(headings[i]) and found.is_of(label.pattern, text, inherited.values)
      }
    }

    if first_match(label.pattern, text, heading, inherited.values) is not none {
      matching.push(index)
    }
  }

  match matching {
    [index] => Span {
      start: headings[index].start,
      end: headings.get(index + 1)?.start else text.size,
    }
    [] => {
      found_at = first_match(label.pattern, text, whole, inherited.values)?.start
      fail Fault { check: label, problem: :no_such_heading, region: whole, found_at }
    }
    [first, second, ..] => {
      region = Span { start: headings[first].start, end: headings[second].end }
      fail Fault {
        check: label,
        problem: :several_headings,
        region,
        found_at: headings[second].start,
      }
    }
  }
}
