// How names get their values, and why a match stays true as later checks capture more.
import ./fitting { all_agree }
import ./formula { keeps_its_value }
import ./meaning { balances, matches_at, rest_matches }
import ./names { Slot, Values }
import ./pattern { Pattern, Piece }
import ./script { Check }
import ./search { Match, agree, has_bindings }

pub fn remember(found: Match, edit values: Values) {
  claim if agree(found.bindings, found.bindings) { has_bindings(values, found.bindings) }
  claim every slot: Slot {
    if found.binds(slot) { values.has(slot) } else { values.get(slot) == (old values).get(slot) }
  }

  for binding in found.bindings { values[binding.slot] = binding.value }
}

pub fn remember_all(matches: [Match], edit values: Values) {
  claim are_remembered(matches, old values, values)

  for found in matches { remember(found, edit values) }
}

// A check that's placed by itself comes after all of those that capture its formulas' names.
pub fn confirm_names(pattern: Pattern, known: Values) {
  claim every piece in pattern.pieces {
    if piece is :token(_, :formula(_, formula, _)) { not pattern.is_open(formula, known) }
  }

  for piece in pattern.pieces {
    if piece is :token(_, :formula(_, formula, _)) and pattern.leaves_open(formula, known) {
      panic("a formula's names are captured before it's sought")
    }
  }
}

// The fitting isn't proved to solve its equations, so its answer is checked.
pub fn confirm_formulas(checks: [Check], values: Values) {
  claim every check in checks {
    every known: Values { balances(values, known, check.pattern) }
  }

  for check in checks {
    for piece in check.pattern.pieces {
      if piece is :token(_, :formula(slot, formula, _)) {
        value = formula.value_in([], values) else panic("a formula's names have been captured")
        if values[slot].as_number() != value { panic("a formula comes to what it matched") }
      }
    }
  }
}

pub spec fn are_remembered(matches: [Match], before: Values, after: Values) -> Bool {
  (if all_agree(matches) and every found in matches { agree(found.bindings, found.bindings) } {
    every found in matches { has_bindings(after, found.bindings) }
  })
    and every slot: Slot {
      if any found in matches { found.binds(slot) } {
        after.has(slot)
      } else {
        after.get(slot) == before.get(slot)
      }
    }
}

// Each check's pattern matches its text with this one set of values. So every reuse of a name is
// of the value that was captured for it, plus its offset, and every formula is exact.
pub spec fn are_met(matches: [Match], checks: [Check], text: [u8], values: Values) -> Bool {
  matches.size <= checks.size
    and every i, found in matches { is_met(found, checks[i], text, values) }
}

pub spec fn is_met(found: Match, check: Check, text: [u8], values: Values) -> Bool {
  matches_at(check.pattern, text, found.start, found.end, values)
    and has_bindings(values, found.bindings)
    and found.binds_for(check.pattern)
}

pub spec fn bind_own_names(matches: [Match], checks: [Check]) -> Bool {
  matches.size <= checks.size and every i, found in matches { found.binds_for(checks[i].pattern) }
}

pub spec fn any_captures(checks: [Check], slot: Slot) -> Bool {
  any check in checks { check.pattern.captures(slot) }
}

pub spec fn any_mentions(checks: [Check], slot: Slot) -> Bool {
  any check in checks { check.pattern.mentions(slot) }
}

// The values changed only as placing these checks can change them.
pub spec fn are_updated(before: Values, after: Values, checks: [Check]) -> Bool {
  every slot: Slot {
    if before.has(slot) {
      after.has(slot) and (after.get(slot) == before.get(slot) or any_captures(checks, slot))
    } else {
      not after.has(slot) or any_mentions(checks, slot)
    }
  }
}

// None of the values is in a slot that these checks capture.
pub spec fn leaves_room(values: Values, checks: [Check]) -> Bool {
  every slot: Slot { not (values.has(slot) and any_captures(checks, slot)) }
}

pub spec fn capture_apart(checks: [Check]) -> Bool {
  every j, check in checks {
    every i in 0..j { check.leaves_alone(checks[i]) }
  }
}

pub proof fn stay_met(
  matches: [Match],
  checks: [Check],
  later: [Check],
  text: [u8],
  before: Values,
  after: Values,
) {
  require are_met(matches, checks, text, before), are_updated(before, after, later)
  require every i in 0..matches.size {
    every check in later { check.leaves_alone(checks[i]) }
  }

  claim are_met(matches, checks, text, after)

  prove every i, found in matches { is_met(found, checks[i], text, after) } by {
    still_matches(checks[i].pattern.pieces, 0, text, found.start, found.end, before, after)
  }
}

proof fn still_matches(
  pieces: [Piece],
  index: Int,
  text: [u8],
  start: Int,
  end: Int,
  before: Values,
  after: Values,
) {
  require every piece in pieces {
    every slot: Slot {
      if piece.mentions(slot) and before.has(slot) { after.get(slot) == before.get(slot) }
    }
  }

  decreases pieces.size - index

  claim if rest_matches(pieces, index, text, start, end, before) {
    rest_matches(pieces, index, text, start, end, after)
  }

  if 0 <= index < pieces.size {
    if pieces[index] is :token(_, :formula(_, formula, _)) {
      keeps_its_value(formula, before, after)
    }

    prove every cut in start..=end {
      if rest_matches(pieces, index + 1, text, cut, end, before) {
        rest_matches(pieces, index + 1, text, cut, end, after)
      }
    } by {
      still_matches(pieces, index + 1, text, cut, end, before, after)
    }
  }
}
