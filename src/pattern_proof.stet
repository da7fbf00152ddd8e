// The terms in which claims describe a pattern's slots.
part of pattern

// No slot is captured twice, or reused before it's captured.
pub spec fn captures_come_first(pieces: [Piece]) -> Bool {
  every j, piece in pieces {
    (if piece is :token(_, :capture(slot) | :formula(slot, ..)) {
      every i in 0..j { not pieces[i].mentions(slot) }
    }) and if piece is :token(_, :formula(slot, formula, _)) { not formula.mentions(slot) }
  }
}

pub spec fn Pattern.mentions(self, slot: Slot) -> Bool {
  any piece in @pieces { piece.mentions(slot) }
}

pub spec fn Piece.mentions(self, slot: Slot) -> Bool {
  @slot() == slot or self is :token(_, :formula(_, formula, _)) and formula.mentions(slot)
}

pub spec fn Pattern.captures(self, slot: Slot) -> Bool {
  any piece in @pieces { piece.captures(slot) }
}

pub spec fn Piece.captures(self, slot: Slot) -> Bool {
  self is :token(_, :capture(own) | :formula(own, ..)) and own == slot
}

// It mentions only slots below `end`, and captures none below `first_new`.
pub spec fn Piece.keeps_to(self, first_new: Int, end: Int) -> Bool {
  (if @slot() is some(slot) { slot < end and (first_new <= slot or not @captures(slot)) })
    and if self is :token(_, :formula(own, formula, _)) { formula.is_below(own) }
}

pub spec fn Pattern.keeps_to(self, first_new: Int, end: Int) -> Bool {
  every piece in @pieces { piece.keeps_to(first_new, end) }
}

pub spec fn Pattern.has_twice(self, slot: Slot) -> Bool {
  any j, piece in @pieces {
    piece.mentions(slot) and any i in 0..j { @pieces[i].mentions(slot) }
  }
}

// A search for the pattern may have no value for one of the formula's names.
pub spec fn Pattern.is_open(self, formula: Formula, known: Values) -> Bool {
  any slot: Slot {
    formula.mentions(slot) and not known.has(slot) and not @captures(slot)
  }
}

spec fn Piece.slot_list(self) -> [Slot] {
  claim every slot: Slot { result.has(slot) == @mentions(slot) }

  if self is :token(_, :formula(slot, formula, _)) {
    return formula.terms.flat_map(term => term.slots) + [slot]
  }

  if @slot() is some(slot) { [slot] } else { [] }
}

proof fn has_mentioned_slot(pieces: [Piece], index: Size, slot: Slot) {
  require index < pieces.size

  claim if pieces[index].mentions(slot) {
    pieces.flat_map(each => each.slot_list()).count(other => other == slot) > 0
  }
}

proof fn counts_a_slot_twice(pattern: Pattern, slot: Slot) {
  claim if pattern.has_twice(slot) { pattern.slots.count(other => other == slot) > 1 }

  prove every j, piece in pattern.pieces {
    every i in 0..j {
      if piece.mentions(slot) and pattern.pieces[i].mentions(slot) {
        pattern.slots.count(other => other == slot) > 1
      }
    }
  } by {
    has_mentioned_slot(pattern.pieces[j..], 0, slot)
    has_mentioned_slot(pattern.pieces[..j], i, slot)
  }
}
