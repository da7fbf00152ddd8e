// The terms in which a search's progress is described. Callers don't need them.
part of search

// It's the same attempt as before, which may have found more matches and tried more places.
spec fn Search.carries_on(self, before: Search) -> Bool {
  identical(@pattern, before.pattern)
    and @text == before.text
    and @region == before.region
    and identical(@known, before.known)
    and @wanted == before.wanted
    and @start == before.start
    and @bindings == before.bindings
    and @found.size >= before.found.size
    and every i, found in @found {
      if i < before.found.size { found == before.found[i] } else { found.start == @start }
    }
}

// There's a way for the pieces from `index` on to match at `start`, given what's been bound.
spec fn can_finish(
  pattern: Pattern,
  text: [u8],
  limit: Int,
  known: Values,
  bindings: [Binding],
  index: Int,
  start: Int,
) -> Bool {
  any values: Values {
    respects(values, known, pattern)
      and has_repeated(values, bindings, pattern)
      and any end in start..=limit {
        rest_matches(pattern.pieces, index, text, start, end, values)
      }
  }
}

spec fn Search.can_finish(self, index: Int, start: Int) -> Bool {
  can_finish(@pattern, @text, @region.end, @known, @bindings, index, start)
}

// The same, if the piece at `index` takes the text from `start` to `cut`.
spec fn Search.can_finish_after(self, index: Int, start: Int, cut: Int) -> Bool {
  any values: Values {
    respects(values, @known, @pattern)
      and has_repeated(values, @bindings, @pattern)
      and piece_matches(@pattern.pieces, index, @text, start, cut, values)
      and any end in cut..=@region.end {
        rest_matches(@pattern.pieces, index + 1, @text, cut, end, values)
      }
  }
}

// Only the bindings of names that the pattern repeats have a say in whether the rest matches.
spec fn has_repeated(values: Values, bindings: [Binding], pattern: Pattern) -> Bool {
  every binding in bindings {
    not pattern.has_twice(binding.slot) or values.get(binding.slot) == binding.value
  }
}

// The value of a token in this role has to agree with another.
spec fn is_tied(pattern: Pattern, role: Role) -> Bool {
  role is :reuse(..) | :formula(..) or role is :capture(slot) and pattern.has_twice(slot)
}

// The current attempt has found a match.
spec fn Search.has_found(self) -> Bool { @found.last()?.start == @start }

// Nothing matches from any of the places that have been tried.
spec fn Search.are_dead_ends(self, bindings: [Binding]) -> Bool {
  every index, starts in @tried {
    every at in starts.start..starts.end {
      not can_finish(@pattern, @text, @region.end, @known, bindings, index, at)
    }
  }
}

// The pieces before `index` match from where the attempt began to `at`, and made the bindings.
spec fn Search.has_reached(self, index: Int, at: Int) -> Bool {
  @has_bound(index) and at <= @text.size and every values: Values {
    every end in at..=@text.size {
      if respects(values, @known, @pattern)
          and has_bindings(values, @bindings)
          and balances(values, @known, @pattern)
          and rest_matches(@pattern.pieces, index, @text, at, end, values) {
        rest_matches(@pattern.pieces, 0, @text, @start, end, values)
      }
    }
  }
}

spec fn Search.has_bound(self, index: Int) -> Bool {
  0 <= index <= @pattern.pieces.size
    and agree(@bindings, @bindings)
    and (every binding in @bindings {
      (any i in 0..index { @pattern.pieces[i].slot() == binding.slot })
        and (@pattern.captures(binding.slot) or not @known.has(binding.slot))
    })
    and every i in 0..index {
      if @pattern.pieces[i] is :token(_, :capture(slot) | :formula(slot, ..)) {
        any binding in @bindings { binding.slot == slot }
      }
    }
}
