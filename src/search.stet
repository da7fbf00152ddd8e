// Finds a pattern in a region of the text. A match never continues onto another line.
part search_proof, search_skipping

import ./formula { Formula, agrees_on }
import ./meaning {
  balances, is_token, matches_at, occurs_at, occurs_in, piece_matches, plays, respects,
  rest_matches, value_of,
}
import ./minus { signed_value, would_lose_minus }
import ./names { Binding, Slot, Values, look_up }
import ./number { Number }
import ./pattern { Pattern, Piece, Role, blank }
import ./span { Span }
import ./token { Kind }
import ./value { Value }
import ./word { is_inside_word }

pub data Match { start: Size, end: Size, bindings: List<Binding> } where start < end

pub spec fn Match.is_inside(self, region: Span) -> Bool {
  region.start <= @start and @end <= region.end
}

pub spec fn are_apart(a: Match, b: Match) -> Bool { max(a.start, b.start) >= min(a.end, b.end) }

pub spec fn all_inside(matches: [Match], region: Span) -> Bool {
  every found in matches { found.is_inside(region) }
}

pub spec fn has_bindings(values: Values, bindings: [Binding]) -> Bool {
  every binding in bindings { values.get(binding.slot) == binding.value }
}

// No name is given two values.
pub spec fn agree(some_bindings: [Binding], others: [Binding]) -> Bool {
  every one in some_bindings {
    every other in others { one.slot != other.slot or one.value == other.value }
  }
}

pub spec fn Match.binds(self, slot: Slot) -> Bool {
  any binding in @bindings { binding.slot == slot }
}

// It binds each name that the pattern captures, and none that it doesn't mention.
pub spec fn Match.binds_for(self, pattern: Pattern) -> Bool {
  (every binding in @bindings { pattern.mentions(binding.slot) }) and every slot: Slot {
    if pattern.captures(slot) { @binds(slot) }
  }
}

// The pattern does match here, if its names have the values that were bound or already known. A
// name that was known is only bound by capturing it. A formula with a name that's neither known nor
// captured here is left to the caller.
pub spec fn Match.is_of(self, pattern: Pattern, text: [u8], known: Values) -> Bool {
  agree(@bindings, @bindings)
    and @binds_for(pattern)
    and (every binding in @bindings {
      pattern.captures(binding.slot) or not known.has(binding.slot)
    })
    and every values: Values {
      if respects(values, known, pattern)
          and has_bindings(values, @bindings)
          and balances(values, known, pattern) {
        matches_at(pattern, text, @start, @end, values)
      }
    }
}

pub spec fn all_of(matches: [Match], pattern: Pattern, text: [u8], known: Values) -> Bool {
  every found in matches { found.is_of(pattern, text, known) }
}

// Returns the leftmost match that lies wholly inside the region.
pub fn first_match(pattern: Pattern, text: [u8], region: Span, known: Values) -> Match? {
  require region.end <= text.size

  claim if result is some(found) {
    found.is_inside(region) and found.is_of(pattern, text, known)
  }

  // It misses nothing, and so what it returns is the leftmost.
  claim if result is none { not occurs_in(pattern, text, region, known) }
  claim if result is some(found) {
    every start in region.start..found.start {
      not occurs_at(pattern, text, start, region.end, known)
    }
  }

  all_matches(pattern, text, region, known, 1).first()
}

// Returns every way in which the pattern matches inside the region, from left to right, but stops
// at `max_count` of them.
pub fn all_matches(
  pattern: Pattern,
  text: [u8],
  region: Span,
  known: Values,
  max_count: Int,
) -> List<Match> {
  require region.end <= text.size

  claim all_inside(result, region) and all_of(result, pattern, text, known)
  claim every start in region.start..region.end {
    if max_count > 0 and occurs_at(pattern, text, start, region.end, known) {
      not result.is_empty() and result[0].start <= start
    }
  }

  var search = Search { pattern, text, region, known, wanted: max_count, start: region.start }
  var from = region.start, seen_to = region.start
  while next_start(pattern, text, from, region.end) is some(start) {
    invariant region.start <= from and search.bindings.is_empty() and search.wanted == max_count
    invariant identical(search.pattern, pattern)
      and search.text == text
      and search.region == region
      and identical(search.known, known)
    invariant every found in search.found { found.start < from }
    invariant every at in region.start..from {
      if occurs_at(pattern, text, at, region.end, known) {
        not search.found.is_empty() and search.found[0].start <= at
      }
    }

    search.start = start
    found_before = search.found.size
    if search.match_from(0, start) { break }
    if search.found.size > found_before { search.tried.clear() }
    from = start + 1

    // Looking ahead again any sooner would find the same text.
    if seen_to < from <= region.end {
      (from, seen_to) = skip_lines(pattern, text, from, region.end) else break
    }
  }

  search.found
}

// `text` is all of the text, and not just the region, so that the region's edge can't make part of
// a word look like a whole one.
type Search {
  pattern: read Pattern,
  text: [u8],
  region: Span,
  known: read Values,
  wanted: Int,
  found: List<Match> = [],

  // Where the current attempt began, and what it has captured so far.
  start: Size,
  bindings: List<Binding> = [],

  // For a piece, by its index, the last positions from which it and the rest were tried, and would
  // find nothing new. Without this, each gap or split word would multiply the work on a line.
  tried: Map<Size, Span> = Map(),
}
  claim @region.start <= @start and @region.end <= @text.size and all_inside(@found, @region)
  claim all_of(@found, @pattern, @text, @known)
  claim @has_found() or @are_dead_ends(@bindings)
  claim every method { @carries_on(old self) }

// Records each way in which the pieces from `first` on match at `start`. This and the methods that
// it calls return true once enough matches have been found.
fn Search.match_from(edit self, first: Size, start: Size) -> Bool {
  proved require @has_reached(first, start)

  claim if result { @found.size >= @wanted }
  claim if (old self).can_finish(first, start) { result or @has_found() }

  var at = start
  for index in first..@pattern.pieces.size {
    invariant @has_reached(index, at)
    invariant if @can_finish(first, start) { @can_finish(index, at) }

    match @pattern.pieces[index] {
      :literal(literal) => {
        if not @text[at..].starts_with(literal) { return false }
        at += literal.size
      }
      :blanks => {
        at = @text.skip(at, blank)

        // Looking back lets `a [[..]] b` match "a b", where both spaces stand for the same one.
        follows_blank = at > 0 and blank.has(@text[at - 1])
        if not follows_blank and not @is_beside_anchor(index) { return false }
      }
      // allow(may-not-terminate): each level of the recursion moves on to a later piece.
      :token(kind, role) => return @match_token(index, at, kind, role)
      :gap => return @match_gap(index, at)
      :line_start => if at > 0 and @text[at - 1] != '\n' { return false }
      :line_end => at += (line_break_size(@text[at..]) else return false)
      :word_edge => if is_inside_word(@text, at) { return false }
    }
  }

  if at <= @region.end {
    @found.push(Match { start: @start, end: at, bindings: @bindings })
  }

  @found.size >= @wanted
}

fn Search.is_beside_anchor(self, index: Size) -> Bool {
  @pattern.pieces.get(index - 1) is some(:line_start)
    or @pattern.pieces.get(index + 1) is some(:line_end)
}

table line_break_size(rest: [u8]) -> Size? {
  []               => 0
  ['\n', ..]       => 1
  ['\r', '\n', ..] => 2
  else             => none
}

fn Search.match_gap(edit self, index: Size, start: Size) -> Bool {
  proved require @has_reached(index, start) and @pattern.pieces.get(index) is some(:gap)

  claim if result { @found.size >= @wanted }
  claim if (old self).can_finish(index, start) { result or @has_found() }

  if @has_tried(index, Span { start, end: start + 1 }) { return false }

  var at = start
  while at <= @region.end {
    invariant start <= at and @carries_on(old self)
    invariant if not @has_found() {
      every cut in start..at { not @can_finish(index + 1, cut) }
    }

    if @match_from(index + 1, at) { return true }
    at += 1
    if @text.get(at - 1) == '\n' { break }
  }

  @tried[index] = Span { start, end: at }
  false
}

fn Search.has_tried(self, index: Size, starts: Span) -> Bool {
  @tried.get(index) is some(tried) and tried.start <= starts.start and starts.end <= tried.end
}

// A token is a whole word or number, except on a side where the pattern spells out what it touches,
// as `r[[n:int]]` and `[[name]]_exit` do.
fn Search.match_token(edit self, index: Size, start: Size, kind: Kind, role: Role) -> Bool {
  proved require @has_reached(index, start)
    and @pattern.pieces.get(index) == Piece.token(kind, role)

  claim if result { @found.size >= @wanted }
  claim if (old self).can_finish(index, start) { result or @has_found() }

  if not @is_adjoining(index - 1) and kind.is_tail(@text, start) { return false }
  longest = kind.end_from(@text, start) else return false
  if would_lose_minus(kind, @pattern.pieces, index, @text, start) { return false }

  stands_alone = not @is_adjoining(index + 1) or @is_full_stop(index + 1)
  if stands_alone and kind.is_head(@text, longest) { return false }

  word = Span { start, end: longest }
  kind == :word and @match_part_of_word(index, word, role)
    or @bind_and_continue(index, word, kind, role)
}

// Tries each place inside the word where the pattern's next piece could cut it short.
fn Search.match_part_of_word(edit self, index: Size, word: Span, role: Role) -> Bool {
  proved require @has_reached(index, word.start)
    and @pattern.pieces.get(index) == Piece.token(:word, role)
  proved require is_token(:word, @pattern.pieces, index, @text, word.start, word.end)
    and Kind.word.end_from(@text, word.start) == word.end

  claim if result { @found.size >= @wanted }
  claim every cut in word.start + 1..word.end {
    if (old self).can_finish_after(index, word.start, cut) { result or @has_found() }
  }

  some(:literal(suffix)) = @pattern.pieces.get(index + 1) else return false
  cuts = Span { start: word.start + 1, end: word.end }
  if not @text[cuts.start..cuts.end].has(suffix[0]) or @has_tried(index + 1, cuts) { return false }

  found_before = @found.size
  for end in cuts.start..cuts.end {
    invariant @carries_on(old self)
    invariant if not @has_found() {
      every cut in cuts.start..end {
        not @can_finish_after(index, word.start, cut)
          and (is_tied(@pattern, role) or not @can_finish(index + 1, cut))
      }
    }

    if not @text[end..].starts_with(suffix) { continue }
    if @bind_and_continue(index, Span { ..word, end }, :word, role) { return true }
  }

  is_same_for_any_word = match role {
    :anything => true
    :capture(slot) => not @depends_on(slot, found_before)
    :reuse(..) | :formula(..) => false
  }

  if is_same_for_any_word { @tried[index + 1] = cuts }
  false
}

fn Search.is_adjoining(self, index: Int) -> Bool {
  @pattern.pieces.get(index) is some(:literal(_) | :token(_, _))
}

// A dot only stands for a decimal point if the pattern spells out what follows it.
fn Search.is_full_stop(self, index: Int) -> Bool {
  @pattern.pieces.get(index) is some(:literal(".")) and not @is_adjoining(index + 1)
}

fn Search.bind_and_continue(edit self, index: Size, token: Span, kind: Kind, role: Role) -> Bool {
  proved require @has_reached(index, token.start)
    and @pattern.pieces.get(index) == Piece.token(kind, role)
  proved require is_token(kind, @pattern.pieces, index, @text, token.start, token.end)

  claim if result { @found.size >= @wanted }
  claim if (old self).can_finish_after(index, token.start, token.end) { result or @has_found() }

  claim if not is_tied(@pattern, role) and (old self).can_finish(index + 1, token.end) {
    result or @has_found()
  }

  count = @bindings.size
  match @effect_of(index, token, kind, role) {
    :mismatch => return false
    :nothing => {}
    :binds(binding) => @bindings.push(binding)
  }

  found_before = @found.size
  is_done = @match_from(index + 1, token.end)
  if @bindings.get(count) is some(own) and @depends_on(own.slot, found_before) { @tried.clear() }
  @bindings.truncate(count)
  is_done
}

type Effect = mismatch | nothing | binds(Binding)

// Says what comes of giving a token this role, after what's been bound.
fn Search.effect_of(self, index: Size, token: Span, kind: Kind, role: Role) -> Effect {
  proved require @has_bound(index) and @pattern.pieces.get(index) == Piece.token(kind, role)
  proved require token.start <= token.end <= @text.size

  spec own = value_of(kind, @pattern.pieces, index, @text, token.start, token.end)

  claim if not is_tied(@pattern, role) { result is not :mismatch }
  claim if role is :capture(_) | :formula(..) { result is not :nothing }
  claim if result is :binds(binding) {
    @pattern.pieces[index].slot() == binding.slot
      and (@pattern.captures(binding.slot) or not @known.has(binding.slot))
      and every other in @bindings { other.slot != binding.slot }
  }

  // It refuses no token that could play the role.
  claim every values: Values {
    if respects(values, @known, @pattern)
        and has_repeated(values, @bindings, @pattern)
        and plays(role, own, values) {
      result is not :mismatch
        and if result is :binds(binding) { values.get(binding.slot) == binding.value }
    }
  }

  // A token that it accepts does play the role.
  claim every values: Values {
    if respects(values, @known, @pattern)
        and has_bindings(values, @bindings)
        and balances(values, @known, @pattern)
        and (result is :nothing
          or result is :binds(binding) and values.get(binding.slot) == binding.value) {
      plays(role, own, values)
    }
  }

  match role {
    :anything => :nothing
    :capture(slot) => :binds(Binding { slot, value: @value_at(index, token, kind) })
    :reuse(slot, offset, _) => {
      value = @value_at(index, token, kind).minus(offset)
      prove every values: Values { plays(role, own, values) == (values.get(slot) == value) }

      // If it has no value, the capture is in the same group or run, and will have to agree with
      // this.
      captured = look_up(slot, @bindings, @known) else return :binds(Binding { slot, value })
      if value == captured { :nothing } else { :mismatch }
    }
    :formula(slot, formula, _) => {
      value = @value_at(index, token, kind)
      if @may_come_to(index, formula, value.as_number()) {
        :binds(Binding { slot, value })
      } else {
        :mismatch
      }
    }
  }
}

fn Search.value_at(self, index: Size, token: Span, kind: Kind) -> Value {
  proved require index < @pattern.pieces.size

  claim value_of(kind, @pattern.pieces, index, @text, token.start, token.end) == result

  signed_value(kind, @pattern.pieces, index, @text, token)
}

// If one of the formula's names has no value yet, its group or run will have to settle this.
fn Search.may_come_to(self, index: Size, formula: Formula, number: Number) -> Bool {
  proved require @has_bound(index)
    and @pattern.pieces.get(index) is some(:token(_, :formula(_, own, _)))
    and own == formula

  claim every values: Values {
    if respects(values, @known, @pattern)
        and has_repeated(values, @bindings, @pattern)
        and formula.comes_to(number, values) {
      result
    }
  }

  claim every values: Values {
    if result
        and not @pattern.is_open(formula, @known)
        and respects(values, @known, @pattern)
        and has_bindings(values, @bindings) {
      formula.comes_to(number, values)
    }
  }

  prove every binding in @bindings {
    if formula.mentions(binding.slot) { @pattern.has_twice(binding.slot) }
  }

  prove every values: Values {
    if respects(values, @known, @pattern) and has_repeated(values, @bindings, @pattern) {
      every term in formula.terms { agrees_on(term.slots, values, @bindings, @known) }
    }
  }

  wanted = formula.value_in(@bindings, @known) else return true
  number == wanted
}

// Whether what was just tried could find something new if this name had another value. It could if
// the pattern reuses the name, or if it did find matches, since each of those holds the value.
fn Search.depends_on(self, slot: Slot, found_before: Size) -> Bool {
  @found.size > found_before or @pattern.repeats(slot)
}
