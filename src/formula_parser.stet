// Reads a placeholder that reuses names, such as [[r]], [[at+4]] or [[net*0.0825 round 2]].
import big
import scan

import ./formula { Formula, Term }
import ./names { Name, Scope, is_name }
import ./number { Number }
import ./pattern { BadPattern, Piece }
import ./token { Kind }

const operators = ascii_set("+-*")

// Reads a name by itself, or a formula that begins with one. Either may be rounded.
pub fn parse_reuse(body: Str, line: Int, edit scope: Scope) -> Piece fails BadPattern {
  formula = parse_formula(body, scope)
  slots = formula.slots()
  first = scope.names[slots[0]]
  if body == first.text {
    return :token(first.kind, :reuse(slots[0], Number.from_int(0), none))
  }

  offset = formula.offset()
  if slots.first_where(slot => scope.names[slot].kind == :word) is some(word) {
    use = if offset is none { "be in a formula" } else { "have an offset" }
    fail BadPattern { reason: "`{scope.names[word].text}` is a word, so it can't {use}" }
  }

  kind: Kind = if slots.any(slot => scope.names[slot].kind == :amount) {
    :amount
  } else {
    first.kind
  }

  if kind != :amount and body.has('.') {
    fail BadPattern { reason: "[[{body}]] can't have a fraction, since it names no amount" }
  }

  if kind != :amount and formula.places is not none {
    fail BadPattern { reason: "[[{body}]] can't be rounded, since it names no amount" }
  }

  if offset is some(constant) { return :token(kind, :reuse(slots[0], constant, body)) }
  slot = scope.declare(Name { text: body, kind, line, is_formula: true })
  :token(kind, :formula(slot, formula, body))
}

fn parse_formula(body: Str, scope: Scope) -> Formula fails BadPattern {
  claim if succeeds and scope.is_sound() { result.is_below(scope.names.size) }

  (sum, places) = cut_rounding(body)
  var terms = List<Term>(), input = scan.new(sum), operator: Char? = '+'
  while operator is some(mark) {
    if mark != '*' {
      terms.push(Term { coefficient: Number.from_int(if mark == '-' { -1 } else { 1 }) })
    }

    edit term = terms[terms.size - 1]
    operand = input.eat_until_one_of(operators).trim()
    if is_name(operand) {
      slot = scope.visible.get(operand)
        else fail BadPattern { reason: "`{operand}` hasn't been captured" }
      term.slots.push(slot)
    } else if operand.words().has("round") {
      fail BadPattern {
        reason: "in [[{body}]], `round` has to come once, at the end, with one digit after it",
      }
    } else {
      constant = parse_constant(operand) else fail BadPattern {
        reason: "[[{body}]] isn't a formula, such as [[at+4]], [[at-0x10]] or [[qty*price-0.50]]",
      }

      term.coefficient = term.coefficient.mul(constant)
    }

    operator = input.next()
  }

  Formula { terms, places }
}

// Takes a final `round 2` off a formula. Any other `round` may be a name, as in `a + round -1`.
fn cut_rounding(body: Str) -> (Str, Size?) {
  if body.bytes is [.., ' ', digit]
      and digit.to_digit(10) is some(places)
      and body[..body.size - 1].trim_chars(" ").strip_suffix(" round") is some(sum) {
    (sum, places)
  } else {
    (body, none)
  }
}

fn parse_constant(text: Str) -> Number? {
  if text.strip_prefix("0x") is some(hex) {
    return Number.whole((try big.Nat.parse_radix(hex, 16, hex.size)).to_integer())
  }

  (whole, fraction) = text.cut('.')
  if whole.is_empty() or fraction == "" { return none }
  digits = whole + (fraction else "")
  Number.new((try big.Nat.parse_decimal(digits, digits.size)).to_integer(), fraction?.size else 0)
}
