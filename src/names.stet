// The names that a script captures.
import ./token { Kind }
import ./value { Value }
import ./word { ascii_word }

pub fn is_name(text: Str) -> Bool {
  not text.is_empty() and not text[0].is_digit() and text.skip(0, ascii_word) == text.size
}

// Each capture in a script has a slot of its own, even if it takes over an earlier one's name. So a
// slot's value never changes once its check has been placed.
pub type Slot = Size
pub type Values = Map<Slot, Value>

pub data Binding { slot: Slot, value: Value }

pub fn look_up(slot: Slot, bindings: [Binding], known: Values) -> read Value? {
  if bindings.first_where(binding => binding.slot == slot) is some(own) { return own.value }
  known.get(slot)
}

// A formula has a slot too, for the number that it matched, but no script or report can see it.
pub data Name { text: Text, kind: Kind, line: Int, is_formula: Bool = false }

pub data Scope {
  names: List<Name> = [],  // Indexed by slot.
  visible: Map<Text, Slot> = Map(),

  // What was visible at the first label, and so is visible in every section.
  shared: Map<Text, Slot>? = none,
}

// Every name that's visible has been declared, so a slot that's declared next is a new one.
pub spec fn Scope.is_sound(self) -> Bool {
  (every _, slot in @visible { slot < @names.size })
    and if @shared is some(shared) {
      every _, slot in shared { slot < @names.size }
    }
}

// Forgets the names that the previous section captured.
pub fn Scope.begin_section(edit self) {
  if @shared is some(shared) { @visible = shared } else { @shared = @visible }
}

pub fn Scope.declare(edit self, take name: Name) -> Slot {
  slot = @names.size
  if not name.is_formula { @visible[name.text] = slot }
  @names.push(name)
  slot
}
