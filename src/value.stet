// What a name stands for.
import ./number { Number }

// Numbers are compared by value, and can be of any size.
pub type Value = word(Text) | number(Number)

// A script can't give a word an offset, so a word is returned as it is.
pub fn Value.plus(self, offset: Number) -> Value {
  if self is :number(number) { :number(number.add(offset)) } else { self }
}

pub fn Value.as_number(self) -> read Number {
  :number(number) = self else panic("a script can't put a word in a formula")
  number
}

// A second minus doesn't cancel the first, so a negative number is returned as it is. So is a word.
pub fn Value.made_negative(take self) -> Value {
  claim if result is :number(number) { number.units.value() <= 0 }

  if self is :number(number) and not number.units.negative { :number(number.neg()) } else { self }
}

// Returns the one value that a name can have, if this is what it's reused as with the offset.
pub fn Value.minus(self, offset: Number) -> Value {
  claim every captured: Value { (result == captured) == @is_offset_from(captured, offset) }

  if self is :number(number) { :number(number.sub(offset)) } else { self }
}

pub spec fn Value.is_offset_from(self, captured: Value, offset: Number) -> Bool {
  match (self, captured) {
    (:word(word), :word(other)) => word == other
    (:number(number), :number(other)) =>
      number.fraction().equals(other.fraction().plus(offset.fraction()))
    else => false
  }
}
