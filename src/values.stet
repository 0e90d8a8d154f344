// The kinds of value that a setting can have. Whatever is typed is saved in one standard spelling,
// so that two values match just when their texts are equal.
import unicode
import ./numbers
import ./numbers { difference, is_number }

pub type Value = Text where not it.is_empty() and it.char_count() <= 200

// The limits are numbers in their standard spelling, and each is allowed itself.
pub data Scale { unit: Text = "", lowest: Value? = none, highest: Value? = none }

pub type Kind = number(Scale) | choice(List<Value>) | text

// What a typed value is taken for. It leaves out the limits and the choices.
pub type Meaning = number(unit: Text) | choice | text

// Says what's wrong with a value, in words for whoever typed it.
pub data BadValue { reason: Text }

pub fn Kind.unit(self) -> Text {
  if self is :number(scale) { scale.unit } else { "" }
}

pub fn Kind.meaning(self) -> Meaning {
  match self {
    :number(scale) => :number(scale.unit)
    :choice(_) => :choice
    :text => :text
  }
}

// Returns whether an old value would be read in the same way under `other`.
pub fn Kind.means_the_same_as(self, other: Kind) -> Bool {
  claim result
    == (@unit() == other.unit()
      and (self is :number(_)) == (other is :number(_))
      and (self is :text) == (other is :text))

  @meaning() == other.meaning()
}

// Reads a value that was sent or reported. It may be outside the limits or the choices, since a
// log has to be able to say that a buoy did something wrong.
pub fn Kind.read(self, typed: Str) -> Value {
  claim if succeeds { @are_same(result, unicode.trim(typed)) }

  text = unicode.trim(typed)
  if text.is_empty() { fail BadValue { reason: "Enter a value." } }
  if text.has('\n') or text.has('\r') { fail BadValue { reason: "Keep a value to one line." } }
  spelling: Text = match self {
    :number(_) => numbers.standard(text) else fail BadValue { reason: not_a_number }
    :choice(choices) => choices.first_where(it => unicode.equals_no_case(it, text)) else text
    :text => text
  }

  Value.of(spelling) else fail BadValue { reason: "Keep a value to 200 characters." }
}

// Two typed values are saved as the same text just when they're the same value. A choice that the
// setting doesn't list is saved as it was typed.
pub proof fn same_values_match(kind: Kind, one: Str, another: Str) {
  claim if kind.read(one) returns a and kind.read(another) returns b {
    if a == b {
      kind.are_same(unicode.trim(one), unicode.trim(another))
    } else if kind.are_same(unicode.trim(one), unicode.trim(another)) {
      kind is :choice(choices) and not choices.has(a)
    }
  }

  if is_number(unicode.trim(one)) and is_number(unicode.trim(another)) {
    numbers.equal_numbers_match(unicode.trim(one), unicode.trim(another))
  }
}

// Reads a value that an engineer wants, which has to be one that the setting allows.
pub fn Kind.read_wanted(self, typed: Str) -> Value {
  claim if succeeds { @read(typed) == result and @has_within_limits(result) }
  claim if @read(typed) returns read and @has_within_limits(read) { succeeds }

  value = @read(typed)
  if not @allows(value) { fail BadValue { reason: "Enter {@allowed_values()}." } }
  value
}

pub fn Kind.allows(self, value: Value) -> Bool {
  claim result == @has_within_limits(value)

  match self {
    :number(scale) => is_in_order(scale.lowest, value) and is_in_order(value, scale.highest)
    :choice(choices) => choices.has(value)
    :text => true
  }
}

pub fn Kind.allowed_values(self) -> Text {
  match self {
    :number(scale) => match (scale.lowest, scale.highest) {
      (some(lowest), some(highest)) => "a number from {lowest} to {highest}"
      (some(lowest), none) => "a number from {lowest} up"
      (none, some(highest)) => "a number up to {highest}"
      (none, none) => "any number"
    }
    :choice(choices) => "one of {choices.join(", ")}"
    :text => "any text"
  }
}

// A missing limit is in order with anything.
pub fn is_in_order(low: Value?, high: Value?) -> Bool {
  claim result == if low is some(a) and high is some(b) { is_at_most(a, b) } else { true }

  (some(a), some(b)) = (low, high) else return true
  numbers.is_at_most(a, b)
}

const not_a_number = "Enter a plain number, such as 10 or 2.5, with no unit."

// ## The rules, for claims

spec fn Kind.are_same(self, one: Str, another: Str) -> Bool {
  match self {
    :number(_) => is_number(one) and is_number(another) and difference(one, another) == 0
    :choice(_) => unicode.equals_no_case(one, another)
    :text => one == another
  }
}

pub spec fn Kind.has_within_limits(self, value: Value) -> Bool {
  match self {
    :number(scale) => (if scale.lowest is some(lowest) { is_at_most(lowest, value) })
      and (if scale.highest is some(highest) { is_at_most(value, highest) })
    :choice(choices) => any choice in choices { choice == value }
    :text => true
  }
}

spec fn is_at_most(one: Str, another: Str) -> Bool {
  is_number(one) and is_number(another) and difference(one, another) <= 0
}
