// Plain decimal numbers, such as -2.50. This works on their digits, so it never rounds.
part numbers_proof

type Parts { is_negative: Bool, whole: Str, fraction: Str }

const zero = ascii_set("0")

// Drops a plus sign and any zeros that say nothing. Returns none if the text isn't a number.
pub fn standard(text: Str) -> Text? {
  claim (result is not none) == is_number(text)
  claim if result is some(spelling) { is_number(spelling) and difference(spelling, text) == 0 }

  parts = try split(text)
  sign = if parts.is_negative { "-" } else { "" }
  units = if parts.whole.is_empty() { "0" } else { parts.whole }
  spelling: Text = if parts.fraction.is_empty() {
    "{sign}{units}"
  } else {
    "{sign}{units}.{parts.fraction}"
  }

  proof same_worth(parts, text, spelling.size + text.size)
  proof same_worth(parts, spelling, spelling.size + text.size)
  spelling
}

// Two numbers get the same spelling just when they're equal.
pub proof fn equal_numbers_match(one: Str, another: Str) {
  require is_number(one) and is_number(another)
  claim (standard(one) == standard(another)) == (difference(one, another) == 0)

  (some(a), some(b)) = (split(one), split(another)) else return
  compares_by_digits(a, one, b, another)
  if difference(one, another) == 0 {
    prove a == b by { same_parts(a, b, one.size + another.size) }
  }

  if standard(one) == standard(another) { prove a == b }
}

// Returns false if either isn't a number.
pub fn is_at_most(one: Str, another: Str) -> Bool {
  claim result == (is_number(one) and is_number(another) and difference(one, another) <= 0)

  (some(a), some(b)) = (split(one), split(another)) else return false
  proof compares_by_digits(a, one, b, another)
  if a.is_negative != b.is_negative { return a.is_negative }

  width = one.size + another.size
  if a.is_negative {
    b.padded(width) <= a.padded(width)
  } else {
    a.padded(width) <= b.padded(width)
  }
}

// The parts have no zeros that say nothing, and zero isn't negative.
fn split(text: Str) -> Parts? {
  claim (result is not none) == is_number(text)
  claim if result is some(parts) { parts.is_tidy() and parts.are_of(text) }

  has_minus = text.starts_with("-")
  unsigned = text.strip_prefix(if has_minus { "-" } else { "+" }) else text
  (before_point, rest) = unsigned.cut('.')
  after_point = rest else ""
  if before_point.is_empty() and after_point.is_empty() { return none }
  if not is_all_digits(before_point) or not is_all_digits(after_point) { return none }

  (whole, fraction) = (before_point.trim_start_chars(zero), after_point.trim_end_chars(zero))
  is_zero = whole.is_empty() and fraction.is_empty()
  Parts { is_negative: has_minus and not is_zero, whole, fraction }
}

fn is_all_digits(text: Str) -> Bool { text.bytes.all(byte => byte.is_digit()) }

// Returns `width` digits from each side of the point, so that two numbers' digits line up.
fn Parts.padded(self, width: Int) -> List<u8> {
  claim result == @lined_up(width)

  var digits = List.filled(width - @whole.size, u8('0'))
  digits.extend(@whole)
  digits.extend(@fraction)
  digits.grow_by(width - @fraction.size, '0')
  digits
}

// ## What a number is worth
// These share nothing with the code above, and their arithmetic is exact.

pub spec fn is_number(text: [u8]) -> Bool {
  whole_of(text).size + fraction_of(text).size > 0
    and are_digits(whole_of(text))
    and are_digits(fraction_of(text))
}

// One number less another, in units that are small enough to count both exactly.
pub spec fn difference(one: [u8], another: [u8]) -> Int {
  places = one.size + another.size
  worth(one, places) - worth(another, places)
}

// The number with its point moved `places` to the right, so that -2.5 with 3 places is -2500.
spec fn worth(text: [u8], places: Int) -> Int {
  size =
    value_of_digits(whole_of(text) + fraction_of(text) + zeros(places - fraction_of(text).size), 10)
  if text.first() == '-' { -size } else { size }
}

spec fn whole_of(text: [u8]) -> [u8] { without_sign(text).cut('.').0 }

spec fn fraction_of(text: [u8]) -> [u8] { without_sign(text).cut('.').1 else [] }

spec fn without_sign(text: [u8]) -> [u8] {
  if text.first() is some('-' | '+') { text[1..] } else { text }
}

spec fn are_digits(text: [u8]) -> Bool {
  every byte in text { '0' <= byte <= '9' }
}

spec fn zeros(count: Int) -> [u8] { repeated_byte('0', count) }
