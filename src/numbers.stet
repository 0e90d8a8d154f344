// Plain decimal numbers, such as -2.50. This works on their digits, so it never rounds.

type Parts { is_negative: Bool, whole: Str, fraction: Str }

const zero = ascii_set("0")

// Drops a plus sign and any zeros that say nothing. Returns none if the text isn't a number.
pub fn standard(text: Str) -> Text? {
  parts = try split(text)
  sign = if parts.is_negative { "-" } else { "" }
  units = if parts.whole.is_empty() { "0" } else { parts.whole }
  if parts.fraction.is_empty() { "{sign}{units}" } else { "{sign}{units}.{parts.fraction}" }
}

// Returns false if either isn't a number.
pub fn is_at_most(one: Str, another: Str) -> Bool {
  (some(a), some(b)) = (split(one), split(another)) else return false
  if a.is_negative != b.is_negative { return a.is_negative }

  width = one.size + another.size
  if a.is_negative {
    b.padded(width) <= a.padded(width)
  } else {
    a.padded(width) <= b.padded(width)
  }
}

// The parts have no zeros that say nothing, and zero isn't negative.
fn split(text: Str) -> Parts? {
  has_minus = text.starts_with("-")
  unsigned = text.strip_prefix(if has_minus { "-" } else { "+" }) else text
  (before_point, rest) = unsigned.cut('.')
  after_point = rest else ""
  if before_point.is_empty() and after_point.is_empty() { return none }
  if not is_all_digits(before_point) or not is_all_digits(after_point) { return none }

  (whole, fraction) = (before_point.trim_start_chars(zero), after_point.trim_end_chars(zero))
  is_zero = whole.is_empty() and fraction.is_empty()
  Parts { is_negative: has_minus and not is_zero, whole, fraction }
}

fn is_all_digits(text: Str) -> Bool { text.bytes.all(byte => byte.is_digit()) }

// Returns `width` digits from each side of the point, so that two numbers' digits line up.
fn Parts.padded(self, width: Int) -> List<u8> {
  var digits = List.filled(width - @whole.size, u8('0'))
  digits.extend(@whole)
  digits.extend(@fraction)
  digits.grow_by(width - @fraction.size, '0')
  digits
}
