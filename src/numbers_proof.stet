// Why comparing two numbers' digits gives the same answer as comparing what they're worth.
part of numbers

spec fn Parts.is_tidy(self) -> Bool {
  are_digits(@whole)
    and are_digits(@fraction)
    and @whole.bytes.first() != '0'
    and @fraction.bytes.last() != '0'
    and not (@is_negative and @whole.size + @fraction.size == 0)
}

// The text has these parts, with any number of zeros around them.
spec fn Parts.are_of(self, text: [u8]) -> Bool {
  whole_of(text) == zeros(whole_of(text).size - @whole.size) + @whole
    and fraction_of(text) == @fraction + zeros(fraction_of(text).size - @fraction.size)
    and @is_negative == (text.first() == '-' and @whole.size + @fraction.size > 0)
}

spec fn Parts.lined_up(self, width: Int) -> [u8] {
  zeros(width - @whole.size) + @whole + @fraction + zeros(width - @fraction.size)
}

proof fn digits_sort_by_value(a: [u8], b: [u8]) {
  require a.size == b.size and are_digits(a) and are_digits(b)
  claim (value_of_digits(a, 10) < value_of_digits(b, 10)) == a.less(b)
  claim (value_of_digits(a, 10) == value_of_digits(b, 10)) == (a == b)
  decreases a.size

  if a.size == 0 { return }
  last = a.size - 1
  digits_sort_by_value(a[..last], b[..last])
  if a[..last] == b[..last] { less_past(a, b, last) } else { less_before(a, b, last) }
}

proof fn leading_zeros_add_nothing(count: Int, digits: [u8]) {
  claim value_of_digits(zeros(count) + digits, 10) == value_of_digits(digits, 10)
  decreases (digits.size, max(count, 0))

  if digits.size > 0 {
    leading_zeros_add_nothing(count, digits[..digits.size - 1])
  } else if count > 0 {
    leading_zeros_add_nothing(count - 1, digits)
  }
}

proof fn same_worth(parts: Parts, text: [u8], width: Int) {
  require parts.is_tidy() and parts.are_of(text) and width >= text.size

  spec size = value_of_digits(parts.lined_up(width), 10)
  claim worth(text, width) == if parts.is_negative { -size } else { size }
  claim if parts.is_negative { size > 0 }
  claim parts.lined_up(width).size == 2 * width and are_digits(parts.lined_up(width))

  digits = parts.whole + parts.fraction + zeros(width - parts.fraction.size)
  padding = whole_of(text).size - parts.whole.size
  prove whole_of(text) + fraction_of(text) + zeros(width - fraction_of(text).size)
    == zeros(padding) + digits
  leading_zeros_add_nothing(padding, digits)
  leading_zeros_add_nothing(width - parts.whole.size, digits)
  leading_zeros_add_nothing(digits.size, [])
  digits_sort_by_value(digits, zeros(digits.size))
}

proof fn compares_by_digits(a: Parts, one: [u8], b: Parts, another: [u8]) {
  require a.is_tidy() and a.are_of(one) and b.is_tidy() and b.are_of(another)

  spec left = a.lined_up(one.size + another.size)
  spec right = b.lined_up(one.size + another.size)
  claim (difference(one, another) == 0) == (a.is_negative == b.is_negative and left == right)
  claim (difference(one, another) < 0) == match (a.is_negative, b.is_negative) {
    (false, false) => left.less(right)
    (true, true) => right.less(left)
    else => a.is_negative
  }

  same_worth(a, one, one.size + another.size)
  same_worth(b, another, one.size + another.size)
  digits_sort_by_value(left, right)
}

proof fn same_parts(a: Parts, b: Parts, width: Int) {
  require a.is_tidy() and b.is_tidy() and a.lined_up(width) == b.lined_up(width)
  require max(a.whole.size, a.fraction.size) <= width
    and max(b.whole.size, b.fraction.size) <= width
  claim a.whole == b.whole and a.fraction == b.fraction
}
