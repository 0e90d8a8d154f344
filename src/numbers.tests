fn spelled(thousandths: Int) -> Text {
  (sign, size) = (if thousandths < 0 { "-" } else { "" }, thousandths.abs())
  "{sign}{size / 1000}.{(size % 1000).zero_pad(3)}"
}

test "numbers are compared by what they're worth" (one: i32, another: i32, nudge: i8) {
  for other in [Int(another), Int(one) + nudge] {
    expect is_at_most(spelled(one), spelled(other)) == (one <= other)
    expect (standard(spelled(one)) == standard(spelled(other))) == (one == other)
  }
}

test is_at_most {
  "9", "10"                              => true
  "-9", "-10"                            => false
  "0.5", "0.45"                          => false
  "0", "-0.0"                            => true
  "9007199254740993", "9007199254740992" => false
  "ten", "20"                            => false
}
