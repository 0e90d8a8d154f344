const minutes = Kind.number(Scale { unit: "min", lowest: "5", highest: "120" })
const mode = Kind.choice(["Burst", "Steady"])

test "a number has one spelling" {
  expect minutes.read(each("10", " 10 ", "+10", "010", "10.", "10.00")) == "10"
  expect minutes.read(each("0", "-0", "0.0", "-.0")) == "0"
  expect minutes.read("-.50") == "-0.5"
  expect minutes.read("100") == "100" and minutes.read("1.05") == "1.05"
  expect minutes.read("0.00000000000000000001") == "0.00000000000000000001"
}

test "padding a number with zeros changes neither its spelling nor its worth" (
  hundredths: i32,
  zeros: u8,
) {
  (sign, size) = (if hundredths < 0 { "-" } else { "" }, Int(hundredths).abs())
  digits = "{size / 100}.{(size % 100).zero_pad(2)}"
  padding = "0".repeat(zeros)
  value = minutes.read("{sign}{digits}")
  expect minutes.read("{sign}{padding}{digits}{padding}") == value
  expect value.to_float() == "{sign}{digits}".to_float()
}

test "what isn't a plain number is refused" {
  expect minutes.read(each("ten", "10 min", "1,5", "1e3", "-", ".", "1.2.3", "+-1")) fails e
    and e.reason == not_a_number
}

test "a value is one line of up to 200 characters" {
  expect Kind.text.read(each(" ", "a\nb", "x".repeat(201))) fails BadValue { .. }
  expect Kind.text.read(" Relay 2 ") == "Relay 2"
}

test "a choice is spelled as the setting spells it" { expect mode.read("bURST") == "Burst" }

test "a buoy may report what no engineer may want" {
  expect minutes.read("0") == "0" and mode.read("Safe") == "Safe"
  expect minutes.read_wanted(each("4.99", "120.01", "1000")) fails e
    and e.reason == "Enter a number from 5 to 120."
  expect mode.read_wanted("Safe") fails e and e.reason == "Enter one of Burst, Steady."
  expect minutes.read_wanted("5") == "5" and minutes.read_wanted("120") == "120"
}

test "a value that's only just outside a limit isn't rounded into it" {
  expect minutes.read_wanted(each("120.000000000000001", "4.9999999999999999")) fails BadValue {
    ..,
  }
}
