import unicode

// Two letters, and then what a browser draws as a space or not at all.
const pieces: List<Text> = [
  "a",
  "é",
  " ",
  "\t",
  "\u{a0}",
  "\u{2028}",
  "\u{200b}",
  "\u{ad}",
  "\u{202e}",
]

// What a reader can make out, once a browser has drawn the text.
fn as_seen(text: Str) -> Text {
  var drawn = ""
  for char in text.chars {
    if not unicode.is_default_ignorable(char) { drawn.push_char(char) }
  }

  unicode.words(drawn).join(" ")
}

test "values that differ in their spaces or invisible characters never look the same" {
  var values = Map<Text, Text>()  // by how they look
  choices = pieces + [""]
  for first in choices {
    for second in choices {
      for third in choices {
        value = "x{first}{second}{third}y"
        expect values.get_or_insert(as_seen(with_unit(value, "min")), value) == value
      }
    }
  }
}

test "each space in a run is marked, and so is a character that can't be seen" {
  expect with_unit("a   b c\u{200b}", "") == "a␣␣␣b c‹U+200B›"
}

test "an ordinary value is shown as it is" {
  for value in ["-2.5", "Relay 2", "north/é=1; b", "北"] { expect with_unit(value, "") == value }
}
