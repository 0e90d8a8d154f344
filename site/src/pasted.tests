const codes: List<Text> = ["every", "Mode", "relay"]

test "each line or part gives a value, whatever the case of its code" {
  pasted = read("EVERY = 1,5; mode: Burst\r\n\r\nrelay=a:80=b\n", codes)
  expect pasted.values.keys() == ["every", "mode", "relay"] and pasted.left_out.is_empty()
  expect pasted.values.values() == ["1,5", "Burst", "a:80=b"]
}

test "what's unknown, incomplete or contradicted is left out" {
  pasted = read("OK; depth=4; relay=; every=10; every=20; mode=off; mode=off", codes)
  expect pasted.values.keys() == ["mode"]
  expect pasted.left_out == ["OK", "depth=4", "relay=", "every=10", "every=20"]
}

// Returns what a message fills in, as in "every 30", and what it leaves out.
fn outcome(message: Str) -> (List<Text>, List<Text>) {
  pasted = read(message, codes)
  (pasted.values.map((code, value) => Text("{code} {value}")).sorted(), pasted.left_out)
}

test "a comma ends a part if a setting's code and its sign come next" {
  for message in ["mode=burst, every=30", "EVERY: 30,mode = burst"] {
    expect outcome(message) == (["every 30", "mode burst"], [])
  }

  expect outcome("batt=12, every=30") == (["every 30"], ["batt=12"])
}

test "a part whose value has a setting's code and its sign is left out whole" {
  for message in ["relay=north every=30", "relay=mode:3", "relay=north-EVERY = 30"] {
    expect outcome(message) == ([], [message])
  }
}

test "any other comma or sign is part of the value" {
  for value in ["north, south", "a:80=b", "commode=3", "wave_mode=3", "émode=3", "north, mode"] {
    expect outcome("relay={value}") == (["relay {value}"], [])
  }

  expect outcome("every=1,5") == (["every 1,5"], [])
}

test "any message can be read" (message: Text) {
  expect read(message, codes).values.all((_, value) => message.contains(value))
}

// ## Messages in any layout

type Choice = Int where 0 <= it <= 5

// One setting as a buoy might write it, and what comes after it.
data Said { value: Choice, sign: Choice, is_upper_case: Bool, ending: Choice }

const values: List<Text> = ["30", "1,5", "north, south", "a:80=b", "commode=3", "every day"]
const signs: List<Text> = ["=", ":", " = ", ": ", "\t=", "\u{a0}:\u{a0}"]
const endings: List<Text> = [";", "\n", ",", ", ", " ,  ", ",\u{a0}"]
const gaps: List<Text> = [" ", "\t", "|", " & ", ". ", "/"]  // none of which ends a part

fn written(said: Said, code: Str) -> Text {
  "{if said.is_upper_case { code.upper_ascii() } else { Text(code) }}{signs[said.sign]}{values[said.value]}"
}

test "each setting is filled in as it was said, or is shown as left out with all that it ran into" (
  said: [Said; 3],
  runs_on: [Bool; 2],
  first: Choice,
) {
  var message = "", part = "", count = 0, expected = Pasted {}
  for i, it in said {
    code = codes[(first + i) % 3].lower_ascii()
    (part, count) = (part + written(it, code), count + 1)
    if runs_on.get(i) == true {
      part.add(gaps[it.ending])
      continue
    }

    if count == 1 { expected.values[code] = values[it.value] } else { expected.left_out.push(part) }
    message.add(if i < 2 { part + endings[it.ending] } else { copy part })
    (part, count) = ("", 0)
  }

  expect read(message, codes) == expected
}
