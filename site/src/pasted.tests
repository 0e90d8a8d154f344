const codes: List<Text> = ["every", "Mode", "relay"]

test "each line or part gives a value, whatever the case of its code" {
  pasted = read("EVERY = 1,5; mode: Burst\r\n\r\nrelay=a:80=b\n", codes)
  expect pasted.values.keys() == ["every", "mode", "relay"] and pasted.left_out.is_empty()
  expect pasted.values.values() == ["1,5", "Burst", "a:80=b"]
}

test "what's unknown, incomplete or contradicted is left out" {
  pasted = read("OK; depth=4; relay=; every=10; every=20; mode=off; mode=off", codes)
  expect pasted.values.keys() == ["mode"]
  expect pasted.left_out == ["OK", "depth=4", "relay=", "every=10", "every=20"]
}

test "any message can be read" (message: Text) {
  expect read(message, codes).values.all((_, value) => message.contains(value))
}
