import ./trail { story }

const mode = Kind.choice(["Burst", "Steady"])

test "a choice gets the wanted spelling, or else the one that sorts first" {
  expect unified(mode, story("want burst, report SAFE, send safe, report BURST, want Burst"))
    == story("want Burst, report SAFE, send SAFE, report Burst, want Burst")
}

test "other text has to match exactly" {
  expect unified(:text, story("want north, report North")) == story("want north, report North")
}
