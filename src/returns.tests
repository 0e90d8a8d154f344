import ./state { DefaultChange }
import ./trail { story }

fn current(entries: [Entry], factory_default: Value? = none) -> Return? {
  changes = [DefaultChange { number: 0, value: factory_default }]
  all(entries, Defaults { changes }).last_where(it => it.is_current)
}

// Returns something like "10 to 30 in 5", which ends with the step that first showed it.
fn found_after(steps: Str, factory_default: Value? = none) -> Text {
  expect current(story(steps), factory_default) == current(story(steps).reversed(), factory_default)
  found = current(story(steps), factory_default) else return "nothing"
  "{found.previous.value} to {found.report.value} in {found.report.number}"
}

const changed = "report 30, want 10, send 10, report 10"

test "a return to a value that the buoy once reported is found, for as long as it lasts" {
  expect found_after("{changed}, report 30") == "10 to 30 in 5"
  expect found_after("{changed}, report 30, send 10, report 30") == "10 to 30 in 5"
  expect found_after("{changed}, report 30, send 10, report 10") == "nothing"
  expect found_after("{changed}, report 30, send 10, report 10, report 30") == "10 to 30 in 8"
}

test "every return is found, oldest first, whatever came after it" {
  restarts = story("{changed}, report 30, send 10, report 10, report 30, report 45")
  expect all(restarts, Defaults {}) == all(restarts.reversed(), Defaults {})
  expect all(restarts, Defaults {}).map(it => (it.report.number, it.is_current))
    == [(5, false), (8, false)]
}

test "a return to a value that was only sent, or only wanted, is found" {
  expect found_after("send 30, send 10, report 10, report 30") == "10 to 30 in 4"
  expect found_after("want 30, want 10, report 10, report 30") == "10 to 30 in 4"
  expect found_after("want 30, want 10, want 30, report 10, report 30") == "10 to 30 in 5"
}

test "a fall to the factory default is found, unless it's a first report or a send explains it" {
  expect found_after("report 10, report 30", "30") == "10 to 30 in 2"
  expect found_after("report 10, want 30, report 30", "30") == "10 to 30 in 3"
  expect found_after("report 10, send 30, strike 2, report 30", "30") == "10 to 30 in 4"
  expect found_after("send 30, report 10, report 10 at 26, report 30 at 27", "30")
    == "10 to 30 in 4"
  for steps in [
    "report 10, report 60",
    "want 10, send 10, report 30, report 30",
    "report 10, strike 1, report 30",
    "report 10, send 30, report 10, report 30",
  ] {
    expect found_after(steps, "30") == "nothing"
  }
}

test "a new value isn't a return, and nor is a send that didn't take" {
  expect found_after(each("", "report 30", changed, "{changed}, report 45")) == "nothing"
  expect found_after("report 30, want 10, send 10, report 30") == "nothing"
  expect found_after("want 10, report 30, report 10") == "nothing"
}

test "a return that was asked for is expected, even if it's late or was a mistake" {
  expect found_after("{changed}, want 30, send 30, report 30") == "nothing"
  expect found_after("{changed}, send 30, report 10, report 30") == "nothing"
  expect found_after("{changed}, send 30, send 10, report 30") == "nothing"
  expect found_after("{changed}, report 30, send 30 at 5") == "nothing"
}

test "a send explains no return if it came later, was struck out, or had been carried out" {
  expect found_after("{changed}, report 30, send 30") == "10 to 30 in 5"
  expect found_after("{changed}, send 30, strike 5, report 30") == "10 to 30 in 7"
  expect found_after("send 30, report 30, report 10, report 30") == "10 to 30 in 4"
}

test "a send stops waiting once the buoy has made two reports since, a day apart" {
  ignored = "report 10, send 30, report 10"
  expect found_after("{ignored}, report 10 at 27, report 30 at 99") == "10 to 30 in 5"
  expect found_after("{ignored}, report 10 at 26, report 30 at 99") == "nothing"
  expect found_after("{ignored}, report 45 at 27, report 30 at 99") == "45 to 30 in 5"
}

test "wanting the older value again doesn't explain a return" {
  expect found_after("{changed}, want 30, report 30") == "10 to 30 in 6"
}

test "an old report that's recorded late isn't a return, and nor is one that's struck out" {
  expect found_after("{changed}, report 30 at 2") == "nothing"
  expect found_after("{changed}, report 30, strike 5") == "nothing"
}

test "looking into one return doesn't cover the next" {
  marked = "{changed}, report 30, mark 5"
  expect current(story("{marked}, report 30"))?.is_marked == true
  expect current(story("{marked}, send 10, report 10, report 30"))?.is_marked == false
}
