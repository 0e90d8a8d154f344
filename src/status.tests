import ./trail { story }

// The order of a trail's entries mustn't matter, so this tries it backwards too.
fn status_after(steps: Str) -> Status {
  expect status_of(story(steps), Restarts {}) == status_of(story(steps).reversed(), Restarts {})
  status_of(story(steps), Restarts {})
}

test "a setting goes from wanted, through sent, to confirmed" {
  expect status_after("") is :nothing_wanted
  expect status_after("report 30") is :nothing_wanted
  expect status_after("want 10") is :never_reported
  expect status_after("want 10, report 30") is :differs
  expect status_after("want 10, report 30, send 10") is :awaiting_report
  expect status_after("want 10, report 30, send 10, report 10") is :confirmed
}

test "a send that didn't take has to be made again" {
  expect status_after("want 10, send 10, report 30") is :differs
}

test "a buoy that already has the wanted value needs no send" {
  expect status_after("report 10, want 10") is :confirmed
  expect status_after("want 10, report 10, want 20, want 10") is :confirmed
}

test "sending the confirmed value again leaves it confirmed" {
  expect status_after("want 10, report 10, send 10") is :confirmed
}

test "once something different is sent, only a new report confirms the setting" {
  expect status_after("want 10, report 10, send 20") is :other_sent
  expect status_after("want 10, report 10, want 20, send 20, want 10") is :other_sent
  expect status_after("want 10, report 10, send 20, send 10") is :awaiting_report
  expect status_after("want 10, report 10, send 20, send 10, report 10") is :confirmed
}

test "what counts is when a thing happened, and not when it was recorded" {
  expect status_after("want 10, report 30, report 10 at 1") is :differs
  expect status_after("want 10, report 10, report 30 at 1") is :confirmed
  expect status_after("want 10, report 10, send 20 at 1") is :confirmed
  expect status_after("want 10, send 20, report 10 at 1") is :other_sent
}

test "a send at the same time as a report counts as later" {
  expect status_after("want 10, send 20 at 5, report 10 at 5") is :other_sent
  expect status_after("want 10, report 10 at 5, send 20 at 5") is :other_sent
}

test "of two reports with the same time, the one that was recorded last counts" {
  expect status_after("want 10, report 30 at 5, report 10 at 5") is :confirmed
  expect status_after("want 10, report 10 at 5, report 30 at 5") is :differs
}

test "what's struck out counts for nothing" {
  expect status_after("want 10, report 30, report 10, strike 3") is :differs
  expect status_after("want 10, report 10, send 20, strike 3") is :confirmed
}
