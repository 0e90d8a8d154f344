// These tests break each rule in `State.rules` on purpose. The mutations never do, so nothing else
// would notice if a rule were weakened or removed.
import ./values { Scale, Value }

const interval = Setting { name: "Interval", code: "every", about: "", kind: :number(Scale {}) }

pub fn empty_state() -> State { State {} }

fn sample_state() -> State {
  var sample = State {}
  sample.buoys.insert("b", Buoy { name: "Rockall 1", location: "" })
  sample.settings.insert("s", interval)
  add(edit sample, entry(:report("30")))
  sample
}

// Returns an entry that Ann makes now.
fn entry(act: Act) -> Entry {
  Entry {
    number: 0,
    act,
    happened_at: Moment.epoch(),
    recorded_at: Moment.epoch(),
    author_id: "ann",
  }
}

// Gives the entry the next number, and adds it without any of a mutation's checks.
fn add(edit db: State, unnumbered: Entry) {
  db.last_number += 1
  db.log.insert(("b", "s", db.last_number), Entry { ..unnumbered, number: db.last_number })
}

// Returns whether the rules let Ann make this edit, if she has this role.
fn is_allowed(role: Role, make_edit: fn(edit State), before: State = sample_state()) -> Bool {
  var after = copy before, tx = saved_state.fake_tx("ann", Moment.epoch(), role.rank())
  make_edit(edit after)
  saved_state.run_rules(before, after, edit tx)
  tx.broken_rule is none
}

fn who_may(make_edit: fn(edit State)) -> List<Role> {
  Role.all.filter(role => is_allowed(role, make_edit))
}

test "only an admin can set someone else's name" {
  expect who_may(db => db.names.put("ann", "Ann")) == Role.all
  expect who_may(db => db.names.put("bo", "Bo")) == [:admin]
}

test "only an engineer changes a buoy, and none is removed" {
  buoy = Buoy { name: "Rockall 2", location: "" }
  expect who_may(db => db.buoys.put(each("b", "new"), buoy)) == [:engineer, :admin]
  expect who_may(db => db.buoys.remove("b")).is_empty()
}

test "only an engineer changes a setting" {
  renamed = Setting { ..interval, name: "Period", code: "period" }
  expect who_may(db => db.settings.put(each("s", "new"), renamed)) == [:engineer, :admin]
}

test "a setting that's in a log keeps its meaning" {
  for kind in [Kind.text, Kind.number(Scale { unit: "s" })] {
    expect who_may(db => db.settings.put("s", Setting { ..interval, kind })).is_empty()
  }

  expect who_may(db => db.settings.remove("s")).is_empty()
}

// Gives the interval a default under each of these numbers.
fn put_defaults(edit db: State, numbers: [EntryNumber], value: Value = "30") {
  defaults = numbers.map(number => DefaultChange { number, value })
  db.settings.put("s", Setting { ..interval, defaults })
}

test "a change of factory default takes a new number, and leaves the earlier ones" {
  var before = sample_state()
  put_defaults(edit before, [1])
  cases: List<(List<EntryNumber>, Value, Bool)> = [
    ([1, 2], "30", true),
    ([1, 1], "30", false),
    ([1, 3], "30", false),
    ([2], "30", false),
    ([], "30", false),
    ([1], "60", false),
  ]

  for (numbers, value, is_fair) in cases {
    expect is_fair == is_allowed(:engineer, db => {
      db.last_number = 2
      put_defaults(edit db, numbers, value: value)
    }, before: before)
  }
}

test "nothing in the log is changed or removed" {
  expect who_may(db => db.log.remove(("b", "s", 1))).is_empty()
  expect who_may(db => db.log.put(("b", "s", 1), Entry { ..entry(:report("10")), number: 1 }))
    .is_empty()
}

test "engineers say what is wanted, and operators record" {
  for act in [Act.want("10"), Act.want(none)] {
    expect who_may(db => add(edit db, entry(act))) == [:engineer, :admin]
  }

  for act in [Act.send("10"), Act.report("10"), Act.strike(1)] {
    expect who_may(db => add(edit db, entry(act))) == [:operator, :admin]
  }

  expect who_may(db => add(edit db, entry(:review(1)))) == [:operator, :engineer, :admin]
}

test "an entry says who made it and when" {
  honest = entry(:send("10"))
  expect who_may(db => add(edit db, Entry { ..honest, author_id: "bo" })).is_empty()
  expect who_may(db => add(edit db, Entry { ..honest, recorded_at: Moment.epoch() + 1h }))
    .is_empty()
}

test "a new entry's number is above all earlier ones" {
  number = each(0, 2)
  expect who_may(db => db.log.insert(("b", "s", number), Entry { ..entry(:send("10")), number }))
    .is_empty()
  expect who_may(db => db.last_number = 0).is_empty()
}

// Has an admin want 10 as entry 2 and 60 as entry 3, and then record this.
fn may_send(value: Value, copied_from: EntryNumber) -> Bool {
  is_allowed(:admin, db => {
    add(edit db, entry(:want("10")))
    add(edit db, entry(:want("60")))
    add(edit db, Entry { ..entry(:send(value)), copied_from })
  })
}

test "a send from a list has the value that was on it" {
  expect may_send("10", 2) and may_send("60", 3)
  expect not may_send("60", 2) and not may_send("30", 1) and not may_send("10", 9)
}

const up_to_60 = Setting { ..interval, kind: :number(Scale { highest: "60" }) }

test "a newly wanted value is within its setting's limits" {
  for (value, is_within) in [(Value("60"), true), (Value("61"), false)] {
    // It's replaced at once, so that only this rule can refuse it.
    expect is_within == is_allowed(:engineer, db => {
      db.settings.put("s", up_to_60)
      add(edit db, entry(:want(value)))
      add(edit db, entry(:want(none)))
    })
  }
}

test "a setting's limits leave out no value that's wanted" {
  for (value, is_within) in [(Value("60"), true), (Value("61"), false)] {
    var before = sample_state()
    add(edit before, entry(:want(value)))
    expect is_allowed(:engineer, db => db.settings.put("s", up_to_60), before: before) == is_within
  }
}

test "only what's already in the log is struck out or looked into" {
  var before = sample_state()
  add(edit before, entry(:send("10")))
  add(edit before, entry(:want("10")))
  numbers = [1, 2, 3, 4, 5]
  expect numbers.filter(
    it => is_allowed(:admin, db => add(edit db, entry(:strike(it))), before: before)
  ) == [1, 2]
  expect numbers.filter(
    it => is_allowed(:admin, db => add(edit db, entry(:review(it))), before: before)
  ) == [1]
}

fn add_to_restarts(edit db: State, unnumbered: Entry) {
  db.last_number += 1
  db.restart_log.insert(("b", db.last_number), Entry { ..unnumbered, number: db.last_number })
}

test "only an operator records a restart, and restarts are kept apart from settings" {
  expect who_may(db => add_to_restarts(edit db, entry(:restart))) == [:operator, :admin]
  expect who_may(db => add_to_restarts(edit db, entry(:report("10")))).is_empty()
  expect who_may(db => add(edit db, entry(:restart))).is_empty()
}

test "a restart is signed, dated and numbered like any entry" {
  honest = entry(:restart)
  expect who_may(db => add_to_restarts(edit db, Entry { ..honest, author_id: "bo" })).is_empty()
  late = Entry { ..honest, recorded_at: Moment.epoch() + 1h }
  expect who_may(db => add_to_restarts(edit db, late)).is_empty()
  number = each(1, 2)
  expect who_may(db => db.restart_log.insert(("b", number), Entry { ..honest, number })).is_empty()
}

test "a restart stays in the log, and is only struck out once it's there" {
  var before = sample_state()
  add_to_restarts(edit before, entry(:restart))
  expect not is_allowed(:admin, db => db.restart_log.remove(("b", 2)), before: before)
  (role, number) = (each(Role.operator, Role.engineer), each(1, 2, 3, 4))
  expect is_allowed(role, db => add_to_restarts(edit db, entry(:strike(number))), before: before)
    == (role is :operator and number == 2)
}

// Returns whether a server would start on rows that another release left like this.
fn may_start(make_edit: fn(edit State)) -> Bool {
  var saved = sample_state()
  make_edit(edit saved)
  saved.is_log_filed()
}

test "each entry is saved under its number, and a setting that exists" {
  expect may_start(db => add(edit db, entry(:send("10"))))
  expect not may_start(db => db.log.insert(("b", "s", 2), entry(:send("10"))))
  expect not may_start(db => db.restart_log.insert(("b", 2), entry(:restart)))
  expect not may_start(db => db.settings.remove("s"))
  expect not may_start(db => db.last_number = 0)
}
