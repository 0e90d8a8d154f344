// These tests break each rule in `State.rules` on purpose. The mutations never do, so nothing else
// would notice if a rule were weakened or removed.
import ./values { Scale }

const interval = Setting { name: "Interval", code: "every", about: "", kind: :number(Scale {}) }

fn sample_state() -> State {
  var sample = State {}
  sample.buoys.insert("b", Buoy { name: "Rockall 1", location: "" })
  sample.settings.insert("s", interval)
  sample
}

// Returns whether the rules let Ann make this edit, if she has this role.
fn is_allowed(role: Role, make_edit: fn(edit State)) -> Bool {
  before = sample_state()
  var after = copy before, tx = saved_state.fake_tx("ann", Moment.epoch(), role.rank())
  make_edit(edit after)
  saved_state.run_rules(before, after, edit tx)
  tx.broken_rule is none
}

fn who_may(make_edit: fn(edit State)) -> List<Role> {
  Role.all.filter(role => is_allowed(role, make_edit))
}

test "only an admin can set someone else's name" {
  expect who_may(db => db.names.put("ann", "Ann")) == Role.all
  expect who_may(db => db.names.put("bo", "Bo")) == [:admin]
}

test "only an engineer changes a buoy, and none is removed" {
  buoy = Buoy { name: "Rockall 2", location: "" }
  expect who_may(db => db.buoys.put(each("b", "new"), buoy)) == [:engineer, :admin]
  expect who_may(db => db.buoys.remove("b")).is_empty()
}

test "only an engineer changes a setting" {
  renamed = Setting { ..interval, name: "Period", code: "period" }
  expect who_may(db => db.settings.put(each("s", "new"), renamed)) == [:engineer, :admin]
}
