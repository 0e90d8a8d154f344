// Calls that clash. The store makes one change at a time, so these try every order in turn, and
// then let the calls race. An admin makes them all, since a short scene is tried in more orders.
import calls { Edit }
import tasks
import server/scenarios { TestClient }
import ./account { signed_in }
import ./buoys { BuoyDetails }
import ./catalog { SettingDetails }
import ./contact { Tick }
import ./main { play }
import ./meanings { Meanings }
import ./rollout { Target }
import ./standing
import ./team { meanings_of }
import ./wanted { Plan, WantedValue }

with scenarios

// Each is made from a screen that shows 10 as wanted.
type Call = tick | want_60 | roll_out_20 | limit_to_15

const interval = SettingDetails { name: "Interval", code: "every" }
const narrower = SettingDetails { ..interval, highest: "15" }

type Desk { admin: TestClient, buoy_id: Text, setting_id: Text, typed_for: Meanings }

fn Desk.new() -> Desk {
  admin = signed_in("admin")
  setting_id = admin.send(Server.catalog.add(interval))
  buoy_id = admin.send(Server.buoys.add(BuoyDetails { name: "Rockall", location: "" }))
  typed_for = meanings_of(admin)
  admin.send(
    Server.rollout.want_on_each(setting_id, [Target { buoy_id, was: none }], typed_for, "10", "")
  )
  Desk { admin, buoy_id, setting_id, typed_for }
}

fn Desk.plan(self, value: Str) -> Plan {
  Plan { rows: [WantedValue { setting_id: @setting_id, value }] }
}

// Returns whether it was saved. A refusal has to be one that the page can show, and not a 500.
fn Desk.make(self, call: Call) -> Bool {
  ticks = [Tick { setting_id: @setting_id, value: "10", unit: "" }]
  targets = [Target { buoy_id: @buoy_id, was: "10" }]
  reply = match call {
    :tick => @admin.post_call(Server.contact.record_sent(@buoy_id, 1, ticks, :now, ""))
    :want_60 => @admin.post_call(
      Server.wanted.change(@buoy_id, @typed_for, Edit.of(@plan("10"), @plan("60")), "")
    )
    :roll_out_20 =>
      @admin.post_call(Server.rollout.want_on_each(@setting_id, targets, @typed_for, "20", ""))
    :limit_to_15 =>
      @admin.post_call(Server.catalog.change(@setting_id, Edit.of(interval, narrower)))
  }

  expect reply.status() is 200 | 400..=499
  reply.status() == 200
}

// The tick is always saved with its own value, and so is just one of the engineers' changes.
fn Desk.check(self, saved: [Call]) {
  shown = copy @admin.send(Server.standing.of_buoy(@buoy_id))[0]
  expect saved.has(:tick) and saved.size == 2 and shown.sent?.value == "10"
  expect shown.wanted?.value
    == if saved.has(:want_60) { "60" } else if saved.has(:roll_out_20) { "20" } else { "10" }
  expect (shown.setting.allowed == "a number up to 15") == saved.has(:limit_to_15)
}

test "in every order, the first engineer wins and a tick keeps its value" {
  set_time_limit(2m)
  play(() => {
    desk = Desk()
    var left = Call.all.map(it => it)
    order = [
      left.remove(each(0..4)),
      left.remove(each(0..3)),
      left.remove(each(0..2)),
      left.remove(0),
    ]
    var saved = List<Call>()
    for call in order {
      if desk.make(call) { saved.push(call) }
    }

    expect saved.first_where(it => it is not :tick) == order.first_where(it => it is not :tick)
    desk.check(saved)
  })
}

// Puts the wanted value and the limit back as the screens show them.
fn Desk.undo(self, saved: [Call]) {
  if saved.has(:limit_to_15) {
    _ = @admin.send(Server.catalog.change(@setting_id, Edit.of(narrower, interval)))
  }

  now = @admin.send(Server.wanted.plan(@buoy_id))
  _ = @admin.send(Server.wanted.change(@buoy_id, @typed_for, Edit.of(now, @plan("10")), ""))
}

// Starting the server is most of a run's work, so each run has many races.
test "when a tick and three changes race, one engineer wins and a tick keeps its value" {
  set_time_limit(2m)
  play(() => {
    desk = Desk()
    for _ in 0..15 {
      were_saved = simulate(only: [], () => tasks.map(Call.all, call => desk.make(call)))
      saved = Call.all.filter(call => were_saved[Int(call)])
      desk.check(saved)
      desk.undo(saved)
    }
  })
}
