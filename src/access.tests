import calls { Edit, Seen }
import test_tabs
import server/access_test { Customer }
import server/scenarios { TestClient, anonymous }
import server/two_worlds
import ./account { signed_in }
import ./alerts
import ./buoys { BuoyDetails }
import ./catalog { SettingDetails }
import ./contact { Tick }
import ./fleet
import ./main { play }
import ./people { invited }
import ./records { Recording, TypedValue }
import ./rollout { Target }
import ./team { Team, meanings_of, on_march }
import ./timing { When }
import ./wanted

// This finds each export by itself, and fails if a role can use one that isn't listed for it below.
// Everyone who is signed in works on the same fleet, so nothing is kept apart by user.
test "each route is only open to the roles that it's for" with scenarios {
  set_time_limit(5m)
  access_test.run(play_with_settings, set_up_users, [:shared("/*")])
}

// The test above lets a `:shared` route send anything. This one plays a scene twice, changing only
// a secret, and fails if any route then sends an outsider something different.
test "only an admin can tell what a member's email address is" with scenarios {
  set_time_limit(5m)
  two_worlds.run(play, worlds => {
    (admin, (bo, _)) = (signed_in("admin"), invited("bo"))
    _ = worlds.secretly_either(
      owner: admin,
      outsiders: [bo, anonymous()],
      () => admin.post_call(Server.people.invite("Ann", "ann@example.com", :viewer)),
      () => admin.post_call(Server.people.invite("Ann", "amy@example.com", :viewer)),
    )

    // The test can't make up this call's arguments.
    for outsider in [copy bo, anonymous()] {
      _ = outsider.post_call(Server.contact.record_sent("", 0, [], :now, ""))
    }
  })
}

test "a stranger can't read the log or add to it" with scenarios {
  play(() => {
    team = Team()
    expect anonymous().send(Server.fleet.overview()) fails e and e.kind is :signed_out
    reporting =
      Server.records.report(team.id("Rockall"), team.meanings(), team.recording("every=10"))
    expect anonymous().send(reporting) fails e and e.kind is :signed_out
  })
}

test "an engineer who has become an operator can't save a form that's still open"
    with scenarios, test_tabs {
  play(() => {
    (team, (eli, eli_id)) = (Team(), invited("eli", :engineer))
    tab = team.open("Rockall", person: eli)
    tab.click("Change what's wanted")
    tab.type("Interval", "10")
    signed_in("admin").send(Server.people.set_role(eli_id, :operator))
    tab.click("Save")
    expect tab.is_visible("Only an engineer can change the buoys, the settings or what is wanted.")
    expect team.wanted("Rockall")[0] == ""
  })
}

// Each role is refused everything but what's listed, so a route that's added later is refused too.
const for_everyone = """
  /_calls/* except /_calls/account/* /_calls/reset/* /_calls/session /_calls/sign_out
  /_calls/fleet/* /_calls/catalog/list /_calls/wanted/plan /_calls/buoys/one /_calls/buoys/active /_calls/standing/*
  /_calls/contact/latest /_calls/contact/list /_calls/contact/find /_calls/alerts/of_buoy /_calls/history/* /_calls/rollout/of_setting
  """

const for_operators = "{for_everyone} /_calls/records/* /_calls/contact/* /_calls/alerts/*"

const for_engineers = "{for_everyone} /_calls/buoys/* /_calls/catalog/* /_calls/wanted/* /_calls/rollout/* /_calls/alerts/*"

fn play_with_settings(scene: fn()) {
  play(() => {
    _ = Team()
    scene()
  })
}

// This is called for each of two teams, on one server.
fn set_up_users(name: Str) -> Customer {
  (viewer, _) = invited("viewer-{name}")
  (operator, _) = invited("operator-{name}", :operator)
  (engineer, _) = invited("engineer-{name}", :engineer)
  (admin, (leaver, leaver_id)) = (signed_in("admin"), invited("left-{name}", :admin))
  admin.send(Server.people.set_disabled(leaver_id, true))
  fill_a_log(name, engineer, operator)
  Customer {
    people: [copy engineer, copy operator, copy viewer],
    staff: [admin],
    staff_only: ["/_calls/people/*"],
    refused: [
      (viewer, for_everyone),
      (operator, for_operators),
      (engineer, for_engineers),
      (
        leaver,
        "/_calls/* except /_calls/account/sign_in /_calls/reset/* /_calls/session /_calls/sign_out",
      ),
    ],
  }
}

// The test copies these calls, since it can't make up their arguments.
fn fill_a_log(name: Str, engineer: TestClient, operator: TestClient) {
  lamp = SettingDetails { name: "Lamp {name}", code: name, kind: :choice, choices: "on, off" }
  engineer.send(Server.catalog.remove(engineer.send(Server.catalog.add(lamp)), Seen.of(lamp)))

  buoy_id = engineer.send(Server.buoys.add(BuoyDetails { name, location: "" }))
  typed_for = meanings_of(engineer)
  before = engineer.send(Server.wanted.plan(buoy_id))
  var after = copy before
  after.rows[0].value = "10"
  _ = engineer.send(Server.wanted.change(buoy_id, typed_for, Edit.of(before, after), ""))

  setting_id = before.rows[0].setting_id
  targets = [Target { buoy_id, was: "10" }]
  engineer.send(Server.rollout.want_on_each(setting_id, targets, typed_for, "15", ""))
  number = operator.send(Server.contact.latest(buoy_id))
  ticks = [Tick { setting_id, value: "15", unit: "min" }]
  for when in [When.now, on_march(1, "08:00")] {
    operator.send(Server.contact.record_sent(buoy_id, number, ticks, when, ""))
  }

  rows = before.rows.map(row => TypedValue { setting_id: row.setting_id, value: "1" })
  operator.send(Server.records.send(buoy_id, typed_for, Recording { rows }))
  sent = operator.send(Server.contact.latest(buoy_id))
  setting_ids = Set.of(rows.map(row => row.setting_id))
  operator.send(Server.records.strike(buoy_id, sent, setting_ids, "The wrong buoy"))

  // So that values of the other two kinds are tried too.
  for row in before.rows[1..3] {
    (id, value) = (row.setting_id, "burst")
    only_this = Map.of([id], it => (it, typed_for[it]))
    recording = Recording { rows: [TypedValue { setting_id: id, value }] }
    engineer.send(
      Server.rollout.want_on_each(id, [Target { buoy_id, was: none }], only_this, value, "")
    )
    operator.send(Server.records.send(buoy_id, only_this, recording))
    operator.send(Server.records.report(buoy_id, only_this, recording))
  }

  // One restart is left to be struck out.
  for when in [When.now, on_march(1, "08:00")] {
    operator.send(Server.records.restart(buoy_id, when, ""))
  }

  restart = operator.send(Server.contact.latest(buoy_id))
  operator.send(Server.records.strike_restart(buoy_id, restart, "The wrong buoy"))

  // The buoy goes back twice, so that one return is left to be looked into.
  for i, value in ["20", "30", "20", "30"] {
    operator.send(Server.records.report(buoy_id, typed_for, Recording {
      rows: [TypedValue { setting_id, value }],
    }))

    if i == 2 {
      seen = Seen.of(operator.send(Server.alerts.of_buoy(buoy_id)))
      operator.send(Server.alerts.review(buoy_id, seen, ""))
    }
  }
}
