import tasks
import test_tabs { BrowserTab, css }
import server/scenarios { wait }
import ./account { signed_in }
import ./main { play }
import ./people { invited }
import ./records
import ./screens { column, mark_on, totals, warnings_on }
import ./team { Team, after_a_return, on_march }
import ./fleet
import ./history

with scenarios

test "a buoy that has gone back is pointed out until someone looks into it" with test_tabs {
  play(() => {
    team = after_a_return()
    tab = team.open("Rockall", person: team.erin)
    expect warnings_on(tab) == [
      "Interval was 10 min on 1 Mar 2027, 09:00 UTC, and back at 30 min on 2 Mar 2027, 09:00 UTC.",
    ]
    tab.click("Mark Rockall as looked into")
    tab.type("What did you find?", "Flat battery")
    tab.click("Save")
    expect tab.count(css(".gone-back")) == 0
    expect column(tab, 5) == ["Differs", "Confirmed", "Nothing wanted"]
    expect tab.is_visible("It went back from 10 min on 2 Mar 2027.")
  })
}

test "a send explains a report that's typed in for the same minute" {
  play(() => {
    team = after_a_return()
    wait(1h)
    team.send("Rockall", "mode=steady", on_march(2, "09:30"))
    team.report("Rockall", "mode=steady", on_march(2, "09:30"))
    expect team.warned_of("Rockall") == ["Interval"]
  })
}

test "a typed send explains its minute's report, even if it's entered before that minute is over" {
  play(() => {
    team = after_a_return()
    wait(each(5s, 2m))
    team.send("Rockall", "every=30", on_march(2, "09:00"))
    expect team.warned_of("Rockall").is_empty()
  })
}

test "a return is found when each contact's send and report were typed in for one minute" {
  play(() => {
    team = Team()
    for (values, clock) in [("every=30", "06:00"), ("every=10", "07:00")] {
      team.send("Rockall", values, on_march(1, clock))
      team.report("Rockall", values, on_march(1, clock))
    }

    expect team.warned_of("Rockall").is_empty()
    team.report("Rockall", "every=30")
    expect team.warned_of("Rockall") == ["Interval"]
  })
}

test "a send that's known to have come after the report doesn't take the warning away" {
  play(() => {
    team = after_a_return()
    wait(each(1s, 59s))
    team.send("Rockall", "every=30")
    expect team.warned_of("Rockall") == ["Interval"]
  })
}

test "a return to a choice that the setting doesn't list is found, whatever its case" {
  play(() => {
    team = Team()
    for mode in ["SAFE", "burst", "safe"] { team.report("Rockall", "mode={mode}") }
    expect team.warned_of("Rockall") == ["Mode"]
    events = team.events("Rockall")
    expect events.map(it => it.items[0].value else "") == ["safe", "burst", "SAFE"]
    expect events.map(it => it.items[0].remark) == [some(:gone_back), none, none]
  })
}

test "nobody marks a return that they haven't seen, or one that's already marked" {
  play(() => {
    team = after_a_return()
    old_screen = team.marking("Rockall")
    team.report("Rockall", "mode=steady")
    expect team.omar.send(old_screen) fails e and e.code == "changed_elsewhere"

    marking = team.marking("Rockall")
    team.omar.send(marking)
    expect team.erin.send(marking) fails e and e.message.starts_with("There's nothing to look into")
  })
}

test "a viewer sees the warning, but can't mark it" with test_tabs {
  play(() => {
    (team, (vic, _)) = (after_a_return(), invited("vic"))
    tab = team.open("Rockall", person: vic)
    expect tab.count(css(".gone-back")) == 1 and not tab.is_visible("Mark Rockall as looked into")
    expect vic.send(team.marking("Rockall")) fails e and e.kind is :forbidden
  })
}

// Records Rockall's interval as it happens, one step to an hour.
fn on_the_hour(team: Team, steps: Str) {
  for step in steps.split(',') {
    [verb, value] = step.words().list() else panic("a step is a verb and a value")
    if verb == "send" {
      team.send("Rockall", "every={value}")
    } else {
      team.report("Rockall", "every={value}")
    }

    wait(1h)
  }
}

// Rockall went back at 12:00, and was put right by 14:00. It's now 15:00.
fn after_a_return_is_put_right() -> Team {
  team = Team()
  team.want("Rockall", "every=10")
  on_the_hour(team, "report 30, send 10, report 10, report 30, send 10, report 10")
  team
}

const at_noon =
  "Interval was 10 min on 1 Mar 2027, 11:00 UTC, and back at 30 min on 1 Mar 2027, 12:00 UTC."

const twice = "Interval was 10 min on 1 Mar 2027, 14:00 UTC, and back at 30 min on 1 Mar 2027, 15:00 UTC. That's the newest of 2 returns."

test "a return that has been put right has a warning until it's looked into" with test_tabs {
  play(() => {
    team = after_a_return_is_put_right()
    tab = team.erin.open_tab("/")
    expect warnings_on(tab) == [at_noon] and totals(tab)[3] == "1"
    tab.visit(team.address("Rockall"))
    expect warnings_on(tab) == [at_noon] and column(tab, 5)[0] == "Confirmed"
    tab.click("Contact list")
    expect tab.is_visible("This list has nothing to send or to ask about.")

    tab.back()
    mark_on(tab, "Rockall")
    expect warnings_on(tab).is_empty()
    tab.click("Fleet")
    expect warnings_on(tab).is_empty() and totals(tab)[3] == "0"
  })
}

test "a setting's newest return is shown with their number, and one marking ends them all"
    with test_tabs {
  play(() => {
    team = after_a_return_is_put_right()
    on_the_hour(team, "report 30, send 10, report 10")
    tab = team.erin.open_tab("/")
    expect warnings_on(tab) == [twice] and totals(tab)[3] == "1"
    tab.visit(team.address("Rockall"))
    expect warnings_on(tab) == [twice]
    mark_on(tab, "Rockall")
    expect warnings_on(tab).is_empty() and tab.count(css(".remark-gone_back")) == 2
  })
}

test "a marking from an old screen leaves the warning about a newer return" {
  play(() => {
    team = after_a_return_is_put_right()
    old_screen = team.marking("Rockall")
    expect team.warnings("Rockall").size == 1
    team.report("Rockall", "every=30")
    expect team.erin.send(old_screen) fails e and e.code == "changed_elsewhere"
    expect team.warned_of("Rockall") == ["Interval"]
  })
}

test "a return that comes in while the dialog is open is shown there before it can be marked"
    with test_tabs {
  play(() => {
    team = after_a_return_is_put_right()
    tab = team.erin.open_tab(each("/", team.address("Rockall")))
    expect warnings_on(tab) == [at_noon]
    tab.click("Mark Rockall as looked into")
    team.report("Rockall", "every=30")
    wait(each(0s, 5s))
    tab.click("Save")
    expect team.warned_of("Rockall") == ["Interval"] and tab.texts(css("dialog li")) == [twice]
  })
}

test "putting a return right doesn't stop a marking from the screen that showed it" {
  play(() => {
    team = after_a_return()
    old_screen = team.marking("Rockall")
    on_the_hour(team, "send 10, report 10")
    team.erin.send(old_screen)
    expect team.warned_of("Rockall").is_empty()
  })
}

test "a marking is refused if an older return has been swapped for another" {
  play(() => {
    team = after_a_return_is_put_right()
    team.report("Rockall", "every=30")
    (old_screen, was) = (team.marking("Rockall"), copy team.warnings("Rockall")[0].warning)
    team.strike("Rockall", 5, "every")
    team.report("Rockall", "every=30", on_march(1, "12:30"))
    now = copy team.warnings("Rockall")[0].warning
    expect now.report == was.report and now.numbers.size == was.numbers.size
    expect team.erin.send(old_screen) fails e and e.code == "changed_elsewhere"
  })
}

test "a warning goes if a strike or a late record shows that it wasn't a return" {
  play(() => {
    team = after_a_return_is_put_right()
    expect team.warned_of("Rockall") == ["Interval"]
    if each(true, false) {
      team.strike("Rockall", 5, "every")
    } else {
      team.send("Rockall", "every=30", on_march(1, "11:30"))
    }

    expect team.warned_of("Rockall").is_empty()
  })
}

// It's 1 March, and Rockall has reported 10. Then it's sent 30 on the 2nd, at 09:00.
fn after_a_stray_send() -> Team {
  team = Team()
  team.want("Rockall", "every=10")
  team.report("Rockall", "every=10")
  wait(24h)
  team.send("Rockall", "every=30")
  team
}

fn returns_in_log(team: Team) -> Int {
  team.events("Rockall").count(it => it.items[0].remark == :gone_back)
}

type Twist = as_it_is | a_minute_early | struck_out | sent_again

test "a send that two reports a day apart have ignored doesn't explain a return" {
  twist = Twist.all[each(0..4)]
  play(() => {
    team = after_a_stray_send()
    wait(24h)
    team.report("Rockall", "every=10")
    wait(1h)
    if twist is :sent_again { team.send("Rockall", "every=30") }
    wait(if twist is :a_minute_early { 23h - 1m } else { 23h })
    team.report("Rockall", "every=10")
    if twist is :struck_out { team.strike("Rockall", 5, "every") }

    wait(24h)
    team.report("Rockall", "every=30")
    expected = if twist is :as_it_is { 1 } else { 0 }
    expect team.warned_of("Rockall").size == expected and returns_in_log(team) == expected
  })
}

test "one report doesn't end a send's wait, however late it is" {
  play(() => {
    var team = after_a_stray_send()
    for (days, values) in [(91, "every=10"), (92, "every=30")] {
      wait(24h * days)
      team.omar = signed_in("omar")
      team.report("Rockall", values)
    }

    expect team.warned_of("Rockall").is_empty() and team.statuses("Rockall")[0] is :differs
  })
}

test "two reports are a day apart if the log shows them so, whatever their seconds" {
  play(() => {
    team = after_a_stray_send()
    wait(40s)
    team.report("Rockall", "every=10")
    wait(24h - 30s)
    team.report("Rockall", "every=10")
    wait(1h)
    team.report("Rockall", "every=30")
    expect team.warned_of("Rockall") == ["Interval"]
  })
}

test "when two people mark as a new return comes in, that one keeps its warning" {
  set_time_limit(2m)
  play(() => {
    team = after_a_return_is_put_right()
    rockall = team.id("Rockall")
    marking = team.marking("Rockall")
    reporting = Server.records.report(rockall, team.meanings(), team.recording("every=30"))
    statuses = simulate(only: [], () => tasks.map_index(3, i => match i {
      0 => team.erin.post_call(marking).status()
      1 => team.omar.post_call(marking).status()
      else => team.omar.post_call(reporting).status()
    }))

    marked = statuses[..2].count(it => it == 200)
    expect marked <= 1 and statuses[2] == 200 and statuses.all(it => it < 500)
    warning = copy team.warnings("Rockall")[0].warning
    expect warning.numbers == if marked == 1 { [9] } else { [8, 5] }
  })
}

test "the routes keep their older names for a return, a warning and a marking" {
  play(() => {
    team = after_a_return()
    rockall = team.id("Rockall")
    expect team.omar.post_call(Server.fleet.overview()).json_at("active.1.alerts.size") == "1"
    expect team.omar.post_call(Server.account.me()).json_at("jobs") == `["record","review"]`
    team.mark("Rockall")
    standings = team.omar.post_call(Server.standing.of_buoy(rockall))
    expect standings.json_at("0.reversion.is_reviewed") == "true"
    log = team.omar.post_call(Server.history.of_buoy(rockall, none, 1))
    expect log.json_at("events.0.kind") == `"review"`
  })
}
