// Answers that may surprise, and that README.md lists under "Limits". If one is changed on purpose,
// change README.md too.
import test_tabs { css }
import server/scenarios { wait }
import ./account { signed_in }
import ./main { play }
import ./screens { column, totals, warnings_on }
import ./status { Status }
import ./team { Team, on_march, set_up_before_launch }

with scenarios

const unknown = Status.unknown_since_restart

fn report_hourly(team: Team, reports: [Str]) {
  for values in reports {
    team.report("Rockall", values)
    wait(1h)
  }
}

test "a late report of an old default can end a warning" {
  play(() => {
    team = set_up_before_launch()
    report_hourly(team, ["every=30"])
    team.set_default("every", "20")
    expect team.warned_of("Rockall") == ["Interval"] and team.statuses("Rockall")[1] == unknown
    wait(1h)
    team.report("Rockall", "every=30", on_march(1, "11:30"))
    expect team.warned_of("Rockall").is_empty()
    expect team.statuses("Rockall") == [:differs, :confirmed, :nothing_wanted]
  })
}

test "a new default can move a suspected restart earlier, and so confirm a third setting" {
  play(() => {
    team = set_up_before_launch()
    team.want("Rockall", "relay=north")
    report_hourly(team, ["mode=steady", "relay=north", "every=30"])
    expect team.warned_of("Rockall") == ["Interval"]
    expect team.statuses("Rockall") == [:differs, unknown, unknown]
    team.set_default("mode", "steady")
    expect team.warned_of("Rockall") == ["Interval", "Mode"]
    expect team.statuses("Rockall") == [:differs, :differs, :confirmed]
  })
}

test "a send that was soon corrected hides a fall weeks later, until it's struck out" {
  play(() => {
    team = set_up_before_launch()
    team.send("Rockall", "every=30")
    mistake = team.list_number("Rockall")
    wait(5m)
    team.send("Rockall", "every=10")
    wait(24h * 19)
    team.report("Rockall", "every=30")
    expect team.warned_of("Rockall").is_empty()
    expect team.statuses("Rockall") == [:differs, :confirmed, :nothing_wanted]
    team.strike("Rockall", mistake, "every")
    expect team.warned_of("Rockall") == ["Interval"] and team.statuses("Rockall")[1] == unknown
  })
}

test "a return in a setting with no wanted value makes the others unknown" with test_tabs {
  play(() => {
    team = set_up_before_launch()
    report_hourly(team, ["relay=north", "relay=south", "relay=north"])
    expect team.warned_of("Rockall") == ["Relay"]
    expect team.statuses("Rockall") == [unknown, unknown, :nothing_wanted]
    tab = team.open_list("Rockall")
    expect column(tab, 2) == ["Interval", "Mode"] and column(tab, 3) == ["Send", "Send"]
  })
}

test "a retired buoy's warning is off the fleet's screen, but still on its own" with test_tabs {
  play(() => {
    team = set_up_before_launch()
    team.report("Rockall", "every=30")
    team.set_retired("Rockall", true)
    tab = team.omar.open_tab("/")
    expect warnings_on(tab).is_empty() and totals(tab) == ["0 of 1", "0", "0", "0"]
    tab.click("Rockall")
    shown = warnings_on(tab)
    expect shown.size == 1 and shown[0].starts_with("Interval was 10 min")
    tab.click("Contact list")
    expect column(tab, 2) == ["Interval", "Mode"] and column(tab, 3) == ["Send", "Send"]

    team.set_retired("Rockall", false)
    tab.visit("/")
    expect warnings_on(tab) == shown and totals(tab) == ["0 of 2", "2", "0", "1"]
  })
}

test "striking out from a narrowed log leaves the rest of the report standing" with test_tabs {
  play(() => {
    team = set_up_before_launch()
    tab = team.open("Rockall")
    tab.type("Show the log of", team.id("every"))
    tab.click("Strike out entry {team.list_number("Rockall")}")
    expect tab.texts(css("dialog fieldset label")) == ["Interval: 10 min"]
    tab.click("Interval: 10 min")
    tab.type("What was wrong?", "That was Faroe's")
    tab.click(css("dialog .primary"))
    expect column(tab, 5) == ["Sent, not confirmed", "Confirmed", "Nothing wanted"]
  })
}

test "a reason isn't logged on a buoy whose wanted value stays the same" with test_tabs {
  play(() => {
    team = set_up_before_launch()
    before = team.events("Rockall")
    tab = team.erin.open_tab("/settings/{team.id("every")}")
    for buoy in ["Faroe", "Rockall"] { tab.click("Select {buoy}") }
    tab.type("New value, in min", "10.0")
    tab.type("Reason", "Battery swap")
    tab.click("Want on 2 buoys")
    expect team.events("Rockall") == before and column(tab, 6) == ["Never reported", "Confirmed"]
    expect team.logged("Faroe", is_dated: true) == ["want 10 min at 2027-03-01T12:00 Battery swap"]
  })
}

test "selecting all of a list's rows logs each as sent, whatever it says to do" with test_tabs {
  play(() => {
    team = set_up_before_launch()
    team.want("Rockall", "every=20 mode=steady relay=north")
    team.send("Rockall", "mode=steady")
    tab = team.open_list("Rockall")
    team.want("Rockall", "relay=south")
    wait(5s)
    expect column(tab, 2) == ["Interval", "Relay", "Mode"]
    expect column(tab, 3) == ["Send", "Don't send", "Ask for a report"]

    count = team.events("Rockall").size
    tab.click(css("thead [type=checkbox]"))
    tab.click("Record 3 as sent")
    events = team.events("Rockall")
    expect events.size == count + 1 and events[0].kind is :send
    expect events[0].items.map(it => (it.value else "", it.remark))
      == [("20", none), ("steady", none), ("north", some(:not_wanted))]
    expect team.statuses("Rockall") == [:awaiting_report, :awaiting_report, :other_sent]
  })
}

test "wanted values can't be saved after keeping one for a deleted setting" with test_tabs {
  play(() => {
    team = Team()
    tab = team.open("Rockall", person: team.erin)
    tab.click("Change what's wanted")
    tab.type("Interval", "25")
    tab.type("Relay", "north")
    team.delete("relay")
    for button in ["Save", "Keep mine", "Save"] { tab.click(button) }
    expect tab.is_visible("There's no such setting. It may have been deleted.")
    expect team.wanted("Rockall") == ["", ""]

    for button in ["Cancel", "Change what's wanted"] { tab.click(button) }
    tab.type("Interval", "25")
    tab.click("Save")
    expect team.wanted("Rockall") == ["25", ""]
  })
}

test "the form for invitations keeps its last role" with test_tabs {
  play(() => {
    tab = signed_in("admin").open_tab("/people")
    tab.type("Their name", "ann")
    tab.type("Their email", "ann@example.com")
    tab.type("Their role", "admin")
    tab.click("Invite")
    expect tab.value("Their name") == "" and tab.value("Their role") == "admin"
  })
}

test "closing a dialog drops what was typed" with test_tabs {
  play(() => {
    tab = Team().open("Rockall")
    tab.click("Record a report")
    tab.type("Interval", "10")
    if each(true, false) { tab.press("escape") } else { tab.click("Cancel") }
    tab.click("Record a report")
    expect tab.value("Interval") == ""
  })
}
