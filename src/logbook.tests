// What a restart does to a buoy's statuses, on every screen.
import calls { Seen }
import tasks
import test_tabs { BrowserTab, css, role }
import server/scenarios { wait }
import ./catalog { SettingDetails }
import ./main { play }
import ./records
import ./screens { column, totals, type_time }
import ./status { Status }
import ./team { Team, on_march }

with scenarios

const unknown = Status.unknown_since_restart

// It's 11:00, and Rockall's three settings are confirmed, Relay by a report from 09:00. The next
// entry is number 5.
fn at_eleven() -> Team {
  team = Team()
  team.want("Rockall", "every=10 mode=burst relay=north")
  team.report("Rockall", "every=30 mode=steady relay=north")
  wait(1h)
  team.send("Rockall", "every=10 mode=burst")
  wait(1h)
  team.report("Rockall", "every=10 mode=burst")
  expect team.statuses("Rockall") == [:confirmed, :confirmed, :confirmed]
  team
}

fn at_noon() -> Team {
  team = at_eleven()
  wait(1h)
  team
}

test "after a recorded restart, each setting is unknown until it's sent or reported"
    with test_tabs {
  play(() => {
    team = at_noon()
    team.restart("Rockall")
    tab = team.open("Rockall")
    expect column(tab, 5) == List.filled(3, Text("Unknown since restart"))
    expect tab.count(css("small", text: "The buoy restarted on 1 Mar 2027, 12:00 UTC.")) == 3
    tab.click("Fleet")
    expect totals(tab) == ["0 of 2", "3", "0", "0"] and team.warned_of("Rockall").is_empty()
    tab.click("3 to send")
    expect column(tab, 3) == ["Send", "Send", "Send"]

    wait(1h)
    team.send("Rockall", "every=10")
    wait(1h)
    team.report("Rockall", "mode=burst")
    tab.visit(team.address("Rockall"))
    expect column(tab, 5) == ["Sent, not confirmed", "Confirmed", "Unknown since restart"]
    tab.click("Contact list")
    expect column(tab, 2) == ["Relay", "Interval"]
      and column(tab, 3) == ["Send", "Ask for a report"]
  })
}

test "a typed restart counts as of its time, until it's struck out" {
  play(() => {
    (team, clock) = (at_noon(), each("10:00", "11:00"))
    team.restart("Rockall", on_march(1, clock))
    reported_at_eleven = if clock == "10:00" { Status.confirmed } else { unknown }
    expect team.statuses("Rockall") == [reported_at_eleven, reported_at_eleven, unknown]
    team.strike_restart("Rockall", 5)
    expect team.statuses("Rockall") == [:confirmed, :confirmed, :confirmed]
  })
}

test "a restart in the future is refused, and one from long ago is questioned" with test_tabs {
  play(() => {
    team = at_noon()
    tab = team.open("Rockall")
    tab.click("Record a restart")
    type_time(tab, "2027-03-01", "12:05")
    tab.click("Record")
    expect tab.has_text(css("dialog"), "That time is in the future.")
    tab.type("Date in UTC", "2027-01-20")
    tab.type("Time in UTC", "12:00")
    tab.click("Record")
    expect tab.is_visible("That time is 40 days ago.")
    expect team.list_number("Rockall") == 4
  })
}

test "a return makes what its report left out unknown, looked into or not, until it's struck out"
    with test_tabs {
  play(() => {
    team = at_noon()
    rockall = team.address("Rockall")
    team.report("Rockall", "every=30 relay=north")
    expect team.statuses("Rockall") == [:differs, unknown, :confirmed]
      and team.warned_of("Rockall") == ["Interval"]
    tab = team.omar.open_tab("/")
    expect tab.is_visible(role(:img, "Mode: Unknown since restart"))
    for address in [copy rockall, "{rockall}/list/5", "/settings/{team.id("mode")}"] {
      tab.visit(address)
      expect tab.is_visible(
        "Interval went back on 1 Mar 2027, 12:00 UTC, so a restart is suspected."
      )
    }

    team.mark("Rockall")
    expect team.statuses("Rockall") == [:differs, unknown, :confirmed]
    team.strike("Rockall", 5, "every")
    expect team.statuses("Rockall") == [:confirmed, :confirmed, :confirmed]
  })
}

test "a late record that explains a return ends the suspicion" {
  play(() => {
    team = at_noon()
    team.report("Rockall", "every=30")
    team.send("Rockall", "every=30", on_march(1, "11:30"))
    expect team.statuses("Rockall") == [:differs, :confirmed, :confirmed]
  })
}

test "one restart can show in several reports, and a later return is another" {
  play(() => {
    team = at_noon()
    for values in ["every=30", "relay=north", "mode=steady"] {
      team.report("Rockall", values)
      wait(1h)
    }

    expect team.statuses("Rockall") == [:differs, :differs, :confirmed]
    expect team.warned_of("Rockall") == ["Interval", "Mode"]
    team.send("Rockall", "every=10")
    for values in ["every=10", "every=30"] {
      wait(1h)
      team.report("Rockall", values)
    }

    expect team.statuses("Rockall") == [:differs, unknown, unknown]
  })
}

test "a restart that's recorded late takes the place of a suspected one, and leaves its warning" {
  play(() => {
    team = at_noon()
    for values in ["relay=north", "every=30"] {
      wait(1h)
      team.report("Rockall", values)
    }

    expect team.statuses("Rockall") == [:differs, unknown, unknown]
    team.restart("Rockall", on_march(1, "12:00"))
    expect team.statuses("Rockall") == [:differs, unknown, :confirmed]
      and team.warned_of("Rockall") == ["Interval"]
  })
}

test "a list keeps its lines and its date when a restart is recorded or struck out" with test_tabs {
  play(() => {
    team = at_eleven()
    wait(30m)
    team.want("Rockall", "every=20")
    tab = team.open_list("Rockall")
    expect column(tab, 2) == ["Interval"] and tab.is_visible("As of 1 Mar 2027, 11:30 UTC.")
    expect not tab.is_visible("Open the newer list")
    wait(30m)
    tab.click("Record a restart")
    tab.click("Record")
    expect column(tab, 2) == ["Interval"] and tab.is_visible("As of 1 Mar 2027, 11:30 UTC.")
    expect tab.is_visible("Open the newer list")

    tab.click("Rockall")
    tab.click("Contact list")
    expect column(tab, 3) == ["Send", "Send", "Send"]
      and tab.is_visible("As of 1 Mar 2027, 12:00 UTC.")
    team.strike_restart("Rockall", 6)
    tab.reload()
    expect column(tab, 2) == ["Interval", "Mode", "Relay"]
      and column(tab, 3) == ["Send", "Done", "Done"]
  })
}

test "a restart covers a setting that's defined later" {
  play(() => {
    var team = at_noon()
    team.restart("Rockall")
    wait(1h)
    team.ids["gain"] =
      team.erin.send(Server.catalog.add(SettingDetails { name: "Gain", code: "gain" }))
    team.want("Rockall", "gain=2")
    expect team.statuses("Rockall")[3] is :never_reported
    team.report("Rockall", "gain=2", on_march(1, "11:30"))
    expect team.statuses("Rockall")[3] == unknown
    team.report("Rockall", "gain=2", on_march(1, "12:01"))
    expect team.statuses("Rockall")[3] is :confirmed
  })
}

test "in a restart's minute, a later report confirms a setting, and a typed send undoes that" {
  play(() => {
    team = at_noon()
    wait(10s)
    team.restart("Rockall")
    wait(20s)
    team.report("Rockall", "every=10")
    expect team.statuses("Rockall")[0] is :confirmed
    team.send("Rockall", "every=20", on_march(1, "12:00"))
    expect team.statuses("Rockall")[0] is :other_sent
  })
}

test "when two strikes race with a new restart, one is saved and the new restart counts" {
  set_time_limit(2m)
  play(() => {
    team = at_noon()
    team.restart("Rockall")
    strike = team.striking_restart("Rockall", 5)
    calls_made = [copy strike, strike, Server.records.restart(team.id("Rockall"), :now, "")]
    replies =
      simulate(only: [], () => tasks.map(calls_made, it => team.omar.post_call(it).status()))
    expect replies[..2].count(it => it == 200) == 1
      and replies[2] == 200
      and replies.all(it => it < 500)
    expect team.statuses("Rockall") == [unknown, unknown, unknown]
  })
}

// ## Factory defaults

// It's noon. Rockall was sent its interval and its mode at 10:00, and first reported them at 11:00.
fn set_up_before_launch(default_interval: Str = "30") -> Team {
  team = Team()
  team.set_default("every", default_interval)
  team.want("Rockall", "every=10 mode=burst")
  wait(1h)
  team.send("Rockall", "every=10 mode=burst")
  wait(1h)
  team.report("Rockall", "every=10 mode=burst")
  expect two_statuses(team) == [:confirmed, :confirmed]
  wait(1h)
  team
}

fn two_statuses(team: Team) -> List<Status> { team.statuses("Rockall")[..2] }

const interval_fell =
  "Interval was 10 min on 1 Mar 2027, 11:00 UTC, and back at 30 min on 1 Mar 2027, 12:00 UTC."

test "a fall to the default is a return, whether that was entered before it or after"
    with test_tabs {
  play(() => {
    is_entered_late = each(false, true)
    team = set_up_before_launch(if is_entered_late { "" } else { "30" })
    team.report("Rockall", "every=30.0")
    if is_entered_late {
      expect team.warned_of("Rockall").is_empty() and two_statuses(team) == [:differs, :confirmed]
      wait(1h)
      team.set_default("every", "30")
    }

    tab = team.open("Rockall")
    expect column(tab, 5) == ["Differs", "Unknown since restart", "Nothing wanted"]
    expect tab.is_visible(interval_fell)
      and tab.texts(css(".remark-gone_back .value")) == ["30 min"]
    tab.click("Fleet")
    expect tab.is_visible(interval_fell) and totals(tab) == ["0 of 2", "2", "0", "1"]
    tab.click("2 to send")
    expect column(tab, 2) == ["Interval", "Mode"] and column(tab, 3) == ["Send", "Send"]
  })
}

test "another new value isn't a return, and nor is a first report of the default" {
  play(() => {
    team = set_up_before_launch()
    team.report("Rockall", "every=60")
    expect team.warned_of("Rockall").is_empty() and two_statuses(team) == [:differs, :confirmed]

    team.want("Faroe", "every=10")
    team.send("Faroe", "every=10")
    wait(1h)
    team.report("Faroe", "every=30")
    expect team.statuses("Faroe")[0] is :differs
    expect team.warnings("Faroe").is_empty()
  })
}

test "a send of the default explains its report" {
  play(() => {
    team = set_up_before_launch()
    team.send("Rockall", "every=30")
    wait(1h)
    team.report("Rockall", "every=30")
    expect team.warned_of("Rockall").is_empty() and two_statuses(team) == [:differs, :confirmed]
  })
}

test "a default that has been corrected or cleared doesn't count for later reports" {
  play(() => {
    (corrected, reported) = (each("30", ""), each("30", "60"))
    team = set_up_before_launch("60")
    team.set_default("every", corrected)
    team.report("Rockall", "every={reported}")
    expect team.warned_of("Rockall") == if corrected == reported { ["Interval"] } else { [] }
  })
}

test "a fall keeps its warning, its place in the log and its restart when the default is changed"
    with test_tabs {
  play(() => {
    team = set_up_before_launch()
    team.report("Rockall", "every=30")
    fall = team.list_number("Rockall")
    wait(1h)
    team.set_default("every", each("20", ""))
    tab = team.open("Rockall")
    expect column(tab, 5) == ["Differs", "Unknown since restart", "Nothing wanted"]
    expect tab.is_visible(interval_fell)
      and tab.texts(css(".remark-gone_back .value")) == ["30 min"]
    tab.click("Contact list")
    expect column(tab, 2) == ["Interval", "Mode"] and column(tab, 3) == ["Send", "Send"]

    team.strike("Rockall", fall, "every")
    expect team.warned_of("Rockall").is_empty() and two_statuses(team) == [:confirmed, :confirmed]
  })
}

test "a fall that has been looked into keeps its restart when the default is changed" {
  play(() => {
    team = set_up_before_launch()
    team.report("Rockall", "every=30")
    team.mark("Rockall")
    wait(1h)
    team.set_default("every", each("20", ""))
    expect team.warned_of("Rockall").is_empty() and two_statuses(team) == [:differs, unknown]
  })
}

test "an old default doesn't count for a report that's recorded later, whatever time it's given" {
  play(() => {
    team = set_up_before_launch()
    wait(1h)
    team.set_default("every", "20")
    wait(1h)
    team.report("Rockall", "every=30", on_march(1, "12:00"))
    expect team.warned_of("Rockall").is_empty() and two_statuses(team) == [:differs, :confirmed]
  })
}

test "a default that was entered by mistake leaves its warning until that's marked" {
  play(() => {
    team = set_up_before_launch()
    team.report("Rockall", "every=60")
    wait(1h)
    expect team.warned_of("Rockall").is_empty()
    for value in ["60", "30"] {
      team.set_default("every", value)
      expect team.warned_of("Rockall") == ["Interval"] and two_statuses(team) == [:differs, unknown]
      wait(5m)
    }

    team.mark("Rockall")
    expect team.warned_of("Rockall").is_empty() and two_statuses(team) == [:differs, unknown]
  })
}

test "a default isn't taken for a value that was wanted, sent or reported" {
  play(() => {
    team = set_up_before_launch("10")
    team.restart("Rockall")
    expect team.warned_of("Rockall").is_empty() and two_statuses(team) == [unknown, unknown]

    shown = copy team.standings("Faroe")[0]
    expect shown.status is :nothing_wanted and shown.sent is none and shown.reported is none
    expect team.events("Faroe").is_empty()
    team.want("Faroe", "every=10")
    expect team.statuses("Faroe")[0] is :never_reported
  })
}

test "a choice's default ignores case, even if it isn't listed, and respells no report" {
  play(() => {
    (entered, reported) = each(("STEADY", "steady"), ("SAFE", "safe"))
    team = set_up_before_launch()
    team.set_default("mode", entered)
    team.report("Rockall", "mode={reported}")
    expect team.warned_of("Rockall") == ["Mode"] and two_statuses(team) == [unknown, :differs]
    expect team.standings("Rockall")[1].reported?.value == reported
  })
}

test "a list keeps its lines and its date when a default is entered or cleared" with test_tabs {
  play(() => {
    team = set_up_before_launch("")
    team.report("Rockall", "every=30")
    tab = team.open_list("Rockall")
    wait(1h)
    team.set_default("every", "30")
    tab.reload()
    expect column(tab, 2) == ["Interval"] and tab.is_visible("As of 1 Mar 2027, 12:00 UTC.")

    tab.click("Open the newer list")
    expect column(tab, 3) == ["Send", "Send"] and tab.is_visible("As of 1 Mar 2027, 12:00 UTC.")
    team.set_default("every", "")
    tab.reload()
    expect column(tab, 2) == ["Interval", "Mode"] and column(tab, 3) == ["Send", "Send"]
    expect team.warned_of("Rockall") == ["Interval"]

    tab.click("Rockall")
    tab.click("Contact list")
    expect column(tab, 2) == ["Interval", "Mode"]
  })
}
