// What a restart does to a buoy's statuses, on every screen.
import calls { Seen }
import tasks
import test_tabs { BrowserTab, css, role }
import server/scenarios { wait }
import ./catalog { SettingDetails }
import ./main { play }
import ./records
import ./screens { column, totals, type_time }
import ./status { Status }
import ./team { Team, on_march }

with scenarios

const unknown = Status.unknown_since_restart

// It's 11:00, and Rockall's three settings are confirmed, Relay by a report from 09:00. The next
// entry is number 5.
fn at_eleven() -> Team {
  team = Team()
  team.want("Rockall", "every=10 mode=burst relay=north")
  team.report("Rockall", "every=30 mode=steady relay=north")
  wait(1h)
  team.send("Rockall", "every=10 mode=burst")
  wait(1h)
  team.report("Rockall", "every=10 mode=burst")
  expect team.statuses("Rockall") == [:confirmed, :confirmed, :confirmed]
  team
}

fn at_noon() -> Team {
  team = at_eleven()
  wait(1h)
  team
}

test "after a recorded restart, each setting is unknown until it's sent or reported"
    with test_tabs {
  play(() => {
    team = at_noon()
    team.restart("Rockall")
    tab = team.open("Rockall")
    expect column(tab, 5) == List.filled(3, Text("Unknown since restart"))
    expect tab.count(css("small", text: "The buoy restarted on 1 Mar 2027, 12:00 UTC.")) == 3
    tab.click("Fleet")
    expect totals(tab) == ["0 of 2", "3", "0", "0"] and team.warned_of("Rockall").is_empty()
    tab.click("3 to send")
    expect column(tab, 3) == ["Send", "Send", "Send"]

    wait(1h)
    team.send("Rockall", "every=10")
    wait(1h)
    team.report("Rockall", "mode=burst")
    tab.visit(team.address("Rockall"))
    expect column(tab, 5) == ["Sent, not confirmed", "Confirmed", "Unknown since restart"]
    tab.click("Contact list")
    expect column(tab, 2) == ["Relay", "Interval"]
      and column(tab, 3) == ["Send", "Ask for a report"]
  })
}

test "a typed restart counts as of its time, until it's struck out" {
  play(() => {
    (team, clock) = (at_noon(), each("10:00", "11:00"))
    team.restart("Rockall", on_march(1, clock))
    reported_at_eleven = if clock == "10:00" { Status.confirmed } else { unknown }
    expect team.statuses("Rockall") == [reported_at_eleven, reported_at_eleven, unknown]
    team.strike_restart("Rockall", 5)
    expect team.statuses("Rockall") == [:confirmed, :confirmed, :confirmed]
  })
}

test "a restart in the future is refused, and one from long ago is questioned" with test_tabs {
  play(() => {
    team = at_noon()
    tab = team.open("Rockall")
    tab.click("Record a restart")
    type_time(tab, "2027-03-01", "12:05")
    tab.click("Record")
    expect tab.has_text(css("dialog"), "That time is in the future.")
    tab.type("Date in UTC", "2027-01-20")
    tab.type("Time in UTC", "12:00")
    tab.click("Record")
    expect tab.is_visible("That time is 40 days ago.")
    expect team.list_number("Rockall") == 4
  })
}

test "a return makes what its report left out unknown, looked into or not, until it's struck out"
    with test_tabs {
  play(() => {
    team = at_noon()
    rockall = team.address("Rockall")
    team.report("Rockall", "every=30 relay=north")
    expect team.statuses("Rockall") == [:differs, unknown, :confirmed]
      and team.warned_of("Rockall") == ["Interval"]
    tab = team.omar.open_tab("/")
    expect tab.is_visible(role(:img, "Mode: Unknown since restart"))
    for address in [copy rockall, "{rockall}/list/5", "/settings/{team.id("mode")}"] {
      tab.visit(address)
      expect tab.is_visible(
        "Interval went back on 1 Mar 2027, 12:00 UTC, so a restart is suspected."
      )
    }

    team.mark("Rockall")
    expect team.statuses("Rockall") == [:differs, unknown, :confirmed]
    team.strike("Rockall", 5, "every")
    expect team.statuses("Rockall") == [:confirmed, :confirmed, :confirmed]
  })
}

test "a late record that explains a return ends the suspicion" {
  play(() => {
    team = at_noon()
    team.report("Rockall", "every=30")
    team.send("Rockall", "every=30", on_march(1, "11:30"))
    expect team.statuses("Rockall") == [:differs, :confirmed, :confirmed]
  })
}

test "one restart can show in several reports, and a later return is another" {
  play(() => {
    team = at_noon()
    for values in ["every=30", "relay=north", "mode=steady"] {
      team.report("Rockall", values)
      wait(1h)
    }

    expect team.statuses("Rockall") == [:differs, :differs, :confirmed]
    expect team.warned_of("Rockall") == ["Interval", "Mode"]
    team.send("Rockall", "every=10")
    for values in ["every=10", "every=30"] {
      wait(1h)
      team.report("Rockall", values)
    }

    expect team.statuses("Rockall") == [:differs, unknown, unknown]
  })
}

test "a restart that's recorded late takes the place of a suspected one, and leaves its warning" {
  play(() => {
    team = at_noon()
    for values in ["relay=north", "every=30"] {
      wait(1h)
      team.report("Rockall", values)
    }

    expect team.statuses("Rockall") == [:differs, unknown, unknown]
    team.restart("Rockall", on_march(1, "12:00"))
    expect team.statuses("Rockall") == [:differs, unknown, :confirmed]
      and team.warned_of("Rockall") == ["Interval"]
  })
}

test "a list keeps its lines and its date when a restart is recorded or struck out" with test_tabs {
  play(() => {
    team = at_eleven()
    wait(30m)
    team.want("Rockall", "every=20")
    tab = team.open_list("Rockall")
    expect column(tab, 2) == ["Interval"] and tab.is_visible("As of 1 Mar 2027, 11:30 UTC.")
    expect not tab.is_visible("Open the newer list")
    wait(30m)
    tab.click("Record a restart")
    tab.click("Record")
    expect column(tab, 2) == ["Interval"] and tab.is_visible("As of 1 Mar 2027, 11:30 UTC.")
    expect tab.is_visible("Open the newer list")

    tab.click("Rockall")
    tab.click("Contact list")
    expect column(tab, 3) == ["Send", "Send", "Send"]
      and tab.is_visible("As of 1 Mar 2027, 12:00 UTC.")
    team.strike_restart("Rockall", 6)
    tab.reload()
    expect column(tab, 2) == ["Interval", "Mode", "Relay"]
      and column(tab, 3) == ["Send", "Done", "Done"]
  })
}

test "a restart covers a setting that's defined later" {
  play(() => {
    var team = at_noon()
    team.restart("Rockall")
    wait(1h)
    team.ids["gain"] =
      team.erin.send(Server.catalog.add(SettingDetails { name: "Gain", code: "gain" }))
    team.want("Rockall", "gain=2")
    expect team.statuses("Rockall")[3] is :never_reported
    team.report("Rockall", "gain=2", on_march(1, "11:30"))
    expect team.statuses("Rockall")[3] == unknown
    team.report("Rockall", "gain=2", on_march(1, "12:01"))
    expect team.statuses("Rockall")[3] is :confirmed
  })
}

test "in a restart's minute, a later report confirms a setting, and a typed send undoes that" {
  play(() => {
    team = at_noon()
    wait(10s)
    team.restart("Rockall")
    wait(20s)
    team.report("Rockall", "every=10")
    expect team.statuses("Rockall")[0] is :confirmed
    team.send("Rockall", "every=20", on_march(1, "12:00"))
    expect team.statuses("Rockall")[0] is :other_sent
  })
}

test "when two strikes race with a new restart, one is saved and the new restart counts" {
  set_time_limit(2m)
  play(() => {
    team = at_noon()
    team.restart("Rockall")
    strike = team.striking_restart("Rockall", 5)
    calls_made = [copy strike, strike, Server.records.restart(team.id("Rockall"), :now, "")]
    replies =
      simulate(only: [], () => tasks.map(calls_made, it => team.omar.post_call(it).status()))
    expect replies[..2].count(it => it == 200) == 1
      and replies[2] == 200
      and replies.all(it => it < 500)
    expect team.statuses("Rockall") == [unknown, unknown, unknown]
  })
}
