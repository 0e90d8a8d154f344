import test_tabs { BrowserTab, css }
import server/scenarios { becomes_true, wait }
import ./buoys { BuoyDetails }
import ./main { play }
import ./people { invited }
import ./screens { column, mark_on, totals, warnings_on }
import ./team { Team, after_a_return }

with scenarios

fn cells(tab: BrowserTab, number: Int) -> List<Text> { tab.texts(css("td:nth-child({number})")) }

// Rockall has gone back, Faroe has a mixture, Azores is confirmed and Biscay has nothing wanted.
fn mixed_fleet() -> Team {
  var team = after_a_return()
  for name in ["Azores", "Biscay"] {
    team.ids[name] = team.erin.send(Server.buoys.add(BuoyDetails { name, location: "Off {name}" }))
  }

  team.want("Faroe", "every=10 mode=burst relay=north")
  team.send("Faroe", "every=20 mode=burst")
  wait(3h)
  team.want("Azores", "mode=steady")
  team.report("Azores", "mode=steady")
  wait(2h)
  team
}

test "the fleet's figures and rows say what each buoy needs, most pressing first" with test_tabs {
  play(() => {
    tab = mixed_fleet().omar.open_tab("/")
    expect totals(tab) == ["1 of 4", "3", "1", "1"]
    expect column(tab, 1) == ["Rockall", "Faroe", "Azores", "Biscay"]
    expect cells(tab, 2) == ["Gone back", "Needs a send", "Confirmed", "Nothing wanted"]
    expect column(tab, 4) == ["5 hours ago", "Never", "2 hours ago", "Never"]
    expect cells(tab, 5)
      == ["1 to send", "2 to send, 1 to ask about", "Nothing to do", "Nothing to do"]
    faroes = ["Interval: Other value sent", "Mode: Sent, not confirmed", "Relay: Never reported"]
    for i, label in faroes {
      expect tab.attribute(css("tr:has(.is-needs_sending) .mark:nth-child({i + 1})"), "aria-label")
        == label
    }

    expect tab.texts(css(".gone-back a")) == ["Rockall"]
    tab.click("2 to send, 1 to ask about")
    expect column(tab, 2) == ["Interval", "Relay", "Mode"]
  })
}

test "the totals count settings, and a buoy's last report is its newest" with test_tabs {
  play(() => {
    team = Team()
    team.report("Rockall", "every=30")
    wait(3h)
    team.report("Rockall", "mode=steady")
    team.want("Rockall", "every=10 mode=burst")
    team.send("Rockall", "every=10 mode=burst")
    wait(2h)
    tab = team.omar.open_tab("/")
    expect totals(tab) == ["0 of 2", "0", "2", "0"]
    expect column(tab, 4) == ["2 hours ago", "Never"]
  })
}

test "the fleet follows what other people do" with test_tabs {
  play(() => {
    team = Team()
    tab = team.erin.open_tab("/")
    team.want("Rockall", "every=10")
    team.send("Rockall", "every=10")
    expect becomes_true(5s, () => cells(tab, 2) == ["Awaiting a report", "Nothing wanted"])
    team.report("Rockall", "every=10")
    expect becomes_true(5s, () => cells(tab, 2) == ["Confirmed", "Nothing wanted"])
  })
}

test "a retired buoy leaves the counts, and keeps its log" with test_tabs {
  play(() => {
    tab = mixed_fleet().erin.open_tab("/")
    tab.click("Faroe")
    tab.click("Edit buoy")
    tab.click(css("dialog [type=checkbox]"))
    tab.click("Save")
    tab.click("Fleet")
    expect totals(tab) == ["1 of 3", "1", "0", "1"]
    tab.click(css(".retired a", text: "Faroe"))
    expect column(tab, 2) == ["10 min", "burst", "north"]
  })
}

test "an empty fleet says how to begin" with test_tabs {
  play(() => {
    expect invited("erin", :engineer).0.open_tab("/").is_visible("Start the log")
    expect invited("vic").0.open_tab("/").has_text(css("main"), "An engineer still has to add")
  })
}

test "each buoy that has gone back gets a warning, which names all of its settings" with test_tabs {
  play(() => {
    team = after_a_return()
    team.report("Rockall", "mode=steady")
    for values in ["relay=north", "relay=south", "relay=north"] { team.report("Faroe", values) }
    tab = team.omar.open_tab("/")
    expect totals(tab)[3] == "2"
    expect tab.texts(css(".gone-back a")) == ["Faroe", "Rockall"]
    expect warnings_on(tab).map(it => Text(it.cut(' ').0)) == ["Relay", "Interval", "Mode"]

    mark_on(tab, "Rockall")
    expect tab.texts(css(".gone-back a")) == ["Faroe"]
  })
}
