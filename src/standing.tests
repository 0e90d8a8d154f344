import test_tabs { BrowserTab, css }
import server/scenarios { wait }
import ./main { play }
import ./screens { column }
import ./team { Team }

with scenarios

test "an engineer enters wanted values on a buoy's screen" with test_tabs {
  play(() => {
    tab = Team().erin.open_tab("/")
    tab.click("Rockall")
    tab.click("Change what's wanted")
    tab.type("Interval", "500")
    tab.type("Mode", "burst")
    tab.click("Save")
    expect tab.is_visible("Enter a number from 5 to 120.") and tab.value("Mode") == "burst"
    tab.type("Interval", "10.0")
    tab.click("Save")
    expect column(tab, 1) == ["Interval", "Mode", "Relay"]
    expect column(tab, 2) == ["10 min", "burst", "—"]
    expect column(tab, 5) == ["Never reported", "Never reported", "Nothing wanted"]
    expect tab.count(css("small", text: "erin, 1 Mar 2027")) == 2
  })
}

test "an engineer starts from another buoy's values" with test_tabs {
  play(() => {
    team = Team()
    team.want("Faroe", "every=10 mode=burst")
    team.want("Rockall", "relay=north")
    tab = team.open("Rockall", person: team.erin)
    tab.click("Change what's wanted")
    tab.click("Copy from another buoy")
    tab.click("Faroe")
    expect tab.value("Interval") == "10" and team.wanted("Rockall") == ["", "", "north"]
    tab.type("Interval", "20")
    tab.click("Save")
    expect team.wanted("Rockall") == ["20", "burst", ""]
    expect team.wanted("Faroe") == ["10", "burst", ""]
  })
}

test "an engineer is asked before overwriting a change that came in meanwhile" with test_tabs {
  play(() => {
    team = Team()
    tab = team.open("Rockall", person: team.erin)
    tab.click("Change what's wanted")
    tab.type("Interval", "10")
    team.want("Rockall", "every=60 mode=steady")
    wait(2s)
    tab.click("Save")
    expect tab.has_text(css("dialog"), "This changed to “60” while you were editing")
    expect team.wanted("Rockall") == ["60", "steady", ""]
    tab.click("Keep mine")
    tab.click("Save")
    expect team.wanted("Rockall") == ["10", "steady", ""]
  })
}

test "each setting that isn't confirmed says why" with test_tabs {
  play(() => {
    team = Team()
    team.want("Rockall", "every=10 mode=burst relay=north")
    team.send("Rockall", "every=10 relay=north")
    team.report("Rockall", "every=30 mode=steady")
    tab = team.open("Rockall")
    expect tab.texts(css("td:nth-child(5) small")) == [
      "It was sent, but the buoy reports 30 min.",
      "The buoy reports steady.",
      "No report has come since it was sent.",
    ]
  })
}

test "an operator sees what is wanted, but isn't offered a way to change it" with test_tabs {
  play(() => {
    team = Team()
    team.want("Rockall", "every=10")
    tab = team.open("Rockall")
    expect column(tab, 2) == ["10 min", "—", "—"]
    expect not tab.is_visible("Change what's wanted") and not tab.is_visible("Edit buoy")
    tab.visit("/buoys/nowhere")
    expect tab.is_visible("There's no such buoy.")
  })
}
