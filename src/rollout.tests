import test_tabs { css }
import server/scenarios { wait }
import ./main { play }
import ./screens { column }
import ./team { Team }

with scenarios

test "an engineer wants one value on several buoys, and watches it arrive" with test_tabs {
  play(() => {
    team = Team()
    team.want("Rockall", "every=30")
    tab = team.erin.open_tab("/settings")
    tab.click("Interval")
    expect tab.texts(css("td a")) == ["Faroe", "Rockall"] and column(tab, 3) == ["—", "30 min"]
    tab.type("New value, in min", "500")
    tab.click("Want on ticked buoys")
    expect tab.is_visible("Tick the buoys that this is for.")
    tab.click("Select Faroe")
    tab.click("Select Rockall")
    tab.click("Want on 2 buoys")
    expect tab.is_visible("Enter a number from 5 to 120.")
    tab.type("New value, in min", "10")
    tab.click("Want on 2 buoys")
    expect column(tab, 3) == ["10 min", "10 min"]

    team.report("Faroe", "every=10")
    wait(5s)
    expect column(tab, 6) == ["Confirmed", "Never reported"]
    expect tab.is_visible("Wanted on 2 buoys, and confirmed on 1.")
  })
}

test "nothing is saved if a ticked buoy has been changed by someone else" with test_tabs {
  play(() => {
    team = Team()
    tab = team.erin.open_tab("/settings/{team.id("every")}")
    tab.click("Select Faroe")
    tab.click("Select Rockall")
    tab.type("New value, in min", "10")
    team.want("Rockall", "every=60")
    wait(5s)
    tab.click("Want on 2 buoys")
    expect tab.has_text(css("form"), "What's wanted on Rockall has changed since you ticked it")
    expect team.wanted("Faroe")[0] == "" and team.wanted("Rockall")[0] == "60"

    tab.click("Select Rockall")
    wait(1s)
    tab.click("Select Rockall")
    tab.click("Want on 2 buoys")
    expect team.wanted("Faroe")[0] == "10" and team.wanted("Rockall")[0] == "10"
  })
}

test "an operator isn't offered the form for many buoys, and can't use it" with test_tabs {
  play(() => {
    team = Team()
    expect team.omar.open_tab("/settings/{team.id("every")}").count(css("form")) == 0
    targets = [Target { buoy_id: team.id("Faroe"), was: none }]
    expect team.omar.send(
      Server.rollout.want_on_each(team.id("every"), targets, team.meanings(), "10", "")
    ) fails e and e.message.starts_with("Only an engineer")
  })
}

test "a stray space doesn't wipe out what is wanted on every ticked buoy" {
  play(() => {
    team = Team()
    team.want("Faroe", "every=10")
    targets = [Target { buoy_id: team.id("Faroe"), was: "10" }]
    expect team.erin.send(
      Server.rollout.want_on_each(team.id("every"), targets, team.meanings(), " ", "")
    ) fails e and e.message == "Enter a value."
  })
}
