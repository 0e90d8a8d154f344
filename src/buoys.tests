import test_tabs
import server/scenarios
import ./main { play }
import ./people { invited }
import ./screens { column }

with scenarios

test "an engineer adds a buoy, but not a second with the same name" with test_tabs {
  play(() => {
    tab = invited("erin", :engineer).0.open_tab("/")
    for name in ["Rockall 1", "rockall 1"] {
      tab.click("Fleet")
      tab.click("Add a buoy")
      tab.type("Name", name)
      tab.click("Save")
    }

    expect tab.is_visible("There's already a buoy with that name.")
    expect column(tab, 1) == ["Rockall 1"]
  })
}

test "a viewer or an operator isn't offered a new buoy, and can't add one" with test_tabs {
  play(() => {
    (person, _) = invited("pat", each(:viewer, :operator))
    expect not person.open_tab("/").is_visible("Add a buoy")
    expect person.send(Server.buoys.add(BuoyDetails { name: "Rockall 1", location: "" })) fails e
      and e.message.starts_with("Only an engineer")
  })
}

test "a buoy isn't changed from a screen that's behind" {
  play(() => {
    (erin, _) = invited("erin", :engineer)
    was = BuoyDetails { name: "Rockall", location: "" }
    id = erin.send(Server.buoys.add(was))
    moved = erin.send(Server.buoys.change(id, Edit.of(was, BuoyDetails { ..was, location: "57N" })))
    retiring = Server.buoys.change(id, Edit.of(was, BuoyDetails { ..was, is_retired: true }))
    expect erin.send(retiring) fails e and e.code == "changed_elsewhere"
    expect erin.send(Server.buoys.one(id)) == moved
  })
}
