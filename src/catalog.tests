import tasks
import test_tabs { css }
import server/scenarios
import ./main { play }
import ./people { invited }
import ./records
import ./team { Team }

with scenarios

const interval = SettingDetails { name: "Interval", code: "every", unit: "min" }

test "an engineer adds a setting, corrects it and deletes it" with test_tabs {
  play(() => {
    tab = invited("erin", :engineer).0.open_tab("/settings")
    expect tab.is_visible("No settings have been added yet.")
    tab.click("Add a setting")
    tab.type("Name", "Interval")
    tab.type("Name on the buoy", "every")
    tab.type("Unit", "min")
    tab.type("Lowest", "05")
    tab.type("Highest", "2")
    tab.click("Save")
    expect tab.is_visible("This can't be below the lowest value.")
    tab.type("Highest", "120")
    tab.click("Save")
    expect tab.texts(css("td"))
      == ["Interval", "every", "a number from 5 to 120", "min", "—", "Edit"]

    tab.click("Edit Interval")
    tab.type("Kind of value", "choice")
    tab.type("Choices", "hourly, daily, Hourly,")
    tab.click("Save")
    expect tab.texts(css("td")) == ["Interval", "every", "one of hourly, daily", "", "—", "Edit"]

    tab.click("Edit Interval")
    tab.click("Delete")
    tab.click("Delete it")
    expect tab.is_visible("No settings have been added yet.")
  })
}

test "a setting that would be ambiguous or unusable is refused" {
  play(() => {
    (erin, _) = invited("erin", :engineer)
    _ = erin.send(Server.catalog.add(interval))
    other = SettingDetails { name: "Other", code: "other" }
    for (details, reason) in [
      (SettingDetails { ..other, name: "interval" }, "Another setting has that name."),
      (SettingDetails { ..other, code: "EVERY" }, "Another setting has that name on the buoy."),
      (SettingDetails { ..other, lowest: "low" }, "Enter a plain number"),
      (SettingDetails { ..other, kind: :choice, choices: "on, ON" }, "List at least two"),
    ] {
      expect erin.send(Server.catalog.add(details)) fails e and e.message.starts_with(reason)
    }
  })
}

test "a setting isn't changed or deleted from a screen that's behind" {
  play(() => {
    (erin, _) = invited("erin", :engineer)
    id = erin.send(Server.catalog.add(interval))
    change = Server.catalog.change(id, Edit.of(interval, SettingDetails { ..interval, unit: "s" }))
    _ = erin.send(Server.catalog.change(id, Edit.of(interval, SettingDetails {
      ..interval,
      unit: "h",
    })))

    expect erin.send(change) fails e and e.code == "changed_elsewhere"
    expect erin.send(Server.catalog.remove(id, Seen.of(interval))) fails e
      and e.code == "changed_elsewhere"
  })
}

test "an engineer enters a factory default, changes it and clears it" with test_tabs {
  play(() => {
    tab = invited("erin", :engineer).0.open_tab("/settings")
    tab.click("Add a setting")
    tab.type("Name", "Interval")
    tab.type("Name on the buoy", "every")
    tab.type("Unit", "min")
    tab.type("Factory default", " 030.0 ")
    tab.click("Save")
    for (saved, shown, next) in [("30", "30 min", "60"), ("60", "60 min", " "), ("", "—", "")] {
      expect tab.texts(css("td:nth-child(5)")) == [shown]
      tab.click("Edit Interval")
      expect tab.value("Factory default") == saved
      tab.type("Factory default", next)
      tab.click("Save")
    }

    tab.click("Interval")
    expect tab.is_visible("No factory default has been entered.")
  })
}

test "a default has to be readable, but needn't be a value that may be wanted" with test_tabs {
  play(() => {
    team = Team()
    team.set_default("every", "30")
    before = team.details("every")
    tab = team.erin.open_tab("/settings")
    tab.click("Edit Interval")
    tab.type("Name", "Period")
    tab.type("Factory default", "ten")
    tab.click("Save")
    expect tab.is_visible("Enter a plain number, such as 10 or 2.5, with no unit.")
    expect tab.attribute("Factory default", "aria-invalid") == "true"
    expect team.details("every") == before

    tab.type("Factory default", "0")
    tab.click("Save")
    team.set_default("mode", "safe")
    expect team.details("every")
      == SettingDetails { ..before, name: "Period", factory_default: "0" }
    expect team.details("mode").factory_default == "safe"
    expect team.want("Rockall", "every=0") fails e and e.message == "Enter a number from 5 to 120."
  })
}

test "an operator and a viewer see the defaults, and can't change them" with test_tabs {
  play(() => {
    team = Team()
    team.set_default("every", "30")
    team.set_default("relay", "far  north")
    (person, _) = invited("pat", each(:operator, :viewer))
    tab = person.open_tab("/settings")
    expect tab.texts(css("td:nth-child(5)")) == ["30 min", "—", "far␣␣north"]
    expect not tab.is_visible("Edit Interval")
    tab.click("Interval")
    expect tab.is_visible("Factory default: 30 min")

    was = team.details("every")
    edited = Edit.of(was, SettingDetails { ..was, factory_default: "60" })
    expect person.send(Server.catalog.change(team.id("every"), edited)) fails e
      and e.kind is :forbidden
  })
}

test "a default isn't overwritten from a screen that's behind, or lost by another edit" {
  play(() => {
    team = Team()
    (id, behind) = (team.id("every"), team.details("every"))
    team.set_default("every", "30")
    late = Edit.of(behind, SettingDetails { ..behind, factory_default: "60" })
    expect team.erin.send(Server.catalog.change(id, late)) fails e and e.code == "changed_elsewhere"

    was = team.details("every")
    _ = team.erin.send(Server.catalog.change(id, Edit.of(was, SettingDetails {
      ..was,
      about: "x",
    })))

    expect team.details("every").factory_default == "30"
  })
}

test "a setting that only has a default can still change its kind, or be deleted" {
  play(() => {
    team = Team()
    team.set_default("relay", "07")
    (id, was) = (team.id("relay"), team.details("relay"))
    edited = Edit.of(was, SettingDetails { ..was, kind: :number })
    now = team.erin.send(Server.catalog.change(id, edited))
    expect now.factory_default == "7"
    team.erin.send(Server.catalog.remove(id, Seen.of(now)))
    expect team.erin.send(Server.catalog.list()).size == 2
  })
}

test "when two engineers change a default while a buoy reports, one of them decides the warning" {
  set_time_limit(2m)
  play(() => {
    team = Team()
    team.report("Rockall", "every=10")
    (eli, _) = invited("eli", :engineer)
    (id, was) = (team.id("every"), team.details("every"))
    edits = ["30", "60"].map(it => Edit.of(was, SettingDetails { ..was, factory_default: it }))
    typed_for = team.meanings()
    replies = simulate(only: [], () => tasks.map([0, 1, 2], turn => match turn {
      0 => team.erin.post_call(Server.catalog.change(id, edits[0])).status()
      1 => eli.post_call(Server.catalog.change(id, edits[1])).status()
      else => team.omar.post_call(
        Server.records.report(team.id("Rockall"), typed_for, team.recording("every=30"))
      ).status()
    }))

    expect replies == [200, 400, 200] or replies == [400, 200, 200]
    is_30 = replies[0] == 200
    expect team.details("every").factory_default == if is_30 { "30" } else { "60" }
    expect team.warnings("Rockall").is_empty() == not is_30
  })
}
