import test_tabs { css }
import server/scenarios
import ./main { play }
import ./people { invited }

with scenarios

const interval = SettingDetails { name: "Interval", code: "every", unit: "min" }

test "an engineer adds a setting, corrects it and deletes it" with test_tabs {
  play(() => {
    tab = invited("erin", :engineer).0.open_tab("/settings")
    expect tab.is_visible("No settings have been added yet.")
    tab.click("Add a setting")
    tab.type("Name", "Interval")
    tab.type("Name on the buoy", "every")
    tab.type("Unit", "min")
    tab.type("Lowest", "05")
    tab.type("Highest", "2")
    tab.click("Save")
    expect tab.is_visible("This can't be below the lowest value.")
    tab.type("Highest", "120")
    tab.click("Save")
    expect tab.texts(css("td")) == ["Interval", "every", "a number from 5 to 120", "min", "Edit"]

    tab.click("Edit Interval")
    tab.type("Kind of value", "choice")
    tab.type("Choices", "hourly, daily, Hourly,")
    tab.click("Save")
    expect tab.texts(css("td")) == ["Interval", "every", "one of hourly, daily", "", "Edit"]

    tab.click("Edit Interval")
    tab.click("Delete")
    tab.click("Delete it")
    expect tab.is_visible("No settings have been added yet.")
  })
}

test "a setting that would be ambiguous or unusable is refused" {
  play(() => {
    (erin, _) = invited("erin", :engineer)
    _ = erin.send(Server.catalog.add(interval))
    other = SettingDetails { name: "Other", code: "other" }
    for (details, reason) in [
      (SettingDetails { ..other, name: "interval" }, "Another setting has that name."),
      (SettingDetails { ..other, code: "EVERY" }, "Another setting has that name on the buoy."),
      (SettingDetails { ..other, lowest: "low" }, "Enter a plain number"),
      (SettingDetails { ..other, kind: :choice, choices: "on, ON" }, "List at least two"),
    ] {
      expect erin.send(Server.catalog.add(details)) fails e and e.message.starts_with(reason)
    }
  })
}

test "a setting isn't changed or deleted from a screen that's behind" {
  play(() => {
    (erin, _) = invited("erin", :engineer)
    id = erin.send(Server.catalog.add(interval))
    change = Server.catalog.change(id, Edit.of(interval, SettingDetails { ..interval, unit: "s" }))
    _ = erin.send(Server.catalog.change(id, Edit.of(interval, SettingDetails {
      ..interval,
      unit: "h",
    })))

    expect erin.send(change) fails e and e.code == "changed_elsewhere"
    expect erin.send(Server.catalog.remove(id, Seen.of(interval))) fails e
      and e.code == "changed_elsewhere"
  })
}
