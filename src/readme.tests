// Follows the example in README.md, word for word.
import test_tabs { open_tab }
import server/scenarios
import ./account { sign_in_by_form }
import ./main { play }
import ./screens { column }

test "README.md's example goes from an empty server to a confirmed setting"
    with scenarios, test_tabs {
  play(() => {
    tab = open_tab("/")
    sign_in_by_form(tab, "admin", "a-password")

    tab.click("Settings")
    tab.click("Add a setting")
    tab.type("Name", "Interval")
    tab.type("Name on the buoy", "every")
    tab.type("Unit", "min")
    tab.click("Save")

    tab.click("Fleet")
    tab.click("Add a buoy")
    tab.type("Name", "Rockall")
    tab.click("Save")

    tab.click("Change what's wanted")
    tab.type("Interval", "10")
    tab.click("Save")
    expect column(tab, 5) == ["Never reported"]

    tab.click("Contact list")
    expect column(tab, 3) == ["Send"] and column(tab, 4) == ["10 min"]
    tab.click("Copy what to send")
    expect tab.copied() == "every=10"

    tab.click("Select Interval")
    tab.click("Record 1 as sent")
    expect column(tab, 3) == ["Ask for a report"] and column(tab, 5) == ["Sent, not confirmed"]

    tab.click("Record a report")
    tab.type("Interval", "10")
    tab.click("Record")
    expect column(tab, 3) == ["Done"] and column(tab, 5) == ["Confirmed"]
  })
}
