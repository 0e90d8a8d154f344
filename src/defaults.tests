// Which falls to a factory default are returns, as the default is entered, changed and cleared.
import test_tabs { css }
import server/scenarios { wait }
import ./main { play }
import ./screens { column, totals }
import ./status { Status }
import ./team { Team, on_march, set_up_before_launch }

with scenarios

const unknown = Status.unknown_since_restart

fn two_statuses(team: Team) -> List<Status> { team.statuses("Rockall")[..2] }

const interval_fell =
  "Interval was 10 min on 1 Mar 2027, 11:00 UTC, and back at 30 min on 1 Mar 2027, 12:00 UTC."

test "a fall to the default is a return, whether that was entered before it or after"
    with test_tabs {
  play(() => {
    is_entered_late = each(false, true)
    team = set_up_before_launch(if is_entered_late { "" } else { "30" })
    team.report("Rockall", "every=30.0")
    if is_entered_late {
      expect team.warned_of("Rockall").is_empty() and two_statuses(team) == [:differs, :confirmed]
      wait(1h)
      team.set_default("every", "30")
    }

    tab = team.open("Rockall")
    expect column(tab, 5) == ["Differs", "Unknown since restart", "Nothing wanted"]
    expect tab.is_visible(interval_fell)
      and tab.texts(css(".remark-gone_back .value")) == ["30 min"]
    tab.click("Fleet")
    expect tab.is_visible(interval_fell) and totals(tab) == ["0 of 2", "2", "0", "1"]
    tab.click("2 to send")
    expect column(tab, 2) == ["Interval", "Mode"] and column(tab, 3) == ["Send", "Send"]
  })
}

test "another new value isn't a return, and nor is a first report of the default" {
  play(() => {
    team = set_up_before_launch()
    team.report("Rockall", "every=60")
    expect team.warned_of("Rockall").is_empty() and two_statuses(team) == [:differs, :confirmed]

    team.want("Faroe", "every=10")
    team.send("Faroe", "every=10")
    wait(1h)
    team.report("Faroe", "every=30")
    expect team.statuses("Faroe")[0] is :differs
    expect team.warnings("Faroe").is_empty()
  })
}

test "a send of the default explains its report" {
  play(() => {
    team = set_up_before_launch()
    team.send("Rockall", "every=30")
    wait(1h)
    team.report("Rockall", "every=30")
    expect team.warned_of("Rockall").is_empty() and two_statuses(team) == [:differs, :confirmed]
  })
}

test "a default that has been corrected or cleared doesn't count for later reports" {
  play(() => {
    (corrected, reported) = (each("30", ""), each("30", "60"))
    team = set_up_before_launch("60")
    team.set_default("every", corrected)
    team.report("Rockall", "every={reported}")
    expect team.warned_of("Rockall") == if corrected == reported { ["Interval"] } else { [] }
  })
}

test "a fall keeps its warning, its place in the log and its restart when the default is changed"
    with test_tabs {
  play(() => {
    team = set_up_before_launch()
    team.report("Rockall", "every=30")
    fall = team.list_number("Rockall")
    wait(1h)
    team.set_default("every", each("20", ""))
    tab = team.open("Rockall")
    expect column(tab, 5) == ["Differs", "Unknown since restart", "Nothing wanted"]
    expect tab.is_visible(interval_fell)
      and tab.texts(css(".remark-gone_back .value")) == ["30 min"]
    tab.click("Contact list")
    expect column(tab, 2) == ["Interval", "Mode"] and column(tab, 3) == ["Send", "Send"]

    team.strike("Rockall", fall, "every")
    expect team.warned_of("Rockall").is_empty() and two_statuses(team) == [:confirmed, :confirmed]
  })
}

test "a fall that has been looked into keeps its restart when the default is changed" {
  play(() => {
    team = set_up_before_launch()
    team.report("Rockall", "every=30")
    team.mark("Rockall")
    wait(1h)
    team.set_default("every", each("20", ""))
    expect team.warned_of("Rockall").is_empty() and two_statuses(team) == [:differs, unknown]
  })
}

test "an old default doesn't count for a report that's recorded later, whatever time it's given" {
  play(() => {
    team = set_up_before_launch()
    wait(1h)
    team.set_default("every", "20")
    wait(1h)
    team.report("Rockall", "every=30", on_march(1, "12:00"))
    expect team.warned_of("Rockall").is_empty() and two_statuses(team) == [:differs, :confirmed]
  })
}

test "a default that was entered by mistake leaves its warning until that's marked" {
  play(() => {
    team = set_up_before_launch()
    team.report("Rockall", "every=60")
    wait(1h)
    expect team.warned_of("Rockall").is_empty()
    for value in ["60", "30"] {
      team.set_default("every", value)
      expect team.warned_of("Rockall") == ["Interval"] and two_statuses(team) == [:differs, unknown]
      wait(5m)
    }

    team.mark("Rockall")
    expect team.warned_of("Rockall").is_empty() and two_statuses(team) == [:differs, unknown]
  })
}

test "a default isn't taken for a value that was wanted, sent or reported" {
  play(() => {
    team = set_up_before_launch("10")
    team.restart("Rockall")
    expect team.warned_of("Rockall").is_empty() and two_statuses(team) == [unknown, unknown]

    shown = copy team.standings("Faroe")[0]
    expect shown.status is :nothing_wanted and shown.sent is none and shown.reported is none
    expect team.events("Faroe").is_empty()
    team.want("Faroe", "every=10")
    expect team.statuses("Faroe")[0] is :never_reported
  })
}

test "a choice's default ignores case, even if it isn't listed, and respells no report" {
  play(() => {
    (entered, reported) = each(("STEADY", "steady"), ("SAFE", "safe"))
    team = set_up_before_launch()
    team.set_default("mode", entered)
    team.report("Rockall", "mode={reported}")
    expect team.warned_of("Rockall") == ["Mode"] and two_statuses(team) == [unknown, :differs]
    expect team.standings("Rockall")[1].reported?.value == reported
  })
}

test "a list keeps its lines and its date when a default is entered or cleared" with test_tabs {
  play(() => {
    team = set_up_before_launch("")
    team.report("Rockall", "every=30")
    tab = team.open_list("Rockall")
    wait(1h)
    team.set_default("every", "30")
    tab.reload()
    expect column(tab, 2) == ["Interval"] and tab.is_visible("As of 1 Mar 2027, 12:00 UTC.")

    tab.click("Open the newer list")
    expect column(tab, 3) == ["Send", "Send"] and tab.is_visible("As of 1 Mar 2027, 12:00 UTC.")
    team.set_default("every", "")
    tab.reload()
    expect column(tab, 2) == ["Interval", "Mode"] and column(tab, 3) == ["Send", "Send"]
    expect team.warned_of("Rockall") == ["Interval"]

    tab.click("Rockall")
    tab.click("Contact list")
    expect column(tab, 2) == ["Interval", "Mode"]
  })
}
