import test_tabs { BrowserTab, css }
import server/scenarios { move_clock }
import ./history
import ./main { play }
import ./standing { column }
import ./team { Team }

with scenarios

// The server's clock says 8 January 2027 at 12:00. Rockall was confirmed at 10 on the 5th.
fn in_january() -> Team {
  move_clock(3h - 24h * 55)
  team = Team()
  team.want("Rockall", "every=10")
  team.report("Rockall", "every=10")
  move_clock(24h * 3)
  team
}

fn type_time(tab: BrowserTab, day: Str, clock: Str) {
  tab.click("Earlier")
  tab.type("Date in UTC", day)
  tab.type("Time in UTC", clock)
}

fn send_20_at(team: Team, day: Str, clock: Str) -> BrowserTab {
  tab = team.omar.open_tab("/buoys/{team.id("Rockall")}")
  tab.click("Record a send")
  tab.type("Interval", "20")
  type_time(tab, day, clock)
  tab.click("Record")
  tab
}

fn question(tab: BrowserTab) -> List<Text> { tab.texts(css(".long-ago strong")) }

// Returns each send or report in Rockall's log, newest first.
fn records_of(team: Team) -> List<Text> {
  events = team.omar.send(Server.history.of_buoy(team.id("Rockall"), none, 10)).events
  events.filter(it => it.kind is not :want).map(it => {
    value = it.items[0].value else ""
    Text("{it.kind.name} {value} at {"{it.happened_at}".first_bytes(16)} {it.note}".trim())
  })
}

const confirming = "report 10 at 2027-01-05T12:00"

test "a send with last year's date is questioned, and saved at once when that's corrected"
    with test_tabs {
  play(() => {
    team = in_january()
    tab = send_20_at(team, "2026-01-07", "09:00")
    expect records_of(team) == [confirming]
    expect question(tab) == ["That time is 366 days ago."]
    tab.type("Date in UTC", "2027-01-07")
    expect question(tab).is_empty()
    tab.click("Record")
    expect records_of(team) == ["send 20 at 2027-01-07T09:00", confirming]
    expect column(tab, 5)[0] == "Other value sent"
  })
}

test "an old time that's agreed to is logged once, and counts as of then" with test_tabs {
  play(() => {
    team = in_january()
    tab = send_20_at(team, "2026-01-07", "09:00")
    expect records_of(team) == [confirming]
    tab.click("Yes, it was on 7 Jan 2026, 09:00 UTC")
    tab.click("Record")
    expect records_of(team) == [confirming, "send 20 at 2026-01-07T09:00"]
    expect column(tab, 5)[0] == "Confirmed"
  })
}

test "a time is questioned from 30 days ago" with test_tabs {
  play(() => {
    (team, clock) = (in_january(), each("12:01", "11:59"))
    tab = send_20_at(team, "2026-12-09", clock)
    if clock == "12:01" {
      expect records_of(team) == [confirming, "send 20 at 2026-12-09T12:01"]
    } else {
      expect records_of(team) == [confirming] and question(tab) == ["That time is 30 days ago."]
    }
  })
}
