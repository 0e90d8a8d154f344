import test_tabs { BrowserTab, css }
import server/scenarios { move_clock }
import ./history
import ./main { play }
import ./standing { column }
import ./team { Team }

with scenarios

// The server's clock says 8 January 2027 at 12:00. Rockall was confirmed at 10 on the 5th.
fn in_january() -> Team {
  move_clock(3h - 24h * 55)
  team = Team()
  team.want("Rockall", "every=10")
  team.report("Rockall", "every=10")
  move_clock(24h * 3)
  team
}

fn type_time(tab: BrowserTab, day: Str, clock: Str) {
  tab.click("Earlier")
  tab.type("Date in UTC", day)
  tab.type("Time in UTC", clock)
}

fn send_20_at(team: Team, day: Str, clock: Str) -> BrowserTab {
  tab = team.omar.open_tab("/buoys/{team.id("Rockall")}")
  tab.click("Record a send")
  tab.type("Interval", "20")
  type_time(tab, day, clock)
  tab.click("Record")
  tab
}

fn question(tab: BrowserTab) -> List<Text> { tab.texts(css(".long-ago strong")) }

// Returns each send, report or restart in Rockall's log, newest first.
fn records_of(team: Team) -> List<Text> {
  events = team.omar.send(Server.history.of_buoy(team.id("Rockall"), none, 10)).events
  events.filter(it => it.kind is not :want).map(it => {
    value = if it.kind is :restart { Text("all") } else { it.items[0].value else "" }
    Text("{it.kind.name} {value} at {"{it.happened_at}".first_bytes(16)} {it.note}".trim())
  })
}

const confirming = "report 10 at 2027-01-05T12:00"

test "a send with last year's date is questioned, and saved at once when that's corrected"
    with test_tabs {
  play(() => {
    team = in_january()
    tab = send_20_at(team, "2026-01-07", "09:00")
    expect records_of(team) == [confirming]
    expect question(tab) == ["That time is 366 days ago."]
    tab.type("Date in UTC", "2027-01-07")
    expect question(tab).is_empty()
    tab.click("Record")
    expect records_of(team) == ["send 20 at 2027-01-07T09:00", confirming]
    expect column(tab, 5)[0] == "Other value sent"
  })
}

test "an old time that's agreed to is logged once, and counts as of then" with test_tabs {
  play(() => {
    team = in_january()
    tab = send_20_at(team, "2026-01-07", "09:00")
    expect records_of(team) == [confirming]
    tab.click("Yes, it was on 7 Jan 2026, 09:00 UTC")
    tab.click("Record")
    expect records_of(team) == [confirming, "send 20 at 2026-01-07T09:00"]
    expect column(tab, 5)[0] == "Confirmed"
  })
}

test "a time is questioned from 30 days ago" with test_tabs {
  play(() => {
    (team, clock) = (in_january(), each("12:01", "11:59"))
    tab = send_20_at(team, "2026-12-09", clock)
    if clock == "12:01" {
      expect records_of(team) == [confirming, "send 20 at 2026-12-09T12:01"]
    } else {
      expect records_of(team) == [confirming] and question(tab) == ["That time is 30 days ago."]
    }
  })
}

type Form = report | send | ticks | restart

// Fills in all but the time. It's the list's form that has 20 wanted, since a list needs a line.
fn begin(form: Form, team: Team) -> BrowserTab {
  if form is :ticks { team.want("Rockall", "every=20") }
  tab = team.omar.open_tab("/buoys/{team.id("Rockall")}")
  if form is :ticks {
    tab.click("Contact list")
    tab.click("Select Interval")
    tab.type("Note on the send", "By radio")
  } else {
    tab.click("Record a {form.name}")
    if form is not :restart { tab.type("Interval", "20") }
    tab.type("Note", "By radio")
  }

  tab
}

fn save(form: Form, tab: BrowserTab) {
  tab.click(if form is :ticks { "Record 1 as sent" } else { "Record" })
}

test "every form saves an old time only once that very time is agreed to, and keeps the rest"
    with test_tabs {
  set_time_limit(2m)
  form = Form.all[each(0..4)]
  (day, clock, shown, days) = each(
    ("2026-01-06", "09:00", "6 Jan 2026, 09:00", 367),
    ("2026-01-07", "12:01", "7 Jan 2026, 12:01", 365),
  )

  play(() => {
    team = in_january()
    tab = begin(form, team)
    type_time(tab, "2026-01-07", "09:00")
    for _ in 0..2 { save(form, tab) }
    expect records_of(team) == [confirming] and question(tab) == ["That time is 366 days ago."]

    tab.click("Yes, it was on 7 Jan 2026, 09:00 UTC")
    type_time(tab, day, clock)
    save(form, tab)
    expect records_of(team) == [confirming] and question(tab) == ["That time is {days} days ago."]

    // An agreement can be taken back.
    for _ in 0..2 { tab.click("Yes, it was on {shown} UTC") }
    save(form, tab)
    expect records_of(team) == [confirming]

    tab.click("Yes, it was on {shown} UTC")
    save(form, tab)
    what = match form {
      :report => "report 20"
      :send | :ticks => "send 20"
      :restart => "restart all"
    }

    expect records_of(team) == [confirming, "{what} at {day}T{clock} By radio"]
    expect question(tab).is_empty()
  })
}

test "a list's next ticks are questioned afresh, and keep the list's value however old they are"
    with test_tabs {
  play(() => {
    team = in_january()
    tab = begin(:ticks, team)
    team.want("Rockall", "every=60")
    for saved in 0..2 {
      if saved > 0 { tab.click("Select Interval") }
      type_time(tab, "2026-01-07", "09:00")
      save(:ticks, tab)
      expect records_of(team).size == 1 + saved
      tab.click("Yes, it was on 7 Jan 2026, 09:00 UTC")
      save(:ticks, tab)
    }

    expect records_of(team)[1..]
      == ["send 20 at 2026-01-07T09:00", "send 20 at 2026-01-07T09:00 By radio"]
  })
}

test "every form starts at just now, and says that such records go in order" with test_tabs {
  form = Form.all[each(0..4)]
  play(() => {
    tab = begin(form, Team())
    expect tab.is_checked("Just now")
    expect tab.is_visible("Enter “Just now” records in the order that they happened.")
  })
}
