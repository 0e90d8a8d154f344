import test_tabs { BrowserTab, css }
import server/scenarios { move_clock, wait }
import ./contact { Tick }
import ./main { play }
import ./screens { column, type_time }
import ./team { Team, on_march }

with scenarios

// The server's clock says 8 January 2027 at 12:00. Rockall was confirmed at 10 on the 5th.
fn in_january() -> Team {
  move_clock(3h - 24h * 55)
  team = Team()
  team.want("Rockall", "every=10")
  team.report("Rockall", "every=10")
  move_clock(24h * 3)
  team
}

fn send_20_at(team: Team, day: Str, clock: Str) -> BrowserTab {
  tab = team.open("Rockall")
  tab.click("Record a send")
  tab.type("Interval", "20")
  type_time(tab, day, clock)
  tab.click("Record")
  tab
}

fn question(tab: BrowserTab) -> List<Text> { tab.texts(css(".long-ago strong")) }

// Returns each send, report or restart in Rockall's log, newest first.
fn records_of(team: Team) -> List<Text> {
  team.logged("Rockall", is_dated: true).filter(it => not it.starts_with("want"))
}

const confirming = "report 10 min at 2027-01-05T12:00"

test "a send with last year's date is questioned, and saved at once when that's corrected"
    with test_tabs {
  play(() => {
    team = in_january()
    tab = send_20_at(team, "2026-01-07", "09:00")
    expect records_of(team) == [confirming]
    expect question(tab) == ["That time is 366 days ago."]
    tab.type("Date in UTC", "2027-01-07")
    expect question(tab).is_empty()
    tab.click("Record")
    expect records_of(team) == ["send 20 min at 2027-01-07T09:00", confirming]
    expect column(tab, 5)[0] == "Other value sent"
  })
}

test "an old time that's agreed to is logged once, and counts as of then" with test_tabs {
  play(() => {
    team = in_january()
    tab = send_20_at(team, "2026-01-07", "09:00")
    expect records_of(team) == [confirming]
    tab.click("Yes, it was on 7 Jan 2026, 09:00 UTC")
    tab.click("Record")
    expect records_of(team) == [confirming, "send 20 min at 2026-01-07T09:00"]
    expect column(tab, 5)[0] == "Confirmed"
  })
}

test "a time is questioned from 30 days ago" with test_tabs {
  play(() => {
    (team, clock) = (in_january(), each("12:01", "11:59"))
    tab = send_20_at(team, "2026-12-09", clock)
    if clock == "12:01" {
      expect records_of(team) == [confirming, "send 20 min at 2026-12-09T12:01"]
    } else {
      expect records_of(team) == [confirming] and question(tab) == ["That time is 30 days ago."]
    }
  })
}

type Form = report | send | ticks | restart

// Fills in all but the time. It's the list's form that has 20 wanted, since a list needs a line.
fn begin(form: Form, team: Team) -> BrowserTab {
  if form is :ticks { team.want("Rockall", "every=20") }
  tab = team.open("Rockall")
  if form is :ticks {
    tab.click("Contact list")
    tab.click("Select Interval")
    tab.type("Note on the send", "By radio")
  } else {
    tab.click("Record a {form.name}")
    if form is not :restart { tab.type("Interval", "20") }
    tab.type("Note", "By radio")
  }

  tab
}

fn save(form: Form, tab: BrowserTab) {
  tab.click(if form is :ticks { "Record 1 as sent" } else { "Record" })
}

test "every form saves an old time only once that very time is agreed to, and keeps the rest"
    with test_tabs {
  set_time_limit(2m)
  form = Form.all[each(0..4)]
  (day, clock, shown, days) = each(
    ("2026-01-06", "09:00", "6 Jan 2026, 09:00", 367),
    ("2026-01-07", "12:01", "7 Jan 2026, 12:01", 365),
  )

  play(() => {
    team = in_january()
    tab = begin(form, team)
    type_time(tab, "2026-01-07", "09:00")
    for _ in 0..2 { save(form, tab) }
    expect records_of(team) == [confirming] and question(tab) == ["That time is 366 days ago."]

    tab.click("Yes, it was on 7 Jan 2026, 09:00 UTC")
    type_time(tab, day, clock)
    save(form, tab)
    expect records_of(team) == [confirming] and question(tab) == ["That time is {days} days ago."]

    // An agreement can be taken back.
    for _ in 0..2 { tab.click("Yes, it was on {shown} UTC") }
    save(form, tab)
    expect records_of(team) == [confirming]

    tab.click("Yes, it was on {shown} UTC")
    save(form, tab)
    what = match form {
      :report => "report 20 min"
      :send | :ticks => "send 20 min"
      :restart => "restart"
    }

    expect records_of(team) == [confirming, "{what} at {day}T{clock} By radio"]
    expect question(tab).is_empty()
  })
}

test "a list's next ticks are questioned afresh, and keep the list's value however old they are"
    with test_tabs {
  play(() => {
    team = in_january()
    tab = begin(:ticks, team)
    team.want("Rockall", "every=60")
    for saved in 0..2 {
      if saved > 0 { tab.click("Select Interval") }
      type_time(tab, "2026-01-07", "09:00")
      save(:ticks, tab)
      expect records_of(team).size == 1 + saved
      tab.click("Yes, it was on 7 Jan 2026, 09:00 UTC")
      save(:ticks, tab)
    }

    expect records_of(team)[1..]
      == ["send 20 min at 2026-01-07T09:00", "send 20 min at 2026-01-07T09:00 By radio"]
  })
}

test "every form starts at just now, and says that such records go in order" with test_tabs {
  form = Form.all[each(0..4)]
  play(() => {
    tab = begin(form, Team())
    expect tab.is_checked("Just now")
    expect tab.is_visible("Enter “Just now” records in the order that they happened.")
  })
}

// ## A clock that's put back

// Rockall was confirmed at 10 at 12:00. A minute later, the clock was put back to 11:58.
fn put_back() -> Team {
  team = Team()
  team.want("Rockall", "every=10")
  wait(3h)
  team.report("Rockall", "every=10")
  wait(1m)
  move_clock(-3m)
  team
}

const at_noon = "report 10 min at 2027-03-01T12:00"

fn refusal_for(entry: Str) -> Text {
  "Nothing was saved. This buoy has a {entry} UTC, which is later than the server's clock. Wait until then, or strike it out and record it again."
}

test "every form is refused until the clock has caught up with the log, and keeps what it had"
    with test_tabs {
  set_time_limit(2m)
  form = Form.all[each(0..4)]
  play(() => {
    team = put_back()
    tab = begin(form, team)
    save(form, tab)
    expect records_of(team) == [at_noon]
    expect tab.is_visible(refusal_for("report dated 1 Mar 2027, 12:00"))

    wait(3m)
    save(form, tab)
    (what, status) = match form {
      :report => ("report 20 min", "Differs")
      :send => ("send 20 min", "Other value sent")
      :ticks => ("send 20 min", "Sent, not confirmed")
      :restart => ("restart", "Unknown since restart")
    }

    expect records_of(team) == ["{what} at 2027-03-01T12:01 By radio", at_noon]
    expect column(tab, 5)[0] == status
  })
}

test "a clock that's put back refuses a typed time, but not another buoy's record or a want" {
  play(() => {
    team = put_back()
    expect team.send("Rockall", "mode=burst", on_march(1, "11:30")) fails e
      and e.message == refusal_for("report dated 1 Mar 2027, 12:00")
    team.send("Faroe", "every=20")
    team.want("Rockall", "every=60")
    expect records_of(team) == [at_noon] and team.wanted("Rockall")[0] == "60"
  })
}

test "a report from when the clock was 20 days fast has to be struck out first" {
  play(() => {
    team = Team()
    team.want("Rockall", "every=10")
    move_clock(24h * 20)
    team.report("Rockall", "every=10")
    move_clock(24h * -19)
    expect team.report("Rockall", "every=60") fails e
      and e.message == refusal_for("report dated 21 Mar 2027, 09:00")
    team.strike("Rockall", 2, "every")
    team.report("Rockall", "every=60")
    expect team.statuses("Rockall")[0] is :differs
  })
}

fn refusal_of_a_report(team: Team) -> Text {
  team.report("Rockall", "relay=north") catch e { return e.message }
  ""
}

test "a refusal names the latest entry that's ahead, until all of that has been struck out" {
  play(() => {
    team = Team()
    wait(1h)
    team.send("Rockall", "every=10 mode=burst")
    wait(1h)
    team.restart("Rockall")
    wait(1h)
    team.report("Rockall", "mode=burst")
    team.report("Rockall", "every=10", on_march(1, "08:00"))
    move_clock(-3h)
    expect refusal_of_a_report(team) == refusal_for("report dated 1 Mar 2027, 12:00")
    team.strike("Rockall", 3, "mode")
    expect refusal_of_a_report(team) == refusal_for("restart dated 1 Mar 2027, 11:00")
    team.strike_restart("Rockall", 2)
    for code in ["every", "mode"] {
      expect refusal_of_a_report(team) == refusal_for("send dated 1 Mar 2027, 10:00")
      team.strike("Rockall", 1, code)
    }

    expect refusal_of_a_report(team) == ""
  })
}

test "a form's ticks are checked before the clock, and its values between that and its time" {
  play(() => {
    (team, tomorrow) = (put_back(), on_march(2, "09:00"))
    tick = Tick { setting_id: team.id("every"), value: "20", unit: "min" }
    ticking = Server.contact.record_sent(team.id("Rockall"), 1, [tick], tomorrow, "")
    expect team.erin.send(ticking) fails e and e.kind is :forbidden
    expect team.omar.send(ticking) fails e and e.message.contains("this list is gone")

    ahead = refusal_for("report dated 1 Mar 2027, 12:00")
    expect team.send("Rockall", "every=ten", tomorrow) fails e and e.message == ahead
    expect team.restart("Rockall", tomorrow) fails e and e.message == ahead
    expect team.report("Faroe", "every=ten", tomorrow) fails e
      and e.message.starts_with("Enter a plain number")
  })
}
