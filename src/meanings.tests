// A setting's unit or kind can change until it's in a log, and so while a value is being typed.
import calls { Edit }
import test_tabs { BrowserTab, css }
import server/scenarios { wait }
import ./catalog { SettingDetails }
import ./history
import ./main { play }
import ./team { Team }

with scenarios

fn redefine(team: Team, code: Str, change: fn(edit SettingDetails)) {
  was = team.details(code)
  var now = copy was
  change(edit now)
  _ = team.erin.send(Server.catalog.change(team.id(code), Edit.of(was, now)))
  wait(5s)
}

fn change_interval_and_relay(team: Team) {
  redefine(team, "every", (edit it) => { it.unit = "s" })
  redefine(team, "relay", (edit it) => { it.kind = :number })
}

// Returns each value in Rockall's log, as in "send 10 min".
fn logged(team: Team) -> List<Text> {
  events = team.omar.send(Server.history.of_buoy(team.id("Rockall"), none, 20)).events
  events.flat_map(event => {
    event.items.map(it => Text("{event.kind.name} {it.value else ""} {it.unit}".trim()))
  })
}

table Form | opener: Str            | button: Str {
  send     | "Record a send"        | "Record"
  report   | "Record a report"      | "Record"
  want     | "Change what's wanted" | "Save"
}

fn open(form: Form, team: Team) -> BrowserTab {
  person = if form is :want { copy team.erin } else { copy team.omar }
  tab = person.open_tab("/buoys/{team.id("Rockall")}")
  tab.click(form.opener)
  tab
}

// If the page was offline, its connection comes back after the press.
fn press(tab: BrowserTab, button: Str) {
  tab.click(button)
  tab.set_network(:ok)
  wait(10s)
}

fn refusal(tab: BrowserTab) -> Text { tab.texts(css(".form-error")).join(" ") }

fn told_of(changes: Str) -> Text {
  "Nothing was saved. {changes} Check what you entered, and press again to save it with the new meaning."
}

test "values whose settings have changed are only saved by a second press" with test_tabs {
  set_time_limit(2m)
  (form, is_offline) = (each(Form.send, Form.want), each(true, false))
  play(() => {
    team = Team()
    tab = open(form, team)
    tab.type("Interval", "10")
    tab.type("Relay", "007")
    if is_offline { tab.set_network(:offline) }
    change_interval_and_relay(team)
    press(tab, form.button)
    expect logged(team) == []
    expect refusal(tab) == told_of(
      "Interval's unit has changed from “min” to “s”. Relay's kind has changed from any text to a number."
    )
    expect tab.value("Interval") == "10" and tab.value("Relay") == "007"

    press(tab, form.button)
    expect logged(team) == ["{form.name} 10 s", "{form.name} 7"]
  })
}

test "a change to another setting, or only to a name or a limit, stops nothing" with test_tabs {
  set_time_limit(2m)
  (form, is_offline) = (each(Form.send, Form.want), each(true, false))
  play(() => {
    team = Team()
    tab = open(form, team)
    tab.type("Mode", "burst")
    if is_offline { tab.set_network(:offline) }
    change_interval_and_relay(team)
    redefine(team, "mode", (edit it) => { (it.name, it.choices) = ("Sampling", "burst, off") })
    press(tab, form.button)
    expect logged(team) == ["{form.name} burst"]
  })
}
