// A setting's unit or kind can change until it's in a log, and so while a value is being typed.
import calls { Edit }
import tasks
import test_tabs { BrowserTab, css }
import server/scenarios { wait }
import ./catalog { KindName, SettingDetails }
import ./main { play }
import ./records
import ./screens { press }
import ./team { Team }

with scenarios

fn change_interval_and_relay(team: Team) {
  team.redefine("every", (edit it) => { it.unit = "s" })
  team.redefine("relay", (edit it) => { it.kind = :number })
}

table Form | opener: Str            | button: Str {
  send     | "Record a send"        | "Record"
  report   | "Record a report"      | "Record"
  want     | "Change what's wanted" | "Save"
}

fn open(form: Form, team: Team) -> BrowserTab {
  person = if form is :want { copy team.erin } else { copy team.omar }
  tab = team.open("Rockall", person: person)
  tab.click(form.opener)
  tab
}

fn refusal(tab: BrowserTab) -> Text { tab.texts(css(".form-error")).join(" ") }

fn told_of(changes: Str) -> Text {
  "Nothing was saved. {changes} Check what you entered, and press again to save it with the new meaning."
}

test "values whose settings have changed are only saved by a second press" with test_tabs {
  set_time_limit(2m)
  (form, is_offline) = (each(Form.send, Form.want), each(true, false))
  play(() => {
    team = Team()
    tab = open(form, team)
    tab.type("Interval", "10")
    tab.type("Relay", "007")
    if is_offline { tab.set_network(:offline) }
    change_interval_and_relay(team)
    press(tab, form.button)
    expect team.logged("Rockall") == []
    expect refusal(tab) == told_of(
      "Interval's unit has changed from “min” to “s”. Relay's kind has changed from any text to a number."
    )
    expect tab.value("Interval") == "10" and tab.value("Relay") == "007"

    press(tab, form.button)
    expect team.logged("Rockall") == ["{form.name} 10 s", "{form.name} 7"]
  })
}

test "a change to another setting, or only to a name or a limit, stops nothing" with test_tabs {
  set_time_limit(2m)
  (form, is_offline) = (each(Form.send, Form.want), each(true, false))
  play(() => {
    team = Team()
    tab = open(form, team)
    tab.type("Mode", "burst")
    if is_offline { tab.set_network(:offline) }
    change_interval_and_relay(team)
    team.redefine("mode", (edit it) => { (it.name, it.choices) = ("Sampling", "burst, off") })
    press(tab, form.button)
    expect team.logged("Rockall") == ["{form.name} burst"]
  })
}

// ## Every change, on every form

// Each of them can take the value 07.
table Sort | kind: KindName | unit: Str | in_words: Str          | saved: Str {
  minutes  | :number        | "min"     | "a number, in “min”"   | "7 min"
  count    | :number        | ""        | "a number"             | "7"
  choice   | :choice        | ""        | "one of a few choices" | "07"
  text     | :text          | ""        | "any text"             | "07"
}

// A setting that's changed from one sort to another. Its name is its code too.
data Change { name: Text, from: Sort, to: Sort }

fn add_settings(edit team: Team) -> List<Change> {
  var changes = List<Change>()
  for from in Sort.all {
    for to in Sort.all.filter(it => it != from) {
      name = "{from.name}_{to.name}"
      details = SettingDetails {
        name,
        code: name,
        kind: from.kind,
        unit: from.unit,
        choices: "07, 08",
      }

      team.ids[name] = team.erin.send(Server.catalog.add(details))
      changes.push(Change { name, from, to })
    }
  }

  changes
}

fn Change.make(self, team: Team) {
  team.redefine(@name, (edit it) => {
    (it.kind, it.unit, it.choices) = (@to.kind, @to.unit, "07, 08")
  })
}

fn Change.in_words(self) -> Text {
  match (@from, @to) {
    (:minutes, :count) => "{@name}'s unit has changed from “min” to none."
    (:count, :minutes) => "{@name}'s unit has changed from none to “min”."
    else => "{@name}'s kind has changed from {@from.in_words} to {@to.in_words}."
  }
}

test "whatever a setting becomes, a buoy's forms say so before they save its value" with test_tabs {
  set_time_limit(3m)
  (form, is_offline) = (Form.all[each(0..3)], each(true, false))
  play(() => {
    var team = Team()
    changes = add_settings(edit team)
    tab = open(form, team)
    if form is :report {
      tab.click("Paste the message instead")
      tab.type("Message", changes.map(it => "{it.name}=07").join(", "))
    } else {
      for it in changes { tab.type(it.name, "07") }
    }

    if is_offline { tab.set_network(:offline) }
    for it in changes { it.make(team) }
    press(tab, form.button)
    expect team.logged("Rockall") == [] and changes.all(it => tab.value(it.name) == "07")
    expect refusal(tab) == told_of(changes.map(it => it.in_words()).join(" "))
    press(tab, form.button)
    expect team.logged("Rockall") == changes.map(it => "{form.name} {it.to.saved}")
  })
}

test "whatever a setting becomes, the form for many buoys says so before it saves" with test_tabs {
  set_time_limit(3m)
  (from, is_offline) = (Sort.all[each(0..4)], each(true, false))
  play(() => {
    var team = Team()
    tab = team.erin.open_tab("/")
    for it in add_settings(edit team).filter(it => it.from == from) {
      before = team.logged("Rockall")
      tab.visit("/settings/{team.id(it.name)}")
      tab.type(css("[name=value]"), "07")
      for buoy in ["Faroe", "Rockall"] { tab.click("Select {buoy}") }
      if is_offline { tab.set_network(:offline) }
      it.make(team)
      press(tab, "Want on 2 buoys")
      expect team.logged("Rockall") == before and refusal(tab) == told_of(it.in_words())
      press(tab, "Want on 2 buoys")
      expect team.logged("Rockall") == ["want {it.to.saved}"] + before
    }
  })
}

test "a second press only agrees to the change that was named" with test_tabs {
  set_time_limit(2m)
  is_offline = each(true, false)
  play(() => {
    team = Team()
    tab = open(:send, team)
    tab.type("Interval", "10")
    for (was, unit) in [("min", "s"), ("s", "h")] {
      if is_offline { tab.set_network(:offline) }
      team.redefine("every", (edit it) => { it.unit = unit })
      press(tab, "Record")
      expect team.logged("Rockall") == []
      expect refusal(tab) == told_of("Interval's unit has changed from “{was}” to “{unit}”.")
    }

    press(tab, "Record")
    expect team.logged("Rockall") == ["send 10 h"]
  })
}

test "a value that's typed afresh after a change is saved at once, but not one that's added to"
    with test_tabs {
  set_time_limit(2m)
  (before, after) = each(("", "600"), ("10", "600"), ("1", "10"))
  play(() => {
    team = Team()
    tab = open(:send, team)
    tab.type("Interval", before)
    team.redefine("every", (edit it) => { it.unit = "s" })
    tab.type("Interval", after)
    press(tab, "Record")
    expect team.logged("Rockall") == if after == "600" { ["send 600 s"] } else { [] }
  })
}

test "a value that its setting can no longer have is kept, and the change is named first"
    with test_tabs {
  set_time_limit(2m)
  (kind, in_words, problem) = each(
    (KindName.number, "a number", "Enter a plain number, such as 10 or 2.5, with no unit."),
    (KindName.choice, "one of a few choices", "Enter one of on, off."),
  )

  play(() => {
    team = Team()
    tab = open(:want, team)
    tab.type("Relay", "north")
    team.redefine("relay", (edit it) => { (it.kind, it.choices) = (kind, "on, off") })
    press(tab, "Save")
    expect refusal(tab) == told_of("Relay's kind has changed from any text to {in_words}.")
    press(tab, "Save")
    expect tab.is_visible(problem)
      and tab.value("Relay") == "north"
      and team.logged("Rockall") == []
  })
}

test "a reload keeps a value for many buoys, unless its setting has changed" with test_tabs {
  is_changed = each(false, true)
  play(() => {
    team = Team()
    tab = team.erin.open_tab("/settings/{team.id("relay")}")
    tab.type("New value", "007")
    if is_changed {
      team.redefine("relay", (edit it) => { it.kind = :number })
    }

    tab.reload()
    expect tab.value("New value") == if is_changed { "" } else { "007" }
    expect tab.screen().contains("You had typed: “007”") == is_changed
  })
}

test "when a send races with a change of its unit, just one of them is saved" {
  play(() => {
    team = Team()
    was = team.details("every")
    send = Server.records.send(team.id("Rockall"), team.meanings(), team.recording("every=10"))
    change =
      Server.catalog.change(team.id("every"), Edit.of(was, SettingDetails { ..was, unit: "s" }))
    replies = simulate(only: [], () => tasks.map_index(2, turn => if turn == 0 {
      team.omar.post_call(send).status()
    } else {
      team.erin.post_call(change).status()
    }))

    expect replies == [200, 400] or replies == [400, 200]
    expect team.logged("Rockall") == if replies[0] == 200 { ["send 10 min"] } else { [] }
  })
}
