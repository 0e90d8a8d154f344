// A small team and fleet for scenes to start from. Its helpers name buoys and settings as people
// do, and write values as in "every=10 mode=burst".
import calls { Edit, ExportCall, Seen }
import test_tabs { BrowserTab }
import time
import server/scenarios { TestClient, wait }
import ./alerts { SettingWarning }
import ./buoys { BuoyDetails }
import ./catalog { SettingDetails }
import ./contact
import ./history { Event }
import ./meanings { Meanings }
import ./people { invited }
import ./records { Recording, TypedValue }
import ./standing { Standing }
import ./status { Status }
import ./timing { TypedTime, When }
import ./wanted

pub data Team { erin: TestClient, omar: TestClient, ids: Map<Text, Text> }

const settings: List<SettingDetails> = [
  SettingDetails { name: "Interval", code: "every", unit: "min", lowest: "5", highest: "120" },
  SettingDetails { name: "Mode", code: "mode", kind: :choice, choices: "burst, steady" },
  SettingDetails { name: "Relay", code: "relay", kind: :text },
]

// Erin is an engineer and Omar is an operator. The buoys are Faroe and Rockall.
pub fn Team.new() -> Team {
  ((erin, _), (omar, _)) = (invited("erin", :engineer), invited("omar", :operator))
  var ids = Map<Text, Text>()
  for details in settings { ids[details.code] = erin.send(Server.catalog.add(details)) }
  for name in ["Rockall", "Faroe"] {
    ids[name] = erin.send(Server.buoys.add(BuoyDetails { name, location: "" }))
  }

  Team { erin, omar, ids }
}

// It's noon. Rockall was sent its interval and its mode at 10:00, and first reported them at 11:00.
pub fn set_up_before_launch(default_interval: Str = "30") -> Team {
  team = Team()
  team.set_default("every", default_interval)
  team.want("Rockall", "every=10 mode=burst")
  wait(1h)
  team.send("Rockall", "every=10 mode=burst")
  wait(1h)
  team.report("Rockall", "every=10 mode=burst")
  expect team.statuses("Rockall") == [:confirmed, :confirmed, :nothing_wanted]
  wait(1h)
  team
}

// Rockall takes two new values, and a day later it has gone back to its first interval.
pub fn after_a_return() -> Team {
  team = Team()
  team.report("Rockall", "every=30 mode=steady")
  team.want("Rockall", "every=10 mode=burst")
  team.send("Rockall", "every=10 mode=burst")
  team.report("Rockall", "every=10 mode=burst")
  wait(24h)
  team.report("Rockall", "every=30 mode=burst")
  team
}

pub fn Team.id(self, name: Str) -> Text { @ids.get(name) else panic("the team has no such thing") }

// Returns the values by their settings' ids.
fn Team.values_in(self, values: Str) -> Map<Text, Text> {
  Map.of(values.words().list(), pair => (@id(pair.cut('=').0), Text(pair.cut('=').1 else "")))
}

// A scene starts on 1 March 2027, just after 09:00.
pub fn on_march(day: Int, clock: Str) -> When {
  :earlier(TypedTime {
    day: time.Date.of(2027, 3, day) else panic("that isn't a day"),
    clock: time.TimeOfDay.parse(clock) else panic("that isn't a time"),
  })
}

// ## What Erin does

pub fn Team.want(self, buoy: Str, values: Str, reason: Str = "") {
  (before, typed) = (@erin.send(Server.wanted.plan(@id(buoy))), @values_in(values))
  var after = copy before
  for edit row in after.rows { row.value = typed.get(row.setting_id) else copy row.value }
  _ = @erin.send(Server.wanted.change(@id(buoy), @meanings(), Edit.of(before, after), reason))
}

// A blank value clears that setting's factory default.
pub fn Team.set_default(self, code: Str, value: Str) {
  was = @details(code)
  edited = Edit.of(was, SettingDetails { ..was, factory_default: value })
  _ = @erin.send(Server.catalog.change(@id(code), edited))
}

// It waits for any open screen to catch up, as `delete` does.
pub fn Team.redefine(self, code: Str, change: fn(edit SettingDetails)) {
  was = @details(code)
  var now = copy was
  change(edit now)
  _ = @erin.send(Server.catalog.change(@id(code), Edit.of(was, now)))
  wait(5s)
}

pub fn Team.delete(self, code: Str) {
  @erin.send(Server.catalog.remove(@id(code), Seen.of(@details(code))))
  wait(5s)
}

pub fn Team.set_retired(self, buoy: Str, is_retired: Bool) {
  was = @erin.send(Server.buoys.one(@id(buoy)))
  _ = @erin.send(Server.buoys.change(@id(buoy), Edit.of(was, BuoyDetails { ..was, is_retired })))
}

// Returns the call that a screen which is opened now would make, for anyone to make later.
pub fn Team.marking(self, buoy: Str) -> ExportCall<()> {
  Server.alerts.review(@id(buoy), Seen.of(@warnings(buoy)), "")
}

pub fn Team.mark(self, buoy: Str) { @erin.send(@marking(buoy)) }

// ## What Omar does

pub fn Team.recording(self, values: Str, when: When = :now) -> Recording {
  Recording {
    rows: @values_in(values).map((setting_id, value) => TypedValue { setting_id, value }),
    when,
  }
}

pub fn Team.send(self, buoy: Str, values: Str, when: When = :now) {
  @omar.send(Server.records.send(@id(buoy), @meanings(), @recording(values, when)))
}

pub fn Team.report(self, buoy: Str, values: Str, when: When = :now) {
  @omar.send(Server.records.report(@id(buoy), @meanings(), @recording(values, when)))
}

pub fn Team.restart(self, buoy: Str, when: When = :now) {
  @omar.send(Server.records.restart(@id(buoy), when, ""))
}

// `codes` names the settings, as in "every mode".
pub fn Team.striking(self, buoy: Str, number: Int, codes: Str) -> ExportCall<()> {
  setting_ids = Set.of(codes.words().list().map(it => @id(it)))
  Server.records.strike(@id(buoy), number, setting_ids, "A slip")
}

pub fn Team.strike(self, buoy: Str, number: Int, codes: Str) {
  @omar.send(@striking(buoy, number, codes))
}

pub fn Team.striking_restart(self, buoy: Str, number: Int) -> ExportCall<()> {
  Server.records.strike_restart(@id(buoy), number, "A slip")
}

pub fn Team.strike_restart(self, buoy: Str, number: Int) {
  @omar.send(@striking_restart(buoy, number))
}

// ## What the server says

pub fn Team.details(self, code: Str) -> SettingDetails {
  @erin.send(Server.catalog.list()).first_where(it => it.info.code == code)?.details
    else panic("the team has no such setting")
}

// What a form that's opened now takes each value for.
pub fn meanings_of(person: TestClient) -> Meanings {
  Map.of(person.send(Server.catalog.list()), it => (it.info.id, it.info.meaning))
}

pub fn Team.meanings(self) -> Meanings { meanings_of(@omar) }

// Returns what's wanted for each setting, in order.
pub fn Team.wanted(self, buoy: Str) -> List<Text> {
  @erin.send(Server.wanted.plan(@id(buoy))).rows.map(row => row.value)
}

pub fn Team.standings(self, buoy: Str) -> List<Standing> {
  @omar.send(Server.standing.of_buoy(@id(buoy)))
}

pub fn Team.statuses(self, buoy: Str) -> List<Status> { @standings(buoy).map(it => it.status) }

pub fn Team.warnings(self, buoy: Str) -> List<SettingWarning> {
  @omar.send(Server.alerts.of_buoy(@id(buoy)))
}

// Returns the names of the settings that have a warning.
pub fn Team.warned_of(self, buoy: Str) -> List<Text> { @warnings(buoy).map(it => it.setting) }

pub fn Team.list_number(self, buoy: Str) -> Int { @omar.send(Server.contact.latest(@id(buoy))) }

// They're newest first.
pub fn Team.events(self, buoy: Str) -> List<Event> {
  @omar.send(Server.history.of_buoy(@id(buoy), none, 100)).events
}

// Returns each value or restart in the log, as in "send 10 min". If it's dated, it has its time
// and its note too, as in "send 10 min at 2027-03-01T09:00 By radio".
pub fn Team.logged(self, buoy: Str, is_dated: Bool = false) -> List<Text> {
  @events(buoy).flat_map(event => {
    values: List<Text> = if event.items.is_empty() {
      [""]
    } else {
      event.items.map(it => "{it.value else ""} {it.unit}")
    }

    date = if is_dated { "at {"{event.happened_at}".first_bytes(16)} {event.note}" } else { "" }
    values.map(value => "{event.kind.name} {value} {date}".words().list().join(" "))
  })
}

// ## Screens

pub fn Team.address(self, buoy: Str) -> Text { "/buoys/{@id(buoy)}" }

// Opens the buoy's screen, for Omar unless it's given someone else.
pub fn Team.open(self, buoy: Str, person: TestClient? = none) -> BrowserTab {
  (person else @omar).open_tab(@address(buoy))
}

pub fn Team.open_list(self, buoy: Str) -> BrowserTab {
  tab = @open(buoy)
  tab.click("Contact list")
  tab
}
