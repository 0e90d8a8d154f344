// A small team and fleet for scenes to start from. Its helpers name buoys and settings as people
// do, and write values as in "every=10 mode=burst".
import calls { Edit }
import time
import server/scenarios { TestClient }
import ./buoys { BuoyDetails }
import ./catalog { Meanings, SettingDetails }
import ./people { invited }
import ./records { Recording, TypedValue }
import ./standing
import ./status { Status }
import ./timing { TypedTime, When }
import ./wanted

pub data Team { erin: TestClient, omar: TestClient, ids: Map<Text, Text> }

const settings: List<SettingDetails> = [
  SettingDetails { name: "Interval", code: "every", unit: "min", lowest: "5", highest: "120" },
  SettingDetails { name: "Mode", code: "mode", kind: :choice, choices: "burst, steady" },
  SettingDetails { name: "Relay", code: "relay", kind: :text },
]

// Erin is an engineer and Omar is an operator. The buoys are Faroe and Rockall.
pub fn Team.new() -> Team {
  ((erin, _), (omar, _)) = (invited("erin", :engineer), invited("omar", :operator))
  var ids = Map<Text, Text>()
  for details in settings { ids[details.code] = erin.send(Server.catalog.add(details)) }
  for name in ["Rockall", "Faroe"] {
    ids[name] = erin.send(Server.buoys.add(BuoyDetails { name, location: "" }))
  }

  Team { erin, omar, ids }
}

pub fn Team.id(self, name: Str) -> Text { @ids.get(name) else panic("the team has no such thing") }

// Returns the values by their settings' ids.
fn Team.values_in(self, values: Str) -> Map<Text, Text> {
  Map.of(values.words().list(), pair => (@id(pair.cut('=').0), Text(pair.cut('=').1 else "")))
}

pub fn Team.want(self, buoy: Str, values: Str, reason: Str = "") {
  (before, typed) = (@erin.send(Server.wanted.plan(@id(buoy))), @values_in(values))
  var after = copy before
  for edit row in after.rows { row.value = typed.get(row.setting_id) else copy row.value }
  _ = @erin.send(Server.wanted.change(@id(buoy), @meanings(), Edit.of(before, after), reason))
}

pub fn Team.details(self, code: Str) -> SettingDetails {
  @erin.send(Server.catalog.list()).first_where(it => it.info.code == code)?.details
    else panic("the team has no such setting")
}

// What a form that's opened now takes each value for.
pub fn meanings_of(person: TestClient) -> Meanings {
  Map.of(person.send(Server.catalog.list()), it => (it.info.id, it.info.meaning))
}

pub fn Team.meanings(self) -> Meanings { meanings_of(@omar) }

// A blank value clears that setting's factory default.
pub fn Team.set_default(self, code: Str, value: Str) {
  was = @details(code)
  edited = Edit.of(was, SettingDetails { ..was, factory_default: value })
  _ = @erin.send(Server.catalog.change(@id(code), edited))
}

// Returns what's wanted for each setting, in order.
pub fn Team.wanted(self, buoy: Str) -> List<Text> {
  @erin.send(Server.wanted.plan(@id(buoy))).rows.map(row => row.value)
}

pub fn Team.recording(self, values: Str, when: When = :now) -> Recording {
  Recording {
    rows: @values_in(values).map((setting_id, value) => TypedValue { setting_id, value }),
    when,
  }
}

pub fn Team.send(self, buoy: Str, values: Str, when: When = :now) {
  @omar.send(Server.records.send(@id(buoy), @meanings(), @recording(values, when)))
}

pub fn Team.report(self, buoy: Str, values: Str, when: When = :now) {
  @omar.send(Server.records.report(@id(buoy), @meanings(), @recording(values, when)))
}

pub fn Team.restart(self, buoy: Str, when: When = :now) {
  @omar.send(Server.records.restart(@id(buoy), when, ""))
}

pub fn Team.statuses(self, buoy: Str) -> List<Status> {
  @omar.send(Server.standing.of_buoy(@id(buoy))).map(it => it.status)
}

// A scene starts on 1 March 2027, just after 09:00.
pub fn on_march(day: Int, clock: Str) -> When {
  :earlier(TypedTime {
    day: time.Date.of(2027, 3, day) else panic("that isn't a day"),
    clock: time.TimeOfDay.parse(clock) else panic("that isn't a time"),
  })
}
