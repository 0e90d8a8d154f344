// Plays generated stories on two buoys with two settings each, and compares every screen's figures
// with the model in replay.tests. It calls the exports directly, so that it can try thousands.
import calls { Edit, Seen }
import time
import server/backend { Tx }
import server/saved_state
import ./alerts
import ./buoys
import ./buoys { BuoyDetails }
import ./catalog
import ./catalog { SettingDetails }
import ./records
import ./records { Recording, TypedValue }
import ./replay { Deed, Happening, Level, Outcome, replay }
import ./roles { Role }
import ./standing
import ./state { State, empty_state }
import ./timing { Minute, When }
import ./wanted

// Which of the two buoys, or of the two settings.
type Which = Int where 0 <= it <= 1

// Exact times are all in even minutes, and typed ones in odd minutes.
table Ago        | minutes: Int {
  just_now       | 0
  a_minute       | 1
  three_minutes  | 3
  eleven_minutes | 11
}

// A value for the first setting, the second, or both.
type Values = first(Level) | second(Level) | both(Level, Level)

type Move =
  | want(Which, Values)
  | want_nothing(Which, Which)
  | send(Which, Values, Ago)
  | report(Which, Values, Ago)
  | report_now(Which, Values)
  | strike(Which, Which, u8)
  | review(Which)
  | wait_a_second
  | wait_ten_minutes

fn Values.get(self, setting: Which) -> Level? {
  match (self, setting) {
    (:first(level) | :both(level, _), 0) | (:second(level) | :both(_, level), 1) => level
    else => none
  }
}

// No engineer may want the last level of either setting.
const settings: List<SettingDetails> = [
  SettingDetails { name: "Interval", code: "every", lowest: "5", highest: "10" },
  SettingDetails { name: "Mode", code: "mode", kind: :choice, choices: "burst, steady" },
]

const spellings: List<List<Text>> = [["5", "10", "30"], ["burst", "steady", "safe"]]

const start = Moment.from_seconds(1_800_000_000)

type Story {
  db: State,
  buoy_ids: List<Text> = [],
  setting_ids: List<Text> = [],
  // The rest is the model's.
  second: Int = 0,
  number: Int = 0,
  logs: List<List<List<Happening>>> = [[[], []], [[], []]],  // by buoy, and then by setting
}

fn Story.new() -> Story {
  var story = Story { db: empty_state() }
  var tx = saved_state.fake_tx("ann", start, Role.engineer.rank())
  for details in settings {
    story.setting_ids.push(catalog.add(edit story.db, edit tx, details))
  }

  for name in ["Faroe", "Rockall"] {
    story.buoy_ids.push(buoys.add(edit story.db, edit tx, BuoyDetails { name, location: "" }))
  }

  story
}

fn ann() -> backend.User { backend.fake_user("ann") }

// Makes a change as the store would, so that nothing is saved if it's refused.
fn change<E>(
  edit db: State,
  second: Int,
  role: Role,
  call: fn(edit State, edit Tx) fails E,
) -> Bool {
  var after = copy db, tx = saved_state.fake_tx("ann", start + 1s * second, role.rank())
  call(edit after, edit tx) catch _ { return false }
  saved_state.run_rules(db, after, edit tx)
  expect tx.broken_rule is none
  db = after
  true
}

fn Story.outcome(self, buoy: Which, setting: Which) -> Outcome { replay(@logs[buoy][setting]) }

// Every other entry spells its values another way.
fn Story.typed(self, setting: Which, level: Level?) -> Text {
  spelling = spellings[setting][level else return ""]
  if @number % 2 == 0 {
    spelling
  } else if setting == 0 {
    "0{spelling}.0"
  } else {
    spelling.upper_ascii()
  }
}

fn level_of(setting: Which, value: Text?) -> Int? {
  spellings[setting].find((try value).lower_ascii()) else panic("no story has that value")
}

fn Story.second_of(self, ago: Ago) -> Int {
  if ago is :just_now { @second } else { (@second / 60 - ago.minutes) * 60 }
}

fn Story.when(self, ago: Ago) -> When {
  if ago is :just_now { return :now }
  moment = start + 1s * @second_of(ago)
  minutes = moment.seconds() / 60
  clock = time.TimeOfDay.parse("{(minutes / 60 % 24).zero_pad(2)}:{(minutes % 60).zero_pad(2)}")
  :earlier(Minute { day: time.date(moment), clock: clock else panic("that's a time of day") })
}

fn Story.note(edit self, buoy: Which, setting: Which, deed: Deed, ago: Ago = :just_now) {
  happening = Happening {
    number: @number,
    deed,
    second: @second_of(ago),
    is_typed: ago is not :just_now,
  }

  @logs[buoy][setting].push(happening)
}

// ## The moves

fn Story.make(edit self, move: Move) {
  match move {
    :want(buoy, values) => @want(buoy, [0, 1].map(it => if values.get(it) is none {
      @outcome(buoy, it).wanted
    } else {
      values.get(it)
    }))
    :want_nothing(buoy, setting) =>
      @want(buoy, [0, 1].map(it => if it == setting { none } else { @outcome(buoy, it).wanted }))
    :send(buoy, values, ago) => @record(buoy, values, ago, is_send: true)
    :report(buoy, values, ago) => @record(buoy, values, ago)
    :report_now(buoy, values) => @record(buoy, values, :just_now)
    :strike(buoy, setting, pick) => @strike(buoy, setting, pick)
    :review(buoy) => @review(buoy)
    :wait_a_second => @second += 1
    :wait_ten_minutes => @second += 600
  }
}

fn Story.want(edit self, buoy: Which, levels: [Level?]) {
  buoy_id = copy @buoy_ids[buoy]
  before = wanted.plan(ann(), @db, buoy_id)
  var after = copy before
  for setting, level in levels { after.rows[setting].value = @typed(setting, level) }
  is_saved = change(edit @db, @second, :engineer, (edit db, edit tx) => {
    _ = wanted.change(ann(), edit db, edit tx, buoy_id, Edit.of(before, after), "")
  })

  expect is_saved == not levels.has(2)
  if not is_saved { return }
  @number += 1
  for setting, level in levels {
    if level != @outcome(buoy, setting).wanted { @note(buoy, setting, :want(level)) }
  }
}

fn Story.record(edit self, buoy: Which, values: Values, ago: Ago, is_send: Bool = false) {
  buoy_id = copy @buoy_ids[buoy]
  rows =
    [0, 1].map(it => TypedValue { setting_id: @setting_ids[it], value: @typed(it, values.get(it)) })
  recording = Recording { rows, when: @when(ago) }
  is_saved = change(edit @db, @second, :operator, (edit db, edit tx) => if is_send {
    records.send(ann(), edit db, edit tx, buoy_id, recording)
  } else {
    records.report(ann(), edit db, edit tx, buoy_id, recording)
  })

  expect is_saved
  @number += 1
  for setting in 0..2 {
    level = values.get(setting) else continue
    @note(buoy, setting, if is_send { :send(level) } else { :report(level) }, ago)
  }
}

fn Story.strike(edit self, buoy: Which, setting: Which, pick: u8) {
  size = @logs[buoy][setting].size
  if size == 0 { return }
  at = size - 1 - Int(pick) % size
  (buoy_id, ids, target) =
    (copy @buoy_ids[buoy], Set.of([@setting_ids[setting]]), copy @logs[buoy][setting][at])
  is_saved = change(edit @db, @second, :operator, (edit db, edit tx) => {
    records.strike(ann(), edit db, edit tx, buoy_id, target.number, ids, "A slip")
  })

  expect is_saved == (target.deed is not :want(_) and not target.is_struck)
  if not is_saved { return }
  @number += 1
  @logs[buoy][setting][at].is_struck = true
}

fn Story.review(edit self, buoy: Which) {
  buoy_id = copy @buoy_ids[buoy]
  seen = Seen.of(alerts.of_buoy(ann(), @db, buoy_id))
  is_saved = change(edit @db, @second, :operator, (edit db, edit tx) => {
    alerts.review(ann(), edit db, edit tx, buoy_id, seen, "")
  })

  expect is_saved == [0, 1].any(it => @outcome(buoy, it).has_warning)
  if is_saved { @number += 1 }
  for setting in 0..2 {
    returned = @outcome(buoy, setting).current_return
    for edit it in @logs[buoy][setting] {
      if it.number == returned { it.is_reviewed = true }
    }
  }
}

// ## What the screens have to say

fn Story.check_table(self, buoy: Which) {
  standings = standing.of_buoy(ann(), @db, @buoy_ids[buoy])
  warned = alerts.of_buoy(ann(), @db, @buoy_ids[buoy]).map(it => it.setting_id)
  expect standings.map(it => it.setting.id) == @setting_ids
  for setting, shown in standings {
    outcome = @outcome(buoy, setting)
    expect shown.status == outcome.status()
    expect level_of(setting, shown.wanted?.value) == outcome.wanted
    expect level_of(setting, shown.sent?.value) == outcome.sent
    expect level_of(setting, shown.reported?.value) == outcome.reported
    expect shown.reversion?.report.number == outcome.current_return
    expect warned.has(shown.setting.id) == outcome.has_warning
  }
}

test "every screen agrees with the model after every move" (moves: [Move; 40]) {
  set_time_limit(3m)
  var story = Story()
  for move in moves {
    story.make(move)
    for buoy in 0..2 { story.check_table(buoy) }
  }
}
