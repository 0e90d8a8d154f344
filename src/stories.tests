// Plays generated stories on two buoys with two settings each, and compares every screen's figures
// with the model in replay.tests. It calls the exports directly, so that it can try thousands.
import calls { Edit, Seen }
import time
import server/backend { Tx }
import server/saved_state
import ./alerts
import ./buoys
import ./buoys { BuoyDetails }
import ./catalog
import ./catalog { SettingDetails }
import ./contact
import ./contact { Tick, Todo }
import ./fleet
import ./fleet { Condition }
import ./history
import ./history { Remark }
import ./meanings { Meanings }
import ./records
import ./records { Recording, TypedValue }
import ./replay { Deed, Happening, Level, Outcome, Restart, replay, replay_buoy }
import ./roles { Role }
import ./rollout
import ./rollout { Target }
import ./standing
import ./state { State, empty_state }
import ./status { Status }
import ./timing { TypedTime, When }
import ./wanted

// Which of the two buoys, or of the two settings.
type Which = Int where 0 <= it <= 1

// Exact times are all in even minutes, and typed ones in odd minutes.
table Ago        | minutes: Int {
  just_now       | 0
  a_minute       | 1
  three_minutes  | 3
  eleven_minutes | 11
}

// A value for the first setting, the second, or both.
type Values = first(Level) | second(Level) | both(Level, Level)

type Move =
  | want(Which, Values)
  | want_nothing(Which, Which)
  | send(Which, Values, Ago)
  | report(Which, Values, Ago)
  | report_now(Which, Values)
  | strike(Which, Which, u8)
  | mark(Which)
  | restart(Which, Ago)
  | strike_restart(Which, u8)
  | want_on_both(Which, Level, seen_on_faroe: Level?)
  | set_default(Which, Level?)
  | open_list(Which)
  | tick(u8, Ago)
  | retire_or_restore_faroe
  | wait_a_second
  | wait_ten_minutes
  | wait_a_day
  | put_the_clock_back

fn Values.get(self, setting: Which) -> Level? {
  match (self, setting) {
    (:first(level) | :both(level, _), 0) | (:second(level) | :both(_, level), 1) => level
    else => none
  }
}

// No engineer may want the last level of either setting.
const settings: List<SettingDetails> = [
  SettingDetails { name: "Interval", code: "every", lowest: "5", highest: "10" },
  SettingDetails { name: "Mode", code: "mode", kind: :choice, choices: "burst, steady" },
]

const spellings: List<List<Text>> = [["5", "10", "30"], ["burst", "steady", "safe"]]

const start = Moment.from_seconds(1_800_000_000)

// A list that's open on an operator's screen, and how its settings stood when it was opened.
data OpenList { buoy: Which, number: Int, outcomes: List<Outcome> }

type Story {
  db: State,
  buoy_ids: List<Text> = [],
  setting_ids: List<Text> = [],
  // The rest is the model's.
  second: Int = 0,
  number: Int = 0,
  is_faroe_retired: Bool = false,
  lists: List<OpenList> = [],
  defaults: List<Level?> = [none, none],                     // by setting
  logs: List<List<List<Happening>>> = [[[], []], [[], []]],  // by buoy, and then by setting
  restarts: List<List<Restart>> = [[], []],                  // by buoy
  list_numbers: List<Int> = [0, 0],                          // by buoy
}

fn Story.new() -> Story {
  var story = Story { db: empty_state() }
  var tx = saved_state.fake_tx("ann", start, Role.engineer.rank())
  for details in settings {
    story.setting_ids.push(catalog.add(edit story.db, edit tx, details))
  }

  for name in ["Faroe", "Rockall"] {
    story.buoy_ids.push(buoys.add(edit story.db, edit tx, BuoyDetails { name, location: "" }))
  }

  story
}

fn ann() -> backend.User { backend.fake_user("ann") }

fn meanings(db: State) -> Meanings {
  Map.of(catalog.list(ann(), db), it => (it.info.id, it.info.meaning))
}

// Makes a change as the store would, so that nothing is saved if it's refused.
fn change<E>(
  edit db: State,
  second: Int,
  role: Role,
  call: fn(edit State, edit Tx) fails E,
) -> Bool {
  var after = copy db, tx = saved_state.fake_tx("ann", start + 1s * second, role.rank())
  call(edit after, edit tx) catch _ { return false }
  saved_state.run_rules(db, after, edit tx)
  expect tx.broken_rule is none
  db = after
  true
}

fn Story.outcome(self, buoy: Which, setting: Which) -> Outcome {
  replay_buoy(@logs[buoy], @restarts[buoy])[setting]
}

// Every other entry spells its values another way.
fn Story.typed(self, setting: Which, level: Level?) -> Text {
  spelling = spellings[setting][level else return ""]
  if @number % 2 == 0 {
    spelling
  } else if setting == 0 {
    "0{spelling}.0"
  } else {
    spelling.upper_ascii()
  }
}

fn level_of(setting: Which, value: Text?) -> Int? {
  spellings[setting].find((try value).lower_ascii()) else panic("no story has that value")
}

fn Story.second_of(self, ago: Ago) -> Int {
  if ago is :just_now { @second } else { (@second.floor_div(60) - ago.minutes) * 60 }
}

// The buoy has a send, a report or a restart that still counts, and that the clock hasn't reached.
fn Story.is_ahead(self, buoy: Which) -> Bool {
  @restarts[buoy].any(it => not it.is_struck and it.second > @second) or @logs[buoy].any(log => {
    log.any(it => it.deed is not :want(_) and not it.is_struck and it.second > @second)
  })
}

fn Story.when(self, ago: Ago) -> When {
  if ago is :just_now { :now } else { :earlier(minute_at(start + 1s * @second_of(ago))) }
}

fn minute_at(moment: Moment) -> TypedTime {
  minutes = moment.seconds() / 60
  clock = time.TimeOfDay.parse("{(minutes / 60 % 24).zero_pad(2)}:{(minutes % 60).zero_pad(2)}")
  TypedTime { day: time.date(moment), clock: clock else panic("that's a time of day") }
}

fn Story.note(edit self, buoy: Which, setting: Which, deed: Deed, ago: Ago = :just_now) {
  happening = Happening {
    number: @number,
    deed,
    second: @second_of(ago),
    is_typed: ago is not :just_now,
    defaults: if @defaults[setting] is some(level) { [level] } else { [] },
  }

  @logs[buoy][setting].push(happening)
  @list_numbers[buoy] = @number
}

// ## The moves

fn Story.make(edit self, move: Move) {
  match move {
    :want(buoy, values) => @want(buoy, [0, 1].map(it => if values.get(it) is none {
      @outcome(buoy, it).wanted
    } else {
      values.get(it)
    }))
    :want_nothing(buoy, setting) =>
      @want(buoy, [0, 1].map(it => if it == setting { none } else { @outcome(buoy, it).wanted }))
    :send(buoy, values, ago) => @record(buoy, values, ago, is_send: true)
    :report(buoy, values, ago) => @record(buoy, values, ago)
    :report_now(buoy, values) => @record(buoy, values, :just_now)
    :strike(buoy, setting, pick) => @strike(buoy, setting, pick)
    :mark(buoy) => @mark(buoy)
    :restart(buoy, ago) => @restart(buoy, ago)
    :strike_restart(buoy, pick) => @strike_restart(buoy, pick)
    :want_on_both(setting, level, seen_on_faroe) => @want_on_both(setting, level, seen_on_faroe)
    :set_default(setting, level) => @set_default(setting, level)
    :open_list(buoy) => @open_list(buoy)
    :tick(pick, ago) => @tick(pick, ago)
    :retire_or_restore_faroe => @retire_or_restore_faroe()
    :wait_a_second => @second += 1
    :wait_ten_minutes => @second += 600
    :wait_a_day => @second += 86_400
    :put_the_clock_back => @second -= 600
  }
}

fn Story.want(edit self, buoy: Which, levels: [Level?]) {
  buoy_id = copy @buoy_ids[buoy]
  before = wanted.plan(ann(), @db, buoy_id)
  var after = copy before
  for setting, level in levels { after.rows[setting].value = @typed(setting, level) }
  is_saved = change(edit @db, @second, :engineer, (edit db, edit tx) => {
    _ = wanted.change(ann(), edit db, edit tx, buoy_id, meanings(db), Edit.of(before, after), "")
  })

  expect is_saved == not levels.has(2)
  if not is_saved { return }
  @number += 1
  for setting, level in levels {
    if level != @outcome(buoy, setting).wanted { @note(buoy, setting, :want(level)) }
  }
}

fn Story.record(edit self, buoy: Which, values: Values, ago: Ago, is_send: Bool = false) {
  buoy_id = copy @buoy_ids[buoy]
  rows =
    [0, 1].map(it => TypedValue { setting_id: @setting_ids[it], value: @typed(it, values.get(it)) })
  recording = Recording { rows, when: @when(ago) }
  is_saved = change(edit @db, @second, :operator, (edit db, edit tx) => if is_send {
    records.send(ann(), edit db, edit tx, buoy_id, meanings(db), recording)
  } else {
    records.report(ann(), edit db, edit tx, buoy_id, meanings(db), recording)
  })

  expect is_saved == not @is_ahead(buoy)
  if not is_saved { return }
  @number += 1
  for setting in 0..2 {
    level = values.get(setting) else continue
    @note(buoy, setting, if is_send { :send(level) } else { :report(level) }, ago)
  }
}

fn Story.strike(edit self, buoy: Which, setting: Which, pick: u8) {
  size = @logs[buoy][setting].size
  if size == 0 { return }
  at = size - 1 - Int(pick) % size
  (buoy_id, ids, target) =
    (copy @buoy_ids[buoy], Set.of([@setting_ids[setting]]), copy @logs[buoy][setting][at])
  is_saved = change(edit @db, @second, :operator, (edit db, edit tx) => {
    records.strike(ann(), edit db, edit tx, buoy_id, target.number, ids, "A slip")
  })

  expect is_saved == (target.deed is not :want(_) and not target.is_struck)
  if not is_saved { return }
  @number += 1
  @logs[buoy][setting][at].is_struck = true
  @list_numbers[buoy] = @number
}

fn Story.restart(edit self, buoy: Which, ago: Ago) {
  (buoy_id, when) = (copy @buoy_ids[buoy], @when(ago))
  is_saved = change(edit @db, @second, :operator, (edit db, edit tx) => {
    records.restart(ann(), edit db, edit tx, buoy_id, when, "")
  })

  expect is_saved == not @is_ahead(buoy)
  if not is_saved { return }
  @number += 1
  restart = Restart { number: @number, second: @second_of(ago) }
  @restarts[buoy].push(restart)
  @list_numbers[buoy] = @number
}

fn Story.strike_restart(edit self, buoy: Which, pick: u8) {
  if @restarts[buoy].is_empty() { return }
  at = Int(pick) % @restarts[buoy].size
  (buoy_id, target) = (copy @buoy_ids[buoy], @restarts[buoy][at])
  is_saved = change(edit @db, @second, :operator, (edit db, edit tx) => {
    records.strike_restart(ann(), edit db, edit tx, buoy_id, target.number, "A slip")
  })

  expect is_saved == not target.is_struck
  if not is_saved { return }
  @number += 1
  @restarts[buoy][at].is_struck = true
  @list_numbers[buoy] = @number
}

fn Story.mark(edit self, buoy: Which) {
  buoy_id = copy @buoy_ids[buoy]
  seen = Seen.of(alerts.of_buoy(ann(), @db, buoy_id))
  is_saved = change(edit @db, @second, :operator, (edit db, edit tx) => {
    alerts.review(ann(), edit db, edit tx, buoy_id, seen, "")
  })

  unmarked = [0, 1].map(it => @outcome(buoy, it).unmarked_returns)
  expect is_saved == unmarked.any(it => not it.is_empty())
  @number += max(unmarked[0].size, unmarked[1].size)
  if is_saved { @list_numbers[buoy] = @number }
  for setting in 0..2 {
    for edit it in @logs[buoy][setting] {
      if unmarked[setting].has(it.number) { it.is_marked = true }
    }
  }
}

// The engineer's screen is up to date for Rockall, but may not be for Faroe.
fn Story.want_on_both(edit self, setting: Which, level: Level, seen_on_faroe: Level?) {
  (on_faroe, on_rockall) = (@outcome(0, setting).wanted, @outcome(1, setting).wanted)
  targets = [(1, on_rockall), (0, seen_on_faroe)].map(((buoy, seen)) => Target {
    buoy_id: @buoy_ids[buoy],
    was: seen.map(it => Text(spellings[setting][it])),
  })

  (setting_id, value) = (copy @setting_ids[setting], @typed(setting, level))
  is_saved = change(edit @db, @second, :engineer, (edit db, edit tx) => {
    rollout.want_on_each(ann(), edit db, edit tx, setting_id, targets, meanings(db), value, "")
  })

  expect is_saved == (level != 2 and (on_faroe == seen_on_faroe or on_faroe == level))
  if not is_saved { return }
  @number += 1
  for buoy in 0..2 {
    if @outcome(buoy, setting).wanted != level { @note(buoy, setting, :want(level)) }
  }
}

fn Story.set_default(edit self, setting: Which, level: Level?) {
  if level == @defaults[setting] { return }
  was = copy catalog.list(ann(), @db)[setting].details
  edited = Edit.of(was, SettingDetails { ..was, factory_default: @typed(setting, level) })
  (setting_id, signs) = (copy @setting_ids[setting], @signs_of_returns())
  is_saved = change(edit @db, @second, :engineer, (edit db, edit tx) => {
    _ = catalog.change(ann(), edit db, edit tx, setting_id, edited)
  })

  // Whatever the model says, a change of default takes nothing away.
  signs_now = @signs_of_returns()
  expect is_saved and signs.filter(it => not signs_now.has(it)) == []
  @number += 1
  @list_numbers = [@number, @number]
  @defaults[setting] = level
  entered = level else return
  for buoy in 0..2 {
    for edit it in @logs[buoy][setting] { it.defaults.push(entered) }
  }
}

// Returns a line for each return that a warning counts, and for each that a log shows.
fn Story.signs_of_returns(self) -> List<Text> {
  var signs = List<Text>()
  for buoy_id in @buoy_ids {
    for shown in alerts.of_buoy(ann(), @db, buoy_id) {
      for number in shown.warning.numbers { signs.push("{shown.setting} warns of {number}") }
    }

    for event in history.of_buoy(ann(), @db, buoy_id, none, 1000).events {
      for item in event.items {
        if item.remark == :gone_back { signs.push("{item.setting} went back in {event.number}") }
      }
    }
  }

  signs
}

fn Story.open_list(edit self, buoy: Which) {
  number = contact.latest(ann(), @db, @buoy_ids[buoy])
  @lists.push(OpenList { buoy, number, outcomes: [0, 1].map(it => @outcome(buoy, it)) })
}

fn Story.ticks_on(self, open: OpenList) -> List<Tick> {
  contact.list(ann(), @db, @buoy_ids[open.buoy], open.number).lines.map(line => Tick {
    setting_id: line.listed.setting.id,
    value: line.listed.wanted?.value else panic("each line has a value"),
    unit: line.listed.setting.unit,
  })
}

// Ticks every line of a list, which may have been opened long ago.
fn Story.tick(edit self, pick: u8, ago: Ago) {
  if @lists.is_empty() { return }
  open = copy @lists[Int(pick) % @lists.size]
  (buoy_id, when) = (copy @buoy_ids[open.buoy], @when(ago))
  ticks = @ticks_on(open)
  is_saved = change(edit @db, @second, :operator, (edit db, edit tx) => {
    contact.record_sent(ann(), edit db, edit tx, buoy_id, open.number, ticks, when, "")
  })

  expect is_saved == (open.outcomes.any(it => it.todo() is not :done) and not @is_ahead(open.buoy))
  if not is_saved { return }
  @number += 1
  for setting, then in open.outcomes {
    if then.todo() is not :done and then.wanted is some(level) {
      @note(open.buoy, setting, :send(level), ago)
    }
  }
}

fn Story.retire_or_restore_faroe(edit self) {
  was = BuoyDetails { name: "Faroe", location: "", is_retired: @is_faroe_retired }
  (buoy_id, edited) =
    (copy @buoy_ids[0], Edit.of(was, BuoyDetails { ..was, is_retired: not was.is_retired }))
  is_saved = change(edit @db, @second, :engineer, (edit db, edit tx) => {
    _ = buoys.change(ann(), edit db, edit tx, buoy_id, edited)
  })

  expect is_saved
  @is_faroe_retired = not @is_faroe_retired
}

// ## What the screens have to say

fn Story.check_table(self, buoy: Which) {
  standings = standing.of_buoy(ann(), @db, @buoy_ids[buoy])
  warned = alerts.of_buoy(ann(), @db, @buoy_ids[buoy])
  expect standings.map(it => it.setting.id) == @setting_ids
  expect contact.latest(ann(), @db, @buoy_ids[buoy]) == @list_numbers[buoy]
  for setting, shown in standings {
    outcome = @outcome(buoy, setting)
    expect shown.status == outcome.status()
    expect shown.newest_restart?.at == outcome.restart.map(it => start + 1s * it.0)
    expect shown.newest_restart?.gone_back
      == (outcome.restart?.1).map(it => Text(settings[it].name))
    expect level_of(setting, shown.setting.factory_default.map(it => Text(it)))
      == @defaults[setting]
    expect level_of(setting, shown.wanted?.value) == outcome.wanted
    expect level_of(setting, shown.sent?.value) == outcome.sent
    expect level_of(setting, shown.reported?.value) == outcome.reported
    expect shown.current_return?.report.number == outcome.current_return
    warning = warned.first_where(it => it.setting_id == shown.setting.id)?.warning
    expect warning?.report.number == outcome.unmarked_returns.last()
    expect (warning?.numbers else []) == outcome.unmarked_returns.reversed()
  }
}

fn Story.check_fleet(self) {
  shown = fleet.overview(ann(), @db)
  active: List<Which> = if @is_faroe_retired { [1] } else { [0, 1] }
  expect shown.active.map(it => it.id) == active.map(it => @buoy_ids[it])
  expect shown.retired.size == 2 - active.size
  for row, buoy in active {
    (summary, outcomes) = (shown.active[row], [0, 1].map(it => @outcome(buoy, it)))
    expect summary.marks.map(it => it.status) == outcomes.map(it => it.status())
    expect summary.to_send == outcomes.count(it => it.todo() is :send)
    expect summary.to_ask_about == outcomes.count(it => it.todo() is :ask_for_report)
    expect summary.warnings.size == outcomes.count(it => it.has_warning())
    expect summary.condition == condition_of(outcomes)
    expect summary.last_report
      == outcomes.filter_map(it => it.reported_at).max().map(it => start + 1s * it)
    expect summary.list_number == @list_numbers[buoy]
  }

  for setting in 0..2 {
    rows = rollout.of_setting(ann(), @db, @setting_ids[setting]).rows
    expect rows.map(it => it.standing.status) == active.map(it => @outcome(it, setting).status())
  }
}

fn condition_of(outcomes: [Outcome]) -> Condition {
  if outcomes.any(it => it.has_warning()) { return :gone_back }
  if outcomes.any(it => it.todo() is :send) { return :needs_sending }
  if outcomes.any(it => it.todo() is :ask_for_report) { return :awaiting_report }
  if outcomes.any(it => it.wanted is not none) { :confirmed } else { :nothing_wanted }
}

fn Story.check_list(self, open: OpenList) {
  shown = contact.list(ann(), @db, @buoy_ids[open.buoy], open.number)
  listed = [Todo.send, :ask_for_report].flat_map(
    todo => [0, 1].filter(it => open.outcomes[it].todo() == todo)
  )
  expect shown.lines.map(it => it.listed.setting.id) == listed.map(it => @setting_ids[it])
  for row, setting in listed {
    (line, then, now) = (shown.lines[row], open.outcomes[setting], @outcome(open.buoy, setting))
    expect level_of(setting, line.listed.wanted?.value) == then.wanted
    expect line.todo == if now.wanted == then.wanted { now.todo() } else { :out_of_date }
    expect line.current.status == now.status()
  }

  expect shown.is_outdated == [0, 1].any(setting => {
    now = @outcome(open.buoy, setting)
    if listed.has(setting) {
      now.wanted != open.outcomes[setting].wanted
    } else {
      now.todo() is not :done
    }
  })
}

fn Story.check_log(self, buoy: Which, setting: Which) {
  events = history.of_buoy(ann(), @db, @buoy_ids[buoy], @setting_ids[setting], 1000).events
  (log, outcome) = (@logs[buoy][setting], @outcome(buoy, setting))
  expect events.count(it => it.kind is :strike)
    == log.count(it => it.is_struck) + @restarts[buoy].count(it => it.is_struck)
  expect events
      .filter(it => it.kind is :restart)
      .map(it => (it.number, it.restart?.is_struck == true))
      .sorted()
    == @restarts[buoy].map(it => (it.number, it.is_struck))
  expect events.count(it => it.kind is :mark) == log.count(it => it.is_marked)
  expect events.count(it => it.kind is :want | :send | :report) == log.size
  for it in log {
    item = events.first_where(event => event.number == it.number)?.items[0]
      else panic("nothing leaves the log")
    wanted_then = replay(log.filter(other => other.second <= it.second)).wanted
    expected: (Level?, Remark?) = match it.deed {
      :want(level) => (level, none)
      :send(level) | :report(level) if it.is_struck => (level, :struck_out)
      :send(level) if wanted_then is not none and wanted_then != level => (level, :not_wanted)
      :report(level) if outcome.returns.has(it.number) => (level, :gone_back)
      :send(level) | :report(level) => (level, none)
    }

    expect level_of(setting, item.value) == expected.0 and item.remark == expected.1
  }
}

fn play_story(moves: [Move]) {
  var story = Story()
  for move in moves {
    story.make(move)
    for buoy in 0..2 { story.check_table(buoy) }
    for open in story.lists { story.check_list(open) }
    story.check_fleet()
  }

  for buoy in 0..2 {
    for setting in 0..2 { story.check_log(buoy, setting) }
  }
}

test "every screen agrees with the model after every move" (moves: [Move; 40]) {
  set_time_limit(3m)
  play_story(moves)
}

// A return takes several records of one setting, which the stories above seldom have.
type Record =
  | send(Level, Ago)
  | report(Level, Ago)
  | report_now(Level)
  | want(Level)
  | strike(u8)
  | mark
  | wait

table on_one_setting(record: Record, setting: Which) -> Move {
  :send(level, ago)   | _ => :send(1, only(setting, level), ago)
  :report(level, ago) | _ => :report(1, only(setting, level), ago)
  :report_now(level)  | _ => :report_now(1, only(setting, level))
  :want(level)        | _ => :want(1, only(setting, level))
  :strike(pick)       | _ => :strike(1, setting, pick)
  :mark               | _ => :mark(1)
  :wait               | _ => :wait_ten_minutes
}

fn only(setting: Which, level: Level) -> Values {
  if setting == 0 { :first(level) } else { :second(level) }
}

test "every screen agrees with the model when one setting is busy" (
  setting: Which,
  busy: [Record; 16],
) {
  set_time_limit(3m)
  play_story(busy.map(record => on_one_setting(record, setting)))
}

// Nor do they often leave a send unanswered for a day. Here, contacts may be a day apart, and a
// typed time makes that a few minutes more or less.
data Contact { is_next_day: Bool, is_sent_again: Bool, reported: Level, ago: Ago }

test "every screen agrees with the model when a buoy ignores its sends for days" (
  first: Level,
  contacts: [Contact; 6],
) {
  set_time_limit(3m)
  var moves: List<Move> = [:send(1, :first(first), :just_now), :wait_ten_minutes]
  for it in contacts {
    moves.push(if it.is_next_day { :wait_a_day } else { :wait_a_second })
    if it.is_sent_again { moves.push(:send(1, :first(first), it.ago)) }
    moves.push(:report(1, :first(it.reported), it.ago))
  }

  play_story(moves)
}

// Nor do they often have returns in both of a buoy's settings, with restarts among them.
type Incident =
  | report(Values, Ago)
  | report_now(Values)
  | send(Values, Ago)
  | restart(Ago)
  | strike(Which, u8)
  | strike_restart(u8)

table on_one_buoy(incident: Incident) -> Move {
  :report(values, ago)   => :report(1, values, ago)
  :report_now(values)    => :report_now(1, values)
  :send(values, ago)     => :send(1, values, ago)
  :restart(ago)          => :restart(1, ago)
  :strike(setting, pick) => :strike(1, setting, pick)
  :strike_restart(pick)  => :strike_restart(1, pick)
}

test "every screen and old list agrees with the model when a buoy keeps restarting" (
  incidents: [(Incident, Bool); 12],
) {
  set_time_limit(3m)
  var moves: List<Move> = [:want(1, :both(0, 0))]
  for level in [2, 1, 0] { moves.push(:report_now(1, :both(level, level))) }
  for (incident, is_later) in incidents {
    if is_later { moves.push(:wait_ten_minutes) }
    moves.extend([on_one_buoy(incident), :open_list(1)])
  }

  play_story(moves)
}

// That buoy has had every value before, so a default makes no difference to it. This one hasn't.
test "every screen and old list agrees with the model when the factory defaults keep changing" (
  steps: [(Incident, Which, Level?); 8],
) {
  set_time_limit(3m)
  var moves: List<Move> = [:want(1, :both(0, 0)), :report_now(1, :both(0, 0))]
  for (incident, setting, level) in steps {
    moves.extend([:wait_ten_minutes, on_one_buoy(incident), :open_list(1)])
    moves.extend([:set_default(setting, level), :open_list(1)])
  }

  play_story(moves)
}

// Nor is the clock often put back among one buoy's records and strikes.
test "every screen agrees with the model when the clock keeps being put back" (
  steps: [(Incident, Bool, Bool); 12],
) {
  set_time_limit(3m)
  var moves: List<Move> = [:want(1, :both(0, 0)), :open_list(1)]
  for (incident, is_put_back, is_ticked) in steps {
    moves.extend([
      if is_put_back { Move.put_the_clock_back } else { :wait_ten_minutes },
      on_one_buoy(incident),
    ])
    if is_ticked { moves.push(:tick(0, :just_now)) }
  }

  play_story(moves)
}

// ## Restoring a backup

// Goes on from a backup in one of two ways. The interval's unit is set before anything is logged.
fn go_on(take story: Story, is_in_seconds: Bool, wish: Values, steps: [(Which, Record)]) -> Story {
  was = copy catalog.list(ann(), story.db)[0].details
  edited = Edit.of(was, SettingDetails { ..was, unit: if is_in_seconds { "s" } else { "min" } })
  id = copy story.setting_ids[0]
  _ = change(edit story.db, 0, :engineer, (edit db, edit tx) => {
    _ = catalog.change(ann(), edit db, edit tx, id, edited)
  })

  story.make(:want(1, wish))
  for (setting, record) in steps { story.make(on_one_setting(record, setting)) }
  story
}

test "whatever follows a restore, a tick is logged as it was seen, just if its line is still there" (
  wishes: (Values, Values),
  units: (Bool, Bool),
  lost: [(Which, Record); 2],
  since: [(Which, Record); 3],
  line: Which,
) {
  set_time_limit(2m)
  backup = Story()
  var before = go_on(copy backup, units.0, wishes.0, lost)
  var restored = go_on(backup, units.1, wishes.1, since)
  before.open_list(1)
  (open, buoy_id) = (copy before.lists[0], copy before.buoy_ids[1])
  ticks = before.ticks_on(open)
  tick = ticks.get(line) else return
  is_there = restored.db.has_reached(open.number) and restored.ticks_on(open).has(tick)
  is_saved = change(edit restored.db, restored.second, :operator, (edit db, edit tx) => {
    contact.record_sent(ann(), edit db, edit tx, buoy_id, open.number, [tick], :now, "")
  })

  expect is_saved == is_there
  if not is_saved { return }
  newest = copy history.of_buoy(ann(), restored.db, buoy_id, none, 1).events[0]
  expect newest.kind is :send
  expect newest.items.map(it => Tick {
    setting_id: it.setting_id,
    value: it.value else "",
    unit: it.unit,
  }) == [tick]
}

// ## Typed and exact times in one minute
// The model can't put those in one order, so this compares two tellings of a story.

type Typed = send(Level) | report(Level) | tick

// Types in a record of Rockall's interval, for the minute in which the story began.
fn Story.type_in(edit self, record: Typed) {
  (buoy_id, setting_id) = (copy @buoy_ids[1], copy @setting_ids[0])
  when = When.earlier(minute_at(start))
  is_saved = change(edit @db, @second, :operator, (edit db, edit tx) => match record {
    :send(level) | :report(level) => {
      recording = Recording { rows: [TypedValue { setting_id, value: spellings[0][level] }], when }
      if record is :send(_) {
        records.send(ann(), edit db, edit tx, buoy_id, meanings(db), recording)
      } else {
        records.report(ann(), edit db, edit tx, buoy_id, meanings(db), recording)
      }
    }
    :tick => contact.record_sent(
      ann(),
      edit db,
      edit tx,
      buoy_id,
      1,
      [Tick { setting_id, value: spellings[0][0], unit: "" }],
      when,
      "",
    )
  })

  expect is_saved
}

// The buoy has had each value before. In one minute, `exact` is recorded as it happens, and `typed`
// is entered `delay` seconds after that. Returns the status, and the numbers of two reports: the
// one that counts, and the one that shows a return.
fn after_a_mixed_minute(
  exact: [(Bool, Level)],
  typed: [Typed],
  delay: Int,
) -> (Status, Int?, Int?) {
  var story = Story()
  story.make(:want(1, :first(0)))
  for level in [0, 1, 2] { story.make(:report(1, :first(level), :eleven_minutes)) }
  for (is_send, level) in exact {
    story.make(:wait_a_second)
    story.record(1, :first(level), :just_now, is_send: is_send)
  }

  story.second += delay
  for record in typed { story.type_in(record) }
  shown = copy standing.of_buoy(ann(), story.db, story.buoy_ids[1])[0]
  (shown.status, shown.reported?.number, shown.current_return?.report.number)
}

test "a typed time means the same, however soon it's entered" (
  exact: [(Bool, Level); 3],
  typed: [Typed; 2],
) {
  set_time_limit(2m)
  expect after_a_mixed_minute(exact, typed, each(0, 5)) == after_a_mixed_minute(exact, typed, 600)
}
