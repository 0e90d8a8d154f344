// A plain model of one buoy's settings, which shares no code with the server. It puts what
// happened in order, and plays it through from the start as a person would read a logbook.
import ./contact { Todo }
import ./status { Status }

// A value, apart from how it's spelled.
pub type Level = Int where 0 <= it <= 2

pub type Deed = want(Level?) | send(Level) | report(Level)

// A typed `second` is the start of its minute. No minute has both typed and exact times.
pub data Happening {
  number: Int,
  deed: Deed,
  second: Int,
  is_typed: Bool = false,
  is_struck: Bool = false,
  is_marked: Bool = false,
  // For a report, the factory default when it was recorded, and each that has been entered since.
  defaults: List<Level> = [],
}

pub data Restart { number: Int, second: Int, is_struck: Bool = false }

pub data Outcome {
  wanted: Level? = none,
  sent: Level? = none,
  reported: Level? = none,
  reported_at: Int? = none,
  sent_since: List<Level> = [],
  // The numbers of all the reports that showed a return, and of the one that still holds.
  returns: List<Int> = [],
  current_return: Int? = none,
  unmarked_returns: List<Int> = [],
  // The newest restart's second, and if it's only suspected, the setting that went back.
  restart: (Int, Int?)? = none,
  is_reported_since_restart: Bool = false,
  is_sent_since_restart: Bool = false,
}

pub fn Outcome.has_warning(self) -> Bool { not @unmarked_returns.is_empty() }

pub fn Outcome.status(self) -> Status {
  wanted = @wanted else return :nothing_wanted
  if @reported is none and @sent is none { return :never_reported }
  if @restart is not none and not @is_reported_since_restart {
    if not @is_sent_since_restart { return :unknown_since_restart }
    return if @sent == wanted { :awaiting_report } else { :other_sent }
  }

  if @reported == wanted and @sent_since.count(it => it != wanted) == 0 { return :confirmed }
  if @sent_since.last() == wanted { return :awaiting_report }
  if not @sent_since.is_empty() { return :other_sent }
  :differs
}

pub fn Outcome.todo(self) -> Todo {
  if @status() is :confirmed | :nothing_wanted { return :done }
  if @status() is :awaiting_report { :ask_for_report } else { :send }
}

// Of those that have the same time, a report counts as the first and a restart as the last.
type Turn = report | send | restart

// `logs` has one item for each setting.
pub fn replay_buoy(logs: [List<Happening>], restarts: [Restart]) -> List<Outcome> {
  var outcomes = logs.map(it => replay(it))

  // Each event has the settings that it covers.
  var events = Map<(Int, Turn, Int), List<Int>>()
  for it in restarts.filter(it => not it.is_struck) {
    events[(it.second, :restart, it.number)] = []
  }

  for setting, log in logs {
    for it in log.filter(it => not it.is_struck and it.deed is not :want(_)) {
      turn = if it.deed is :send(_) { Turn.send } else { Turn.report }
      events.get_or_insert((it.second, turn, it.number), []).push(setting)
    }
  }

  for (second, turn, number) in events.keys().sorted_by(it => (it.0, Int(it.1), it.2)) {
    covered = events[(second, turn, number)]

    // A setting that hasn't been reported since the last restart is only showing that one.
    gone_back = covered.first_where(
      it => outcomes[it].returns.has(number) and outcomes[it].is_reported_since_restart
    )
    for setting, edit it in outcomes {
      if turn is :restart or gone_back is not none {
        it.restart = (second, gone_back)
        it.is_reported_since_restart = false
        it.is_sent_since_restart = false
      }

      if covered.has(setting) and turn is :report { it.is_reported_since_restart = true }
      if covered.has(setting) and turn is :send { it.is_sent_since_restart = true }
    }
  }

  outcomes
}

pub fn replay(happenings: [Happening]) -> Outcome {
  standing = happenings.filter(it => not it.is_struck)
  var outcome = Outcome {}

  // Wanted values go by the order that they were entered in, whatever the clock said.
  for it in happenings {
    if it.deed is :want(level) { outcome.wanted = level }
  }

  // For a status, a send counts as later than a report with the same time.
  for it in standing.sorted_by(it => (it.second, it.deed is :send(_), it.number)) {
    match it.deed {
      :want(_) => {}
      :send(level) => {
        outcome.sent = level
        outcome.sent_since.push(level)
      }
      :report(level) => {
        outcome.reported = level
        outcome.reported_at = it.second
        outcome.sent_since.clear()
      }
    }
  }

  find_returns(standing, edit outcome)
  outcome
}

// For a return, a send counts as earlier than a report that's typed in for the same minute.
fn place_among_ties(it: Happening) -> Int {
  if it.deed is :want(_) or (it.deed is :send(_) and it.is_typed) { 0 } else { 1 }
}

// A send that may still take effect, and the minutes of the reports that have come since.
data Wait { level: Level, heard_at: List<Int> = [] }

fn Wait.has_run_out(self) -> Bool {
  @heard_at.any(one => @heard_at.any(another => another - one >= 24 * 60))
}

fn find_returns(happenings: [Happening], edit outcome: Outcome) {
  var wishes = List<(Int, Level?)>(), reported: Level? = none, waiting = List<Wait>()
  var known = List<Level>(), older = List<Level>(), expected = List<Level>()
  for it in happenings.sorted_by(it => (it.second, place_among_ties(it), it.number)) {
    match it.deed {
      :want(level) => {
        wishes.push((it.number, level))
        for (number, wish) in wishes {
          if wish is some(replaced) and wishes.any(next => next.0 > number and next.1 != wish) {
            known.push(replaced)
          }
        }
      }
      :send(level) => {
        known.push(level)
        expected.push(level)
        waiting.retain(wait => wait.level == level)
        waiting.push(Wait { level })
      }
      :report(level) => {
        if reported != level {
          is_default = reported is not none and it.defaults.has(level)
          is_return = (is_default or older.has(level)) and not expected.has(level)
          if is_return { outcome.returns.push(it.number) }
          outcome.current_return = if is_return { it.number } else { none }
          if is_return and not it.is_marked { outcome.unmarked_returns.push(it.number) }
        }

        for edit wait in waiting { wait.heard_at.push(it.second.floor_div(60)) }
        waiting.retain(wait => wait.level != level and not wait.has_run_out())
        reported = level
        known.push(level)
        older = known
        expected = waiting.map(wait => wait.level)
      }
    }
  }
}
