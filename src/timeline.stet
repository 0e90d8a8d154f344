// A trail's reports and sends in order. Each screen asks about every report, and a buoy may change
// at every contact, so this answers for one report without searching the whole trail.
import ./trail
import ./trail { Entry, EntryNumber, Fact }
import ./values { Value }

pub type Timeline {
  pub readonly reports: List<Fact>,
  pub readonly sends: List<Fact>,
  // For each report, the last turn of the earlier ones that had its value.
  shown: List<Turn?>,
  // For each send, the first turn from there on. A typed time can put a send's turn ahead of
  // earlier ones, but these are in order.
  soonest: List<Turn>,
  sent_values: Set<Value>,
}
  claim is_in_order(@reports) and every it in @reports { it.place == it.at.round_down(1m) }
  claim is_in_order(@sends) and every it in @sends { it.place == it.at }
  claim are_last_showings(@shown, @reports) and are_soonest(@soonest, @sends)
  claim every it in @sends { @sent_values.has(it.value) }

pub fn Timeline.of(entries: [Entry]) -> Timeline {
  claim every it: Fact { result.reports.has(it) == trail.reports(entries).has(it) }
  claim every it: Fact { result.sends.has(it) == trail.sends(entries).has(it) }

  reports = in_order(trail.reports(entries))
  sends = in_order(trail.sends(entries))
  sent_values = Set.of(sends.map(it => it.value))
  Timeline {
    shown: last_showings(reports),
    soonest: soonest_turns(sends),
    sent_values,
    reports,
    sends,
  }
}

fn in_order(take facts: List<Fact>) -> List<Fact> {
  claim is_in_order(result) and every it: Fact { result.has(it) == (old facts).has(it) }

  facts.sort_by(it => (it.place, it.number))
  facts
}

fn last_showings(reports: [Fact]) -> List<Turn?> {
  claim are_last_showings(result, reports)

  var shown = List<Turn?>(), by_value = Map<Value, Turn>()
  for i, report in reports {
    invariant shown.size == i
    invariant every k in 0..i { is_last_showing(shown[k], reports[k].value, reports, k) }
    invariant every value: Value { is_last_showing(by_value.get(value), value, reports, i) }

    shown.push(by_value.get(report.value))
    edit last = by_value.get_or_insert(report.value, turn_of(report, :last))
    last = max(last, turn_of(report, :last))
  }

  shown
}

fn soonest_turns(sends: [Fact]) -> List<Turn> {
  claim are_soonest(result, sends)

  var soonest = sends.map(it => turn_of(it, :first))
  for i in reverse 1..soonest.size {
    invariant every k in 0..sends.size { soonest[k] <= turn_of(sends[k], :first) }
    invariant every j in max(i - 1, 0)..sends.size {
      every k in j..sends.size { soonest[j] <= turn_of(sends[k], :first) }
    }

    soonest[i - 1] = min(soonest[i - 1], soonest[i])
  }

  soonest
}

// Returns whether an earlier report had the value of the one at this position.
pub fn Timeline.was_shown_before(self, at: Int) -> Bool {
  require 0 <= at < @reports.size
  claim result == any k in 0..at { @reports[k].value == @reports[at].value }

  @shown[at] is not none
}

// Returns whether the value of the report at this position had been sent by the one before it.
pub fn Timeline.was_sent_before(self, at: Int) -> Bool {
  require 1 <= at < @reports.size
  claim result == any it in @sends {
    it.value == @reports[at].value and came_first(it, @reports[at - 1])
  }

  (previous, value) = (@reports[at - 1], @reports[at].value)
  @sent_values.has(value) and @sends.any(it => it.value == value and came_first(it, previous))
}

// Returns whether a send explains the report at this position. A command can take effect late. But
// not once the buoy has been sent another, or has shown its value, or has ignored it for a day.
pub fn Timeline.was_asked_for(self, at: Int) -> Bool {
  require 1 <= at < @reports.size
  claim if has_no_ties(@sends) {
    result == any send in @sends { @explains(send, at) }
  }

  (previous, report) = (@reports[at - 1], @reports[at])
  ended = later_of(@shown[at], @day_before(at - 1))
  prove every send in @sends {
    is_before(turn_of(send, :first), ended) == @has_ended(send, at)
  }

  // Reports have ended the waits of the sends before `start`, and those from `end` came too late.
  last_turn = max(turn_of(report, :last), turn_of(previous, :last))
  end = @soonest.partition_point(it => it < last_turn)
  start = @sends[..end].partition_point(it => is_before(turn_of(it, :by_the_clock), ended))
  prove every k in end..@sends.size {
    not came_first(@sends[k], report) and not came_first(@sends[k], previous)
  }

  prove every k in 0..start { is_before(turn_of(@sends[k], :first), ended) }

  for i in reverse start..end {
    invariant every k in i..@sends.size {
      not @explains(@sends[k], at) and not replaces(@sends[k], report.value, previous)
    }

    send = @sends[i]
    if send.value != report.value {
      if came_first(send, previous) { return false }
    } else if came_first(send, report) and not is_before(turn_of(send, :first), ended) {
      return true
    }
  }

  false
}

// Returns the last turn of the reports that came 24 hours or more before the one at this position.
fn Timeline.day_before(self, at: Int) -> Turn? {
  require 0 <= at < @reports.size
  claim every k in 0..at {
    if is_a_day_before(@reports[k], @reports[at]) {
      result is some(last) and turn_of(@reports[k], :last) <= last
    }
  }

  claim if result is some(last) {
    any k in 0..at {
      is_a_day_before(@reports[k], @reports[at]) and turn_of(@reports[k], :last) == last
    }
  }

  end = @reports[..at].partition_point(it => @reports[at].place - it.place >= 24h)
  if end == 0 { return none }
  start = @reports[..end].partition_point(it => it.place < @reports[end - 1].place)
  @reports[start..end].map(it => turn_of(it, :last)).max()
}

// A send and the buoy's answer are often typed in for one minute, so here such a send counts as the
// earlier. Otherwise it would seem to be waiting still, and would explain a return long afterwards.
pub fn came_first(send: Fact, report: Fact) -> Bool {
  turn_of(send, :first) < turn_of(report, :last)
}

// Puts a send in order with a report.
type Turn = (Moment, Int, Moment, EntryNumber)

// Where a typed time goes within its minute.
type Leaning = first | by_the_clock | last

fn turn_of(fact: Fact, if_typed: Leaning) -> Turn {
  leaning = if fact.is_time_typed { if_typed } else { Leaning.by_the_clock }
  (fact.at.round_down(1m), Int(leaning), fact.at, fact.number)
}

fn later_of(one: Turn?, another: Turn?) -> Turn? {
  if one is some(turn) and not is_before(turn, another) { one } else { another }
}

fn is_before(turn: Turn, other: Turn?) -> Bool { other is some(known) and turn < known }

// ## Words for claims

pub spec fn is_in_order(facts: [Fact]) -> Bool {
  every i in 0..facts.size {
    every k in 0..i { not facts[k].is_after(facts[i]) }
  }
}

pub spec fn has_no_ties(facts: [Fact]) -> Bool {
  every one in facts {
    every another in facts { one.number != another.number or one == another }
  }
}

pub spec fn Timeline.explains(self, send: Fact, at: Int) -> Bool {
  send.value == @reports[at].value
    and came_first(send, @reports[at])
    and not @has_ended(send, at)
    and every other in @sends {
      not (other.is_after(send) and replaces(other, send.value, @reports[at - 1]))
    }
}

pub spec fn Timeline.has_ended(self, send: Fact, at: Int) -> Bool {
  any k in 0..at {
    came_first(send, @reports[k])
      and (@reports[k].value == @reports[at].value
        or is_a_day_before(@reports[k], @reports[at - 1]))
  }
}

pub spec fn replaces(send: Fact, value: Value, previous: Fact) -> Bool {
  send.value != value and came_first(send, previous)
}

pub spec fn is_a_day_before(one: Fact, another: Fact) -> Bool { another.place - one.place >= 24h }

spec fn are_last_showings(shown: [Turn?], reports: [Fact]) -> Bool {
  shown.size == reports.size
    and every i in 0..reports.size { is_last_showing(shown[i], reports[i].value, reports, i) }
}

spec fn is_last_showing(turn: Turn?, value: Value, reports: [Fact], end: Int) -> Bool {
  (every k in 0..end {
    if reports[k].value == value { turn is some(last) and turn_of(reports[k], :last) <= last }
  })
    and if turn is some(last) {
      any k in 0..end {
        reports[k].value == value and turn_of(reports[k], :last) == last
      }
    }
}

spec fn are_soonest(soonest: [Turn], sends: [Fact]) -> Bool {
  soonest.size == sends.size and every i in 0..sends.size {
    every k in i..sends.size { soonest[i] <= turn_of(sends[k], :first) }
  }
}
