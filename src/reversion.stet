// Finds where a buoy has gone back to an older value without being told to, as after a restart.
import ./trail
import ./trail {
  Entry, EntryNumber, Fact, has_distinct_numbers, is_later, is_typed, minute_of, place_of, stands,
}
import ./values { Value }

// `report` is the first to show the older value again, and `previous` is the one before it. It
// still holds if the buoy has reported no other value since.
pub data Reversion { previous: Fact, report: Fact, still_holds: Bool, is_reviewed: Bool }

// Returns every reversion in a trail, oldest first. Each screen asks for these, and a buoy may go
// back at every contact, so this doesn't search the whole trail for each one.
pub fn all(entries: [Entry]) -> List<Reversion> {
  // Each is a return to an older value that no send explains.
  claim if has_distinct_numbers(entries) {
    every found in result {
      any previous in entries {
        any report in entries {
          found.is_from(previous, report, entries) and is_return(previous, report, entries)
        }
      }
    }
  }

  // None is left out, whatever the buoy has reported since.
  claim every previous in entries {
    every report in entries {
      if has_distinct_numbers(entries) and is_return(previous, report, entries) {
        any found in result { found.is_from(previous, report, entries) }
      }
    }
  }

  claim if has_distinct_numbers(entries) {
    every i in 0..result.size {
      every j in 0..i { result[i].report.is_after(result[j].report) }
    }
  }

  reports = trail.reports(entries).sorted_by(it => (it.place, it.number))
  sends = Sends.of(entries)
  wants = entries.filter(it => it.act is :want(_))
  reviewed = Set.of(entries.filter_map(it => if it.act is :review(number) { number } else { none }))
  last_change = reports.find_last_where(it => it.value != reports[reports.size - 1].value)

  var found = List<Reversion>(), last_shown = Map<Value, Turn>()
  for i in 1..reports.size {
    (previous, report) = (reports[i - 1], reports[i])
    edit turn = last_shown.get_or_insert(previous.value, turn_of(previous, :last))
    turn = max(turn, turn_of(previous, :last))
    if report.value == previous.value { continue }

    shown = last_shown.get(report.value)
    ended = later_of(shown, day_before(previous, reports))
    if sends.explain(report, previous, ended) { continue }
    if shown is not none or was_sent_or_wanted(report.value, previous, sends, wants) {
      found.push(Reversion {
        previous,
        report,
        still_holds: last_change == i - 1,
        is_reviewed: reviewed.has(report.number),
      })
    }
  }

  found
}

// One setting's returns that nobody has looked into. The two reports are those of the newest, and
// `numbers` has the report that showed each, newest first.
pub data Warning { previous: Fact, report: Fact, numbers: List<EntryNumber> }

pub fn warning_about(returns: [Reversion]) -> Warning? {
  unmarked = returns.filter(it => not it.is_reviewed).reversed()
  newest = try unmarked.first()
  numbers = unmarked.map(it => it.report.number)
  Warning { previous: newest.previous, report: newest.report, numbers }
}

// A value that used to be wanted counts too, since a buoy may have been launched with it.
fn was_sent_or_wanted(value: Value, previous: Fact, sends: Sends, wants: [Entry]) -> Bool {
  sends.in_order.any(it => it.value == value and came_first(it, previous))
    or was_replaced(value, wants.filter(it => it.happened_at <= previous.at))
}

fn was_replaced(value: Value, earlier: [Entry]) -> Bool {
  first = earlier.filter(it => it.act == :want(value)).min_by(it => it.number) else return false
  earlier.any(it => it.act is :want(next) and next != value and it.number > first.number)
}

// A typed time can put a send's turn ahead of earlier ones, so `soonest` has the first turn that's
// left at each position. That can be searched by halves.
type Sends { in_order: List<Fact>, soonest: List<Turn> }

fn Sends.of(entries: [Entry]) -> Sends {
  in_order = trail.sends(entries).sorted_by(it => (it.place, it.number))
  var soonest = in_order.map(it => turn_of(it, :first))
  for i in reverse 1..soonest.size { soonest[i - 1] = min(soonest[i - 1], soonest[i]) }
  Sends { in_order, soonest }
}

// A command can take effect late. But not once the buoy has been sent another, or has shown its
// value, or has ignored it for a day. Reports have done one of those last two for every send
// before the turn `ended`.
fn Sends.explain(self, report: Fact, previous: Fact, ended: Turn?) -> Bool {
  last_turn = max(turn_of(report, :last), turn_of(previous, :last))
  end = @soonest.partition_point(it => it < last_turn)
  start = @in_order[..end].partition_point(it => is_before(turn_of(it, :by_the_clock), ended))
  for send in reverse @in_order[start..end] {
    if send.value != report.value {
      if came_first(send, previous) { return false }
    } else if came_first(send, report) and not is_before(turn_of(send, :first), ended) {
      return true
    }
  }

  false
}

// Returns the last turn of the reports that came 24 hours or more before this one.
fn day_before(report: Fact, reports: [Fact]) -> Turn? {
  old_enough = reports[..reports.partition_point(it => report.place - it.place >= 24h)]
  minute = try old_enough.last()?.place
  in_that_minute = old_enough[old_enough.partition_point(it => it.place < minute)..]
  in_that_minute.map(it => turn_of(it, :last)).max()
}

// Puts a send in order with a report.
type Turn = (Moment, Int, Moment, EntryNumber)

// Where a typed time goes within its minute.
type Leaning = first | by_the_clock | last

fn turn_of(fact: Fact, if_typed: Leaning) -> Turn {
  leaning = if fact.is_time_typed { if_typed } else { Leaning.by_the_clock }
  (fact.at.round_down(1m), Int(leaning), fact.at, fact.number)
}

fn later_of(one: Turn?, another: Turn?) -> Turn? {
  if one is some(turn) and not is_before(turn, another) { one } else { another }
}

fn is_before(turn: Turn, other: Turn?) -> Bool { other is some(known) and turn < known }

// A send and the buoy's answer are often typed in for one minute, so here such a send counts as the
// earlier. Otherwise it would seem to be waiting still, and would explain a return long afterwards.
fn came_first(send: Fact, report: Fact) -> Bool { turn_of(send, :first) < turn_of(report, :last) }

// ## The rule, in terms of the log itself
// These share nothing with the code above, so that a slip there can't change both.

// `report` is the next after `previous`, and has an older value that no send explains.
pub spec fn is_return(previous: Entry, report: Entry, entries: [Entry]) -> Bool {
  report.act is :report(value)
    and report.act != previous.act
    and is_next_report(previous, report, entries)
    and is_older(value, previous, entries)
    and not is_explained(value, previous, report, entries)
}

pub spec fn Reversion.is_from(self, previous: Entry, report: Entry, entries: [Entry]) -> Bool {
  @previous.is_from(previous)
    and @report.is_from(report)
    and @still_holds == still_holds(report, entries)
    and @is_reviewed == any entry in entries { entry.act == :review(report.number) }
}

pub spec fn is_unmarked_return(report: Entry, entries: [Entry]) -> Bool {
  (any previous in entries { is_return(previous, report, entries) })
    and every entry in entries { entry.act != :review(report.number) }
}

pub spec fn needs_looking_into(entries: [Entry]) -> Bool {
  any report in entries { is_unmarked_return(report, entries) }
}

spec fn is_report(entry: Entry, entries: [Entry]) -> Bool {
  entry.act is :report(_) and stands(entry, entries)
}

spec fn is_next_report(previous: Entry, report: Entry, entries: [Entry]) -> Bool {
  is_report(previous, entries)
    and is_report(report, entries)
    and is_later(report, previous)
    and every other in entries {
      not (is_report(other, entries) and is_later(other, previous) and is_later(report, other))
    }
}

// The buoy has reported no other value since.
pub spec fn still_holds(report: Entry, entries: [Entry]) -> Bool {
  every other in entries {
    if is_report(other, entries) and is_later(other, report) { other.act == report.act }
  }
}

// Before `previous`, the value was reported, or sent, or wanted and then replaced.
spec fn is_older(value: Value, previous: Entry, entries: [Entry]) -> Bool {
  opaque
  any entry in entries {
    (entry.act == :report(value) and stands(entry, entries) and is_later(previous, entry))
      or (entry.act == :send(value) and stands(entry, entries) and is_sent_by(entry, previous))
      or (entry.act == :want(value) and is_replaced_by(previous.happened_at, entry, entries))
  }
}

spec fn is_replaced_by(time: Moment, want: Entry, entries: [Entry]) -> Bool {
  want.happened_at <= time and any next in entries {
    next.act is :want(_)
      and next.act != want.act
      and next.number > want.number
      and next.happened_at <= time
  }
}

spec fn is_explained(value: Value, previous: Entry, report: Entry, entries: [Entry]) -> Bool {
  opaque
  any send in entries {
    send.act == :send(value)
      and stands(send, entries)
      and is_sent_by(send, report)
      and is_waiting(send, value, previous, entries)
      and not has_lapsed(send, previous, entries)
  }
}

// Between the send and `previous`, the buoy neither showed its value nor was sent another. That's
// also true of any send that came after `previous`.
spec fn is_waiting(send: Entry, value: Value, previous: Entry, entries: [Entry]) -> Bool {
  every other in entries {
    if stands(other, entries) {
      match other.act {
        :report(shown) =>
          not (shown == value and is_sent_by(send, other) and is_later(previous, other))
        :send(sent) => not (sent != value and is_later(other, send) and is_sent_by(other, previous))
        else => true
      }
    }
  }
}

// After the send, and no later than `previous`, the buoy made two reports 24 hours or more apart.
spec fn has_lapsed(send: Entry, previous: Entry, entries: [Entry]) -> Bool {
  any one in entries {
    any another in entries {
      is_report(one, entries)
        and is_report(another, entries)
        and is_sent_by(send, one)
        and not is_later(another, previous)
        and minute_of(another) - minute_of(one) >= 24 * 60
    }
  }
}

// The send came before the report, or a typed time leaves that in doubt.
spec fn is_sent_by(send: Entry, report: Entry) -> Bool {
  (send.happened_at, send.number) < (report.happened_at, report.number)
    or (minute_of(send) == minute_of(report) and (is_typed(send) or is_typed(report)))
}

// There's a warning just when a return hasn't been looked into. It counts each of those once, and
// shows the newest.
pub proof fn a_warning_has_every_unmarked_return(entries: [Entry]) {
  require has_distinct_numbers(entries)
  claim (warning_about(all(entries)) is not none) == needs_looking_into(entries)
  claim if warning_about(all(entries)) is some(warning) {
    warning.numbers.all_distinct(it => it) and every number: EntryNumber {
      warning.numbers.has(number) == any report in entries {
        report.number == number and is_unmarked_return(report, entries)
      }
    }
  }

  claim if warning_about(all(entries)) is some(warning) {
    any previous in entries {
      any report in entries {
        warning.previous.is_from(previous)
          and warning.report.is_from(report)
          and warning.numbers.has(report.number)
          and is_return(previous, report, entries)
          and every other in entries {
            not (is_unmarked_return(other, entries) and is_later(other, report))
          }
      }
    }
  }
}

// ## The harms to avoid

// A buoy that reported a value, then another, and now reports the first again, is always pointed
// out if that value was never sent to it.
pub proof fn an_unasked_return_is_found(entries: [Entry], first: Fact, other: Fact) {
  require trail.reports(entries).has(first) and trail.reports(entries).has(other)
  require other.is_after(first) and other.value != first.value
  require trail.latest(trail.reports(entries))?.value == first.value
  require every entry in entries { entry.act != :send(first.value) }
  claim all(entries).any(found => found.still_holds)
}

// The usual case: 30 was sent and reported, then 10 was, and the buoy is back at 30. Whatever else
// the log holds, a send that the buoy has already answered never hides that.
pub proof fn an_answered_send_hides_no_return(
  entries: [Entry],
  first: Entry,
  other: Entry,
  last: Entry,
  value: Value,
) {
  require has_distinct_numbers(entries)
  require entries.has(first) and first.act == :report(value) and stands(first, entries)
  require entries.has(other) and is_report(other, entries) and other.act != first.act
  require entries.has(last) and last.act == :report(value) and stands(last, entries)
  require is_later(other, first) and is_later(last, other) and still_holds(last, entries)
  require every send in entries {
    if send.act == :send(value) { is_sent_by(send, first) }
  }

  claim all(entries).any(found => found.still_holds and found.report.value == value)

  // The return is from the last report of another value, to the one that follows it.
  differing = entries.filter(it => is_report(it, entries) and it.act != first.act)
  prove differing.has(other)
  previous = differing.max_by(it => (place_of(it), it.number)) else return
  following = entries.filter(it => is_report(it, entries) and is_later(it, previous))
  report = following.min_by(it => (place_of(it), it.number)) else return
  prove report.act == first.act and is_next_report(previous, report, entries)
  prove is_return(previous, report, entries) and still_holds(report, entries)
}

// Nor does a send that the buoy has ignored in two reports that are a day apart, whatever else the
// log holds.
pub proof fn an_ignored_send_hides_no_return(
  entries: [Entry],
  send: Entry,
  first: Entry,
  second: Entry,
  last: Entry,
  value: Value,
) {
  require has_distinct_numbers(entries)
  require entries.has(send) and send.act == :send(value) and stands(send, entries)
  require entries.has(first) and is_report(first, entries)
  require entries.has(second) and entries.has(last) and is_next_report(second, last, entries)
  require last.act == :report(value) and second.act != last.act
  require minute_of(second) >= minute_of(first) + 24 * 60
  require every it in entries {
    if it.act == send.act { it.happened_at < first.happened_at }
  }

  claim all(entries).any(found => found.report.is_from(last))
}

// A buoy that reports what it has just been sent is never pointed out for it.
pub proof fn obeying_is_no_return(entries: [Entry], send: Entry) {
  require has_distinct_numbers(entries) and entries.has(send) and stands(send, entries)
  claim every found in all(entries) {
    if send.act == :send(found.report.value) {
      not (found.previous.at + 1m <= send.happened_at < found.report.at)
    }
  }
}

// If all that has been looked into came before the buoy reported `other`, a return from that value
// is a new one, and is pointed out again.
pub proof fn looking_into_one_return_hides_no_other(entries: [Entry], other: Entry) {
  require has_distinct_numbers(entries) and entries.has(other) and is_report(other, entries)
  require every review in entries {
    every report in entries {
      if review.act == :review(report.number) { is_later(other, report) }
    }
  }

  claim every found in all(entries) {
    if found.still_holds and other.act != :report(found.report.value) { not found.is_reviewed }
  }
}
