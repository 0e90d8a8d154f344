// Finds where a buoy has gone back to an older value without being told to, as after a restart.
part returns_proof

import json { Json }
import ./defaults { Defaults }
import ./timeline
import ./timeline { Timeline, came_first, is_a_day_before, replaces }
import ./trail
import ./trail {
  Entry, EntryNumber, Fact, has_distinct_numbers, is_later, is_typed, minute_of, place_of, stands,
}
import ./values { Value }

// `report` is the first to show the older value again, and `previous` is the one before it. It's
// current if the buoy has reported no other value since.
pub data Return { previous: Fact, report: Fact, is_current: Bool, is_marked: Bool }

pub Return is Json { is_marked as "is_reviewed" }  // as the routes have always sent it

// Finds every return in a trail, oldest first.
pub fn all(entries: [Entry], defaults: Defaults) -> List<Return> {
  // Each is a return to an older value that no send explains.
  claim if has_distinct_numbers(entries) {
    every found in result { found.is_in(entries, defaults) } and is_oldest_first(result)
  }

  // None is left out, whatever the buoy has reported since.
  claim every previous in entries {
    every report in entries {
      if has_distinct_numbers(entries) and is_return(previous, report, entries, defaults) {
        any found in result { found.is_from(previous, report, entries) }
      }
    }
  }

  line = Timeline.of(entries)
  reports = line.reports
  wants = entries.filter(it => it.act is :want(_))
  marked = Set.of(entries.filter_map(it => if it.act is :review(number) { number } else { none }))
  last_change = reports.find_last_where(it => it.value != reports[reports.size - 1].value)
  prove if has_distinct_numbers(entries) { is_timeline_of(line, entries) }
  prove every number: EntryNumber {
    marked.has(number) == any entry in entries { entry.act == :review(number) }
  }

  prove every previous in entries {
    every report in entries {
      if has_distinct_numbers(entries) and is_return(previous, report, entries, defaults) {
        is_change(position_of(report, reports), line, previous, report, entries)
      }
    }
  } by {
    a_return_is_a_change(line, previous, report, entries, defaults)
  }

  var found = List<Return>()
  for i in 1..reports.size {
    invariant every it in found { not it.report.is_after(reports[i - 1]) }
    invariant if has_distinct_numbers(entries) {
      every it in found { it.is_in(entries, defaults) } and is_oldest_first(found)
    }

    invariant every previous in entries {
      every report in entries {
        if has_distinct_numbers(entries)
            and is_return(previous, report, entries, defaults)
            and position_of(report, reports) < i {
          any it in found { it.is_from(previous, report, entries) }
        }
      }
    }

    if not is_return_at(i, line, wants, entries, defaults) { continue }
    next = Return {
      previous: reports[i - 1],
      report: reports[i],
      is_current: last_change == i - 1,
      is_marked: marked.has(reports[i].number),
    }

    prove next.is_current == every k in i..reports.size { reports[k].value == reports[i].value }
    prove every previous in entries {
      every report in entries {
        if is_change(i, line, previous, report, entries) { next.is_from(previous, report, entries) }
      }
    } by {
      a_change_is_between_neighbors(i, line, previous, report, entries)
    }

    prove if has_distinct_numbers(entries) {
      next.is_in(entries, defaults) and reports[i].is_after(reports[i - 1])
    } by {
      a_report_is_logged(line, entries, i - 1)
      a_report_is_logged(line, entries, i)
    }

    found.push(next)
  }

  found
}

fn is_return_at(
  at: Int,
  line: Timeline,
  wants: [Entry],
  entries: [Entry],
  defaults: Defaults,
) -> Bool {
  require 1 <= at < line.reports.size
  proved require wants == entries.filter(it => it.act is :want(_))
  claim if result { line.reports[at - 1].value != line.reports[at].value }
  claim every one in entries {
    every next in entries {
      if is_change(at, line, one, next, entries) {
        result == is_return(one, next, entries, defaults)
      }
    }
  } by {
    a_change_is_between_neighbors(at, line, one, next, entries)
    a_change_is_explained_alike(at, line, one, next, entries)
    a_value_is_older_alike(at, line, one, next, entries)
  }

  (previous, value) = (line.reports[at - 1], line.reports[at].value)
  prove every want in entries {
    if want.act is :want(_) {
      wants.has(want)
        and is_replaced_by(previous.at, want, wants) == is_replaced_by(previous.at, want, entries)
    }
  }

  if value == previous.value or line.was_asked_for(at) { return false }
  line.was_shown_before(at)
    or defaults.has(value, line.reports[at].number)
    or line.was_sent_before(at)
    or was_replaced(value, previous.at, wants)
}

// One setting's returns that nobody has looked into. The two reports are those of the newest, and
// `numbers` has the report that showed each, newest first.
pub data Warning { previous: Fact, report: Fact, numbers: List<EntryNumber> }

pub fn warning_about(found: [Return]) -> Warning? {
  claim (result is none) == every it in found { it.is_marked }
  claim if result is some(warning) {
    every number: EntryNumber {
      warning.numbers.has(number)
        == any it in found { not it.is_marked and it.report.number == number }
    }
  }

  claim if result is some(warning) and is_oldest_first(found) {
    any newest in found {
      (newest.previous, newest.report, newest.is_marked)
          == (warning.previous, warning.report, false)
        and every it in found { it.is_marked or not it.report.is_after(newest.report) }
    }
  }

  claim if result is some(warning) and found.all_distinct(it => it.report.number) {
    warning.numbers.all_distinct(it => it)
  }

  unmarked = found.filter(it => not it.is_marked).reversed()
  newest = try unmarked.first()
  numbers = unmarked.map(it => it.report.number)
  Warning { previous: newest.previous, report: newest.report, numbers }
}

// A value that used to be wanted counts too, since a buoy may have been launched with it.
fn was_replaced(value: Value, time: Moment, wants: [Entry]) -> Bool {
  claim result == any want in wants {
    want.act == :want(value) and is_replaced_by(time, want, wants)
  }

  earlier = wants.filter(it => it.happened_at <= time and it.act == :want(value))
  first = earlier.min_by(it => it.number) else return false
  wants.any(
    it => it.happened_at <= time
      and it.act is :want(next)
      and next != value
      and it.number > first.number
  )
}

// ## The rule, in terms of the log itself
// These share nothing with the code above, so that a slip there can't change both.

// `report` is the next after `previous`, and has a factory default or another older value, which
// no send explains.
pub spec fn is_return(
  previous: Entry,
  report: Entry,
  entries: [Entry],
  defaults: Defaults,
) -> Bool {
  report.act is :report(value)
    and report.act != previous.act
    and is_next_report(previous, report, entries)
    and (defaults.count_for(value, report.number) or is_older(value, previous, entries))
    and not is_explained(value, previous, report, entries)
}

pub spec fn Return.is_from(self, previous: Entry, report: Entry, entries: [Entry]) -> Bool {
  @previous.is_from(previous)
    and @report.is_from(report)
    and @is_current == still_holds(report, entries)
    and @is_marked == any entry in entries { entry.act == :review(report.number) }
}

pub spec fn Return.is_in(self, entries: [Entry], defaults: Defaults) -> Bool {
  any previous in entries {
    any report in entries {
      @is_from(previous, report, entries) and is_return(previous, report, entries, defaults)
    }
  }
}

pub spec fn is_oldest_first(found: [Return]) -> Bool {
  every i in 0..found.size {
    every k in 0..i { found[i].report.is_after(found[k].report) }
  }
}

pub spec fn is_unmarked_return(report: Entry, entries: [Entry], defaults: Defaults) -> Bool {
  (any previous in entries { is_return(previous, report, entries, defaults) })
    and every entry in entries { entry.act != :review(report.number) }
}

pub spec fn needs_looking_into(entries: [Entry], defaults: Defaults) -> Bool {
  any report in entries { is_unmarked_return(report, entries, defaults) }
}

spec fn is_report(entry: Entry, entries: [Entry]) -> Bool {
  entry.act is :report(_) and stands(entry, entries)
}

spec fn is_next_report(previous: Entry, report: Entry, entries: [Entry]) -> Bool {
  is_report(previous, entries)
    and is_report(report, entries)
    and is_later(report, previous)
    and every other in entries {
      not (is_report(other, entries) and is_later(other, previous) and is_later(report, other))
    }
}

// The buoy has reported no other value since.
pub spec fn still_holds(report: Entry, entries: [Entry]) -> Bool {
  every other in entries {
    if is_report(other, entries) and is_later(other, report) { other.act == report.act }
  }
}

// Before `previous`, the value was reported, or sent, or wanted and then replaced.
spec fn is_older(value: Value, previous: Entry, entries: [Entry]) -> Bool {
  opaque
  any entry in entries {
    (entry.act == :report(value) and stands(entry, entries) and is_later(previous, entry))
      or (entry.act == :send(value) and stands(entry, entries) and is_sent_by(entry, previous))
      or (entry.act == :want(value) and is_replaced_by(previous.happened_at, entry, entries))
  }
}

spec fn is_replaced_by(time: Moment, want: Entry, entries: [Entry]) -> Bool {
  want.happened_at <= time and any next in entries {
    next.act is :want(_)
      and next.act != want.act
      and next.number > want.number
      and next.happened_at <= time
  }
}

spec fn is_explained(value: Value, previous: Entry, report: Entry, entries: [Entry]) -> Bool {
  opaque
  any send in entries {
    send.act == :send(value)
      and stands(send, entries)
      and is_sent_by(send, report)
      and is_waiting(send, value, previous, entries)
      and not has_lapsed(send, previous, entries)
  }
}

// Between the send and `previous`, the buoy neither showed its value nor was sent another. That's
// also true of any send that came after `previous`.
spec fn is_waiting(send: Entry, value: Value, previous: Entry, entries: [Entry]) -> Bool {
  every other in entries {
    if stands(other, entries) {
      match other.act {
        :report(shown) =>
          not (shown == value and is_sent_by(send, other) and is_later(previous, other))
        :send(sent) => not (sent != value and is_later(other, send) and is_sent_by(other, previous))
        else => true
      }
    }
  }
}

// After the send, and no later than `previous`, the buoy made two reports 24 hours or more apart.
spec fn has_lapsed(send: Entry, previous: Entry, entries: [Entry]) -> Bool {
  any one in entries {
    any another in entries {
      is_report(one, entries)
        and is_report(another, entries)
        and is_sent_by(send, one)
        and not is_later(another, previous)
        and place_of(another) - place_of(one) >= 24h
    }
  }
}

// The send came before the report, or a typed time leaves that in doubt.
spec fn is_sent_by(send: Entry, report: Entry) -> Bool {
  (send.happened_at, send.number) < (report.happened_at, report.number)
    or (minute_of(send) == minute_of(report) and (is_typed(send) or is_typed(report)))
}

// There's a warning just when a return hasn't been looked into. It counts each of those once, and
// shows the newest.
pub proof fn a_warning_has_every_unmarked_return(entries: [Entry], defaults: Defaults) {
  require has_distinct_numbers(entries)
  claim (warning_about(all(entries, defaults)) is not none) == needs_looking_into(entries, defaults)
  claim if warning_about(all(entries, defaults)) is some(warning) {
    warning.numbers.all_distinct(it => it) and every number: EntryNumber {
      warning.numbers.has(number) == any report in entries {
        report.number == number and is_unmarked_return(report, entries, defaults)
      }
    }
  }

  claim if warning_about(all(entries, defaults)) is some(warning) {
    any previous in entries {
      any report in entries {
        warning.previous.is_from(previous)
          and warning.report.is_from(report)
          and warning.numbers.has(report.number)
          and is_return(previous, report, entries, defaults)
          and every other in entries {
            not (is_unmarked_return(other, entries, defaults) and is_later(other, report))
          }
      }
    }
  }

  warning = warning_about(all(entries, defaults)) else return
  prove every other in entries {
    if is_unmarked_return(other, entries, defaults) {
      (place_of(other), other.number) <= (warning.report.place, warning.report.number)
    }
  }

  prove warning.numbers.has(warning.report.number)
}

// A return is still found if the entries come in another order, and if more defaults count.
pub proof fn a_return_is_found_again(
  one: [Entry],
  defaults: Defaults,
  another: [Entry],
  other_defaults: Defaults,
  found: Return,
) {
  require has_distinct_numbers(one) and trail.are_same_entries(one, another)
  require all(one, defaults).has(found)
  require if defaults.count_for(found.report.value, found.report.number) {
    other_defaults.count_for(found.report.value, found.report.number)
  }

  claim all(another, other_defaults).has(found)

  trail.order_is_ignored(one, another)
  prove found.is_in(one, defaults)
  previous = entry_of(found.previous, one) else return
  report = entry_of(found.report, one) else return
  prove found.is_from(previous, report, one) and is_return(previous, report, one, defaults)
  a_return_ignores_order(previous, report, one, another, defaults)
  prove is_return(previous, report, another, other_defaults)
  prove every it: Entry { stands(it, one) == stands(it, another) }
  prove found.is_from(previous, report, another)
  again = all(another, other_defaults).first_where(it => it.is_from(previous, report, another))
    else return
  prove again == found
}

proof fn a_return_ignores_order(
  previous: Entry,
  report: Entry,
  one: [Entry],
  another: [Entry],
  defaults: Defaults,
) {
  require trail.are_same_entries(one, another) and is_return(previous, report, one, defaults)
  claim is_return(previous, report, another, defaults)

  :report(value) = report.act else return
  prove every it: Entry { stands(it, one) == stands(it, another) }
  prove is_next_report(previous, report, another)
  prove defaults.count_for(value, report.number) or is_older(value, previous, another)
  prove every send in another {
    if is_waiting(send, value, previous, another) { is_waiting(send, value, previous, one) }
  }

  prove every send in another {
    if has_lapsed(send, previous, one) { has_lapsed(send, previous, another) }
  }

  prove not is_explained(value, previous, report, another)
}

// ## The harms to avoid

// A buoy that reported a value, then another, and now reports the first again, is always pointed
// out if that value was never sent to it.
pub proof fn an_unasked_return_is_found(
  entries: [Entry],
  defaults: Defaults,
  first: Fact,
  other: Fact,
) {
  require has_distinct_numbers(entries)
  require trail.reports(entries).has(first) and trail.reports(entries).has(other)
  require other.is_after(first) and other.value != first.value
  require trail.latest(trail.reports(entries))?.value == first.value
  require every entry in entries { entry.act != :send(first.value) }
  claim all(entries, defaults).any(found => found.is_current)

  (some(one), some(another), some(last)) = (
    entry_of(first, entries),
    entry_of(other, entries),
    entry_of(trail.latest(trail.reports(entries)) else first, entries),
  ) else return
  an_answered_send_hides_no_return(entries, defaults, one, another, last, first.value)
}

// Nor does a fall to the factory default go unnoticed, even if the log has never had that value
// before. It's enough that the buoy once reported another, and hadn't been sent the default by
// then, and that the default wasn't changed until after the reports of it were recorded.
pub proof fn a_fall_to_the_default_is_found(
  entries: [Entry],
  defaults: Defaults,
  value: Value,
  other: Entry,
  fallen: Entry,
) {
  require has_distinct_numbers(entries)
  require every it in entries {
    if it.act == fallen.act { defaults.count_for(value, it.number) }
  }

  require entries.has(fallen) and fallen.act == :report(value) and stands(fallen, entries)
  require entries.has(other) and is_report(other, entries) and other.act != fallen.act
  require is_later(fallen, other)
  require every send in entries {
    if send.act == :send(value) and stands(send, entries) { minute_of(send) > minute_of(fallen) }
  }

  claim all(entries, defaults).any(found => found.report.value == value)

  differing =
    entries.filter(it => is_report(it, entries) and it.act != fallen.act and is_later(fallen, it))
  prove differing.has(other)
  previous = differing.max_by(it => (place_of(it), it.number)) else return
  following = entries.filter(it => is_report(it, entries) and is_later(it, previous))
  prove following.has(fallen)
  report = following.min_by(it => (place_of(it), it.number)) else return
  prove report.act == fallen.act and is_next_report(previous, report, entries)
  prove is_return(previous, report, entries, defaults)
}

// The usual case: 30 was sent and reported, then 10 was, and the buoy is back at 30. Whatever else
// the log holds, a send that the buoy has already answered never hides that.
pub proof fn an_answered_send_hides_no_return(
  entries: [Entry],
  defaults: Defaults,
  first: Entry,
  other: Entry,
  last: Entry,
  value: Value,
) {
  require has_distinct_numbers(entries)
  require entries.has(first) and first.act == :report(value) and stands(first, entries)
  require entries.has(other) and is_report(other, entries) and other.act != first.act
  require entries.has(last) and last.act == :report(value) and stands(last, entries)
  require is_later(other, first) and is_later(last, other) and still_holds(last, entries)
  require every send in entries {
    if send.act == :send(value) { is_sent_by(send, first) }
  }

  claim all(entries, defaults).any(found => found.is_current and found.report.value == value)

  // The return is from the last report of another value, to the one that follows it.
  differing = entries.filter(it => is_report(it, entries) and it.act != first.act)
  prove differing.has(other)
  previous = differing.max_by(it => (place_of(it), it.number)) else return
  following = entries.filter(it => is_report(it, entries) and is_later(it, previous))
  report = following.min_by(it => (place_of(it), it.number)) else return
  prove report.act == first.act and is_next_report(previous, report, entries)
  prove is_return(previous, report, entries, defaults) and still_holds(report, entries)
}

// Nor does a send that the buoy has ignored in two reports that are a day apart, whatever else the
// log holds.
pub proof fn an_ignored_send_hides_no_return(
  entries: [Entry],
  defaults: Defaults,
  send: Entry,
  first: Entry,
  second: Entry,
  last: Entry,
  value: Value,
) {
  require has_distinct_numbers(entries)
  require entries.has(send) and send.act == :send(value) and stands(send, entries)
  require entries.has(first) and is_report(first, entries)
  require entries.has(second) and entries.has(last) and is_next_report(second, last, entries)
  require last.act == :report(value) and second.act != last.act
  require place_of(second) - place_of(first) >= 24h
  require every it in entries {
    if it.act == send.act { it.happened_at < first.happened_at }
  }

  claim all(entries, defaults).any(found => found.report.is_from(last))
}

// A buoy that reports what it has just been sent is never pointed out for it.
pub proof fn obeying_is_no_return(entries: [Entry], defaults: Defaults, send: Entry) {
  require has_distinct_numbers(entries) and entries.has(send) and stands(send, entries)
  claim every found in all(entries, defaults) {
    if send.act == :send(found.report.value) {
      not (found.previous.at + 1m <= send.happened_at < found.report.at)
    }
  }
}

// Putting a buoy right, or whatever else it's sent or reports from a later minute on, leaves an
// unmarked return as it was.
pub proof fn a_later_contact_ends_no_warning(
  entries: [Entry],
  defaults: Defaults,
  report: Entry,
  added: Entry,
) {
  require entries.has(report) and is_unmarked_return(report, entries, defaults)
  require added.act is :send(_) | :report(_) and minute_of(added) > minute_of(report)
  claim is_unmarked_return(report, entries + [added], defaults)

  spec after = entries + [added]
  previous = entries.first_where(it => is_return(it, report, entries, defaults)) else return
  :report(value) = report.act else return
  prove every it in after { stands(it, after) == stands(it, entries) }
  prove is_next_report(previous, report, after)
  prove defaults.count_for(value, report.number) or is_older(value, previous, after)
  prove every send in entries {
    if is_waiting(send, value, previous, after) { is_waiting(send, value, previous, entries) }
  }

  prove every send in entries {
    if has_lapsed(send, previous, entries) { has_lapsed(send, previous, after) }
  }

  prove not is_explained(value, previous, report, after)
  prove after.has(previous) and is_return(previous, report, after, defaults)
}

// If all that has been looked into came before the buoy reported `other`, a return from that value
// is a new one, and is pointed out again.
pub proof fn looking_into_one_return_hides_no_other(
  entries: [Entry],
  defaults: Defaults,
  other: Entry,
) {
  require has_distinct_numbers(entries) and entries.has(other) and is_report(other, entries)
  require every mark in entries {
    every report in entries {
      if mark.act == :review(report.number) { is_later(other, report) }
    }
  }

  claim every found in all(entries, defaults) {
    if found.is_current and other.act != :report(found.report.value) { not found.is_marked }
  }
}
