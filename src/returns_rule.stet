// What a return is, in terms of the log itself, and what follows from that. The rule shares nothing
// with the code in returns.stet, so that a slip there can't change both.
part of returns

// ## The rule

// `report` is the next after `previous`, and has a factory default or another older value, which
// no send explains.
pub spec fn is_return(
  previous: Entry,
  report: Entry,
  entries: [Entry],
  defaults: Defaults,
) -> Bool {
  report.act is :report(value)
    and report.act != previous.act
    and is_next_report(previous, report, entries)
    and (defaults.count_for(value, report.number) or is_older(value, previous, entries))
    and not is_explained(value, previous, report, entries)
}

pub spec fn Return.is_from(self, previous: Entry, report: Entry, entries: [Entry]) -> Bool {
  @previous.is_from(previous)
    and @report.is_from(report)
    and @is_current == still_holds(report, entries)
    and @is_marked == any entry in entries { entry.act == :review(report.number) }
}

pub spec fn Return.is_in(self, entries: [Entry], defaults: Defaults) -> Bool {
  any previous in entries {
    any report in entries {
      @is_from(previous, report, entries) and is_return(previous, report, entries, defaults)
    }
  }
}

pub spec fn is_oldest_first(found: [Return]) -> Bool {
  every i in 0..found.size {
    every k in 0..i { found[i].report.is_after(found[k].report) }
  }
}

pub spec fn is_unmarked_return(report: Entry, entries: [Entry], defaults: Defaults) -> Bool {
  (any previous in entries { is_return(previous, report, entries, defaults) })
    and every entry in entries { entry.act != :review(report.number) }
}

pub spec fn needs_looking_into(entries: [Entry], defaults: Defaults) -> Bool {
  any report in entries { is_unmarked_return(report, entries, defaults) }
}

spec fn is_report(entry: Entry, entries: [Entry]) -> Bool {
  entry.act is :report(_) and stands(entry, entries)
}

spec fn is_next_report(previous: Entry, report: Entry, entries: [Entry]) -> Bool {
  is_report(previous, entries)
    and is_report(report, entries)
    and is_later(report, previous)
    and every other in entries {
      not (is_report(other, entries) and is_later(other, previous) and is_later(report, other))
    }
}

// The buoy has reported no other value since.
pub spec fn still_holds(report: Entry, entries: [Entry]) -> Bool {
  every other in entries {
    if is_report(other, entries) and is_later(other, report) { other.act == report.act }
  }
}

// Before `previous`, the value was reported, or sent, or wanted and then replaced.
spec fn is_older(value: Value, previous: Entry, entries: [Entry]) -> Bool {
  opaque
  any entry in entries {
    (entry.act == :report(value) and stands(entry, entries) and is_later(previous, entry))
      or (entry.act == :send(value) and stands(entry, entries) and is_sent_by(entry, previous))
      or (entry.act == :want(value) and is_replaced_by(previous.happened_at, entry, entries))
  }
}

spec fn is_replaced_by(time: Moment, want: Entry, entries: [Entry]) -> Bool {
  want.happened_at <= time and any next in entries {
    next.act is :want(_)
      and next.act != want.act
      and next.number > want.number
      and next.happened_at <= time
  }
}

spec fn is_explained(value: Value, previous: Entry, report: Entry, entries: [Entry]) -> Bool {
  opaque
  any send in entries {
    send.act == :send(value)
      and stands(send, entries)
      and is_sent_by(send, report)
      and is_waiting(send, value, previous, entries)
      and not has_lapsed(send, previous, entries)
  }
}

// Between the send and `previous`, the buoy neither showed its value nor was sent another. That's
// also true of any send that came after `previous`.
spec fn is_waiting(send: Entry, value: Value, previous: Entry, entries: [Entry]) -> Bool {
  every other in entries {
    if stands(other, entries) {
      match other.act {
        :report(shown) =>
          not (shown == value and is_sent_by(send, other) and is_later(previous, other))
        :send(sent) => not (sent != value and is_later(other, send) and is_sent_by(other, previous))
        else => true
      }
    }
  }
}

// After the send, and no later than `previous`, the buoy made two reports 24 hours or more apart.
spec fn has_lapsed(send: Entry, previous: Entry, entries: [Entry]) -> Bool {
  any one in entries {
    any another in entries {
      is_report(one, entries)
        and is_report(another, entries)
        and is_sent_by(send, one)
        and not is_later(another, previous)
        and place_of(another) - place_of(one) >= 24h
    }
  }
}

// The send came before the report, or a typed time leaves that in doubt.
spec fn is_sent_by(send: Entry, report: Entry) -> Bool {
  (send.happened_at, send.number) < (report.happened_at, report.number)
    or (minute_of(send) == minute_of(report) and (is_typed(send) or is_typed(report)))
}

// ## What a warning promises

// There's a warning just when a return hasn't been looked into. It counts each of those once, and
// shows the newest.
pub proof fn a_warning_has_every_unmarked_return(entries: [Entry], defaults: Defaults) {
  require has_distinct_numbers(entries)
  claim (warning_about(all(entries, defaults)) is not none) == needs_looking_into(entries, defaults)
  claim if warning_about(all(entries, defaults)) is some(warning) {
    warning.numbers.all_distinct(it => it) and every number: EntryNumber {
      warning.numbers.has(number) == any report in entries {
        report.number == number and is_unmarked_return(report, entries, defaults)
      }
    }
  }

  claim if warning_about(all(entries, defaults)) is some(warning) {
    any previous in entries {
      any report in entries {
        warning.previous.is_from(previous)
          and warning.report.is_from(report)
          and warning.numbers.has(report.number)
          and is_return(previous, report, entries, defaults)
          and every other in entries {
            not (is_unmarked_return(other, entries, defaults) and is_later(other, report))
          }
      }
    }
  }

  warning = warning_about(all(entries, defaults)) else return
  prove every other in entries {
    if is_unmarked_return(other, entries, defaults) {
      (place_of(other), other.number) <= (warning.report.place, warning.report.number)
    }
  }
}

// ## The harms to avoid

// Nor does a fall to the factory default go unnoticed, even if the log has never had that value
// before. It's enough that the buoy once reported another, and hadn't been sent the default by
// then, and that the default wasn't changed until after the reports of it were recorded.
pub proof fn a_fall_to_the_default_is_found(
  entries: [Entry],
  defaults: Defaults,
  value: Value,
  other: Entry,
  fallen: Entry,
) {
  require has_distinct_numbers(entries)
  require every it in entries {
    if it.act == fallen.act { defaults.count_for(value, it.number) }
  }

  require entries.has(fallen) and fallen.act == :report(value) and stands(fallen, entries)
  require entries.has(other) and is_report(other, entries) and other.act != fallen.act
  require is_later(fallen, other)
  require every send in entries {
    if send.act == :send(value) and stands(send, entries) { minute_of(send) > minute_of(fallen) }
  }

  claim all(entries, defaults).any(found => found.report.value == value)

  differing =
    entries.filter(it => is_report(it, entries) and it.act != fallen.act and is_later(fallen, it))
  prove differing.has(other)
  previous = differing.max_by(it => (place_of(it), it.number)) else return
  following = entries.filter(it => is_report(it, entries) and is_later(it, previous))
  prove following.has(fallen)
  report = following.min_by(it => (place_of(it), it.number)) else return
  prove report.act == fallen.act and is_next_report(previous, report, entries)
  prove is_return(previous, report, entries, defaults)
}

// The usual case: 30 was sent and reported, then 10 was, and the buoy is back at 30. Whatever else
// the log holds, a send that the buoy has already answered never hides that.
pub proof fn an_answered_send_hides_no_return(
  entries: [Entry],
  defaults: Defaults,
  first: Entry,
  other: Entry,
  last: Entry,
  value: Value,
) {
  require has_distinct_numbers(entries)
  require entries.has(first) and first.act == :report(value) and stands(first, entries)
  require entries.has(other) and is_report(other, entries) and other.act != first.act
  require entries.has(last) and last.act == :report(value) and stands(last, entries)
  require is_later(other, first) and is_later(last, other) and still_holds(last, entries)
  require every send in entries {
    if send.act == :send(value) { is_sent_by(send, first) }
  }

  claim all(entries, defaults).any(found => found.is_current and found.report.value == value)

  // The return is from the last report of another value, to the one that follows it.
  differing = entries.filter(it => is_report(it, entries) and it.act != first.act)
  prove differing.has(other)
  previous = differing.max_by(it => (place_of(it), it.number)) else return
  following = entries.filter(it => is_report(it, entries) and is_later(it, previous))
  report = following.min_by(it => (place_of(it), it.number)) else return
  prove report.act == first.act and is_next_report(previous, report, entries)
  prove is_return(previous, report, entries, defaults) and still_holds(report, entries)
}

// Nor does a send that the buoy has ignored in two reports that are a day apart, whatever else the
// log holds.
pub proof fn an_ignored_send_hides_no_return(
  entries: [Entry],
  defaults: Defaults,
  send: Entry,
  first: Entry,
  second: Entry,
  last: Entry,
  value: Value,
) {
  require has_distinct_numbers(entries)
  require entries.has(send) and send.act == :send(value) and stands(send, entries)
  require entries.has(first) and is_report(first, entries)
  require entries.has(second) and entries.has(last) and is_next_report(second, last, entries)
  require last.act == :report(value) and second.act != last.act
  require place_of(second) - place_of(first) >= 24h
  require every it in entries {
    if it.act == send.act { it.happened_at < first.happened_at }
  }

  claim all(entries, defaults).any(found => found.report.is_from(last))
}

// A buoy that reports what it has just been sent is never pointed out for it.
pub proof fn obeying_is_no_return(entries: [Entry], defaults: Defaults, send: Entry) {
  require has_distinct_numbers(entries) and entries.has(send) and stands(send, entries)
  claim every found in all(entries, defaults) {
    if send.act == :send(found.report.value) {
      not (found.previous.at + 1m <= send.happened_at < found.report.at)
    }
  }
}

// Putting a buoy right, or whatever else it's sent or reports from a later minute on, leaves an
// unmarked return as it was.
pub proof fn a_later_contact_ends_no_warning(
  entries: [Entry],
  defaults: Defaults,
  report: Entry,
  added: Entry,
) {
  require entries.has(report) and is_unmarked_return(report, entries, defaults)
  require added.act is :send(_) | :report(_) and minute_of(added) > minute_of(report)
  claim is_unmarked_return(report, entries + [added], defaults)

  spec after = entries + [added]
  previous = entries.first_where(it => is_return(it, report, entries, defaults)) else return
  :report(value) = report.act else return
  prove every it in after { stands(it, after) == stands(it, entries) }
  prove is_next_report(previous, report, after)
  prove defaults.count_for(value, report.number) or is_older(value, previous, after)
  prove every send in entries {
    if is_waiting(send, value, previous, after) { is_waiting(send, value, previous, entries) }
  }

  prove every send in entries {
    if has_lapsed(send, previous, entries) { has_lapsed(send, previous, after) }
  }

  prove not is_explained(value, previous, report, after)
  prove after.has(previous) and is_return(previous, report, after, defaults)
}

// If all that has been looked into came before the buoy reported `other`, a return from that value
// is a new one, and is pointed out again.
pub proof fn looking_into_one_return_hides_no_other(
  entries: [Entry],
  defaults: Defaults,
  other: Entry,
) {
  require has_distinct_numbers(entries) and entries.has(other) and is_report(other, entries)
  require every mark in entries {
    every report in entries {
      if mark.act == :review(report.number) { is_later(other, report) }
    }
  }

  claim every found in all(entries, defaults) {
    if found.is_current and other.act != :report(found.report.value) { not found.is_marked }
  }
}
