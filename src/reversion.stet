// Finds where a buoy has gone back to an older value without being told to, as after a restart.
import ./trail
import ./trail {
  Entry, EntryNumber, Fact, has_distinct_numbers, is_later, is_typed, minute_of, place_of, stands,
}
import ./values { Value }

// `report` is the first to show the older value again, and `previous` is the one before it.
pub data Reversion { previous: Fact, report: Fact, is_reviewed: Bool }

// Returns the reversion that led to the buoy's latest value, if one did.
pub fn current(entries: [Entry]) -> Reversion? {
  claim if result is some(found) {
    trail.latest(trail.reports(entries))?.value == found.report.value
      and found.previous.value != found.report.value
  }

  // A warning is only raised for an older value that no send explains.
  claim if result is some(found) and has_distinct_numbers(entries) {
    any previous in entries {
      found.previous.is_from(previous) and any report in entries {
        found.report.is_from(report)
          and is_return(previous, report, entries)
          and still_holds(report, entries)
      }
    }
  }

  // It's always raised then, until the buoy reports another value.
  claim every previous in entries {
    every report in entries {
      if has_distinct_numbers(entries)
          and is_return(previous, report, entries)
          and still_holds(report, entries) {
        result is some(found) and found.previous.is_from(previous) and found.report.is_from(report)
      }
    }
  }

  claim if result is some(found) {
    found.is_reviewed == any entry in entries { entry.act == :review(found.report.number) }
  }

  reports = trail.reports(entries)
  value = try trail.latest(reports)?.value
  previous = try trail.latest(reports.filter(report => report.value != value))
  since = reports.filter(report => report.value == value and not previous.is_after(report))
  first = try since.min_by(report => (report.place, report.number))
  prove every one in entries {
    every next in entries {
      if has_distinct_numbers(entries) and previous.is_from(one) and first.is_from(next) {
        is_next_report(one, next, entries)
          and still_holds(next, entries)
          and next.act == :report(value)
          and one.act != next.act
      }
    }
  }

  prove every one in entries {
    every next in entries {
      if has_distinct_numbers(entries)
          and is_next_report(one, next, entries)
          and still_holds(next, entries)
          and one.act != next.act {
        previous.is_from(one) and first.is_from(next)
      }
    }
  }

  between(previous, first, entries)
}

// Returns whether the entry with this number is a report that was the first to show a reversion.
pub fn starts_at(entries: [Entry], number: EntryNumber) -> Bool {
  claim if has_distinct_numbers(entries) {
    result == any report in entries {
      report.number == number and any previous in entries { is_return(previous, report, entries) }
    }
  }

  reports = trail.reports(entries)
  report = reports.first_where(it => it.number == number) else return false
  previous = trail.latest(reports.filter(it => report.is_after(it))) else return false
  prove every one in entries {
    every next in entries {
      if has_distinct_numbers(entries) and next.number == number {
        report.is_from(next) and is_next_report(one, next, entries) == previous.is_from(one)
      }
    }
  }

  previous.value != report.value and between(previous, report, entries) is not none
}

fn between(previous: Fact, report: Fact, entries: [Entry]) -> Reversion? {
  claim if result is some(found) { found.previous == previous and found.report == report }
  claim every one in entries {
    every next in entries {
      if previous.is_from(one) and report.is_from(next) {
        (result is not none)
          == (is_older(report.value, one, entries)
            and not is_explained(report.value, one, next, entries))
      }
    }
  }

  if not is_older_value(report, previous, entries) or was_asked_for(report, previous, entries) {
    return none
  }

  Reversion { previous, report, is_reviewed: entries.any(it => it.act == :review(report.number)) }
}

fn is_older_value(report: Fact, previous: Fact, entries: [Entry]) -> Bool {
  claim every entry in entries {
    if previous.is_from(entry) { result == is_older(report.value, entry, entries) }
  }

  trail.reports(entries).any(it => it.value == report.value and previous.is_after(it))
    or trail.sends(entries).any(it => it.value == report.value and came_first(it, previous))
    or was_replaced(report.value, entries.filter(entry => entry.happened_at <= previous.at))
}

// A value that used to be wanted counts too, since a buoy may have been launched with it.
fn was_replaced(value: Value, earlier: [Entry]) -> Bool {
  first = earlier.filter(it => it.act == :want(value)).min_by(it => it.number) else return false
  earlier.any(it => it.act is :want(next) and next != value and it.number > first.number)
}

fn was_asked_for(report: Fact, previous: Fact, entries: [Entry]) -> Bool {
  claim every one in entries {
    every next in entries {
      if previous.is_from(one) and report.is_from(next) {
        result == is_explained(report.value, one, next, entries)
      }
    }
  }

  // These are newest first, since the newest has usually ended every older send's wait.
  sends = trail.sends(entries)
  shown = trail.reports(entries)
    .filter(it => it.value == report.value and previous.is_after(it))
    .reversed()
  replacing = sends.filter(it => it.value != report.value and came_first(it, previous)).reversed()

  prove every it: Fact {
    shown.has(it)
      == (trail.reports(entries).has(it) and it.value == report.value and previous.is_after(it))
  }

  prove every it: Fact {
    replacing.has(it) == (sends.has(it) and it.value != report.value and came_first(it, previous))
  }

  prove every send in sends {
    every sent in entries {
      every one in entries {
        if send.is_from(sent) and previous.is_from(one) and send.value == report.value {
          is_spent(send, shown, replacing) == not is_waiting(sent, send.value, one, entries)
        }
      }
    }
  }

  sends.any(send => {
    send.value == report.value and came_first(send, report) and not is_spent(send, shown, replacing)
  })
}

// A command can take effect late. But not once the buoy has shown its value, or been sent another.
fn is_spent(send: Fact, shown: [Fact], replacing: [Fact]) -> Bool {
  shown.any(report => came_first(send, report)) or replacing.any(other => other.is_after(send))
}

// A send and the buoy's answer are often typed in for one minute, so here such a send counts as the
// earlier. Otherwise it would seem to be waiting still, and would explain a return long afterwards.
fn came_first(send: Fact, report: Fact) -> Bool {
  is_in_doubt = (send.is_time_typed or report.is_time_typed)
    and send.at.round_down(1m) == report.at.round_down(1m)
  is_in_doubt or (send.at, send.number) < (report.at, report.number)
}

// ## The rule, in terms of the log itself
// These share nothing with the code above, so that a slip there can't change both.

// `report` is the next after `previous`, and has an older value that no send explains.
pub spec fn is_return(previous: Entry, report: Entry, entries: [Entry]) -> Bool {
  report.act is :report(value)
    and report.act != previous.act
    and is_next_report(previous, report, entries)
    and is_older(value, previous, entries)
    and not is_explained(value, previous, report, entries)
}

pub spec fn is_unmarked_return(report: Entry, entries: [Entry]) -> Bool {
  (any previous in entries { is_return(previous, report, entries) })
    and every entry in entries { entry.act != :review(report.number) }
}

pub spec fn needs_looking_into(entries: [Entry]) -> Bool {
  any report in entries { is_unmarked_return(report, entries) }
}

spec fn is_report(entry: Entry, entries: [Entry]) -> Bool {
  entry.act is :report(_) and stands(entry, entries)
}

spec fn is_next_report(previous: Entry, report: Entry, entries: [Entry]) -> Bool {
  is_report(previous, entries)
    and is_report(report, entries)
    and is_later(report, previous)
    and every other in entries {
      not (is_report(other, entries) and is_later(other, previous) and is_later(report, other))
    }
}

// The buoy has reported no other value since.
pub spec fn still_holds(report: Entry, entries: [Entry]) -> Bool {
  every other in entries {
    if is_report(other, entries) and is_later(other, report) { other.act == report.act }
  }
}

// Before `previous`, the value was reported, or sent, or wanted and then replaced.
spec fn is_older(value: Value, previous: Entry, entries: [Entry]) -> Bool {
  opaque
  any entry in entries {
    (entry.act == :report(value) and stands(entry, entries) and is_later(previous, entry))
      or (entry.act == :send(value) and stands(entry, entries) and is_sent_by(entry, previous))
      or (entry.act == :want(value) and is_replaced_by(previous.happened_at, entry, entries))
  }
}

spec fn is_replaced_by(time: Moment, want: Entry, entries: [Entry]) -> Bool {
  want.happened_at <= time and any next in entries {
    next.act is :want(_)
      and next.act != want.act
      and next.number > want.number
      and next.happened_at <= time
  }
}

spec fn is_explained(value: Value, previous: Entry, report: Entry, entries: [Entry]) -> Bool {
  opaque
  any send in entries {
    send.act == :send(value)
      and stands(send, entries)
      and is_sent_by(send, report)
      and is_waiting(send, value, previous, entries)
  }
}

// Between the send and `previous`, the buoy neither showed its value nor was sent another. That's
// also true of any send that came after `previous`.
spec fn is_waiting(send: Entry, value: Value, previous: Entry, entries: [Entry]) -> Bool {
  every other in entries {
    if stands(other, entries) {
      match other.act {
        :report(shown) =>
          not (shown == value and is_sent_by(send, other) and is_later(previous, other))
        :send(sent) => not (sent != value and is_later(other, send) and is_sent_by(other, previous))
        else => true
      }
    }
  }
}

// The send came before the report, or a typed time leaves that in doubt.
spec fn is_sent_by(send: Entry, report: Entry) -> Bool {
  (send.happened_at, send.number) < (report.happened_at, report.number)
    or (minute_of(send) == minute_of(report) and (is_typed(send) or is_typed(report)))
}

// ## The harms to avoid

// A buoy that reported a value, then another, and now reports the first again, is always pointed
// out if that value was never sent to it.
pub proof fn an_unasked_return_is_found(entries: [Entry], first: Fact, other: Fact) {
  require trail.reports(entries).has(first) and trail.reports(entries).has(other)
  require other.is_after(first) and other.value != first.value
  require trail.latest(trail.reports(entries))?.value == first.value
  require every entry in entries { entry.act != :send(first.value) }
  claim current(entries) is not none
}

// The usual case: 30 was sent and reported, then 10 was, and the buoy is back at 30. Whatever else
// the log holds, a send that the buoy has already answered never hides that.
pub proof fn an_answered_send_hides_no_return(
  entries: [Entry],
  first: Entry,
  other: Entry,
  last: Entry,
  value: Value,
) {
  require has_distinct_numbers(entries)
  require entries.has(first) and first.act == :report(value) and stands(first, entries)
  require entries.has(other) and is_report(other, entries) and other.act != first.act
  require entries.has(last) and last.act == :report(value) and stands(last, entries)
  require is_later(other, first) and is_later(last, other) and still_holds(last, entries)
  require every send in entries {
    if send.act == :send(value) { is_sent_by(send, first) }
  }

  claim current(entries) is some(found) and found.report.value == value

  // The return is from the last report of another value, to the one that follows it.
  differing = entries.filter(it => is_report(it, entries) and it.act != first.act)
  prove differing.has(other)
  previous = differing.max_by(it => (place_of(it), it.number)) else return
  following = entries.filter(it => is_report(it, entries) and is_later(it, previous))
  report = following.min_by(it => (place_of(it), it.number)) else return
  prove report.act == first.act and is_next_report(previous, report, entries)
  prove is_return(previous, report, entries) and still_holds(report, entries)
}

// A buoy that reports what it has just been sent is never pointed out for it.
pub proof fn obeying_is_no_return(entries: [Entry], send: Entry) {
  require has_distinct_numbers(entries) and entries.has(send) and stands(send, entries)
  claim if current(entries) is some(found) and send.act == :send(found.report.value) {
    not (found.previous.at + 1m <= send.happened_at < found.report.at)
  }
}

// If all that has been looked into came before the buoy reported `other`, a return from that value
// is a new one, and is pointed out again.
pub proof fn looking_into_one_return_hides_no_other(entries: [Entry], other: Entry) {
  require has_distinct_numbers(entries) and entries.has(other) and is_report(other, entries)
  require every review in entries {
    every report in entries {
      if review.act == :review(report.number) { is_later(other, report) }
    }
  }

  claim if current(entries) is some(found) and other.act != :report(found.report.value) {
    not found.is_reviewed
  }
}
