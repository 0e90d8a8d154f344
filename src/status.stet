// Whether a buoy is known to have the value that's wanted, and if not, why.
import ./restart { Restarts, SettingReturn }
import ./trail
import ./trail { Entry, Fact, has_distinct_numbers, is_later, minute_of, stands }
import ./values { Value }

pub type Status =
  | confirmed
  // The wanted value was the last to be sent, and no report or restart has come since.
  | awaiting_report
  // Some other value was the last to be sent, and no report or restart has come since.
  | other_sent
  // The latest report has another value, and nothing has been sent since.
  | differs
  // The buoy has restarted since its latest report, and since its last send.
  | unknown_since_restart
  | never_reported
  | nothing_wanted

// What to do about a setting at the next contact.
pub type Step = send | ask_for_report

pub table Status.next_step(self) -> Step? {
  :confirmed or :nothing_wanted => none
  :awaiting_report              => :ask_for_report
  :other_sent or :differs or :unknown_since_restart or :never_reported => :send
}

// A contact list has every wanted setting that isn't confirmed, and no others.
pub proof fn only_what_is_in_doubt_is_listed(entries: [Entry], restarts: Restarts) {
  spec is_in_doubt =
    trail.wanted(entries) is not none and status_of(entries, restarts) is not :confirmed
  claim (status_of(entries, restarts).next_step() is not none) == is_in_doubt
  claim (status_of(entries, restarts).next_step() == :ask_for_report)
    == (status_of(entries, restarts) is :awaiting_report)
}

pub fn status_of(entries: [Entry], restarts: Restarts) -> Status {
  // A setting is confirmed only if the latest report has the wanted value, nothing different
  // has been sent since, and that report is since every restart.
  claim if result is :confirmed {
    trail.wanted(entries) is some(value) and any report in entries {
      confirms(report, value, entries) and is_trusted(report, entries, restarts)
    }
  }

  // It's always confirmed then.
  claim if has_distinct_numbers(entries)
      and trail.wanted(entries) is some(value)
      and any report in entries {
        confirms(report, value, entries) and is_trusted(report, entries, restarts)
      } {
    result is :confirmed
  }

  claim (result is :nothing_wanted) == (trail.wanted(entries) is none)

  // Otherwise, the status says what the buoy was last sent, unless it has reported or restarted
  // since.
  claim if trail.wanted(entries) is some(value) and result is not :confirmed {
    every send in entries {
      if send.act is :send(sent)
          and is_unanswered(send, entries, restarts)
          and is_last_send(send, entries)
          and has_distinct_numbers(entries) {
        result == if sent == value { Status.awaiting_report } else { Status.other_sent }
      }
    }
  }

  claim if result is :awaiting_report | :other_sent and has_distinct_numbers(entries) {
    any send in entries {
      is_unanswered(send, entries, restarts) and is_last_send(send, entries)
    }
  }

  claim if result is :differs { has_trusted_report(entries, restarts) }

  claim if result is :unknown_since_restart and has_distinct_numbers(entries) {
    not has_trusted_report(entries, restarts)
  }

  claim if result is not :nothing_wanted {
    (result is :never_reported) == every entry in entries {
      not (entry.act is :send(_) | :report(_) and stands(entry, entries))
    }
  }

  wanted = trail.wanted(entries) else return :nothing_wanted
  (report, sends) = (trail.latest(trail.reports(entries)), trail.sends(entries))
  if report is none and sends.is_empty() { return :never_reported }

  if report is some(known) and restarts.are_before_report(known) {
    // If they have the same time, the report may have come first.
    sent_since = sends.filter(send => send.at >= known.at)
    if known.value == wanted and sent_since.all(send => send.value == wanted) { return :confirmed }
    return after_sending(trail.latest(sent_since) else return :differs, wanted)
  }

  match trail.latest(sends) {
    some(send) if restarts.are_before_send(send) => after_sending(send, wanted)
    else => :unknown_since_restart
  }
}

fn after_sending(send: Fact, wanted: Value) -> Status {
  if send.value == wanted { :awaiting_report } else { :other_sent }
}

pub proof fn order_is_ignored(one: [Entry], another: [Entry], restarts: Restarts) {
  require has_distinct_numbers(one) and trail.are_same_entries(one, another)
  claim status_of(one, restarts) == status_of(another, restarts)

  trail.order_is_ignored(one, another)
  prove every entry in one { stands(entry, one) == stands(entry, another) }
  prove every entry in one {
    is_trusted(entry, one, restarts) == is_trusted(entry, another, restarts)
  }

  prove has_trusted_report(one, restarts) == has_trusted_report(another, restarts)
  prove every entry in one {
    is_unanswered(entry, one, restarts) == is_unanswered(entry, another, restarts)
      and is_last_send(entry, one) == is_last_send(entry, another)
  }

  confirming_ignores_order(one, another, restarts)
  confirming_ignores_order(another, one, restarts)
  prove if status_of(one, restarts) is :awaiting_report | :other_sent {
    status_of(another, restarts) == status_of(one, restarts)
  }

  prove if status_of(another, restarts) is :awaiting_report | :other_sent {
    status_of(another, restarts) == status_of(one, restarts)
  }
}

proof fn confirming_ignores_order(one: [Entry], another: [Entry], restarts: Restarts) {
  require has_distinct_numbers(one) and trail.are_same_entries(one, another)
  claim if status_of(one, restarts) is :confirmed { status_of(another, restarts) is :confirmed }

  trail.order_is_ignored(one, another)
  value = trail.wanted(one) else return
  report =
    one.first_where(it => confirms(it, value, one) and is_trusted(it, one, restarts)) else return
  prove every entry in one { stands(entry, one) == stands(entry, another) }
  prove another.has(report)
    and confirms(report, value, another)
    and is_trusted(report, another, restarts)
}

pub proof fn order_of_restarts_is_ignored(entries: [Entry], one: Restarts, another: Restarts) {
  require one.are_same_as(another)
  claim status_of(entries, one) == status_of(entries, another)

  prove every it: Fact { one.are_before_report(it) == another.are_before_report(it) }
  prove every it: Fact { one.are_before_send(it) == another.are_before_send(it) }
}

// ## The rule, in terms of the log itself
// These share nothing with the code above, so that a slip there can't change both.

// The report has this value, and any other value that has been sent was sent before it.
spec fn confirms(report: Entry, value: Value, entries: [Entry]) -> Bool {
  report.act == :report(value) and stands(report, entries) and every send in entries {
    if send.act is :send(sent) and sent != value and stands(send, entries) {
      send.happened_at < report.happened_at
    }
  }
}

spec fn is_latest_report(report: Entry, entries: [Entry]) -> Bool {
  every other in entries {
    if other.act is :report(_) and stands(other, entries) { not is_later(other, report) }
  }
}

// It's the latest report, and is since every restart.
spec fn is_trusted(report: Entry, entries: [Entry], restarts: Restarts) -> Bool {
  report.act is :report(_)
    and stands(report, entries)
    and is_latest_report(report, entries)
    and restarts.are_before(report)
}

spec fn has_trusted_report(entries: [Entry], restarts: Restarts) -> Bool {
  any report in entries { is_trusted(report, entries, restarts) }
}

// It's since the report that's trusted, or if there's none, since every restart.
spec fn is_unanswered(send: Entry, entries: [Entry], restarts: Restarts) -> Bool {
  send.act is :send(_)
    and stands(send, entries)
    and (restarts.are_before(send) or has_trusted_report(entries, restarts))
    and every report in entries {
      if is_trusted(report, entries, restarts) { report.happened_at <= send.happened_at }
    }
}

spec fn is_last_send(send: Entry, entries: [Entry]) -> Bool {
  every other in entries {
    if other.act is :send(_) and stands(other, entries) { not is_later(other, send) }
  }
}

// The harm to avoid is that a buoy is trusted while it may be acting on another value. Whatever
// the log held before, a setting isn't confirmed if the last thing that happened was such a send.
pub proof fn a_stray_send_is_never_hidden(
  entries: [Entry],
  restarts: Restarts,
  send: Entry,
  value: Value,
) {
  require entries.has(send) and send.act == :send(value) and stands(send, entries)
  require every entry in entries { entry.happened_at <= send.happened_at }
  claim if status_of(entries, restarts) is :confirmed { trail.wanted(entries) == value }
}

// Nor is it confirmed against the report that a reader of the log takes for the newest. They see
// times to the minute, and can't tell which were typed.
pub proof fn the_newest_report_is_never_overruled(
  entries: [Entry],
  restarts: Restarts,
  report: Entry,
  value: Value,
) {
  require entries.has(report) and report.act == :report(value) and stands(report, entries)
  require every other in entries {
    if other.act is :report(_) and other != report and stands(other, entries) {
      (minute_of(other), other.number) < (minute_of(report), report.number)
    }
  }

  claim if status_of(entries, restarts) is :confirmed { trail.wanted(entries) == value }
}

// Nor is it confirmed by a report from before a restart, whatever else the log holds.
pub proof fn a_restart_is_never_overlooked(entries: [Entry], restarts: Restarts, restart: Entry) {
  require restarts.recorded.has(restart)
  require every entry in entries {
    if entry.act is :report(_) { entry.happened_at <= restart.happened_at }
  }

  claim status_of(entries, restarts) is not :confirmed
}

// If any setting has gone back, the buoy restarted after that one's earlier report. So nothing is
// confirmed by a report from an earlier minute still, even if the return added no restart.
pub proof fn a_return_is_never_overlooked(
  entries: [Entry],
  restarts: Restarts,
  restart_trail: [Entry],
  found: [SettingReturn],
  one: SettingReturn,
) {
  require restarts.follow_from(restart_trail, found) and found.has(one)
  require one.previous.place == one.previous.at.round_down(1m) and one.report.is_after(one.previous)
  require every entry in entries {
    if entry.act is :report(_) { entry.happened_at < one.previous.place }
  }

  claim status_of(entries, restarts) is not :confirmed

  prove every entry in entries {
    if entry.act is :report(_) { not restarts.are_before(entry) }
  }
}

// Nor can any amount of sending take the place of a report.
pub proof fn sending_never_confirms(entries: [Entry], restarts: Restarts) {
  require every entry in entries { entry.act is not :report(_) }
  claim status_of(entries, restarts) is not :confirmed
}
