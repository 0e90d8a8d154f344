// Finds where a buoy has gone back to an older value without being told to, as after a restart.
import ./trail
import ./trail { Entry, EntryNumber, Fact }
import ./values { Value }

// `report` is the first to show the older value again, and `previous` is the one before it.
pub data Reversion { previous: Fact, report: Fact, is_reviewed: Bool }

// Returns the reversion that led to the buoy's latest value, if one did.
pub fn current(entries: [Entry]) -> Reversion? {
  claim if result is some(found) {
    trail.latest(trail.reports(entries))?.value == found.report.value
      and found.previous.value != found.report.value
  }

  reports = trail.reports(entries)
  value = try trail.latest(reports)?.value
  previous = try trail.latest(reports.filter(report => report.value != value))
  since = reports.filter(report => report.value == value and not previous.is_after(report))
  between(previous, try since.min_by(report => (report.at, report.number)), entries)
}

// A buoy that reported a value, then another, and now reports the first again, is always pointed
// out if that value was never sent to it.
pub proof fn an_unasked_return_is_found(entries: [Entry], first: Fact, other: Fact) {
  require trail.reports(entries).has(first) and trail.reports(entries).has(other)
  require other.is_after(first) and other.value != first.value
  require trail.latest(trail.reports(entries))?.value == first.value
  require every entry in entries { entry.act != :send(first.value) }
  claim current(entries) is not none
}

// Returns whether the entry with this number is a report that was the first to show a reversion.
pub fn starts_at(entries: [Entry], number: EntryNumber) -> Bool {
  reports = trail.reports(entries)
  report = reports.first_where(it => it.number == number) else return false
  previous = trail.latest(reports.filter(it => report.is_after(it))) else return false
  previous.value != report.value and between(previous, report, entries) is not none
}

fn between(previous: Fact, report: Fact, entries: [Entry]) -> Reversion? {
  if not is_older_value(report, previous, entries) or was_asked_for(report, previous, entries) {
    return none
  }

  Reversion { previous, report, is_reviewed: entries.any(it => it.act == :review(report.number)) }
}

fn is_older_value(report: Fact, previous: Fact, entries: [Entry]) -> Bool {
  trail.reports(entries).any(it => it.value == report.value and previous.is_after(it))
    or trail.sends(entries).any(it => it.value == report.value and came_first(it, previous))
    or was_replaced(report.value, entries.filter(entry => entry.happened_at <= previous.at))
}

// A value that used to be wanted counts too, since a buoy may have been launched with it.
fn was_replaced(value: Value, earlier: [Entry]) -> Bool {
  first = earlier.filter(it => it.act == :want(value)).min_by(it => it.number) else return false
  earlier.any(it => it.act is :want(next) and next != value and it.number > first.number)
}

fn was_asked_for(report: Fact, previous: Fact, entries: [Entry]) -> Bool {
  trail.sends(entries).any(send => {
    send.value == report.value
      and came_first(send, report)
      and not is_spent(send, previous, entries)
  })
}

// A command can take effect late. But not once the buoy has shown its value, or been sent another.
fn is_spent(send: Fact, until: Fact, entries: [Entry]) -> Bool {
  shown = trail.reports(entries).filter(report => report.value == send.value)
  replaced = trail.sends(entries).filter(other => other.value != send.value)
  shown.any(report => came_first(send, report) and until.is_after(report))
    or replaced.any(other => other.is_after(send) and came_first(other, until))
}

// A send and the buoy's answer are often typed in for one minute, so here such a send counts as the
// earlier. Otherwise it would seem to be waiting still, and would explain a return long afterwards.
fn came_first(send: Fact, report: Fact) -> Bool {
  is_in_doubt = (send.is_backdated or report.is_backdated)
    and send.at.round_down(1m) == report.at.round_down(1m)
  is_in_doubt or report.is_after(send)
}
