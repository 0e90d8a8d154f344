// Shows that what a timeline says of two neighboring reports is what the rule says of the log, and
// that a return doesn't depend on the order of a trail's entries.
part of returns

spec fn is_timeline_of(line: Timeline, entries: [Entry]) -> Bool {
  opaque
  has_distinct_numbers(entries)
    and (every it: Fact { line.reports.has(it) == trail.reports(entries).has(it) })
    and every it: Fact { line.sends.has(it) == trail.sends(entries).has(it) }
}

// ## From a fact to its entry, and back

spec fn entry_of(fact: Fact, entries: [Entry]) -> Entry? {
  entries.first_where(it => it.number == fact.number)
}

spec fn position_of(entry: Entry, facts: [Fact]) -> Int {
  facts.find_where(it => it.number == entry.number) else -1
}

proof fn a_report_is_logged(line: Timeline, entries: [Entry], at: Int) {
  require is_timeline_of(line, entries) and 0 <= at < line.reports.size
  claim entry_of(line.reports[at], entries) is some(entry)
    and entries.has(entry)
    and line.reports[at].is_from(entry)
    and entry.act == :report(line.reports[at].value)
    and stands(entry, entries)
}

proof fn a_send_is_logged(line: Timeline, entries: [Entry], send: Fact) {
  require is_timeline_of(line, entries) and line.sends.has(send)
  claim entry_of(send, entries) is some(entry)
    and entries.has(entry)
    and send.is_from(entry)
    and entry.act == :send(send.value)
    and stands(entry, entries)
}

proof fn a_report_is_placed(line: Timeline, entries: [Entry], entry: Entry) {
  require is_timeline_of(line, entries) and entries.has(entry) and is_report(entry, entries)

  spec at = position_of(entry, line.reports)
  claim 0 <= at < line.reports.size and line.reports[at].is_from(entry)

  fact = trail.reports(entries).first_where(it => it.is_from(entry)) else return
  prove line.reports.has(fact)
  a_report_is_logged(line, entries, at)
}

proof fn a_send_is_placed(line: Timeline, entries: [Entry], entry: Entry) {
  require is_timeline_of(line, entries) and entries.has(entry)
  require entry.act is :send(_) and stands(entry, entries)

  spec at = position_of(entry, line.sends)
  claim 0 <= at < line.sends.size and line.sends[at].is_from(entry)

  fact = trail.sends(entries).first_where(it => it.is_from(entry)) else return
  prove line.sends.has(fact)
  a_send_is_logged(line, entries, line.sends[at])
}

proof fn sends_have_no_ties(line: Timeline, entries: [Entry]) {
  require is_timeline_of(line, entries)
  claim timeline.has_no_ties(line.sends)
}

// ## One change of value

// The entries are the report at this position and the one before it, which has another value.
spec fn is_change(
  at: Int,
  line: Timeline,
  previous: Entry,
  report: Entry,
  entries: [Entry],
) -> Bool {
  is_timeline_of(line, entries)
    and has_distinct_numbers(entries)
    and 1 <= at < line.reports.size
    and entries.has(previous)
    and entries.has(report)
    and line.reports[at - 1].is_from(previous)
    and line.reports[at].is_from(report)
    and line.reports[at - 1].value != line.reports[at].value
}

proof fn a_change_is_between_neighbors(
  at: Int,
  line: Timeline,
  previous: Entry,
  report: Entry,
  entries: [Entry],
) {
  require is_change(at, line, previous, report, entries)
  claim previous.act == :report(line.reports[at - 1].value)
  claim report.act == :report(line.reports[at].value)
  claim is_next_report(previous, report, entries)
  claim still_holds(report, entries)
    == every k in at..line.reports.size { line.reports[k].value == line.reports[at].value }

  a_report_is_logged(line, entries, at - 1)
  a_report_is_logged(line, entries, at)
  prove every other in entries {
    if is_report(other, entries) { not (is_later(other, previous) and is_later(report, other)) }
  } by {
    a_report_is_placed(line, entries, other)
  }

  prove every k in at..line.reports.size {
    if still_holds(report, entries) { line.reports[k].value == line.reports[at].value }
  } by {
    a_report_is_logged(line, entries, k)
  }

  prove every other in entries {
    if is_report(other, entries) and is_later(other, report) and other.act != report.act {
      any k in at..line.reports.size { line.reports[k].value != line.reports[at].value }
    }
  } by {
    a_report_is_placed(line, entries, other)
  }
}

proof fn sends_come_first_alike(send: Fact, sent: Entry, report: Fact, reported: Entry) {
  require send.is_from(sent) and report.is_from(reported)
  claim came_first(send, report) == is_sent_by(sent, reported)
}

proof fn a_waiting_send_explains(
  at: Int,
  line: Timeline,
  previous: Entry,
  report: Entry,
  entries: [Entry],
  send: Fact,
  sent: Entry,
) {
  require is_change(at, line, previous, report, entries) and send.is_from(sent)
  require line.sends.has(send) and send.value == line.reports[at].value
  require is_waiting(sent, send.value, previous, entries)
    and not has_lapsed(sent, previous, entries)
  require entries.has(sent) and is_sent_by(sent, report)
  claim line.explains(send, at)

  a_report_is_logged(line, entries, at - 1)
  prove every k in 0..at {
    if came_first(send, line.reports[k]) {
      line.reports[k].value != send.value
        and not is_a_day_before(line.reports[k], line.reports[at - 1])
    }
  } by {
    if entry_of(line.reports[k], entries) is some(other) {
      sends_come_first_alike(send, sent, line.reports[k], other)
    }
  }

  prove every other in line.sends {
    not (other.is_after(send) and replaces(other, send.value, line.reports[at - 1]))
  } by {
    a_send_is_logged(line, entries, other)
    if entry_of(other, entries) is some(entry) {
      sends_come_first_alike(other, entry, line.reports[at - 1], previous)
    }
  }
}

proof fn an_explaining_send_is_waiting(
  at: Int,
  line: Timeline,
  previous: Entry,
  report: Entry,
  entries: [Entry],
  send: Fact,
  sent: Entry,
) {
  require is_change(at, line, previous, report, entries) and send.is_from(sent)
  require line.explains(send, at)
  claim is_sent_by(sent, report) and is_waiting(sent, send.value, previous, entries)
  claim not has_lapsed(sent, previous, entries)

  prove every other in entries {
    if is_report(other, entries) and is_sent_by(sent, other) and is_later(previous, other) {
      other.act != :report(send.value) and place_of(previous) - place_of(other) < 24h
    }
  } by {
    a_report_is_placed(line, entries, other)
  }

  prove every other in entries {
    if other.act is :send(value) and stands(other, entries) and value != send.value {
      not (is_later(other, sent) and is_sent_by(other, previous))
    }
  } by {
    a_send_is_placed(line, entries, other)
  }
}

proof fn a_change_is_explained_alike(
  at: Int,
  line: Timeline,
  previous: Entry,
  report: Entry,
  entries: [Entry],
) {
  require is_change(at, line, previous, report, entries)

  spec value = line.reports[at].value
  claim line.was_asked_for(at) == is_explained(value, previous, report, entries)

  sends_have_no_ties(line, entries)
  prove every send in line.sends {
    if line.explains(send, at) { is_explained(value, previous, report, entries) }
  } by {
    a_send_is_logged(line, entries, send)
    if entry_of(send, entries) is some(sent) {
      an_explaining_send_is_waiting(at, line, previous, report, entries, send, sent)
    }
  }

  prove every sent in entries {
    if sent.act == :send(value)
        and stands(sent, entries)
        and is_sent_by(sent, report)
        and is_waiting(sent, value, previous, entries)
        and not has_lapsed(sent, previous, entries) {
      line.was_asked_for(at)
    }
  } by {
    a_send_is_placed(line, entries, sent)
    a_waiting_send_explains(
      at,
      line,
      previous,
      report,
      entries,
      line.sends[position_of(sent, line.sends)],
      sent,
    )
  }
}

proof fn a_value_is_older_alike(
  at: Int,
  line: Timeline,
  previous: Entry,
  report: Entry,
  entries: [Entry],
) {
  require is_change(at, line, previous, report, entries)

  spec value = line.reports[at].value
  claim is_older(value, previous, entries)
    == (line.was_shown_before(at) or line.was_sent_before(at) or any want in entries {
      want.act == :want(value) and is_replaced_by(previous.happened_at, want, entries)
    })

  a_report_is_logged(line, entries, at - 1)
  prove every k in 0..at {
    if line.reports[k].value == value { is_older(value, previous, entries) }
  } by {
    a_report_is_logged(line, entries, k)
  }

  prove every send in line.sends {
    if send.value == value and came_first(send, line.reports[at - 1]) {
      is_older(value, previous, entries)
    }
  } by {
    a_send_is_logged(line, entries, send)
  }

  prove every other in entries {
    if other.act == :report(value) and stands(other, entries) and is_later(previous, other) {
      line.was_shown_before(at)
    }
  } by {
    a_report_is_placed(line, entries, other)
  }

  prove every sent in entries {
    if sent.act == :send(value) and stands(sent, entries) and is_sent_by(sent, previous) {
      line.was_sent_before(at)
    }
  } by {
    a_send_is_placed(line, entries, sent)
  }
}

// ## All of them

// Each return is at a change of value in the timeline.
proof fn a_return_is_a_change(
  line: Timeline,
  previous: Entry,
  report: Entry,
  entries: [Entry],
  defaults: Defaults,
) {
  require is_timeline_of(line, entries)
  require entries.has(previous)
    and entries.has(report)
    and is_return(previous, report, entries, defaults)
  claim is_change(position_of(report, line.reports), line, previous, report, entries)

  spec at = position_of(report, line.reports)
  a_report_is_placed(line, entries, previous)
  a_report_is_placed(line, entries, report)
  a_report_is_logged(line, entries, at - 1)
  prove entry_of(line.reports[at - 1], entries) == previous
}

// ## The same entries in another order

// A return is still found if the entries come in another order, and if more defaults count.
pub proof fn a_return_is_found_again(
  one: [Entry],
  defaults: Defaults,
  another: [Entry],
  other_defaults: Defaults,
  found: Return,
) {
  require has_distinct_numbers(one) and trail.are_same_entries(one, another)
  require all(one, defaults).has(found)
  require if defaults.count_for(found.report.value, found.report.number) {
    other_defaults.count_for(found.report.value, found.report.number)
  }

  claim all(another, other_defaults).has(found)

  trail.order_is_ignored(one, another)
  prove found.is_in(one, defaults)
  previous = entry_of(found.previous, one) else return
  report = entry_of(found.report, one) else return
  prove found.is_from(previous, report, one) and is_return(previous, report, one, defaults)
  a_return_ignores_order(previous, report, one, another, defaults)
  prove is_return(previous, report, another, other_defaults)
  prove every it: Entry { stands(it, one) == stands(it, another) }
  prove found.is_from(previous, report, another)
}

proof fn a_return_ignores_order(
  previous: Entry,
  report: Entry,
  one: [Entry],
  another: [Entry],
  defaults: Defaults,
) {
  require trail.are_same_entries(one, another) and is_return(previous, report, one, defaults)
  claim is_return(previous, report, another, defaults)

  :report(value) = report.act else return
  prove every it: Entry { stands(it, one) == stands(it, another) }
  prove is_next_report(previous, report, another)
  prove defaults.count_for(value, report.number) or is_older(value, previous, another)
  prove every send in another {
    if is_waiting(send, value, previous, another) { is_waiting(send, value, previous, one) }
  }

  prove every send in another {
    if has_lapsed(send, previous, one) { has_lapsed(send, previous, another) }
  }

  prove not is_explained(value, previous, report, another)
}
