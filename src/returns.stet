// Finds where a buoy has gone back to an older value without being told to, as after a restart.
// returns_rule.stet says what that promises, and returns_proof.stet has the lemmas.
part returns_rule, returns_proof

import json { Json }
import ./defaults { Defaults }
import ./timeline
import ./timeline { Timeline, came_first, is_a_day_before, replaces }
import ./trail
import ./trail {
  Entry, EntryNumber, Fact, has_distinct_numbers, is_later, is_typed, minute_of, place_of, stands,
}
import ./values { Value }

// `report` is the first to show the older value again, and `previous` is the one before it. It's
// current if the buoy has reported no other value since.
pub data Return { previous: Fact, report: Fact, is_current: Bool, is_marked: Bool }

pub Return is Json { is_marked as "is_reviewed" }  // as the routes have always sent it

// Finds every return in a trail, oldest first.
pub fn all(entries: [Entry], defaults: Defaults) -> List<Return> {
  // Each is a return to an older value that no send explains.
  claim if has_distinct_numbers(entries) {
    every found in result { found.is_in(entries, defaults) } and is_oldest_first(result)
  }

  // None is left out, whatever the buoy has reported since.
  claim every previous in entries {
    every report in entries {
      if has_distinct_numbers(entries) and is_return(previous, report, entries, defaults) {
        any found in result { found.is_from(previous, report, entries) }
      }
    }
  }

  line = Timeline.of(entries)
  reports = line.reports
  wants = entries.filter(it => it.act is :want(_))
  marked = Set.of(entries.filter_map(it => if it.act is :review(number) { number } else { none }))
  last_change = reports.find_last_where(it => it.value != reports[reports.size - 1].value)
  prove if has_distinct_numbers(entries) { is_timeline_of(line, entries) }
  prove every number: EntryNumber {
    marked.has(number) == any entry in entries { entry.act == :review(number) }
  }

  prove every previous in entries {
    every report in entries {
      if has_distinct_numbers(entries) and is_return(previous, report, entries, defaults) {
        is_change(position_of(report, reports), line, previous, report, entries)
      }
    }
  } by {
    a_return_is_a_change(line, previous, report, entries, defaults)
  }

  var found = List<Return>()
  for i in 1..reports.size {
    invariant every it in found { not it.report.is_after(reports[i - 1]) }
    invariant if has_distinct_numbers(entries) {
      every it in found { it.is_in(entries, defaults) } and is_oldest_first(found)
    }

    invariant every previous in entries {
      every report in entries {
        if has_distinct_numbers(entries)
            and is_return(previous, report, entries, defaults)
            and position_of(report, reports) < i {
          any it in found { it.is_from(previous, report, entries) }
        }
      }
    }

    if not is_return_at(i, line, wants, entries, defaults) { continue }
    next = Return {
      previous: reports[i - 1],
      report: reports[i],
      is_current: last_change == i - 1,
      is_marked: marked.has(reports[i].number),
    }

    prove next.is_current == every k in i..reports.size { reports[k].value == reports[i].value }
    prove every previous in entries {
      every report in entries {
        if is_change(i, line, previous, report, entries) { next.is_from(previous, report, entries) }
      }
    } by {
      a_change_is_between_neighbors(i, line, previous, report, entries)
    }

    prove if has_distinct_numbers(entries) {
      next.is_in(entries, defaults) and reports[i].is_after(reports[i - 1])
    } by {
      a_report_is_logged(line, entries, i - 1)
      a_report_is_logged(line, entries, i)
    }

    found.push(next)
  }

  found
}

fn is_return_at(
  at: Int,
  line: Timeline,
  wants: [Entry],
  entries: [Entry],
  defaults: Defaults,
) -> Bool {
  require 1 <= at < line.reports.size
  proved require wants == entries.filter(it => it.act is :want(_))
  claim if result { line.reports[at - 1].value != line.reports[at].value }
  claim every one in entries {
    every next in entries {
      if is_change(at, line, one, next, entries) {
        result == is_return(one, next, entries, defaults)
      }
    }
  } by {
    a_change_is_between_neighbors(at, line, one, next, entries)
    a_change_is_explained_alike(at, line, one, next, entries)
    a_value_is_older_alike(at, line, one, next, entries)
  }

  (previous, value) = (line.reports[at - 1], line.reports[at].value)
  if value == previous.value or line.was_asked_for(at) { return false }
  line.was_shown_before(at)
    or defaults.has(value, line.reports[at].number)
    or line.was_sent_before(at)
    or was_replaced(value, previous.at, wants)
}

// A value that used to be wanted counts too, since a buoy may have been launched with it.
fn was_replaced(value: Value, time: Moment, wants: [Entry]) -> Bool {
  claim result == any want in wants {
    want.act == :want(value) and is_replaced_by(time, want, wants)
  }

  earlier = wants.filter(it => it.happened_at <= time and it.act == :want(value))
  first = earlier.min_by(it => it.number) else return false
  wants.any(
    it => it.happened_at <= time
      and it.act is :want(next)
      and next != value
      and it.number > first.number
  )
}

// One setting's returns that nobody has looked into. The two reports are those of the newest, and
// `numbers` has the report that showed each, newest first.
pub data Warning { previous: Fact, report: Fact, numbers: List<EntryNumber> }

pub fn warning_about(found: [Return]) -> Warning? {
  claim (result is none) == every it in found { it.is_marked }
  claim if result is some(warning) {
    every number: EntryNumber {
      warning.numbers.has(number)
        == any it in found { not it.is_marked and it.report.number == number }
    }
  }

  claim if result is some(warning) and is_oldest_first(found) {
    any newest in found {
      (newest.previous, newest.report, newest.is_marked)
          == (warning.previous, warning.report, false)
        and every it in found { it.is_marked or not it.report.is_after(newest.report) }
    }
  }

  claim if result is some(warning) and found.all_distinct(it => it.report.number) {
    warning.numbers.all_distinct(it => it)
  }

  unmarked = found.filter(it => not it.is_marked).reversed()
  newest = try unmarked.first()
  numbers = unmarked.map(it => it.report.number)
  Warning { previous: newest.previous, report: newest.report, numbers }
}
