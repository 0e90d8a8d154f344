// When a buoy restarted. That can put every setting back at once, so nothing that the buoy said or
// was sent before it is trusted.
import ./trail
import ./trail { Entry, Fact, is_typed, minute_of, place_of, stands }

// A return, and the setting that it's in. It leaves out whether the return is current or marked,
// since a restart mustn't depend on either.
pub data SettingReturn { setting_id: Text, previous: Fact, report: Fact }

// A suspected restart is just before the report that showed its return.
pub data Restarts { recorded: List<Entry> = [], suspected: List<SettingReturn> = [] }

// `found` has the returns of all the buoy's settings, in any order.
pub fn Restarts.of(restart_trail: [Entry], take found: List<SettingReturn>) -> Restarts {
  claim if has_no_ties(old found) { result.follow_from(restart_trail, old found) }

  struck = trail.struck_numbers(restart_trail)
  var recorded = restart_trail.filter(it => it.act is :restart and not struck.has(it.number))
  recorded.sort_by(it => it.happened_at)
  found.sort_by(it => (it.report.place, it.report.number, it.setting_id[..]))

  // One restart often shows in several reports. If any of the suspected ones so far lies between a
  // return's reports, the last one does.
  var suspected = List<SettingReturn>()
  for done, it in found {
    invariant every other in suspected {
      suspected.last() is some(last) and not is_older(last, other)
    }

    invariant every other in suspected { found[..done].has(other) }
    invariant every other in found[..done] {
      if has_no_ties(found) {
        suspected.has(other) == not is_accounted_for(other, recorded, suspected)
      }
    }

    if suspected.last() is some(last) and last.report.is_after(it.previous) { continue }
    if not is_recorded_between(it.previous, it.report, recorded) { suspected.push(it) }
  }

  Restarts { recorded, suspected }
}

fn is_recorded_between(previous: Fact, report: Fact, recorded: [Entry]) -> Bool {
  proved require every i in 0..recorded.size {
    every k in 0..i { recorded[k].happened_at <= recorded[i].happened_at }
  }

  claim result == any restart in recorded { lies_between(restart, previous, report) }

  end = recorded.partition_point(it => it.happened_at < report.at)
  start = recorded[..end].partition_point(it => previous.at - it.happened_at >= 1m)
  recorded[start..end].any(it => is_since(report, it) and not is_since(previous, it))
}

// A typed time only gives the minute, and a doubt mustn't confirm a setting.
fn is_since(fact: Fact, restart: Entry) -> Bool {
  claim result == counts_as_later(fact.at, fact.is_time_typed, restart)

  is_exact = not fact.is_time_typed and not restart.has_typed_time()
  restart.happened_at < if is_exact { fact.at } else { fact.at.round_down(1m) }
}

pub fn Restarts.are_before_report(self, report: Fact) -> Bool {
  @recorded.all(it => is_since(report, it)) and @suspected.all(it => not it.report.is_after(report))
}

pub fn Restarts.are_before_send(self, send: Fact) -> Bool {
  @recorded.all(it => is_since(send, it)) and @suspected.all(it => send.at >= it.report.at)
}

// Returns the newest restart's time, and if that's only suspected, the id of the setting that went
// back.
pub fn Restarts.newest(self) -> (Moment, Text?)? {
  if @suspected.last() is some(last) and @recorded.all(it => is_since(last.report, it)) {
    return (last.report.at, last.setting_id)
  }

  (try @recorded.map(it => it.happened_at).max(), none)
}

// ## The rule
// These share nothing with the code above, so that a slip there can't change both.

pub spec fn Restarts.follow_from(self, restart_trail: [Entry], returns: [SettingReturn]) -> Bool {
  opaque
  (every it: Entry {
    @recorded.has(it)
      == (restart_trail.has(it) and it.act is :restart and stands(it, restart_trail))
  })
    and every it: SettingReturn {
      @suspected.has(it) == (returns.has(it) and not is_accounted_for(it, @recorded, @suspected))
    }
}

// A recorded restart, or that of an older return, lies between its two reports.
spec fn is_accounted_for(it: SettingReturn, recorded: [Entry], suspected: [SettingReturn]) -> Bool {
  (any restart in recorded { lies_between(restart, it.previous, it.report) })
    or any other in suspected {
      is_older(other, it)
        and (it.previous.place, it.previous.number) < (other.report.place, other.report.number)
    }
}

spec fn is_older(one: SettingReturn, another: SettingReturn) -> Bool {
  (one.report.place, one.report.number, one.setting_id)
    < (another.report.place, another.report.number, another.setting_id)
}

// A saved log's returns are like this, since a report has one value for a setting.
pub spec fn has_no_ties(found: [SettingReturn]) -> Bool {
  every one in found {
    every another in found {
      one == another or is_older(one, another) or is_older(another, one)
    }
  }
}

spec fn lies_between(restart: Entry, previous: Fact, report: Fact) -> Bool {
  counts_as_later(report.at, report.is_time_typed, restart)
    and not counts_as_later(previous.at, previous.is_time_typed, restart)
}

// It happened later, and if either time was typed, they don't share a minute.
spec fn counts_as_later(at: Moment, is_time_typed: Bool, restart: Entry) -> Bool {
  at > restart.happened_at
    and not (at.micros().floor_div(60_000_000) == minute_of(restart)
      and (is_time_typed or is_typed(restart)))
}

// The send or the report is since every restart.
pub spec fn Restarts.are_before(self, entry: Entry) -> Bool {
  (every it in @recorded { counts_as_later(entry.happened_at, is_typed(entry), it) })
    and every it in @suspected {
      if entry.act is :report(_) {
        (it.report.place, it.report.number) <= (place_of(entry), entry.number)
      } else {
        it.report.at <= entry.happened_at
      }
    }
}

pub spec fn Restarts.are_same_as(self, other: Restarts) -> Bool {
  trail.are_same_entries(@recorded, other.recorded)
    and every it: SettingReturn { @suspected.has(it) == other.suspected.has(it) }
}

// The rule refers to its own answer, but only one answer fits it.
pub proof fn the_rule_has_one_answer(
  restart_trail: [Entry],
  found: [SettingReturn],
  one: Restarts,
  another: Restarts,
) {
  require one.follow_from(restart_trail, found) and another.follow_from(restart_trail, found)
  claim one.are_same_as(another)

  // They can't differ on a return without differing on an older one.
  disputed = found.filter(it => one.suspected.has(it) != another.suspected.has(it))
  oldest = disputed.min_by(it => (it.report.place, it.report.number, it.setting_id[..])) else return
  prove every it in found {
    if is_older(it, oldest) { one.suspected.has(it) == another.suspected.has(it) }
  }

  prove is_accounted_for(oldest, one.recorded, one.suspected)
    == is_accounted_for(oldest, another.recorded, another.suspected)
}
