// Keeps a buoy's records in order, even if the server's clock is put back.
part of state

// Each send, report or restart is checked by this. If the clock has been put back, a new one would
// be dated before what it follows, and so would be ignored.
pub fn State.check_clock(self, reader: User, buoy_id: Str, now: Moment) {
  claim if @is_valid() { succeeds == @has_nothing_after(now, buoy_id) }

  latest = @ahead_of(reader, buoy_id, now).max_by(it => (it.happened_at, it.number)) else return
  what = match latest.act {
    :send(_) => "send"
    :report(_) => "report"
    else => "restart"
  }

  fail calls.invalid(
    "Nothing was saved. This buoy has a {what} dated {dates.day_and_time(latest.happened_at)}, which is later than the server's clock. Wait until then, or strike it out and record it again."
  )
}

// Returns the buoy's sends, reports and restarts that are dated after now, and aren't struck out.
fn State.ahead_of(self, reader: User, buoy_id: Str, now: Moment) -> List<Entry> {
  claim if @is_valid() { result.is_empty() == @has_nothing_after(now, buoy_id) }

  // There's usually nothing, so the index saves reading the buoy's log.
  later = @log.all_by(it => it.dated).under(buoy_id).after((buoy_id, now)).keys()
  prove every key: EntryKey {
    if key.0 == buoy_id and @log.row(key) is some(entry) and tells_of_the_buoy(entry) {
      entry.happened_at <= now or later.has(key)
    }
  }

  setting_ids = Set.of(later.map(key => key.1))
  prove every id: Text {
    setting_ids.has(id) or @has_no_record_after(now, buoy_id, id)
  }

  var ahead = @restarts_ahead_of(reader, buoy_id, now)
  for setting_id in setting_ids {
    invariant if @is_valid() {
      ahead.is_empty()
        == (@has_no_restart_after(now, buoy_id)
          and every id: Text { _rest.has(id) or @has_no_record_after(now, buoy_id, id) })
    }

    ahead.append(@records_ahead_of(reader, buoy_id, setting_id, now))
  }

  ahead
}

fn State.records_ahead_of(self, reader: User, buoy_id: Str, id: Str, now: Moment) -> List<Entry> {
  claim if @is_valid() { result.is_empty() == @has_no_record_after(now, buoy_id, id) }

  entries = @trail(reader, buoy_id, id)
  trail.dated_after(entries, now)
}

fn State.restarts_ahead_of(self, reader: User, buoy_id: Str, now: Moment) -> List<Entry> {
  claim if @is_valid() { result.is_empty() == @has_no_restart_after(now, buoy_id) }

  entries = @restart_trail(reader, buoy_id)
  trail.dated_after(entries, now)
}

// ## Words for claims

// `State.rules` shows this of each change too, whatever the clock does. A new send, report or
// restart isn't recorded before any of that buoy's that still stand, nor if it's "Just now", dated
// before one.
spec fn State.keeps_time_since(self, earlier: State) -> Bool {
  (every key: EntryKey {
    if earlier.log.row(key) is none and @log.row(key) is some(entry) {
      earlier.has_room_for(entry, key.0)
    }
  })
    and every key: (Text, Int) {
      if earlier.restart_log.row(key) is none and @restart_log.row(key) is some(entry) {
        earlier.has_room_for(entry, key.0)
      }
    }
}

// A new entry has the flag. Going by its times too would let off a "Just now" that's dated early.
spec fn State.has_room_for(self, entry: Entry, buoy_id: Text) -> Bool {
  time = if entry.is_time_typed { entry.recorded_at } else { entry.happened_at }
  if tells_of_the_buoy(entry) { @has_nothing_after(time, buoy_id) }
}

spec fn tells_of_the_buoy(entry: Entry) -> Bool { entry.act is :send(_) | :report(_) | :restart }

// Each of the buoy's sends, reports and restarts that's dated later has been struck out.
spec fn State.has_nothing_after(self, time: Moment, buoy_id: Text) -> Bool {
  @has_no_restart_after(time, buoy_id)
    and every setting_id: Text { @has_no_record_after(time, buoy_id, setting_id) }
}

spec fn State.has_no_record_after(self, time: Moment, buoy_id: Text, setting_id: Text) -> Bool {
  every entry: Entry {
    if @logged(buoy_id, setting_id, entry.number) == entry and tells_of_the_buoy(entry) {
      entry.happened_at <= time or @is_struck(buoy_id, setting_id, entry)
    }
  }
}

spec fn State.has_no_restart_after(self, time: Moment, buoy_id: Text) -> Bool {
  every entry: Entry {
    if @logged_restart(buoy_id, entry.number) == entry and tells_of_the_buoy(entry) {
      entry.happened_at <= time or @is_struck_restart(buoy_id, entry)
    }
  }
}

spec fn State.is_struck(self, buoy_id: Text, setting_id: Text, entry: Entry) -> Bool {
  any at: EntryNumber {
    @logged(buoy_id, setting_id, at)?.act == :strike(entry.number)
  }
}

spec fn State.is_struck_restart(self, buoy_id: Text, entry: Entry) -> Bool {
  any at: EntryNumber { @logged_restart(buoy_id, at)?.act == :strike(entry.number) }
}
