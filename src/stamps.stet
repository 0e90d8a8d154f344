// Adds to the log. Each entry is stamped with its number, its author and its times.
part of state

// What the entries that are recorded together have in common.
pub data Stamp { number: EntryNumber, author_id: Text, happened: Happened, now: Moment, note: Note }

pub fn State.new_stamp(edit self, tx: Tx, note: Note, happened: Happened) -> Stamp {
  Stamp { number: @new_number(), author_id: tx.user_id, happened, now: tx.now, note }
}

pub fn State.new_number(edit self) -> EntryNumber {
  @last_number += 1
  @last_number
}

pub fn State.add_entry(
  edit self,
  stamp: Stamp,
  buoy_id: Str,
  setting_id: Str,
  take act: Act,
  copied_from: EntryNumber? = none,
) {
  @log.insert((buoy_id, setting_id, stamp.number), stamp.entry(act, copied_from))
}

pub fn State.add_restart_entry(edit self, stamp: Stamp, buoy_id: Str, take act: Act) {
  @restart_log.insert((buoy_id, stamp.number), stamp.entry(act, none))
}

fn Stamp.entry(self, take act: Act, copied_from: EntryNumber?) -> Entry {
  Entry {
    number: @number,
    act,
    happened_at: @happened.at,
    recorded_at: @now,
    author_id: @author_id,
    note: @note,
    copied_from,
    is_time_typed: @happened.is_typed,
  }
}
