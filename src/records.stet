// What operators record by hand: the values that they sent, those that a buoy reported, and that it
// restarted.
import calls
import server/backend { Tx, User }
import ./meanings
import ./meanings { Meanings, is_as_meant, is_logged_as_meant }
import ./state { Note, State }
import ./timing
import ./timing { When }
import ./trail
import ./trail { Act, EntryNumber }
import ./values { Value }

// A blank value wasn't sent or reported.
pub data TypedValue { key setting_id: Text, value: Text = "" }
pub data Recording { rows: List<TypedValue>, when: When = :now, note: Note = "" }

// Each send, report or restart passes these checks before it's stamped.
pub fn check_can_record(user: User, db: State, tx: Tx, buoy_id: Str) {
  state.permit(tx, :record)
  _ = db.buoy(user, buoy_id)
  db.check_clock(user, buoy_id, tx.now)
}

export mutation report(
  user: User,
  edit db: State,
  edit tx: Tx,
  buoy_id: Text,
  typed_for: Meanings,
  recording: Recording,
) {
  claim if timing.may_be_a_slip(recording.when, old tx.now) { fails }
  claim is_logged_as_meant(db, old db, typed_for)

  record_values(user, edit db, tx, buoy_id, typed_for, recording, :report)
}

// For whatever was really sent, whether or not it was wanted.
export mutation send(
  user: User,
  edit db: State,
  edit tx: Tx,
  buoy_id: Text,
  typed_for: Meanings,
  recording: Recording,
) {
  claim if timing.may_be_a_slip(recording.when, old tx.now) { fails }
  claim is_logged_as_meant(db, old db, typed_for)

  record_values(user, edit db, tx, buoy_id, typed_for, recording, :send)
}

type Direction = send | report

fn record_values(
  user: User,
  edit db: State,
  tx: Tx,
  buoy_id: Str,
  typed_for: Meanings,
  recording: Recording,
  direction: Direction,
) {
  check_can_record(user, db, tx, buoy_id)
  values = read_values(user, db, recording.rows, typed_for)
  happened = match direction {
    :send => timing.of_send(recording.when, tx.now)
    :report => timing.of_report(recording.when, tx.now)
  }

  stamp = db.new_stamp(tx, recording.note, happened)
  for setting_id, value in values {
    act: Act = if direction is :send { :send(value) } else { :report(value) }
    db.add_entry(stamp, buoy_id, setting_id, act)
  }
}

// A power loss or a swapped board is recorded this way too.
export mutation restart(
  user: User,
  edit db: State,
  edit tx: Tx,
  buoy_id: Text,
  when: When,
  note: Note,
) {
  claim if succeeds {
    db.logged_restart(buoy_id, (old db).next_number())?.act == :restart
  }

  claim if timing.may_be_a_slip(when, old tx.now) { fails }

  check_can_record(user, db, tx, buoy_id)
  stamp = db.new_stamp(tx, note, timing.of_report(when, tx.now))
  db.add_restart_entry(stamp, buoy_id, :restart)
}

pub type Reason = Text
  where not it.is_blank() and it.char_count() <= 500, "Say what was wrong, in up to 500 characters."

// Strikes out some or all of the values in one send or report.
export mutation strike(
  user: User,
  edit db: State,
  edit tx: Tx,
  buoy_id: Text,
  number: EntryNumber,
  setting_ids: Set<Text>,
  reason: Reason,
) {
  state.permit(tx, :record)
  if setting_ids.is_empty() {
    fail calls.invalid("Tick the values that were recorded wrongly.")
  }

  stamp = db.new_stamp(tx, reason, timing.exactly(tx.now))
  for setting_id in setting_ids {
    if db.entry(user, buoy_id, setting_id, number).act is not :send(_) | :report(_) {
      fail calls.invalid("Only a send or a report can be struck out.")
    }

    if trail.struck_numbers(db.trail(user, buoy_id, setting_id)).has(number) {
      fail calls.invalid("That has already been struck out.")
    }

    db.add_entry(stamp, buoy_id, setting_id, :strike(number))
  }
}

export mutation strike_restart(
  user: User,
  edit db: State,
  edit tx: Tx,
  buoy_id: Text,
  number: EntryNumber,
  reason: Reason,
) {
  state.permit(tx, :record)
  entries = db.restart_trail(user, buoy_id)
  if not entries.any(it => it.number == number and it.act is :restart) {
    fail calls.not_found("That isn't a restart in this buoy's log.")
  }

  if trail.struck_numbers(entries).has(number) {
    fail calls.invalid("That has already been struck out.")
  }

  stamp = db.new_stamp(tx, reason, timing.exactly(tx.now))
  db.add_restart_entry(stamp, buoy_id, :strike(number))
}

// Returns the values by their settings' ids.
fn read_values(user: User, db: State, rows: [TypedValue], typed_for: Meanings) -> Map<Text, Value> {
  claim if succeeds {
    every id, _ in result { is_as_meant(db, id, typed_for) }
  }

  filled_in = rows.filter(row => not row.value.is_blank()).map(row => row.setting_id)
  meanings.check(user, db, filled_in, typed_for)
  var found = Map<Text, Value>()
  for i, row in rows {
    if row.value.is_blank() { continue }
    setting = db.setting(user, row.setting_id)
    if found.has(row.setting_id) { fail calls.invalid("{setting.name} is there twice.") }
    found[row.setting_id] = setting.kind.read(row.value) catch bad {
      fail calls.invalid(bad.reason, field: "rows[{i}].value")
    }
  }

  if found.is_empty() { fail calls.invalid("Enter at least one value.") }
  found
}
