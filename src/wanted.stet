// What engineers want on each buoy.
import calls { Edit }
import server/backend { Tx, User }
import ./meanings
import ./meanings { Meanings, is_as_meant, is_logged_as_meant }
import ./state { Note, State }
import ./timing
import ./trail
import ./values { Kind, Value }

// A blank value means that nothing is wanted.
pub data WantedValue { key setting_id: Text, value: Text }
pub data Plan { rows: List<WantedValue> }

export query plan(user: User, db: State, buoy_id: Text) -> Plan {
  _ = db.buoy(user, buoy_id)
  Plan {
    rows: db.all_settings(user).map((setting_id, _) => WantedValue {
      setting_id,
      value: trail.wanted(db.trail(user, buoy_id, setting_id)) else "",
    }),
  }
}

// Logs the values that differ from what was wanted before, and no others.
export mutation change(
  user: User,
  edit db: State,
  edit tx: Tx,
  buoy_id: Text,
  typed_for: Meanings,
  edited: Edit<Plan>,
  reason: Note,
) -> Plan {
  claim is_logged_as_meant(db, old db, typed_for)

  state.permit(tx, :plan)
  typed = edited.over(plan(user, db, buoy_id))
  filled_in = typed.rows.filter(row => not row.value.is_blank()).map(row => row.setting_id)
  meanings.check(user, db, filled_in, typed_for)
  var changes = Map<Text, Value?>()
  for i, row in typed.rows {
    invariant every id, value in changes { value is none or is_as_meant(db, id, typed_for) }

    value = read_value(db.setting(user, row.setting_id).kind, row.value, "rows[{i}].value")
    if value != trail.wanted(db.trail(user, buoy_id, row.setting_id)) {
      changes[row.setting_id] = value
    }
  }

  stamp = db.new_stamp(tx, reason, timing.exactly(tx.now))
  for setting_id, value in changes { db.add_entry(stamp, buoy_id, setting_id, :want(value)) }

  plan(user, db, buoy_id)
}

fn read_value(kind: Kind, typed: Str, field: Str) -> Value? {
  if typed.is_blank() { return none }
  kind.read_wanted(typed) catch bad { fail calls.invalid(bad.reason, field: field) }
}
