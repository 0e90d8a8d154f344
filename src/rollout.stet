// One setting across the fleet, where an engineer can want a value on several buoys at once.
import calls
import fields
import server/backend { Tx, User }
import ./buoys
import ./catalog { SettingInfo }
import ./logbook { Logbook }
import ./meanings
import ./meanings { Meanings, is_logged_as_meant }
import ./standing { Standing }
import ./state { Note, State }
import ./timing
import ./trail

pub data BuoyRow { buoy_id: Text, buoy: Text, standing: Standing }

pub BuoyRow is fields.Fields

pub data Rollout { setting: SettingInfo, rows: List<BuoyRow> }

export query of_setting(user: User, db: State, setting_id: Text) -> Rollout {
  setting = db.setting(user, setting_id)
  rows = buoys.named(user, db).map(buoy => {
    book = Logbook(user, db, buoy.id)
    BuoyRow {
      buoy_id: buoy.id,
      buoy: buoy.name,
      standing: Standing(db, book, book.chapter(setting_id)),
    }
  })

  Rollout { setting: SettingInfo(setting_id, setting), rows }
}

// A buoy that an engineer ticked, and what their screen showed as wanted on it.
pub data Target { buoy_id: Text, was: Text? }

// Changes all of the buoys, or none if someone else has changed one since it was ticked.
export mutation want_on_each(
  user: User,
  edit db: State,
  edit tx: Tx,
  setting_id: Text,
  targets: List<Target>,
  typed_for: Meanings,
  value: Text,
  reason: Note,
) {
  claim is_logged_as_meant(db, old db, typed_for)

  state.permit(tx, :plan)
  if targets.is_empty() { fail calls.invalid("Tick the buoys that this is for.") }
  meanings.check(user, db, [setting_id], typed_for)
  kind = db.setting(user, setting_id).kind
  new_value = kind.read_wanted(value) catch bad { fail calls.invalid(bad.reason, field: "value") }

  stamp = db.new_stamp(tx, reason, timing.exactly(tx.now))
  for target in targets {
    name = db.buoy(user, target.buoy_id).name
    old_value = trail.wanted(db.trail(user, target.buoy_id, setting_id))
    if old_value == new_value { continue }
    if old_value != target.was {
      fail calls.invalid(
        "What's wanted on {name} has changed since you ticked it, so nothing was saved. Check it, and tick it again."
      )
    }

    db.add_entry(stamp, target.buoy_id, setting_id, :want(new_value))
  }
}
