// The settings that have gone back to an older value, until someone has looked into why.
import calls
import calls { Seen }
import server/backend { Tx, User }
import ./reversion
import ./reversion { Reversion }
import ./state { Note, State }

pub data Alert { key setting_id: Text, setting: Text, unit: Text, reversion: Reversion }

export query of_buoy(user: User, db: State, buoy_id: Text) -> List<Alert> {
  _ = db.buoy(user, buoy_id)
  var alerts = List<Alert>()
  for setting_id, setting in db.all_settings(user) {
    found = reversion.current(db.trail(user, buoy_id, setting_id)) else continue
    if found.is_reviewed { continue }
    alerts.push(Alert {
      setting_id,
      setting: setting.name,
      unit: setting.kind.unit(),
      reversion: found,
    })
  }

  alerts
}

// A restart usually changes several settings, so they're marked together. This confirms nothing,
// so a setting that differs stays on the contact list.
export mutation review(
  user: User,
  edit db: State,
  edit tx: Tx,
  buoy_id: Text,
  seen: Seen<List<Alert>>,
  finding: Note,
) {
  state.permit(tx, :review)
  alerts = of_buoy(user, db, buoy_id)
  if alerts.is_empty() {
    fail calls.invalid("There's nothing to look into on this buoy now.")
  }

  seen.check_unchanged(alerts)

  stamp = db.new_stamp(tx, finding, tx.now)
  for alert in alerts {
    db.add_entry(stamp, buoy_id, alert.setting_id, :review(alert.reversion.report.number))
  }
}
