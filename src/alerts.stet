// The settings that have gone back to an older value, until someone has looked into why.
import calls
import calls { Seen }
import server/backend { Tx, User }
import ./reversion
import ./reversion { Reversion }
import ./spelling
import ./standing
import ./standing { Standing }
import ./state { Note, State }
import ./timing

pub data Alert { key setting_id: Text, setting: Text, unit: Text, reversion: Reversion }

export query of_buoy(user: User, db: State, buoy_id: Text) -> List<Alert> {
  claim if succeeds {
    every alert in result { db.defined(alert.setting_id) is not none }
  }

  claim if succeeds {
    every id: Text {
      if db.defined(id) is some(setting) {
        (any alert in result { alert.setting_id == id })
          == (reversion.all(
            spelling.unified(setting.kind, db.trail(user, buoy_id, id))
          ).last_where(it => it.still_holds)?.is_reviewed == false)
      }
    }
  }

  // Whatever a buoy has reported since, only a mark takes away the warning about a return.
  claim if succeeds and db.is_valid() {
    every id: Text {
      if db.defined(id) is some(setting) {
        (any alert in result { alert.setting_id == id })
          == reversion.needs_looking_into(
            spelling.unified(setting.kind, db.trail(user, buoy_id, id))
          )
      }
    }
  }

  among(standing.of_buoy(user, db, buoy_id))
}

pub fn among(standings: [Standing]) -> List<Alert> {
  // There's a warning for each return that nobody has looked into, and for nothing else.
  claim every it in standings {
    if it.reversion is some(found) and not found.is_reviewed {
      any alert in result {
        alert.setting_id == it.setting.id and alert.reversion == found
      }
    }
  }

  claim every alert in result {
    not alert.reversion.is_reviewed and any it in standings {
      it.setting.id == alert.setting_id and it.reversion == alert.reversion
    }
  }

  standings.filter_map(it => {
    reversion = try it.reversion
    if reversion.is_reviewed { return none }
    Alert { setting_id: it.setting.id, setting: it.setting.name, unit: it.setting.unit, reversion }
  })
}

// A restart usually changes several settings, so they're marked together. This confirms nothing,
// so a setting that differs stays on the contact list.
export mutation review(
  user: User,
  edit db: State,
  edit tx: Tx,
  buoy_id: Text,
  seen: Seen<List<Alert>>,
  finding: Note,
) {
  state.permit(tx, :review)
  alerts = of_buoy(user, db, buoy_id)
  if alerts.is_empty() {
    fail calls.invalid("There's nothing to look into on this buoy now.")
  }

  seen.check_unchanged(alerts)

  stamp = db.new_stamp(tx, finding, timing.exactly(tx.now))
  for alert in alerts {
    db.add_entry(stamp, buoy_id, alert.setting_id, :review(alert.reversion.report.number))
  }
}
