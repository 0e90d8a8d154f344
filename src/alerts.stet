// The settings that have gone back to an older value, until someone has looked into why.
import calls
import calls { Seen }
import server/backend { Tx, User }
import ./reversion
import ./reversion { Warning }
import ./spelling
import ./standing
import ./standing { Standing }
import ./state { Note, State }
import ./timing

pub data Alert { key setting_id: Text, setting: Text, unit: Text, warning: Warning }

export query of_buoy(user: User, db: State, buoy_id: Text) -> List<Alert> {
  claim if succeeds {
    every alert in result {
      warning_in(user, db, buoy_id, alert.setting_id) == alert.warning
    }
  }

  // Whatever a buoy has reported since, only a mark takes away the warning about a return.
  claim if succeeds and db.is_valid() {
    every id: Text {
      if db.defined(id) is some(setting) {
        (any alert in result { alert.setting_id == id }) == reversion.needs_looking_into(
          spelling.unified(setting.kind, db.trail(user, buoy_id, id))
        )
      }
    }
  }

  among(standing.of_buoy(user, db, buoy_id))
}

pub fn among(standings: [Standing]) -> List<Alert> {
  // It has each setting's warning, and nothing else.
  claim every it in standings {
    if it.warning is some(warning) {
      any alert in result {
        alert.setting_id == it.setting.id and alert.warning == warning
      }
    }
  }

  claim every alert in result {
    any it in standings {
      it.setting.id == alert.setting_id and it.warning == alert.warning
    }
  }

  standings.filter_map(it => {
    warning = try it.warning
    Alert { setting_id: it.setting.id, setting: it.setting.name, unit: it.setting.unit, warning }
  })
}

// A restart usually changes several settings, so they're marked together. This confirms nothing,
// so a setting that differs stays on the contact list.
export mutation review(
  user: User,
  edit db: State,
  edit tx: Tx,
  buoy_id: Text,
  seen: Seen<List<Alert>>,
  finding: Note,
) {
  state.permit(tx, :review)
  alerts = of_buoy(user, db, buoy_id)
  if alerts.is_empty() {
    fail calls.invalid("There's nothing to look into on this buoy now.")
  }

  seen.check_unchanged(alerts)

  // A trail has one entry to a number, so each of a setting's returns needs a stamp of its own.
  for place in 0..(alerts.map(it => it.warning.numbers.size).max() else 0) {
    stamp = db.new_stamp(tx, finding, timing.exactly(tx.now))
    for alert in alerts {
      number = alert.warning.numbers.get(place) else continue
      db.add_entry(stamp, buoy_id, alert.setting_id, :review(number))
    }
  }
}

spec fn warning_in(user: User, db: State, buoy_id: Text, id: Text) -> Warning? {
  setting = try db.defined(id)
  reversion.warning_about(
    reversion.all(spelling.unified(setting.kind, db.trail(user, buoy_id, id)))
  )
}
