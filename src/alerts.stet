// The settings that have gone back to an older value, until someone has looked into why.
import calls
import calls { Seen }
import server/backend { Tx, User }
import ./defaults { Defaults }
import ./returns
import ./returns { Warning }
import ./spelling
import ./standing
import ./standing { Standing }
import ./state { EntryKey, Note, Setting, State }
import ./timing
import ./trail { Entry }

pub data Alert { key setting_id: Text, setting: Text, unit: Text, warning: Warning }

export query of_buoy(user: User, db: State, buoy_id: Text) -> List<Alert> {
  claim if succeeds {
    every alert in result {
      warning_in(user, db, buoy_id, alert.setting_id) == alert.warning
    }
  }

  // Whatever a buoy has reported since, only a mark takes away the warning about a return.
  claim if succeeds and db.is_valid() {
    every id: Text {
      if db.defined(id) is some(setting) {
        (any alert in result { alert.setting_id == id })
          == needs_looking_into(setting, db.trail(user, buoy_id, id))
      }
    }
  }

  standings = standing.of_buoy(user, db, buoy_id)
  prove every it in standings {
    if db.is_valid() and db.defined(it.setting.id) is some(setting) {
      (it.warning is not none)
        == needs_looking_into(setting, db.trail(user, buoy_id, it.setting.id))
    }
  } by {
    if db.defined(it.setting.id) is some(setting) {
      entries = spelling.unified(setting.kind, db.trail(user, buoy_id, it.setting.id))
      returns.a_warning_has_every_unmarked_return(entries, Defaults(setting, none))
    }
  }

  among(standings)
}

pub fn among(standings: [Standing]) -> List<Alert> {
  // It has each setting's warning, and nothing else.
  claim every it in standings {
    if it.warning is some(warning) {
      any alert in result {
        alert.setting_id == it.setting.id and alert.warning == warning
      }
    }
  }

  claim every alert in result {
    any it in standings {
      it.setting.id == alert.setting_id and it.warning == alert.warning
    }
  }

  standings.filter_map(it => {
    warning = try it.warning
    Alert { setting_id: it.setting.id, setting: it.setting.name, unit: it.setting.unit, warning }
  })
}

// A restart usually changes several settings, so they're marked together. This confirms nothing,
// so a setting that differs stays on the contact list.
export mutation review(
  user: User,
  edit db: State,
  edit tx: Tx,
  buoy_id: Text,
  seen: Seen<List<Alert>>,
  finding: Note,
) {
  // It marks each return that the screen showed or counted, and logs nothing else.
  claim if succeeds {
    every alert in seen.value {
      alert.is_marked(alert.warning.numbers.size, db, old db, buoy_id)
    }
  }

  claim only_marks(seen.value, db, old db, buoy_id)

  state.permit(tx, :review)
  alerts = of_buoy(user, db, buoy_id)
  if alerts.is_empty() {
    fail calls.invalid("There's nothing to look into on this buoy now.")
  }

  seen.check_unchanged(alerts)

  // A trail has one entry to a number, so each of a setting's returns needs a stamp of its own.
  most = alerts.map(it => it.warning.numbers.size).max() else 0
  for place in 0..most {
    invariant db.next_number() == (old db).next_number() + place
    invariant every alert in alerts { alert.is_marked(place, db, old db, buoy_id) }
    invariant only_marks(alerts, db, old db, buoy_id)

    stamp = db.new_stamp(tx, finding, timing.exactly(tx.now))
    for done, alert in alerts {
      invariant db.next_number() == stamp.number + 1
      invariant every it in alerts { it.is_marked(place, db, old db, buoy_id) }
      invariant every it in alerts[..done] { it.is_marked(place + 1, db, old db, buoy_id) }
      invariant only_marks(alerts, db, old db, buoy_id)

      number = alert.warning.numbers.get(place) else continue
      db.add_entry(stamp, buoy_id, alert.setting_id, :review(number))
    }
  }
}

// ## Words for claims

// The first `count` of its returns have been marked, in new entries.
spec fn Alert.is_marked(self, count: Int, after: State, before: State, buoy_id: Text) -> Bool {
  every place in 0..min(count, @warning.numbers.size) {
    before.next_number() + place < after.next_number()
      and after.logged(buoy_id, @setting_id, before.next_number() + place)?.act
        == :review(@warning.numbers[place])
  }
}

spec fn only_marks(alerts: [Alert], after: State, before: State, buoy_id: Text) -> Bool {
  every key: EntryKey {
    entry = after.logged(key.0, key.1, key.2)
    entry == before.logged(key.0, key.1, key.2)
      or (key.0 == buoy_id and entry?.act is some(:review(number)) and any alert in alerts {
        alert.setting_id == key.1 and alert.warning.numbers.has(number)
      })
  }
}

spec fn warning_in(user: User, db: State, buoy_id: Text, id: Text) -> Warning? {
  setting = try db.defined(id)
  entries = spelling.unified(setting.kind, db.trail(user, buoy_id, id))
  returns.warning_about(returns.all(entries, Defaults(setting, none)))
}

spec fn needs_looking_into(setting: Setting, logged: [Entry]) -> Bool {
  entries = spelling.unified(setting.kind, logged)
  returns.needs_looking_into(entries, Defaults(setting, none))
}
