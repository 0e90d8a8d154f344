// A buoy's warnings, and marking their returns as looked into. This file and `review` keep their
// older names, since those make the routes' addresses.
import calls
import calls { Seen }
import server/backend { Tx, User }
import ./defaults { Defaults }
import ./returns
import ./returns { Warning }
import ./spelling
import ./standing
import ./standing { Standing }
import ./state { EntryKey, Note, Setting, State }
import ./timing
import ./trail { Entry }

// A warning, with what a screen needs to name its setting.
pub data SettingWarning { key setting_id: Text, setting: Text, unit: Text, warning: Warning }

export query of_buoy(user: User, db: State, buoy_id: Text) -> List<SettingWarning> {
  claim if succeeds {
    every shown in result {
      warning_in(user, db, buoy_id, shown.setting_id) == shown.warning
    }
  }

  // Whatever a buoy has reported since, only a mark takes away the warning about a return.
  claim if succeeds and db.is_valid() {
    every id: Text {
      if db.defined(id) is some(setting) {
        (any shown in result { shown.setting_id == id })
          == needs_looking_into(setting, db.trail(user, buoy_id, id))
      }
    }
  }

  standings = standing.of_buoy(user, db, buoy_id)
  prove every it in standings {
    if db.is_valid() and db.defined(it.setting.id) is some(setting) {
      (it.warning is not none)
        == needs_looking_into(setting, db.trail(user, buoy_id, it.setting.id))
    }
  } by {
    if db.defined(it.setting.id) is some(setting) {
      entries = spelling.unified(setting.kind, db.trail(user, buoy_id, it.setting.id))
      returns.a_warning_has_every_unmarked_return(entries, Defaults(setting, none))
    }
  }

  among(standings)
}

pub fn among(standings: [Standing]) -> List<SettingWarning> {
  // It has each setting's warning, and nothing else.
  claim every it in standings {
    if it.warning is some(warning) {
      any shown in result {
        shown.setting_id == it.setting.id and shown.warning == warning
      }
    }
  }

  claim every shown in result {
    any it in standings {
      it.setting.id == shown.setting_id and it.warning == shown.warning
    }
  }

  standings.filter_map(it => {
    warning = try it.warning
    SettingWarning {
      setting_id: it.setting.id,
      setting: it.setting.name,
      unit: it.setting.unit,
      warning,
    }
  })
}

// A restart usually changes several settings, so they're marked together. This confirms nothing,
// so a setting that differs stays on the contact list.
export mutation review(
  user: User,
  edit db: State,
  edit tx: Tx,
  buoy_id: Text,
  seen: Seen<List<SettingWarning>>,
  finding: Note,
) {
  // It marks each return that the screen showed or counted, and logs nothing else.
  claim if succeeds {
    every shown in seen.value {
      shown.has_marks(shown.warning.numbers.size, db, old db, buoy_id)
    }
  }

  claim only_marks(seen.value, db, old db, buoy_id)

  state.permit(tx, :mark)
  warnings = of_buoy(user, db, buoy_id)
  if warnings.is_empty() {
    fail calls.invalid("There's nothing to look into on this buoy now.")
  }

  seen.check_unchanged(warnings)

  // A trail has one entry to a number, so each of a setting's returns needs a stamp of its own.
  most = warnings.map(it => it.warning.numbers.size).max() else 0
  for place in 0..most {
    invariant db.next_number() == (old db).next_number() + place

    // Each round marks one more return of every warning, and logs nothing else.
    invariant every shown in warnings { shown.has_marks(place, db, old db, buoy_id) }
    invariant only_marks(warnings, db, old db, buoy_id)

    stamp = db.new_stamp(tx, finding, timing.exactly(tx.now))
    for done, shown in warnings {
      invariant db.next_number() == stamp.number + 1
      invariant every it in warnings { it.has_marks(place, db, old db, buoy_id) }
      invariant every it in warnings[..done] { it.has_marks(place + 1, db, old db, buoy_id) }
      invariant only_marks(warnings, db, old db, buoy_id)

      number = shown.warning.numbers.get(place) else continue
      db.add_entry(stamp, buoy_id, shown.setting_id, :review(number))
    }
  }
}

// ## Words for claims

// The first `count` of its returns have been marked, in new entries.
spec fn SettingWarning.has_marks(
  self,
  count: Int,
  after: State,
  before: State,
  buoy_id: Text,
) -> Bool {
  every place in 0..min(count, @warning.numbers.size) {
    before.next_number() + place < after.next_number()
      and after.logged(buoy_id, @setting_id, before.next_number() + place)?.act
        == :review(@warning.numbers[place])
  }
}

spec fn only_marks(warnings: [SettingWarning], after: State, before: State, buoy_id: Text) -> Bool {
  every key: EntryKey {
    entry = after.logged(key.0, key.1, key.2)
    entry == before.logged(key.0, key.1, key.2)
      or (key.0 == buoy_id and entry?.act is some(:review(number)) and any shown in warnings {
        shown.setting_id == key.1 and shown.warning.numbers.has(number)
      })
  }
}

spec fn warning_in(user: User, db: State, buoy_id: Text, id: Text) -> Warning? {
  setting = try db.defined(id)
  entries = spelling.unified(setting.kind, db.trail(user, buoy_id, id))
  returns.warning_about(returns.all(entries, Defaults(setting, none)))
}

spec fn needs_looking_into(setting: Setting, logged: [Entry]) -> Bool {
  entries = spelling.unified(setting.kind, logged)
  returns.needs_looking_into(entries, Defaults(setting, none))
}
