// Where each setting on a buoy stands: what is wanted, what was last sent and what was last
// reported.
import fields
import server/backend { User }
import ./account
import ./catalog { SettingInfo }
import ./reversion
import ./reversion { Reversion }
import ./spelling
import ./state { Setting, State }
import ./status
import ./status { Status }
import ./trail
import ./trail { Entry, EntryNumber, Fact }

// A wanted value, and the entry that asked for it.
pub data Wish { number: EntryNumber, value: Text, at: Moment, author: Text, reason: Text }

pub data Standing {
  setting: SettingInfo,
  status: Status,
  wanted: Wish?,
  sent: Fact?,
  reported: Fact?,
  reversion: Reversion?,
}

pub Standing is fields.Fields

export query of_buoy(user: User, db: State, buoy_id: Text) -> List<Standing> {
  // It has each setting, as that stands in this buoy's log.
  claim if succeeds {
    every it in result {
      db.defined(it.setting.id) is some(setting)
        and it == Standing(db, it.setting.id, setting, db.trail(user, buoy_id, it.setting.id))
    }
  }

  claim if succeeds {
    every id: Text {
      if db.defined(id) is not none {
        any it in result { it.setting.id == id }
      }
    }
  }

  _ = db.buoy(user, buoy_id)
  db.all_settings(user).map((id, setting) => Standing(db, id, setting, db.trail(user, buoy_id, id)))
}

pub fn Standing.new(
  db: State,
  setting_id: Str,
  setting: Setting,
  take logged: List<Entry>,
) -> Standing {
  spec compared = spelling.unified(setting.kind, old logged)
  claim result.setting.id == setting_id
  claim result.status == status.status_of(compared)
  claim result.reversion == reversion.current(compared)
  claim result.wanted?.value == trail.wanted(old logged)
  claim if result.wanted is some(wish) {
    trail.last_want(old logged) is some(entry)
      and entry.number == wish.number
      and entry.act.value() == wish.value
  }

  wanted = wish_in(db, logged)
  entries = spelling.unified(setting.kind, logged)
  Standing {
    setting: SettingInfo(setting_id, setting),
    status: status.status_of(entries),
    wanted,
    sent: trail.latest(trail.sends(entries)),
    reported: trail.latest(trail.reports(entries)),
    reversion: reversion.current(entries),
  }
}

fn wish_in(db: State, entries: [Entry]) -> Wish? {
  entry = try trail.last_want(entries)
  :want(some(value)) = entry.act else return none
  Wish {
    number: entry.number,
    value,
    at: entry.recorded_at,
    author: account.name_of(db, entry.author_id),
    reason: entry.note,
  }
}
