// Where each setting on a buoy stands: what is wanted, what was last sent and what was last
// reported.
import fields
import server/backend { User }
import ./account
import ./catalog { SettingInfo }
import ./reversion
import ./reversion { Reversion, Warning }
import ./spelling
import ./state { Setting, State }
import ./status
import ./status { Status }
import ./trail
import ./trail { Entry, EntryNumber, Fact }

// A wanted value, and the entry that asked for it.
pub data Wish { number: EntryNumber, value: Text, at: Moment, author: Text, reason: Text }

pub data Standing {
  setting: SettingInfo,
  status: Status,
  wanted: Wish?,
  sent: Fact?,
  reported: Fact?,
  // The return that led to the reported value, whether or not it has been looked into.
  reversion: Reversion?,
  warning: Warning?,
}

pub Standing is fields.Fields

export query of_buoy(user: User, db: State, buoy_id: Text) -> List<Standing> {
  // It has each setting, as that stands in this buoy's log.
  claim if succeeds {
    every it in result {
      db.defined(it.setting.id) is some(setting)
        and it.is_of(it.setting.id, setting, db.trail(user, buoy_id, it.setting.id))
    }
  }

  claim if succeeds {
    every id: Text {
      if db.defined(id) is not none {
        any it in result { it.setting.id == id }
      }
    }
  }

  _ = db.buoy(user, buoy_id)
  db.all_settings(user).map((id, setting) => Standing(db, id, setting, db.trail(user, buoy_id, id)))
}

pub fn Standing.new(
  db: State,
  setting_id: Str,
  setting: Setting,
  take logged: List<Entry>,
) -> Standing {
  claim result.is_of(setting_id, setting, old logged)

  wanted = wish_in(db, logged)
  entries = spelling.unified(setting.kind, logged)
  returns = reversion.all(entries)
  Standing {
    setting: SettingInfo(setting_id, setting),
    status: status.status_of(entries),
    wanted,
    sent: trail.latest(trail.sends(entries)),
    reported: trail.latest(trail.reports(entries)),
    reversion: returns.last_where(it => it.is_current),
    warning: reversion.warning_about(returns),
  }
}

fn wish_in(db: State, entries: [Entry]) -> Wish? {
  entry = try trail.last_want(entries)
  :want(some(value)) = entry.act else return none
  Wish {
    number: entry.number,
    value,
    at: entry.recorded_at,
    author: account.name_of(db, entry.author_id),
    reason: entry.note,
  }
}

// Its status, its returns and its wanted value are those of this trail.
pub spec fn Standing.is_of(self, setting_id: Text, setting: Setting, entries: [Entry]) -> Bool {
  @setting.id == setting_id
    and @status == status.status_of(spelling.unified(setting.kind, entries))
    and @reversion
      == reversion.all(spelling.unified(setting.kind, entries)).last_where(it => it.is_current)
    and @warning == reversion.warning_about(reversion.all(spelling.unified(setting.kind, entries)))
    and @wanted?.value == trail.wanted(entries)
    and if @wanted is some(wish) { trail.last_want(entries)?.number == wish.number }
}
