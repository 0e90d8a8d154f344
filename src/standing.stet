// Where each setting on a buoy stands: what is wanted, what was last sent and what was last
// reported.
import fields
import json { Json }
import server/backend { User }
import ./account
import ./catalog { SettingInfo }
import ./defaults { Defaults }
import ./logbook { Chapter, Logbook }
import ./restart { Restarts }
import ./returns
import ./returns { Return, Warning }
import ./spelling
import ./state { Setting, State }
import ./status
import ./status { Status }
import ./trail
import ./trail { Entry, EntryNumber, Fact }

// A wanted value, and the entry that asked for it.
pub data Wish { number: EntryNumber, value: Text, at: Moment, author: Text, reason: Text }

// If it's only suspected, `gone_back` is the name of the setting that showed it.
pub data Restart { at: Moment, gone_back: Text? }

pub data Standing {
  setting: SettingInfo,
  status: Status,
  wanted: Wish?,
  sent: Fact?,
  reported: Fact?,
  // The return that led to the reported value, whether or not it has been looked into.
  current_return: Return?,
  warning: Warning?,
  newest_restart: Restart?,
}

pub Standing is fields.Fields
pub Standing is Json { current_return as "reversion" }  // as the routes have always sent it

export query of_buoy(user: User, db: State, buoy_id: Text) -> List<Standing> {
  // It has each setting, as that stands in this buoy's log.
  claim if succeeds {
    every it in result {
      db.defined(it.setting.id) is some(setting)
        and it.is_of(
          it.setting.id,
          setting,
          db.trail(user, buoy_id, it.setting.id),
          none,
          Logbook(user, db, buoy_id).restarts,
        )
    }
  }

  claim if succeeds {
    every id: Text {
      if db.defined(id) is not none {
        any it in result { it.setting.id == id }
      }
    }
  }

  _ = db.buoy(user, buoy_id)
  all_in(db, Logbook(user, db, buoy_id))
}

pub fn all_in(db: State, book: Logbook) -> List<Standing> {
  book.chapters.map(chapter => Standing(db, book, chapter))
}

pub fn Standing.new(db: State, book: Logbook, chapter: Chapter) -> Standing {
  claim result.is_from(chapter, book.restarts)

  Standing {
    setting: chapter.setting,
    status: status.status_of(chapter.entries, book.restarts),
    wanted: wish_in(db, chapter.last_want),
    sent: trail.latest(trail.sends(chapter.entries)),
    reported: trail.latest(trail.reports(chapter.entries)),
    current_return: chapter.returns.last_where(it => it.is_current),
    warning: returns.warning_about(chapter.returns),
    newest_restart: newest_restart_in(book),
  }
}

fn newest_restart_in(book: Logbook) -> Restart? {
  (at, setting_id) = try book.restarts.newest()
  Restart { at, gone_back: setting_id.map(id => book.chapter(id).setting.name) }
}

fn wish_in(db: State, last_want: Entry?) -> Wish? {
  entry = try last_want
  :want(some(value)) = entry.act else return none
  Wish {
    number: entry.number,
    value,
    at: entry.recorded_at,
    author: account.name_of(db, entry.author_id),
    reason: entry.note,
  }
}

// Its status, its returns and its three values are those of this trail, after these restarts. Only
// the returns use the factory defaults, as they were at this number.
pub spec fn Standing.is_of(
  self,
  setting_id: Text,
  setting: Setting,
  entries: [Entry],
  number: EntryNumber?,
  restarts: Restarts,
) -> Bool {
  unified = spelling.unified(setting.kind, entries)
  found = returns.all(unified, Defaults(setting, number))
  @setting.id == setting_id
    and @status == status.status_of(unified, restarts)
    and @current_return == found.last_where(it => it.is_current)
    and @warning == returns.warning_about(found)
    and @sent == trail.latest(trail.sends(unified))
    and @reported == trail.latest(trail.reports(unified))
    and @wanted?.value == trail.wanted(entries)
    and if @wanted is some(wish) { trail.last_want(entries)?.number == wish.number }
}

spec fn Standing.is_from(self, chapter: Chapter, restarts: Restarts) -> Bool {
  @setting.id == chapter.setting.id
    and @status == status.status_of(chapter.entries, restarts)
    and @current_return == chapter.returns.last_where(it => it.is_current)
    and @warning == returns.warning_about(chapter.returns)
    and @sent == trail.latest(trail.sends(chapter.entries))
    and @reported == trail.latest(trail.reports(chapter.entries))
    and @wanted?.value == (if chapter.last_want?.act is some(:want(value)) { value } else { none })
    and if @wanted is some(wish) { chapter.last_want?.number == wish.number }
}
