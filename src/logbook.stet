// All of one buoy's log. A return in one setting casts doubt on the others, so no status can be
// worked out from less than this.
part logbook_proof

import server/backend { User }
import ./catalog { SettingInfo, has_the_same_log }
import ./defaults { Defaults }
import ./restart
import ./restart { Restarts, SettingReturn }
import ./returns
import ./returns { Return }
import ./spelling
import ./state { DefaultChange, Setting, State }
import ./trail
import ./trail { Entry, EntryNumber }
import ./values { Value }

// One setting's trail, with its spellings unified.
pub data Chapter {
  setting: SettingInfo,
  last_want: Entry?,
  entries: List<Entry>,
  returns: List<Return>,
}

pub data Logbook { chapters: List<Chapter>, restart_trail: List<Entry>, restarts: Restarts }

// With a number, it's the log and the factory defaults as they were when that had just been
// recorded.
pub fn Logbook.new(user: User, db: State, buoy_id: Str, number: EntryNumber? = none) -> Logbook {
  claim result.is_of(user, db, buoy_id, number)

  settings = db.all_settings(user)
  prove every id: Text { settings.get(id) == db.defined(id) }
  chapters = settings.map(
    (id, setting) => Chapter(id, setting, up_to(db.trail(user, buoy_id, id), number), number)
  )
  restart_trail = up_to(db.restart_trail(user, buoy_id), number)
  prove chapters.all_distinct(it => it.setting.id)
  prove every it in chapters { it.is_saved(user, db, buoy_id, number) }
  prove every id, _ in settings {
    any it in chapters { it.setting.id == id }
  }

  prove if db.is_valid() { restart.has_no_ties(returns_in(chapters)) } by {
    prove every it in chapters { returns.is_oldest_first(it.returns) } by {
      saved_returns_are_in_order(user, db, buoy_id, number, it)
    }

    returns_never_tie(chapters)
  }

  restarts = Restarts.of(restart_trail, returns_in(chapters))
  Logbook { chapters, restart_trail, restarts }
}

fn up_to(take entries: List<Entry>, number: EntryNumber?) -> List<Entry> {
  claim if number is none { identical(result, old entries) }
  claim if number is some(last) { identical(result, trail.as_of(old entries, last)) }

  if number is some(last) { trail.as_of(entries, last) } else { entries }
}

pub fn Chapter.new(
  setting_id: Str,
  setting: Setting,
  take logged: List<Entry>,
  number: EntryNumber?,
) -> Chapter {
  claim result.setting.id == setting_id and result.is_of(setting, old logged, number)

  last_want = trail.last_want(logged)
  entries = spelling.unified(setting.kind, logged)
  found = returns.all(entries, Defaults(setting, number))
  Chapter { setting: SettingInfo(setting_id, setting), last_want, entries, returns: found }
}

fn returns_in(chapters: [Chapter]) -> List<SettingReturn> {
  claim every it: SettingReturn {
    result.has(it) == any chapter in chapters { chapter.has_return(it) }
  }

  chapters.flat_map(chapter => chapter.returns.map(it => SettingReturn {
    setting_id: chapter.setting.id,
    previous: it.previous,
    report: it.report,
  }))
}

pub fn Logbook.chapter(self, setting_id: Str) -> read Chapter {
  from self

  claim @chapters.has(result) and result.setting.id == setting_id

  @chapters.first_where(it => it.setting.id == setting_id)
    else panic("every buoy has every setting")
}

pub fn Logbook.last_entry(self) -> Entry? {
  var lasts = @chapters.filter_map(chapter => chapter.entries.max_by(it => it.number))
  if @restart_trail.max_by(it => it.number) is some(last) { lasts.push(last) }
  lasts.max_by(it => it.number)
}

// ## The harm to avoid

// A change of factory default leaves the log as it was. After any number of those, each return is
// still there, and is only marked as looked into if it was before. So its warning stays too.
pub proof fn no_change_of_default_undoes_a_return(
  user: User,
  before: State,
  after: State,
  buoy_id: Text,
  was: Logbook,
  now: Logbook,
) {
  require before.is_valid() and after.is_valid() and after.follows(before)
  require has_the_same_log(after, before)
  require was.is_of(user, before, buoy_id, none) and now.is_of(user, after, buoy_id, none)
  claim every chapter in was.chapters {
    every found in chapter.returns {
      any it in now.chapters {
        it.setting.id == chapter.setting.id and it.returns.has(found)
      }
    }
  } by {
    // Each new change of default is numbered after all of the log.
    prove agree_up_to(none, before, after, buoy_id)
    a_return_is_in_both(user, before, after, buoy_id, none, chapter, now, found)
  }
}

// ## Words for claims

// It has each setting's trail on this buoy, and the restarts that follow from all of its log.
pub spec fn Logbook.is_of(
  self,
  user: User,
  db: State,
  buoy_id: Text,
  number: EntryNumber?,
) -> Bool {
  (every it in @chapters { it.is_saved(user, db, buoy_id, number) })
    and (every id: Text {
      if db.defined(id) is not none {
        any it in @chapters { it.setting.id == id }
      }
    })
    and @chapters.all_distinct(it => it.setting.id)
    and db.restart_trail(user, buoy_id) returns _
    and @restart_trail == up_to(db.restart_trail(user, buoy_id), number)
    and returns_in(@chapters) returns _
    and if db.is_valid() { @restarts.follow_from(@restart_trail, returns_in(@chapters)) }
}

spec fn Chapter.is_saved(self, user: User, db: State, buoy_id: Text, number: EntryNumber?) -> Bool {
  db.defined(@setting.id) is some(setting)
    and db.trail(user, buoy_id, @setting.id) returns _
    and @is_of(setting, up_to(db.trail(user, buoy_id, @setting.id), number), number)
}

pub spec fn Chapter.is_of(self, setting: Setting, logged: [Entry], number: EntryNumber?) -> Bool {
  @last_want == trail.last_want(logged)
    and @entries == spelling.unified(setting.kind, logged)
    and returns.all(@entries, Defaults(setting, number)) returns _
    and @returns == returns.all(@entries, Defaults(setting, number))
}

spec fn Chapter.has_return(self, found: SettingReturn) -> Bool {
  found.setting_id == @setting.id
    and any it in @returns { it.previous == found.previous and it.report == found.report }
}
