// All of one buoy's log. A return in one setting casts doubt on the others, so no status can be
// worked out from less than this.
import server/backend { User }
import ./catalog { SettingInfo }
import ./restart { Restarts, Return }
import ./reversion
import ./reversion { Reversion }
import ./spelling
import ./state { Setting, State }
import ./trail
import ./trail { Entry, EntryNumber }

// One setting's trail, with its spellings unified.
pub data Chapter {
  setting: SettingInfo,
  last_want: Entry?,
  entries: List<Entry>,
  reversions: List<Reversion>,
}

pub data Logbook { chapters: List<Chapter>, restart_trail: List<Entry>, restarts: Restarts }

// With a number, it's the log as it was when that had just been recorded.
pub fn Logbook.new(user: User, db: State, buoy_id: Str, number: EntryNumber? = none) -> Logbook {
  claim result.is_of(user, db, buoy_id, number)

  chapters = db.all_settings(user)
    .map((id, setting) => Chapter(id, setting, up_to(db.trail(user, buoy_id, id), number)))
  restart_trail = up_to(db.restart_trail(user, buoy_id), number)
  restarts = Restarts.of(restart_trail, returns_in(chapters))
  Logbook { chapters, restart_trail, restarts }
}

pub fn up_to(take entries: List<Entry>, number: EntryNumber?) -> List<Entry> {
  if number is some(last) { trail.as_of(entries, last) } else { entries }
}

fn Chapter.new(setting_id: Str, setting: Setting, take logged: List<Entry>) -> Chapter {
  claim result.setting.id == setting_id and result.is_of(setting, old logged)

  last_want = trail.last_want(logged)
  entries = spelling.unified(setting.kind, logged)
  reversions = reversion.all(entries)
  Chapter { setting: SettingInfo(setting_id, setting), last_want, entries, reversions }
}

fn returns_in(chapters: [Chapter]) -> List<Return> {
  chapters.flat_map(chapter => chapter.reversions.map(it => Return {
    setting_id: chapter.setting.id,
    previous: it.previous,
    report: it.report,
  }))
}

pub fn Logbook.chapter(self, setting_id: Str) -> read Chapter {
  from self

  @chapters.first_where(it => it.setting.id == setting_id)
    else panic("every buoy has every setting")
}

pub fn Logbook.last_entry(self) -> Entry? {
  var lasts = @chapters.filter_map(chapter => chapter.entries.max_by(it => it.number))
  if @restart_trail.max_by(it => it.number) is some(last) { lasts.push(last) }
  lasts.max_by(it => it.number)
}

// ## Words for claims

// It has each setting's trail on this buoy, and the restarts that follow from all of its log.
pub spec fn Logbook.is_of(
  self,
  user: User,
  db: State,
  buoy_id: Text,
  number: EntryNumber?,
) -> Bool {
  (every it in @chapters {
    db.defined(it.setting.id) is some(setting)
      and it.is_of(setting, up_to(db.trail(user, buoy_id, it.setting.id), number))
  })
    and (every id: Text {
      if db.defined(id) is not none {
        any it in @chapters { it.setting.id == id }
      }
    })
    and @chapters.all_distinct(it => it.setting.id)
    and @restart_trail == up_to(db.restart_trail(user, buoy_id), number)
    and @restarts.follow_from(@restart_trail, returns_in(@chapters))
}

pub spec fn Chapter.is_of(self, setting: Setting, logged: [Entry]) -> Bool {
  @last_want == trail.last_want(logged)
    and @entries == spelling.unified(setting.kind, logged)
    and @reversions == reversion.all(@entries)
}
