// Shows that the restarts up to a number stay the same, whatever is recorded later, and that no
// change of factory default takes a return away.
part of logbook

pub proof fn past_restarts_never_change(
  user: User,
  before: State,
  after: State,
  buoy_id: Text,
  number: EntryNumber,
  was: Logbook,
  now: Logbook,
) {
  require before.is_valid() and after.is_valid() and after.follows(before)
  require before.has_reached(number)
  require was.is_of(user, before, buoy_id, number) and now.is_of(user, after, buoy_id, number)
  claim was.restarts.are_same_as(now.restarts)

  prove agree_up_to(number, before, after, buoy_id) and agree_up_to(number, after, before, buoy_id)
  prove every it in returns_in(was.chapters) { returns_in(now.chapters).has(it) } by {
    a_return_is_in_both(user, before, after, buoy_id, number, was, now, it)
  }

  prove every it in returns_in(now.chapters) { returns_in(was.chapters).has(it) } by {
    a_return_is_in_both(user, after, before, buoy_id, number, now, was, it)
  }

  prove trail.are_same_entries(was.restart_trail, now.restart_trail)
  prove now.restarts.follow_from(was.restart_trail, returns_in(was.chapters))

  restart.the_rule_has_one_answer(
    was.restart_trail,
    returns_in(was.chapters),
    was.restarts,
    now.restarts,
  )
}

// The buoy has the same entries up to that number, and their settings meant the same and had the
// same defaults.
spec fn agree_up_to(number: EntryNumber, one: State, another: State, buoy_id: Text) -> Bool {
  every id: Text {
    every at: EntryNumber {
      if at <= number {
        one.logged(buoy_id, id, at) == another.logged(buoy_id, id, at)
          and if one.logged(buoy_id, id, at) is not none {
            one.defined(id) is some(a)
              and another.defined(id) is some(b)
              and b.kind.means_the_same_as(a.kind)
              and every it: DefaultChange {
                if it.number <= number { b.defaults.has(it) == a.defaults.has(it) }
              }
          }
      }
    }
  }
}

proof fn a_return_is_in_both(
  user: User,
  db: State,
  other_db: State,
  buoy_id: Text,
  number: EntryNumber,
  book: Logbook,
  other_book: Logbook,
  found: SettingReturn,
) {
  require db.is_valid() and other_db.is_valid() and agree_up_to(number, db, other_db, buoy_id)
  require book.is_of(user, db, buoy_id, number)
    and other_book.is_of(user, other_db, buoy_id, number)
  require any it in book.chapters { it.has_return(found) }
  claim any it in other_book.chapters { it.has_return(found) }

  id = found.setting_id
  chapter = book.chapters.first_where(it => it.has_return(found)) else return
  shown = chapter.returns.first_where(
    it => it.previous == found.previous and it.report == found.report
  ) else return
  setting = db.defined(id) else return
  one = trail.as_of(db.trail(user, buoy_id, id), number)
  prove chapter.is_of(setting, one, number) and trail.has_distinct_numbers(one)
  defaults = Defaults(setting, number)
  prove shown.is_in(chapter.entries, defaults) and one.size > 0
  prove db.logged(buoy_id, id, one[0].number) == one[0] and one[0].number <= number

  other_setting = other_db.defined(id) else return
  other_chapter = other_book.chapters.first_where(it => it.setting.id == id) else return
  another = trail.as_of(other_db.trail(user, buoy_id, id), number)
  prove other_chapter.is_of(other_setting, another, number)
  prove trail.are_same_entries(one, another)
  prove other_setting.kind.means_the_same_as(setting.kind)
  prove spelling.unified(other_setting.kind, another) == spelling.unified(setting.kind, another)
  spelling.order_is_ignored(setting.kind, one, another)
  other_defaults = Defaults(other_setting, number)
  prove every it: DefaultChange { defaults.changes.has(it) == other_defaults.changes.has(it) }
  returns.a_return_is_found_again(
    chapter.entries, defaults, other_chapter.entries, other_defaults, shown,
  )
  prove other_chapter.has_return(found)
}

proof fn a_return_outlasts_its_default(
  user: User,
  before: State,
  after: State,
  buoy_id: Text,
  was: Logbook,
  now: Logbook,
  chapter: Chapter,
  found: Return,
) {
  require before.is_valid() and after.is_valid() and after.follows(before)
  require has_the_same_log(after, before)
  require was.is_of(user, before, buoy_id, none) and now.is_of(user, after, buoy_id, none)
  require was.chapters.has(chapter) and chapter.returns.has(found)
  claim any it in now.chapters {
    it.setting.id == chapter.setting.id and it.returns.has(found)
  }

  id = chapter.setting.id
  setting = before.defined(id) else return
  one = before.trail(user, buoy_id, id)
  prove chapter.is_of(setting, one, none) and trail.has_distinct_numbers(one)
  defaults = Defaults(setting, none)
  prove found.is_in(chapter.entries, defaults)

  // The report is in the log, so it was recorded before any of the new changes of default.
  report = one.first_where(it => it.number == found.report.number) else return
  prove before.logged(buoy_id, id, report.number) == report and report.number < before.next_number()

  new_setting = after.defined(id) else return
  new_chapter = now.chapters.first_where(it => it.setting.id == id) else return
  another = after.trail(user, buoy_id, id)
  prove new_chapter.is_of(new_setting, another, none)
  prove trail.are_same_entries(one, another)
  prove new_setting.kind.means_the_same_as(setting.kind)
  prove spelling.unified(new_setting.kind, another) == spelling.unified(setting.kind, another)
  spelling.order_is_ignored(setting.kind, one, another)
  new_defaults = Defaults(new_setting, none)
  prove every it in defaults.changes { new_defaults.changes.has(it) }
  prove every it in new_defaults.changes { defaults.changes.has(it) or it.number > report.number }
  returns.a_return_is_found_again(
    chapter.entries, defaults, new_chapter.entries, new_defaults, found,
  )
  prove new_chapter.returns.has(found)
}

proof fn returns_never_tie(chapters: [Chapter]) {
  require chapters.all_distinct(it => it.setting.id)
  require every it in chapters { returns.is_oldest_first(it.returns) }
  claim restart.has_no_ties(returns_in(chapters))
}

proof fn saved_returns_are_in_order(
  user: User,
  db: State,
  buoy_id: Text,
  number: EntryNumber?,
  chapter: Chapter,
) {
  require db.is_valid() and chapter.is_saved(user, db, buoy_id, number)
  claim returns.is_oldest_first(chapter.returns)

  logged = db.trail(user, buoy_id, chapter.setting.id)
  prove trail.has_distinct_numbers(logged)
  prove trail.has_distinct_numbers(up_to(logged, number))
  prove trail.has_distinct_numbers(chapter.entries)
}
