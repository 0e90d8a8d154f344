// Shows that the restarts up to a number stay the same, whatever is recorded later, and that no
// change of factory default takes a return away.
part of logbook

pub proof fn past_restarts_never_change(
  user: User,
  before: State,
  after: State,
  buoy_id: Text,
  number: EntryNumber,
  was: Logbook,
  now: Logbook,
) {
  require before.is_valid() and after.is_valid() and after.follows(before)
  require before.has_reached(number)
  require was.is_of(user, before, buoy_id, number) and now.is_of(user, after, buoy_id, number)
  claim was.restarts.are_same_as(now.restarts)

  prove agree_up_to(number, before, after, buoy_id) and agree_up_to(number, after, before, buoy_id)
  prove every chapter in was.chapters {
    every found in chapter.returns { now.has_return(chapter.setting.id, found) }
  } by {
    a_return_is_in_both(user, before, after, buoy_id, number, chapter, now, found)
  }

  prove every chapter in now.chapters {
    every found in chapter.returns { was.has_return(chapter.setting.id, found) }
  } by {
    a_return_is_in_both(user, after, before, buoy_id, number, chapter, was, found)
  }

  prove every it in returns_in(was.chapters) { returns_in(now.chapters).has(it) }
  prove every it in returns_in(now.chapters) { returns_in(was.chapters).has(it) }
  prove trail.are_same_entries(was.restart_trail, now.restart_trail)
  prove now.restarts.follow_from(was.restart_trail, returns_in(was.chapters))

  restart.the_rule_has_one_answer(
    was.restart_trail,
    returns_in(was.chapters),
    was.restarts,
    now.restarts,
  )
}

// The buoy has the same entries, up to the number if there is one. Their settings mean the same,
// and each default that counted for an entry still does.
spec fn agree_up_to(number: EntryNumber?, one: State, another: State, buoy_id: Text) -> Bool {
  every id: Text {
    every at: EntryNumber {
      if is_within(at, number) {
        one.logged(buoy_id, id, at) == another.logged(buoy_id, id, at)
          and if one.logged(buoy_id, id, at) is not none {
            one.defined(id) is some(a)
              and another.defined(id) is some(b)
              and b.kind.means_the_same_as(a.kind)
              and every it: DefaultChange {
                if is_within(it.number, number) and b.defaults.has(it) != a.defaults.has(it) {
                  b.defaults.has(it) and it.number > at
                }
              }
          }
      }
    }
  }
}

spec fn is_within(at: EntryNumber, number: EntryNumber?) -> Bool {
  if number is some(last) { at <= last }
}

spec fn Logbook.has_return(self, setting_id: Text, found: Return) -> Bool {
  any it in @chapters { it.setting.id == setting_id and it.returns.has(found) }
}

proof fn a_return_is_in_both(
  user: User,
  db: State,
  other_db: State,
  buoy_id: Text,
  number: EntryNumber?,
  chapter: Chapter,
  other_book: Logbook,
  found: Return,
) {
  require db.is_valid() and other_db.is_valid() and agree_up_to(number, db, other_db, buoy_id)
  require chapter.is_saved(user, db, buoy_id, number) and chapter.returns.has(found)
  require other_book.is_of(user, other_db, buoy_id, number)
  claim other_book.has_return(chapter.setting.id, found)

  id = chapter.setting.id
  setting = db.defined(id) else return
  one = up_to(db.trail(user, buoy_id, id), number)
  prove chapter.is_of(setting, one, number) and trail.has_distinct_numbers(one)
  defaults = Defaults(setting, number)
  prove found.is_in(chapter.entries, defaults)

  // Its report is in the log, so the other state has its setting, and the defaults that counted.
  report = one.first_where(it => it.number == found.report.number) else return
  prove db.logged(buoy_id, id, report.number) == report and is_within(report.number, number)

  other_setting = other_db.defined(id) else return
  other_chapter = other_book.chapters.first_where(it => it.setting.id == id) else return
  another = up_to(other_db.trail(user, buoy_id, id), number)
  prove other_chapter.is_of(other_setting, another, number)
  prove trail.are_same_entries(one, another)
  prove other_setting.kind.means_the_same_as(setting.kind)
  prove spelling.unified(other_setting.kind, another) == spelling.unified(setting.kind, another)
  spelling.order_is_ignored(setting.kind, one, another)
  other_defaults = Defaults(other_setting, number)
  a_default_still_counts(defaults, other_defaults, found.report.value, found.report.number)
  returns.a_return_is_found_again(
    chapter.entries, defaults, other_chapter.entries, other_defaults, found,
  )
}

proof fn a_default_still_counts(was: Defaults, now: Defaults, value: Value, report: EntryNumber) {
  require now.ignores_case == was.ignores_case
  require every it in was.changes { now.changes.has(it) }
  require every it in now.changes { was.changes.has(it) or it.number > report }
  claim if was.count_for(value, report) { now.count_for(value, report) }
}

proof fn returns_never_tie(chapters: [Chapter]) {
  require chapters.all_distinct(it => it.setting.id)
  require every it in chapters { returns.is_oldest_first(it.returns) }
  claim restart.has_no_ties(returns_in(chapters))
}

proof fn saved_returns_are_in_order(
  user: User,
  db: State,
  buoy_id: Text,
  number: EntryNumber?,
  chapter: Chapter,
) {
  require db.is_valid() and chapter.is_saved(user, db, buoy_id, number)
  claim returns.is_oldest_first(chapter.returns)

  logged = db.trail(user, buoy_id, chapter.setting.id)
  prove trail.has_distinct_numbers(up_to(logged, number))
}
