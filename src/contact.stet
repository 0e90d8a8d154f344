// The list for the next contact with a buoy.
//
// A list is worked out from the log and the factory defaults as they were at one number, which is
// in its address. So it doesn't change under an operator who is working through it, even if the
// page is reloaded.
part contact_proof

import calls
import fields
import server/backend { Tx, User }
import ./catalog
import ./logbook
import ./logbook { Logbook }
import ./records
import ./spelling
import ./standing { Standing }
import ./state { EntryKey, Note, State }
import ./status
import ./timing
import ./timing { When }
import ./trail
import ./trail { EntryNumber }
import ./values { Value }

// What's left to do about a line. It's out of date if its value is no longer the wanted one.
pub type Todo = send | ask_for_report | done | out_of_date

// `listed` is how the setting stood when the list was made, and `current` is how it stands now.
pub data Line { todo: Todo, listed: Standing, current: Standing }

pub Line is fields.Fields

pub data ContactList {
  lines: List<Line>,
  // Whether a list that's made now would have another setting, or another value for one.
  is_outdated: Bool,
  // When the buoy's last entry up to the list's number was recorded.
  dated: Moment?,
}

// The number of the list that's current for this buoy.
export query latest(user: User, db: State, buoy_id: Text) -> EntryNumber {
  _ = db.buoy(user, buoy_id)
  max(db.last_entry_number(user, buoy_id), catalog.last_default_change(user, db))
}

export query list(user: User, db: State, buoy_id: Text, number: EntryNumber) -> ContactList {
  claim succeeds == (db.buoy(user, buoy_id) succeeds and 0 <= number < db.next_number())

  // It has a line for each setting that was wanted and not confirmed at that number, and no others.
  claim if succeeds {
    every id: Text {
      (any line in result.lines { line.listed.setting.id == id })
        == was_in_doubt(user, db, buoy_id, id, number)
    }
  }

  claim if succeeds { result.lines.all_distinct(line => line.listed.setting.id) }
  claim if succeeds {
    every line in result.lines { line.is_right(user, db, buoy_id, number) }
  }

  // These only tell other proofs that the log could be fetched.
  claim if succeeds {
    every id: Text {
      if db.defined(id) is not none { db.trail(user, buoy_id, id) returns _ }
    }
  }

  claim if succeeds {
    Logbook(user, db, buoy_id, number: number) returns _ and Logbook(user, db, buoy_id) returns _
  }

  _ = db.buoy(user, buoy_id)
  if not db.has_reached(number) { fail calls.not_found("There's no such list.") }

  (then, now) = (Logbook(user, db, buoy_id, number: number), Logbook(user, db, buoy_id))
  var lines = List<Line>(), is_missing_one = false
  for done, chapter in then.chapters {
    invariant every line in lines { line.is_right(user, db, buoy_id, number) }
    invariant every line in lines {
      was_in_doubt(user, db, buoy_id, line.listed.setting.id, number)
        and any it in then.chapters[..done] { it.setting.id == line.listed.setting.id }
    }

    invariant every it in then.chapters[..done] {
      if was_in_doubt(user, db, buoy_id, it.setting.id, number) {
        any line in lines { line.listed.setting.id == it.setting.id }
      }
    }

    invariant lines.all_distinct(line => line.listed.setting.id)

    listed = Standing(db, then, chapter)
    current = Standing(db, now, now.chapter(chapter.setting.id))
    prove (listed.status.next_step() is not none)
      == was_in_doubt(user, db, buoy_id, chapter.setting.id, number)
    if listed.status.next_step() is not none {
      lines.push(Line { todo: todo_for(listed, current), listed, current })
    } else if current.status.next_step() is not none {
      is_missing_one = true
    }
  }

  // The sends come first. Going by how they were listed keeps the lines from moving.
  lines.sort_by(line => line.listed.status.next_step() != :send)
  prove every line in lines { line.is_right(user, db, buoy_id, number) }
  is_outdated = is_missing_one or lines.any(line => line.todo is :out_of_date)
  ContactList { lines, is_outdated, dated: then.last_entry()?.recorded_at }
}

// A restore from a backup can take an open list away. Its screen asks with this, since a refusal
// would close it, and whichever list next had that number would open in its place.
export query find(user: User, db: State, buoy_id: Text, number: EntryNumber) -> ContactList? {
  _ = db.buoy(user, buoy_id)
  if db.has_reached(number) { list(user, db, buoy_id, number) } else { none }
}

fn todo_for(listed: Standing, current: Standing) -> Todo {
  // Nobody is told to send a value that's no longer wanted, or that the job is done when it isn't.
  claim (result is :out_of_date) == (current.wanted?.value != listed.wanted?.value)
  claim if result is not :out_of_date {
    (result is :done) == (current.status is :confirmed | :nothing_wanted)
      and (result is :ask_for_report) == (current.status is :awaiting_report)
  }

  if current.wanted?.value != listed.wanted?.value { return :out_of_date }
  match current.status.next_step() {
    some(:send) => :send
    some(:ask_for_report) => :ask_for_report
    none => :done
  }
}

// A line that an operator ticked, as they saw it.
pub data Tick { setting_id: Text, value: Text, unit: Text }

// Each send gets the value that was on the operator's list, whatever is wanted by now. After a
// restore from a backup its number may be another list's, so each tick is compared with its line.
export mutation record_sent(
  user: User,
  edit db: State,
  edit tx: Tx,
  buoy_id: Text,
  number: EntryNumber,
  ticks: List<Tick>,
  when: When,
  note: Note,
) {
  claim if succeeds {
    every tick in ticks { tick.is_logged_in(db, old db, buoy_id) }
  }

  claim if succeeds {
    list(user, old db, buoy_id, number) returns shown
      and every tick in ticks { tick.is_on(shown, old db, buoy_id) }
  }

  // Nothing else is logged.
  claim every key: EntryKey {
    db.logged(key.0, key.1, key.2) == (old db).logged(key.0, key.1, key.2)
      or (key.0 == buoy_id
        and key.2 == (old db).next_number()
        and any tick in ticks { tick.setting_id == key.1 })
  }

  claim if timing.may_be_a_slip(when, old tx.now) { fails }

  // A list that's gone is refused ahead of a wrong clock, so the role is checked before both.
  state.permit(tx, :record)
  if ticks.is_empty() { fail calls.invalid("Tick the settings that you sent.") }

  listed = list(user, db, buoy_id, number) catch _ { fail list_is_gone() }
  wants = ticks.map(tick => want_behind(user, db, buoy_id, tick, listed))
  records.check_can_record(user, db, tx, buoy_id)
  stamp = db.new_stamp(tx, note, timing.of_send(when, tx.now))
  for done, tick in ticks {
    invariant every key: EntryKey {
      db.logged(key.0, key.1, key.2) == (old db).logged(key.0, key.1, key.2)
        or (key.0 == buoy_id
          and key.2 == stamp.number
          and any it in ticks[..done] { it.setting_id == key.1 })
    }

    (want, value) = wants[done]
    prove tick.is_wanted_by(want, old db, buoy_id) and value == tick.value
    if ticks[..done].any(it => it.setting_id == tick.setting_id) {
      fail calls.invalid("A setting is ticked twice.")
    }

    db.add_entry(stamp, buoy_id, tick.setting_id, :send(value), copied_from: want)
  }
}

// Returns the number of the entry that the ticked line's value came from, and that value.
fn want_behind(
  user: User,
  db: State,
  buoy_id: Text,
  tick: Tick,
  listed: ContactList,
) -> (EntryNumber, Value) {
  claim if succeeds {
    tick.is_on(listed, db, buoy_id)
      and tick.is_wanted_by(result.0, db, buoy_id)
      and result.1 == tick.value
  }

  want = listed.lines.first_where(
    it => it.listed.setting.id == tick.setting_id
  )?.listed.wanted?.number else fail list_is_gone()
  unit = db.setting(user, tick.setting_id).kind.unit()
  match db.entry(user, buoy_id, tick.setting_id, want).act {
    :want(some(value)) if value == tick.value and unit == tick.unit => (want, value)
    else => fail list_is_gone()
  }
}

fn list_is_gone() -> calls.CallError {
  calls.not_found(
    "Nothing was saved, since this list is gone. A backup may have been restored. Record the send by hand."
  )
}

// ## What a list promises

spec fn was_in_doubt(user: User, db: State, buoy_id: Text, id: Text, number: EntryNumber) -> Bool {
  db.defined(id) is some(setting)
    and status.status_of(
      spelling.unified(setting.kind, trail.as_of(db.trail(user, buoy_id, id), number)),
      Logbook(user, db, buoy_id, number: number).restarts,
    ) is not :confirmed | :nothing_wanted
}

spec fn Line.is_right(self, user: User, db: State, buoy_id: Text, number: EntryNumber) -> Bool {
  id = @listed.setting.id
  db.defined(id) is some(setting)
    and @listed.is_of(
      id,
      setting,
      trail.as_of(db.trail(user, buoy_id, id), number),
      number,
      Logbook(user, db, buoy_id, number: number).restarts,
    )
    and @current.is_of(
      id,
      setting,
      db.trail(user, buoy_id, id),
      none,
      Logbook(user, db, buoy_id).restarts,
    )
    and @todo == todo_for(@listed, @current)
}

// The new entry is a send of the value that the operator saw, in the unit that they saw.
spec fn Tick.is_logged_in(self, after: State, before: State, buoy_id: Text) -> Bool {
  after.logged(buoy_id, @setting_id, before.next_number())?.act is some(:send(value))
    and value == @value
    and after.defined(@setting_id)?.kind.unit() == @unit
}

// The list has a line for its setting, whose entry wants its value in its unit.
spec fn Tick.is_on(self, shown: ContactList, db: State, buoy_id: Text) -> Bool {
  any line in shown.lines {
    line.listed.setting.id == @setting_id
      and line.listed.wanted is some(wish)
      and @is_wanted_by(wish.number, db, buoy_id)
  }
}

spec fn Tick.is_wanted_by(self, want: EntryNumber, db: State, buoy_id: Text) -> Bool {
  db.logged(buoy_id, @setting_id, want)?.act is some(:want(some(value)))
    and value == @value
    and db.defined(@setting_id)?.kind.unit() == @unit
}
