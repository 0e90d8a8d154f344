// What the server saves. Only this file and its parts can touch the fleet's tables.
part access, clock, rows, stamps, state_words

import calls
import unicode
import server/backend { User }
import server/members
import server/saved_state { Tx }
import server/store
import ../share/dates
import ./roles
import ./roles { Role }
import ./timing { Happened }
import ./trail
import ./trail { Act, Entry, EntryNumber }
import ./values { Kind, Value }

// A form shows the message that follows each `where`.
pub type UserName = Text
  where not it.is_blank() and it.char_count() <= 100, "Enter a name of up to 100 characters."

pub type Name = Text
  where not it.is_blank() and it.char_count() <= 60, "Enter a name of up to 60 characters."

pub type Note = Text where it.char_count() <= 500, "Keep this to 500 characters."

pub type Code = Text
  where 1 <= it.size <= 40
      and it.bytes.all(c => c is 'a'..='z' | 'A'..='Z' | '0'..='9' | '_' | '.' | '-'),
    "Use up to 40 letters, digits, dots, hyphens and underscores."

// A retired buoy keeps its log, but is left out of the fleet's lists and counts.
pub data Buoy { name: Name, location: Note, is_retired: Bool = false }

pub data BuoyIndexes { name: store.Index<Text> }

pub BuoyIndexes is store.Indexes<Text, Buoy> {
  fn add_keys(edit self, _id: Text, buoy: Buoy) { @name.add_unique(unicode.name_key(buoy.name)) }
}

// `code` is what a buoy calls the setting, in commands and reports.
pub data Setting {
  name: Name,
  code: Code,
  about: Note,
  kind: Kind,
  // Oldest first. The earlier ones still count for the reports and the lists of their time.
  defaults: List<DefaultChange> = [],
}

// An engineer entered this factory default, or with none, cleared it. It's numbered among the log's
// entries, but isn't one.
pub data DefaultChange { number: EntryNumber, value: Value? }

pub fn Setting.factory_default(self) -> Value? { @defaults.last()?.value }

pub data SettingIndexes { name: store.Index<Text>, code: store.Index<Text> }

pub SettingIndexes is store.Indexes<Text, Setting> {
  fn add_keys(edit self, _id: Text, setting: Setting) {
    @name.add_unique(unicode.name_key(setting.name))
    @code.add_unique(setting.code.lower_ascii())
  }
}

// The buoy's id, the setting's id and the entry's number, so that a trail's rows are together.
pub type EntryKey = (Text, Text, Int)

// `dated` has each send and report, by its buoy's id and when it happened.
pub data LogIndexes { setting: store.Index<Text>, dated: store.Index<(Text, Moment)> }

pub LogIndexes is store.Indexes<EntryKey, Entry> {
  fn add_keys(edit self, key: EntryKey, entry: Entry) {
    @setting.add(key.1)
    if entry.act.is_record() { @dated.add((key.0, entry.happened_at)) }
  }
}

// The fleet's tables are private, so other modules have to go through rows.stet and stamps.stet.
pub type State {
  // By user id. Show these to others, and not email addresses.
  pub names: store.Table<Text, UserName> = store.Table(),
  buoys: store.Table<Text, Buoy, store.InMemory, BuoyIndexes> = store.Table(),           // by id
  settings: store.Table<Text, Setting, store.InMemory, SettingIndexes> = store.Table(),  // by id
  log: store.Table<EntryKey, Entry, store.InMemory, LogIndexes> = store.Table(),
  // Recorded restarts and their strikes, by the buoy's id and the entry's number.
  restart_log: store.Table<(Text, Int), Entry> = store.Table(),
  last_number: EntryNumber = 0,
}

pub State is store.Tables

pub const database = saved_state.Database<State>.new()

// Users sign in with an email address that they've shown is theirs. Their session is in a cookie.
pub const store_options: saved_state.Options = saved_state.Options {
  members: members.Options {
    token_transport: :cookie,
    names: :confirmed_emails,
    top_role: Role.admin.rank(),  // So that an admin who leaves can be removed by another.
  },
}

pub State is saved_state.Stored {
  keeps_members = true
  keeps_jobs = true
  staff_role = Role.admin.rank()  // Only admins can call an export that takes `Staff`.

  // This runs after every change, and if a rule is broken, nothing is saved. Those that have a
  // `proved require` are also proved for every mutation. They don't use access.stet's table of
  // who may do what, so a mistake there can't weaken them.
  fn rules(before: State, after: State, edit tx: Tx) {
    State { names, buoys, settings, log, restart_log, last_number } = after
    is_admin = tx.role == Role.admin.rank()
    may_plan = is_admin or tx.role == Role.engineer.rank()
    may_record = is_admin or tx.role == Role.operator.rank()

    only_own_name = names.all_changes(before.names, (member_id, _, _) => member_id == tx.user_id)
    tx.guard_rule("only an admin can set someone else's name", only_own_name or is_admin)

    buoys_kept = buoys.all_changes(before.buoys, (_, _, buoy) => may_plan and buoy is not none)
    kept_buoys = tx.keeps_rule("only an engineer changes a buoy, and none is removed", buoys_kept)
    proved require kept_buoys

    settings_kept = settings.all_changes(before.settings, (_, _, _) => may_plan)
    kept_settings = tx.keeps_rule("only an engineer changes a setting", settings_kept)
    proved require kept_settings

    meanings_stay = settings.all_changes(before.settings, (id, was, now) => {
      previous = was else return true
      not after.is_logged(id) or (now is some(next) and next.kind.means_the_same_as(previous.kind))
    })

    kept_meanings = tx.keeps_rule("a setting that's in a log keeps its meaning", meanings_stay)
    proved require kept_meanings

    defaults_stay = settings.all_changes(before.settings, (_, was, now) => {
      (earlier, all) = (was?.defaults else [], now?.defaults else return true)
      earlier.size <= all.size
        and all[..earlier.size] == earlier
        and all[earlier.size..].all(it => before.last_number < it.number <= last_number)
    })

    kept_defaults = tx.keeps_rule("a change of factory default takes a new number", defaults_stay)
    proved require kept_defaults

    log_is_fixed = log.all_old_rows(before.log, _ => false)
    kept_log = tx.keeps_rule("nothing in the log is changed or removed", log_is_fixed)
    proved require kept_log

    by_right_role = log.all_new_values(
      before.log,
      entry => entry.act,
      act => match act {
        :want(_) => may_plan
        :send(_) | :report(_) | :strike(_) => may_record
        :review(_) => may_plan or may_record
        :restart => false
      },
    )

    kept_roles = tx.keeps_rule("engineers say what is wanted, and operators record", by_right_role)
    proved require kept_roles

    // An Entry's own type keeps what happened from being later than its record.
    signed_and_dated = log.all_new_values(
      before.log,
      entry => (entry.author_id, entry.recorded_at),
      signature => signature == (tx.user_id, tx.now),
    )
    kept_signatures = tx.keeps_rule("an entry says who made it and when", signed_and_dated)
    proved require kept_signatures

    numbered_in_order = last_number >= before.last_number
      and log.all_changes(before.log, (key, _, entry) => {
        entry?.number == key.2 and before.last_number < key.2 <= last_number
      })

    kept_order = tx.keeps_rule("a new entry's number is above all earlier ones", numbered_in_order)
    proved require kept_order

    sent_as_listed = log.all_changes(before.log, (key, _, entry) => {
      listed = entry?.copied_from else return true
      entry?.act is some(:send(value)) and log.get((key.0, key.1, listed))?.act == :want(value)
    })

    kept_listed_values =
      tx.keeps_rule("a send from a list has the value that was on it", sent_as_listed)
    proved require kept_listed_values

    wants_fit = log.all_changes(before.log, (key, _, entry) => {
      some(:want(some(value))) = entry?.act else return true
      settings.get(key.1) is some(setting) and setting.kind.allows(value)
    })

    kept_wants = tx.keeps_rule("a newly wanted value is within its setting's limits", wants_fit)
    proved require kept_wants

    limits_fit = settings.all_changes(before.settings, (id, _, now) => {
      setting = now else return true
      buoys.all().keys().all(buoy_id => {
        value = trail.wanted(log.all().under((buoy_id, id)).values()) else return true
        setting.kind.allows(value)
      })
    })

    tx.guard_rule("a setting's limits leave out no value that's wanted", limits_fit)

    // A mark for a number that's still to come would hide a record that nobody has seen.
    marks_fit = log.all_changes(before.log, (key, _, entry) => match entry?.act {
      some(:strike(number)) =>
        before.log.get((key.0, key.1, number))?.act is some(:send(_) | :report(_))
      some(:review(number)) => before.log.get((key.0, key.1, number))?.act is some(:report(_))
      else => true
    })

    tx.guard_rule("only what's already in the log is struck out or looked into", marks_fit)

    restarts_are_fixed = restart_log.all_old_rows(before.restart_log, _ => false)
    kept_restarts = tx.keeps_rule("no restart is changed or removed", restarts_are_fixed)
    proved require kept_restarts

    restarts_are_stamped = restart_log.all_changes(before.restart_log, (key, _, row) => {
      entry = row else return true
      may_record
        and entry.act is :restart | :strike(_)
        and (entry.author_id, entry.recorded_at, entry.number) == (tx.user_id, tx.now, key.1)
        and before.last_number < entry.number <= last_number
    })

    kept_stamps =
      tx.keeps_rule("an operator signs, dates and numbers each restart", restarts_are_stamped)
    proved require kept_stamps

    strikes_fit = restart_log.all_changes(before.restart_log, (key, _, entry) => {
      some(:strike(number)) = entry?.act else return true
      before.restart_log.get((key.0, number))?.act is some(:restart)
    })

    tx.guard_rule("only a restart that's already in the log is struck out", strikes_fit)

    if not tx.skips_proof {
      proved require after.follows(before)
      proved require if before.is_valid() { after.keeps_time_since(before) }
    }
  }

  // A start has an empty `before`, so it tests all the rows that another release saved. After that,
  // each change is proved to keep them valid.
  fn invariants(before: State, after: State, edit checks: saved_state.Checks) {
    is_filed = before.log.size() > 0 or after.is_log_filed()
    checks.guard_rule("each entry is saved under its number, and a setting that exists", is_filed)
    proved require if before.is_valid() and checks.have_passed() { after.is_valid() }
  }
}

fn State.is_log_filed(self) -> Bool {
  claim if result { @is_valid() }

  for row in @log.all() {
    if row.value().number != row.key().2 or not @settings.has(row.key().1) { return false }
    if row.key().2 > @last_number { return false }
  }

  for row in @restart_log.all() {
    if row.value().number != row.key().1 { return false }
  }

  true
}
