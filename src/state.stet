// What the server saves. Only this file and its parts can touch the fleet's tables.
part access, clock, rows, rules, stamps, state_words

import calls
import json { Json }
import unicode
import server/backend { User }
import server/members
import server/saved_state { Tx }
import server/store
import ../share/dates
import ./roles
import ./roles { Role }
import ./timing { Happened }
import ./trail
import ./trail { Act, Entry, EntryNumber }
import ./values { Kind, Value }

// A form shows the message that follows each `where`.
pub type UserName = Text
  where not it.is_blank() and it.char_count() <= 100, "Enter a name of up to 100 characters."

pub type Name = Text
  where not it.is_blank() and it.char_count() <= 60, "Enter a name of up to 60 characters."

pub type Note = Text where it.char_count() <= 500, "Keep this to 500 characters."

pub type Code = Text
  where 1 <= it.size <= 40
      and it.bytes.all(c => c is 'a'..='z' | 'A'..='Z' | '0'..='9' | '_' | '.' | '-'),
    "Use up to 40 letters, digits, dots, hyphens and underscores."

// A retired buoy keeps its log, but is left out of the fleet's lists and counts.
pub data Buoy { name: Name, location: Note, is_retired: Bool = false }

pub data BuoyIndexes { name: store.Index<Text> }

pub BuoyIndexes is store.Indexes<Text, Buoy> {
  fn add_keys(edit self, _id: Text, buoy: Buoy) { @name.add_unique(unicode.name_key(buoy.name)) }
}

// `code` is what a buoy calls the setting, in commands and reports.
pub data Setting {
  name: Name,
  code: Code,
  about: Note,
  kind: Kind,
  // Oldest first. The earlier ones still count for the reports and the lists of their time.
  defaults: List<DefaultChange> = [],
}

// An engineer entered this factory default, or with none, cleared it. It's numbered among the log's
// entries, but isn't one.
pub data DefaultChange { number: EntryNumber, value: Value? }

pub fn Setting.factory_default(self) -> Value? { @defaults.last()?.value }

pub data SettingIndexes { name: store.Index<Text>, code: store.Index<Text> }

pub SettingIndexes is store.Indexes<Text, Setting> {
  fn add_keys(edit self, _id: Text, setting: Setting) {
    @name.add_unique(unicode.name_key(setting.name))
    @code.add_unique(setting.code.lower_ascii())
  }
}

// The buoy's id, the setting's id and the entry's number, so that a trail's rows are together.
pub type EntryKey = (Text, Text, Int)

// `dated` has each send and report, by its buoy's id and when it happened.
pub data LogIndexes { setting: store.Index<Text>, dated: store.Index<(Text, Moment)> }

pub LogIndexes is store.Indexes<EntryKey, Entry> {
  fn add_keys(edit self, key: EntryKey, entry: Entry) {
    @setting.add(key.1)
    if entry.act.is_record() { @dated.add((key.0, entry.happened_at)) }
  }
}

// The fleet's tables are private, so other modules have to go through rows.stet and stamps.stet.
pub type State {
  // By user id. Show these to others, and not email addresses.
  pub names: store.Table<Text, UserName> = store.Table(),
  buoys: store.Table<Text, Buoy, store.InMemory, BuoyIndexes> = store.Table(),           // by id
  settings: store.Table<Text, Setting, store.InMemory, SettingIndexes> = store.Table(),  // by id
  log: store.Table<EntryKey, Entry, store.InMemory, LogIndexes> = store.Table(),
  // Recorded restarts and their strikes, by the buoy's id and the entry's number.
  restart_log: store.Table<(Text, Int), Entry> = store.Table(),
  last_number: EntryNumber = 0,
}

pub State is store.Tables

pub const database = saved_state.Database<State>.new()

// Users sign in with an email address that they've shown is theirs. Their session is in a cookie.
pub const store_options: saved_state.Options = saved_state.Options {
  members: members.Options {
    token_transport: :cookie,
    names: :confirmed_emails,
    top_role: Role.admin.rank(),  // So that an admin who leaves can be removed by another.
  },
}

pub State is saved_state.Stored {
  keeps_members = true
  keeps_jobs = true
  staff_role = Role.admin.rank()  // Only admins can call an export that takes `Staff`.

  // This runs after every change, and if a rule is broken, nothing is saved.
  fn rules(before: State, after: State, edit tx: Tx) {
    // A new table won't compile until it's listed here. Give it rules in rules.stet.
    State { names: _, buoys: _, settings: _, log: _, restart_log: _, last_number: _ } = after
    rules_for_names(before, after, edit tx)
    rules_for_buoys(before, after, edit tx)
    rules_for_settings(before, after, edit tx)
    rules_for_the_log(before, after, edit tx)
    rules_for_what_entries_say(before, after, edit tx)
    rules_for_restarts(before, after, edit tx)

    if not tx.skips_proof {
      proved require after.follows(before)
      proved require if before.is_valid() { after.keeps_time_since(before) }
    }
  }

  // A start has an empty `before`, so it tests all the rows that another release saved. After that,
  // each change is proved to keep them valid.
  fn invariants(before: State, after: State, edit checks: saved_state.Checks) {
    is_filed = before.log.size() > 0 or after.is_log_filed()
    checks.guard_rule("each entry is saved under its number, and a setting that exists", is_filed)
    proved require if before.is_valid() and checks.have_passed() { after.is_valid() }
  }
}

fn State.is_log_filed(self) -> Bool {
  claim if result { @is_valid() }

  for row in @log.all() {
    if row.value().number != row.key().2 or not @settings.has(row.key().1) { return false }
    if row.key().2 > @last_number { return false }
  }

  for row in @restart_log.all() {
    if row.value().number != row.key().1 { return false }
  }

  true
}
