// Who may see and do what. The fleet's tables are private, so queries and mutations get at their
// rows through these functions. Reading takes a `User`, which only signing in provides.
part of state

// To plan is to choose wanted values, and to look after the lists of buoys and settings. To record
// is to log a send, a report or a restart, and to review is to mark a return as looked into.
pub type Job = plan | record | review | manage_people

table may(role: Role, job: Job) -> Bool {
  :admin    | _                  => true
  :engineer | :plan or :review   => true
  :operator | :record or :review => true
  _         | _                  => false
}

table refusal(job: Job) -> Str {
  :plan          => "Only an engineer can change the buoys, the settings or what is wanted."
  :record        => "Only an operator can record or strike out a send, a report or a restart."
  :review        => "Only an engineer or an operator can mark this as looked into."
  :manage_people => "Only an admin can manage people."
}

// The page asks for this, so that it offers only what the server would allow.
pub fn jobs_of(user: User) -> List<Job> {
  Job.all.filter(job => may(roles.with_rank(user.role), job))
}

// Each mutation begins with this. The proofs of `State.rules` fail for one that doesn't.
pub fn permit(tx: Tx, job: Job) {
  if not may(roles.with_rank(tx.role), job) { fail calls.forbidden(refusal(job)) }
}

// ## Buoys

pub fn State.all_buoys(self, _reader: User) -> Map<Text, Buoy> { @buoys.all().to_map() }

pub fn State.buoy(self, _reader: User, id: Str) -> Buoy {
  @buoys.get(id) else fail calls.not_found("There's no such buoy.")
}

pub fn State.put_buoy(edit self, id: Str, take buoy: Buoy) {
  if @buoys.find(it => it.name, unicode.name_key(buoy.name)) is some((other, _)) and other != id {
    fail calls.invalid("There's already a buoy with that name.", field: "name")
  }

  @buoys.put(id, buoy)
}

// ## Settings

// They're in the order that they were added.
pub fn State.all_settings(self, _reader: User) -> Map<Text, Setting> { @settings.all().to_map() }

pub fn State.setting(self, _reader: User, id: Str) -> Setting {
  @settings.get(id) else fail calls.not_found("There's no such setting. It may have been deleted.")
}

// A setting that's still to be added has none.
pub fn State.default_changes(self, id: Str) -> List<DefaultChange> {
  @settings.get(id)?.defaults else []
}

pub fn State.put_setting(edit self, id: Str, take setting: Setting) {
  if @settings.find(it => it.name, unicode.name_key(setting.name)) is some((other, _))
      and other != id {
    fail calls.invalid("Another setting has that name.", field: "name")
  }

  if @settings.find(it => it.code, setting.code.lower_ascii()) is some((other, _)) and other != id {
    fail calls.invalid("Another setting has that name on the buoy.", field: "code")
  }

  if @is_logged(id)
      and @settings.get(id) is some(was)
      and not setting.kind.means_the_same_as(was.kind) {
    fail calls.invalid("This setting is in a buoy's log, so its kind and its unit can't change.")
  }

  @settings.put(id, setting)
}

pub fn State.remove_setting(edit self, id: Str) {
  if @is_logged(id) {
    fail calls.invalid("This setting is in a buoy's log, so it can't be deleted.")
  }

  @settings.remove(id)
}

fn State.is_logged(self, setting_id: Str) -> Bool {
  claim result == any key: EntryKey { key.1 == setting_id and @log.row(key) is not none }

  @log.count_by(it => it.setting, setting_id) > 0
}

// ## The log

pub fn State.trail(self, _reader: User, buoy_id: Str, setting_id: Str) -> List<Entry> {
  claim if @is_valid() {
    every entry: Entry {
      result.has(entry) == (@logged(buoy_id, setting_id, entry.number) == entry)
    }
  }

  claim if @is_valid() { trail.has_distinct_numbers(result) }

  @log.all().under((buoy_id, setting_id)).values()
}

pub fn State.restart_trail(self, _reader: User, buoy_id: Str) -> List<Entry> {
  claim if @is_valid() {
    every entry: Entry {
      result.has(entry) == (@logged_restart(buoy_id, entry.number) == entry)
    }
  }

  @restart_log.all().under(buoy_id).values()
}

pub fn State.entry(
  self,
  _reader: User,
  buoy_id: Str,
  setting_id: Str,
  number: EntryNumber,
) -> Entry {
  @log.get((buoy_id, setting_id, number))
    else fail calls.not_found("That isn't in this buoy's log.")
}

pub fn State.has_reached(self, number: EntryNumber) -> Bool { 0 <= number <= @last_number }

fn State.is_log_filed(self) -> Bool {
  claim if result { @is_valid() }

  for row in @log.all() {
    if row.value().number != row.key().2 or not @settings.has(row.key().1) { return false }
    if row.key().2 > @last_number { return false }
  }

  for row in @restart_log.all() {
    if row.value().number != row.key().1 { return false }
  }

  true
}

// Each send, report or restart is checked by this. If the clock has been put back, a new one would
// be dated before what it follows, and so would be ignored.
pub fn State.check_clock(self, reader: User, buoy_id: Str, now: Moment) {
  claim if @is_valid() { succeeds == @has_nothing_after(now, buoy_id) }

  latest = @ahead_of(reader, buoy_id, now).max_by(it => (it.happened_at, it.number)) else return
  what = match latest.act {
    :send(_) => "send"
    :report(_) => "report"
    else => "restart"
  }

  fail calls.invalid(
    "Nothing was saved. This buoy has a {what} dated {dates.day_and_time(latest.happened_at)}, which is later than the server's clock. Wait until then, or strike it out and record it again."
  )
}

// Returns the buoy's sends, reports and restarts that are dated after now, and aren't struck out.
fn State.ahead_of(self, reader: User, buoy_id: Str, now: Moment) -> List<Entry> {
  claim if @is_valid() { result.is_empty() == @has_nothing_after(now, buoy_id) }

  // There's usually nothing, so the index saves reading the buoy's log.
  later = @log.all_by(it => it.dated).under(buoy_id).after((buoy_id, now)).keys()
  prove every key: EntryKey {
    if key.0 == buoy_id and @log.row(key) is some(entry) and tells_of_the_buoy(entry) {
      entry.happened_at <= now or later.has(key)
    }
  }

  setting_ids = Set.of(later.map(key => key.1))
  prove every id: Text {
    setting_ids.has(id) or @has_no_record_after(now, buoy_id, id)
  }

  var ahead = @restarts_ahead_of(reader, buoy_id, now)
  for setting_id in setting_ids {
    invariant if @is_valid() {
      ahead.is_empty()
        == (@has_no_restart_after(now, buoy_id)
          and every id: Text { _rest.has(id) or @has_no_record_after(now, buoy_id, id) })
    }

    ahead.append(@records_ahead_of(reader, buoy_id, setting_id, now))
  }

  ahead
}

fn State.records_ahead_of(self, reader: User, buoy_id: Str, id: Str, now: Moment) -> List<Entry> {
  claim if @is_valid() { result.is_empty() == @has_no_record_after(now, buoy_id, id) }

  entries = @trail(reader, buoy_id, id)
  prove if @is_valid() {
    every it: Entry { trail.stands(it, entries) == not @is_struck(buoy_id, id, it) }
  }

  trail.dated_after(entries, now)
}

fn State.restarts_ahead_of(self, reader: User, buoy_id: Str, now: Moment) -> List<Entry> {
  claim if @is_valid() { result.is_empty() == @has_no_restart_after(now, buoy_id) }

  entries = @restart_trail(reader, buoy_id)
  prove if @is_valid() {
    every it: Entry {
      trail.stands(it, entries) == not @is_struck_restart(buoy_id, it)
    }
  }

  trail.dated_after(entries, now)
}

// What the entries that are recorded together have in common.
pub data Stamp { number: EntryNumber, author_id: Text, happened: Happened, now: Moment, note: Note }

pub fn State.new_stamp(edit self, tx: Tx, note: Note, happened: Happened) -> Stamp {
  Stamp { number: @new_number(), author_id: tx.user_id, happened, now: tx.now, note }
}

pub fn State.new_number(edit self) -> EntryNumber {
  @last_number += 1
  @last_number
}

pub fn State.add_entry(
  edit self,
  stamp: Stamp,
  buoy_id: Str,
  setting_id: Str,
  take act: Act,
  copied_from: EntryNumber? = none,
) {
  @log.insert((buoy_id, setting_id, stamp.number), stamp.entry(act, copied_from))
}

pub fn State.add_restart_entry(edit self, stamp: Stamp, buoy_id: Str, take act: Act) {
  @restart_log.insert((buoy_id, stamp.number), stamp.entry(act, none))
}

fn Stamp.entry(self, take act: Act, copied_from: EntryNumber?) -> Entry {
  Entry {
    number: @number,
    act,
    happened_at: @happened.at,
    recorded_at: @now,
    author_id: @author_id,
    note: @note,
    copied_from,
    is_time_typed: @happened.is_typed,
  }
}

// ## Words for claims

pub spec fn State.logged(self, buoy_id: Text, setting_id: Text, number: EntryNumber) -> Entry? {
  @log.row((buoy_id, setting_id, number))
}

pub spec fn State.logged_restart(self, buoy_id: Text, number: EntryNumber) -> Entry? {
  @restart_log.row((buoy_id, number))
}

pub spec fn State.defined(self, setting_id: Text) -> Setting? { @settings.row(setting_id) }

pub spec fn State.next_number(self) -> Int { @last_number + 1 }

// `State.invariants` shows that whatever is saved is like this.
pub spec fn State.is_valid(self) -> Bool {
  every key: EntryKey {
    if @log.row(key) is some(entry) {
      entry.number == key.2 and key.2 <= @last_number and @settings.row(key.1) is not none
    }
  }
    and every key: (Text, Int) {
      if @restart_log.row(key) is some(entry) { entry.number == key.1 }
    }
}

pub proof fn a_new_state_is_valid() { claim State {}.is_valid() }

// `State.rules` shows that each change leaves a state that follows the one before.
pub spec fn State.follows(self, earlier: State) -> Bool {
  @last_number >= earlier.last_number
    and every key: EntryKey {
      if earlier.log.row(key) is some(entry) {
        @log.row(key) == entry
          and if earlier.settings.row(key.1) is some(was) {
            @settings.row(key.1) is some(now)
              and now.kind.means_the_same_as(was.kind)
              and now.keeps_the_defaults_of(was, earlier.last_number)
          }
      } else {
        @log.row(key) is none or key.2 > earlier.last_number
      }
    }
    and every key: (Text, Int) {
      @restart_log.row(key) == earlier.restart_log.row(key)
        or (earlier.restart_log.row(key) is none and key.1 > earlier.last_number)
    }
}

// It has all of the other's changes of default, and any more were made after this number.
spec fn Setting.keeps_the_defaults_of(self, other: Setting, until: EntryNumber) -> Bool {
  (every it in other.defaults { @defaults.has(it) })
    and every it in @defaults { other.defaults.has(it) or it.number > until }
}

// So does any number of changes.
pub proof fn following_carries_on(first: State, second: State, third: State) {
  require second.follows(first) and third.follows(second)
  claim third.follows(first)
}

// `State.rules` shows this of each change too, whatever the clock does. A new send, report or
// restart isn't recorded before any of that buoy's that still stand, nor if it's "Just now", dated
// before one.
spec fn State.keeps_time_since(self, earlier: State) -> Bool {
  (every key: EntryKey {
    if earlier.log.row(key) is none and @log.row(key) is some(entry) {
      earlier.has_room_for(entry, key.0)
    }
  })
    and every key: (Text, Int) {
      if earlier.restart_log.row(key) is none and @restart_log.row(key) is some(entry) {
        earlier.has_room_for(entry, key.0)
      }
    }
}

spec fn State.has_room_for(self, entry: Entry, buoy_id: Text) -> Bool {
  time = if entry.is_time_typed { entry.recorded_at } else { entry.happened_at }
  if tells_of_the_buoy(entry) { @has_nothing_after(time, buoy_id) }
}

spec fn tells_of_the_buoy(entry: Entry) -> Bool { entry.act is :send(_) | :report(_) | :restart }

// Each of the buoy's sends, reports and restarts that's dated later has been struck out.
spec fn State.has_nothing_after(self, time: Moment, buoy_id: Text) -> Bool {
  @has_no_restart_after(time, buoy_id)
    and every setting_id: Text { @has_no_record_after(time, buoy_id, setting_id) }
}

spec fn State.has_no_record_after(self, time: Moment, buoy_id: Text, setting_id: Text) -> Bool {
  every entry: Entry {
    if @logged(buoy_id, setting_id, entry.number) == entry and tells_of_the_buoy(entry) {
      entry.happened_at <= time or @is_struck(buoy_id, setting_id, entry)
    }
  }
}

spec fn State.has_no_restart_after(self, time: Moment, buoy_id: Text) -> Bool {
  every entry: Entry {
    if @logged_restart(buoy_id, entry.number) == entry and tells_of_the_buoy(entry) {
      entry.happened_at <= time or @is_struck_restart(buoy_id, entry)
    }
  }
}

spec fn State.is_struck(self, buoy_id: Text, setting_id: Text, entry: Entry) -> Bool {
  any at: EntryNumber {
    @logged(buoy_id, setting_id, at)?.act == :strike(entry.number)
  }
}

spec fn State.is_struck_restart(self, buoy_id: Text, entry: Entry) -> Bool {
  any at: EntryNumber { @logged_restart(buoy_id, at)?.act == :strike(entry.number) }
}
