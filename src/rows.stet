// The fleet's tables are private, so queries and mutations get at their rows through these
// functions. Reading takes a `User`, which only signing in provides.
part of state

// ## Buoys

pub fn State.all_buoys(self, _reader: User) -> Map<Text, Buoy> { @buoys.all().to_map() }

pub fn State.buoy(self, _reader: User, id: Str) -> Buoy {
  @buoys.get(id) else fail calls.not_found("There's no such buoy.")
}

pub fn State.put_buoy(edit self, id: Str, take buoy: Buoy) {
  if @buoys.find(it => it.name, unicode.name_key(buoy.name)) is some((other, _)) and other != id {
    fail calls.invalid("There's already a buoy with that name.", field: "name")
  }

  @buoys.put(id, buoy)
}

// ## Settings

// They're in the order that they were added.
pub fn State.all_settings(self, _reader: User) -> Map<Text, Setting> { @settings.all().to_map() }

pub fn State.setting(self, _reader: User, id: Str) -> Setting {
  @settings.get(id) else fail calls.not_found("There's no such setting. It may have been deleted.")
}

// A setting that's still to be added has none.
pub fn State.default_changes(self, id: Str) -> List<DefaultChange> {
  @settings.get(id)?.defaults else []
}

pub fn State.put_setting(edit self, id: Str, take setting: Setting) {
  if @settings.find(it => it.name, unicode.name_key(setting.name)) is some((other, _))
      and other != id {
    fail calls.invalid("Another setting has that name.", field: "name")
  }

  if @settings.find(it => it.code, setting.code.lower_ascii()) is some((other, _)) and other != id {
    fail calls.invalid("Another setting has that name on the buoy.", field: "code")
  }

  if @is_logged(id)
      and @settings.get(id) is some(was)
      and not setting.kind.means_the_same_as(was.kind) {
    fail calls.invalid("This setting is in a buoy's log, so its kind and its unit can't change.")
  }

  @settings.put(id, setting)
}

pub fn State.remove_setting(edit self, id: Str) {
  if @is_logged(id) {
    fail calls.invalid("This setting is in a buoy's log, so it can't be deleted.")
  }

  @settings.remove(id)
}

fn State.is_logged(self, setting_id: Str) -> Bool {
  claim result == any key: EntryKey { key.1 == setting_id and @log.row(key) is not none }

  @log.count_by(it => it.setting, setting_id) > 0
}

// ## The log

pub fn State.trail(self, _reader: User, buoy_id: Str, setting_id: Str) -> List<Entry> {
  claim if @is_valid() {
    every entry: Entry {
      result.has(entry) == (@logged(buoy_id, setting_id, entry.number) == entry)
    }
  }

  claim if @is_valid() { trail.has_distinct_numbers(result) }

  @log.all().under((buoy_id, setting_id)).values()
}

pub fn State.restart_trail(self, _reader: User, buoy_id: Str) -> List<Entry> {
  claim if @is_valid() {
    every entry: Entry {
      result.has(entry) == (@logged_restart(buoy_id, entry.number) == entry)
    }
  }

  @restart_log.all().under(buoy_id).values()
}

pub fn State.entry(
  self,
  _reader: User,
  buoy_id: Str,
  setting_id: Str,
  number: EntryNumber,
) -> Entry {
  @log.get((buoy_id, setting_id, number))
    else fail calls.not_found("That isn't in this buoy's log.")
}

// It's 0 if the buoy has no entry. A key ends with its entry's number, so no trail has to be read.
pub fn State.last_entry_number(self, _reader: User, buoy_id: Str) -> EntryNumber {
  var last = 0
  for row in @restart_log.all().under(buoy_id).reversed().limit(1) { last = row.key().1 }
  for setting_id in @settings.all().keys() {
    for row in @log.all().under((buoy_id, setting_id)).reversed().limit(1) {
      last = max(last, row.key().2)
    }
  }

  last
}

pub fn State.has_reached(self, number: EntryNumber) -> Bool { 0 <= number <= @last_number }
