// The settings that buoys have, which engineers look after.
import calls { Edit, Seen }
import unicode
import server/backend { Tx, User }
import ./state { Code, DefaultChange, EntryKey, Name, Note, Setting, State }
import ./trail
import ./trail { EntryNumber }
import ./values
import ./values { Kind, Meaning, Scale, Value }

pub type KindName = number | choice | text
pub type Unit = Text where it.char_count() <= 20, "Keep the unit to 20 characters."

// A setting as its form has it. The fields that aren't for its kind are ignored.
pub data SettingDetails {
  name: Name,
  code: Code,
  about: Note = "",
  kind: KindName = :number,
  unit: Unit = "",
  lowest: Text = "",
  highest: Text = "",
  choices: Text = "",
  factory_default: Text = "",
}

// What a screen needs to show a setting's values, or to ask for one.
pub data SettingInfo {
  key id: Text,
  name: Text,
  code: Text,
  about: Text,
  meaning: Meaning,
  unit: Text,
  choices: List<Text>,
  allowed: Text,
  factory_default: Value?,
}

pub data ListedSetting { info: SettingInfo, details: SettingDetails }

pub fn SettingInfo.new(id: Str, setting: Setting) -> SettingInfo {
  SettingInfo {
    id,
    name: setting.name,
    code: setting.code,
    about: setting.about,
    meaning: setting.kind.meaning(),
    unit: setting.kind.unit(),
    choices: if setting.kind is :choice(choices) { choices.map(it => Text(it)) } else { [] },
    allowed: setting.kind.allowed_values(),
    factory_default: setting.factory_default(),
  }
}

export query list(user: User, db: State) -> List<ListedSetting> {
  db.all_settings(user).map((id, setting) => ListedSetting {
    info: SettingInfo(id, setting),
    details: details_of(setting),
  })
}

// A change of default can add a suspected restart on any buoy, so each needs a new contact list.
pub fn last_default_change(user: User, db: State) -> EntryNumber {
  db.all_settings(user).map((_, setting) => setting.defaults.last()?.number else 0).max() else 0
}

export mutation add(edit db: State, edit tx: Tx, details: SettingDetails) -> Text {
  claim has_the_same_log(db, old db)

  state.permit(tx, :plan)
  id = tx.new_id()
  _ = save(edit db, id, details)
  id
}

export mutation change(
  user: User,
  edit db: State,
  edit tx: Tx,
  id: Text,
  details: Edit<SettingDetails>,
) -> SettingDetails {
  claim has_the_same_log(db, old db)

  state.permit(tx, :plan)
  setting = save(edit db, id, details.over(details_of(db.setting(user, id))))
  check_wanted_values_fit(user, db, id, setting.kind)
  details_of(setting)
}

fn save(edit db: State, id: Str, details: SettingDetails) -> Setting {
  // The default is read just as a reported value is.
  claim if succeeds {
    db.defined(id) is some(saved)
      and if details.factory_default.is_blank() {
        saved.factory_default() is none
      } else {
        saved.kind.read(details.factory_default) returns value and saved.factory_default() == value
      }
  }

  var setting = setting_from(details, db.default_changes(id))
  value = read_optional(setting.kind, details.factory_default, "factory_default")
  if value != setting.factory_default() {
    setting.defaults.push(DefaultChange { number: db.new_number(), value })
  }

  db.put_setting(id, setting)
  setting
}

// Otherwise operators would go on being asked to send a value that's no longer allowed.
fn check_wanted_values_fit(user: User, db: State, id: Str, kind: Kind) {
  for buoy_id, buoy in db.all_buoys(user) {
    if trail.wanted(db.trail(user, buoy_id, id)) is some(value) and not kind.allows(value) {
      fail calls.invalid(
        "{value} is wanted on {buoy.name}, so it has to stay allowed. Change that first."
      )
    }
  }
}

export mutation remove(
  user: User,
  edit db: State,
  edit tx: Tx,
  id: Text,
  seen: Seen<SettingDetails>,
) {
  state.permit(tx, :plan)
  seen.check_unchanged(details_of(db.setting(user, id)))
  db.remove_setting(id)
}

fn details_of(setting: Setting) -> SettingDetails {
  common = SettingDetails {
    name: setting.name,
    code: setting.code,
    about: setting.about,
    factory_default: setting.factory_default() else "",
  }

  match setting.kind {
    :number(scale) => SettingDetails {
      ..common,
      unit: scale.unit,
      lowest: scale.lowest else "",
      highest: scale.highest else "",
    }
    :choice(choices) => SettingDetails { ..common, kind: :choice, choices: choices.join(", ") }
    :text => SettingDetails { ..common, kind: :text }
  }
}

fn setting_from(details: SettingDetails, defaults: [DefaultChange]) -> Setting {
  kind: Kind = match details.kind {
    :number => :number(read_scale(details))
    :choice => :choice(read_choices(details.choices))
    :text => :text
  }

  Setting { name: details.name, code: details.code, about: details.about, kind, defaults }
}

fn read_scale(details: SettingDetails) -> Scale {
  (lowest, highest) = (read_limit(details.lowest, "lowest"), read_limit(details.highest, "highest"))
  if not values.is_in_order(lowest, highest) {
    fail calls.invalid("This can't be below the lowest value.", field: "highest")
  }

  Scale { unit: unicode.trim(details.unit), lowest, highest }
}

fn read_limit(typed: Str, field: Str) -> Value? { read_optional(:number(Scale {}), typed, field) }

fn read_optional(kind: Kind, typed: Str, field: Str) -> Value? {
  if typed.is_blank() { return none }
  kind.read(typed) catch bad { fail calls.invalid(bad.reason, field: field) }
}

fn read_choices(typed: Str) -> List<Value> {
  var choices = List<Value>()
  for part in typed.split(',') {
    if part.is_blank() { continue }
    choice = Kind.text.read(part) catch bad { fail calls.invalid(bad.reason, field: "choices") }

    if not choices.any(it => unicode.equals_no_case(it, choice)) { choices.push(choice) }
  }

  if choices.size < 2 {
    fail calls.invalid("List at least two choices, with commas between them.", field: "choices")
  }

  choices
}

// ## Words for claims

// So a factory default is never logged as wanted, sent or reported.
pub spec fn has_the_same_log(after: State, before: State) -> Bool {
  every key: EntryKey {
    after.logged(key.0, key.1, key.2) == before.logged(key.0, key.1, key.2)
  }
}
