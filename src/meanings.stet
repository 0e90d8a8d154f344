// Until a setting is in a log, its unit or its kind can change under a form that's open. So a form
// says what each value was typed for, and nothing is saved unless that still holds.
import calls
import server/backend { User }
import ../share/refusals
import ./state { EntryKey, State }
import ./values { Meaning }

// What each of a form's values was typed for, by its setting's id.
pub type Meanings = Map<Text, Meaning>

// Give it the settings that have typed values, before any value is read.
pub fn check(user: User, db: State, ids: [Text], typed_for: Meanings) {
  claim succeeds == every id in ids { is_as_meant(db, id, typed_for) }

  if ids.any(id => typed_for.get(id) != db.setting(user, id).kind.meaning()) {
    fail calls.invalid("A setting's unit or kind has changed, so nothing was saved.")
      .with_code(refusals.changed_meaning)
  }
}

// ## Words for claims

// Each value that has been added to the log is for a setting that means what it was typed for.
pub spec fn is_logged_as_meant(after: State, before: State, typed_for: Meanings) -> Bool {
  every key: EntryKey {
    if before.logged(key.0, key.1, key.2) is none
        and after.logged(key.0, key.1, key.2) is some(entry) {
      entry.act == :want(none) or is_as_meant(after, key.1, typed_for)
    }
  }
}

pub spec fn is_as_meant(db: State, id: Text, typed_for: Meanings) -> Bool {
  db.defined(id) is some(setting) and typed_for.get(id) == setting.kind.meaning()
}
