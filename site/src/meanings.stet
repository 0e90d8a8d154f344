// A setting's unit or kind can change while a form is open. So a form tells the server what each
// value was typed for.
import calls
import calls { CallError }
import ../../share/refusals
import ../../src/catalog { SettingInfo }
import ../../src/meanings { Meanings }
import ../../src/values { Meaning }

data Typed { text: Text, meaning: Meaning }

// `fields` has each setting's id, and what's in its field.
pub helper typed_for(settings: List<SettingInfo>, fields: List<(Text, Text)>) {
  var typed = Map<Text, Typed>()  // the fields that aren't blank

  pub live meanings: Meanings =
    Map.of(settings, it => (it.id, @typed.get(it.id)?.meaning else it.meaning))

  task follow_typing {
    restart on fields

    texts = Map.of(fields, it => it)
    @typed.retain((id, was) => texts.get(id) is some(text) and carries_on(was.text, text))
    for setting in settings {
      text = texts.get(setting.id) else continue
      if text.is_blank() { continue }
      @typed.get_or_insert(setting.id, Typed { text, meaning: setting.meaning }).text = text
    }
  }

  // If a refusal is about meanings, this fails with what has changed, and the next press saves
  // with just those. It asks the server, since the page may be behind.
  pub fn tell_of_changes(refusal: CallError) {
    if refusal.code != refusals.changed_meaning { return }
    var changes = List<Text>()
    for setting in await Server.catalog.list() {
      if edit @typed.get(setting.info.id) is some(it) and it.meaning != setting.info.meaning {
        changes.push(change_in_words(setting.info.name, it.meaning, setting.info.meaning))
        it.meaning = setting.info.meaning
      }
    }

    if changes.is_empty() { return }
    fail calls.invalid(
      "Nothing was saved. {changes.join(" ")} Check what you entered, and press again to save it with the new meaning."
    )
  }
}

// A change may come between two keys, so a value isn't new if it has only grown or shrunk.
fn carries_on(was: Str, text: Str) -> Bool {
  not text.is_blank() and (text.starts_with(was) or was.starts_with(text))
}

fn change_in_words(name: Str, was: Meaning, now: Meaning) -> Text {
  match (was, now) {
    (:number(from), :number(to)) =>
      "{name}'s unit has changed from {unit_in_words(from)} to {unit_in_words(to)}."
    else => "{name}'s kind has changed from {kind_in_words(was)} to {kind_in_words(now)}."
  }
}

fn unit_in_words(unit: Str) -> Text {
  if unit.is_empty() { "none" } else { "“{unit}”" }
}

fn kind_in_words(meaning: Meaning) -> Text {
  match meaning {
    :number(unit) => if unit.is_empty() { "a number" } else { "a number, in “{unit}”" }
    :choice => "one of a few choices"
    :text => "any text"
  }
}
