// How statuses and values are put into words.
import unicode
import ../../share/dates { day, day_and_time }
import ../../src/catalog { SettingInfo }
import ../../src/history { Item }
import ../../src/standing { Restart, Standing }
import ../../src/status { Status }

pub table status_label(status: Status) -> Str {
  :confirmed             => "Confirmed"
  :awaiting_report       => "Sent, not confirmed"
  :other_sent            => "Other value sent"
  :differs               => "Differs"
  :unknown_since_restart => "Unknown since restart"
  :never_reported        => "Never reported"
  :nothing_wanted        => "Nothing wanted"
}

// Says why a setting isn't confirmed, or that it has gone back.
pub fn explanation(standing: Standing) -> Text {
  unit = standing.setting.unit
  sent = with_unit(standing.sent?.value else "", unit)
  reported = with_unit(standing.reported?.value else "", unit)
  if standing.current_return is some(found)
      and standing.status is :differs | :confirmed | :nothing_wanted {
    return "It went back from {with_unit(found.previous.value, unit)} on {day(found.report.at)}."
  }

  match standing.status {
    :awaiting_report => "No report has come since it was sent."
    :other_sent => "{sent} was sent, with no report since."
    :differs => if standing.sent?.value == standing.wanted?.value {
      "It was sent, but the buoy reports {reported}."
    } else {
      "The buoy reports {reported}."
    }
    :unknown_since_restart =>
      restart_in_words(standing.newest_restart else panic("that status needs a restart"))
    :never_reported => "Nothing has been sent or reported."
    :confirmed | :nothing_wanted => ""
  }
}

fn restart_in_words(restart: Restart) -> Text {
  match restart.gone_back {
    some(setting) => "{setting} went back on {day_and_time(restart.at)}, so a restart is suspected."
    none => "The buoy restarted on {day_and_time(restart.at)}."
  }
}

pub fn with_unit(value: Str, unit: Str) -> Text {
  if unit.is_empty() { legible(value) } else { "{legible(value)} {unit}" }
}

// Texts have to match exactly, but a browser draws several spaces as one, and some characters not
// at all. So this marks those.
fn legible(value: Str) -> Text {
  var shown = ""
  for char in value.replace("  ", "␣␣").replace("␣ ", "␣␣").chars {
    if unicode.is_printable(char) and not unicode.is_default_ignorable(char) {
      shown.push_char(char)
    } else {
      shown.add("‹U+{Int(char).hex(4).upper_ascii()}›")
    }
  }

  shown
}

pub fn factory_default(setting: SettingInfo) -> Text? {
  with_unit(try setting.factory_default, setting.unit)
}

pub fn logged_value(item: Item) -> Text {
  if item.value is some(value) { with_unit(value, item.unit) } else { "any value" }
}
