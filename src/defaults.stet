// Which factory defaults count for a report. A new one counts for every report, and an old one
// still counts for those that were recorded before it was changed or cleared.
import unicode
import ./spelling
import ./state { DefaultChange, Setting }
import ./trail { Entry, EntryNumber }
import ./values { Value }

pub data Defaults { changes: List<DefaultChange> = [], ignores_case: Bool = false }

// With a number, it has only the changes that had been made when that had just been recorded.
pub fn Defaults.new(setting: Setting, number: EntryNumber?) -> Defaults {
  claim result.ignores_case == (setting.kind is :choice(_))
  claim every it: DefaultChange {
    result.changes.has(it) == (setting.defaults.has(it) and is_made_by(it, number))
  }

  Defaults {
    changes: setting.defaults.filter(it => number is not some(last) or it.number <= last),
    ignores_case: setting.kind is :choice(_),
  }
}

// Returns whether this value is a factory default for the report that has this number.
pub fn Defaults.has(self, value: Value, report: EntryNumber) -> Bool {
  claim result == @count_for(value, report)

  in_force = @changes.filter_map(it => if it.number <= report { it.number } else { none }).max()
  @changes.any(it => {
    given = it.value else return false
    if in_force is some(number) and it.number < number { return false }
    if @ignores_case { unicode.equals_no_case(value, given) } else { value == given }
  })
}

// ## The rule
// These share nothing with the code above, so that a slip there can't change both.

// The value matches a default that hadn't been changed or cleared when the report was recorded.
pub spec fn Defaults.count_for(self, value: Value, report: EntryNumber) -> Bool {
  any it in @changes {
    it.value is some(given)
      and (if @ignores_case { unicode.equals_no_case(value, given) } else { value == given })
      and every other in @changes { not (it.number < other.number <= report) }
  }
}

spec fn is_made_by(change: DefaultChange, number: EntryNumber?) -> Bool {
  if number is some(last) { change.number <= last }
}

// The claims about returns use `Defaults` too, so this says what it gives for a saved report.
pub proof fn the_settings_own_defaults_are_compared(
  setting: Setting,
  logged: [Entry],
  number: EntryNumber?,
) {
  spec entries = spelling.unified(setting.kind, logged)
  claim every i in 0..logged.size {
    if logged[i].act is :report(value) and entries[i].act is :report(spelled) {
      Defaults(setting, number).count_for(spelled, entries[i].number)
        == any it in setting.defaults {
          is_made_by(it, number)
            and it.value is some(given)
            and spelling.is_match(setting.kind, value, given)
            and every other in setting.defaults {
              not (is_made_by(other, number) and it.number < other.number <= logged[i].number)
            }
        }
    }
  }
}
