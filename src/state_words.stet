// Words for claims about one state, or about how a later one follows from it.
part of state

pub spec fn State.logged(self, buoy_id: Text, setting_id: Text, number: EntryNumber) -> Entry? {
  @log.row((buoy_id, setting_id, number))
}

pub spec fn State.logged_restart(self, buoy_id: Text, number: EntryNumber) -> Entry? {
  @restart_log.row((buoy_id, number))
}

pub spec fn State.defined(self, setting_id: Text) -> Setting? { @settings.row(setting_id) }

pub spec fn State.next_number(self) -> Int { @last_number + 1 }

// `State.invariants` shows that whatever is saved is like this.
pub spec fn State.is_valid(self) -> Bool {
  every key: EntryKey {
    if @log.row(key) is some(entry) {
      entry.number == key.2 and key.2 <= @last_number and @settings.row(key.1) is not none
    }
  }
    and every key: (Text, Int) {
      if @restart_log.row(key) is some(entry) { entry.number == key.1 }
    }
}

pub proof fn a_new_state_is_valid() { claim State {}.is_valid() }

// `State.rules` shows that each change leaves a state that follows the one before.
pub spec fn State.follows(self, earlier: State) -> Bool {
  @last_number >= earlier.last_number
    and every key: EntryKey {
      if earlier.log.row(key) is some(entry) {
        @log.row(key) == entry
          and if earlier.settings.row(key.1) is some(was) {
            @settings.row(key.1) is some(now)
              and now.kind.means_the_same_as(was.kind)
              and now.keeps_the_defaults_of(was, earlier.last_number)
          }
      } else {
        @log.row(key) is none or key.2 > earlier.last_number
      }
    }
    and every key: (Text, Int) {
      @restart_log.row(key) == earlier.restart_log.row(key)
        or (earlier.restart_log.row(key) is none and key.1 > earlier.last_number)
    }
}

// It has all of the other's changes of default, and any more were made after this number.
spec fn Setting.keeps_the_defaults_of(self, other: Setting, until: EntryNumber) -> Bool {
  (every it in other.defaults { @defaults.has(it) })
    and every it in @defaults { other.defaults.has(it) or it.number > until }
}

// So does any number of changes.
pub proof fn following_carries_on(first: State, second: State, third: State) {
  require second.follows(first) and third.follows(second)
  claim third.follows(first)
}
