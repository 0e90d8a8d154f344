// A *trail* is the log of one setting on one buoy. Entries are only ever added, and everything
// that the app says about a setting is worked out from them. Nothing here relies on their order.
// A buoy's restarts belong to no one setting, so they have a trail of their own.
import ./state { Note }
import ./values { Value }

// An entry's number is higher than those of all that were recorded before it. The entries that one
// person records together, such as the values in one report, share a number.
pub type EntryNumber = Int

pub type Act =
  // An engineer wants this value, or with none, no longer minds what it is.
  | want(Value?)
  | send(Value)
  | report(Value)
  // The send, report or restart that has this number was recorded by mistake.
  | strike(EntryNumber)
  // Someone has marked the return in the report that has this number as looked into. Saved entries
  // call that a review.
  | review(EntryNumber)
  // The buoy restarted, lost power or had its board swapped.
  | restart

pub fn Act.value(self) -> read Value? {
  match self {
    :want(some(value)) | :send(value) | :report(value) => value
    else => none
  }
}

// It says what happened to the buoy, and so can be struck out.
pub fn Act.is_record(self) -> Bool { self is :send(_) | :report(_) | :restart }

pub data Entry {
  number: EntryNumber,
  act: Act,
  happened_at: Moment,
  recorded_at: Moment,
  author_id: Text,
  note: Note = "",
  // For a send that was ticked off on a contact list, the entry that put its value on that list.
  copied_from: EntryNumber? = none,
  // Old entries lack this, so ask `has_typed_time`.
  is_time_typed: Bool = false,
} where happened_at <= recorded_at

// A time that's earlier than its record was typed, even in an entry from before the flag.
pub fn Entry.has_typed_time(self) -> Bool { @is_time_typed or @happened_at < @recorded_at }

// A send or a report that hasn't been struck out. If its time was typed in, that's only known to
// the minute.
pub data Fact {
  number: EntryNumber,
  at: Moment,
  // Its place among facts of its own kind. For a report that's just its minute, since a typed one
  // would otherwise lose to every exact one in that minute.
  place: Moment,
  value: Value,
  is_time_typed: Bool,
}

// Compares two sends or two reports. They may be recorded in any order, so numbers only settle a
// tie.
pub fn Fact.is_after(self, other: Fact) -> Bool {
  @place > other.place or (@place == other.place and @number > other.number)
}

// Returns the trail as it was when `number` had just been recorded.
pub fn as_of(trail: [Entry], number: EntryNumber) -> List<Entry> {
  claim every entry: Entry {
    result.has(entry) == (trail.has(entry) and entry.number <= number)
  }

  trail.filter(entry => entry.number <= number)
}

// Returns the newest entry that says what is wanted. Striking out has no effect on these.
pub fn last_want(trail: [Entry]) -> Entry? {
  trail.filter(entry => entry.act is :want(_)).max_by(entry => entry.number)
}

pub fn wanted(trail: [Entry]) -> Value? {
  claim every entry in trail {
    if entry.act is :want(value) and is_newest_want(entry, trail) { result == value }
  }

  claim if result is not none {
    any entry in trail { entry.act == :want(result) }
  }

  if last_want(trail)?.act is some(:want(value)) { value } else { none }
}

spec fn is_newest_want(entry: Entry, trail: [Entry]) -> Bool {
  every other in trail {
    if other.act is :want(_) { other.number < entry.number or other.act == entry.act }
  }
}

// Whatever else is added to a trail, what is wanted stays as it was.
pub proof fn only_a_want_changes_what_is_wanted(trail: [Entry], added: Entry) {
  require trail.size < Size.max_items()
  claim if added.act is not :want(_) { wanted(trail + [added]) == wanted(trail) }
}

pub proof fn order_is_ignored(one: [Entry], another: [Entry]) {
  require has_distinct_numbers(one) and are_same_entries(one, another)
  claim has_distinct_numbers(another) and last_want(one) == last_want(another)
  claim wanted(one) == wanted(another)
}

pub fn struck_numbers(trail: [Entry]) -> List<EntryNumber> {
  claim every number: EntryNumber {
    result.has(number) == any entry in trail { entry.act == :strike(number) }
  }

  trail.filter_map(entry => if entry.act is :strike(number) { number } else { none })
}

// Returns the sends, reports and restarts that are dated after this time, and aren't struck out.
pub fn dated_after(trail: [Entry], time: Moment) -> List<Entry> {
  claim result.is_empty() == every it in trail {
    if it.act is :send(_) | :report(_) | :restart and stands(it, trail) { it.happened_at <= time }
  }

  struck = struck_numbers(trail)
  trail.filter(it => it.act.is_record() and it.happened_at > time and not struck.has(it.number))
}

pub fn sends(trail: [Entry]) -> List<Fact> {
  claim every it in result {
    any entry in trail {
      entry.act is :send(_) and stands(entry, trail) and it.is_from(entry)
    }
  }

  claim every entry in trail {
    if entry.act is :send(_) and stands(entry, trail) {
      any it in result { it.is_from(entry) }
    }
  }

  struck = struck_numbers(trail)
  trail.filter_map(entry => if entry.act is :send(value) {
    fact(entry, value, struck)
  } else {
    none
  })
}

pub fn reports(trail: [Entry]) -> List<Fact> {
  claim every it in result {
    any entry in trail {
      entry.act is :report(_) and stands(entry, trail) and it.is_from(entry)
    }
  }

  claim every entry in trail {
    if entry.act is :report(_) and stands(entry, trail) {
      any it in result { it.is_from(entry) }
    }
  }

  struck = struck_numbers(trail)
  trail.filter_map(entry => if entry.act is :report(value) {
    fact(entry, value, struck)
  } else {
    none
  })
}

fn fact(entry: Entry, value: Value, struck: [EntryNumber]) -> Fact? {
  if struck.has(entry.number) { return none }
  is_time_typed = entry.has_typed_time()
  place = if entry.act is :report(_) { entry.happened_at.round_down(1m) } else { entry.happened_at }
  Fact { number: entry.number, at: entry.happened_at, place, value, is_time_typed }
}

pub fn latest(facts: [Fact]) -> Fact? { facts.max_by(it => (it.place, it.number)) }

// ## Words for claims
// No code uses these, so a slip above can't change them.

pub spec fn stands(entry: Entry, entries: [Entry]) -> Bool {
  every other in entries { other.act != :strike(entry.number) }
}

pub spec fn is_typed(entry: Entry) -> Bool {
  entry.is_time_typed or entry.happened_at != entry.recorded_at
}

pub spec fn minute_of(entry: Entry) -> Int { entry.happened_at.micros().floor_div(60_000_000) }

pub spec fn place_of(entry: Entry) -> Moment {
  if entry.act is :report(_) { entry.happened_at.round_down(1m) } else { entry.happened_at }
}

// For two sends, or two reports.
pub spec fn is_later(one: Entry, another: Entry) -> Bool {
  place_of(one) > place_of(another)
    or (place_of(one) == place_of(another) and one.number > another.number)
}

// A saved trail is like this, since an entry's number is part of its key.
pub spec fn has_distinct_numbers(entries: [Entry]) -> Bool {
  every one in entries {
    every another in entries { one.number != another.number or one == another }
  }
}

pub spec fn are_same_entries(one: [Entry], another: [Entry]) -> Bool {
  every entry: Entry { one.has(entry) == another.has(entry) }
}

// The fact says just what the entry does.
pub spec fn Fact.is_from(self, entry: Entry) -> Bool {
  @number == entry.number
    and @at == entry.happened_at
    and @place == place_of(entry)
    and @is_time_typed == is_typed(entry)
    and (entry.act == :send(@value) or entry.act == :report(@value))
}
