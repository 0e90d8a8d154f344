// Choices ignore case, but one trail can hold a choice in several spellings: the setting may not
// have listed it when it was recorded, or may have been respelled since. A trail goes through here
// before its values are compared. What's saved stays as it was typed.
import unicode
import ./trail
import ./trail { Act, Entry }
import ./values { Kind, Value }

// Each choice gets the wanted value's spelling if it's that one, and otherwise its first.
pub fn unified(kind: Kind, take entries: List<Entry>) -> List<Entry> {
  claim result.size == entries.size
  claim every i in 0..result.size { differ_only_in_spelling(kind, result[i], entries[i]) }
  claim if trail.has_distinct_numbers(entries) {
    trail.has_distinct_numbers(result) and trail.wanted(result) == trail.wanted(entries)
  }

  // Two values are now the same text just when they match.
  claim every i in 0..result.size {
    every j in 0..result.size {
      if entries[i].act.value() is some(one) and entries[j].act.value() is some(another) {
        (result[i].act.value() == result[j].act.value()) == is_match(kind, one, another)
      }
    }
  }

  if kind is not :choice(_) { return entries }

  spellings = spellings_in(entries)
  changed = entries.map(entry => Entry { ..entry, act: respelled(entry.act, spellings) })
  prove if trail.has_distinct_numbers(entries) and trail.last_want(entries) is some(last) {
    trail.wanted(entries) == last.act.value()
      and respelled(last.act, spellings) == last.act
      and changed.has(last)
      and trail.last_want(changed) == last
  }

  prove if trail.last_want(entries) is none { trail.last_want(changed) is none }
  changed
}

fn spellings_in(entries: [Entry]) -> List<Value> {
  claim if trail.wanted(entries) is some(value) { result.first() == value }
  claim every entry in entries {
    if entry.act.value() is some(value) { result.has(value) }
  }

  var found = List<Value>()
  if trail.wanted(entries) is some(value) { found.push(value) }
  for entry in entries {
    if entry.act.value() is some(value) and not found.has(value) { found.push(value) }
  }

  found
}

fn respelled(act: Act, spellings: [Value]) -> Act {
  match act {
    :want(some(value)) => :want(first_like(value, spellings))
    :send(value) => :send(first_like(value, spellings))
    :report(value) => :report(first_like(value, spellings))
    else => act
  }
}

fn first_like(value: Value, spellings: [Value]) -> Value {
  spellings.first_where(it => unicode.equals_no_case(it, value)) else value
}

spec fn is_match(kind: Kind, one: Value, another: Value) -> Bool {
  if kind is :choice(_) { unicode.equals_no_case(one, another) } else { one == another }
}

spec fn differ_only_in_spelling(kind: Kind, one: Entry, another: Entry) -> Bool {
  one == Entry { ..another, act: one.act } and match (one.act, another.act) {
    (:want(some(a)), :want(some(b))) | (:send(a), :send(b)) | (:report(a), :report(b)) =>
      is_match(kind, a, b)
    else => one.act == another.act
  }
}
