// Choices ignore case, but one trail can hold a choice in several spellings: the setting may not
// have listed it when it was recorded, or may have been respelled since. A trail goes through here
// before its values are compared. What's saved stays as it was typed.
import unicode
import ./trail
import ./trail { Act, Entry }
import ./values { Kind, Value }

// Each choice gets the wanted value's spelling if it's that one, and otherwise the one that sorts
// first.
pub fn unified(kind: Kind, take entries: List<Entry>) -> List<Entry> {
  claim result.size == entries.size
  claim every i in 0..result.size { differ_only_in_spelling(kind, result[i], entries[i]) }
  claim if trail.has_distinct_numbers(entries) {
    trail.has_distinct_numbers(result) and trail.wanted(result) == trail.wanted(entries)
  }

  // Two values are now the same text just when they match.
  claim every i in 0..result.size {
    every j in 0..result.size {
      if entries[i].act.value() is some(one) and entries[j].act.value() is some(another) {
        (result[i].act.value() == result[j].act.value()) == is_match(kind, one, another)
      }
    }
  }

  if kind is not :choice(_) { return entries }

  spellings = Spellings.of(entries)
  if spellings.used.all(it => spellings.choose(it) == it) { return entries }  // as is usual

  prove every one in spellings.used {
    every another in spellings.used {
      if unicode.equals_no_case(one, another) { spellings.choose(one) == spellings.choose(another) }
    }
  }

  changed = entries.map(entry => Entry { ..entry, act: spellings.respell(entry.act) })
  prove if trail.has_distinct_numbers(entries) and trail.last_want(entries) is some(last) {
    trail.wanted(entries) == last.act.value()
      and spellings.respell(last.act) == last.act
      and changed.has(last)
      and trail.last_want(changed) == last
  }

  prove every i in 0..entries.size {
    if entries[i].act.value() is some(value) {
      spellings.used.has(value) and changed[i].act.value() == spellings.choose(value)
    }
  }

  changed
}

type Spellings { wanted: Value?, used: List<Value> }

fn Spellings.of(entries: [Entry]) -> Spellings {
  claim result.wanted == trail.wanted(entries)
  claim every value: Value {
    result.used.has(value) == any entry in entries { entry.act.value() == value }
  }

  var used = List<Value>()
  for entry in entries {
    if entry.act.value() is some(value) and not used.has(value) { used.push(value) }
  }

  Spellings { wanted: trail.wanted(entries), used }
}

fn Spellings.respell(self, act: Act) -> Act {
  match act {
    :want(some(value)) => :want(@choose(value))
    :send(value) => :send(@choose(value))
    :report(value) => :report(@choose(value))
    else => act
  }
}

fn Spellings.choose(self, value: Value) -> Value {
  claim unicode.equals_no_case(result, value)
  claim if @wanted is some(wanted) and unicode.equals_no_case(wanted, value) {
    result == wanted
  } else if @used.has(value) {
    @used.has(result) and every other in @used {
      if unicode.equals_no_case(other, value) { result <= other }
    }
  }

  if @wanted is some(wanted) and unicode.equals_no_case(wanted, value) { return wanted }
  @used.filter(it => unicode.equals_no_case(it, value)).min() else value
}

proof fn choose_alike(a: Spellings, one: Value, b: Spellings, another: Value) {
  require a.wanted == b.wanted and every value: Value { a.used.has(value) == b.used.has(value) }
  require a.used.has(one) and b.used.has(another) and unicode.equals_no_case(one, another)
  claim a.choose(one) == b.choose(another)
}

// The order of a trail's entries makes no difference.
pub proof fn order_is_ignored(kind: Kind, one: [Entry], another: [Entry]) {
  require trail.has_distinct_numbers(one) and trail.are_same_entries(one, another)
  claim trail.are_same_entries(unified(kind, one), unified(kind, another))

  trail.order_is_ignored(one, another)
  (a, b) = (Spellings.of(one), Spellings.of(another))
  prove every value in a.used { a.choose(value) == b.choose(value) } by {
    choose_alike(a, value, b, value)
  }

  prove every entry in one { a.respell(entry.act) == b.respell(entry.act) }
  prove every entry in another { a.respell(entry.act) == b.respell(entry.act) }
  if kind is not :choice(_) { return }
  (left, right) = (unified(kind, one), unified(kind, another))
  prove every i, entry in one { left[i] == Entry { ..entry, act: a.respell(entry.act) } }
  prove every i, entry in another { right[i] == Entry { ..entry, act: a.respell(entry.act) } }
  prove every i, entry in one { another.has(entry) and right.has(left[i]) }
  prove every i, entry in another { one.has(entry) and left.has(right[i]) }
}

pub spec fn is_match(kind: Kind, one: Value, another: Value) -> Bool {
  if kind is :choice(_) { unicode.equals_no_case(one, another) } else { one == another }
}

spec fn differ_only_in_spelling(kind: Kind, one: Entry, another: Entry) -> Bool {
  one == Entry { ..another, act: one.act } and match (one.act, another.act) {
    (:want(some(a)), :want(some(b))) | (:send(a), :send(b)) | (:report(a), :report(b)) =>
      is_match(kind, a, b)
    else => one.act == another.act
  }
}
