// Choices ignore case, but one trail can hold a choice in several spellings: the setting may not
// have listed it when it was recorded, or may have been respelled since. A trail goes through here
// before its values are compared. What's saved stays as it was typed.
import unicode
import ./trail
import ./trail { Act, Entry }
import ./values { Kind, Value }

// Each choice gets the wanted value's spelling if it's that one, and otherwise its first.
pub fn unified(kind: Kind, take entries: List<Entry>) -> List<Entry> {
  if kind is not :choice(_) { return entries }

  spellings = spellings_in(entries)
  entries.map(entry => Entry { ..entry, act: respelled(entry.act, spellings) })
}

fn spellings_in(entries: [Entry]) -> List<Value> {
  var found = List<Value>()
  if trail.wanted(entries) is some(value) { found.push(value) }
  for entry in entries {
    if entry.act.value() is some(value) and not found.has(value) { found.push(value) }
  }

  found
}

fn respelled(act: Act, spellings: [Value]) -> Act {
  match act {
    :want(some(value)) => :want(first_like(value, spellings))
    :send(value) => :send(first_like(value, spellings))
    :report(value) => :report(first_like(value, spellings))
    else => act
  }
}

fn first_like(value: Value, spellings: [Value]) -> Value {
  spellings.first_where(it => unicode.equals_no_case(it, value)) else value
}
