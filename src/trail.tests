// Builds a trail from a story such as "want 10, send 10, report 30 at 1, strike 3". Its steps are
// numbered from 1, and each happens at the hour of its number, unless it says `at` another.
pub fn story(steps: Str) -> List<Entry> {
  var entries = List<Entry>()
  for step in steps.split(',') {
    words = step.words().list()
    [verb, detail, ..] = words else continue
    number = entries.size + 1
    hour = if words is [_, _, "at", given] { whole(given) } else { number }
    entries.push(Entry {
      number,
      act: act_in_story(verb, detail),
      happened_at: Moment.epoch() + 1h * hour,
      recorded_at: Moment.epoch() + 1000h,
      author_id: "ann",
    })
  }

  entries
}

fn act_in_story(verb: Str, detail: Str) -> Act {
  value = Value.of(detail) else panic("a story's values are short")
  match verb {
    "want" => :want(if detail == "nothing" { none } else { value })
    "send" => :send(value)
    "report" => :report(value)
    "strike" => :strike(whole(detail))
    "mark" => :review(whole(detail))
    else => panic("a story has no such verb")
  }
}

fn whole(text: Str) -> Int { text.to_int() else panic("that's meant to be a number") }

test "what is wanted is what an engineer said last" {
  expect wanted(story("")) is none
  expect wanted(story("want 30, want 10, send 20, report 20")) == "10"
  expect wanted(story("want 30, want 10").reversed()) == "10"
  expect wanted(story("want 30, want nothing")) is none
}

test "striking out can't undo what is wanted" {
  expect wanted(story("want 30, want 10, strike 2")) == "10"
}
