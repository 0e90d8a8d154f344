// A buoy's log as people read it, with the entries that were recorded together as one event.
import json { Json }
import server/backend { User }
import ./account
import ./logbook { Chapter }
import ./state { State }
import ./trail
import ./trail { Act, Entry, EntryNumber }

pub type EventKind = want | send | report | strike | mark | restart

pub EventKind is Json { mark as "review" }  // as the routes have always sent it

pub type Remark = struck_out | gone_back | not_wanted

// The value is none if an engineer no longer wants one.
pub data Item { key setting_id: Text, setting: Text, unit: Text, value: Text?, remark: Remark? }

pub data LoggedRestart { at: Moment, is_struck: Bool }

pub data Event {
  key number: EntryNumber,
  kind: EventKind,
  happened_at: Moment,
  recorded_at: Moment,
  author: Text,
  note: Text,
  items: List<Item> = [],
  // A restart, or its striking out, has this in place of items.
  restart: LoggedRestart? = none,
}

pub data History { events: List<Event>, has_more: Bool }

// The log shows a value as it was typed, and judges it by the chapter's entry in the same place.
data Source { typed: List<Entry>, chapter: Chapter }

// Returns the latest `count` events, by when they happened. `only` narrows them to one setting,
// and a restart is part of every setting's log.
export query of_buoy(user: User, db: State, buoy_id: Text, only: Text?, count: Size) -> History {
  _ = db.buoy(user, buoy_id)
  var settings = db.all_settings(user)
  settings.retain((id, _) => only is none or id == only)
  sources = settings.map((id, setting) => {
    typed = db.trail(user, buoy_id, id)
    Source { chapter: Chapter(id, setting, typed, none), typed }
  })

  restart_trail = db.restart_trail(user, buoy_id)
  var events = events_in(db, sources, restart_trail)
  has_more = events.size > count
  events.truncate(min(count, events.size))
  for edit event in events {
    event.restart = restart_in(restart_trail, event.number)
    event.items = sources.filter_map(it => it.item(event.number))
  }

  History { events, has_more }
}

// They're newest first, and have no items yet.
fn events_in(db: State, sources: [Source], restart_trail: [Entry]) -> List<Event> {
  var events = Map.of(restart_trail, entry => (entry.number, event_of(db, entry)))
  for source in sources {
    for entry in source.typed {
      if not events.has(entry.number) { events[entry.number] = event_of(db, entry) }
    }
  }

  events.values().sorted_by(order_of).reversed()
}

fn event_of(db: State, entry: Entry) -> Event {
  Event {
    number: entry.number,
    kind: kind_of(entry.act),
    happened_at: entry.happened_at,
    recorded_at: entry.recorded_at,
    author: account.name_of(db, entry.author_id),
    note: entry.note,
  }
}

// A minute's events are in the order that they were recorded, so the report that counts is on top.
// But a send that was typed in afterwards comes later, and then such a restart, as for a status.
// This asks whether it was recorded late, and not `has_typed_time`. A send that's typed in for the
// current minute is dated now, and has to stay below whatever is recorded after it.
fn order_of(event: Event) -> (Moment, Bool, Bool, EntryNumber) {
  is_late = event.happened_at < event.recorded_at
  minute = event.happened_at.round_down(1m)
  (minute, is_late and event.kind is :restart, is_late and event.kind is :send, event.number)
}

table kind_of(act: Act) -> EventKind {
  :want(_)   => :want
  :send(_)   => :send
  :report(_) => :report
  :strike(_) => :strike
  :review(_) => :mark
  :restart   => :restart
}

fn restart_in(restart_trail: [Entry], number: EntryNumber) -> LoggedRestart? {
  entry = try restart_trail.first_where(it => it.number == number)
  subject = if entry.act is :strike(struck) { struck } else { number }
  LoggedRestart {
    at: try restart_trail.first_where(it => it.number == subject)?.happened_at,
    is_struck: restart_trail.any(it => it.act == :strike(subject)),
  }
}

fn Source.item(self, number: EntryNumber) -> Item? {
  at = try @typed.find_where(it => it.number == number)
  Item {
    setting_id: @chapter.setting.id,
    setting: @chapter.setting.name,
    unit: @chapter.setting.unit,
    value: value_of(@typed[at], @typed),
    remark: remark_on(@chapter.entries[at], @chapter),
  }
}

fn value_of(entry: Entry, entries: [Entry]) -> Text? {
  subject = match entry.act {
    :strike(number) | :review(number) => try entries.first_where(it => it.number == number)
    else => entry
  }

  Text(try subject.act.value())
}

fn remark_on(entry: Entry, chapter: Chapter) -> Remark? {
  if trail.struck_numbers(chapter.entries).has(entry.number) { return :struck_out }
  if chapter.returns.any(it => it.report.number == entry.number) { return :gone_back }

  :send(value) = entry.act else return none
  wanted_then = trail.wanted(chapter.entries.filter(it => it.happened_at <= entry.happened_at))
  if wanted_then is not none and wanted_then != value { :not_wanted } else { none }
}
