// A buoy's log as people read it, with the entries that were recorded together as one event.
import server/backend { User }
import ./account
import ./defaults { Defaults }
import ./reversion
import ./reversion { Reversion }
import ./spelling
import ./state { Setting, State }
import ./trail
import ./trail { Act, Entry, EntryNumber }

pub type EventKind = want | send | report | strike | review | restart

pub type Remark = struck_out | gone_back | not_wanted

// The value is none if an engineer no longer wants one.
pub data Item { key setting_id: Text, setting: Text, unit: Text, value: Text?, remark: Remark? }

pub data LoggedRestart { at: Moment, is_struck: Bool }

pub data Event {
  key number: EntryNumber,
  kind: EventKind,
  happened_at: Moment,
  recorded_at: Moment,
  author: Text,
  note: Text,
  items: List<Item> = [],
  // A restart, or its striking out, has this in place of items.
  restart: LoggedRestart? = none,
}

pub data History { events: List<Event>, has_more: Bool }

// Returns the latest `count` events, by when they happened. `only` narrows them to one setting,
// and a restart is part of every setting's log.
export query of_buoy(user: User, db: State, buoy_id: Text, only: Text?, count: Size) -> History {
  _ = db.buoy(user, buoy_id)
  var settings = db.all_settings(user)
  settings.retain((id, _) => only is none or id == only)
  trails = Map.of(settings.keys(), id => (id, db.trail(user, buoy_id, id)))
  unified = Map.of(settings.keys(), id => (id, spelling.unified(settings[id].kind, trails[id])))
  returns =
    Map.of(settings.keys(), id => (id, reversion.all(unified[id], Defaults(settings[id], none))))
  restart_trail = db.restart_trail(user, buoy_id)

  var events = events_in(db, trails, restart_trail)
  has_more = events.size > count
  events.truncate(min(count, events.size))
  for edit event in events {
    event.restart = restart_in(restart_trail, event.number)
    for setting_id, setting in settings {
      at = trails[setting_id].find_where(it => it.number == event.number) else continue
      event.items.push(Item {
        setting_id,
        setting: setting.name,
        unit: setting.kind.unit(),
        value: value_of(trails[setting_id][at], trails[setting_id]),
        remark: remark_on(unified[setting_id][at], unified[setting_id], returns[setting_id]),
      })
    }
  }

  History { events, has_more }
}

// They're newest first, and have no items yet.
fn events_in(db: State, trails: Map<Text, List<Entry>>, restart_trail: [Entry]) -> List<Event> {
  var events = Map.of(restart_trail, entry => (entry.number, event_of(db, entry)))
  for _, entries in trails {
    for entry in entries {
      if not events.has(entry.number) { events[entry.number] = event_of(db, entry) }
    }
  }

  events.values().sorted_by(order_of).reversed()
}

fn event_of(db: State, entry: Entry) -> Event {
  Event {
    number: entry.number,
    kind: kind_of(entry.act),
    happened_at: entry.happened_at,
    recorded_at: entry.recorded_at,
    author: account.name_of(db, entry.author_id),
    note: entry.note,
  }
}

// A minute's events are in the order that they were recorded, so the report that counts is on top.
// But a send that was typed in afterwards comes later, and then such a restart, as for a status.
fn order_of(event: Event) -> (Moment, Bool, Bool, EntryNumber) {
  is_late = event.happened_at < event.recorded_at
  minute = event.happened_at.round_down(1m)
  (minute, is_late and event.kind is :restart, is_late and event.kind is :send, event.number)
}

table kind_of(act: Act) -> EventKind {
  :want(_)   => :want
  :send(_)   => :send
  :report(_) => :report
  :strike(_) => :strike
  :review(_) => :review
  :restart   => :restart
}

fn restart_in(restart_trail: [Entry], number: EntryNumber) -> LoggedRestart? {
  entry = try restart_trail.first_where(it => it.number == number)
  subject = if entry.act is :strike(struck) { struck } else { number }
  LoggedRestart {
    at: try restart_trail.first_where(it => it.number == subject)?.happened_at,
    is_struck: restart_trail.any(it => it.act == :strike(subject)),
  }
}

fn value_of(entry: Entry, entries: [Entry]) -> Text? {
  subject = match entry.act {
    :strike(number) | :review(number) => try entries.first_where(it => it.number == number)
    else => entry
  }

  Text(try subject.act.value())
}

fn remark_on(entry: Entry, entries: [Entry], returns: [Reversion]) -> Remark? {
  if trail.struck_numbers(entries).has(entry.number) { return :struck_out }
  if returns.any(it => it.report.number == entry.number) { return :gone_back }

  :send(value) = entry.act else return none
  wanted_then = trail.wanted(entries.filter(it => it.happened_at <= entry.happened_at))
  if wanted_then is not none and wanted_then != value { :not_wanted } else { none }
}
