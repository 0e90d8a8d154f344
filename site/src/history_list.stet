// A buoy's log, newest first.
import icons { Icon }
import ../../share/dates
import ../../src/history { Event, EventKind, Item, LoggedRestart, Remark }
import ./strike_form { StrikeDialog, StrikeRestartDialog }
import ./words

pub view HistoryList(buoy_id: Text, events: List<Event>, may_strike: Bool) {
  if events.is_empty() { <p class="empty">"Nothing has been logged yet."</p> }
  <ol class="history">
    for event in events {
      <EventRow buoy_id={buoy_id} logged={event} may_strike={may_strike}/>
    }
  </ol>
}

view EventRow(buoy_id: Text, logged: Event, may_strike: Bool) {
  live can_strike = logged.restart?.is_struck == false
    or (logged.kind is :send | :report and logged.items.any(it => it.remark != :struck_out))
  var is_striking = false

  <li class="event-{logged.kind.name}">
    <span class="marker"><EventIcon kind={logged.kind}/></span>
    <div class="event">
      <p class="headline">
        <strong>{headline(logged.kind)}</strong>
        " "
        <span class="muted">{byline(logged)}</span>
      </p>
      <ul class="items">
        for item in logged.items { <ItemChip item={item}/> }
        if logged.restart is some(restart) { <RestartChip kind={logged.kind} restart={restart}/> }
      </ul>
      if not logged.note.is_blank() { <p class="note">{logged.note}</p> }
    </div>
    if may_strike and @can_strike {
      <button
        class="ghost small"
        aria-label="Strike out entry {logged.number}"
        on.click={@is_striking = true}
      >
        "Strike out"
      </button>
    }
    if @is_striking and logged.kind is :restart {
      <StrikeRestartDialog buoy_id={buoy_id} logged={logged} on.close={@is_striking = false}/>
    } else if @is_striking {
      <StrikeDialog buoy_id={buoy_id} logged={logged} on.close={@is_striking = false}/>
    }
  </li>
}

view ItemChip(item: Item) {
  <li class={if item.remark is some(remark) { "remark-{remark.name}" }}>
    "{item.setting} "
    <span class="value">{words.logged_value(item)}</span>
    if item.remark is some(remark) { " " <small>{remark_label(remark)}</small> }
  </li>
}

view RestartChip(kind: EventKind, restart: LoggedRestart) {
  if kind is :strike {
    <li>"Restart of " <span class="value">{dates.day_and_time(restart.at)}</span></li>
  } else {
    <li class={if restart.is_struck { "remark-struck_out" }}>
      <span class="value">"Covers every setting"</span>
      if restart.is_struck { " " <small>{remark_label(:struck_out)}</small> }
    </li>
  }
}

view EventIcon(kind: EventKind) {
  match kind {
    :want => <Icon name={icons.target}/>
    :send => <Icon name={icons.arrow_up_right}/>
    :report => <Icon name={icons.arrow_down_left}/>
    :strike => <Icon name={icons.strikethrough}/>
    :mark => <Icon name={icons.search_check}/>
    :restart => <Icon name={icons.power}/>
  }
}

table headline(kind: EventKind) -> Str {
  :want    => "Wanted"
  :send    => "Sent"
  :report  => "Reported"
  :strike  => "Struck out"
  :mark    => "Looked into"
  :restart => "Restarted"
}

table remark_label(remark: Remark) -> Str {
  :struck_out => "struck out"
  :gone_back  => "gone back"
  :not_wanted => "not the wanted value"
}

fn byline(logged: Event) -> Text {
  (happened, recorded) =
    (dates.day_and_time(logged.happened_at), dates.day_and_time(logged.recorded_at))
  if happened == recorded {
    "{happened} · {logged.author}"
  } else {
    "{happened} · recorded by {logged.author} on {recorded}"
  }
}
