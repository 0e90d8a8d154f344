// The table of buoys, with the most pressing first.
import extra/data_table
import extra/data_table { DataTable, FilterOption }
import widgets/relative_time { RelativeTime }
import ../../share/dates
import ../../src/fleet { BuoySummary, Condition }
import ../../src/status { Status }
import ./standing_cells { StatusBadge, StatusIcon }
import ./words

pub view FleetTable(buoys: List<BuoySummary>) {
  live conditions =
    Condition.all.map(it => FilterOption { value: it.name, label: condition_label(it) })
  live columns = [
    data_table.column("name", "Buoy", also_shows: ["location"]),
    data_table.column("condition", "State", filter: true, options: @conditions),
    data_table.column("marks", "Settings", sortable: false, has_data: false),
    data_table.column("last_report", "Last report", searchable: false),
    data_table.column("to_send", "Next contact", searchable: false),
  ]
  live table = data_table.table(buoys, buoy => buoy.id, @columns, default_sort: "condition")

  <DataTable table={@table} label="Buoys">
    view cell(buoy, field) {
      match field {
        "name" => <div class="two-lines">
          <a href="/buoys/{buoy.id}"><strong>{buoy.name}</strong></a>
          <small>{buoy.location}</small>
        </div>
        "condition" => <span class="badge is-{buoy.condition.name}">
          {condition_label(buoy.condition)}
        </span>
        "marks" => <Marks buoy={buoy}/>
        "last_report" => if buoy.last_report is some(at) {
          <div class="two-lines">
            <RelativeTime at={at} is_past={true}/><small>{dates.day_and_time(at)}</small>
          </div>
        } else {
          <span class="muted">"Never"</span>
        }
        else => <NextContact buoy={buoy}/>
      }
    }
  </DataTable>
  <p class="legend">
    for status in Status.all key status { <StatusBadge status={status}/> }
  </p>
}

// One square for each setting. A setting is in the same place in every row.
view Marks(buoy: BuoySummary) {
  <span class="marks">
    for mark in buoy.marks {
      label = "{mark.setting}: {words.status_label(mark.status)}"
      <span class="mark is-{mark.status.name}" role="img" aria-label={label} data-tip={label}>
        <StatusIcon status={mark.status}/>
      </span>
    }
  </span>
}

view NextContact(buoy: BuoySummary) {
  live work = [(buoy.to_send, "to send"), (buoy.to_ask_about, "to ask about")]
    .filter(((count, _)) => count > 0)
    .map(((count, what)) => "{count} {what}")

  if @work.is_empty() {
    <span class="muted">"Nothing to do"</span>
  } else {
    <a class="button small" href="/buoys/{buoy.id}/list/{buoy.list_number}">{@work.join(", ")}</a>
  }
}

table condition_label(condition: Condition) -> Str {
  :gone_back       => "Gone back"
  :needs_sending   => "Needs a send"
  :awaiting_report => "Awaiting a report"
  :confirmed       => "Confirmed"
  :nothing_wanted  => "Nothing wanted"
}
