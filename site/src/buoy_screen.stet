// One buoy, with what's wanted, sent and reported for each of its settings.
import extra/data_table
import ../../src/account
import ../../src/alerts
import ../../src/buoys
import ../../src/contact
import ../../src/history
import ../../src/standing { Standing }
import ../../src/wanted
import ./buoy_forms { EditBuoyDialog }
import ./gone_back { GoneBack }
import ./history_list { HistoryList }
import ./layout { Shell }
import ./record_forms { Direction, RecordDialog }
import ./restart_form { RestartDialog }
import ./standing_cells { SettingName, StandingCell }
import ./wanted_form { WantedDialog }

type Opened = details | wanted | recording(Direction) | restart

const events_at_a_time = 20

// `only` narrows the log to one setting.
view BuoyScreen(
  id: Text,
  edit only: Text? = none,
  edit events: Size = events_at_a_time,
) at "/buoys/{id}" in Shell {
  live me = await Server.account.me()
  live buoy = await Server.buoys.one(id)
  live standings = await Server.standing.of_buoy(id)
  live warnings = await Server.alerts.of_buoy(id)
  live plan = await Server.wanted.plan(id)
  live list_number = await Server.contact.latest(id)
  live log = await Server.history.of_buoy(id, @only, @events)
  live settings = @standings.map(it => it.setting)
  var opened: Opened? = none

  <title>{@buoy.name}</title>
  <header>
    <hgroup>
      <h1>
        {@buoy.name}
        if @buoy.is_retired { " " <span class="badge">"Retired"</span> }
      </h1>
      <p>{@buoy.location}</p>
    </hgroup>
    <div class="row">
      if @me.jobs.has(:plan) {
        <button class="ghost" on.click={@opened = :details}>"Edit buoy"</button>
        <button class="primary" disabled={@settings.is_empty()} on.click={@opened = :wanted}>
          "Change what's wanted"
        </button>
      }
      if @me.jobs.has(:record) {
        <button class="ghost" on.click={@opened = :restart}>"Record a restart"</button>
      }
      if @me.jobs.has(:record) and not @settings.is_empty() {
        <button on.click={@opened = :recording(:send)}>"Record a send"</button>
        <button on.click={@opened = :recording(:report)}>"Record a report"</button>
      }
      <a
        class="button"
        class.primary={not @me.jobs.has(:plan)}
        href="/buoys/{id}/list/{@list_number}"
      >
        "Contact list"
      </a>
    </div>
  </header>
  if not @warnings.is_empty() {
    <GoneBack buoy_id={id} name={@buoy.name} warnings={@warnings} may_mark={@me.jobs.has(:mark)}/>
  }
  <StandingsTable standings={@standings}/>
  <section>
    <header>
      <h2>"Log"</h2>
      <select aria-label="Show the log of" value={edit @only}>
        <option value="">"All settings"</option>
        for setting in @settings { <option value={setting.id}>{setting.name}</option> }
      </select>
    </header>
    <HistoryList buoy_id={id} events={@log.events} may_strike={@me.jobs.has(:record)}/>
    if @log.has_more {
      <p><button on.click={@events += events_at_a_time}>"Show older entries"</button></p>
    }
  </section>

  match @opened {
    some(:details) => <EditBuoyDialog id={id} details={@buoy} on.close={@opened = none}/>
    some(:wanted) => <WantedDialog
      buoy_id={id}
      name={@buoy.name}
      plan={@plan}
      settings={@settings}
      on.close={@opened = none}
    />
    some(:recording(direction)) => <RecordDialog
      direction={direction}
      buoy_id={id}
      name={@buoy.name}
      settings={@settings}
      on.close={@opened = none}
    />
    some(:restart) => <RestartDialog buoy_id={id} name={@buoy.name} on.close={@opened = none}/>
    none => {}
  }
}

view StandingsTable(standings: List<Standing>) {
  live columns = [
    data_table.column("setting.name", "Setting"),
    data_table.column("wanted", "Wanted", sortable: false, has_data: false),
    data_table.column("sent", "Last sent", sortable: false, has_data: false),
    data_table.column("reported", "Last reported", sortable: false, has_data: false),
    data_table.column("status", "Status", width: 300),
  ]
  live table = data_table.table(standings, row => row.setting.id, @columns, is_paged: false)

  <data_table.Table
    table={@table}
    label="Settings"
    empty="No settings have been added yet. An engineer can add them under Settings."
  >
    view cell(row, field) {
      if field == "setting.name" {
        <SettingName setting={row.setting}/>
      } else {
        <StandingCell standing={row} field={field}/>
      }
    }
  </data_table.Table>
}
