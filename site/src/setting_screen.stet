// One setting on every buoy.
import extra/data_table
import widgets/toasts
import ../../src/account
import ../../src/catalog { SettingInfo }
import ../../src/rollout { BuoyRow, Target }
import ./layout { Field, Shell }
import ./meanings
import ./standing_cells { StandingCell }
import ./words

view SettingScreen(id: Text) at "/settings/{id}" in Shell {
  live me = await Server.account.me()
  live rollout = await Server.rollout.of_setting(id)
  live may_plan = @me.jobs.has(:plan)
  live columns = [
    data_table.column("buoy", "Buoy"),
    data_table.column("wanted", "Wanted", sortable: false, has_data: false),
    data_table.column("sent", "Last sent", sortable: false, has_data: false),
    data_table.column("reported", "Last reported", sortable: false, has_data: false),
    data_table.column("standing.status", "Status", width: 300),
  ]
  live table = data_table.table(
    @rollout.rows,
    row => row.buoy_id,
    @columns,
    default_sort: "buoy",
    is_paged: false,
    selectable: @may_plan,
  )

  <title>{@rollout.setting.name}</title>
  <header>
    <hgroup>
      <h1>{@rollout.setting.name}</h1>
      <p>{progress(@rollout.rows)}</p>
      if words.factory_default(@rollout.setting) is some(shown) {
        <p>"Factory default: " <span class="value">{shown}</span></p>
      } else {
        <p>"No factory default has been entered."</p>
      }
    </hgroup>
  </header>
  <data_table.Table table={@table} label="Buoys" empty="There are no buoys yet.">
    view cell(row, field) {
      if field == "buoy" {
        <a href="/buoys/{row.buoy_id}?only={id}"><strong>{row.buoy}</strong></a>
      } else {
        <StandingCell standing={row.standing} field={field}/>
      }
    }
  </data_table.Table>
  if @may_plan and not @rollout.rows.is_empty() {
    <WantOnEachForm
      setting={@rollout.setting}
      ticked={@table.rows_when_selected()}
      on.saved={@table.clear_selection()}
    />
  }
}

fn progress(rows: [BuoyRow]) -> Text {
  wanted_on = rows.count(row => row.standing.wanted is not none)
  if wanted_on == 0 { return "No value is wanted on any buoy." }
  confirmed = rows.count(row => row.standing.status is :confirmed)
  "Wanted on {wanted_on.with_noun("buoy", "buoys")}, and confirmed on {confirmed}."
}

view WantOnEachForm(setting: SettingInfo, ticked: List<BuoyRow>, on.saved) {
  live targets = ticked.map(row => Target { buoy_id: row.buoy_id, was: row.standing.wanted?.value })
  var text = ""
  live typed = meanings.typed_for([setting], [(setting.id, @text)])

  <form
    class="card action-bar"
    on.submit={
      await Server.rollout.want_on_each(setting.id, @targets, @typed.meanings, form) catch refusal {
        await @typed.tell_of_changes(refusal)
        fail refusal
      }

      toasts.show("Saved.", kind: :success)
      form.reset()
      await on.saved()
    }
  >
    <Field
      label={if setting.unit.is_empty() { "New value" } else { "New value, in {setting.unit}" }}
      name="value"
      placeholder={setting.allowed}
      autocomplete="off"
      required
      on.input={@text = value}
    />
    <Field label="Reason" name="reason" placeholder="Optional. Operators see this too."/>
    <button class="primary">
      if ticked.is_empty() {
        "Want on ticked buoys"
      } else {
        "Want on {ticked.size.with_noun("buoy", "buoys")}"
      }
    </button>
  </form>
}
