// The list of the settings that buoys have.
import fields
import icons { Icon }
import extra/data_table
import ../../src/account
import ../../src/catalog { ListedSetting }
import ./layout { Shell }
import ./setting_forms { EditSettingDialog, NewSettingDialog }
import ./words

data CatalogRow {
  id: Text,
  name: Text,
  about: Text,
  code: Text,
  allowed: Text,
  unit: Text,
  factory_default: Text?,
}

CatalogRow is fields.Fields

fn row_for(listed: ListedSetting) -> CatalogRow {
  info = listed.info
  CatalogRow {
    id: info.id,
    name: info.name,
    about: info.about,
    code: info.code,
    allowed: info.allowed,
    unit: info.unit,
    factory_default: words.factory_default(info),
  }
}

view CatalogScreen() at "/settings" in Shell {
  live me = await Server.account.me()
  live settings = await Server.catalog.list()
  live columns = [
    data_table.column("name", "Setting"),
    data_table.column("code", "Name on the buoy"),
    data_table.column("allowed", "Values", sortable: false),
    data_table.column("unit", "Unit", sortable: false),
    data_table.column("factory_default", "Factory default", sortable: false),
    data_table.actions_column("Actions", width: 80),
  ]
  live table = data_table.table(@settings.map(row_for), row => row.id, @columns, is_paged: false)
  var is_adding = false
  var editing: Text? = none

  <title>"Settings"</title>
  <header>
    <hgroup>
      <h1>"Settings"</h1>
      <p>"What can be set on a buoy, and which values an engineer may ask for."</p>
    </hgroup>
    if @me.jobs.has(:plan) {
      <button class="primary" on.click={@is_adding = true}>
        <Icon name={icons.plus}/>"Add a setting"
      </button>
    }
  </header>
  <data_table.Table table={@table} label="Settings" empty="No settings have been added yet.">
    view cell(row, field) {
      match field {
        "name" => <div class="two-lines">
          <a href="/settings/{row.id}"><strong>{row.name}</strong></a><small>{row.about}</small>
        </div>
        "code" => <code>{row.code}</code>
        "factory_default" => if row.factory_default is some(shown) {
          <div class="two-lines"><span class="value">{shown}</span></div>
        } else {
          <span class="muted">"—"</span>
        }
        "actions" => if @me.jobs.has(:plan) {
          <button class="ghost small" aria-label="Edit {row.name}" on.click={@editing = row.id}>
            "Edit"
          </button>
        }
        else => <div class="two-lines">"{@table.cell_text(row, field)}"</div>
      }
    }
  </data_table.Table>
  if @is_adding { <NewSettingDialog on.close={@is_adding = false}/> }
  if @settings.first_where(it => it.info.id == @editing) is some(listed) {
    <EditSettingDialog id={listed.info.id} details={listed.details} on.close={@editing = none}/>
  }
}
