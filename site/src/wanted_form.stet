// The dialog in which an engineer says what is wanted on one buoy.
import editing { Draft }
import icons { Icon }
import widgets/dialog { Dialog }
import widgets/menus
import ../../src/buoys
import ../../src/catalog { SettingInfo }
import ../../src/wanted { Plan }
import ./layout { DialogButtons, Field }
import ./meanings

pub view WantedDialog(
  buoy_id: Text,
  name: Text,
  plan: Plan,
  settings: List<SettingInfo>,
  on.close,
) {
  var draft = Draft.of(plan)
  live typed = meanings.typed_for(
    settings,
    @draft.rows.map(row => (Text(row.setting_id.text()), Text(row.value.text()))),
  )

  fn fill_in(other: Plan) {
    for i in 0..@draft.rows.size {
      same = other.rows.first_where(it => it.setting_id == @draft.rows[i].setting_id.text())
      @draft.rows[i].value.set(same?.value else "")
    }
  }

  <Dialog class="roomy" aria-label="What's wanted" on.close={on.close()}>
    <form
      edits={edit @draft}
      key={buoy_id}
      on.submit={
        await Server.wanted.change(buoy_id, @typed.meanings, form) catch refusal {
          await @typed.tell_of_changes(refusal)
          fail refusal
        }

        await on.close()
      }
    >
      <hgroup>
        <h2>"What's wanted on {name}"</h2>
        <p>"Leave a setting blank if any value will do."</p>
      </hgroup>
      <CopyFrom buoy_id={buoy_id} on.copy={fill_in(value)}/>
      <div class="value-fields">
        for i, row in @draft.rows {
          setting = settings.first_where(it => it.id == row.setting_id.text()) else continue
          <WantedField setting={setting} value={edit @draft.rows[i].value}/>
        }
      </div>
      <Field label="Reason" name="reason" placeholder="Optional. Operators see this too."/>
      <DialogButtons on.cancel={on.close()}/>
    </form>
  </Dialog>
}

// A new buoy usually wants much the same as one that's already at sea.
view CopyFrom(buoy_id: Text, on.copy: Plan) {
  live active = Server.buoys.active()
  live others = (@active else []).filter(it => it.id != buoy_id)

  fn copy_from(id: Str) {
    plan = await Server.wanted.plan(id)
    await on.copy(plan)
  }

  if not @others.is_empty() {
    <div>
      <menus.Menu type="button" class="small">
        view label() { <Icon name={icons.copy_icon}/> "Copy from another buoy" }
        for other in @others {
          <menus.MenuItem on.click={await copy_from(other.id)}>{other.name}</menus.MenuItem>
        }
      </menus.Menu>
    </div>
  }
}

view WantedField(setting: SettingInfo, edit value: Draft<Text>) {
  <div>
    <label>
      {setting.name}
      if setting.choices.is_empty() {
        <span class="input">
          <input aria-label={setting.name} value={edit @value} autocomplete="off"/>
          <span class="muted">{setting.unit}</span>
        </span>
        <small class="muted sentence">{setting.allowed}</small>
      } else {
        <select value={edit @value}>
          <option value="">"—"</option>
          for choice in setting.choices { <option value={choice}>{choice}</option> }
          // It may have been typed before the setting had these choices.
          if not @value.text().is_empty() and not setting.choices.has(@value.text()) {
            <option value={@value.text()}>{@value.text()}</option>
          }
        </select>
      }
    </label>
  </div>
}
